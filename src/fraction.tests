fn read(text: Str) -> Fraction { Fraction.parse(text) else panic("the test gave a fraction") }

test "a fraction is written in lowest terms" {
  expect read("6/10").text() == "3/5"
  expect read("-12/4").text() == "-3"
  expect read("0/7").text() == "0"
}

test "only a whole number or one over a positive one is a fraction" {
  expect Fraction.parse(each("", "/", "1/", "1/0", "1/-2", "0.5", "1/2/3", " 1")) is none
}

test "fractions that no float could tell apart are compared exactly" {
  almost_one =
    read("99999999999999999999999999999999999999999/100000000000000000000000000000000000000000")
  expect almost_one.is_below(read("1"))
  expect not read("1").is_below(almost_one)
  expect not read("2/4").is_below(read("1/2"))
}

test "floor rounds down on both sides of zero" {
  expect read("7/2").floor() == 3
  expect read("-7/2").floor() == -4
  expect read("-8/2").floor() == -4
}

test "a square root is rounded down" {
  expect read("25").floor_root() == 5
  expect read("2499999/100000").floor_root() == 4
  expect read("0").floor_root() == 0
}
