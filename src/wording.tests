const names: List<Text> = ["a", "b", "c", "d", "e", "f"]

fn worded(marks: Str) -> Text { group(names, marks.bytes.map(byte => byte == 'x')) }

test "three or more types in a row become a range" {
  expect worded("......") == "no type"
  expect worded("xxxxxx") == "any type"
  expect worded("xx..xx") == "a, b, e, f"
  expect worded("xxx.x.") == "a to c, e"
  expect worded("x..xxx") == "a, d and up"
}

test "the only type is named" { expect group(["a"], [true]) == "a" }

test "a name can't pass for a range" {
  expect group(["a to c", "any type", "d"], [true, true, false]) == `"a to c", "any type"`
}

test "a coordinate is rounded to the nearest millimeter" {
  (exact, shown) = each(("2/3", "0.7"), ("-2/3", "-0.7"), ("-1/100", "0.0"), ("-1234", "-1234.0"))
  expect Fraction.parse(exact).map(number => coordinate(number)) == shown
}
