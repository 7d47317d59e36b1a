fn heading_of(cos: Str, sin: Str) -> Heading? {
  Heading.of(try Fraction.parse(cos), try Fraction.parse(sin))
}

fn placed(cos: Str, sin: Str, corner: Corner) -> Text {
  heading = heading_of(cos, sin) else panic("the test gave a heading")
  point = Placement { stop: (100, 200), heading }.place(corner)
  "{point.x().text()} {point.y().text()}"
}

test "headings turn clockwise from north, around the stop point" {
  expect placed("1", "0", (1, 10)) == "101 210"
  expect placed("0", "1", (1, 10)) == "110 199"
  expect placed("-1", "0", (1, 10)) == "99 190"
  expect placed("0", "-1", (1, 10)) == "90 201"
  expect placed("4/5", each("3/5", "6/10"), (1, 10)) == "534/5 1037/5"
}

test "a heading that would stretch or shrink an aircraft is refused" {
  expect heading_of("707/1000", "707/1000") is none
  expect heading_of("1", "1/1000000000000") is none
  expect heading_of("0", "0") is none
}
