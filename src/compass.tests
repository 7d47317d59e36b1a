import json
import server/scenarios { run_command }
import ./fraction { Fraction }
import ./main { printed, with_tool }
import ./placement { Heading }

test "simple headings get simple fractions" {
  expect exact_heading(each(0.0, 360.0, 359.9999)) == `{"cos": "1", "sin": "0"}`
  expect exact_heading(90.0) == `{"cos": "0", "sin": "1"}`
  expect exact_heading(270.0) == `{"cos": "0", "sin": "-1"}`
  expect exact_heading(216.87) == `{"cos": "-4/5", "sin": "-3/5"}`
}

fn expect_near(degrees: Degrees) {
  written = json.parse(exact_heading(degrees))
  cos = Fraction.parse(written.at("cos").text()) else panic("cos is a fraction")
  sin = Fraction.parse(written.at("sin").text()) else panic("sin is a fraction")
  expect Heading.of(cos, sin) is not none

  angle = degrees.to_radians()
  drift = (cos.to_float() - angle.cos()).hypot(sin.to_float() - angle.sin())
  expect drift * 100_000.0 < 1.0  // In millimeters, at 100 m from the stop.
}

type Thousandths = Int where 0 <= it <= 360_000

test "any heading is an exact rotation, and near the angle" (angle: Thousandths) {
  expect_near(F64(angle) / 1000.0)
}

test "so are those just off an axis, which need the largest numbers" {
  expect_near(each(0.00050001, 89.9994, 180.0006))
}

test "heading takes the degrees of a compass" with scenarios {
  with_tool(() => {
    expect printed("heading 36.87") == `{"cos": "4/5", "sin": "3/5"}` + "\n"
    expect printed("heading 216.87") == `{"cos": "-4/5", "sin": "-3/5"}` + "\n"
    expect run_command("heading {each("361", "-1", "nan", "north")}").exit_code == 2
  })
}
