import ./sample

const header = "flight,type,stand,on,off\n"
const good_row = "XA1,large,2,2027-03-01 06:30,2027-03-01 08:00\n"

fn visits_in(source: [u8]) -> List<Visit> { read_plan(source, Airport.read(sample.text)) }

fn refusal(source: [u8]) -> Text {
  _ = visits_in(source) catch e { return e.message }
  "accepted"
}

fn at(minute: Str) -> Moment { time.parse("{minute}:00Z") else panic("that's a time") }

test "a row is a visit, whose type is found among the airport's, narrowest first" {
  (on, off) = (at("2027-03-01T06:30"), at("2027-03-01T08:00"))
  expect visits_in(header + each(good_row, good_row.trim(), good_row.replace(" ", "T")))
    == [Visit { line: 2, flight: "XA1", aircraft: 2, stand: 1, on, off }]
  expect visits_in(header).is_empty()
}

test "a plan is read as a spreadsheet saves it" {
  lines = [
    "\u{feff},,",
    `"stand",note,off,on,note,type,flight,`,
    `2,"late,`,
    "",
    `towed in",2028-03-01T06:00,2028-02-29T22:00,,small,"X ""1"", A",`,
    "",
    " \t",
    `,"",,,,,,,,,,`,
    `,,2028-03-01 06:00,2028-02-29 22:00,,medium,"X ""1"", A",`,
  ]
  (on, off) = (at("2028-02-29T22:00"), at("2028-03-01T06:00"))
  first = Visit { line: 3, flight: `X "1", A`, aircraft: 0, stand: 1, on, off }
  expect visits_in(lines.join(each("\n", "\r\n")))
    == [first, Visit { ..first, line: 9, aircraft: 1, stand: none }]
}

expect refusal("\u{feff}" + header.replace("flight", `"flight"`)) == "accepted"

test "a row may be of any length" {
  expect visits_in("note,{header}{"x".repeat(1_100_000)},{good_row}").size == 1
}

test "the header names each column once" {
  name = each("flight", "type", "stand", "on", "off")
  expect refusal("\n" + header.replace(name, name.upper_ascii()))
    == "plan line 2: the header has no column \"{name}\""
  expect refusal("{name},{header}") == "plan line 1: the header has more than one column \"{name}\""
  expect refusal(each("", "\n,,\n")) == "plan line 1: the header is missing"
}

test "a mistake in a row says what's wrong" {
  (right, wrong, problem) = each(
    ("XA1", "", not_a_name),
    ("XA1", " XA1", not_a_name),
    ("XA1", "XA1\u{a0}", not_a_name),
    ("XA1", "\"X\nA\"", not_a_name),
    ("large", "Large", `the airport has no type "Large"`),
    ("large", "", `the airport has no type ""`),
    (",2,", ",wall,", `the airport has no stand "wall"`),
    (",2,", ", ,", `the airport has no stand " "`),
    (",2,", ",", "the header has 5 cells, but this row has 4"),
    ("08:00", "08:00,", "the header has 5 cells, but this row has 6"),
    ("08:00", "06:30", "`off` must be after `on`"),
    ("08:00", "06:29", "`off` must be after `on`"),
    ("XA1", "\"X\nA\"1", "there's text after a cell's closing quote"),
    ("XA1,", "\"X\nA\",\"", "a quote isn't closed"),
    ("XA1", "X\"A", "an unquoted cell contains a quote"),
    ("XA1", "X\rA", "a CR isn't followed by an LF"),
  )
  expect refusal(header + good_row + good_row.replace(right, wrong) + "a later mistake\n")
    == "plan line 3: {problem}"
}

test "a time has to exist, and be written in full to the minute" {
  wrong = each(
    "2027-02-29 06:30",
    "2100-02-29 06:30",
    "2027-04-31 06:30",
    "2027-13-01 06:30",
    "2027-03-00 06:30",
    "2027-03-01 24:00",
    "2027-03-01 06:60",
    "2027-03-01 6:30",
    "2027-03-01 +6:30",
    "+027-03-01 06:30",
    "2027-03-01 06:30:00",
    "2027-03-01T06:30Z",
    "2027-03-01t06:30",
    "2027/03/01 06:30",
    "2027-03-01é6:30",
    "2027-03-01",
    "",
  )
  (name, right) = each(("on", "2027-03-01 06:30"), ("off", "2027-03-01 08:00"))
  expect refusal(header + good_row.replace(right, wrong))
    == "plan line 2: `{name}` must be a real time, like 2027-03-01 06:30, but is \"{wrong}\""
}

test "a byte that isn't UTF-8 is a mistake in its row, and doesn't hide an earlier one" {
  latin = concat(["\"from\nZ", [u8(0xfc)][..], "rich\",{good_row}"])
  expect refusal(concat(["note,{header},{good_row}", latin[..]]))
    == "plan line 3: the data isn't valid UTF-8"
  expect refusal(concat(["note,{header}{good_row}", latin[..]])).starts_with("plan line 2: ")
}

test "whichever byte of a row is damaged, a refusal names its line" (position: u16, byte: u8) {
  var damaged = copy good_row.trim().bytes
  damaged[Int(position) % damaged.size] = byte
  answer = refusal(concat([header, damaged[..], "\n", good_row]))
  expect answer == "accepted" or answer.starts_with("plan line 2: ")
}

// What a planner may type in a column that's ignored.
table Note  | typed: Str {
  empty     | ""
  ditto     | `"`
  word      | "towed"
  quoted    | `", and fuel"`
  two_lines | "\"late,\ntowed\""
}

test "wherever ditto marks are, a plan is refused or has every visit" (
  notes: [[Note?; 3]; 4],
  is_crlf: Bool,
) {
  var plan = ""
  for i, row in notes {
    typed = row.map(note => (note else :empty).typed)
    (names, times) = if i == 0 {
      ("flight,type,stand", "on,off")
    } else {
      ("XA1,large,2", "2027-03-01 06:30,2027-03-01 08:00")
    }

    plan.add("{typed[0]},{names},{typed[1]},{times},{typed[2]}\n")
  }

  visits = visits_in(if is_crlf { plan.replace("\n", "\r\n") } else { plan }) catch _ {
    expect notes.any(row => row.has(:ditto))
    return
  }

  expect visits.size == 3
}

test "a quoted cell is refused just if it has a line break, and begins with one or a comma" {
  pieces = ["", "x", " ", ",", `""`, "\n", "\r\n"]
  text = "{each(pieces)}{each(pieces)}{each(pieces)}"
  is_wrong = text.contains("\n") and [",", "\n", "\r\n"].any(start => text.starts_with(start))
  in_header = "\"{text}\",{header},{good_row}"
  in_visit = "note,{header},{good_row}\"{text}\",{good_row}"
  for (plan, line) in [(in_header, 1), (in_visit, 3)] {
    expect refusal(plan).starts_with(if is_wrong { "plan line {line}: " } else { "accepted" })
  }
}

test "ditto marks on lines of their own aren't taken for a blank line" {
  expect refusal("{header}\"\n\"\n{good_row}").starts_with("plan line 2: ")
}

test "a CR alone isn't a line break" {
  expect refusal("note,{header}\"{each(",\rx", "\rx\ny", "\r\r\nx")}\",{good_row}") == "accepted"
}
