const sample = `
  {
    "aircraft": [
      {"name": "wide", "clearance": 750, "outline": [[0, 0], [90, -50], [-90, -50]]},
      {"name": "slim", "clearance": 450, "outline": [[0, 0], [10, -70], [-10, -70]]}
    ],
    "stands": [
      {"name": "1", "stop": [0, 0], "heading": {"cos": "1", "sin": "0"}},
      {"name": "2", "stop": [500, 0], "heading": {"cos": "4/5", "sin": "-3/5"}}
    ],
    "obstacles": [{"name": "mast", "clearance": 100, "outline": [[7, 7]]}]
  }
  `

// Returns the message for the sample with one change.
fn refusal(right: Str, wrong: Str) -> Text {
  _ = Airport.read(sample.replace(right, wrong)) catch e { return e.message }
  "accepted"
}

test "aircraft are put in order of wingspan" {
  airport = Airport.read(sample)
  expect airport.aircraft.map(body => "{body.name} {body.clearance}") == ["slim 450", "wide 750"]
  expect airport.stands.map(stand => stand.placement.stop) == [(0, 0), (500, 0)]
  expect airport.obstacles[0].outline.corners == [(7, 7)]
}

test "types of equal wingspan keep their order in the file" {
  airport = Airport.read(sample.replace("[10, -70], [-10, -70]", "[170, -70], [-10, -70]"))
  expect airport.aircraft.map(body => body.name) == ["wide", "slim"]
}

test "an airport may have no obstacles" {
  expect Airport.read(`{"aircraft": [], "stands": []}`).obstacles.is_empty()
}

test "a value of the wrong form is refused with its line and path" {
  expect refusal("750", "-1") == "line 3: aircraft[0].clearance: must be 0 to 2147483647"
  expect refusal("750", "7.5") == "line 3: aircraft[0].clearance: must be a whole number"
  expect refusal(`"clearance": 450,`, "") == "line 4: aircraft[1].clearance: is needed"
  expect refusal("[500, 0]", "[2147483648, 0]")
    == "line 8: stands[1].stop[0]: must be -2147483648 to 2147483647"
  expect refusal("[7, 7]", "[7, 7, 7]")
    == "line 10: obstacles[0].outline[0][2]: has the wrong number of items"
  expect refusal(`"mast"`, `" "`) == "line 10: obstacles[0].name: can't be blank"
  expect refusal(`"mast"`, each(`" mast"`, `"mast "`))
    == "line 10: obstacles[0].name: can't begin or end with a space"
  expect refusal(`"mast"`, `"ma\u001bst"`)
    == "line 10: obstacles[0].name: can't have control characters"
}

test "a name can't pass for another by a space that isn't ASCII" {
  expect refusal(`"slim"`, each(`"wide\u00a0"`, `"\u2003wide"`, `"wide\u3000"`))
    == "line 4: aircraft[1].name: can't begin or end with a space"
  expect refusal(`"slim"`, `"wide\u00a0body"`) == "accepted"
}

test "a misspelled or repeated field is refused, since obstacles could go missing" {
  expect refusal("obstacles", "obstacle")
    == "line 10: obstacle isn't allowed here. Did you mean obstacles?"
  expect refusal("]]}]", `]]}], "obstacles": []`) == "line 10: obstacles: appears twice"
}

test "a name is used once" {
  expect refusal("slim", "wide") == `aircraft "wide": the name is used twice`
  expect refusal("[[7, 7]]}", `[[7, 7]]}, {"name": "mast", "clearance": 0, "outline": [[9, 9]]}`)
    == `obstacle "mast": the name is used twice`
  expect refusal("slim", each("Wide", "mast")) == "accepted"
  expect refusal(`"2"`, `"1"`) == `stand "1": the name is used twice`
}

test "a bad outline is refused by name" {
  expect refusal("[[7, 7]]", "[]") == `obstacle "mast": the outline has no corners`
  expect refusal(", [-10, -70]", "") == `aircraft "slim": the outline needs at least three corners`
  expect refusal("[-90, -50]", "[-90, -50], [90, 0]")
    == `aircraft "wide": the outline meets itself, on the edges that start at [0, 0] and [-90, -50]`
}

test "only an obstacle that's open may meet itself, and it still needs a corner" {
  bow = "[[0, 0], [4, 4], [4, 0], [0, 4]]"
  expect refusal("[[7, 7]]", bow + `, "open": true`) == "accepted"
  expect refusal("[[7, 7]]", bow + each("", `, "open": false`))
    == `obstacle "mast": the outline meets itself, on the edges that start at [0, 0] and [4, 0]`
  expect refusal("[[7, 7]]", `[], "open": true`) == `obstacle "mast": the outline has no corners`
}

test "open is true or false, and only an obstacle may have it" {
  expect refusal(`"mast"`, `"mast", "open": ` + each("1", `"true"`, "[]"))
    == "line 10: obstacles[0].open: must be true or false"
  expect refusal(`"mast"`, `"mast", "open": null`) == "line 10: obstacles[0].open: is null"
  field = each(`, "open": true`, `, "open": false`)
  expect refusal(`"wide"`, `"wide"` + field) == "line 3: the name at column 22 isn't allowed here"
  expect refusal(`"2"`, `"2"` + field) == "line 8: the name at column 19 isn't allowed here"
}

test "a stand's clearance has the same range as an aircraft's, and can't be null" {
  field = `"2", "clearance": `
  place = "line 8: stands[1].clearance: "
  expect refusal(`"2"`, field + each("0", "2147483647")) == "accepted"
  expect refusal(`"2"`, field + each("-1", "2147483648")) == place + "must be 0 to 2147483647"
  expect refusal(`"2"`, field + each("7.5", `"600"`, "true", "[]"))
    == place + "must be a whole number"
  expect refusal(`"2"`, field + "null") == place + "is null"
}

test "a heading has to be an exact rotation" {
  expect refusal("4/5", "0.8") == `stand "2": cos and sin must be fractions, such as "-3/5" or "1"`
  expect refusal("4/5", "4/6")
    == `stand "2": the squares of cos and sin must add up to exactly 1. `
      + "`standclear heading DEGREES` finds such a pair"
}

test "each number in a heading may have 5,000 digits" {
  zeros = "0".repeat(4999)
  expect refusal("4/5", "4{zeros}/5{zeros}") == "accepted"
  expect refusal("4/5", "40{zeros}/50{zeros}").contains("cos and sin must be fractions")
}

test "a file that's cut short or has more after it is refused with a line" {
  for size in 0..sample.size { expect refusal(sample, sample[..size]).starts_with("line ") }

  expect refusal(sample, sample + sample).starts_with("line 11: ")
}

// A triangle that's 60 cm each way, and whose box has this south-west corner.
fn triangle_at(x: Int, y: Int) -> Text {
  "[[{x + 30}, {y + 60}], [{x + 60}, {y + 30}], [{x}, {y}]]"
}

test "an aircraft has to reach within 1000 cm of its [0, 0] each way, but an obstacle needn't" {
  near = [-1060, -1040, -30, 980, 1000]
  offsets = near[..] + [-2_147_483_648, -20_000, -1061, 1001, 2_147_483_587]
  (x, y) = (each(offsets), each(offsets))
  answer = refusal("[[0, 0], [10, -70], [-10, -70]]", triangle_at(x, y))
  if near.has(x) and near.has(y) {
    expect answer == "accepted"
  } else {
    expect answer.starts_with(`aircraft "slim": the outline is too far from [0, 0]`)
  }

  expect refusal("[[7, 7]]", triangle_at(x, y)) == "accepted"
}

test "an aircraft that's drawn around its [0, 0] needs no corner near it" {
  expect refusal("[0, 0], [10, -70], [-10, -70]", "[2000, 3000], [2000, -3000], [-4000, -3000]")
    == "accepted"
}
