fn marks(text: Str) -> List<Bool> { text.bytes.map(byte => byte == 'x') }

fn drawn(marked: [Bool]) -> Text {
  marked.map(mark => if mark { "x" } else { "." }).join("")
}

// Takes the rows with spaces between them, and gives each rule as its rows and its columns.
fn rules_for(table_text: Str) -> List<Text> {
  rows = table_text.words().map(word => marks(word))
  rules = shorten(Conflicts { rows, columns: rows[0].size })
  rules.map(rule => "{drawn(rule.first)} {drawn(rule.second)}")
}

test "no conflicts need no rule, and a block of them needs one" {
  expect rules_for("... ...").is_empty()
  expect rules_for("xxx xxx") == ["xx xxx"]
  expect rules_for("x.x ... x.x") == ["x.x x.x"]
}

test "a staircase needs a rule for each step, which goes as far as it can" {
  expect rules_for("... ..x .xx .xx") == [".xxx ..x", "..xx .xx"]
}

test "a row that two others add up to needs no rule" {
  expect rules_for("xxx xx. .xx") == ["xx. xx.", "x.x .xx"]
}

test "the rules go by column if that needs fewer" {
  expect rules_for("xx.. x.x. x..x .xx. .x.x ..xx").size == 4
}

test "a stand that takes nothing has no rules" {
  expect shorten(Conflicts { rows: [], columns: 3 }).is_empty()
  expect shorten(Conflicts { rows: [[], []], columns: 0 }).is_empty()
}

test "every table of three by four is covered exactly, by at most three rules" {
  for bits in 0..1 << 12 {
    rows =
      List.filled_by(3, row => List.filled_by(4, column => (bits >> (row * 4 + column)) % 2 == 1))
    rules = shorten(Conflicts { rows, columns: 4 })
    expect rules.size <= 3
    for row, cells in rows {
      for column, cell in cells {
        expect cell == rules.any(rule => rule.first[row] and rule.second[column])
      }
    }
  }
}
