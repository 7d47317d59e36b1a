// Shortens the table of conflicts between two stands to a few rules.

// Has a row for each type that the first stand takes, and a column for each that the second takes.
// A cell is true if those two types conflict.
pub data Conflicts { rows: List<List<Bool>>, columns: Size }
  where every row in rows { row.size == columns }

// Each type that's marked in `first` blocks each that's marked in `second`, and the other way
// around.
pub data Rule { first: List<Bool>, second: List<Bool> }

pub fn Rule.blocks(self, row: Int, column: Int) -> Bool {
  claim result
    == (0 <= row < @first.size and 0 <= column < @second.size and @first[row] and @second[column])

  @first.get(row) == true and @second.get(column) == true
}

pub spec fn is_exact(rules: [Rule], conflicts: Conflicts) -> Bool {
  every row in 0..conflicts.rows.size {
    every column in 0..conflicts.columns {
      conflicts.rows[row][column] == any rule in rules { rule.blocks(row, column) }
    }
  }
}

// Finding the fewest rules is NP-hard. This finds them where each larger type blocks all that a
// smaller one does, and never needs more than a rule for each type of either stand.
pub fn shorten(conflicts: Conflicts) -> List<Rule> {
  claim is_exact(result, conflicts)

  by_row = cover_rows(conflicts)
  by_column = cover_rows(conflicts.transposed())
  if by_row.size <= by_column.size { return by_row }
  by_column.map(rule => Rule { first: rule.second, second: rule.first })
}

fn Conflicts.transposed(self) -> Conflicts {
  Conflicts {
    rows: List.filled_by(@columns, column => @rows.map(row => row[column])),
    columns: @rows.size,
  }
}

// Takes the rows with the fewest conflicts first, since their rules may add up to a fuller row.
fn cover_rows(conflicts: Conflicts) -> List<Rule> {
  claim is_exact(result, conflicts)

  rows = conflicts.rows
  indexes = List.filled_by(rows.size, row => row)
  order = indexes.sorted_by(row => rows[row].count(cell => cell))
  var rules = List<Rule>()
  for done, row in order {
    invariant every rule in rules { is_sound(rule, conflicts) }
    invariant every earlier in order[..done] { covers(rules, earlier, rows[earlier]) }

    if not is_covered(rules, row, rows[row]) { rules.push(widest_rule(conflicts, row)) }
  }

  rules
}

spec fn is_sound(rule: Rule, conflicts: Conflicts) -> Bool {
  every row in 0..conflicts.rows.size {
    every column in 0..conflicts.columns {
      if rule.blocks(row, column) { conflicts.rows[row][column] }
    }
  }
}

spec fn covers(rules: [Rule], row: Int, cells: [Bool]) -> Bool {
  every column in 0..cells.size {
    if cells[column] {
      any rule in rules { rule.blocks(row, column) }
    }
  }
}

fn is_covered(rules: [Rule], row: Int, cells: [Bool]) -> Bool {
  claim if result { covers(rules, row, cells) }

  for column, cell in cells {
    if cell and not rules.any(rule => rule.blocks(row, column)) { return false }
  }

  true
}

// Returns the rule for this row's conflicts, with every other row that has all of them.
fn widest_rule(conflicts: Conflicts, row: Int) -> Rule {
  require 0 <= row < conflicts.rows.size
  claim is_sound(result, conflicts)
  claim every column in 0..conflicts.columns {
    if conflicts.rows[row][column] { result.blocks(row, column) }
  }

  columns = conflicts.rows[row]
  Rule { first: conflicts.rows.map(other => includes(other, columns)), second: columns }
}

fn includes(row: [Bool], columns: [Bool]) -> Bool {
  require row.size == columns.size
  claim result == every column in 0..columns.size {
    if columns[column] { row[column] }
  }

  for column, is_marked in columns {
    if is_marked and not row[column] { return false }
  }

  true
}
