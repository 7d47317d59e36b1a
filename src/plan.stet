// Reads a stand plan, and checks everything in it.
import csv
import json
import system
import time { Date, TimeOfDay }
import ./airport { Airport, Mistake, Name }

// `aircraft` and `stand` are positions in the airport's lists. A plan's times have no zone, so
// they're kept as if they were in UTC.
pub data Visit { line: Int, flight: Text, aircraft: Size, stand: Size?, on: Moment, off: Moment }

// Returns the visits in the plan's order.
pub fn read_plan(source: [u8], airport: Airport) -> List<Visit> {
  var header: Header? = none, visits = List<Visit>()
  for_each_row(source, row => {
    match header {
      some(columns) => visits.push(row.visit(columns, airport))
      none => header = row.header()
    }
  })

  if header is none { fail mistake(1, "the header is missing") }
  visits
}

fn mistake(line: Int, problem: Str) -> Mistake {
  Mistake { message: "plan line {line}: {problem}" }
}

// `line` is the one that the row starts on.
data Row { line: Int, cells: [Text] }

// Decodes a line at a time, so that a byte that isn't UTF-8 can't hide an earlier mistake.
fn for_each_row(source: [u8], handle: fn(Row) fails Mistake) {
  var reader = csv.line_reader(',')
  reader.max_row_bytes = system.no_limit
  for line in source.split('\n') {
    match reader.add_line(line.strip_suffix("\r") else line) {
      :row => {
        if reader.row.any(cell => may_hide_a_row(cell)) { fail mistake(reader.line, ditto_marks) }
        if not is_ignored(reader.row) { handle(Row { line: reader.line, cells: reader.row }) }
      }
      :need_input => {}
      :invalid(reason) => fail mistake(reader.line, "{reason.message()}")
    }
  }

  if reader.end() is :invalid(reason) { fail mistake(reader.line, "{reason.message()}") }
}

const ditto_marks = `a quoted cell of several lines can't begin with a comma or a line break. If a lone " is a ditto mark, write out what it stands for`

// A ditto mark opens a quoted cell, which begins with whatever ended the mark's own cell, and runs
// on to the next mark. By now, each line break is an LF.
fn may_hide_a_row(cell: Str) -> Bool { cell.get(0) is some(',' | '\n') and cell.has('\n') }

fn is_ignored(cells: [Text]) -> Bool {
  cells.all(cell => cell.is_empty()) or (cells is [only] and only.is_blank())
}

// How many columns there are, and the position of each that's read.
data Header { width: Size, flight: Size, aircraft: Size, stand: Size, on: Size, off: Size }

fn Row.header(self) -> Header {
  Header {
    width: @cells.size,
    flight: @column("flight"),
    aircraft: @column("type"),
    stand: @column("stand"),
    on: @column("on"),
    off: @column("off"),
  }
}

fn Row.column(self, name: Str) -> Size {
  if @cells.count(cell => cell == name) > 1 {
    fail mistake(@line, "the header has more than one column {json.quote(name)}")
  }

  @cells.find(name) else fail mistake(@line, "the header has no column {json.quote(name)}")
}

const not_a_name =
  "a flight's name can't be blank, begin or end with a space, or have control characters"

fn Row.visit(self, header: Header, airport: Airport) -> Visit {
  if @cells.size != header.width {
    fail mistake(@line, "the header has {header.width} cells, but this row has {@cells.size}")
  }

  flight = Name.of(@cells[header.flight]) else fail mistake(@line, not_a_name)
  (type_name, stand_name) = (@cells[header.aircraft], @cells[header.stand])
  aircraft = airport.aircraft.find_where(body => body.name == type_name)
    else fail mistake(@line, "the airport has no type {json.quote(type_name)}")
  stand = airport.stands.find_where(known => known.name == stand_name)
  if stand is none and not stand_name.is_empty() {
    fail mistake(@line, "the airport has no stand {json.quote(stand_name)}")
  }

  (on, off) = (@moment("on", header.on), @moment("off", header.off))
  if off <= on { fail mistake(@line, "`off` must be after `on`") }
  Visit { line: @line, flight, aircraft, stand, on, off }
}

fn Row.moment(self, name: Str, column: Size) -> Moment {
  cell = @cells[column]
  parse_time(cell) else fail mistake(
    @line,
    "`{name}` must be a real time, like 2027-03-01 06:30, but is {json.quote(cell)}",
  )
}

fn parse_time(text: [u8]) -> Moment? {
  if text.size != "YYYY-MM-DD HH:MM".size or text[10] is not ' ' | 'T' { return none }
  (try Date.parse(text[..10])).at(try TimeOfDay.parse(text[11..]))
}
