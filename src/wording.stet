// How groups of aircraft types, lengths and times are written.
import json
import time
import ./fraction { Fraction }

// Describes the marked ones among `names`, which are in order of wingspan.
pub fn group(names: [Text], marked: [Bool]) -> Text {
  require names.size == marked.size

  if not marked.has(true) { return "no type" }
  if not marked.has(false) and names.size > 1 { return "any type" }

  var parts = List<Text>(), start = 0
  for run in marked.chunks_by(mark => mark) {
    end = start + run.size
    if run[0] {
      parts.push(describe_run(names[start..end], is_last: end == names.size))
    }

    start = end
  }

  parts.join(", ")
}

fn describe_run(names: [Text], is_last: Bool) -> Text {
  if names.size < 3 { return names.map(name => quoted_if_needed(name)).join(", ") }
  first = quoted_if_needed(names[0])
  if is_last { "{first} and up" } else { "{first} to {quoted_if_needed(names[names.size - 1])}" }
}

// Quotes a name that could be mistaken for a list or a range.
pub fn quoted_if_needed(name: Str) -> Text {
  is_plain = not name.chars.any(c => c.is_space() or c is ',' | '"')
  if is_plain { name } else { json.quote(name) }
}

pub fn centimeters(millimeters: Int) -> Text {
  sign = if millimeters < 0 { "-" } else { "" }
  "{sign}{millimeters.abs() / 10}.{millimeters.abs() % 10}"
}

// Writes centimeters to the nearest tenth.
pub fn coordinate(exact: Fraction) -> Text {
  half_millimeters = Int(exact.times(20).floor())
  centimeters((half_millimeters + 1).floor_div(2))
}

pub fn date_and_time(moment: Moment) -> Text {
  clock = time.time_of_day(moment)
  "{time.date(moment)} {clock.hour.zero_pad(2)}:{clock.minute.zero_pad(2)}"
}
