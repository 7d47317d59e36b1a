// The answer to a stand plan: each visit that has a problem, and the stands that it could use.
import parallel
import ./apron { Apron, Clash }
import ./plan { Visit }
import ./spot { separation }
import ./wording { date_and_time, quoted_if_needed }

// Each visit may clash with every other, so only this many blocks are held in memory at once.
const batch_size = 64

// Returns true if the plan passes.
pub fn write<E>(apron: Apron, visits: [Visit], add: fn([u8]) fails E) -> Bool {
  claim if succeeds { result == apron.passes(visits) }

  troubled = apron.troubled(visits)
  offers = apron.offers(visits, troubled)
  for batch in List.filled_by(troubled.size, i => i).chunks(batch_size) {
    for text in parallel.map(batch, i => block(apron, visits, troubled[i], offers[i])) { add(text) }
  }

  add("Visits with a problem: {troubled.size} of {visits.size}\n")
  troubled.is_empty()
}

fn block(apron: Apron, visits: [Visit], at: Size, offered: [Size]) -> Text {
  visit = visits[at]
  times = "{date_and_time(visit.on)} to {date_and_time(visit.off)}"
  var text = "Line {visit.line}: {title(apron, visit)}, {times}\n"
  if visit.stand is some(stand) {
    for obstacle in apron.too_close(stand, visit.aircraft) {
      text.add("  too close to {obstacle}\n")
    }
  }

  for clash in apron.clashes(visits, at) { text.add("  {describe_clash(apron, visits, clash)}\n") }
  if offered.is_empty() { return text + "  no stand is free\n\n" }
  text + "  could use: {offered.map(stand => stand_name(apron, stand)).join(", ")}\n\n"
}

fn describe_clash(apron: Apron, visits: [Visit], clash: Clash) -> Text {
  other = visits[clash.other]
  reason = match clash.reason {
    :same_stand => "same stand"
    :not_allowed(pairing) => separation(pairing)
  }

  "clashes with line {other.line}: {title(apron, other)}: {reason}"
}

fn title(apron: Apron, visit: Visit) -> Text {
  place = if visit.stand is some(stand) { "on {stand_name(apron, stand)}" } else { "with no stand" }
  "{quoted_if_needed(visit.flight)}, {quoted_if_needed(apron.layout.airport.aircraft[visit.aircraft].name)} {place}"
}

fn stand_name(apron: Apron, stand: Size) -> Text {
  quoted_if_needed(apron.layout.airport.stands[stand].name)
}
