// The report for stand planners.
import parallel
import ./blocking { shorten }
import ./further { look_further }
import ./pairing { Margin, Occupant, Pairing }
import ./spot { Spot }
import ./survey { Berth, Encounter, Survey }
import ./wording { group, quoted_if_needed }

// Only the tightest spot depends on the margin, so the survey may have a narrower one.
pub fn report(survey: Survey, margin: Margin) -> Text {
  require survey.margin <= margin

  types = survey.layout.airport.aircraft.map(aircraft => aircraft.name)
  neighbors =
    parallel.map(survey.neighbors(), ((first, second)) => summarize(survey, first, second))
  rules = neighbors.flat_map(summary => summary.rules)
  var spots = [beside_obstacle(survey), between_stands(survey, neighbors)].filter_map(spot => spot)
  if survey.margin < margin and not spots.any(spot => spot.pairing.is_allowed()) {
    if look_further(survey, margin) is some(spot) { spots.push(spot) }
  }

  [
    section("Aircraft types, narrowest first", [
      types.map(name => quoted_if_needed(name)).join(", "),
    ]),
    section(
      "What each stand can take",
      survey.berths.flat_map(berth => describe_berth(survey, types, berth)),
    ),
    section("Blocking rules", if rules.is_empty() { ["No stand blocks another."] } else { rules }),
    section("Tightest spot", describe_tightest(spots, margin)),
  ].join("\n")
}

fn section(heading: Str, lines: List<Text>) -> Text {
  "{heading}\n" + lines.map(line => if line.is_empty() { "\n" } else { "  {line}\n" }).join("")
}

fn describe_berth(survey: Survey, types: [Text], berth: Berth) -> List<Text> {
  fits = List.filled_by(types.size, aircraft => berth.fits(aircraft))
  var lines: List<Text> = ["{berth.name}: {group(types, fits)}"]
  for column, obstacle in survey.layout.obstacles {
    refused = berth.against_obstacles.conflicts.rows.map(row => row[column])
    if refused.has(true) {
      lines.push("  too close to {obstacle.name}: {group(types, refused)}")
    }
  }

  lines
}

// All that the report keeps of the table for two stands.
data Summary { stands: (Size, Size), rules: List<Text>, tightest: Encounter? }

fn summarize(survey: Survey, first_stand: Size, second_stand: Size) -> Summary {
  (first, second) = (survey.berths[first_stand], survey.berths[second_stand])
  comparison = survey.compare_stands(first_stand, second_stand)
  Summary {
    stands: (first_stand, second_stand),
    rules: shorten(comparison.conflicts).map(rule => {
      "{on_berth(first, rule.first)} blocks {on_berth(second, rule.second)}"
    }),
    tightest: comparison.encounters.min_by(found => looseness(found.pairing)),
  }
}

fn on_berth(berth: Berth, marked: [Bool]) -> Text {
  "{group(berth.takes.map(occupant => occupant.name), marked)} on {berth.name}"
}

fn between_stands(survey: Survey, neighbors: [Summary]) -> Spot? {
  candidates =
    neighbors.filter_map(summary => summary.tightest.map(found => (summary.stands, found)))
  (stands, found) = try candidates.min_by(((_, candidate)) => looseness(candidate.pairing))
  Spot {
    first: survey.berths[stands.0].takes[found.first],
    second: survey.berths[stands.1].takes[found.second],
    pairing: found.pairing,
  }
}

fn beside_obstacle(survey: Survey) -> Spot? {
  var candidates = List<(Size, Encounter)>()
  for stand, berth in survey.berths {
    for found in berth.against_obstacles.encounters {
      // A type that one obstacle keeps off the stand will never be parked close to another.
      if berth.fits(found.first) or not found.pairing.is_allowed() {
        candidates.push((stand, found))
      }
    }
  }

  (stand, found) = try candidates.min_by(((_, candidate)) => looseness(candidate.pairing))
  Spot {
    first: Occupant.parked(
      survey.layout.airport.aircraft[found.first],
      survey.layout.airport.stands[stand],
    ),
    second: survey.layout.obstacles[found.second],
    pairing: found.pairing,
  }
}

// Orders the allowed pairings from the least room to spare, and after them the conflicts from the
// narrowest miss. Outlines that aren't apart come last, since how far they overlap isn't measured.
fn looseness(pairing: Pairing) -> (Bool, Bool, Int) {
  is_apart = pairing.approach.contact is :apart
  (not pairing.is_allowed(), not is_apart, pairing.spare_millimeters().abs())
}

fn describe_tightest(spots: [Spot], margin: Int) -> List<Text> {
  all_loose = "Every allowed pairing has at least {margin} cm to spare."
  tightest = spots.min_by(spot => looseness(spot.pairing))
    else return ["{all_loose} A larger --margin looks further."]
  if tightest.pairing.is_allowed() { return tightest.lines() }

  why_drawn = if tightest.pairing.approach.contact is :apart {
    "This conflict misses by the least."
  } else {
    "In each conflict the outlines touch or overlap, as here."
  }

  var lines: List<Text> = ["{all_loose} {why_drawn}"]
  lines + tightest.lines()
}
