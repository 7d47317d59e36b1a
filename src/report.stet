// The report for stand planners.
import parallel
import ./airport { Airport }
import ./blocking { shorten }
import ./pairing { Margin }
import ./spot { Spot }
import ./survey { Berth, Survey }
import ./tightest { Candidate, SpotFinder, tightest_between }
import ./wording { group, quoted_if_needed }

pub fn report(take airport: Airport, margin: Margin) -> Text {
  describe_airport(SpotFinder(airport, margin))
}

fn describe_airport(finder: SpotFinder) -> Text {
  survey = finder.survey
  types = survey.layout.airport.aircraft.map(aircraft => aircraft.name)
  neighbors =
    parallel.map(survey.neighbors(), ((first, second)) => summarize(survey, first, second))
  rules = neighbors.flat_map(summary => summary.rules)
  spot = finder.tightest(neighbors.map(summary => summary.tightest))

  [
    section("Aircraft types, narrowest first", [
      types.map(name => quoted_if_needed(name)).join(", "),
    ]),
    section(
      "What each stand can take",
      survey.berths.flat_map(berth => describe_berth(survey, types, berth)),
    ),
    section("Blocking rules", if rules.is_empty() { ["No stand blocks another."] } else { rules }),
    section("Tightest spot", describe_tightest(spot, finder.margin)),
  ].join("\n")
}

fn section(heading: Str, lines: List<Text>) -> Text {
  "{heading}\n" + lines.map(line => if line.is_empty() { "\n" } else { "  {line}\n" }).join("")
}

fn describe_berth(survey: Survey, types: [Text], berth: Berth) -> List<Text> {
  fits = List.filled_by(types.size, aircraft => berth.fits(aircraft))
  var lines: List<Text> = ["{berth.name}: {group(types, fits)}"]
  for column, obstacle in survey.layout.obstacles {
    refused = berth.against_obstacles.conflicts.rows.map(row => row[column])
    if refused.has(true) {
      lines.push("  too close to {obstacle.name}: {group(types, refused)}")
    }
  }

  lines
}

// All that the report keeps of the table for two stands.
data Summary { rules: List<Text>, tightest: Candidate? }

fn summarize(survey: Survey, first_stand: Size, second_stand: Size) -> Summary {
  (first, second) = (survey.berths[first_stand], survey.berths[second_stand])
  comparison = survey.compare_stands(first_stand, second_stand)
  Summary {
    rules: shorten(comparison.conflicts).map(rule => {
      "{on_berth(first, rule.first)} blocks {on_berth(second, rule.second)}"
    }),
    tightest: tightest_between(survey, first_stand, second_stand, comparison.encounters),
  }
}

fn on_berth(berth: Berth, marked: [Bool]) -> Text {
  "{group(berth.takes.map(occupant => occupant.name), marked)} on {berth.name}"
}

fn describe_tightest(spot: Spot?, margin: Int) -> List<Text> {
  all_loose = "Every allowed pairing has at least {margin} cm to spare."
  tightest = spot else return ["{all_loose} A larger --margin looks further."]
  if tightest.pairing.is_allowed() { return tightest.lines() }

  why_drawn = if tightest.pairing.approach.contact is :apart {
    "This conflict misses by the least."
  } else {
    "In each conflict the outlines touch or overlap, as here."
  }

  var lines: List<Text> = ["{all_loose} {why_drawn}"]
  lines + tightest.lines()
}
