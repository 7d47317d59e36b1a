// The report for stand planners.
import ./blocking { shorten }
import ./survey { Berth, Survey }
import ./wording { group, type_name }

pub fn report(survey: Survey) -> Text {
  var lines: List<Text> = ["Aircraft types, narrowest first"]
  lines.push("  " + survey.aircraft.map(name => type_name(name)).join(", "))

  lines.push("\nWhat each stand can take")
  for berth in survey.berths { lines.append(describe_berth(survey, berth)) }

  lines.push("\nBlocking rules")
  rules = survey.neighbors().flat_map(((first, second)) => describe_rules(survey, first, second))
  lines.append(if rules.is_empty() { ["  No stand blocks another."] } else { rules })

  lines.join("\n") + "\n"
}

fn describe_berth(survey: Survey, berth: Berth) -> List<Text> {
  fits = List.filled_by(survey.aircraft.size, aircraft => berth.fits(aircraft))
  var lines: List<Text> = ["  {berth.name}: {group(survey.aircraft, fits)}"]
  for column, obstacle in survey.obstacles {
    refused = berth.against_obstacles.conflicts.rows.map(row => row[column])
    if refused.has(true) {
      lines.push("    too close to {obstacle.name}: {group(survey.aircraft, refused)}")
    }
  }

  lines
}

fn describe_rules(survey: Survey, first: Size, second: Size) -> List<Text> {
  shorten(survey.compare_stands(first, second).conflicts).map(rule => {
    "  {on_berth(survey.berths[first], rule.first)} blocks {on_berth(survey.berths[second], rule.second)}"
  })
}

fn on_berth(berth: Berth, marked: [Bool]) -> Text {
  "{group(berth.takes.map(occupant => occupant.name), marked)} on {berth.name}"
}
