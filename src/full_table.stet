// The full table of nearby pairings, as CSV for other programs to read.
import csv
import parallel
import ./pairing { Pairing }
import ./survey { Survey }
import ./wording { centimeters, coordinate }

const columns: List<Text> = [
  "stand", "aircraft", "other_stand", "other", "verdict", "required_cm", "distance_cm",
  "exact_squared_distance", "x", "y", "other_x", "other_y",
]

// The table can be long, so only this many pairs of stands are held in memory at once.
const batch_size = 64

pub fn write<E>(survey: Survey, add: fn([u8]) fails E) {
  var writer = new_writer()
  writer.write_row(columns)
  for berth in survey.berths {
    for found in berth.against_obstacles.encounters {
      (aircraft, obstacle) =
        (survey.layout.airport.aircraft[found.first], survey.layout.obstacles[found.second])
      writer.write_row(row([berth.name, aircraft.name, "", obstacle.name], found.pairing))
    }
  }

  add(writer.take_text())
  for batch in survey.neighbors().chunks(batch_size) {
    for text in parallel.map(batch, ((first, second)) => stand_rows(survey, first, second)) {
      add(text)
    }
  }
}

fn new_writer() -> csv.Writer { csv.Writer.for_programs(',', line_ending: :lf) }

fn stand_rows(survey: Survey, first_stand: Size, second_stand: Size) -> Text {
  (first, second) = (survey.berths[first_stand], survey.berths[second_stand])
  var writer = new_writer()
  for found in survey.compare_stands(first_stand, second_stand).encounters {
    (aircraft, other) = (first.takes[found.first], second.takes[found.second])
    writer.write_row(row([first.name, aircraft.name, second.name, other.name], found.pairing))
  }

  writer.take_text()
}

fn row(names: List<Text>, pairing: Pairing) -> List<Text> {
  approach = pairing.approach
  measurements: List<Text> = [
    verdict(pairing),
    "{pairing.required}",
    centimeters(pairing.millimeters()),
    approach.squared.text(),
  ]

  points = [approach.on_first, approach.on_second]
  names
    + measurements
    + points.flat_map(point => [point.x(), point.y()].map(exact => coordinate(exact)))
}

fn verdict(pairing: Pairing) -> Str {
  match pairing.approach.contact {
    :apart => if pairing.is_allowed() { "allowed" } else { "too_close" }
    :outlines_meet => "outlines_meet"
    :inside => "inside"
  }
}
