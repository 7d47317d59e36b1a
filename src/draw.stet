// Draws a pairing that's given by name, after warning of any aircraft that its stand can't take.
import json
import ./airport { Airport }
import ./layout { Layout }
import ./pairing { Occupant }
import ./spot { Spot }
import ./wording { quoted_if_needed }

// Says why the names aren't those of a pairing at this airport.
pub data NoSuchPairing { message: Text }

// One side of the pairing, by positions in the airport's lists.
type Subject = parked(stand: Size, aircraft: Size) | obstacle(Size)

// `other` is the stand of `other_aircraft`, or an obstacle if there's no other aircraft.
pub fn draw(
  take airport: Airport,
  stand: Str,
  aircraft: Str,
  other: Str,
  other_aircraft: Str?,
) -> Text {
  subject = find_parked(airport, stand, aircraft)
  beside = if other_aircraft is some(name) {
    if other == stand {
      fail NoSuchPairing { message: "a stand can't be beside itself" }
    }

    find_parked(airport, other, name)
  } else {
    find_obstacle(airport, other)
  }

  layout = Layout(airport)
  (first, second) = (subject.occupant(layout), beside.occupant(layout))
  warned = warnings(first, layout) + warnings(second, layout)
  (warned + Spot.between(first, second).lines()).join("\n") + "\n"
}

// Returns a line for each obstacle that keeps this aircraft off its stand. An obstacle gets none.
pub fn warnings(occupant: Occupant, layout: Layout) -> List<Text> {
  stand = occupant.stand else return []
  layout.in_the_way(occupant).map(obstacle => {
    "Warning: {stand} can't take {quoted_if_needed(occupant.name)}: too close to {obstacle}"
  })
}

fn Subject.occupant(self, layout: Layout) -> Occupant {
  match self {
    :parked(stand, aircraft) => layout.park(stand, aircraft)
    :obstacle(at) => layout.obstacles[at]
  }
}

fn find_parked(airport: Airport, stand_name: Str, aircraft_name: Str) -> Subject {
  stand = airport.stands.find_where(stand => stand.name == stand_name)
    else fail no_such("stand", stand_name)
  aircraft = airport.aircraft.find_where(body => body.name == aircraft_name)
    else fail no_such("aircraft", aircraft_name)
  :parked(stand, aircraft)
}

fn find_obstacle(airport: Airport, name: Str) -> Subject {
  at = airport.obstacles.find_where(body => body.name == name) else fail no_such("obstacle", name)
  :obstacle(at)
}

fn no_such(kind: Str, name: Str) -> NoSuchPairing {
  NoSuchPairing { message: "the airport has no {kind} {json.quote(name)}" }
}
