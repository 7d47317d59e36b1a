// Draws a pairing that's given by name, after warning of any aircraft that its stand can't take.
import json
import ./layout { Layout }
import ./pairing { Occupant }
import ./spot { Spot }
import ./wording { quoted_if_needed }

// Says why the names aren't those of a pairing at this airport.
pub data NoSuchPairing { message: Text }

// `other` is the stand of `other_aircraft`, or an obstacle if there's no other aircraft.
pub fn draw(layout: Layout, stand: Str, aircraft: Str, other: Str, other_aircraft: Str?) -> Text {
  first = find_parked(layout, stand, aircraft)
  second = if other_aircraft is some(name) {
    if other == stand {
      fail NoSuchPairing { message: "a stand can't be beside itself" }
    }

    find_parked(layout, other, name)
  } else {
    find_obstacle(layout, other)
  }

  warned = warnings(first, layout) + warnings(second, layout)
  (warned + Spot.between(first, second).lines()).join("\n") + "\n"
}

// Returns a line for each obstacle that keeps this aircraft off its stand. An obstacle gets none.
pub fn warnings(occupant: Occupant, layout: Layout) -> List<Text> {
  stand = occupant.stand else return []
  layout.in_the_way(occupant).map(obstacle => {
    "Warning: {stand} can't take {quoted_if_needed(occupant.name)}: too close to {obstacle}"
  })
}

fn find_parked(layout: Layout, stand_name: Str, aircraft_name: Str) -> Occupant {
  stand = layout.airport.stands.find_where(stand => stand.name == stand_name)
    else fail no_such("stand", stand_name)
  aircraft = layout.airport.aircraft.find_where(body => body.name == aircraft_name)
    else fail no_such("aircraft", aircraft_name)
  layout.park(stand, aircraft)
}

fn find_obstacle(layout: Layout, name: Str) -> Occupant {
  layout.obstacles.first_where(obstacle => obstacle.name == name)
    else fail no_such("obstacle", name)
}

fn no_such(kind: Str, name: Str) -> NoSuchPairing {
  NoSuchPairing { message: "the airport has no {kind} {json.quote(name)}" }
}
