// Sets an airport out: fixes its obstacles, parks aircraft on its stands, and says which obstacles
// keep an aircraft off a stand. Every command that reads an airport starts from here.
import ./airport { Airport, Body, Stand }
import ./pairing { Occupant, conflict_between, may_coexist }

// Aircraft are parked only when they're asked for, since all types on all stands take much memory.
pub type Layout { pub readonly airport: Airport, pub readonly obstacles: List<Occupant> }
  claim @obstacles.size == @airport.obstacles.size
    and every i, body in @airport.obstacles { @obstacles[i].is_fixed(body) }

pub fn Layout.new(take airport: Airport) -> Layout {
  claim result.airport == old airport

  obstacles = airport.obstacles.map(obstacle => Occupant.fixed(obstacle))
  Layout { airport, obstacles }
}

// Takes positions in the airport's lists.
pub fn Layout.park(self, stand: Size, aircraft: Size) -> Occupant {
  Occupant.parked(@airport.aircraft[aircraft], @airport.stands[stand])
}

// Each type is on this stand.
pub spec fn are_parked(parked: [Occupant], aircraft: [Body], stand: Stand) -> Bool {
  opaque
  parked.size == aircraft.size and every i, body in aircraft { parked[i].is_parked(body, stand) }
}

pub fn Layout.park_each_type(self, stand: Stand) -> List<Occupant> {
  claim are_parked(result, @airport.aircraft, stand)

  @airport.aircraft.map(body => Occupant.parked(body, stand))
}

pub spec fn clears_all(occupant: Occupant, obstacles: [Occupant]) -> Bool {
  every obstacle in obstacles { may_coexist(occupant, obstacle) }
}

// Names the obstacles that keep a parked aircraft off its stand.
pub fn Layout.in_the_way(self, parked: Occupant) -> List<Text> {
  claim result
    == @obstacles.filter(other => not may_coexist(parked, other)).map(other => other.name)

  // This is the same test that decides what a stand takes.
  claim result.is_empty() == clears_all(parked, @obstacles)

  var names = List<Text>()
  for obstacle in @obstacles {
    if conflict_between(parked, obstacle) is not none { names.push(obstacle.name) }
  }

  names
}
