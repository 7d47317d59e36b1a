// Builds the full table: each aircraft on each stand, against the obstacles and its neighbors.
import parallel
import ./airport { Airport, Clearance }
import ./blocking { Conflicts }
import ./bounds { Bounds }
import ./pairing { Margin, Occupant, Pairing, is_conflict, may_coexist, measure }

// A nearby pairing, with the positions of its two occupants in the lists that were compared.
pub data Encounter { first: Size, second: Size, pairing: Pairing }

// The nearby pairings of two lists of occupants, and which of all their pairings conflict.
pub data Comparison { encounters: List<Encounter>, conflicts: Conflicts }

// This row of conflicts marks just the pairings that the spec doesn't allow.
pub spec fn is_right(row: [Bool], occupant: Occupant, others: [Occupant]) -> Bool {
  row.size == others.size
    and every j in 0..others.size { row[j] != may_coexist(occupant, others[j]) }
}

pub fn compare(first: [Occupant], second: [Occupant], margin: Margin) -> Comparison {
  claim result.conflicts.rows.size == first.size and result.conflicts.columns == second.size
  claim every i in 0..first.size { is_right(result.conflicts.rows[i], first[i], second) }

  var encounters = List<Encounter>(), rows = List<List<Bool>>()
  for i, occupant in first {
    var row = List<Bool>()
    for j, other in second {
      invariant is_right(row, occupant, second[..j])

      measured = measure(occupant, other, margin)
      row.push(is_conflict(measured))
      if measured is some(pairing) { encounters.push(Encounter { first: i, second: j, pairing }) }
    }

    rows.push(row)
  }

  Comparison { encounters, conflicts: Conflicts { rows, columns: second.size } }
}

// A stand, with what it can take when all the others are empty.
pub data Berth {
  name: Text,
  against_obstacles: Comparison,  // It has a row for every aircraft type.
  takes: List<Occupant>,
  extent: Extent?,  // This is none if it takes nothing.
}

// A box around all that a stand takes, and the largest of their clearances.
pub data Extent { bounds: Bounds, clearance: Clearance }

fn Extent.of(occupants: [Occupant]) -> Extent? {
  var extent = Extent { bounds: (try occupants.first()).shape.bounds, clearance: 0 }
  for occupant in occupants {
    extent.bounds = extent.bounds.union(occupant.shape.bounds)
    extent.clearance = max(extent.clearance, occupant.clearance)
  }

  extent
}

// Says whether the stand takes the aircraft type at this position in the airport's list.
pub fn Berth.fits(self, aircraft: Size) -> Bool {
  not @against_obstacles.conflicts.rows[aircraft].has(true)
}

pub data Survey { airport: Airport, obstacles: List<Occupant>, berths: List<Berth>, margin: Margin }

pub fn Survey.new(take airport: Airport, margin: Margin) -> Survey {
  obstacles = airport.obstacles.map(obstacle => Occupant.fixed(obstacle))
  berths = parallel.map(airport.stands, stand => {
    parked = airport.aircraft.map(aircraft => Occupant.parked(aircraft, stand))
    Berth(stand.name, parked, obstacles, margin)
  })

  Survey { airport, obstacles, berths, margin }
}

fn Berth.new(
  name: Str,
  take parked: List<Occupant>,
  obstacles: [Occupant],
  margin: Margin,
) -> Berth {
  var berth = Berth {
    name,
    against_obstacles: compare(parked, obstacles, margin),
    takes: [],
    extent: none,
  }

  for i, occupant in take parked {
    if berth.fits(i) { berth.takes.push(occupant) }
  }

  berth.extent = Extent.of(berth.takes)
  berth
}

// Returns each two stands, by position, on which aircraft could be nearby.
pub fn Survey.neighbors(self) -> List<(Size, Size)> {
  var pairs = List<(Size, Size)>()
  for i, berth in @berths {
    extent = berth.extent else continue
    for j in i + 1..@berths.size {
      other = @berths[j].extent else continue
      reach = i128(max(extent.clearance, other.clearance) + @margin)
      if extent.bounds.squared_gap(other.bounds) < reach * reach { pairs.push((i, j)) }
    }
  }

  pairs
}

// Compares the types that two stands take.
pub fn Survey.compare_stands(self, first: Size, second: Size) -> Comparison {
  compare(@berths[first].takes, @berths[second].takes, @margin)
}
