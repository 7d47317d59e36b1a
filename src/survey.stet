// Builds the full table: each aircraft on each stand, against the obstacles and its neighbors.
part proofs/survey

import parallel
import ./airport { Airport, Body, Clearance, Stand }
import ./blocking { Conflicts }
import ./bounds { Bounds, gap_squared }
import ./layout { Layout, are_parked, clears_all }
import ./pairing { Margin, Occupant, Pairing, are_far, may_coexist, measure }

// A nearby pairing, with the positions of its two occupants in the lists that were compared.
pub data Encounter { first: Size, second: Size, pairing: Pairing }

// The nearby pairings of two lists of occupants, and which of all their pairings conflict.
pub data Comparison { encounters: List<Encounter>, conflicts: Conflicts }

// This row of conflicts marks just the pairings that the spec doesn't allow.
pub spec fn marks_conflicts(row: [Bool], occupant: Occupant, others: [Occupant]) -> Bool {
  row.size == others.size
    and every j in 0..others.size { row[j] != may_coexist(occupant, others[j]) }
}

pub spec fn Encounter.is_right(self, first: [Occupant], second: [Occupant]) -> Bool {
  @first < first.size
    and @second < second.size
    and @pairing.is_right(first[@first], second[@second])
}

// Each pairing in this row is either listed, or is allowed and isn't nearby.
pub spec fn lists_nearby(
  encounters: [Encounter],
  row: Int,
  occupant: Occupant,
  others: [Occupant],
  margin: Margin,
) -> Bool {
  every j, other in others {
    (any found in encounters { found.first == row and found.second == j })
      or (may_coexist(occupant, other) and are_far(occupant, other, margin))
  }
}

// The rules are made from `conflicts` and the table from `encounters`. Both follow the spec, so
// they agree.
pub spec fn Comparison.is_right(
  self,
  first: [Occupant],
  second: [Occupant],
  margin: Margin,
) -> Bool {
  @conflicts.rows.size == first.size
    and @conflicts.columns == second.size
    and every i in 0..first.size { marks_conflicts(@conflicts.rows[i], first[i], second) }
    and every found in @encounters { found.is_right(first, second) }
    and every i in 0..first.size { lists_nearby(@encounters, i, first[i], second, margin) }
}

pub fn compare(first: [Occupant], second: [Occupant], margin: Margin) -> Comparison {
  claim result.is_right(first, second, margin)

  var encounters = List<Encounter>(), rows = List<List<Bool>>()
  for i, occupant in first {
    invariant every done in 0..i { lists_nearby(encounters, done, first[done], second, margin) }

    var row = List<Bool>()
    for j, other in second {
      invariant marks_conflicts(row, occupant, second[..j])
      invariant every done in 0..i { lists_nearby(encounters, done, first[done], second, margin) }

      measured = measure(occupant, other, margin)
      row.push(measured is some(pairing) and not pairing.is_allowed())
      if measured is some(pairing) { encounters.push(Encounter { first: i, second: j, pairing }) }
    }

    rows.push(row)
  }

  Comparison { encounters, conflicts: Conflicts { rows, columns: second.size } }
}

// A stand, with what it can take when all the others are empty.
pub data Berth {
  name: Text,
  tried: ProofOnly<List<Occupant>>,  // Every aircraft type, parked here.
  against_obstacles: Comparison,     // It has a row for every aircraft type.
  takes: List<Occupant>,
  types: List<Size>,  // The position of each of those in the airport's list.
  extent: Extent?,    // This is none if it takes nothing.
}

// A box around all that a stand takes, and the largest of their clearances.
pub data Extent { bounds: Bounds, clearance: Clearance }

spec fn Extent.holds(self, occupant: Occupant) -> Bool {
  @bounds.encloses(occupant.shape.bounds) and occupant.clearance <= @clearance
}

spec fn holds_all(extent: Extent?, occupants: [Occupant]) -> Bool {
  every occupant in occupants { extent is some(known) and known.holds(occupant) }
}

fn Extent.of(occupants: [Occupant]) -> Extent? {
  claim holds_all(result, occupants)

  var extent = Extent { bounds: (try occupants.first()).shape.bounds, clearance: 0 }
  for occupant in occupants {
    extent.bounds = extent.bounds.union(occupant.shape.bounds)
    extent.clearance = max(extent.clearance, occupant.clearance)
  }

  extent
}

// If this is false, no pairing of the two stands is nearby.
pub fn Extent.is_near(self, other: Extent, margin: Margin) -> Bool {
  reach = i128(max(@clearance, other.clearance) + margin)
  @bounds.squared_gap(other.bounds) < reach * reach
}

// Says whether the stand takes the aircraft type at this position in the airport's list.
pub fn Berth.fits(self, aircraft: Size) -> Bool {
  require aircraft < @against_obstacles.conflicts.rows.size
  claim never panics

  not @against_obstacles.conflicts.rows[aircraft].has(true)
}

// The stand takes just the types that clear every obstacle, and its table says which obstacles rule
// out the others.
pub spec fn Berth.is_right(self, obstacles: [Occupant], margin: Margin) -> Bool {
  opaque
  @takes == @tried.filter(occupant => clears_all(occupant, obstacles))
    and @against_obstacles.is_right(@tried, obstacles, margin)
    and every i, occupant in @tried { @fits(i) == clears_all(occupant, obstacles) }
}

// Every type of aircraft was tried on this stand.
pub spec fn Berth.is_for(self, stand: Stand, aircraft: [Body]) -> Bool {
  opaque
  @name == stand.name and are_parked(@tried, aircraft, stand)
}

pub type Survey {
  pub readonly layout: Layout,
  pub readonly berths: List<Berth>,
  pub readonly margin: Margin,
}
  claim @berths.size == @layout.airport.stands.size and every i, stand in @layout.airport.stands {
    @berths[i].is_for(stand, @layout.airport.aircraft)
      and @berths[i].is_right(@layout.obstacles, @margin)
  }
  claim every berth in @berths { holds_all(berth.extent, berth.takes) }

pub fn Survey.new(take airport: Airport, margin: Margin) -> Survey {
  claim result.layout.airport == old airport and result.margin == margin

  layout = Layout(airport)
  berths = parallel.map(layout.airport.stands, stand => Berth(layout, stand, margin))
  Survey { layout, berths, margin }
}

fn Berth.new(layout: Layout, stand: Stand, margin: Margin) -> Berth {
  claim result.is_for(stand, layout.airport.aircraft) and result.is_right(layout.obstacles, margin)
  claim holds_all(result.extent, result.takes)

  parked = layout.park_each_type(stand)
  var berth = Berth {
    name: stand.name,
    tried: proof_only(parked),
    against_obstacles: compare(parked, layout.obstacles, margin),
    takes: [],
    types: [],
    extent: none,
  }

  for i, occupant in take parked {
    invariant berth.takes == berth.tried[..i].filter(done => clears_all(done, layout.obstacles))

    if berth.fits(i) {
      berth.takes.push(occupant)
      berth.types.push(i)
    }
  }

  berth.extent = Extent.of(berth.takes)
  berth
}

// Whatever is parked on the two stands, it's allowed, and has the whole margin to spare.
pub spec fn are_independent(first: Berth, second: Berth, margin: Margin) -> Bool {
  opaque
  every a in first.takes {
    every b in second.takes { may_coexist(a, b) and are_far(a, b, margin) }
  }
}

// Each later stand before `end` is either paired with this one, or can't affect it.
pub spec fn Survey.is_settled(self, pairs: [(Size, Size)], stand: Int, end: Int) -> Bool {
  require 0 <= stand, end <= @berths.size

  every other in stand + 1..end {
    (any pair in pairs { pair.0 == stand and pair.1 == other })
      or are_independent(@berths[stand], @berths[other], @margin)
  }
}

// Returns each two stands, by position, on which aircraft could be nearby.
pub fn Survey.neighbors(self) -> List<(Size, Size)> {
  claim every pair in result { pair.0 < pair.1 < @berths.size }
  claim every i in 0..@berths.size { @is_settled(result, i, @berths.size) }

  var pairs = List<(Size, Size)>()
  for i, berth in @berths {
    extent = berth.extent else continue
    for j in i + 1..@berths.size {
      invariant every done in 0..i { @is_settled(pairs, done, @berths.size) }
      invariant @is_settled(pairs, i, j)

      other = @berths[j].extent else continue
      if extent.is_near(other, @margin) {
        pairs.push((i, j))
      } else {
        proof far_stands_are_independent(berth, extent, @berths[j], other, @margin)
      }
    }
  }

  pairs
}

// Compares the types that two stands take.
pub fn Survey.compare_stands(self, first: Size, second: Size) -> Comparison {
  claim result.is_right(@berths[first].takes, @berths[second].takes, @margin)

  compare(@berths[first].takes, @berths[second].takes, @margin)
}
