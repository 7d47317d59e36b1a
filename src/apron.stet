// Works out which visits of a plan clash, and which stands they could use instead.
part proofs/apron

import parallel
import ./airport { Airport }
import ./layout { Layout, are_parked, clears_all }
import ./pairing { Occupant, Pairing, are_out_of_reach, conflict_between, may_coexist }
import ./plan { Visit }

// An airport with every type parked on every stand. Unlike a survey, it keeps the types that a
// stand can't take, since a plan may put them there all the same.
pub type Apron {
  pub readonly layout: Layout,
  pub readonly parked: List<List<Occupant>>,  // By stand, and then by type.
  pub readonly buffer: Duration,              // A stand is held for this long after a visit.
}
  claim @parked.size == @layout.airport.stands.size and every i, stand in @layout.airport.stands {
    are_parked(@parked[i], @layout.airport.aircraft, stand)
  }

pub spec fn Apron.knows(self, stand: Int, aircraft: Int) -> Bool {
  0 <= stand < @parked.size and 0 <= aircraft < @parked[stand].size
}

pub spec fn Apron.can_take(self, stand: Int, aircraft: Int) -> Bool {
  @knows(stand, aircraft) and clears_all(@parked[stand][aircraft], @layout.obstacles)
}

// The stands are two, and the pairing of these types on them is allowed.
pub spec fn Apron.allows(
  self,
  stand: Int,
  aircraft: Int,
  other_stand: Int,
  other_aircraft: Int,
) -> Bool {
  stand != other_stand
    and @knows(stand, aircraft)
    and @knows(other_stand, other_aircraft)
    and may_coexist(@parked[stand][aircraft], @parked[other_stand][other_aircraft])
}

pub spec fn Apron.is_held(self, visit: Visit, moment: Moment) -> Bool {
  visit.on <= moment < visit.off + @buffer
}

pub spec fn Apron.are_held_together(self, first: Visit, second: Visit) -> Bool {
  opaque
  any moment: Moment { @is_held(first, moment) and @is_held(second, moment) }
}

// The visit would clash with the other one, if it were on this stand.
pub spec fn Apron.clash_on(self, stand: Int, visit: Visit, other: Visit) -> Bool {
  other.stand is some(there)
    and @are_held_together(visit, other)
    and not @allows(stand, visit.aircraft, there, other.aircraft)
}

// The visits at these two positions in the plan clash.
pub spec fn Apron.clash(self, visits: [Visit], at: Int, other: Int) -> Bool {
  0 <= at < visits.size
    and 0 <= other < visits.size
    and other != at
    and visits[at].stand is some(stand)
    and @clash_on(stand, visits[at], visits[other])
}

pub spec fn Apron.has_problem(self, visits: [Visit], at: Int) -> Bool {
  visit = visits.get(at) else return false
  stand = visit.stand else return true
  not @can_take(stand, visit.aircraft) or any other in 0..visits.size { @clash(visits, at, other) }
}

// This says the same as having no problem after a move (`offer_is_a_move`).
pub spec fn Apron.could_use(self, visits: [Visit], at: Int, stand: Int) -> Bool {
  opaque
  visit = visits.get(at) else return false
  @can_take(stand, visit.aircraft)
    and every i, other in visits { i == at or not @clash_on(stand, visit, other) }
}

pub fn Apron.new(take airport: Airport, buffer: Duration) -> Apron {
  claim result.layout.airport == old airport and result.buffer == buffer

  layout = Layout(airport)
  parked = parallel.map(layout.airport.stands, stand => layout.park_each_type(stand))
  Apron { layout, parked, buffer }
}

// Names the obstacles that keep a type off a stand.
pub fn Apron.too_close(self, stand: Size, aircraft: Size) -> List<Text> {
  claim result.is_empty() == @can_take(stand, aircraft)

  @layout.in_the_way(@parked[stand][aircraft])
}

fn Apron.overlap(self, first: Visit, second: Visit) -> Bool {
  claim result == @are_held_together(first, second)

  max(first.on, second.on) < min(first.off, second.off) + @buffer
}

// `other` is a position in the plan.
pub data Clash { other: Size, reason: Reason }
pub type Reason = same_stand | not_allowed(Pairing)

// Returns the clashes of the visit at this position, in the plan's order.
pub fn Apron.clashes(self, visits: [Visit], at: Size) -> List<Clash> {
  claim result.map(found => Int(found.other))
    == range_list(0, visits.size).filter(other => @clash(visits, at, other))

  var found = List<Clash>()
  for other, visit in visits {
    if other != at
        and @overlap(visits[at], visit)
        and @conflict(visits[at], visit) is some(reason) {
      found.push(Clash { other, reason })
    }
  }

  found
}

// Says why the two can't be on their stands together, whatever their times are.
fn Apron.conflict(self, first: Visit, second: Visit) -> Reason? {
  claim (result is not none)
    == (first.stand is some(here)
      and second.stand is some(there)
      and not @allows(here, first.aircraft, there, second.aircraft))

  (here, there) = (try first.stand, try second.stand)
  if here == there { return :same_stand }
  :not_allowed(try conflict_between(@parked[here][first.aircraft], @parked[there][second.aircraft]))
}

// Returns the positions of the visits that have a problem, in the plan's order.
pub fn Apron.troubled(self, visits: [Visit]) -> List<Size> {
  claim every at: Size { result.has(at) == @has_problem(visits, at) }
  claim result.is_empty() == @passes(visits)

  proof passing_is_no_problem(self, visits)
  parallel.filter(List.filled_by(visits.size, at => Size(at)), at => not @is_fine(visits, at))
}

fn Apron.is_fine(self, visits: [Visit], at: Size) -> Bool {
  claim result != @has_problem(visits, at)

  visits[at].stand is some(stand)
    and @too_close(stand, visits[at].aircraft).is_empty()
    and @clashes(visits, at).is_empty()
}

// For each visit in `wanting`, returns the stands where it would have no problem if it alone were
// moved there, in the airport's order.
pub fn Apron.offers(self, visits: [Visit], wanting: [Size]) -> List<List<Size>> {
  require every at in wanting {
    at < visits.size and visits[at].aircraft < @layout.airport.aircraft.size
  }

  claim result.size == wanting.size and every i, at in wanting {
    every stand: Size { result[i].has(stand) == @could_use(visits, at, stand) }
  }

  by_type = List.filled_by(@layout.airport.aircraft.size, aircraft => {
    wanting.filter(at => visits[at].aircraft == aircraft)
  })

  prove every at in wanting { is_listed(by_type, at) } by {
    prove by_type[visits[at].aircraft].has(at)
  }

  stands = List.filled_by(@parked.size, stand => Size(stand))
  is_free = parallel.map(stands, stand => @mark_movable(visits, by_type, stand))
  wanting.map(at => stands.filter(stand => is_free[stand][at]))
}

spec fn are_of_type(visits: [Visit], group: [Size], aircraft: Int) -> Bool {
  every at in group { at < visits.size and visits[at].aircraft == aircraft }
}

spec fn is_listed(groups: [List<Size>], at: Int) -> Bool {
  any group in groups {
    any listed in group { listed == at }
  }
}

// Marks, by position in the plan, those of the listed visits that could move to this stand.
fn Apron.mark_movable(self, visits: [Visit], by_type: [List<Size>], stand: Size) -> List<Bool> {
  proved require every aircraft, group in by_type { are_of_type(visits, group, aircraft) }
  claim result.size == visits.size and every at in 0..visits.size {
    result[at] == (is_listed(by_type, at) and @could_use(visits, at, stand))
  }

  var marks = List.filled(visits.size, false)
  for aircraft, group in by_type { mark(edit marks, @movable(visits, group, aircraft, stand)) }
  marks
}

fn mark(edit marks: [Bool], positions: [Size]) {
  claim every at in 0..marks.size { marks[at] == ((old marks)[at] or positions.has(at)) }

  for at in positions { marks[at] = true }
}

// Returns those of a group of visits, all of one type, that could move to this stand. Measuring is
// what takes the time, so each other visit is measured at most once for the whole group.
fn Apron.movable(self, visits: [Visit], group: [Size], aircraft: Size, stand: Size) -> List<Size> {
  proved require are_of_type(visits, group, aircraft)
  claim every at: Size {
    result.has(at) == (group.has(at) and @could_use(visits, at, stand))
  }

  if group.is_empty() or not @too_close(stand, aircraft).is_empty() { return [] }

  moved = @parked[stand][aircraft]
  var left = copy group
  for other, visit in visits {
    invariant every at: Size {
      left.has(at)
        == (group.has(at)
          and every i in 0..other { i == at or not @clash_on(stand, visits[at], visits[i]) })
    }

    there = visit.stand else continue
    neighbor = @parked[there][visit.aircraft]
    if there != stand {
      if are_out_of_reach(moved, neighbor) { continue }
      if not left.any(at => @overlap(visits[at], visit)) { continue }
      if conflict_between(moved, neighbor) is none { continue }
    }

    // A visit that's moved is no longer in its own way.
    left.retain(at => at == other or not @overlap(visits[at], visit))
  }

  left
}
