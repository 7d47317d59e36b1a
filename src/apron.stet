// Works out which visits of a plan clash, and which stands they could use instead.
import parallel
import ./airport { Airport }
import ./pairing { Occupant, Pairing, are_out_of_reach, is_conflict, measure }
import ./plan { Visit }
import ./survey { in_the_way }

// An airport with every type parked on every stand. Unlike a survey, it keeps the types that a
// stand can't take, since a plan may put them there all the same.
pub type Apron {
  pub readonly airport: Airport,
  pub readonly obstacles: List<Occupant>,
  pub readonly parked: List<List<Occupant>>,  // By stand, and then by type.
  pub readonly buffer: Duration,              // A stand is held for this long after a visit.
}

pub fn Apron.new(take airport: Airport, buffer: Duration) -> Apron {
  obstacles = airport.obstacles.map(obstacle => Occupant.fixed(obstacle))
  parked = parallel.map(airport.stands, stand => {
    airport.aircraft.map(body => Occupant.parked(body, stand))
  })

  Apron { airport, obstacles, parked, buffer }
}

// Names the obstacles that keep a type off a stand.
pub fn Apron.too_close(self, stand: Size, aircraft: Size) -> List<Text> {
  in_the_way(@parked[stand][aircraft], @obstacles)
}

fn Apron.overlap(self, first: Visit, second: Visit) -> Bool {
  max(first.on, second.on) < min(first.off, second.off) + @buffer
}

// `other` is a position in the plan.
pub data Clash { other: Size, reason: Reason }
pub type Reason = same_stand | not_allowed(Pairing)

// Returns the clashes of the visit at this position, in the plan's order.
pub fn Apron.clashes(self, visits: [Visit], at: Size) -> List<Clash> {
  var found = List<Clash>()
  for other, visit in visits {
    if other != at
        and @overlap(visits[at], visit)
        and @conflict(visits[at], visit) is some(reason) {
      found.push(Clash { other, reason })
    }
  }

  found
}

// Says why the two can't be on their stands together, whatever their times are.
fn Apron.conflict(self, first: Visit, second: Visit) -> Reason? {
  (here, there) = (try first.stand, try second.stand)
  if here == there { return :same_stand }

  // The margin never changes a verdict, and the least one is the quickest.
  pairing = try measure(@parked[here][first.aircraft], @parked[there][second.aircraft], margin: 1)
  if pairing.is_allowed() { none } else { :not_allowed(pairing) }
}

// Returns the positions of the visits that have a problem, in the plan's order.
pub fn Apron.troubled(self, visits: [Visit]) -> List<Size> {
  parallel.filter(List.filled_by(visits.size, at => Size(at)), at => not @is_fine(visits, at))
}

fn Apron.is_fine(self, visits: [Visit], at: Size) -> Bool {
  visits[at].stand is some(stand)
    and @too_close(stand, visits[at].aircraft).is_empty()
    and @clashes(visits, at).is_empty()
}

// For each visit in `wanting`, returns the stands where it would have no problem if it alone were
// moved there, in the airport's order.
pub fn Apron.offers(self, visits: [Visit], wanting: [Size]) -> List<List<Size>> {
  by_type = List.filled_by(@airport.aircraft.size, aircraft => {
    wanting.filter(at => visits[at].aircraft == aircraft)
  })

  stands = List.filled_by(@parked.size, stand => Size(stand))
  is_free = parallel.map(stands, stand => @mark_movable(visits, by_type, stand))
  wanting.map(at => stands.filter(stand => is_free[stand][at]))
}

// Marks, by position in the plan, those of the listed visits that could move to this stand.
fn Apron.mark_movable(self, visits: [Visit], by_type: [List<Size>], stand: Size) -> List<Bool> {
  var marks = List.filled(visits.size, false)
  for aircraft, group in by_type {
    for at in @movable(visits, group, aircraft, stand) { marks[at] = true }
  }

  marks
}

// Returns those of a group of visits, all of one type, that could move to this stand. Measuring is
// what takes the time, so each other visit is measured at most once for the whole group.
fn Apron.movable(self, visits: [Visit], group: [Size], aircraft: Size, stand: Size) -> List<Size> {
  if group.is_empty() or not @too_close(stand, aircraft).is_empty() { return [] }

  moved = @parked[stand][aircraft]
  var left = copy group
  for other, visit in visits {
    there = visit.stand else continue
    neighbor = @parked[there][visit.aircraft]
    if there != stand {
      if are_out_of_reach(moved, neighbor) { continue }
      if not left.any(at => @overlap(visits[at], visit)) { continue }
      if not is_conflict(measure(moved, neighbor, margin: 1)) { continue }
    }

    // A visit that's moved is no longer in its own way.
    left.retain(at => at == other or not @overlap(visits[at], visit))
  }

  left
}
