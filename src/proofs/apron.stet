part of apron

// A plan passes if every visit has a stand that can take it, and at no moment do two hold one stand
// or a pairing that isn't allowed.
pub spec fn Apron.passes(self, visits: [Visit]) -> Bool {
  (every visit in visits {
    visit.stand is some(stand) and @can_take(stand, visit.aircraft)
  }) and every moment: Moment { @is_safe_at(visits, moment) }
}

pub spec fn Apron.is_safe_at(self, visits: [Visit], moment: Moment) -> Bool {
  every i, first in visits {
    every j, second in visits {
      if i != j and @is_held(first, moment) and @is_held(second, moment) {
        first.stand is some(here)
          and second.stand is some(there)
          and @allows(here, first.aircraft, there, second.aircraft)
      }
    }
  }
}

proof fn passing_is_no_problem(apron: Apron, visits: [Visit]) {
  claim apron.passes(visits) == every at in 0..visits.size { not apron.has_problem(visits, at) }
}

// `moved` is the plan with just this visit moved to this stand.
spec fn is_move(visits: [Visit], moved: [Visit], at: Size, stand: Size) -> Bool {
  at < visits.size
    and moved.size == visits.size
    and moved[at] == Visit { ..visits[at], stand }
    and every i, visit in visits { i == at or moved[i] == visit }
}

pub proof fn offer_is_a_move(apron: Apron, visits: [Visit], moved: [Visit], at: Size, stand: Size) {
  require is_move(visits, moved, at, stand)

  claim apron.could_use(visits, at, stand) == not apron.has_problem(moved, at)
}

// Taking one offer never gives a problem to a visit that had none.
pub proof fn offer_harms_nobody(
  apron: Apron,
  visits: [Visit],
  moved: [Visit],
  at: Size,
  stand: Size,
  other: Size,
) {
  require is_move(visits, moved, at, stand), apron.could_use(visits, at, stand)

  claim if apron.has_problem(moved, other) { apron.has_problem(visits, other) }

  clash_is_mutual(apron, moved, other, at)
}

pub proof fn clash_is_mutual(apron: Apron, visits: [Visit], at: Size, other: Size) {
  claim if apron.clash(visits, at, other) { apron.clash(visits, other, at) }

  if apron.clash(visits, at, other)
      and visits[at].stand is some(here)
      and visits[other].stand is some(there) {
    (aircraft, neighbor) = (visits[at].aircraft, visits[other].aircraft)
    if apron.allows(there, neighbor, here, aircraft) {
      pairing.either_way_round(apron.parked[there][neighbor], apron.parked[here][aircraft])
    }
  }
}

// Each visit in `visits` is at its place in `shuffled`, where only its line may differ, and `back`
// leads from there to where it was.
spec fn is_placed(visits: [Visit], shuffled: [Visit], places: [Size], back: [Size]) -> Bool {
  places.size == visits.size and back.size == shuffled.size and every i, place in places {
    place < shuffled.size
      and back[place] == i
      and shuffled[place] == Visit { ..visits[i], line: shuffled[place].line }
  }
}

pub proof fn order_is_ignored(
  apron: Apron,
  visits: [Visit],
  shuffled: [Visit],
  places: [Size],
  back: [Size],
  at: Size,
) {
  require is_placed(visits, shuffled, places, back), is_placed(shuffled, visits, back, places)
  require at < visits.size

  claim every other, place in places {
    apron.clash(visits, at, other) == apron.clash(shuffled, places[at], place)
  }

  claim apron.has_problem(visits, at) == apron.has_problem(shuffled, places[at])
  claim every stand: Size {
    apron.could_use(visits, at, stand) == apron.could_use(shuffled, places[at], stand)
  }
}
