// Chooses the report's tightest spot, which is the nearby pairing with the least `Rank`.
//
// There are two searches. The report's rules need a survey, which measures every pairing within its
// margin, so the first search just picks among those. But a wide margin takes in millions of
// pairings, and only one is shown. So the survey's margin is limited, and if it has no allowed
// pairing, a second search looks further, narrowing its own margin with each one that it finds.
import parallel
import ./airport { Airport }
import ./layout { Layout }
import ./pairing { Margin, Pairing, measure }
import ./spot { Spot }
import ./survey { Encounter, Extent, Survey }

// The fields are compared in this order, and false comes before true.
data Rank is Ordered {
  is_conflict: Bool,
  is_overlap: Bool,      // How far outlines overlap isn't measured, so it's never a narrow miss.
  millimeters_off: Int,  // What the pairing has to spare, or misses by, as that's shown.

  // In a tie, the pairing that the table would list first wins. The numbers are positions in the
  // airport's lists.
  has_neighbor: Bool,  // Without one, the aircraft is beside an obstacle.
  stand: Size,
  neighbor: Size,
  aircraft: Size,
  other: Size,  // The neighbor's aircraft, or the obstacle.
}

pub type Candidate { rank: Rank, pairing: Pairing }

fn Candidate.new(
  stand: Size,
  aircraft: Size,
  neighbor: Size?,
  other: Size,
  take pairing: Pairing,
) -> Candidate {
  rank = Rank {
    is_conflict: not pairing.is_allowed(),
    is_overlap: pairing.approach.contact is not :apart,
    millimeters_off: pairing.spare_millimeters().abs(),
    has_neighbor: neighbor is not none,
    stand,
    neighbor: neighbor else 0,
    aircraft,
    other,
  }

  Candidate { rank, pairing }
}

fn Candidate.spot(self, layout: Layout) -> Spot {
  second = if @rank.has_neighbor {
    layout.park(@rank.neighbor, @rank.other)
  } else {
    layout.obstacles[@rank.other]
  }

  Spot { first: layout.park(@rank.stand, @rank.aircraft), second, pairing: @pairing }
}

fn keep_tighter(edit best: Candidate?, take candidate: Candidate?) {
  found = candidate else return
  if best is some(kept) and kept.rank < found.rank { return }
  best = found
}

// `margin` says what's nearby, and the survey covers all or the first part of that.
pub type SpotFinder { pub readonly survey: Survey, pub readonly margin: Margin }
  claim @survey.margin <= @margin

// The limit changes only how long the report takes, and never what it says.
pub fn SpotFinder.new(
  take airport: Airport,
  margin: Margin,
  survey_limit: Margin = 500,
) -> SpotFinder {
  SpotFinder { survey: Survey(airport, min(margin, survey_limit)), margin }
}

// `between_stands` has the answer of `tightest_between` for each two neighbors in the survey. The
// report compares those for its rules, so they aren't measured again here.
pub fn SpotFinder.tightest(self, between_stands: [Candidate?]) -> Spot? {
  var best = tightest_beside_obstacle(@survey)
  for candidate in between_stands { keep_tighter(edit best, candidate) }

  has_allowed = best is some(found) and found.pairing.is_allowed()
  if not has_allowed and @survey.margin < @margin {
    keep_tighter(edit best, look_further(@survey, @margin))
  }

  (try best).spot(@survey.layout)
}

// Picks among the survey's pairings of two stands.
pub fn tightest_between(
  survey: Survey,
  stand: Size,
  neighbor: Size,
  take encounters: List<Encounter>,
) -> Candidate? {
  (types, others) = (survey.berths[stand].types, survey.berths[neighbor].types)
  var best: Candidate? = none
  for found in take encounters {
    (aircraft, other) = (types[found.first], others[found.second])
    keep_tighter(edit best, Candidate(stand, aircraft, neighbor, other, found.pairing))
  }

  best
}

fn tightest_beside_obstacle(survey: Survey) -> Candidate? {
  var best: Candidate? = none
  for stand, berth in survey.berths {
    for found in berth.against_obstacles.encounters {
      // A type that one obstacle keeps off the stand will never be parked close to another.
      if berth.fits(found.first) or not found.pairing.is_allowed() {
        keep_tighter(edit best, Candidate(stand, found.first, none, found.second, found.pairing))
      }
    }
  }

  best
}

// The state of the second search. Its margin takes in every pairing that could beat the best or tie
// with it, and most of the rest are then ruled out by their boxes.
type Narrowing { margin: Margin, best: Candidate? = none }

// Each of these parts of the stands has to narrow its own margin, so there are few.
const parts = 16

// Returns the tightest allowed pairing, or none if they all have the whole margin to spare.
fn look_further(survey: Survey, margin: Margin) -> Candidate? {
  narrowed = parallel.fold(
    survey.berths.size,
    parts,
    Narrowing { margin },
    (narrowing, stand) => narrowing.try_stand(survey, stand),
    (narrowing, later) => narrowing.consider(later.best),
  )

  narrowed.best
}

// Tries the later stands, nearest first, and then the obstacles.
fn Narrowing.try_stand(edit self, survey: Survey, stand: Size) {
  extent = survey.berths[stand].extent else return
  var later = List<(Size, Extent)>()
  for neighbor in stand + 1..survey.berths.size {
    if survey.berths[neighbor].extent is some(other) { later.push((neighbor, other)) }
  }

  later.sort_by(((_, other)) => extent.bounds.squared_gap(other.bounds))
  for (neighbor, other) in later {
    if extent.is_near(other, @margin) { @try_pairings(survey, stand, neighbor) }
  }

  @try_pairings(survey, stand, neighbor: none)
}

fn Narrowing.try_pairings(edit self, survey: Survey, stand: Size, neighbor: Size?) {
  berth = survey.berths[stand]
  others = if neighbor is some(there) {
    survey.berths[there].takes
  } else {
    survey.layout.obstacles
  }

  for i, first in berth.takes {
    for j, second in others {
      if measure(first, second, @margin) is some(pairing) and pairing.is_allowed() {
        other = if neighbor is some(there) { survey.berths[there].types[j] } else { j }
        @consider(Candidate(stand, berth.types[i], neighbor, other, pairing))
      }
    }
  }
}

fn Narrowing.consider(edit self, take candidate: Candidate?) {
  keep_tighter(edit @best, candidate)
  if @best is some(best) { @margin = best.rank.millimeters_off / 10 + 1 }
}
