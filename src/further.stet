// Looks for the tightest allowed pairing beyond a survey's margin. A wide margin takes in millions
// of pairings, so each find narrows it, and most of the rest are then ruled out by their boxes.
import parallel
import ./pairing { Margin, Occupant, measure }
import ./spot { Spot }
import ./survey { Encounter, Extent, Survey }

// An allowed pairing of a type that the stand takes. With no `neighbor`, it's beside an obstacle.
data Find { stand: Size, neighbor: Size?, encounter: Encounter, spare_millimeters: Int }

// In a tie, the pairing that the table would list first wins.
fn Find.rank(self) -> (Int, Bool, Int, Int, Int, Int) {
  (first, second) = (@encounter.first, @encounter.second)
  (@spare_millimeters, @neighbor is not none, @stand, @neighbor else 0, first, second)
}

// The margin still takes in every pairing that could beat the best, or tie with it.
type Search { margin: Margin, best: Find? = none }

// Each of these parts of the stands has to narrow its own margin, so there are few.
const parts = 16

// Returns none if every allowed pairing has the whole margin to spare.
pub fn look_further(survey: Survey, margin: Margin) -> Spot? {
  searched = parallel.fold(
    survey.berths.size,
    parts,
    Search { margin },
    (search, stand) => search.try_stand(survey, stand),
    (search, later) => {
      if later.best is some(find) { search.keep_tighter(find) }
    },
  )

  best = try searched.best
  Spot {
    first: survey.berths[best.stand].takes[best.encounter.first],
    second: others(survey, best.neighbor)[best.encounter.second],
    pairing: best.encounter.pairing,
  }
}

fn others(survey: Survey, neighbor: Size?) -> [Occupant] {
  if neighbor is some(stand) { survey.berths[stand].takes } else { survey.layout.obstacles }
}

// Tries the later stands, nearest first, and then the obstacles.
fn Search.try_stand(edit self, survey: Survey, stand: Size) {
  extent = survey.berths[stand].extent else return
  var later = List<(Size, Extent)>()
  for neighbor in stand + 1..survey.berths.size {
    if survey.berths[neighbor].extent is some(other) { later.push((neighbor, other)) }
  }

  later.sort_by(((_, other)) => extent.bounds.squared_gap(other.bounds))
  for (neighbor, other) in later {
    if extent.is_near(other, @margin) { @try_pairings(survey, stand, neighbor) }
  }

  @try_pairings(survey, stand, neighbor: none)
}

fn Search.try_pairings(edit self, survey: Survey, stand: Size, neighbor: Size?) {
  for first, occupant in survey.berths[stand].takes {
    for second, other in others(survey, neighbor) {
      if measure(occupant, other, @margin) is some(pairing) and pairing.is_allowed() {
        spare_millimeters = pairing.spare_millimeters()
        encounter = Encounter { first, second, pairing }
        @keep_tighter(Find { stand, neighbor, encounter, spare_millimeters })
      }
    }
  }
}

fn Search.keep_tighter(edit self, take find: Find) {
  if @best is some(best) and best.rank() < find.rank() { return }
  @margin = find.spare_millimeters / 10 + 1
  @best = find
}
