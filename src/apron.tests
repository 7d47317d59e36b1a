import ./sample

// The sample's types and stands, by position. Large on 1 blocks medium on 2, which can't take
// large.
const small = 0
const medium = 1
const large = 2
const one = 0
const two = 1
const remote = 2

fn sample_apron(buffer: Duration = 0m) -> Apron { Apron(Airport.read(sample.text), buffer) }

// The times are in minutes.
fn visit(aircraft: Size, stand: Size?, on: Int = 0, off: Int = 60) -> Visit {
  start = Moment.epoch()
  Visit { line: 2, flight: "XA1", aircraft, stand, on: start + on * 1m, off: start + off * 1m }
}

test "a stand is held up to the end of the buffer, and no longer" {
  (buffer, next_on, is_clash) =
    each((0m, 59, true), (0m, 60, false), (10m, 69, true), (10m, 70, false), (24h, 1499, true))
  visits = [visit(large, one), visit(medium, each(one, two), next_on, next_on + 1)]
  expect sample_apron(buffer).troubled(visits).size == if is_clash { 2 } else { 0 }
}

test "two visits that are alike in every way clash" {
  twins = [visit(small, remote), visit(small, remote)]
  expect sample_apron().clashes(twins, 0) is [Clash { other: 1, reason: :same_stand }]
}

test "a visit on a stand that can't take it is still there" {
  visits = [visit(large, two), visit(medium, one), visit(large, remote), visit(large, two, 60, 90)]
  expect sample_apron().troubled(visits) == [0, 1, 3]
  expect sample_apron().clashes(visits, 1) is [Clash { other: 0, reason: :not_allowed(_) }]
}

test "a visit without a stand has a problem, but clashes with nothing" {
  visits = [visit(large, none), visit(large, none), visit(large, one)]
  expect sample_apron().troubled(visits) == [0, 1]
  expect sample_apron().clashes(visits, 0).is_empty()
}

test "a stand is offered if it can take the type, and nothing holds or blocks it" {
  visits = [visit(large, one), visit(small, none), visit(medium, none), visit(large, none, 60, 90)]
  expect sample_apron().offers(visits, [1, 2, 3]) == [[two, remote], [remote], [one, remote]]
  expect sample_apron(1m).offers(visits, [3]) == [[remote]]
}

test "a visit doesn't block its own move" {
  expect sample_apron().offers([visit(large, two)], [0]) == [[one, remote]]
}

test "a visit on a stand that can't take it still blocks offers" {
  visits = [visit(large, two), visit(medium, none), visit(medium, none)]
  expect sample_apron().offers(visits, [1, 2]) == [[remote], [remote]]
}
