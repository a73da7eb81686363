// Checks which squares are requested more than once, when lines cross more of them than a
// connection can hold. A level line here crosses 142, and the connection holds 127.
import ./grid { Key, Reach }
import ./messages { AskRequest, ConditionRequest, MapRequest, SpotRequest }
import ./planner { Ground, Planner, question }

const layout = MapRequest { spacing: 10.0, side: 256, columns: 1000, rows: 1000 }

// A plain at sea level, by what interrupts it.
type Plain =
  | bare
  | wall(east: Int)
  | voids(east: Int, norths: List<Int>)
  | void_in_each_square
  | sea(coast: Int)

Plain is Ground {
  fn post(self, east: Int, north: Int) -> F64? {
    match self {
      :wall(post) if post == east => 50.0
      :voids(column, rows) if column == east and rows.has(north) => none
      :void_in_each_square if (east % 256, north % 256) == (128, 128) => none
      :sea(coast) if east >= coast => none
      else => 0.0
    }
  }
}

fn start(plain: Plain, positions: [(F64, F64)]) -> Planner<Plain> {
  var planner = Planner(layout, plain)
  planner.send_sun(positions)
  planner
}

// Asks when a spot in the first square is lit.
const when_lit = question("q", [ConditionRequest { x: 105.0, y: 105.0, want: :lit }])

// Returns the squares that were requested more than once, apart from these columns of row 0.
fn repeats_outside(planner: Planner<Plain>, columns: [Int]) -> List<Key> {
  planner.requests.filter(
    key => planner.times_requested(key) > 1 and not (key.row == 0 and columns.has(key.column))
  )
}

const home = Key { column: 0, row: 0 }

test "squares that lines only pass above are requested once, across minutes and questions" {
  var planner = start(:bare, List.filled(10, (90.0, 0.0)))
  first = planner.outcome_of(when_lit)
  expect first.day() == ("06:00-06:09", "")
  expect planner.times_requested(home) <= 2
  expect first.requests.filter(key => key != home)
    == List.filled_by(141, i => Key { column: i + 1, row: 0 })

  again = planner.outcome_of(when_lit)
  expect again.day() == ("06:00-06:09", "")
  expect again.requests.all(key => key == home)
}

test "squares that a group's lines only pass above are requested once, for all of its spots" {
  spots = List.filled_by(5, i => SpotRequest { x: 105.0, y: 105.0 + 10.0 * F64(i) })
  var planner = start(:bare, List.filled(2, (90.0, 0.0)))
  outcome = planner.outcome_of(question("q", [ConditionRequest { want: :lit, spots, least: 5 }]))
  expect outcome.day() == ("06:00-06:01", "")
  expect planner.times_requested(home) <= 2
  expect outcome.requests.filter(key => key != home)
    == List.filled_by(141, i => Key { column: i + 1, row: 0 })
}

test "an outlined wall still casts its shadow, and the plain behind it isn't requested again" {
  var planner = start(:wall(310), [(90.0, 1.0), (0.0, 0.0), (90.0, 0.5), (90.0, 1.0)])
  outcome = planner.outcome_of(when_lit)
  expect outcome.day() == ("06:00-06:01 06:03-06:03", "")
  expect repeats_outside(planner, [0, 1]) == []
}

test "a missing square is still a gap after many others, and isn't requested again" {
  var planner = start(:bare, [(90.0, 0.0), (0.0, 0.0), (90.0, 0.0)])
  planner.missing = [Key { column: 5, row: 0 }]
  outcome = planner.outcome_of(when_lit)
  expect outcome.day() == ("06:01-06:01", "06:00-06:00 06:02-06:02")
  expect repeats_outside(planner, [0]) == []
}

test "an outlined void is still a gap, and its square isn't requested again" {
  var planner = start(:voids(1310, [10]), [(90.0, 0.0), (0.0, 0.0), (90.0, 0.0)])
  outcome = planner.outcome_of(when_lit)
  expect outcome.day() == ("06:01-06:01", "06:00-06:00 06:02-06:02")
  expect repeats_outside(planner, [0]) == []
}

fn posts(first: Int, last: Int) -> List<Int> { List.filled_by(last - first + 1, n => first + n) }

test "a line between voids only has their square requested again if there are more than 16" {
  (norths, times) =
    each((posts(1, 8) + posts(20, 27), 1), (posts(1, 8) + posts(20, 28), 2), (posts(20, 36), 1))
  var planner = start(:voids(1310, norths), [(90.0, 0.0), (0.0, 0.0), (90.0, 0.0)])
  expect planner.outcome_of(when_lit).day() == ("06:00-06:02", "")
  expect planner.times_requested(Key { column: 5, row: 0 }) == times
}

const east_and_north: List<(F64, F64)> = [(90.0, 0.0), (0.0, 0.0), (90.0, 0.0), (0.0, 0.0)]

test "squares with a void are requested once, whether lines pass beside it or above it" {
  var planner = start(:void_in_each_square, east_and_north)
  beside = planner.outcome_of(when_lit)
  expect beside.day() == ("06:00-06:03", "")

  in_line = ConditionRequest { x: 105.0, y: 1285.0, want: :lit }
  above = planner.outcome_of(question("q", [in_line]))
  expect above.day() == ("06:01-06:01 06:03-06:03", "06:00-06:00 06:02-06:02")
  expect repeats_outside(planner, [0]) == []
}

test "a sea of nulls is requested once, and so is a coast that lines run beside" {
  var planner = start(:sea(256), east_and_north)
  outcome = planner.outcome_of(when_lit)
  expect outcome.day() == ("06:01-06:01 06:03-06:03", "06:00-06:00 06:02-06:02")
  expect Set.of(outcome.requests).size == 283
  expect repeats_outside(planner, [0]) == []
}

test "an outlined wall that's late leaves its shadow unknown, and lines above it lit" {
  var planner = start(:wall(310), [(90.0, 1.0), (0.0, 0.0), (90.0, 0.5), (90.0, 2.0)])
  planner.ignored = :repeats_of(Key { column: 1, row: 0 })
  outcome = planner.outcome_of(when_lit)
  expect outcome.day() == ("06:00-06:01 06:03-06:03", "06:02-06:02")
  expect outcome.late == [Key { column: 1, row: 0 }]
}

test "what's remembered of an outlined square doesn't clear a line that it's beyond the reach of" {
  // The first line crosses squares 0 to 141, and the second has them all outlined.
  var planner = start(:bare, [(90.0, 0.0), (0.0, 0.0)])
  expect planner.outcome_of(when_lit).windows == "06:00-06:01"

  (reach, day) = each<(Reach, (Str, Str))>((141, ("06:00-06:01", "")), (140, ("", "06:00-06:01")))
  outcome = planner.outcome_of(AskRequest { ..when_lit, reach })
  expect outcome.windows == day.0 and outcome.unknown == day.1
  expect outcome.requests == [home]
}
