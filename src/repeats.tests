// Checks which squares are requested more than once, when lines cross more of them than a
// connection can hold. A level line here crosses 142, and the connection holds 127.
import time { Date }
import ./grid { Key, Reach }
import ./messages {
  AskRequest, ClockTime, ClockWindow, ConditionRequest, MapRequest, Request, SpotRequest,
  SquareRequest, SunRequest,
}
import ./session { Session }
import ./terrain { capacity_for }

const layout = MapRequest { spacing: 10.0, side: 256, columns: 1000, rows: 1000 }

// What interrupts a plain at sea level. Posts are numbered across the whole map.
type Feature =
  | nothing
  | wall(east: Int)
  | void(east: Int, north: Int)
  | void_in_each_square
  | sea(coast: Int)
  | gap(Key)

fn Feature.answer(self, key: Key) -> Request {
  if self == :gap(key) { return :missing(key) }
  :square(SquareRequest {
    column: key.column,
    row: key.row,
    elevations: List.filled_by(257, y => List.filled_by(257, x => {
      (east, north) = (key.column * 256 + x, key.row * 256 + y)
      match self {
        :wall(post) if post == east => some(50.0)
        :void(column, row) if (column, row) == (east, north) => none
        :void_in_each_square if (x, y) == (128, 128) => none
        :sea(coast) if east >= coast => none
        else => some(0.0)
      }
    })),
  })
}

fn midsummer() -> Date { Date.of(2027, 6, 22) else panic("that's a date") }

// The sun has one of these positions each minute from 06:00.
fn start(positions: [(F64, F64)]) -> Session {
  var conversation = Session.new(layout.grid(), capacity_for(layout.grid()), 60s)
  _ = conversation.receive(:sun(SunRequest {
    date: midsummer(),
    start: ClockTime { minute: 6 * 60 },
    positions: positions.map(((azimuth, altitude)) => (azimuth, altitude)),
  }))

  conversation
}

data Outcome {
  requests: List<Key> = [],
  late: List<Key> = [],
  windows: Text = "",
  unknown: Text = "",
}

fn listed(spans: [ClockWindow]) -> Text { spans.map(span => "{span.first}-{span.last}").join(" ") }

// Asks when a spot in the first square is lit, or a group of them. A second request for `withheld`
// is never answered.
fn ask(
  edit conversation: Session,
  feature: Feature,
  withheld: Key? = none,
  group: ConditionRequest? = none,
  reach: Reach? = none,
) -> Outcome {
  condition = group else ConditionRequest { x: 105.0, y: 105.0, want: :lit }
  _ = conversation.receive(:ask(AskRequest {
    id: "q",
    conditions: [condition],
    dates: [midsummer()],
    reach,
  }))

  var outcome = Outcome {}, now = Clock.monotonic()
  while conversation.has_questions() {
    if not conversation.has_work() { now += 60s }
    for reply in conversation.work(now) {
      if reply is :need(key) {
        outcome.requests.push(key)
        if key == withheld and outcome.times_requested(key) > 1 { continue }
        _ = conversation.receive(feature.answer(key))
      } else if reply is :late(key) {
        outcome.late.push(key)
      } else if reply is :day(found) {
        outcome.windows = listed(found.windows)
        outcome.unknown = listed(found.unknown)
      }
    }
  }

  outcome
}

fn Outcome.times_requested(self, key: Key) -> Int { @requests.count(each => each == key) }

// Returns the squares that were requested more than once, apart from these columns of row 0.
fn Outcome.repeats_outside(self, columns: [Int]) -> List<Key> {
  @requests.filter(
    key => @times_requested(key) > 1 and not (key.row == 0 and columns.has(key.column))
  )
}

const home = Key { column: 0, row: 0 }

test "squares that lines only pass above are requested once, across minutes and questions" {
  var conversation = start(List.filled(10, (90.0, 0.0)))
  first = ask(edit conversation, :nothing)
  expect (first.windows, first.unknown) == ("06:00-06:09", "")
  expect first.times_requested(home) <= 2
  expect first.requests.filter(key => key != home)
    == List.filled_by(141, i => Key { column: i + 1, row: 0 })

  again = ask(edit conversation, :nothing)
  expect (again.windows, again.unknown) == ("06:00-06:09", "")
  expect again.requests.all(key => key == home)
}

test "squares that a group's lines only pass above are requested once, for all of its spots" {
  spots = List.filled_by(5, i => SpotRequest { x: 105.0, y: 105.0 + 10.0 * F64(i) })
  var conversation = start(List.filled(2, (90.0, 0.0)))
  outcome =
    ask(edit conversation, :nothing, group: ConditionRequest { want: :lit, spots, least: 5 })
  expect (outcome.windows, outcome.unknown) == ("06:00-06:01", "")
  expect outcome.times_requested(home) <= 2
  expect outcome.requests.filter(key => key != home)
    == List.filled_by(141, i => Key { column: i + 1, row: 0 })
}

test "a forgotten wall still casts its shadow, and the plain behind it isn't requested again" {
  var conversation = start([(90.0, 1.0), (0.0, 0.0), (90.0, 0.5), (90.0, 1.0)])
  outcome = ask(edit conversation, :wall(310))
  expect (outcome.windows, outcome.unknown) == ("06:00-06:01 06:03-06:03", "")
  expect outcome.repeats_outside([0, 1]).size == 0
}

test "a missing square is still a gap after many others, and isn't requested again" {
  var conversation = start([(90.0, 0.0), (0.0, 0.0), (90.0, 0.0)])
  outcome = ask(edit conversation, :gap(Key { column: 5, row: 0 }))
  expect (outcome.windows, outcome.unknown) == ("06:01-06:01", "06:00-06:00 06:02-06:02")
  expect outcome.repeats_outside([0]).size == 0
}

test "a forgotten void is still a gap, and its square isn't requested again" {
  var conversation = start([(90.0, 0.0), (0.0, 0.0), (90.0, 0.0)])
  outcome = ask(edit conversation, :void(1310, 10))
  expect (outcome.windows, outcome.unknown) == ("06:01-06:01", "06:00-06:00 06:02-06:02")
  expect outcome.repeats_outside([0]).size == 0
}

const east_and_north: List<(F64, F64)> = [(90.0, 0.0), (0.0, 0.0), (90.0, 0.0), (0.0, 0.0)]

test "squares with a void are requested once, whether lines pass beside it or above it" {
  var conversation = start(east_and_north)
  beside = ask(edit conversation, :void_in_each_square)
  expect (beside.windows, beside.unknown) == ("06:00-06:03", "")

  in_line = ConditionRequest { x: 105.0, y: 1285.0, want: :lit }
  above = ask(edit conversation, :void_in_each_square, group: in_line)
  expect (above.windows, above.unknown) == ("06:01-06:01 06:03-06:03", "06:00-06:00 06:02-06:02")
  expect Outcome { requests: beside.requests + above.requests }.repeats_outside([0]).size == 0
}

test "a sea of nulls is requested once, and so is a coast that lines run beside" {
  var conversation = start(east_and_north)
  outcome = ask(edit conversation, :sea(256))
  expect (outcome.windows, outcome.unknown)
    == ("06:01-06:01 06:03-06:03", "06:00-06:00 06:02-06:02")
  expect Set.of(outcome.requests).size == 283
  expect outcome.repeats_outside([0]).size == 0
}

test "a forgotten wall that's late leaves its shadow unknown, and lines above it lit" {
  var conversation = start([(90.0, 1.0), (0.0, 0.0), (90.0, 0.5), (90.0, 2.0)])
  outcome = ask(edit conversation, :wall(310), withheld: Key { column: 1, row: 0 })
  expect (outcome.windows, outcome.unknown) == ("06:00-06:01 06:03-06:03", "06:02-06:02")
  expect outcome.late == [Key { column: 1, row: 0 }]
}

test "what's remembered of a forgotten square doesn't clear a line that it's beyond the reach of" {
  // The first line crosses squares 0 to 141, and the second has them all forgotten.
  var conversation = start([(90.0, 0.0), (0.0, 0.0)])
  expect ask(edit conversation, :nothing).windows == "06:00-06:01"

  (reach, day) = each<(Reach, (Str, Str))>((141, ("06:00-06:01", "")), (140, ("", "06:00-06:01")))
  outcome = ask(edit conversation, :nothing, reach: reach)
  expect outcome.windows == day.0 and outcome.unknown == day.1
  expect outcome.requests == [home]
}
