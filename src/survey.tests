// Checks answers against where a planner's own data puts the ground. All lengths here are in
// meters, as the planner sends them, so nothing depends on the server's units or rounding.
import time { Date }
import ./grid { Key, Side, SquareCount }
import ./messages {
  AskRequest, ClockTime, ClockWindow, ConditionRequest, MapRequest, Request, SquareRequest,
  SunRequest,
}
import ./session { Session }

// Posts are numbered across the whole map.
type Ground = level | cliff_to_the_east(post: Int) | cliff_to_the_north(post: Int)

data Survey {
  spacing: F64,
  side: Side,
  columns: SquareCount,
  rows: SquareCount,
  highest: F64 = 30.0,
  ground: Ground = :level,
  missing: List<Key> = [],
}

fn Survey.post(self, east: Int, north: Int) -> F64? {
  is_high = match @ground {
    :level => false
    :cliff_to_the_east(post) => east >= post
    :cliff_to_the_north(post) => north >= post
  }

  if is_high { @highest } else { 0.0 }
}

fn Survey.answer(self, key: Key) -> Request {
  if @missing.has(key) { return :missing(key) }
  :square(SquareRequest {
    column: key.column,
    row: key.row,
    elevations: List.filled_by(@side + 1, y => List.filled_by(@side + 1, x => {
      @post(key.column * @side + x, key.row * @side + y)
    })),
  })
}

data Outcome {
  requests: List<Key> = [],
  windows: Text = "",
  unknown: Text = "",
  refusal: Text = "",
}

const off_the_map = Outcome { refusal: "conditions[0] is off the map" }

fn listed(spans: [ClockWindow]) -> Text { spans.map(span => "{span.first}-{span.last}").join(" ") }

// Asks when a spot that's 1 m above the ground is lit. The sun is at these altitudes, every ten
// minutes from 06:00.
fn Survey.ask(self, x: F64, y: F64, azimuth: F64, altitudes: [F64]) -> Outcome {
  layout = MapRequest {
    spacing: @spacing,
    side: @side,
    columns: @columns,
    rows: @rows,
    highest: @highest,
  }

  date = Date.of(2027, 6, 22) else panic("that's a date")
  var conversation = Session.new(layout.grid(), 64), outcome = Outcome {}
  _ = conversation.receive(:sun(SunRequest {
    date,
    start: ClockTime { minute: 6 * 60 },
    step: 10,
    positions: altitudes.map(altitude => (azimuth, altitude)),
  }))

  asked = AskRequest { id: "q", conditions: [ConditionRequest { x, y, want: :lit }], dates: [date] }
  if conversation.receive(:ask(asked)) is some(:refused(refused)) {
    return Outcome { refusal: refused.reason }
  }

  while conversation.has_work() {
    for reply in conversation.work(Clock.monotonic()) {
      if reply is :need(key) {
        outcome.requests.push(key)
        _ = conversation.receive(@answer(key))
      } else if reply is :day(found) {
        outcome.windows = listed(found.windows)
        outcome.unknown = listed(found.unknown)
      }
    }
  }

  outcome
}

fn only(column: Int, row: Int) -> List<Key> { [Key { column, row }] }

const rising = [10.0, 40.0, 70.0, 85.0]

// Its cliff is at x = 2011.68, and it ends at x = 2743.2.
const in_feet = Survey {
  spacing: 0.9144,
  side: 100,
  columns: 30,
  rows: 1,
  ground: :cliff_to_the_east(2200),
}

// Its cliff is at y = 49779, and it ends at y = 53097.6.
const reprojected = Survey {
  spacing: 6.6372,
  side: 100,
  columns: 80,
  rows: 80,
  ground: :cliff_to_the_north(7500),
}

test "a spot at the foot of a cliff is in shade, with posts 3 feet apart" {
  expect in_feet.ask(2006.0, 40.0, 90.0, rising)
    == Outcome { requests: only(21, 0), windows: "06:30-06:30" }
}

test "a spot on top of a cliff is lit, 50 km from the map's corner" {
  expect reprojected.ask(300.0, 49785.0, 0.0, rising)
    == Outcome { requests: only(0, 75), windows: "06:00-06:30" }
}

test "a cliff is as far away as its posts put it" {
  // Its top is 16.17 degrees up.
  fine = Survey { spacing: 0.125, side: 200, columns: 5, rows: 1, ground: :cliff_to_the_east(800) }
  outcome = fine.ask(0.0, 10.0, 90.0, [15.5, 15.9, 16.1, 16.3])
  expect outcome.windows == "06:30-06:30" and outcome.unknown == ""
}

test "a spot on missing ground is unknown, with posts 3 feet apart" {
  expect Survey { ..in_feet, ground: :level, missing: only(21, 0) }.ask(2005.0, 40.0, 90.0, rising)
    == Outcome { requests: only(21, 0), unknown: "06:00-06:30" }
}

test "a map reaches as far east as its posts" {
  expect in_feet.ask(2740.0, 40.0, 90.0, rising)
    == Outcome { requests: only(29, 0), windows: "06:00-06:30" }
  expect in_feet.ask(2743.25, 40.0, 90.0, rising) == off_the_map
}

test "a map reaches no further north than its posts" {
  expect reprojected.ask(300.0, 53100.0, 0.0, rising) == off_the_map
}

test "the widest map ends at its last post" {
  // That's at x = 70004937.984.
  wide = Survey { spacing: 27.3456789, side: 256, columns: 10_000, rows: 1, highest: 0.0 }
  expect wide.ask(70004937.9, 40.0, 90.0, rising)
    == Outcome { requests: only(9999, 0), windows: "06:00-06:30" }
  expect wide.ask(70004938.05, 40.0, 90.0, rising) == off_the_map
}
