// Asks questions in front of a wall, as lines of JSON. The map is three squares by three, each 100
// m wide, and the wall runs north and south through the middle column. It's 30 m high.
import ./grid { Key }
import ./messages { ClockWindow, MapRequest, Reply, Violation }
import ./session { Session }

const layout = MapRequest { spacing: 50.0, side: 2, columns: 3, rows: 3, highest: 30.0, wait: 1 }

const spot_a = `{"x":50,"y":50}`

const sunrise = "[90,2],[90,7],[90,13],[90,18],[90,35]"

fn key(column: Int, row: Int) -> Key { Key { column, row } }

type Planner {
  conversation: Session,
  now: MonotonicTime,
  missing: List<Key> = [],
  ignored: List<Key> = [],  // the squares that it never answers for
}

// The sun has one of these positions every ten minutes from 06:00.
fn Planner.new(positions: Str = sunrise) -> Planner {
  var conversation = Session.new(layout.grid(), 9, layout.square_timeout())
  _ = conversation.receive(
    messages.decode(
      `{"type":"sun","date":"2027-06-22","start":"06:00","step":10,"positions":[` + positions + "]}"
    )
  )
  Planner { conversation, now: Clock.monotonic() }
}

fn Planner.answer(edit self, square: Key) {
  if @ignored.has(square) { return }
  place = "\"column\":{square.column},\"row\":{square.row}"
  row = if square.column == 1 { "[0,30,0]" } else { "[0,0,0]" }
  line = if @missing.has(square) {
    `{"type":"missing",` + "{place}}"
  } else {
    `{"type":"square",` + "{place},\"elevations\":[{row},{row},{row}]}"
  }

  _ = @conversation.receive(messages.decode(line))
}

data Outcome {
  windows: Text = "",
  unknown: Text = "",
  requests: List<Key> = [],
  late: List<Key> = [],
  refusal: Text = "",
}

fn listed(spans: [ClockWindow]) -> Text { spans.map(span => "{span.first}-{span.last}").join(" ") }

fn Outcome.day(self) -> (Text, Text) { (@windows, @unknown) }

// `ranges` has any more of the question's fields, each after a comma.
fn Planner.ask(edit self, conditions: Str, ranges: Str = "") -> Outcome fails Violation {
  line = `{"type":"ask","id":"q","dates":["2027-06-22"],"conditions":[` + "{conditions}]{ranges}}"
  var outcome = Outcome {}
  if @conversation.receive(messages.decode(line)) is some(:refused(refused)) {
    outcome.refusal = refused.reason
  }

  while @conversation.has_questions() {
    if not @conversation.has_work() { @now += 1s }
    for reply in @conversation.work(@now) {
      if reply is :need(square) {
        outcome.requests.push(square)
        @answer(square)
      } else if reply is :late(square) {
        outcome.late.push(square)
      } else if reply is :day(found) {
        outcome.windows = listed(found.windows)
        outcome.unknown = listed(found.unknown)
      }
    }
  }

  outcome
}

// Asks on a new connection.
fn ask(conditions: Str, ranges: Str = "", positions: Str = sunrise) -> Outcome fails Violation {
  var planner = Planner(positions)
  planner.ask(conditions, ranges)
}

fn single(spot: Str, want: Str) -> Text { spot.replace("}", ",\"want\":\"{want}\"}") }

const high_sun = "[90,35],[90,50],[90,35],[90,18]"

test "nothing is fetched for a minute when the sun is too high or too low" {
  expect ask(single(spot_a, "lit"), `,"altitude":[60,90]`, high_sun) == Outcome {}
  expect ask(single(spot_a, "lit"), `,"altitude":[20,35]`, high_sun)
    == Outcome { windows: "06:00-06:00 06:20-06:20", requests: [key(0, 0)] }
}

test "a minute with the sun out of range isn't unknown, whether ground is missing or late" {
  var planner = Planner(high_sun)
  if each(true, false) { planner.missing = [key(0, 0)] } else { planner.ignored = [key(0, 0)] }
  expect planner.ask(single(spot_a, "lit"), `,"altitude":[20,35]`).day()
    == ("", "06:00-06:00 06:20-06:20")
}

test "an azimuth's range runs clockwise, and north is both 0 and 360" {
  (ranges, windows) = each(
    (`[350,10]`, "06:10-06:40"),
    (`[0,10]`, "06:20-06:40"),
    (`[10,350]`, "06:00-06:10 06:40-06:50"),
    (`[0,0]`, "06:20-06:30"),
    (`[360,0]`, "06:20-06:30"),
    (`[0,360]`, "06:00-06:50"),
    (`[0,360],"altitude":[0,44]`, ""),
    (`[350,10],"from":"06:15","to":"06:30"`, "06:20-06:30"),
  )
  near_north = "[349.999,45],[350,45],[360,45],[0,45],[10,45],[10.001,45]"
  expect ask(single(spot_a, "lit"), `,"azimuth":` + ranges, near_north).day() == (windows, "")
}

test "a sun that's straight overhead has its table's azimuth" {
  expect ask(single(spot_a, "lit"), `,"azimuth":[80,100]`, "[90,90],[270,90]").day()
    == ("06:00-06:00", "")
}

test "an altitude with its higher end first is refused, and the connection goes on" {
  var planner = Planner()
  expect planner.ask(single(spot_a, "lit"), `,"altitude":[6,0]`)
    == Outcome { refusal: "altitude gives its higher end first" }
  expect planner.ask(single(spot_a, "lit"), `,"altitude":[18.0000004,18]`).day()
    == ("06:30-06:30", "")
}

test "a range that isn't a pair of a sun table's angles is an error" {
  ranges = each(
    `,"altitude":[0,91]`,
    `,"altitude":[91,0]`,
    `,"altitude":null`,
    `,"azimuth":[90]`,
    `,"azimuth":[0,90,180]`,
    `,"azimuth":90`,
  )
  expect ask(single(spot_a, "lit"), ranges) fails Violation { .. }
}
