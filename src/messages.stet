// What goes over the connection: one JSON object on each line. Lengths here are in meters, and
// their ranges are checked as they're read.
import json { Json }
import time { Date, TimeOfDay }
import ./condition { Condition }
import ./day { Findings, Goal }
import ./grid { Elevation, Grid, Key, Reach, Side, Spacing, SquareCount }
import ./question { Query, Refusal }
import ./quota { Quota, SpotCount, Wish, max_spots }
import ./ray { Coordinate }
import ./sky { AltitudeDegrees, AzimuthDegrees, Patch, places_at, whole_sky }
import ./spot { Height, Spot }
import ./square { Square }
import ./sun { Step, SunTable }
import ./windows { Minute, Window }

pub type Request =
  | map(MapRequest)
  | sun(SunRequest)
  | ask(AskRequest)
  | square(SquareRequest)
  | missing(Key)
  | cancel(QuestionName)

Request is Json { tag = :member("type") }

pub type Reply =
  | ready
  | need(Key)
  | late(Key)
  | day(DayReply)
  | done(QuestionName)
  | canceled(QuestionName)
  | refused(RefusedReply)
  | error(ErrorReply)

Reply is Json { tag = :member("type") }

pub type Id = Text where 1 <= it.size <= 64
pub data QuestionName { id: Id }
pub data ErrorReply { reason: Text }

// The planner broke the protocol, which ends its connection.
pub data Violation { reason: Text }

pub fn decode(line: [u8]) -> Request fails Violation {
  json.decode_strict<Request>(line, accepts_non_finite: false) catch e {
    fail Violation { reason: e.public_message() }
  }
}

pub fn encode(reply: Reply) -> Text { "{json.encode(reply)}\n" }

fn centimeters(meters: F64) -> Int {
  (meters * 100.0).round().to_int() else panic("every length in a request has a range")
}

fn nanometers(meters: F64) -> Int {
  (meters * 1e9).round().to_int() else panic("a spacing has a range")
}

// Returns none if it's beyond any map. A float can't tell nanometers apart on a large map, so this
// rounds to a micrometer, and a spot that's given on an edge stays on it.
fn coordinate(meters: F64) -> Coordinate? {
  micrometers = (meters * 1e6).round().to_int() else panic("a position has a range")
  Coordinate.of(try micrometers.checked_mul(1000))
}

type ElevationMeters = F64 where -1000.0 <= it <= 9000.0, "must be -1000 to 9000"
type SpacingMeters = F64 where 0.1 <= it <= 1000.0, "must be 0.1 to 1000"
type WaitSeconds = Int where 1 <= it <= 3600

pub data MapRequest {
  spacing: SpacingMeters,
  side: Side,
  columns: SquareCount,
  rows: SquareCount,
  highest: ElevationMeters = 9000.0,
  wait: WaitSeconds = 60,
}

pub fn MapRequest.square_timeout(self) -> Duration { Duration.from_seconds(@wait) }

pub fn MapRequest.grid(self) -> Grid {
  Grid {
    spacing: Spacing(nanometers(@spacing)),
    side: @side,
    columns: @columns,
    rows: @rows,
    highest: Elevation(centimeters(@highest)),
  }
}

pub data ClockTime { minute: Minute }

pub ClockTime is Shown {
  fn text(self) -> Text { "{(@minute / 60).zero_pad(2)}:{(@minute % 60).zero_pad(2)}" }
}

pub ClockTime is FromText {
  misfit = "must be a time such as 06:30"

  fn read(text: Str) -> ClockTime? {
    if text.size != "HH:MM".size { return none }
    parsed = try TimeOfDay.parse(text)
    ClockTime { minute: parsed.hour * 60 + parsed.minute }
  }
}

pub data SunRequest {
  date: Date,
  start: ClockTime,
  step: Step = 1,
  positions: List<(AzimuthDegrees, AltitudeDegrees)>,
}

// Returns none if the positions run past midnight.
pub fn SunRequest.sun_table(self) -> SunTable? {
  SunTable.of(@start.minute, @step, places_at(@positions))
}

const default_height = 1.0

type PositionMeters = F64 where -1e12 <= it <= 1e12, "must be on the map"
type HeightMeters = F64 where 0.1 <= it <= 1000.0, "must be 0.1 to 1000"

pub data SpotRequest { x: PositionMeters, y: PositionMeters, height: HeightMeters = default_height }

// Returns none if it's beyond any map.
fn SpotRequest.spot(self, reach: Reach?) -> Spot? {
  Spot { x: try coordinate(@x), y: try coordinate(@y), height: Height(centimeters(@height)), reach }
}

type Spots = List<SpotRequest> where 1 <= it.size <= max_spots, "must have 1 to 1024 items"

// It's either one spot, or a group of them.
pub data ConditionRequest {
  x: PositionMeters? = none,
  y: PositionMeters? = none,
  height: HeightMeters? = none,
  want: Wish,
  spots: Spots? = none,
  least: SpotCount? = none,
  most: SpotCount? = none,
}
  where spots is not none or (least is none and most is none),
    "can't have least or most without spots",
    spots is not none or (x is not none and y is not none), "must have x and y, or spots",
    spots is none or (x is none and y is none and height is none),
    "can't have x, y or height beside spots",
    spots is none or least is not none, "must have least beside spots"

ConditionRequest is Json { null_is_none = false }

fn ConditionRequest.spot_count(self) -> Int {
  if @spots is some(group) { group.size } else { 1 }
}

// `index` is its position among the question's conditions. This only refuses a spot that's beyond
// any map, such as one with a negative x, since a Spot can't hold that. `Question.new` later
// refuses those that are beyond this map.
fn ConditionRequest.condition(self, index: Int, reach: Reach?) -> Condition fails Refusal {
  claim if succeeds {
    result.quota.wish == @want and result.spots.size == @spot_count()
  }

  claim if succeeds {
    result.quota.least == (@least else 1) and result.quota.most == (@most else result.spots.size)
  }

  claim if succeeds {
    every spot in result.spots { spot.reach == reach }
  }

  group = @spots else {
    (some(x), some(y)) = (@x, @y) else panic("a condition has x and y, or spots")
    sent = SpotRequest { x, y, height: @height else default_height }
    return Condition.single(sent.spot(reach) else fail :off_the_map(index, 0), @want)
  }

  var spots = List<Spot>()
  for number, sent in group {
    spots.push(sent.spot(reach) else fail :off_the_map(index, number))
  }

  least = @least else panic("a group has a least")
  Condition { spots, quota: Quota { wish: @want, least, most: @most else group.size } }
}

type Conditions = List<ConditionRequest>
  where 1 <= it.size <= 64, "must have 1 to 64 items",
    it.sum(each => each.spot_count()) <= max_spots, "must have at most 1024 spots in all"

type Dates = List<Date> where it.size <= sun.max_dates

pub data AskRequest {
  id: Id,
  conditions: Conditions,
  dates: Dates,
  from: ClockTime = ClockTime { minute: 0 },
  to: ClockTime = ClockTime { minute: 23 * 60 + 59 },
  azimuth: (AzimuthDegrees, AzimuthDegrees)? = none,
  altitude: (AltitudeDegrees, AltitudeDegrees)? = none,
  reach: Reach? = none,
}

AskRequest is Json { null_is_none = false }

pub fn AskRequest.query(self) -> Query fails Refusal {
  claim if succeeds {
    every each in result.goal.conditions {
      every spot in each.spots { spot.reach == @reach }
    }
  }

  claim if succeeds and @azimuth is none and @altitude is none { result.goal.patch == whole_sky }

  var conditions = List<Condition>()
  for index, sent in @conditions { conditions.push(sent.condition(index, @reach)) }

  goal = Goal { patch: Patch.of(@azimuth, @altitude), conditions }
  Query { goal, dates: @dates, from: @from.minute, to: @to.minute }
}

pub data SquareRequest { column: Int, row: Int, elevations: List<List<ElevationMeters?>> }

pub fn SquareRequest.key(self) -> Key { Key { column: @column, row: @row } }

// Returns none unless the elevations have the grid's shape.
pub fn SquareRequest.contents(self, layout: Grid) -> Square? {
  Square.of(
    layout,
    @elevations.map(row => row.map(post => post.map(meters => Elevation(centimeters(meters))))),
  )
}

// Each of these holds every number in the range that README.md gives for it, and no other.
pub proof fn ranges_are_as_documented(number: F64, whole: Int) {
  claim (SpacingMeters.of(number) is not none) == (0.1 <= number <= 1000.0)
  claim (ElevationMeters.of(number) is not none) == (-1000.0 <= number <= 9000.0)
  claim (HeightMeters.of(number) is not none) == (0.1 <= number <= 1000.0)
  claim (AzimuthDegrees.of(number) is not none) == (0.0 <= number <= 360.0)
  claim (AltitudeDegrees.of(number) is not none) == (-90.0 <= number <= 90.0)
  claim (Side.of(whole) is not none) == (1 <= whole <= 256)
  claim (SquareCount.of(whole) is not none) == (1 <= whole <= 10_000)
  claim (WaitSeconds.of(whole) is not none) == (1 <= whole <= 3600)
  claim (SpotCount.of(whole) is not none) == (0 <= whole <= 1024)
  claim (Reach.of(whole) is not none) == (0 <= whole <= 10_000)
  claim (Step.of(whole) is not none) == (1 <= whole <= 1440)
}

pub data RefusedReply { id: Id, reason: Text }

pub fn RefusedReply.of(ask: AskRequest, refusal: Refusal) -> RefusedReply {
  reason: Text = match refusal {
    :too_many_running(limit) => "{limit} questions are already running"
    :off_the_map(index, _) if ask.conditions[index].spots is none =>
      "conditions[{index}] is off the map"
    :off_the_map(index, spot) => "conditions[{index}].spots[{spot}] is off the map"
    :count_above_spots(index) => "conditions[{index}] has least or most above its number of spots"
    :least_above_most(index) => "conditions[{index}] has least above most"
    :no_sun_table(date) => "there is no sun table for {date}"
    :ends_before_it_starts => "to is earlier than from"
    :altitudes_reversed => "altitude gives its higher end first"
    :nothing_sampled => "none of the dates has a sampled minute in the question's hours"
  }

  RefusedReply { id: ask.id, reason }
}

pub data ClockWindow { first: ClockTime, last: ClockTime }
pub data DayReply { id: Id, date: Date, windows: List<ClockWindow>, unknown: List<ClockWindow> }

// What a planner reads from the reply.
pub spec fn DayReply.findings(self) -> Findings {
  Findings {
    windows: @windows.map(span => Window { first: span.first.minute, last: span.last.minute }),
    unknown: @unknown.map(span => Window { first: span.first.minute, last: span.last.minute }),
  }
}

pub fn DayReply.of(id: Id, date: Date, findings: Findings) -> DayReply {
  claim result.id == id and result.date == date and result.findings() == findings

  DayReply {
    id,
    date,
    windows: on_the_clock(findings.windows),
    unknown: on_the_clock(findings.unknown),
  }
}

fn on_the_clock(spans: [Window]) -> List<ClockWindow> {
  spans.map(span => ClockWindow {
    first: ClockTime { minute: span.first },
    last: ClockTime { minute: span.last },
  })
}

test "every minute of the day reads back as it's written" (minute: Minute) {
  expect ClockTime.read("{ClockTime { minute }}") == ClockTime { minute }
  expect ClockTime.read(each("24:00", "06:60", "6:30", "06:30:00", "")) is none
}
