// What goes over the connection: one JSON object on each line. Lengths here are in meters, and
// their ranges are checked as they're read.
import json { Json }
import time { Date, TimeOfDay }
import ./grid { Elevation, Grid, Side, Spacing, SquareCount }
import ./ray { Direction }
import ./sun { Step, SunTable }
import ./windows { Minute }

pub type Request = map(MapRequest) | sun(SunRequest)
Request is Json { tag = :member("type") }

pub type Reply = ready | error(ErrorReply)
Reply is Json { tag = :member("type") }

pub data ErrorReply { reason: Text }

// The planner broke the protocol, which ends its connection.
pub data Violation { reason: Text }

pub fn decode(line: [u8]) -> Request fails Violation {
  json.decode_strict<Request>(line, accepts_non_finite: false) catch e {
    fail Violation { reason: e.public_message() }
  }
}

pub fn encode(reply: Reply) -> Text { "{json.encode(reply)}\n" }

fn centimeters(meters: F64) -> Int {
  (meters * 100.0).round().to_int() else panic("every length in a request has a range")
}

type ElevationMeters = F64 where -1000.0 <= it <= 9000.0, "must be -1000 to 9000"
type SpacingMeters = F64 where 0.1 <= it <= 1000.0, "must be 0.1 to 1000"

pub data MapRequest {
  spacing: SpacingMeters,
  side: Side,
  columns: SquareCount,
  rows: SquareCount,
  highest: ElevationMeters = 9000.0,
}

pub fn MapRequest.grid(self) -> Grid {
  Grid {
    spacing: Spacing(centimeters(@spacing)),
    side: @side,
    columns: @columns,
    rows: @rows,
    highest: Elevation(centimeters(@highest)),
  }
}

pub data ClockTime { minute: Minute }

pub ClockTime is Shown {
  fn text(self) -> Text { "{(@minute / 60).zero_pad(2)}:{(@minute % 60).zero_pad(2)}" }
}

pub ClockTime is FromText {
  misfit = "must be a time such as 06:30"

  fn read(text: Str) -> ClockTime? {
    if text.size != "HH:MM".size { return none }
    parsed = try TimeOfDay.parse(text)
    ClockTime { minute: parsed.hour * 60 + parsed.minute }
  }
}

type Azimuth = F64 where 0.0 <= it <= 360.0, "must be 0 to 360"
type Altitude = F64 where -90.0 <= it <= 90.0, "must be -90 to 90"

pub data SunRequest {
  date: Date,
  start: ClockTime,
  step: Step = 1,
  positions: List<(Azimuth, Altitude)>,
}

// Returns none if the positions run past midnight.
pub fn SunRequest.sun_table(self) -> SunTable? {
  directions = @positions.map(((azimuth, altitude)) => Direction.of(azimuth, altitude))
  SunTable.of(@start.minute, @step, directions)
}

test "every minute of the day reads back as it's written" (minute: Minute) {
  expect ClockTime.read("{ClockTime { minute }}") == ClockTime { minute }
  expect ClockTime.read(each("24:00", "06:60", "6:30", "06:30:00", "")) is none
}
