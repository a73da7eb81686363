// What goes over the connection: one JSON object on each line. Lengths here are in meters, and
// their ranges are checked as they're read.
import json { Json }
import ./grid { Elevation, Grid, Side, Spacing, SquareCount }

pub type Request = map(MapRequest)
Request is Json { tag = :member("type") }

pub type Reply = ready | error(ErrorReply)
Reply is Json { tag = :member("type") }

pub data ErrorReply { reason: Text }

// The planner broke the protocol, which ends its connection.
pub data Violation { reason: Text }

pub fn decode(line: [u8]) -> Request fails Violation {
  json.decode_strict<Request>(line, accepts_non_finite: false) catch e {
    fail Violation { reason: e.public_message() }
  }
}

pub fn encode(reply: Reply) -> Text { "{json.encode(reply)}\n" }

fn centimeters(meters: F64) -> Int {
  (meters * 100.0).round().to_int() else panic("every length in a request has a range")
}

type ElevationMeters = F64 where -1000.0 <= it <= 9000.0, "must be -1000 to 9000"
type SpacingMeters = F64 where 0.1 <= it <= 1000.0, "must be 0.1 to 1000"

pub data MapRequest {
  spacing: SpacingMeters,
  side: Side,
  columns: SquareCount,
  rows: SquareCount,
  highest: ElevationMeters = 9000.0,
}

pub fn MapRequest.grid(self) -> Grid {
  Grid {
    spacing: Spacing(centimeters(@spacing)),
    side: @side,
    columns: @columns,
    rows: @rows,
    highest: Elevation(centimeters(@highest)),
  }
}
