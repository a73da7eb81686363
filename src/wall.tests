// The scene for groups.tests, reach.tests and sun_ranges.tests, which write their questions as JSON
// so that they check how those are read. The map is three squares by three, each 100 m wide, and a
// wall runs north and south through the middle column. It's 30 m high.
import ./grid { Key }
import ./messages { AskRequest, MapRequest, Violation }
import ./planner { Ground, Outcome, Planner }

const layout = MapRequest { spacing: 50.0, side: 2, columns: 3, rows: 3, highest: 30.0, wait: 1 }

pub const spot_a = `{"x":50,"y":50}`
pub const spot_b = `{"x":50,"y":150,"height":12}`
pub const spot_c = `{"x":50,"y":250,"height":22}`

// C is lit from 06:10, B from 06:20 and A from 06:30.
pub const sunrise = "[90,2],[90,7],[90,13],[90,18],[90,35]"

pub fn key(column: Int, row: Int) -> Key { Key { column, row } }

pub data Wall {}

pub Wall is Ground {
  fn post(self, east: Int, _north: Int) -> F64? {
    if east == 3 { 30.0 } else { 0.0 }
  }
}

// The sun has one of these positions every ten minutes from 06:00.
pub fn start(positions: Str = sunrise) -> Planner<Wall> {
  var planner = Planner(layout, Wall {}, 9)
  planner.send(
    messages.decode(
      `{"type":"sun","date":"2027-06-22","start":"06:00","step":10,"positions":[` + positions + "]}"
    )
  )
  planner
}

// `fields` has any more of the question's fields, each after a comma.
pub fn read_question(id: Str, conditions: Str, fields: Str = "") -> AskRequest fails Violation {
  :ask(asked) = messages.decode(
    `{"type":"ask","dates":["2027-06-22"],"id":` + "\"{id}\",\"conditions\":[{conditions}]{fields}}"
  ) else panic("that's a question")
  asked
}

pub fn ask_on(edit planner: Planner<Wall>, conditions: Str, fields: Str = "") -> Outcome
    fails Violation {
  planner.outcome_of(read_question("q", conditions, fields))
}

// Asks on a new connection.
pub fn ask(conditions: Str, fields: Str = "", positions: Str = sunrise) -> Outcome fails Violation {
  var planner = start(positions)
  ask_on(edit planner, conditions, fields)
}

pub fn single(spot: Str, want: Str) -> Text { spot.replace("}", ",\"want\":\"{want}\"}") }

// `counts` has the group's other fields, each after a comma.
pub fn group(want: Str, counts: Str, spots: [Str] = [spot_a, spot_b, spot_c]) -> Text {
  `{"spots":[` + "{spots.join(",")}],\"want\":\"{want}\"{counts}}"
}
