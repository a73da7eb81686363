// Asks questions in front of a wall, as lines of JSON. The map is three squares by three, each 100
// m wide, and the wall runs north and south through the middle column. It's 30 m high.
import ./grid { Key }
import ./messages { AskRequest, MapRequest, Violation }
import ./planner { Ground, Outcome, Planner }

const layout = MapRequest { spacing: 50.0, side: 2, columns: 3, rows: 3, highest: 30.0, wait: 1 }

const spot_a = `{"x":50,"y":50}`
const spot_b = `{"x":50,"y":150,"height":12}`
const spot_c = `{"x":50,"y":250,"height":22}`

// C is lit from 06:10, B from 06:20 and A from 06:30.
const sunrise = "[90,2],[90,7],[90,13],[90,18],[90,35]"

fn key(column: Int, row: Int) -> Key { Key { column, row } }

data Wall {}

Wall is Ground {
  fn post(self, east: Int, _north: Int) -> F64? {
    if east == 3 { 30.0 } else { 0.0 }
  }
}

// The sun has one of these positions every ten minutes from 06:00.
fn start(positions: Str = sunrise) -> Planner<Wall> {
  var planner = Planner(layout, Wall {}, 9)
  planner.send(
    messages.decode(
      `{"type":"sun","date":"2027-06-22","start":"06:00","step":10,"positions":[` + positions + "]}"
    )
  )
  planner
}

// `fields` has any more of the question's fields, each after a comma.
fn read_question(id: Str, conditions: Str, fields: Str = "") -> AskRequest fails Violation {
  :ask(asked) = messages.decode(
    `{"type":"ask","dates":["2027-06-22"],"id":` + "\"{id}\",\"conditions\":[{conditions}]{fields}}"
  ) else panic("that's a question")
  asked
}

fn ask_on(edit planner: Planner<Wall>, conditions: Str, fields: Str = "") -> Outcome
    fails Violation {
  planner.outcome_of(read_question("q", conditions, fields))
}

// Asks on a new connection.
fn ask(conditions: Str, fields: Str = "", positions: Str = sunrise) -> Outcome fails Violation {
  var planner = start(positions)
  ask_on(edit planner, conditions, fields)
}

fn single(spot: Str, want: Str) -> Text { spot.replace("}", ",\"want\":\"{want}\"}") }

const high_sun = "[90,35],[90,50],[90,35],[90,18]"

test "nothing is fetched for a minute when the sun is too high or too low" {
  expect ask(single(spot_a, "lit"), `,"altitude":[60,90]`, high_sun) == Outcome {}
  expect ask(single(spot_a, "lit"), `,"altitude":[20,35]`, high_sun)
    == Outcome { windows: "06:00-06:00 06:20-06:20", requests: [key(0, 0)] }
}

test "a minute with the sun out of range isn't unknown, whether ground is missing or late" {
  var planner = start(high_sun)
  if each(true, false) {
    planner.missing = [key(0, 0)]
  } else {
    planner.ignored = :square(key(0, 0))
  }

  expect ask_on(edit planner, single(spot_a, "lit"), `,"altitude":[20,35]`).day()
    == ("", "06:00-06:00 06:20-06:20")
}

test "an azimuth's range runs clockwise, and north is both 0 and 360" {
  (ranges, windows) = each(
    (`[350,10]`, "06:10-06:40"),
    (`[0,10]`, "06:20-06:40"),
    (`[10,350]`, "06:00-06:10 06:40-06:50"),
    (`[0,0]`, "06:20-06:30"),
    (`[360,0]`, "06:20-06:30"),
    (`[0,360]`, "06:00-06:50"),
    (`[0,360],"altitude":[0,44]`, ""),
    (`[350,10],"from":"06:15","to":"06:30"`, "06:20-06:30"),
  )
  near_north = "[349.999,45],[350,45],[360,45],[0,45],[10,45],[10.001,45]"
  expect ask(single(spot_a, "lit"), `,"azimuth":` + ranges, near_north).day() == (windows, "")
}

test "a sun that's straight overhead has its table's azimuth" {
  expect ask(single(spot_a, "lit"), `,"azimuth":[80,100]`, "[90,90],[270,90]").day()
    == ("06:00-06:00", "")
}

test "an altitude with its higher end first is refused, and the connection goes on" {
  var planner = start()
  expect ask_on(edit planner, single(spot_a, "lit"), `,"altitude":[6,0]`)
    == Outcome { refusal: "altitude gives its higher end first" }
  expect ask_on(edit planner, single(spot_a, "lit"), `,"altitude":[18.0000004,18]`).day()
    == ("06:30-06:30", "")
}

test "a range that isn't a pair of a sun table's angles is an error" {
  ranges = each(
    `,"altitude":[0,91]`,
    `,"altitude":[91,0]`,
    `,"altitude":null`,
    `,"azimuth":[90]`,
    `,"azimuth":[0,90,180]`,
    `,"azimuth":90`,
  )
  expect ask(single(spot_a, "lit"), ranges) fails Violation { .. }
}

// `counts` has the group's other fields, each after a comma.
fn group(want: Str, counts: Str, spots: [Str] = [spot_a, spot_b, spot_c]) -> Text {
  `{"spots":[` + "{spots.join(",")}],\"want\":\"{want}\"{counts}}"
}

test "a group is met when the number of its spots with the wanted light is in range" {
  expect ask(group("dark", `,"least":2`)).day() == ("06:00-06:10", "")
  expect ask(group("lit", `,"least":1,"most":2`)).day() == ("06:10-06:20", "")
  expect ask(group("lit", `,"least":3`)).day() == ("06:30-06:40", "")
  expect ask(group("lit", `,"least":0,"most":0`)).day() == ("06:00-06:00", "")
}

test "groups and single spots mix in any order, and with the sun's place" {
  (ridge, falls) = (group("dark", `,"least":2`), single(spot_c, "lit"))
  expect ask(each("{ridge},{falls}", "{falls},{ridge}")).day() == ("06:10-06:10", "")
  expect ask(ridge, `,"altitude":[0,6]`).day() == ("06:00-06:00", "")
}

test "a spot that's missing or late only makes a minute unknown if it could change the outcome" {
  (counts, day) = each(
    (`,"least":2`, ("06:30-06:40", "06:10-06:20")),
    (`,"least":1,"most":2`, ("06:10-06:20", "06:00-06:00 06:30-06:30")),
  )
  var planner = start()
  is_missing = each(true, false)
  if is_missing { planner.missing = [key(1, 1)] } else { planner.ignored = :square(key(1, 1)) }

  outcome = ask_on(edit planner, group("lit", counts))
  expect outcome.windows == day.0 and outcome.unknown == day.1
  expect outcome.late == if is_missing { [] } else { [key(1, 1)] }
  expect planner.times_requested(key(1, 1)) == 1
}

test "a group is unknown if a count between its fewest and its most is in range" {
  var planner = start()
  planner.missing = [key(1, 0), key(1, 1)]
  expect ask_on(edit planner, group("lit", `,"least":1,"most":1`)).day() == ("", "06:00-06:30")
}

test "an unknown spot that's listed twice might be lit once" {
  var planner = start()
  planner.missing = [key(0, 0)]
  expect ask_on(edit planner, group("lit", `,"least":1,"most":1`, [spot_a, spot_a])).day()
    == ("", "06:00-06:40")
}

test "nothing is fetched for a group's other spots once it's sure to be met, or to fail" {
  var planner = start()
  until = `,"to":"06:20"`
  expect ask_on(edit planner, group("dark", `,"least":1`), until)
    == Outcome { windows: "06:00-06:20", requests: [key(0, 0), key(1, 0)] }
  expect ask_on(edit planner, "{group("lit", `,"least":3`)},{single(spot_c, "lit")}", until)
    == Outcome {}
  expect ask_on(edit planner, group("lit", `,"least":0`), until)
    == Outcome { windows: "06:00-06:20" }
  expect ask(group("lit", `,"least":0`)) == Outcome { windows: "06:00-06:40" }
}

test "a refusal names the group and the spot, and the connection goes on" {
  too_many = "conditions[0] has least or most above its number of spots"
  (conditions, refusal) = each<(Text, Str)>(
    (group("lit", `,"least":4`), too_many),
    (group("lit", `,"least":1,"most":4`), too_many),
    (group("lit", `,"least":1024,"most":1024`), too_many),
    (group("lit", `,"least":2,"most":1`), "conditions[0] has least above most"),
    (
      group("lit", `,"least":1`, [spot_a, spot_b, spot_c, `{"x":300,"y":50}`]),
      "conditions[0].spots[3] is off the map",
    ),
    (group("lit", `,"least":0`, [`{"x":50,"y":300}`]), "conditions[0].spots[0] is off the map"),
    (
      "{single(spot_a, "lit")},{group("lit", `,"least":1`, [spot_a, spot_b, `{"x":-1,"y":50}`])}",
      "conditions[1].spots[2] is off the map",
    ),
    (
      "{group("lit", `,"least":1`)},{single(`{"x":300,"y":50}`, "lit")}",
      "conditions[1] is off the map",
    ),
  )
  var planner = start()
  expect ask_on(edit planner, conditions) == Outcome { refusal }
  expect ask_on(edit planner, single(spot_a, "lit")).day() == ("06:30-06:40", "")
}

test "a malformed group is an error" {
  counts = each(
    "",
    `,"most":2`,
    `,"least":-1`,
    `,"least":1025`,
    `,"least":1.5`,
    `,"least":null`,
    `,"least":0,"most":-1`,
    `,"least":1,"most":1025`,
    `,"least":1,"most":null`,
    `,"least":1,"x":50`,
    `,"least":1,"y":50`,
    `,"least":1,"height":1`,
    `,"least":1,"x":null`,
  )
  expect ask(group("lit", counts)) fails Violation { .. }
}

test "a group needs spots, which have only a place and a height" {
  expect ask(group("lit", `,"least":0`, [])) fails Violation { .. }

  spot = each(`{"x":50}`, `{"x":50,"y":50,"want":"lit"}`, `{"x":50,"y":50,"height":0}`, "null")
  expect ask(group("lit", `,"least":1`, [spot])) fails Violation { .. }
}

test "a group's spot is 1 m up unless it says otherwise, and can be from 0.1 to 1,000" {
  // From 1 m up, the wall's top is 16.2 degrees high. It's 16.6 from 0.1 m.
  (height, windows) =
    each(("", "06:10-06:20"), (`,"height":0.1`, "06:20-06:20"), (`,"height":1000`, "06:00-06:20"))
  spot = `{"x":50,"y":50` + "{height}}"
  expect ask(group("lit", `,"least":1`, [spot]), positions: "[90,16.1],[90,16.3],[90,17]").day()
    == (windows, "")
}

test "a single spot needs its place, and has none of a group's fields" {
  spot = each(
    `{"x":50}`,
    `{"y":50}`,
    `{"x":50,"y":50,"height":null}`,
    `{"x":50,"y":50,"least":1}`,
    `{"x":50,"y":50,"most":1}`,
    `{"x":50,"y":50,"spots":null}`,
  )
  expect ask(single(spot, "lit")) fails Violation { .. }
}

test "a question has at most 1,024 spots, and one that's listed twice counts twice" {
  spots = List.filled_by(1024, i => if i < 1023 { spot_a } else { spot_c })
  expect ask(group("lit", `,"least":1`, spots)).day() == ("06:10-06:40", "")
  expect ask(group("lit", `,"least":1024`, spots)).day() == ("06:30-06:40", "")
  expect ask(group("dark", `,"least":0,"most":1024`, spots)).day() == ("06:00-06:40", "")
  expect ask("{group("lit", `,"least":1024`, spots)},{single(spot_a, "lit")}") fails Violation {
    ..,
  }
}

test "a group counts as one of the 64 conditions" {
  sixteen = group("lit", `,"least":16`, List.filled(16, spot_c))
  expect ask(List.filled(64, sixteen).join(",")).day() == ("06:10-06:40", "")
  expect ask(List.filled(65, group("lit", `,"least":1`)).join(",")) fails Violation { .. }
}

fn reach(squares: Int) -> Text { ",\"reach\":{squares}" }

const above_the_wall = `{"x":50,"y":150,"height":40}`

test "a line that's settled within its reach has the answer that it would have with none" {
  expect ask(single(spot_a, "lit"), reach(each(1, 10_000)))
    == Outcome { windows: "06:30-06:40", requests: [key(0, 0), key(1, 0)] }
  expect ask(single(`{"x":250,"y":50}`, "lit"), reach(1), sunrise.replace("[90,", "[270,"))
    == Outcome { windows: "06:30-06:40", requests: [key(2, 0), key(1, 0)] }
}

test "a reach of 0 is the spot's own square" {
  expect ask(single(spot_a, "lit"), `,"from":"06:40","reach":0`)
    == Outcome { windows: "06:40-06:40", requests: [key(0, 0)] }
}

test "a reach of 1 takes in the corners of its block" {
  expect ask(single(spot_a, "dark"), reach(1), "[60,13]")
    == Outcome { windows: "06:00-06:00", requests: [key(0, 0), key(1, 0), key(1, 1)] }
}

test "each spot's reach is measured from its own square, in a group as well" {
  north = `{"x":50,"y":250}`
  conditions = each(
    "{single(spot_a, "dark")},{single(north, "dark")}",
    group("dark", `,"least":2`, [spot_a, north]),
  )
  expect ask(conditions, reach(1))
    == Outcome { windows: "06:00-06:20", requests: [key(0, 0), key(1, 0), key(0, 2), key(1, 2)] }
}

test "a reach belongs to one question" {
  var planner = start()
  conditions = "{single(spot_a, "lit")},{single(above_the_wall, "dark")}"
  expect ask_on(edit planner, conditions, reach(0)) == Outcome { requests: [key(0, 0), key(0, 1)] }
  expect ask_on(edit planner, conditions) == Outcome { requests: [key(1, 0)] }
}

test "a group can be met by one spot while another's line leaves its reach" {
  expect ask(group("lit", `,"least":1`, [spot_a, above_the_wall]), reach(0))
    == Outcome { windows: "06:00-06:40", requests: [key(0, 0), key(0, 1)] }
}

test "a question doesn't wait for another's square that's beyond its reach" {
  var planner = start()
  planner.ignored = :square(key(1, 0))
  planner.send(:ask(read_question("far", single(spot_a, "lit"))))
  expect planner.settle()
    == [`{"type":"need","column":0,"row":0}`, `{"type":"need","column":1,"row":0}`]

  either = group("lit", `,"least":1`, [spot_a, above_the_wall])
  planner.send(:ask(read_question("near", either, reach(0))))
  expect planner.settle() == [
    `{"type":"need","column":0,"row":1}`,
    `{"type":"day","id":"near","date":"2027-06-22",`
      + `"windows":[{"first":"06:00","last":"06:40"}],"unknown":[]}`,
    `{"type":"done","id":"near"}`,
  ]

  planner.ignored = :nothing
  planner.answer(key(1, 0))
  expect planner.settle() == [
    `{"type":"day","id":"far","date":"2027-06-22",`
      + `"windows":[{"first":"06:30","last":"06:40"}],"unknown":[]}`,
    `{"type":"done","id":"far"}`,
  ]
}

test "a wall that's beyond a spot's reach leaves it unknown, whether or not the wall was sent" {
  var planner = start()
  if each(true, false) {
    expect ask_on(edit planner, single(spot_a, "dark")).day() == ("06:00-06:20", "")
  }

  expect ask_on(edit planner, single(spot_a, "lit"), reach(0)).day()
    == ("06:40-06:40", "06:00-06:30")
  expect ask_on(edit planner, single(spot_a, "dark"), reach(0)).day() == ("", "06:00-06:30")
}

test "a square that one spot holds is still beyond the reach of another in its question" {
  on_the_wall = `{"x":150,"y":50}`
  expect ask("{single(on_the_wall, "lit")},{single(spot_a, "lit")}", reach(0))
    == Outcome { windows: "06:40-06:40", unknown: "06:00-06:30", requests: [key(1, 0), key(0, 0)] }
}

test "a spot on the west edge of its square leaves a reach of 0 at once, toward the west" {
  expect ask(single(`{"x":200,"y":50}`, "lit"), reach(0), "[270,89],[90,89]")
    == Outcome { windows: "06:10-06:10", unknown: "06:00-06:00", requests: [key(2, 0)] }
}

test "a reach that isn't a whole number from 0 to 10,000 is an error" {
  value = each("-1", "10001", "1.5", `"2"`, "null", "65536")
  expect ask(single(spot_a, "lit"), `,"reach":` + value) fails Violation { .. }
}

test "the error for a reach that's too large gives its range" {
  _ = ask(single(spot_a, "lit"), reach(each(10_001, 70_000, 1 << 40))) catch violation {
    expect violation.reason == `"reach": must be 0 to 10000`
    return
  }

  panic("that's an error")
}
