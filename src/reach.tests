// Asks about the scene in wall.tests, with a `reach`.
import ./messages { Violation }
import ./planner { Outcome }
import ./wall { ask, ask_on, group, key, read_question, single, spot_a, start, sunrise }

fn reach(squares: Int) -> Text { ",\"reach\":{squares}" }

const above_the_wall = `{"x":50,"y":150,"height":40}`

test "a line that's settled within its reach has the answer that it would have with none" {
  expect ask(single(spot_a, "lit"), reach(each(1, 10_000)))
    == Outcome { windows: "06:30-06:40", requests: [key(0, 0), key(1, 0)] }
  expect ask(single(`{"x":250,"y":50}`, "lit"), reach(1), sunrise.replace("[90,", "[270,"))
    == Outcome { windows: "06:30-06:40", requests: [key(2, 0), key(1, 0)] }
}

test "a reach of 0 is the spot's own square" {
  expect ask(single(spot_a, "lit"), `,"from":"06:40","reach":0`)
    == Outcome { windows: "06:40-06:40", requests: [key(0, 0)] }
}

test "a reach of 1 takes in the corners of its block" {
  expect ask(single(spot_a, "dark"), reach(1), "[60,13]")
    == Outcome { windows: "06:00-06:00", requests: [key(0, 0), key(1, 0), key(1, 1)] }
}

test "each spot's reach is measured from its own square, in a group as well" {
  north = `{"x":50,"y":250}`
  conditions = each(
    "{single(spot_a, "dark")},{single(north, "dark")}",
    group("dark", `,"least":2`, [spot_a, north]),
  )
  expect ask(conditions, reach(1))
    == Outcome { windows: "06:00-06:20", requests: [key(0, 0), key(1, 0), key(0, 2), key(1, 2)] }
}

test "a reach belongs to one question" {
  var planner = start()
  conditions = "{single(spot_a, "lit")},{single(above_the_wall, "dark")}"
  expect ask_on(edit planner, conditions, reach(0)) == Outcome { requests: [key(0, 0), key(0, 1)] }
  expect ask_on(edit planner, conditions) == Outcome { requests: [key(1, 0)] }
}

test "a group can be met by one spot while another's line leaves its reach" {
  expect ask(group("lit", `,"least":1`, [spot_a, above_the_wall]), reach(0))
    == Outcome { windows: "06:00-06:40", requests: [key(0, 0), key(0, 1)] }
}

test "a question doesn't wait for another's square that's beyond its reach" {
  var planner = start()
  planner.ignored = :square(key(1, 0))
  planner.ask(read_question("far", single(spot_a, "lit")))
  expect planner.settle()
    == [`{"type":"need","column":0,"row":0}`, `{"type":"need","column":1,"row":0}`]

  either = group("lit", `,"least":1`, [spot_a, above_the_wall])
  planner.ask(read_question("near", either, reach(0)))
  expect planner.settle() == [
    `{"type":"need","column":0,"row":1}`,
    `{"type":"day","id":"near","date":"2027-06-22",`
      + `"windows":[{"first":"06:00","last":"06:40"}],"unknown":[]}`,
    `{"type":"done","id":"near"}`,
  ]

  planner.ignored = :nothing
  planner.answer(key(1, 0))
  expect planner.settle() == [
    `{"type":"day","id":"far","date":"2027-06-22",`
      + `"windows":[{"first":"06:30","last":"06:40"}],"unknown":[]}`,
    `{"type":"done","id":"far"}`,
  ]
}

test "a wall that's beyond a spot's reach leaves it unknown, whether or not the wall was sent" {
  var planner = start()
  if each(true, false) {
    expect ask_on(edit planner, single(spot_a, "dark")).day() == ("06:00-06:20", "")
  }

  expect ask_on(edit planner, single(spot_a, "lit"), reach(0)).day()
    == ("06:40-06:40", "06:00-06:30")
  expect ask_on(edit planner, single(spot_a, "dark"), reach(0)).day() == ("", "06:00-06:30")
}

test "a square that one spot holds is still beyond the reach of another in its question" {
  on_the_wall = `{"x":150,"y":50}`
  expect ask("{single(on_the_wall, "lit")},{single(spot_a, "lit")}", reach(0))
    == Outcome { windows: "06:40-06:40", unknown: "06:00-06:30", requests: [key(1, 0), key(0, 0)] }
}

test "a spot on the west edge of its square leaves a reach of 0 at once, toward the west" {
  expect ask(single(`{"x":200,"y":50}`, "lit"), reach(0), "[270,89],[90,89]")
    == Outcome { windows: "06:10-06:10", unknown: "06:00-06:00", requests: [key(2, 0)] }
}

test "a reach that isn't a whole number from 0 to 10,000 is an error" {
  value = each("-1", "10001", "1.5", `"2"`, "null", "65536")
  expect ask(single(spot_a, "lit"), `,"reach":` + value) fails Violation { .. }
}

test "the error for a reach that's too large gives its range" {
  _ = ask(single(spot_a, "lit"), reach(each(10_001, 70_000, 1 << 40))) catch violation {
    expect violation.reason == `"reach": must be 0 to 10000`
    return
  }

  panic("that's an error")
}
