// Asks about groups of spots, in the scene in wall.tests.
import ./messages { Violation }
import ./planner { Outcome }
import ./wall { ask, ask_on, group, key, single, spot_a, spot_b, spot_c, start }

test "a group is met when the number of its spots with the wanted light is in range" {
  expect ask(group("dark", `,"least":2`)).day() == ("06:00-06:10", "")
  expect ask(group("lit", `,"least":1,"most":2`)).day() == ("06:10-06:20", "")
  expect ask(group("lit", `,"least":3`)).day() == ("06:30-06:40", "")
  expect ask(group("lit", `,"least":0,"most":0`)).day() == ("06:00-06:00", "")
}

test "groups and single spots mix in any order, and with the sun's place" {
  (ridge, falls) = (group("dark", `,"least":2`), single(spot_c, "lit"))
  expect ask(each("{ridge},{falls}", "{falls},{ridge}")).day() == ("06:10-06:10", "")
  expect ask(ridge, `,"altitude":[0,6]`).day() == ("06:00-06:00", "")
}

test "a spot that's missing or late only makes a minute unknown if it could change the outcome" {
  (counts, day) = each(
    (`,"least":2`, ("06:30-06:40", "06:10-06:20")),
    (`,"least":1,"most":2`, ("06:10-06:20", "06:00-06:00 06:30-06:30")),
  )
  var planner = start()
  is_missing = each(true, false)
  if is_missing { planner.missing = [key(1, 1)] } else { planner.ignored = :square(key(1, 1)) }

  outcome = ask_on(edit planner, group("lit", counts))
  expect outcome.windows == day.0 and outcome.unknown == day.1
  expect outcome.late == if is_missing { [] } else { [key(1, 1)] }
  expect planner.times_requested(key(1, 1)) == 1
}

test "a group is unknown if a count between its fewest and its most is in range" {
  var planner = start()
  planner.missing = [key(1, 0), key(1, 1)]
  expect ask_on(edit planner, group("lit", `,"least":1,"most":1`)).day() == ("", "06:00-06:30")
}

test "an unknown spot that's listed twice might be lit once" {
  var planner = start()
  planner.missing = [key(0, 0)]
  expect ask_on(edit planner, group("lit", `,"least":1,"most":1`, [spot_a, spot_a])).day()
    == ("", "06:00-06:40")
}

test "nothing is fetched for a group's other spots once it's sure to be met, or to fail" {
  var planner = start()
  until = `,"to":"06:20"`
  expect ask_on(edit planner, group("dark", `,"least":1`), until)
    == Outcome { windows: "06:00-06:20", requests: [key(0, 0), key(1, 0)] }
  expect ask_on(edit planner, "{group("lit", `,"least":3`)},{single(spot_c, "lit")}", until)
    == Outcome {}
  expect ask_on(edit planner, group("lit", `,"least":0`), until)
    == Outcome { windows: "06:00-06:20" }
  expect ask(group("lit", `,"least":0`)) == Outcome { windows: "06:00-06:40" }
}

test "a refusal names the group and the spot, and the connection goes on" {
  too_many = "conditions[0] has least or most above its number of spots"
  (conditions, refusal) = each<(Text, Str)>(
    (group("lit", `,"least":4`), too_many),
    (group("lit", `,"least":1,"most":4`), too_many),
    (group("lit", `,"least":1024,"most":1024`), too_many),
    (group("lit", `,"least":2,"most":1`), "conditions[0] has least above most"),
    (
      group("lit", `,"least":1`, [spot_a, spot_b, spot_c, `{"x":300,"y":50}`]),
      "conditions[0].spots[3] is off the map",
    ),
    (group("lit", `,"least":0`, [`{"x":50,"y":300}`]), "conditions[0].spots[0] is off the map"),
    (
      "{single(spot_a, "lit")},{group("lit", `,"least":1`, [spot_a, spot_b, `{"x":-1,"y":50}`])}",
      "conditions[1].spots[2] is off the map",
    ),
    (
      "{group("lit", `,"least":1`)},{single(`{"x":300,"y":50}`, "lit")}",
      "conditions[1] is off the map",
    ),
  )
  var planner = start()
  expect ask_on(edit planner, conditions) == Outcome { refusal }
  expect ask_on(edit planner, single(spot_a, "lit")).day() == ("06:30-06:40", "")
}

test "a spot that's beyond any map is named before an earlier group's fault" {
  earlier = each(group("lit", `,"least":4`), group("lit", `,"least":1`, [`{"x":300,"y":50}`]))
  expect ask("{earlier},{single(`{"x":-1,"y":50}`, "lit")}")
    == Outcome { refusal: "conditions[1] is off the map" }
}

test "a malformed group is an error" {
  counts = each(
    "",
    `,"most":2`,
    `,"least":-1`,
    `,"least":1025`,
    `,"least":1.5`,
    `,"least":null`,
    `,"least":0,"most":-1`,
    `,"least":1,"most":1025`,
    `,"least":1,"most":null`,
    `,"least":1,"x":50`,
    `,"least":1,"y":50`,
    `,"least":1,"height":1`,
    `,"least":1,"x":null`,
  )
  expect ask(group("lit", counts)) fails Violation { .. }
}

test "a group needs spots, which have only a place and a height" {
  expect ask(group("lit", `,"least":0`, [])) fails Violation { .. }

  spot = each(`{"x":50}`, `{"x":50,"y":50,"want":"lit"}`, `{"x":50,"y":50,"height":0}`, "null")
  expect ask(group("lit", `,"least":1`, [spot])) fails Violation { .. }
}

test "a group's spot is 1 m up unless it says otherwise, and can be from 0.1 to 1,000" {
  // From 1 m up, the wall's top is 16.2 degrees high. It's 16.6 from 0.1 m.
  (height, windows) =
    each(("", "06:10-06:20"), (`,"height":0.1`, "06:20-06:20"), (`,"height":1000`, "06:00-06:20"))
  spot = `{"x":50,"y":50` + "{height}}"
  expect ask(group("lit", `,"least":1`, [spot]), positions: "[90,16.1],[90,16.3],[90,17]").day()
    == (windows, "")
}

test "a single spot needs its place, and has none of a group's fields" {
  spot = each(
    `{"x":50}`,
    `{"y":50}`,
    `{"x":50,"y":50,"height":null}`,
    `{"x":50,"y":50,"least":1}`,
    `{"x":50,"y":50,"most":1}`,
    `{"x":50,"y":50,"spots":null}`,
  )
  expect ask(single(spot, "lit")) fails Violation { .. }
}

test "a question has at most 1,024 spots, and one that's listed twice counts twice" {
  spots = List.filled_by(1024, i => if i < 1023 { spot_a } else { spot_c })
  expect ask(group("lit", `,"least":1`, spots)).day() == ("06:10-06:40", "")
  expect ask(group("lit", `,"least":1024`, spots)).day() == ("06:30-06:40", "")
  expect ask(group("dark", `,"least":0,"most":1024`, spots)).day() == ("06:00-06:40", "")
  expect ask("{group("lit", `,"least":1024`, spots)},{single(spot_a, "lit")}") fails Violation {
    ..,
  }
}

test "a group counts as one of the 64 conditions" {
  sixteen = group("lit", `,"least":16`, List.filled(16, spot_c))
  expect ask(List.filled(64, sixteen).join(",")).day() == ("06:10-06:40", "")
  expect ask(List.filled(65, group("lit", `,"least":1`)).join(",")) fails Violation { .. }
}
