// Asks about the scene in wall.tests, with ranges for the sun's `altitude` and `azimuth`.
import ./messages { Violation }
import ./planner { Outcome }
import ./wall { ask, ask_on, key, single, spot_a, start }

const high_sun = "[90,35],[90,50],[90,35],[90,18]"

test "nothing is fetched for a minute when the sun is too high or too low" {
  expect ask(single(spot_a, "lit"), `,"altitude":[60,90]`, high_sun) == Outcome {}
  expect ask(single(spot_a, "lit"), `,"altitude":[20,35]`, high_sun)
    == Outcome { windows: "06:00-06:00 06:20-06:20", requests: [key(0, 0)] }
}

test "a minute with the sun out of range isn't unknown, whether ground is missing or late" {
  var planner = start(high_sun)
  if each(true, false) {
    planner.missing = [key(0, 0)]
  } else {
    planner.ignored = :square(key(0, 0))
  }

  expect ask_on(edit planner, single(spot_a, "lit"), `,"altitude":[20,35]`).day()
    == ("", "06:00-06:00 06:20-06:20")
}

test "an azimuth's range runs clockwise, and north is both 0 and 360" {
  (ranges, windows) = each(
    (`[350,10]`, "06:10-06:40"),
    (`[0,10]`, "06:20-06:40"),
    (`[10,350]`, "06:00-06:10 06:40-06:50"),
    (`[0,0]`, "06:20-06:30"),
    (`[360,0]`, "06:20-06:30"),
    (`[0,360]`, "06:00-06:50"),
    (`[0,360],"altitude":[0,44]`, ""),
    (`[350,10],"from":"06:15","to":"06:30"`, "06:20-06:30"),
  )
  near_north = "[349.999,45],[350,45],[360,45],[0,45],[10,45],[10.001,45]"
  expect ask(single(spot_a, "lit"), `,"azimuth":` + ranges, near_north).day() == (windows, "")
}

test "a sun that's straight overhead has its table's azimuth" {
  expect ask(single(spot_a, "lit"), `,"azimuth":[80,100]`, "[90,90],[270,90]").day()
    == ("06:00-06:00", "")
}

test "an altitude with its higher end first is refused, and the connection goes on" {
  var planner = start()
  expect ask_on(edit planner, single(spot_a, "lit"), `,"altitude":[6,0]`)
    == Outcome { refusal: "altitude gives its higher end first" }
  expect ask_on(edit planner, single(spot_a, "lit"), `,"altitude":[18.0000004,18]`).day()
    == ("06:30-06:30", "")
}

test "a range that isn't a pair of a sun table's angles is an error" {
  ranges = each(
    `,"altitude":[0,91]`,
    `,"altitude":[91,0]`,
    `,"altitude":null`,
    `,"azimuth":[90]`,
    `,"azimuth":[0,90,180]`,
    `,"azimuth":90`,
  )
  expect ask(single(spot_a, "lit"), ranges) fails Violation { .. }
}
