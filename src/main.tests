// These tests run the real main on a simulated network and clock.
import tasks
import server/scenarios { checkpoint, send_sigterm, wait, write_bytes }

// Three squares in a row, each 100 m wide.
const map = `{"type":"map","spacing":50,"side":2,"columns":3,"rows":1,"highest":100}`
const ready = `{"type":"ready"}`

fn with_server(scenario: fn()) {
  scenarios.run(main, settings: ["--listen", "127.0.0.1:8090"], scenario)
}

// Sends lines on the named connection, and returns the lines that arrive within this time.
fn exchange(planner: Str, lines: [Str], patience: Duration = 100ms) -> List<Text> {
  reply = write_bytes(planner, lines.map(line => "{line}\n").join(""), patience)
  reply.bytes().utf8_lossy().lines().map(line => "{line}")
}

fn send(planner: Str, lines: [Str]) -> List<Text> { exchange(planner, lines, 1s) }

fn receive(planner: Str) -> List<Text> { send(planner, []) }

fn error(reason: Str) -> Text { `{"type":"error","reason":"` + reason + `"}` }

// The sun is due east at these altitudes, every ten minutes from 06:00.
fn sunrise(date: Str, altitudes: [Int]) -> Text {
  positions = altitudes.map(altitude => "[90,{altitude}]").join(",")
  `{"type":"sun","date":"` + date + `","start":"06:00","step":10,"positions":[` + positions + "]}"
}

// Asks about a spot in the middle of the first square.
fn ask(id: Str, want: Str, dates: [Str]) -> Text {
  condition = `{"x":50,"y":50,"want":"` + want + `"}`
  `{"type":"ask","id":"`
    + id
    + `","conditions":[`
    + condition
    + `],"dates":["`
    + dates.join(`","`)
    + `"]}`
}

fn need(column: Int) -> Text { `{"type":"need","column":` + "{column}" + `,"row":0}` }

fn late(column: Int) -> Text { need(column).replace("need", "late") }

fn missing(column: Int) -> Text { need(column).replace("need", "missing") }

// A square with a ridge that runs north and south through its middle.
fn square(column: Int, ridge: Int) -> Text {
  row = "[0,{ridge},0]"
  `{"type":"square","column":` + "{column}" + `,"row":0,"elevations":[` + "{row},{row},{row}]}"
}

fn day(id: Str, date: Str, windows: Str, unknown: Str = "") -> Text {
  `{"type":"day","id":"`
    + id
    + `","date":"`
    + date
    + `","windows":[`
    + windows
    + `],"unknown":[`
    + unknown
    + "]}"
}

fn window(first: Str, last: Str) -> Text { `{"first":"` + first + `","last":"` + last + `"}` }

fn done(id: Str) -> Text { `{"type":"done","id":"` + id + `"}` }

const monday = "2027-06-21"
const tuesday = "2027-06-22"

// A line from the spot reaches the third square below 33.4 degrees, and the map's edge below 21.6.
fn begin(planner: Str) {
  expect send(planner, [map, sunrise(monday, [65, 70]), sunrise(tuesday, [10, 30, 40, 50])])
    == [ready]
}

test "squares are fetched as lines reach them, and each day is sent when it's done" with scenarios {
  with_server(() => {
    begin("a")
    expect send("a", [ask("falls", "lit", [tuesday, monday])]) == [need(0)]
    expect send("a", [square(0, 0)]) == [day("falls", monday, window("06:00", "06:10")), need(1)]
    expect send("a", [square(1, 70)])
      == [day("falls", tuesday, window("06:20", "06:30")), done("falls")]
  })
}

test "missing terrain gives unknown minutes" with scenarios {
  with_server(() => {
    begin("a")
    expect send("a", [ask("falls", "lit", [tuesday])]) == [need(0)]
    expect send("a", [square(0, 0)]) == [need(1)]
    expect send("a", [square(1, 30)]) == [need(2)]
    expect send("a", [missing(2)])
      == [day("falls", tuesday, window("06:20", "06:30"), window("06:10", "06:10")), done("falls")]
  })
}

test "a spot in a square of nulls is unknown all day, whichever light is wanted" with scenarios {
  with_server(() => {
    begin("a")
    unknown = [day("q", tuesday, "", window("06:00", "06:30")), done("q")]
    expect send("a", [ask("q", "lit", [tuesday])]) == [need(0)]
    expect send("a", [square(0, 0).replace("0,0,0", "null,null,null")]) == unknown
    expect send("a", [ask("q", "dark", [tuesday])]) == unknown
  })
}

test "questions share one request for a square, and others go on meanwhile" with scenarios {
  with_server(() => {
    begin("a")
    expect send("a", [ask("sun", "lit", [tuesday]), ask("shade", "dark", [tuesday])]) == [need(0)]
    expect send("a", [square(0, 0)]) == [need(1)]
    expect send("a", [ask("quick", "dark", [monday])]) == [day("quick", monday, ""), done("quick")]
    expect send("a", [square(1, 70)]) == [
      day("sun", tuesday, window("06:20", "06:30")),
      day("shade", tuesday, window("06:00", "06:10")),
      done("sun"),
      done("shade"),
    ]
  })
}

test "a late square counts as missing, isn't requested twice, and is used once it comes"
    with scenarios {
  with_server(() => {
    begin("a")
    expect send("a", [ask("q", "lit", [monday])]) == [need(0)]
    wait(58s)
    expect receive("a") == []
    wait(2s)
    unknown = [day("q", monday, "", window("06:00", "06:10")), done("q")]
    expect receive("a") == [late(0), unknown[0], done("q")]
    expect send("a", [ask("q", "lit", [monday])]) == unknown
    expect send("a", [square(0, 0), ask("q", "lit", [monday])])
      == [day("q", monday, window("06:00", "06:10")), done("q")]
  })
}

fn cancel(id: Str) -> Text { done(id).replace("done", "cancel") }

fn canceled(id: Str) -> Text { done(id).replace("done", "canceled") }

test "a request outlives the question that made it" with scenarios {
  with_server(() => {
    begin("a")
    expect send("a", [ask("first", "lit", [monday])]) == [need(0)]
    expect send("a", [cancel("first")]) == [canceled("first")]
    expect send("a", [ask("second", "dark", [monday])]) == []
    expect send("a", [square(0, 0)]) == [day("second", monday, ""), done("second")]
    expect send("a", [cancel("second")]) == []
  })
}

fn map_with_wait(seconds: Str) -> Text { map.replace("}", `,"wait":` + seconds + "}") }

// Plays README.md's example, until just after the third square is requested.
fn reach_the_third_square(planner: Str, seconds: Str) {
  expect send(planner, [map_with_wait(seconds), sunrise(tuesday, [10, 30, 40, 50])]) == [ready]
  expect exchange(planner, [ask("q", "lit", [tuesday])]) == [need(0)]
  expect exchange(planner, [square(0, 0)]) == [need(1)]
  expect exchange(planner, [square(1, 30)]) == [need(2)]
}

test "a planner is told once that a square is late, before the day that lacks it" with scenarios {
  with_server(() => {
    reach_the_third_square("a", "1")
    expect exchange("a", [], 700ms) == []
    doubtful = [day("q", tuesday, window("06:20", "06:30"), window("06:10", "06:10")), done("q")]
    expect exchange("a", [], 400ms) == [late(2), doubtful[0], done("q")]

    expect exchange("a", [ask("q", "lit", [tuesday])]) == doubtful
    expect exchange("a", [], 5s) == []
    expect send("a", [square(2, 0), ask("q", "lit", [tuesday])])
      == [day("q", tuesday, window("06:10", "06:30")), done("q")]
  })
}

test "a late square can still be called missing, but only once" with scenarios {
  with_server(() => {
    reach_the_third_square("a", "1")
    doubtful = [day("q", tuesday, window("06:20", "06:30"), window("06:10", "06:10")), done("q")]
    expect receive("a") == [late(2), doubtful[0], done("q")]
    expect send("a", [missing(2)]) == []
    expect send("a", [ask("q", "lit", [tuesday])]) == doubtful
    expect send("a", [missing(2)]) == [error("the square in column 2, row 0 wasn't requested")]
  })
}

test "a square that comes within the map's wait isn't late" with scenarios {
  (seconds, delay) = each(("5", 2s), ("120", 67s), ("3600", 3598s))
  with_server(() => {
    reach_the_third_square("a", seconds)
    wait(delay)
    expect send("a", [square(2, 0)]) == [day("q", tuesday, window("06:10", "06:30")), done("q")]
    expect exchange("a", [], 2m) == []
  })
}

test "a wait is whole seconds, from 1 to 3,600" with scenarios {
  seconds = each("0", "3601", "1.5", "-1", "null", `"5"`)
  with_server(() => {
    expect send("a", [map_with_wait("3600")]) == [ready]
    expect send("b", [map_with_wait(seconds)]) is [reply] and reply.starts_with(`{"type":"error"`)
  })
}

test "a square is late even if no question needs it any more" with scenarios {
  with_server(() => {
    expect send("a", [map_with_wait("1"), sunrise(tuesday, [10, 30, 40, 50])]) == [ready]
    expect exchange("a", [ask("q", "lit", [tuesday])]) == [need(0)]
    expect exchange("a", [cancel("q")]) == [canceled("q")]
    expect exchange("a", [], 600ms) == []
    expect exchange("a", [], 400ms) == [late(0)]
    expect exchange("a", [], 5m) == []
  })
}

test "questions go on while only part of a line has arrived" with scenarios {
  with_server(() => {
    begin("a")
    expect send("a", [ask("first", "dark", [monday])]) == [need(0)]
    line = ask("second", "dark", [monday])
    reply = write_bytes("a", "{square(0, 0)}\r\n{line[..20]}", 1s)
    expect reply.bytes() == "{day("first", monday, "")}\n{done("first")}\n"
    expect send("a", [line[20..]]) == [day("second", monday, ""), done("second")]
  })
}

test "a long line that has arrived is read at once, and not a piece between turns" with scenarios {
  with_server(() => {
    // Each of these days takes one turn. A simulated socket holds 256 KiB, so the line all arrives.
    dates = List.filled_by(28, n => "2027-02-{(n + 1).zero_pad(2)}")
    expect send("a", [map]) == [ready]
    expect send("a", dates.map(date => sunrise(date, [70])).map(line => line[..])) == []
    expect send("a", [ask("q", "lit", dates.map(date => date[..]))]) == [need(0)]

    replies = send("a", [square(0, 0), cancel("q").pad_end(200_000)])
    expect replies.last() == canceled("q")
    expect replies.size <= 3
  })
}

test "a shutdown doesn't wait for a question, or call it done" with scenarios {
  with_server(() => {
    begin("a")
    expect send("a", [ask("falls", "lit", [monday])]) == [need(0)]
    since = checkpoint()
    send_sigterm()
    expect since.exit_codes() == [0]
    expect receive("a") == [error("the server is shutting down")]
  })
}

test "planners that ask at the same time each get answers from their own terrain" with scenarios {
  with_server(() => {
    answers = simulate(only: [], () => tasks.map_index(2, i => {
      planner = "planner-{i}"
      begin(planner)
      expect send(planner, [ask("falls", "lit", [tuesday])]) == [need(0)]
      expect send(planner, [square(0, 0)]) == [need(1)]
      send(planner, [square(1, 70 + 30 * i)])[0]
    }))

    expect answers[0] == day("falls", tuesday, window("06:20", "06:30"))
    expect answers[1] == day("falls", tuesday, window("06:30", "06:30"))
  })
}

test "a question can raise its spot and limit its hours, and a square can have voids"
    with scenarios {
  with_server(() => {
    begin("a")

    // From 75 m up, a line at 30 degrees is above all ground before it leaves the first square.
    tower = ask("q", "lit", [tuesday]).replace(`"y":50`, `"y":50,"height":75`)
    limited = tower.replace(`"dates"`, `"from":"06:10","to":"06:25","dates"`)
    expect send("a", [limited]) == [need(0)]
    expect send("a", [square(0, 0)]) == [day("q", tuesday, window("06:10", "06:20")), done("q")]

    expect send("a", [tower]) == [need(1)]
    expect send("a", [square(1, 7).replace("7", "null")])
      == [day("q", tuesday, window("06:10", "06:30"), window("06:00", "06:00")), done("q")]

    expect send("a", [limited.replace("06:25", "06:09")])
      == [`{"type":"refused","id":"q","reason":"to is earlier than from"}`]
  })
}

test "a sun at 360 degrees lights ground at -1,000 m" with scenarios {
  with_server(() => {
    lowest = `{"type":"map","spacing":50,"side":2,"columns":1,"rows":1,"highest":-1000}`
    expect send("a", [lowest, sunrise(tuesday, [45]).replace("90", "360")]) == [ready]
    expect send("a", [ask("q", "lit", [tuesday])]) == [need(0)]
    expect send("a", [square(0, 0).replace("0,0,0", "-1000,-1000,-1000")])
      == [day("q", tuesday, window("06:00", "06:00")), done("q")]
  })
}

test "a refused question leaves the connection open" with scenarios {
  with_server(() => {
    begin("a")
    refused = `{"type":"refused","id":"q","reason":"`
    expect send("a", [ask("q", "lit", ["2027-01-01"])])
      == [refused + `there is no sun table for 2027-01-01"}`]
    for spot in [`-1,"y":50`, `300,"y":50`, `1e12,"y":50`, `50,"y":-1`, `50,"y":100`] {
      expect send("a", [ask("q", "lit", [monday]).replace(`50,"y":50`, spot)])
        == [refused + `conditions[0] is off the map"}`]
    }

    expect send("a", List.filled_by(64, i => ask("{i}", "lit", [monday])).map(line => line[..]))
      == [need(0)]
    expect send("a", [ask("q", "lit", [monday])])
      == [refused + `64 questions are already running"}`]
  })
}

fn in_hours(question: Str, from: Str, to: Str) -> Text {
  question.replace(`"dates"`, `"from":"` + from + `","to":"` + to + `","dates"`)
}

const wednesday = "2027-06-23"

// Tuesday has README.md's table, from 06:00 to 06:30, and Wednesday's has no positions.
fn begin_with_an_empty_table(planner: Str) {
  expect send(planner, [map, sunrise(tuesday, [10, 30, 40, 50]), sunrise(wednesday, [])]) == [ready]
}

test "a question is refused if none of its dates has a sampled minute in its hours" with scenarios {
  with_server(() => {
    begin_with_an_empty_table("a")
    refused = `{"type":"refused","id":"q","reason":"`
    unsampled = [refused + `none of the dates has a sampled minute in the question's hours"}`]
    question = ask("q", "lit", [tuesday])
    expect send("a", [in_hours(question, "12:00", "13:00")]) == unsampled
    expect send("a", [in_hours(question, "06:21", "06:29")]) == unsampled
    expect send("a", [ask("q", "lit", [wednesday])]) == unsampled

    // Any other reason comes first.
    expect send("a", [in_hours(question, "13:00", "12:00")])
      == [refused + `to is earlier than from"}`]
    expect send("a", [ask("q", "lit", [wednesday]).replace(`"id"`, `"altitude":[9,0],"id"`)])
      == [refused + `altitude gives its higher end first"}`]
    expect send("a", [ask("q", "lit", [wednesday, monday])])
      == [refused + `there is no sun table for 2027-06-21"}`]
  })
}

test "a question with several faults is refused for one at a time" with scenarios {
  with_server(() => {
    begin("a")
    var question = `{"type":"ask","id":"q","dates":["2027-06-23"],"from":"13:00","to":"12:00",`
      + `"altitude":[9,0],"conditions":[{"spots":[{"x":300,"y":50}],"want":"lit","least":2}]}`
    for (reason, fault, mended) in [
      ("conditions[0].spots[0] is off the map", "300", "50"),
      ("conditions[0] has least or most above its number of spots", `"least":2`, `"least":1`),
      ("there is no sun table for 2027-06-23", wednesday, tuesday),
      ("to is earlier than from", "12:00", "14:00"),
      ("altitude gives its higher end first", "[9,0]", "[0,9]"),
    ] {
      expect send("a", [question]) == [`{"type":"refused","id":"q","reason":"` + reason + `"}`]
      question = question.replace(fault, mended)
    }
  })
}

test "an id's length is counted in bytes" with scenarios {
  with_server(() => {
    begin("a")
    id = "é".repeat(32)
    expect send("a", [ask(id, "lit", [tuesday])]) == [need(0)]
    expect send("a", [square(0, 0)]) == [need(1)]
    expect send("a", [square(1, 30)]) == [need(2)]
    expect send("a", [missing(2)])
      == [day(id, tuesday, window("06:20", "06:30"), window("06:10", "06:10")), done(id)]
    expect send("a", [ask(id + "e", "lit", [tuesday])]) is [reply]
      and reply.starts_with(`{"type":"error"`)
  })
}

test "a question is answered if it has one sampled minute, or no dates" with scenarios {
  with_server(() => {
    begin_with_an_empty_table("a")
    expect send("a", [in_hours(ask("q", "lit", [tuesday, wednesday]), "06:30", "13:00")])
      == [need(0)]
    expect send("a", [square(0, 0)]) == [need(1)]
    expect send("a", [square(1, 30)])
      == [day("q", tuesday, window("06:30", "06:30")), day("q", wednesday, ""), done("q")]
    expect send("a", [ask("q", "lit", [tuesday]).replace(`"id"`, `"altitude":[60,90],"id"`)])
      == [day("q", tuesday, ""), done("q")]
    expect send("a", [ask("q", "lit", []).replace(`[""]`, "[]")]) == [done("q")]
  })
}

test "a bad square or a repeated id ends the connection" with scenarios {
  (line, reason) = each(
    (square(1, 0), "the square in column 1, row 0 wasn't requested"),
    (square(0, 101), "the square in column 0, row 0 rises above the map's highest elevation"),
    (square(0, 7).replace("7,", ""), "a square must have 3 rows of 3 elevations"),
    (ask("q", "lit", [monday]), "a question with that id is still running"),
  )
  with_server(() => {
    begin("a")
    expect send("a", [ask("q", "lit", [monday])]) == [need(0)]
    expect send("a", [line]) == [error(reason)]
  })
}

test "each connection has one map" with scenarios {
  with_server(() => {
    expect send("a", [map]) == [ready]
    expect send("b", [map]) == [ready]
    expect send("a", [map]) == [error("the map can only be sent once")]
  })
}

test "the map comes first" with scenarios {
  with_server(() => {
    expect send("a", [sunrise("2027-06-21", [5])]) == [error("the map has to come first")]
  })
}

test "a date has one sun table, which ends before midnight" with scenarios {
  with_server(() => {
    expect send("a", [map, sunrise("2027-06-21", [5]), sunrise("2027-06-21", [5])]) == [ready]
    expect send("a", [sunrise("2027-06-21", [6])])
      == [error("2027-06-21 already has a different sun table")]
    expect send("b", [map, sunrise("2027-06-21", List.filled(109, 5))])
      == [ready, error("the sun table for 2027-06-21 runs past midnight")]
  })
}

test "a table that's sent again may write north either way, but can't turn an overhead sun"
    with scenarios {
  with_server(() => {
    north = sunrise(monday, [45, 90]).replace("[90,", "[0,")
    expect send("a", [map, north, north.replace("[0,", "[360,")]) == [ready]
    expect send("a", [north.replace("[0,90]", "[180,90]")])
      == [error("2027-06-21 already has a different sun table")]
  })
}

test "a malformed line is explained, and ends the connection" with scenarios {
  with_server(() => {
    reply = write_bytes("a", "{map.replace("50", "0")}\n{map}\n", 1s)
    expect reply.bytes() == "{error(`\"spacing\": must be 0.1 to 1000`)}\n"
    expect reply.is_closed()
  })
}

test "a silent planner is dropped after ten minutes" with scenarios {
  with_server(() => {
    expect send("a", [map]) == [ready]
    wait(9m)
    expect receive("a") == []
    wait(1m)
    expect receive("a") == [error("the connection was silent for too long")]
  })
}

test "a request with no question, late or not, doesn't keep a silent planner any longer"
    with scenarios {
  (seconds, notices) = each<(Str, List<Text>)>(("1", [late(0)]), ("500", [late(0)]), ("3600", []))
  with_server(() => {
    expect send("a", [map_with_wait(seconds), sunrise(monday, [65])]) == [ready]
    expect send("a", [ask("q", "lit", [monday])]) == [need(0)]
    expect send("a", [cancel("q")]) == [canceled("q")]
    wait(595s)
    expect receive("a") == notices
    wait(5s)
    expect receive("a") == [error("the connection was silent for too long")]
  })
}

test "a silent planner's ten minutes begin when its last question ends" with scenarios {
  with_server(() => {
    expect send("a", [map_with_wait("3600"), sunrise(monday, [65])]) == [ready]
    expect send("a", [ask("q", "lit", [monday])]) == [need(0)]
    wait(3600s)
    expect receive("a") == [late(0), day("q", monday, "", window("06:00", "06:00")), done("q")]
    wait(595s)
    expect receive("a") == []
    wait(5s)
    expect receive("a") == [error("the connection was silent for too long")]
  })
}

test "a line that's begun just before ten silent minutes can be finished after" with scenarios {
  with_server(() => {
    begin("a")
    wait(590s)
    line = ask("q", "lit", [monday])
    _ = write_bytes("a", line[..20], 1s)
    wait(30s)
    expect send("a", [line[20..]]) == [need(0)]
  })
}

test "a long wait gives a planner no longer to finish a line" with scenarios {
  with_server(() => {
    reach_the_third_square("a", "3600")
    _ = write_bytes("a", `{"type":`, 1s)
    wait(55s)
    expect receive("a") == []
    wait(5s)
    expect receive("a") == [error("the connection was silent for too long")]
  })
}

test "a planner that stalls in the middle of a line is dropped after a minute" with scenarios {
  with_server(() => {
    expect send("a", [map]) == [ready]
    _ = write_bytes("a", `{"type":`, 1s)
    wait(55s)
    expect receive("a") == []
    wait(5s)
    expect receive("a") == [error("the connection was silent for too long")]
  })
}

test "a shutdown doesn't wait for an idle planner" with scenarios {
  with_server(() => {
    expect send("a", [map]) == [ready]
    since = checkpoint()
    send_sigterm()
    expect since.exit_codes() == [0]
    expect checkpoint().at - since.at < 1000
    expect receive("a") == [error("the server is shutting down")]
  })
}
