// These tests run the real main on a simulated network and clock.
import server/scenarios { checkpoint, send_sigterm, wait, write_bytes }

// Three squares in a row, each 100 m wide.
const map = `{"type":"map","spacing":50,"side":2,"columns":3,"rows":1,"highest":100}`
const ready = `{"type":"ready"}`

fn with_server(scenario: fn()) {
  scenarios.run(main, settings: ["--listen", "127.0.0.1:8090"], scenario)
}

// Sends lines on the named connection, and returns the lines that arrive within a second.
fn send(planner: Str, lines: [Str]) -> List<Text> {
  reply = write_bytes(planner, lines.map(line => "{line}\n").join(""), 1s)
  reply.bytes().utf8_lossy().lines().map(line => "{line}")
}

fn receive(planner: Str) -> List<Text> { send(planner, []) }

fn error(reason: Str) -> Text { `{"type":"error","reason":"` + reason + `"}` }

// The sun is due east at these altitudes, every ten minutes from 06:00.
fn sunrise(date: Str, altitudes: [Int]) -> Text {
  positions = altitudes.map(altitude => "[90,{altitude}]").join(",")
  `{"type":"sun","date":"` + date + `","start":"06:00","step":10,"positions":[` + positions + "]}"
}

test "each connection has one map" with scenarios {
  with_server(() => {
    expect send("a", [map]) == [ready]
    expect send("b", [map]) == [ready]
    expect send("a", [map]) == [error("the map can only be sent once")]
  })
}

test "the map comes first" with scenarios {
  with_server(() => {
    expect send("a", [sunrise("2027-06-21", [5])]) == [error("the map has to come first")]
  })
}

test "a date has one sun table, which ends before midnight" with scenarios {
  with_server(() => {
    expect send("a", [map, sunrise("2027-06-21", [5]), sunrise("2027-06-21", [5])]) == [ready]
    expect send("a", [sunrise("2027-06-21", [6])])
      == [error("2027-06-21 already has a different sun table")]
    expect send("b", [map, sunrise("2027-06-21", List.filled(109, 5))])
      == [ready, error("the sun table for 2027-06-21 runs past midnight")]
  })
}

test "a malformed line is explained, and ends the connection" with scenarios {
  with_server(() => {
    reply = write_bytes("a", "{map.replace("50", "0")}\n{map}\n", 1s)
    expect reply.bytes() == "{error(`\"spacing\": must be 0.1 to 1000`)}\n"
    expect reply.is_closed()
  })
}

test "a silent planner is dropped after ten minutes" with scenarios {
  with_server(() => {
    expect send("a", [map]) == [ready]
    wait(9m)
    expect receive("a") == []
    wait(1m)
    expect receive("a") == [error("the connection was silent for too long")]
  })
}

test "a shutdown doesn't wait for an idle planner" with scenarios {
  with_server(() => {
    expect send("a", [map]) == [ready]
    since = checkpoint()
    send_sigterm()
    expect since.exit_codes() == [0]
    expect checkpoint().at - since.at < 1000
    expect receive("a") == [error("the server is shutting down")]
  })
}
