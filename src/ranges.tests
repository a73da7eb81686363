// Sends both ends of every range in README.md through a whole conversation, as lines of JSON. The
// numbers here are copied from README.md, and never from the code. A group's own ranges are in
// groups.tests, and that of `reach` is in reach.tests.
import time { Date }
import ./memory { capacity_for }
import ./messages { Violation }
import ./session { Session }

// The ends of each range, a value for when it isn't the one being tried, and values just outside
// it.
table Field  | low: Str | high: Str   | usual: Str | too_low: Str | too_high: Str {
  spacing    | "0.1"    | "1000"      | "50"       | "0.0999999"  | "1000.0000001"
  side       | "1"      | "256"       | "2"        | "0"          | "257"
  columns    | "1"      | "10000"     | "1"        | "0"          | "10001"
  rows       | "1"      | "10000"     | "1"        | "0"          | "10001"
  highest    | "-1000"  | "9000"      | "9000"     | "-1000.0001" | "9000.0001"
  wait       | "1"      | "3600"      | "60"       | "0"          | "3601"
  start      | "00:00"  | "23:59"     | "00:00"    | "-0:01"      | "24:00"
  step       | "1"      | "1440"      | "1"        | "0"          | "1441"
  positions  | "0"      | "1440"      | "1"        | ""           | "1441"
  azimuth    | "0"      | "360"       | "90"       | "-0.0000001" | "360.0000001"
  altitude   | "-90"    | "90"        | "45"       | "-90.000001" | "90.000001"
  id_bytes   | "1"      | "64"        | "5"        | "0"          | "65"
  dates      | "0"      | "1100"      | "1"        | ""           | "1101"
  conditions | "1"      | "64"        | "1"        | "0"          | "65"
  x          | "0"      | "99.999999" | "0"        | "-0.000001"  | "100"
  y          | "0"      | "99.999999" | "0"        | "-0.000001"  | "100"
  height     | "0.1"    | "1000"      | "1"        | "0.0999999"  | "1000.0000001"
  from       | "00:00"  | "23:59"     | "00:00"    | "-0:01"      | "24:00"
  to         | "00:00"  | "23:59"     | "23:59"    | "-0:01"      | "24:00"
  left       | "0"      | "360"       | "0"        | "-0.0000001" | "360.0000001"
  right      | "0"      | "360"       | "360"      | "-0.0000001" | "360.0000001"
  lower      | "-90"    | "90"        | "-90"      | "-90.000001" | "90.000001"
  upper      | "-90"    | "90"        | "90"       | "-90.000001" | "90.000001"
  elevation  | "-1000"  | "9000"      | "-1000"    | "-1000.0001" | "9000.0001"
}

data Script { values: List<Text> = Field.all.map(field => "{field.usual}") }

fn Script.having(take self, field: Field, value: Str) -> Script {
  @values[Int(field)] = "{value}"
  self
}

fn Script.count(self, field: Field) -> Size {
  Size(@values[Int(field)].to_int() else panic("that's not a count"))
}

// Puts each field's value in place of its name, as in $side.
fn Script.fill(self, template: Str) -> Text {
  var line = "{template}"
  for field in Field.all { line = line.replace("${field.name}", @values[Int(field)]) }
  line
}

fn list_of(count: Size, item: Str) -> Text { "[{List.filled(count, "{item}").join(",")}]" }

// Returns whether the question gets a day for each date, and is done.
fn Script.is_answered(self) -> Bool fails Violation {
  :map(layout) = messages.decode(
    @fill(
      `{"type":"map","spacing":$spacing,"side":$side,"columns":$columns,"rows":$rows,`
        + `"highest":$highest,"wait":$wait}`
    )
  ) else panic("that's a map")
  var conversation =
    Session.new(layout.grid(), capacity_for(layout.grid()), layout.square_timeout())

  dates = List.filled_by(@count(:dates), n => "\"{Date.from_day_number(20_000 + n)}\"")
  sun = @fill(
    `"start":"$start","step":$step,"positions":`
      + list_of(@count(:positions), "[$azimuth,$altitude]")
  )
  for date in dates {
    _ = conversation.receive(messages.decode(`{"type":"sun","date":` + "{date},{sun}}"))
  }

  spots = list_of(@count(:conditions), `{"x":$x,"y":$y,"height":$height,"want":"lit"}`)
  ask = `{"type":"ask","from":"$from","to":"$to",`
    + `"azimuth":[$left,$right],"altitude":[$lower,$upper],"id":"`
    + "q".repeat(@count(:id_bytes))
    + `","dates":[`
    + dates.join(",")
    + `],"conditions":`
    + "{spots}}"
  if conversation.receive(messages.decode(@fill(ask))) is not none { return false }

  posts = list_of(@count(:side) + 1, list_of(@count(:side) + 1, @fill("$elevation")))
  var days = 0
  while conversation.has_work() {
    for reply in conversation.work(Clock.monotonic()) {
      if reply is :day(_) { days += 1 }
      if reply is :need(key) {
        place = "\"column\":{key.column},\"row\":{key.row}"
        _ = conversation.receive(
          messages.decode(`{"type":"square",` + "{place},\"elevations\":{posts}}")
        )
      }
    }
  }

  days == dates.size and not conversation.has_questions()
}

test "both ends of every range are accepted" {
  field = each(Field.all)
  value = each(field.low, field.high)
  script = Script {}.having(field, value)

  // A question needs a sampled minute in its hours. An empty table has none, but isn't an error.
  if field is :from {
    expect script.having(:start, value).is_answered()
  } else {
    expect script.is_answered() == (script.count(:positions) > 0)
  }
}

test "a value just outside any range is an error, or is refused" {
  field = each(Field.all)
  value = each(field.too_low, field.too_high)
  if value.is_empty() { return }  // No list has fewer than 0 items.

  script = Script {}.having(field, value)
  if field is :x | :y {
    expect not script.is_answered()
  } else {
    expect script.is_answered() fails Violation { .. }
  }
}

test "the low ends of all ranges are accepted together" {
  script = Script { values: Field.all.map(field => "{field.low}") }
  expect script.having(:dates, "1").having(:positions, "1").is_answered()
}

test "the high ends of all ranges are accepted together, at the far corner of the map" {
  script = Script { values: Field.all.map(field => "{field.high}") }
  far = script.having(:x, "2559999999.999999").having(:y, "2559999999.999999")
  expect far.having(:positions, "1").is_answered()
}
