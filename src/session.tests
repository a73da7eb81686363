// Rolling hills, on four squares by four that are each 20 m wide.
const layout = Grid { spacing: 1000, side: 2, columns: 4, rows: 4, highest: 1000 }

fn Session.hear(edit self, line: Str) -> List<Reply> {
  if @receive(messages.decode(line)) is some(reply) { [reply] } else { [] }
}

// The sun circles the sky once on each of two days, with a sample every `step` minutes.
fn start(step: Int) -> Session {
  var conversation = Session.new(layout)
  for number in 1..=2 {
    positions = List.filled_by(Size(1440 / step), i => "[{i * step / 4},{10 * number}]").join(",")
    _ = conversation.hear(
      `{"type":"sun","start":"00:00","date":"2027-06-0`
        + "{number}"
        + `","step":`
        + "{step}"
        + `,"positions":[`
        + positions
        + "]}"
    )
  }

  conversation
}

fn ask_line(id: Str, x: Int, until: Str = "23:59") -> Text {
  `{"type":"ask","id":"`
    + id
    + `","to":"`
    + until
    + `","dates":["2027-06-01","2027-06-02"],`
    + `"conditions":[{"x":`
    + "{x}"
    + `,"y":35,"want":"lit"}]}`
}

fn answer_line(key: Key) -> Text {
  position = `"column":` + "{key.column}" + `,"row":` + "{key.row}"
  if key == Key { column: 2, row: 2 } { return `{"type":"missing",` + position + "}" }
  rows =
    List.filled_by(3, y => List.filled_by(3, x => (key.column * 2 + x) * (key.row * 2 + y) % 7))
  `{"type":"square",` + position + `,"elevations":` + "{rows}}"
}

// Works until every question is done, and answers each request at once.
fn Session.finish(edit self) -> List<Reply> {
  var results = List<Reply>()
  while @has_work() {
    for reply in @work() {
      if reply is :need(key) { _ = @hear(answer_line(key)) } else { results.push(reply) }
    }
  }

  results
}

test "a short question ends before the first day of a long one that began earlier" {
  var conversation = start(1)
  _ = conversation.hear(ask_line("long", 35))
  _ = conversation.hear(ask_line("short", 35, until: "00:09"))
  expect conversation.finish()[2] == :done(QuestionName { id: "short" })
}
