import ./grid { centimeter }
import ./messages { QuestionName }

// Rolling hills, on four squares by four that are each 20 m wide.
const layout = Grid { spacing: 1000 * centimeter, side: 2, columns: 4, rows: 4, highest: 1000 }

fn Session.hear(edit self, line: Str) -> List<Reply> {
  if @receive(messages.decode(line)) is some(reply) { [reply] } else { [] }
}

// The sun circles the sky once on each of two days, with a sample every `step` minutes.
fn start(step: Int, capacity: Capacity = 16) -> Session {
  var conversation = Session.new(layout, capacity, 60s)
  for number in 1..=2 {
    positions = List.filled_by(Size(1440 / step), i => "[{i * step / 4},{10 * number}]").join(",")
    _ = conversation.hear(
      `{"type":"sun","start":"00:00","date":"2027-06-0`
        + "{number}"
        + `","step":`
        + "{step}"
        + `,"positions":[`
        + positions
        + "]}"
    )
  }

  conversation
}

fn ask_line(id: Str, x: Int, until: Str = "23:59") -> Text {
  `{"type":"ask","id":"`
    + id
    + `","to":"`
    + until
    + `","dates":["2027-06-01","2027-06-02"],`
    + `"conditions":[{"x":`
    + "{x}"
    + `,"y":35,"want":"lit"}]}`
}

fn answer_line(key: Key) -> Text {
  position = `"column":` + "{key.column}" + `,"row":` + "{key.row}"
  if key == Key { column: 2, row: 2 } { return `{"type":"missing",` + position + "}" }
  rows =
    List.filled_by(3, y => List.filled_by(3, x => (key.column * 2 + x) * (key.row * 2 + y) % 7))
  `{"type":"square",` + position + `,"elevations":` + "{rows}}"
}

// Works until every question is done, and answers each request at once.
fn Session.finish(edit self) -> List<Reply> {
  var results = List<Reply>()
  while @has_work() {
    for reply in @work(Clock.monotonic()) {
      if reply is :need(key) { _ = @hear(answer_line(key)) } else { results.push(reply) }
    }
  }

  results
}

test "a short question ends before the first day of a long one that began earlier" {
  var conversation = start(1)
  _ = conversation.hear(ask_line("long", 35))
  _ = conversation.hear(ask_line("short", 35, until: "00:09"))
  expect conversation.finish()[2] == :done(QuestionName { id: "short" })
}

test "a long question takes turns even when it has every square that it needs" {
  var conversation = start(1)
  _ = conversation.hear(ask_line("long", 35))
  _ = conversation.finish()

  _ = conversation.hear(ask_line("long", 35))
  _ = conversation.hear(ask_line("short", 35, until: "00:09"))
  expect conversation.finish()[2] == :done(QuestionName { id: "short" })
}

test "a question takes turns even when its groups are met without following a line" {
  var conversation = start(1)
  any_count = `{"spots":[{"x":35,"y":35}],"want":"lit","least":0}`
  long = ask_line("long", 35)
    .replace(`{"x":35,"y":35,"want":"lit"}`, List.filled(64, any_count).join(","))
  _ = conversation.hear(long)
  _ = conversation.hear(ask_line("short", 35, until: "00:09"))
  expect conversation.finish()[2] == :done(QuestionName { id: "short" })
}

type Name = west | middle | east
type Action = ask(Name) | cancel(Name) | answer(u8) | work
type Actions = List<Action> where it.size <= 60

fn ask_about(name: Name) -> Text { ask_line(name.name, 25 + 12 * Int(name)) }

// Carries out actions in any order, and checks each reply against what has happened so far.
type Driver {
  owed: List<Key> = [],
  // For each running question, the replies that it gets when it runs alone and has yet to get here.
  expected: Map<Text, List<Reply>> = Map(),
  now: MonotonicTime,
  // for the owed squares that it hasn't been told are late
  deadlines: Map<Key, MonotonicTime> = Map(),
  excused: Set<Text> = Set(),  // the questions that have run while it knew that a square was late
}

fn Driver.note(edit self, replies: [Reply]) {
  for reply in replies {
    match reply {
      :need(key) => {
        expect not @owed.has(key)
        @owed.push(key)
        @deadlines[key] = @now + 60s
      }
      :late(key) => {
        expect @deadlines.swap_remove(key) is some(deadline) and deadline <= @now
        @excused.extend(@expected.keys())
      }
      :day(found) => {
        alone = @expected[found.id].remove(0)
        expect alone == reply or (@excused.has(found.id) and not found.unknown.is_empty())
      }
      :done(name) => expect @expected.swap_remove(name.id) == [reply]
      :canceled(name) => expect @expected.swap_remove(name.id) is not none
      :ready | :refused(_) | :error(_) => panic("nothing here is refused")
    }
  }
}

fn Driver.act(edit self, edit conversation: Session, action: Action) {
  match action {
    :ask(name) => if not @expected.has(name.name) {
      var alone = start(120)
      _ = alone.hear(ask_about(name))
      @expected[name.name] = alone.finish()
      @excused.swap_remove(name.name)
      if @owed.size > @deadlines.size { @excused.add(name.name) }
      @note(conversation.hear(ask_about(name)))
    }
    :cancel(name) => @note(conversation.hear(`{"type":"cancel","id":"` + name.name + `"}`))
    :answer(choice) => if not @owed.is_empty() {
      key = @owed.remove(Int(choice) % @owed.size)
      @deadlines.swap_remove(key)
      @note(conversation.hear(answer_line(key)))
    }
    :work => {
      @note(conversation.work(@now))
      expect @deadlines.all((_, deadline) => deadline > @now)
    }
  }
}

// Asks each question that isn't running, and answers every request promptly until they're all done.
fn Driver.finish(edit self, edit conversation: Session) {
  for name in Name.all { @act(edit conversation, :ask(name)) }
  while conversation.has_work() or not @owed.is_empty() {
    @act(edit conversation, :work)
    @act(edit conversation, :answer(0))
  }

  expect @expected.is_empty()
}

test "in any order of events, requests are shared and each question gets its own answer" (
  actions: Actions,
  is_cramped: Bool,
) {
  var conversation = start(120, if is_cramped { 1 } else { 16 })
  var driver = Driver { now: Clock.monotonic() }
  for action in actions { driver.act(edit conversation, action) }
  driver.finish(edit conversation)
}

test "however slow a planner is, a day only loses minutes after it's told of a late square" (
  actions: Actions,
  is_cramped: Bool,
) {
  var conversation = start(120, if is_cramped { 1 } else { 16 })
  var driver = Driver { now: Clock.monotonic() }
  for action in actions {
    driver.act(edit conversation, action)
    driver.now += 15s
  }

  driver.finish(edit conversation)
}

test "a planner can't leave requests unanswered without limit" {
  var conversation = start(720)
  conversation.terrain = Terrain.new(Grid { ..layout, columns: 10_000 }, 16)
  for column in 0..=max_owed {
    _ = conversation.hear(ask_line("q", 20 * column))
    expect conversation.work(Clock.monotonic()) == [:need(Key { column, row: 1 })]
    _ = conversation.hear(`{"type":"cancel","id":"q"}`)
  }

  expect conversation.work(Clock.monotonic()) fails Violation { .. }
}
