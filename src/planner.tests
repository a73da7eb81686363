// The planner that tests share. It talks to a Session with no network, and answers each request for
// a square from the test's own ground. Three files answer for themselves: answers.tests and
// session.tests do so in any order, and ranges.tests has to write its elevations as JSON.
import time { Date }
import ./grid { Key, Side }
import ./memory { Capacity, capacity_for }
import ./messages {
  AskRequest, ClockTime, ClockWindow, ConditionRequest, DayReply, MapRequest, Reply, Request,
  SquareRequest, SunRequest,
}
import ./session { Session }
import ./sun { Step }

pub trait Ground {
  // Returns meters, or none for a void. Posts are numbered across the whole map.
  post(self, east: Int, north: Int) -> F64?
}

pub fn square_of(ground: any Ground, side: Side, key: Key) -> SquareRequest {
  SquareRequest {
    column: key.column,
    row: key.row,
    elevations: List.filled_by(side + 1, y => List.filled_by(side + 1, x => {
      ground.post(key.column * side + x, key.row * side + y)
    })),
  }
}

// The requests that a planner never answers.
pub type Ignored = nothing | square(Key) | repeats_of(Key) | rows_before(Int) | nth(Int)

pub data Planner<G: Ground> {
  conversation: Session,
  layout: MapRequest,
  ground: G,
  now: MonotonicTime,
  missing: List<Key> = [],
  ignored: Ignored = :nothing,
  pace: Duration = 0s,                          // how long it takes to send a square
  owed: Deque<(Key, MonotonicTime)> = Deque(),  // with the time when each will have been sent
  replies: List<Reply> = [],                    // all that the server has sent
  requests: List<Key> = [],                     // the square of each `need` among those
}

// The connection holds as many squares as a real one, unless it's given a capacity.
pub fn Planner.new<G: Ground>(
  layout: MapRequest,
  take ground: G,
  capacity: Capacity? = none,
) -> Planner<G> {
  room = capacity else capacity_for(layout.grid())
  conversation = Session.new(layout.grid(), room, layout.square_timeout())
  Planner { conversation, layout, ground, now: Clock.monotonic() }
}

// Date 0 is 2027-06-22.
fn date_number(n: Int) -> Date { Date.from_day_number(20_991 + n) }

// On each of the first few dates, the sun has one of these positions every `step` minutes from
// 06:00.
pub fn Planner.send_sun(edit self, positions: [(F64, F64)], dates: Size = 1, step: Step = 1) {
  for n in 0..dates {
    @send(:sun(SunRequest {
      date: date_number(n),
      start: ClockTime { minute: 6 * 60 },
      step,
      positions: positions.map(((azimuth, altitude)) => (azimuth, altitude)),
    }))
  }
}

// It's about the first few dates.
pub fn question(id: Str, conditions: [ConditionRequest], dates: Size = 1) -> AskRequest {
  AskRequest { id, conditions: copy conditions, dates: List.filled_by(dates, n => date_number(n)) }
}

pub fn Planner.send(edit self, request: Request) {
  if @conversation.receive(request) is some(reply) { @replies.push(reply) }
}

pub fn Planner.ask(edit self, request: AskRequest) {
  expect @conversation.receive(:ask(request)) is none
}

pub fn Planner.answer(edit self, key: Key) {
  @send(
    if @missing.has(key) { :missing(key) } else { :square(square_of(@ground, @layout.side, key)) }
  )
}

pub fn Planner.times_requested(self, key: Key) -> Int { @requests.count(each => each == key) }

pub fn Planner.days(self) -> List<DayReply> {
  @replies.filter_map(reply => if reply is :day(found) { some(found) } else { none })
}

pub fn Planner.days_for(self, id: Str) -> Int {
  @replies.count(reply => reply is :day(found) and found.id == id)
}

// The latest request is for this square.
fn Planner.ignores(self, key: Key) -> Bool {
  match @ignored {
    :nothing => false
    :square(ignored) => key == ignored
    :repeats_of(ignored) => key == ignored and @times_requested(key) > 1
    :rows_before(row) => key.row < row
    :nth(number) => @requests.size == number
  }
}

// Gives the server a round of turns, which takes a millisecond, and sends the answers that are due.
pub fn Planner.step(edit self) {
  for reply in @conversation.work(@now) {
    @replies.push(reply)
    :need(key) = reply else continue
    @requests.push(key)
    if @ignores(key) { continue }
    free_at = @owed.last().map(each => each.1) else @now
    @owed.push_back((key, free_at + @pace))
  }

  @now += 1ms
  while @owed.first() is some((key, sent_at)) and sent_at <= @now {
    @answer(key)
    _ = @owed.pop_front()
  }
}

pub fn Planner.go_on_for(edit self, length: Duration) {
  end = @now + length
  while @now < end { @step() }
}

// Goes on until every question is done.
pub fn Planner.finish(edit self, max_requests: Int = Int.max_value()) {
  while @conversation.has_questions() {
    @step()
    expect @requests.size <= max_requests
  }
}

// Goes on until each question is done or waiting. Returns the replies' lines.
pub fn Planner.settle(edit self) -> List<Text> {
  earlier = @replies.size
  while @conversation.has_work() { @step() }
  @replies[earlier..].map(reply => "{messages.encode(reply).trim()}")
}

// All that came of a question about one date. Its minutes are written as "06:00-06:10 06:30-06:30".
pub data Outcome {
  windows: Text = "",
  unknown: Text = "",
  requests: List<Key> = [],
  late: List<Key> = [],
  refusal: Text = "",
}

pub fn Outcome.day(self) -> (Text, Text) { (@windows, @unknown) }

fn listed(spans: [ClockWindow]) -> Text { spans.map(span => "{span.first}-{span.last}").join(" ") }

fn Outcome.of(replies: [Reply]) -> Outcome {
  var outcome = Outcome {}
  for reply in replies {
    match reply {
      :need(key) => outcome.requests.push(key)
      :late(key) => outcome.late.push(key)
      :day(found) => {
        outcome.windows = listed(found.windows)
        outcome.unknown = listed(found.unknown)
      }
      :refused(refused) => outcome.refusal = refused.reason
      :done(_) => {}
      :ready | :canceled(_) | :error(_) => panic("that's no reply to a question")
    }
  }

  outcome
}

// Asks one question, and goes on until it has ended. It may only wait for a request that's ignored.
pub fn Planner.outcome_of(edit self, request: AskRequest) -> Outcome {
  earlier = @replies.size
  @send(:ask(request))
  while @conversation.has_questions() {
    if not @conversation.has_work() {
      expect @ignored is not :nothing
      @now += @layout.square_timeout()
    }

    @step()
  }

  Outcome.of(@replies[earlier..])
}
