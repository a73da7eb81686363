// Counts requests when spots or questions, between them, need more squares than a connection holds.
import time { Date }
import ./grid { Key }
import ./messages {
  AskRequest, ClockTime, ClockWindow, ConditionRequest, DayReply, MapRequest, Request, SpotRequest,
  SquareRequest, SunRequest,
}
import ./session { Session }
import ./terrain { Capacity, capacity_for }

type Ground = flat | sloping

// Posts are numbered across the whole map.
fn Ground.post(self, _east: Int, north: Int) -> F64 {
  match self {
    :flat => 0.0
    :sloping => F64(north) / 100.0
  }
}

fn date_number(n: Int) -> Date { Date.from_day_number(20_991 + n) }

type Planner {
  conversation: Session,
  layout: MapRequest,
  ground: Ground,
  now: MonotonicTime,
  requests: List<Key> = [],
  days: List<DayReply> = [],
}

fn Planner.new(layout: MapRequest, ground: Ground, capacity: Capacity? = none) -> Planner {
  room = capacity else capacity_for(layout.grid())
  conversation = Session.new(layout.grid(), room, layout.square_timeout())
  Planner { conversation, layout, ground, now: Clock.monotonic() }
}

// On each of the first few dates, the sun has one of these positions each minute from 06:00.
fn Planner.send_sun(edit self, positions: [(F64, F64)], dates: Int = 1) {
  for n in 0..dates {
    _ = @conversation.receive(:sun(SunRequest {
      date: date_number(n),
      start: ClockTime { minute: 6 * 60 },
      positions: positions.map(((azimuth, altitude)) => (azimuth, altitude)),
    }))
  }
}

fn Planner.square(self, key: Key) -> Request {
  side = @layout.side
  :square(SquareRequest {
    column: key.column,
    row: key.row,
    elevations: List.filled_by(side + 1, y => List.filled_by(side + 1, x => {
      some(@ground.post(key.column * side + x, key.row * side + y))
    })),
  })
}

fn question(id: Str, conditions: [ConditionRequest], dates: Size = 1) -> AskRequest {
  AskRequest { id, conditions: copy conditions, dates: List.filled_by(dates, n => date_number(n)) }
}

fn Planner.ask(edit self, request: AskRequest) {
  expect @conversation.receive(:ask(request)) is none
}

fn Planner.step(edit self) {
  for reply in @conversation.work(@now) {
    if reply is :need(key) {
      @requests.push(key)
      _ = @conversation.receive(@square(key))
    } else if reply is :day(found) {
      @days.push(found)
    }
  }
}

// Goes on until every question is done.
fn Planner.finish(edit self, max_requests: Int = Int.max_value()) {
  while @conversation.has_questions() {
    @step()
    expect @requests.size <= max_requests
  }
}

fn is_met_throughout(found: DayReply, minutes: Int) -> Bool {
  window = ClockWindow {
    first: ClockTime { minute: 360 },
    last: ClockTime { minute: 359 + minutes },
  }

  found.windows == [window] and found.unknown.is_empty()
}

test "a group with a spot in each of 128 squares doesn't have them requested every minute" {
  layout = MapRequest { spacing: 1.0, side: 256, columns: 16, rows: 8, highest: 30.0 }
  var planner = Planner(layout, each(Ground.flat, Ground.sloping))
  planner.send_sun(List.filled_by(60, m => (90.0 + F64(m) / 4.0, 45.0)))
  spots =
    List.filled_by(128, n => SpotRequest { x: F64(n % 16 * 256 + 128), y: F64(n / 16 * 256 + 128) })
  planner.ask(question("q", [ConditionRequest { want: :lit, spots, least: 128 }]))
  planner.finish(max_requests: 512)
  expect planner.days is [found] and is_met_throughout(found, 60)
}
