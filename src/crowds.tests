// Counts requests when spots or questions, between them, need more squares than a connection holds.
import random
import ./grid { Key }
import ./memory { Capacity }
import ./messages {
  AskRequest, ClockTime, ClockWindow, ConditionRequest, DayReply, MapRequest, QuestionName,
  SpotRequest,
}
import ./model { noise }
import ./planner { Ground, Planner, question }
import ./quota { SpotCount, Wish }

type Land = flat | sloping | rough(seed: u64) | spiked | troughs

Land is Ground {
  fn post(self, east: Int, north: Int) -> F64? {
    match self {
      :flat => 0.0
      :sloping => F64(north) / 100.0
      :rough(seed) => 10.0 * noise(seed, east, north)
      :troughs => if east == 600 or north % 256 == 0 { 1000.0 } else { 0.0 }
      :spiked => if east % 2 == 1 and north % 2 == 1 { 10.0 } else { 0.0 }
    }
  }
}

fn is_met_throughout(found: DayReply, minutes: Int) -> Bool {
  window = ClockWindow {
    first: ClockTime { minute: 360 },
    last: ClockTime { minute: 359 + minutes },
  }

  found.windows == [window] and found.unknown.is_empty()
}

// Returns spots row by row, on a map that has 16 columns of squares, each 256 m wide.
fn one_in_each_square(count: Size) -> List<SpotRequest> {
  List.filled_by(count, n => SpotRequest { x: F64(n % 16 * 256 + 128), y: F64(n / 16 * 256 + 128) })
}

test "a group with a spot in each of 128 squares doesn't have them requested every minute" {
  layout = MapRequest { spacing: 1.0, side: 256, columns: 16, rows: 8, highest: 30.0 }
  var planner = Planner(layout, each(Land.flat, Land.sloping))
  planner.send_sun(List.filled_by(60, m => (90.0 + F64(m) / 4.0, 45.0)))
  spots = one_in_each_square(128)
  planner.ask(question("q", [ConditionRequest { want: :lit, spots, least: 128 }]))
  planner.finish(max_requests: 512)
  expect planner.days() is [found] and is_met_throughout(found, 60)
}

test "a spot that's unknown in the first batch still counts in the last" {
  (least, want, day) = each<(SpotCount, Wish, (Str, Str))>(
    (71, :lit, ("06:00-06:59", "")),
    (72, :lit, ("", "06:00-06:59")),
    (72, :dark, ("", "")),
  )
  layout = MapRequest { spacing: 1.0, side: 256, columns: 16, rows: 9, highest: 30.0 }
  corner = Key { column: 0, row: 0 }
  var planner = Planner { ..Planner(layout, Land.flat), missing: [corner] }
  planner.send_sun(List.filled_by(60, m => (90.0 + F64(m) / 4.0, 45.0)))
  spots = one_in_each_square(144)
  outcome = planner.outcome_of(question("q", [
    ConditionRequest { want: :lit, spots: copy spots[..72], least },
    ConditionRequest { want: :lit, spots: copy spots[72..143], least: 71 },
    ConditionRequest { x: spots[143].x, y: spots[143].y, want },
  ]))

  expect outcome.windows == day.0 and outcome.unknown == day.1
  expect outcome.requests.size <= 576 and planner.times_requested(corner) == 1
}

// Each square is 20 m wide.
const hills = MapRequest { spacing: 10.0, side: 2, columns: 40, rows: 40, highest: 10.0 }

// Returns spots in no order, in a block that's this many squares wide.
fn scattered(edit rng: random.Rng, count: Size, width: Int) -> List<SpotRequest> {
  List.filled_by(count, _ => SpotRequest {
    x: 20.0 + 20.0 * F64(width) * rng.float(),
    y: 20.0 + 20.0 * F64(width) * rng.float(),
  })
}

// The sun goes from east to west, and is high enough that a spot's lines need four squares at most.
fn high_sun(minutes: Size) -> List<(F64, F64)> {
  List.filled_by(minutes, m => (90.0 + 180.0 * F64(m) / F64(minutes), 43.0))
}

test "however spots are spread and grouped, a day takes a few requests for each" (seed: u64) {
  var rng = random.new(seed)
  count = 17 + rng.below(48)
  group_size = [1, 7, count][rng.below(3)]
  conditions = scattered(edit rng, count, 4 + rng.below(12)).chunks(group_size).map(spots => {
    ConditionRequest { want: :lit, spots: copy spots, least: spots.size - spots.size / 7 }
  })

  days = [16, 1600].map(capacity => {
    var planner = Planner(hills, Land.rough(seed), Capacity(capacity))
    planner.send_sun(high_sun(240))
    planner.ask(question("q", conditions))
    planner.finish(max_requests: 10 * count)
    planner.days()
  })

  expect days[0] == days[1]
}

test "spots that are close together share each request, however many squares their day needs" {
  // A line needs about seven squares. The sun goes round once, or jumps a quarter turn each
  // minute.
  turn = each(3, 90)
  requests = [1, 64].map(count => {
    var planner = Planner(hills, Land.spiked, 16)
    planner.send_sun(List.filled_by(120, m => (F64(m * turn % 360), 0.5)))
    spots = List.filled(Size(count), SpotRequest { x: 401.0, y: 401.0, height: 9.0 })
    planner.ask(question("q", [ConditionRequest { want: :lit, spots, least: spots.size }]))
    planner.finish()
    planner.requests
  })

  expect Set.of(requests[0]).size > 16 and requests[1].size <= 2 * requests[0].size
}

// Each row of three squares is a trough, with a wall across its east end.
fn among_troughs(pace: Duration) -> Planner<Land> {
  layout = MapRequest {
    spacing: 10.0,
    side: 256,
    columns: 3,
    rows: 64,
    highest: 1000.0,
    wait: 3600,
  }

  var planner = Planner { ..Planner(layout, Land.troughs), pace }
  planner.send_sun(List.filled_by(60, m => (90.0, 5.0 + F64(m) / 20.0)))
  planner
}

fn about_trough(row: Int) -> AskRequest {
  question("{row}", [ConditionRequest { x: 100.0, y: F64(1280 + 2560 * row), want: :dark }])
}

test "64 questions that each need three squares don't have them requested every minute" {
  var planner = among_troughs(2ms)
  is_in_turn = each(true, false)
  for row in 0..64 {
    planner.ask(about_trough(row))
    if is_in_turn { planner.finish(max_requests: 192) }
  }

  planner.finish(max_requests: 768)
  expect planner.days().size == 64 and planner.days().all(found => is_met_throughout(found, 60))
}

test "a crowd finishes when one of it is left waiting for a square, and is canceled" {
  var planner = Planner { ..among_troughs(0s), ignored: :nth(330) }
  for row in 0..64 { planner.ask(about_trough(row)) }
  while planner.conversation.has_questions() and planner.requests.size < 330 { planner.step() }
  stuck = planner.requests[329].row
  planner.send(:cancel(QuestionName { id: "{stuck}" }))
  planner.finish(max_requests: 768)

  expect planner.days().all(found => is_met_throughout(found, 60))
  for row in 0..64 {
    name = QuestionName { id: "{row}" }
    expect planner.days_for(name.id) == if row == stuck { 0 } else { 1 }
    expect planner.replies.has(if row == stuck { :canceled(name) } else { :done(name) })
  }
}

// A low sun moves through the east, and a line among the spikes needs up to seven squares.
fn among_spikes(dates: Int, pace: Duration) -> Planner<Land> {
  var planner = Planner { ..Planner(MapRequest { ..hills, wait: 3600 }, Land.spiked, 16), pace }
  planner.send_sun(List.filled_by(60, m => (88.0 + F64(m) / 15.0, 0.5)), dates)
  planner
}

fn about(spot: SpotRequest, id: Str, dates: Size) -> AskRequest {
  question(id, [ConditionRequest { x: spot.x, y: spot.y, height: 9.0, want: :lit }], dates)
}

// These are between the rows of spikes.
fn in_lanes(edit rng: random.Rng, count: Size) -> List<SpotRequest> {
  List.filled_by(count, _ => SpotRequest {
    x: 500.0 * rng.float(),
    y: F64(20 + 20 * rng.below(38)),
  })
}

test "questions asked together get the days that they get in turn, for about as many requests" (
  seed: u64,
) {
  set_time_limit(120s)
  var rng = random.new(seed)
  spots = in_lanes(edit rng, 2 + rng.below(63))
  asks = List.filled_by(spots.size, n => about(spots[n], "{n}", 1 + rng.below(8)))
  var in_turn = among_spikes(8, 0s)
  var together = among_spikes(8, [0s, 2ms, 30ms, 200ms][rng.below(4)])
  for request in asks {
    in_turn.ask(request)
    in_turn.finish()
    together.ask(request)
    for _ in 0..rng.below(3) { together.step() }
  }

  together.finish(max_requests: 4 * in_turn.requests.size)
  days = together.days()
  expect days.size == in_turn.days().size
  expect in_turn.days().all(found => days.has(found))
}

fn in_row(row: Int) -> SpotRequest { SpotRequest { x: 1.0, y: F64(20 * row + 19) } }

test "a short question isn't held up by a crowd of long ones, whenever it's asked" {
  var planner = among_spikes(1100, 0s)
  for row in 0..30 { planner.ask(about(in_row(row), "{row}", 1100)) }

  // It needs half of the memory, so it loses a square too. It's then behind the questions that have
  // yet to have their first spell, or else just the leader.
  (delay, patience) = each((0s, 2s), (100ms, 2s), (3s, 150ms))
  planner.go_on_for(delay)
  planner.ask(about(in_row(each(0, 35)), "short", 3))
  planner.go_on_for(patience)
  expect planner.days_for("short") == 3
}

test "each of a crowd of long questions goes on, even if half of them are left waiting" {
  var planner = among_spikes(1100, 0s)
  for row in 0..30 { planner.ask(about(in_row(row), "{row}", 1100)) }
  planner.go_on_for(each(5ms, 300ms))
  planner.ignored = :rows_before(each(0, 15))
  planner.go_on_for(2s)
  for row in 15..30 { expect 0 < planner.days_for("{row}") < 1100 }
}

test "a question that crosses new ground is as quick beside long ones, which it makes lose squares" {
  times = [0, 4].map(others => {
    var planner = Planner(MapRequest { ..hills, columns: 1000, highest: 9000.0 }, Land.flat, 16)
    planner.send_sun(List.filled(3, (90.0, 0.0)), 1100)
    for n in 0..others {
      planner.ask(AskRequest { ..about(in_row(n), "{n}", 1100), reach: 0 })
    }

    began_at = planner.now
    planner.ask(about(in_row(9), "far", 1))
    while planner.days_for("far") == 0 { planner.step() }
    planner.now - began_at
  })

  expect times[0] == times[1]
}
