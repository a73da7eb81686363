// Sets whole questions beside the plain model in model.tests, while squares come in any order, are
// cut down to outlines, or never come.
import random
import time { Date }
import ./grid { Key, Reach }
import ./messages {
  AskRequest, ClockTime, ClockWindow, ConditionRequest, DayReply, MapRequest, Reply, Request,
  SpotRequest, SunRequest,
}
import ./model { Landscape, Light, Mountain, between, earth_radius, keep_lowest }
import ./planner { square_of }
import ./quota { SpotCount }
import ./session { Session }

// All that a planner has to say on one connection.
data Outing { land: Landscape, tables: List<SunRequest>, asks: List<AskRequest> }

// The model has its own, so that it shares nothing with the server's.
type Verdict = met | unmet | unknown

// The verdicts that the model allows for a sampled minute. There's nearly always just one.
data Sampled { minute: Int, verdicts: List<Verdict> }

data ExpectedDay { date: Date, samples: List<Sampled> }

// What the model says of a question: the days that are still to come, and the squares it may need.
data Expected { days: List<ExpectedDay> = [], squares: Map<Key, F64> = Map() }

// Walks clockwise a degree at a time, since the ranges here have whole degrees for their ends.
fn wants_sun_at(ask: AskRequest, sun: (F64, F64)) -> Bool {
  (azimuth, altitude) = ((sun.0 * 1e6).round() / 1e6, (sun.1 * 1e6).round() / 1e6)
  if ask.altitude is some((low, high)) and not (low <= altitude <= high) { return false }
  (left, right) = ask.azimuth else return true
  if (left, right) == (0.0, 360.0) { return true }

  var facing: F64 = left
  while facing != right {
    if facing == 360.0 {
      facing = 0.0
    } else {
      if facing <= azimuth <= facing + 1.0 { return true }
      facing += 1.0
    }
  }

  azimuth % 360.0 == facing % 360.0
}

fn spots_of(condition: ConditionRequest) -> List<SpotRequest> {
  if condition.spots is some(group) { return group }
  (some(x), some(y), some(height)) =
    (condition.x, condition.y, condition.height) else panic("it's one spot")
  [SpotRequest { x, y, height }]
}

// `lights` has the light at the first few spots. This tries each of the others, and each unknown
// one, both lit and dark.
fn verdict_given(condition: ConditionRequest, lights: [Light]) -> Verdict {
  size = spots_of(condition).size
  var counts: List<Int> = [0]
  for i in 0..size {
    light = lights.get(i) else :unknown
    raised = counts.map(count => count + 1)
    if light is :unknown {
      counts += raised
    } else if light.name == condition.want.name {
      counts = raised
    }
  }

  (least, most) = (condition.least else 1, condition.most else size)
  in_range = counts.count(count => least <= count <= most)
  if in_range == counts.size { :met } else if in_range == 0 { :unmet } else { :unknown }
}

// It only looks from a spot while the condition may still be unsettled.
fn Outing.verdicts_of(
  self,
  condition: ConditionRequest,
  reach: Reach?,
  sun: (F64, F64),
  edit squares: Map<Key, F64>,
) -> List<Verdict> {
  var readings: List<List<Light>> = [[]]  // There's more than one if rounding could change a light.
  for spot in spots_of(condition) {
    if readings.all(lights => verdict_given(condition, lights) is not :unknown) { break }
    land = if reach is some(limit) { @land.around(spot.x, spot.y, limit) } else { @land }
    sight = land.look(spot.x, spot.y, spot.height, sun.0, sun.1)
    for key, lowest in sight.squares { keep_lowest(edit squares, key, lowest) }
    readings = readings.flat_map(lights => sight.lights.map(light => lights + [light]))
  }

  readings.map(lights => verdict_given(condition, lights))
}

fn Outing.verdicts(
  self,
  ask: AskRequest,
  sun: (F64, F64),
  edit squares: Map<Key, F64>,
) -> List<Verdict> {
  if not wants_sun_at(ask, sun) { return [:unmet] }

  var verdicts = List<Verdict>(), may_be_met = true, may_be_unknown = false
  for condition in ask.conditions {
    possible = @verdicts_of(condition, ask.reach, sun, edit squares)
    if possible.all(verdict => verdict is :unmet) { return [:unmet] }
    if possible.has(:unmet) { verdicts.push_unique(:unmet) }
    may_be_met = may_be_met and possible.has(:met)
    may_be_unknown = may_be_unknown or possible.has(:unknown)
  }

  if may_be_met { verdicts.push(:met) }
  if may_be_unknown { verdicts.push(:unknown) }
  verdicts
}

fn Outing.expected(self, ask: AskRequest) -> Expected {
  var expected = Expected {}
  for sun in @tables.sorted_by(each => each.date) {
    if not ask.dates.has(sun.date) { continue }
    var samples = List<Sampled>()
    for i, (azimuth, altitude) in sun.positions {
      minute = sun.start.minute + i * sun.step
      if minute < ask.from.minute or minute > ask.to.minute { continue }
      verdicts = @verdicts(ask, (azimuth, altitude), edit expected.squares)
      samples.push(Sampled { minute, verdicts })
    }

    expected.days.push(ExpectedDay { date: sun.date, samples })
  }

  expected
}

fn covers(spans: [ClockWindow], minute: Int) -> Bool {
  spans.any(span => span.first.minute <= minute <= span.last.minute)
}

// Returns a window for each run of samples that have the wanted verdict.
fn runs(found: [(Int, Verdict)], wanted: Verdict) -> List<ClockWindow> {
  found.chunks_by(each => each.1).filter(run => run[0].1 == wanted).map(run => ClockWindow {
    first: ClockTime { minute: run[0].0 },
    last: ClockTime { minute: run[run.size - 1].0 },
  })
}

fn ExpectedDay.check(self, reply: DayReply) {
  expect reply.date == @date
  var found = List<(Int, Verdict)>()
  for sample in @samples {
    var verdict = Verdict.unmet
    if covers(reply.unknown, sample.minute) { verdict = :unknown }
    if covers(reply.windows, sample.minute) { verdict = :met }
    expect sample.verdicts.has(verdict)
    found.push((sample.minute, verdict))
  }

  expect reply.windows == runs(found, :met)
  expect reply.unknown == runs(found, :unknown)
}

fn answer(land: Landscape, key: Key) -> Request {
  if land.fate(key) is :missing { :missing(key) } else { :square(square_of(land, land.side, key)) }
}

// Checks each of the server's replies against what the model expects.
type Referee {
  running: Map<Text, Expected> = Map(),
  owed: List<Key> = [],     // the requests that it will answer
  ignored: List<Key> = [],  // and those that it won't
  requested: Set<Key> = Set(),
}

// Whether the server has a reason to ask again for a square that the planner has answered for.
fn Referee.may_be_asked_again(self, land: Landscape, key: Key) -> Bool {
  :square(sent) = answer(land, key) else return false
  elevations = sent.elevations.flat_map(row => row.filter_map(post => post))
  if elevations.is_empty() { return false }
  if (land.side + 1) * (land.side + 1) - elevations.size > 16 { return true }
  elevations.any(elevation => {
    @running.any((_, expected) => expected.squares.get(key) is some(lowest) and lowest < elevation)
  })
}

fn Referee.check(edit self, land: Landscape, reply: Reply) {
  match reply {
    :need(key) => {
      expect not @owed.has(key) and not @ignored.has(key)
      expect @running.any((_, expected) => expected.squares.has(key))
      expect @requested.add(key) or @may_be_asked_again(land, key)
      if land.fate(key) is :ignored { @ignored.push(key) } else { @owed.push(key) }
    }
    :late(key) => expect @ignored.has(key)
    :day(found) => @running[found.id].days.remove(0).check(found)
    :done(name) => expect @running.swap_remove(name.id) is some(left) and left.days.is_empty()
    :ready | :canceled(_) | :refused(_) | :error(_) => panic("nothing here is canceled or refused")
  }
}

// Returns all that the server sent.
fn Outing.play(self, edit rng: random.Rng) -> List<Reply> {
  layout = MapRequest {
    spacing: @land.spacing,
    side: @land.side,
    columns: @land.columns,
    rows: @land.rows,
    highest: @land.highest,
  }

  var conversation = Session.new(layout.grid(), [1, 2, 5, 1000][rng.below(4)], 60s)
  for sun in @tables { expect conversation.receive(:sun(sun)) is none }

  var referee = Referee {}, asked = 0, now = Clock.monotonic(), heard = List<Reply>()
  var idle = 0s  // how long a question has been queuing since the last reply
  while asked < @asks.size or not referee.running.is_empty() {
    if asked < @asks.size and rng.below(3) == 0 {
      expected = @expected(@asks[asked])
      reply = conversation.receive(:ask(@asks[asked]))
      if expected.days.is_empty() or expected.days.any(day => not day.samples.is_empty()) {
        expect reply is none
        referee.running[@asks[asked].id] = expected
      } else {
        expect reply is some(:refused(_))
      }

      asked += 1
    }

    while not referee.owed.is_empty() and rng.below(2) == 0 {
      key = referee.owed.remove(rng.below(referee.owed.size))
      expect conversation.receive(answer(@land, key)) is none
    }

    if referee.owed.is_empty() and not conversation.has_work() {
      // A square that never comes only holds up the questions that may need it. Any other that has
      // lost a square may be queuing behind those, but only for a second each.
      if referee.running.all((_, left) => referee.ignored.any(key => left.squares.has(key))) {
        now += 60s
      } else {
        expect referee.requested.size > conversation.terrain.memory.capacity
        now += 1s
        idle += 1s
        expect idle < 1s * @asks.size
      }
    }

    for reply in conversation.work(now) {
      referee.check(@land, reply)
      heard.push(reply)
      idle = 0s
    }
  }

  heard
}

// The last of these is in the next year, but in an earlier month.
fn date_number(n: Int) -> Date {
  (year, month, day) = [(2027, 6, 30), (2027, 7, 1), (2027, 12, 9), (2028, 2, 29)][n]
  Date.of(year, month, day) else panic("that's a date")
}

// Each date has its own start, step and number of samples, between 05:00 and 11:00.
fn random_tables(edit rng: random.Rng, sun: fn(edit random.Rng) -> (F64, F64)) -> List<SunRequest> {
  var tables = List.filled_by(4, n => SunRequest {
    date: date_number(n),
    start: ClockTime { minute: 300 + 10 * rng.below(6) },
    step: [1, 10, 30][rng.below(3)],
    positions: List.filled_by(rng.below(11), _ => sun(edit rng)),
  })

  rng.shuffle(edit tables)
  tables
}

// Its dates are in any order and may repeat, and its hours often begin or end on a sample.
fn random_ask(edit rng: random.Rng, id: Str, conditions: [ConditionRequest]) -> AskRequest {
  dates = List.filled_by(rng.below(6), _ => date_number(rng.below(4)))
  ask = AskRequest { id, conditions: copy conditions, dates }
  if rng.below(3) == 0 { return ask }
  from = 290 + 5 * rng.below(14)
  AskRequest {
    ..ask,
    from: ClockTime { minute: from },
    to: ClockTime { minute: from + 5 * rng.below(40) },
  }
}

// A few squares of rough ground, which is above sea level, below it, or both.
fn Outing.among_hills(edit rng: random.Rng) -> Outing {
  spacing = between(edit rng, 20.0, 200.0)
  roughness = spacing * between(edit rng, 0.3, 1.0)
  floor = [-1000.0, -430.0, -roughness / 2.0, 600.0][rng.below(4)]
  land = Landscape {
    seed: u64(rng.below(1 << 60)),
    spacing,
    side: 1 + rng.below(4),
    columns: 4 + rng.below(6),
    rows: 4 + rng.below(6),
    highest: floor + roughness * between(edit rng, 1.0, 1.5),
    floor,
    roughness,
    gap_rate: [0.0, 0.03, 0.1][rng.below(3)],
    void_rate: [0.0, 0.02][rng.below(2)],
  }

  tables = random_tables(edit rng, (edit each) => {
    (between(edit each, 0.0, 360.0), between(edit each, -5.0, 30.0))
  })

  asks = List.filled_by(3, n => {
    conditions = List.filled_by(1 + rng.below(4), _ => ConditionRequest {
      x: between(edit rng, 0.1, spacing * F64(land.side * land.columns) - 0.1),
      y: between(edit rng, 0.1, spacing * F64(land.side * land.rows) - 0.1),
      height: between(edit rng, 1.0, roughness / 4.0),
      want: if rng.below(3) == 0 { :dark } else { :lit },
    })

    random_ask(edit rng, "q{n}", conditions)
  })

  Outing { land, tables, asks }
}

test "among hills, each question gets the model's days, and only needs its squares" (seed: u64) {
  var rng = random.new(seed)
  _ = Outing.among_hills(edit rng).play(edit rng)
}

// Gives a square anything from no voids to a few dozen, and puts a sea in the east. Lines are below
// `highest` for long after they've cleared the hills.
fn Outing.with_voids(take self, edit rng: random.Rng) -> Outing {
  @land.side += 4
  @land.void_rate = [1.0, 4.0, 16.0][rng.below(3)] / F64((@land.side + 1) * (@land.side + 1))
  @land.coast = @land.side * 2 + rng.below(@land.side * @land.columns)
  @land.highest += 2.0 * @land.roughness
  self
}

test "among voids and by the sea, a question gets the model's days, and only needs its squares" (
  seed: u64,
) {
  var rng = random.new(seed)
  _ = Outing.among_hills(edit rng).with_voids(edit rng).play(edit rng)
}

// Narrows each question to a part of the sky.
fn Outing.in_patches(take self, edit rng: random.Rng) -> Outing {
  for edit ask in @asks {
    if rng.below(3) > 0 {
      ask.azimuth = (F64(10 * rng.below(37)), F64(10 * rng.below(37)))
    }

    if rng.below(3) > 0 {
      ask.altitude = (F64(rng.below(15) - 5), F64(10 + rng.below(25)))
    }
  }

  self
}

test "a question about a part of the sky gets the model's days, and only needs its squares" (
  seed: u64,
) {
  var rng = random.new(seed)
  _ = Outing.among_hills(edit rng).in_patches(edit rng).play(edit rng)
}

// Turns most conditions into groups of the outing's spots, which may repeat.
fn Outing.in_groups(take self, edit rng: random.Rng) -> Outing {
  known = @asks.flat_map(ask => ask.conditions.flat_map(spots_of))
  for edit ask in @asks {
    var conditions = copy ask.conditions
    for edit condition in conditions {
      if rng.below(4) == 0 { continue }
      spots = List.filled_by(1 + rng.below(5), _ => known[rng.below(known.size)])
      least = rng.below(spots.size + 1)
      most = if rng.below(2) == 0 {
        none
      } else {
        some(SpotCount(least + rng.below(spots.size - least + 1)))
      }

      condition = ConditionRequest { want: condition.want, spots, least, most }
    }

    ask.conditions = conditions
  }

  self
}

test "a question about groups gets the model's days, and only needs its squares" (
  seed: u64,
  has_patches: Bool,
) {
  var rng = random.new(seed)
  outing = Outing.among_hills(edit rng).in_groups(edit rng)
  _ = (if has_patches { outing.in_patches(edit rng) } else { outing }).play(edit rng)
}

// A peak stands over a wide plain, which may be below sea level, and the sun is below level. So a
// line falls for tens of kilometers, skims the plain or hits it, and rises again toward far hills.
// It may begin above `highest`, and may leave the map on the way.
fn Outing.on_a_peak(edit rng: random.Rng) -> Outing {
  spacing = between(edit rng, 700.0, 1000.0)
  side = 4 + rng.below(12)
  floor = [-1000.0, -430.0, -20.0, 600.0][rng.below(4)]
  height = between(edit rng, 500.0, 3000.0)
  horizon = (2.0 * earth_radius * height).sqrt()
  middle = horizon * between(edit rng, 1.5, 4.0)
  squares = (2.0 * middle / spacing / F64(side)).ceil().to_int() else panic("it's finite")
  land = Landscape {
    seed: u64(rng.below(1 << 60)),
    spacing,
    side,
    columns: squares,
    rows: squares,
    highest: floor + height + 40.0,
    floor,
    roughness: 40.0,
    gap_rate: [0.0, 0.0, 0.01][rng.below(3)],
    void_rate: [0.0, 0.001][rng.below(2)],
    mountain: Mountain {
      x: middle,
      y: middle,
      height,
      ring_radius: horizon * between(edit rng, 1.1, 2.0),
      ring_height: height * between(edit rng, 0.0, 1.0),
    },
  }

  dip = (horizon / earth_radius).to_degrees()
  tables = random_tables(edit rng, (edit each) => {
    (between(edit each, 0.0, 360.0), -dip * between(edit each, 0.3, 1.2))
  })

  conditions = List.filled_by(1 + rng.below(2), _ => ConditionRequest {
    x: middle + between(edit rng, -100.0, 100.0),
    y: middle + between(edit rng, -100.0, 100.0),
    height: between(edit rng, 50.0, 600.0),
    want: if rng.below(3) == 0 { :dark } else { :lit },
  })

  Outing { land, tables, asks: [random_ask(edit rng, "q", conditions)] }
}

test "from a peak, a sun below level gets the model's days, and only needs its squares" (
  seed: u64,
) {
  var rng = random.new(seed)
  _ = Outing.on_a_peak(edit rng).play(edit rng)
}

// Gives most questions a reach of their own, so that one's squares are often beyond another's.
fn Outing.in_reach(take self, edit rng: random.Rng) -> Outing {
  for edit ask in @asks {
    if rng.below(4) > 0 { ask.reach = Reach(rng.below(@land.columns / 2)) }
  }

  self
}

fn Outing.of_any_kind(edit rng: random.Rng) -> Outing {
  match rng.below(5) {
    0 => Outing.on_a_peak(edit rng)
    1 | 2 => Outing.among_hills(edit rng).in_groups(edit rng)
    else => Outing.among_hills(edit rng)
  }
}

test "a question with a reach gets the model's days, and only needs its squares" (seed: u64) {
  var rng = random.new(seed)
  _ = Outing.of_any_kind(edit rng).in_reach(edit rng).play(edit rng)
}

test "a reach that takes in the whole map changes no reply, and no request" (
  seed: u64,
  is_largest: Bool,
) {
  var rng = random.new(seed)
  unlimited = Outing.of_any_kind(edit rng)
  reach = if is_largest { 10_000 } else { max(unlimited.land.columns, unlimited.land.rows) - 1 }
  limited = Outing {
    ..unlimited,
    asks: unlimited.asks.map(ask => AskRequest { ..ask, reach: Reach(reach) }),
  }

  var first = random.new(seed), second = random.new(seed)
  expect limited.play(edit first) == unlimited.play(edit second)
}

// Fails if the model has grown so vague, or the outings so dull, that any answer would pass.
fn expect_variety(outings: [Outing]) {
  var samples = List<Sampled>()
  for outing in outings {
    for ask in outing.asks {
      for day in outing.expected(ask).days { samples.extend(day.samples) }
    }
  }

  expect samples.count(sample => sample.verdicts.size > 1) < samples.size / 20
  for verdict in Verdict.all {
    expect samples.count(sample => sample.verdicts == [verdict]) > samples.size / 10
  }
}

test "among hills, the model is sure of most minutes, and each verdict is common" {
  var rng = random.new(1)
  expect_variety(List.filled_by(60, _ => Outing.among_hills(edit rng)))
}

test "from a peak, the model is sure of most minutes, and each verdict is common" {
  var rng = random.new(1)
  expect_variety(List.filled_by(60, _ => Outing.on_a_peak(edit rng)))
}

test "for groups, the model is sure of most minutes, and each verdict is common" {
  var rng = random.new(1)
  expect_variety(List.filled_by(60, _ => Outing.among_hills(edit rng).in_groups(edit rng)))
}

test "with a reach, the model is sure of most minutes, and each verdict is common" {
  var rng = random.new(1)
  expect_variety(List.filled_by(60, _ => Outing.of_any_kind(edit rng).in_reach(edit rng)))
}
