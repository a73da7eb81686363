// The question leads for as long as it may, with a turn each millisecond. Returns how long that
// was.
fn Rota.lead(edit self, id: Id, edit now: MonotonicTime) -> Duration {
  began_at = now
  expect @ask_to_lead(id, now)
  while @is_led_by(id) {
    now += 1ms
    @note_turn(id, now)
    @expire(now)
  }

  now - began_at
}

test "questions lead in the order that they asked, and each spell is four times the last" {
  var leaders = Rota(64, 2), now = Clock.monotonic()
  for length in [50ms, 200ms, 800ms, 3200ms] {
    expect leaders.ask_to_lead("a", now)
    expect not leaders.ask_to_lead("b", now) and not leaders.ask_to_lead("c", now)
    expect leaders.holds_back("b") and not leaders.holds_back("a")
    for id in ["a", "b", "c"] { expect leaders.lead(id, edit now) == length }
  }
}

test "a new question goes ahead of long ones, and doesn't wait out their spells" {
  var leaders = Rota(64, 2), now = Clock.monotonic()
  for id in ["a", "b", "a", "b"] { _ = leaders.lead(id, edit now) }
  for id in ["a", "b", "new"] { _ = leaders.ask_to_lead(id, now) }
  expect leaders.lead("a", edit now) == 50ms
  expect not leaders.ask_to_lead("b", now) and leaders.is_led_by("new")
}

test "a stream of new questions can't keep a long one in line forever" {
  var leaders = Rota(64, 2), now = Clock.monotonic()
  _ = leaders.lead("long", edit now)
  var count = 0
  while leaders.ask_to_lead("{count}", now) {
    expect not leaders.ask_to_lead("long", now) and count <= 4 * 64
    _ = leaders.lead("{count}", edit now)
    count += 1
  }

  expect leaders.is_led_by("long")
}

test "a leader that's left waiting for a square loses the lead after a second" {
  var leaders = Rota(64, 2), now = Clock.monotonic()
  for _ in 0..4 { _ = leaders.lead("a", edit now) }
  expect leaders.ask_to_lead("a", now) and leaders.next_deadline() == now + 1s
}

test "a question that has ended holds nobody back, and its id starts afresh" {
  var leaders = Rota(64, 2), now = Clock.monotonic()
  _ = leaders.lead("a", edit now)
  for id in ["a", "b", "c"] { _ = leaders.ask_to_lead(id, now) }
  for id in ["b", "a"] { leaders.remove(id) }
  expect not leaders.holds_back("c")
  for id in ["c", "a"] { expect leaders.lead(id, edit now) == 50ms }
}

test "each first request allows one repeat without the lead, up to a limit" {
  var leaders = Rota(64, 2)
  now = Clock.monotonic()
  expect leaders.ask_to_repeat("a", now) and not leaders.ask_to_repeat("b", now)
  for _ in 0..3 { leaders.note_first_request() }
  expect not leaders.holds_back("b")
  for is_allowed in [true, true, false] { expect leaders.ask_to_repeat("b", now) == is_allowed }
}
