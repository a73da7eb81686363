// The question leads for as long as it may, with a turn each millisecond. Returns how long that
// was.
fn Rota.lead(edit self, id: Id, edit now: MonotonicTime) -> Duration {
  began_at = now
  expect @ask_to_lead(id, now)
  while @is_led_by(id) {
    now += 1ms
    @note_turn(id, now)
    @expire(now)
  }

  now - began_at
}

test "questions lead in the order that they asked, and each spell is four times the last" {
  var rota = Rota(64, 2), now = Clock.monotonic()
  for length in [50ms, 200ms, 800ms, 3200ms] {
    expect rota.ask_to_lead("a", now)
    expect not rota.ask_to_lead("b", now) and not rota.ask_to_lead("c", now)
    expect rota.holds_back("b") and not rota.holds_back("a")
    for id in ["a", "b", "c"] { expect rota.lead(id, edit now) == length }
  }
}

test "a new question goes ahead of long ones, and doesn't wait out their spells" {
  var rota = Rota(64, 2), now = Clock.monotonic()
  for id in ["a", "b", "a", "b"] { _ = rota.lead(id, edit now) }
  for id in ["a", "b", "new"] { _ = rota.ask_to_lead(id, now) }
  expect rota.lead("a", edit now) == 50ms
  expect not rota.ask_to_lead("b", now) and rota.is_led_by("new")
}

test "a stream of new questions can't keep a long one in the queue forever" {
  var rota = Rota(64, 2), now = Clock.monotonic()
  _ = rota.lead("long", edit now)
  var count = 0
  while rota.ask_to_lead("{count}", now) {
    expect not rota.ask_to_lead("long", now) and count <= 4 * 64
    _ = rota.lead("{count}", edit now)
    count += 1
  }

  expect rota.is_led_by("long")
}

test "a leader that's left waiting for a square loses the lead after a second" {
  var rota = Rota(64, 2), now = Clock.monotonic()
  for _ in 0..4 { _ = rota.lead("a", edit now) }
  expect rota.ask_to_lead("a", now) and rota.next_deadline() == now + 1s
}

test "a question that has ended holds nobody back, and its id starts afresh" {
  var rota = Rota(64, 2), now = Clock.monotonic()
  _ = rota.lead("a", edit now)
  for id in ["a", "b", "c"] { _ = rota.ask_to_lead(id, now) }
  for id in ["b", "a"] { rota.remove(id) }
  expect not rota.holds_back("c")
  for id in ["c", "a"] { expect rota.lead(id, edit now) == 50ms }
}

test "each first request allows one repeat without the lead, up to a limit" {
  var rota = Rota(64, 2)
  now = Clock.monotonic()
  expect rota.ask_to_repeat("a", now) and not rota.ask_to_repeat("b", now)
  for _ in 0..3 { rota.note_first_request() }
  expect not rota.holds_back("b")
  for is_allowed in [true, true, false] { expect rota.ask_to_repeat("b", now) == is_allowed }
}
