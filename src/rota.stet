// Decides which question may request a square that it has lost, when there isn't room for them all.
//
// If they all did, each would push out the others' squares before they were used. So once such
// repeats outnumber other requests, one question leads for a spell, and any other that has lost a
// square waits in a queue. Spells begin short, so that nobody waits long, and they grow, so that a
// long question only loses its squares a few times.
import ./messages { Id }

const first_spell = 50ms
const max_stall = 1s  // how long a leader that's waiting for one square keeps the lead

type Spell { leader: Id, began_at: MonotonicTime, length: Duration, last_turn_at: MonotonicTime }

pub type Rota {
  max_questions: Size,
  max_allowance: Size,
  allowance: Size = 0,  // how many repeats can be made without the lead
  spell: Spell? = none,
  queue: Map<Id, MonotonicTime> = Map(),  // when each is due to lead
  time_led: Map<Id, Duration> = Map(),
}

pub fn Rota.new(max_questions: Size, max_allowance: Size) -> Rota {
  Rota { max_questions, max_allowance }
}

fn Rota.is_led_by(self, id: Id) -> Bool { @spell is some(current) and current.leader == id }

fn Rota.spell_length(self, id: Id) -> Duration { first_spell + (@time_led.get(id) else 0s) * 3 }

fn Rota.next_leader(self) -> Id? { (try @queue.entry_list().min_by(entry => entry.value)).key }

// Whether the question is in the queue behind a leader.
pub fn Rota.holds_back(self, id: Id) -> Bool {
  // No question is held back without a time limit.
  claim if result { @next_deadline() is not none }

  @allowance == 0 and @spell is not none and @queue.has(id)
}

// Each request that isn't a repeat pays for one that is.
pub fn Rota.note_first_request(edit self) { @allowance = min(@allowance + 1, @max_allowance) }

// Returns whether the question may request a square that it has lost.
pub fn Rota.ask_to_repeat(edit self, id: Id, now: MonotonicTime) -> Bool {
  if @allowance == 0 { return @ask_to_lead(id, now) }
  @allowance -= 1
  true
}

// Returns whether the question has the lead. If it doesn't, it's left in the queue.
fn Rota.ask_to_lead(edit self, id: Id, now: MonotonicTime) -> Bool {
  // It's due once every question could have had a spell like its own. So one that has led little
  // goes ahead of the others, but none can be passed forever.
  if not @is_led_by(id) and not @queue.has(id) {
    @queue[id] = now + @spell_length(id) * @max_questions
  }

  if @spell is none and @next_leader() is some(leader) {
    @queue.retain((other, _) => other != leader)
    @spell = Spell { leader, began_at: now, length: @spell_length(leader), last_turn_at: now }
  }

  // A short question that's next doesn't wait out a long one's spell.
  if @next_leader().map(next => @spell_length(next)) is some(length)
      and edit @spell is some(current) {
    current.length = min(current.length, length)
  }

  @is_led_by(id)
}

pub fn Rota.note_turn(edit self, id: Id, now: MonotonicTime) {
  if edit @spell is some(current) and current.leader == id { current.last_turn_at = now }
}

pub fn Rota.next_deadline(self) -> MonotonicTime? {
  current = try @spell
  min(current.began_at + current.length, current.last_turn_at + max_stall)
}

// Ends the spell if its time has run out.
pub fn Rota.expire(edit self, now: MonotonicTime) {
  claim if @next_deadline() is some(due) { due > now }

  if @spell is some(current) and @next_deadline() is some(due) and due <= now {
    @time_led.get_or_insert(current.leader, 0s) += due - current.began_at
    @spell = none
  }
}

// Forgets a question that's done or canceled.
pub fn Rota.remove(edit self, id: Id) {
  if @is_led_by(id) { @spell = none }
  @queue.retain((other, _) => other != id)
  @time_led.swap_remove(id)
}
