// One planner's conversation, after its map. It takes requests and returns replies, and never
// waits.
import ./atlas { Atlas }
import ./grid { Grid, Key }
import ./memory { Capacity }
import ./messages { AskRequest, RefusedReply, Reply, Request, SunRequest, Violation }
import ./question { Question }
import ./rota { Rota }
import ./running { Running }
import ./square { Square }
import ./sun { Almanac }
import ./terrain { Terrain }

const max_questions = 64
const max_owed = 4096

pub type Session {
  pub readonly terrain: Terrain,
  square_timeout: Duration,  // how long the planner has to answer each request
  almanac: Almanac = Almanac.new(),
  running: List<Running> = [],
  rota: Rota,
}
  claim every each in @running { each.question.follows(@almanac) }
  claim every each in @running { not each.is_done }
  claim every each in @running { each.waits_within_reach(@terrain.grid) }
  claim every j in 0..@running.size {
    every i in 0..j { @running[i].id != @running[j].id }
  }
  // What each question has worked out so far is true of the planner's data.
  claim every atlas: Atlas {
    if @terrain.agrees_with(atlas) {
      every each in @running { each.question.is_true_to(atlas) }
    }
  }

pub fn Session.new(grid: Grid, capacity: Capacity, square_timeout: Duration) -> Session {
  claim every atlas: Atlas { result.terrain.agrees_with(atlas) == (atlas.grid == grid) }

  Session {
    terrain: Terrain.new(grid, capacity),
    square_timeout,
    rota: Rota.new(max_questions, Size(capacity)),
  }
}

// Returns the reply, if the request has one at once.
pub fn Session.receive(edit self, request: Request) -> Reply? fails Violation {
  claim if succeeds { result is none or result is some(:refused(_) | :canceled(_)) }

  // Only the planner's answer ends a request. Canceling the question that made it doesn't.
  claim every key: Key {
    @terrain.is_owed(key) == (old @terrain).is_owed(key) or answers(request, key)
  }

  // Only `work` makes a square late, and it says so.
  claim every key: Key {
    if @terrain.is_overdue(key) { (old @terrain).is_overdue(key) }
  }

  // Each square that's answered counts once toward the limit on what has to be remembered.
  claim if succeeds {
    every key: Key {
      @terrain.answered_squares().has(key)
        == ((old @terrain).answered_squares().has(key) or answers(request, key))
    }
  }

  // A question runs just as it was asked, from when it's accepted until it's done or canceled.
  claim if succeeds {
    match (request, result) {
      (:ask(ask), none) => @running.size == old @running.size + 1
        and (old @running).is_prefix_of(@running)
        and @running[old @running.size].begins(ask)
      (:cancel(name), _) => (result is not none) == (old @running).any(each => each.id == name.id)
        and every each in old @running { each.id == name.id or @running.has(each) }
        and every each in @running { each.id != name.id and (old @running).has(each) }
      else => @running == old @running
    }
  }

  claim if succeeds and request is :ask(ask) {
    (result is none)
      == (old @running.size < 64
        and ask.query() returns asked
        and asked.can_be_answered(@terrain.grid, @almanac))
  }

  claim if request is :ask(ask) { fails == (old @running).any(each => each.id == ask.id) }
  claim @almanac.keeps(old @almanac)
  claim if succeeds and request is :sun(sent) { @almanac.table_for(sent.date) == sent.sun_table() }

  // The claims on `work` are about any atlas that agrees with the squares that the planner has
  // sent.
  claim if succeeds {
    every atlas: Atlas {
      @terrain.agrees_with(atlas) == ((old @terrain).agrees_with(atlas) and is_from(request, atlas))
    }
  }

  match request {
    :map(_) => fail Violation { reason: "the map can only be sent once" }
    :sun(positions) => @add_sun_table(positions)
    :ask(ask) => return @start_question(ask)
    :square(sent) => {
      contents = sent.contents(@terrain.grid) else {
        posts = @terrain.grid.side + 1
        fail Violation { reason: "a square must have {posts} rows of {posts} elevations" }
      }

      @take_answer(sent.key(), contents)
    }
    :missing(key) => @take_answer(key, none)
    :cancel(name) => {
      // The question may have ended while the cancel was on its way.
      @running.remove(try @running.find_where(each => each.id == name.id))
      @rota.remove(name.id)
      return :canceled(name)
    }
  }

  none
}

pub spec fn answers(request: Request, key: Key) -> Bool {
  (request is :square(sent) and sent.key() == key) or (request is :missing(gap) and gap == key)
}

pub spec fn is_from(request: Request, atlas: Atlas) -> Bool {
  match request {
    :square(sent) => atlas.squares.get(sent.key()) == sent.contents(atlas.grid)
    :missing(key) => not atlas.squares.has(key)
    :map(_) | :sun(_) | :ask(_) | :cancel(_) => true
  }
}

fn Session.add_sun_table(edit self, request: SunRequest) fails Violation {
  positions = request.sun_table()
    else fail Violation { reason: "the sun table for {request.date} runs past midnight" }
  @almanac.add(request.date, positions) catch e {
    fail Violation {
      reason: match e {
        :conflicts => "{request.date} already has a different sun table"
        :too_many => "a connection can have sun tables for at most {sun.max_dates} dates"
      },
    }
  }
}

// Returns a reply if the question is refused.
fn Session.start_question(edit self, ask: AskRequest) -> Reply? fails Violation {
  // This isn't a refusal, which would look like the end of the question that's running.
  if @running.any(other => other.id == ask.id) {
    fail Violation { reason: "a question with that id is still running" }
  }

  if @running.size >= max_questions {
    return :refused(RefusedReply.of(ask, :too_many_running(max_questions)))
  }

  asked = Question.new(ask.query(), @terrain, @almanac) catch refusal {
    return :refused(RefusedReply.of(ask, refusal))
  }

  @running.push(Running.new(ask.id, asked, @terrain))
  none
}

fn Session.take_answer(edit self, key: Key, take answer: Square?) fails Violation {
  @terrain.answer(key, answer) catch e {
    problem = match e {
      :not_requested => "wasn't requested"
      :too_high => "rises above the map's highest elevation"
    }

    fail Violation { reason: "the square in column {key.column}, row {key.row} {problem}" }
  }
}

pub fn Session.has_work(self) -> Bool { @running.any(each => each.can_go_on(@terrain, @rota)) }

// Returns when `work` next has to be called, even if the planner says nothing.
pub fn Session.next_deadline(self) -> MonotonicTime? {
  [@terrain.next_deadline(), @rota.next_deadline()].filter_map(due => due).min()
}

pub fn Session.has_questions(self) -> Bool { not @running.is_empty() }

// The replies ask once for each square that has come to be owed, and for no other.
pub spec fn ask_once(replies: [Reply], before: Terrain, after: Terrain) -> Bool {
  every key: Key {
    replies.count(reply => reply == :need(key))
      == (if after.is_owed(key) { 1 } else { 0 }) - (if before.is_owed(key) { 1 } else { 0 })
  }
}

// Says which squares are late, and gives one short turn to each question that isn't waiting for
// one, or queuing to request one.
pub fn Session.work(edit self, now: MonotonicTime) -> List<Reply> fails Violation {
  claim terminates
  claim fails == (old @terrain.owed_count() > 4096)
  claim if succeeds { ask_once(result, old @terrain, @terrain) }
  claim if succeeds {
    every reply in result {
      if reply is :day(found) {
        any each in old @running { each.is_answered_by(found, @terrain, @almanac) }
      }
    }
  }

  claim if succeeds {
    every reply in result {
      if reply is :need(key) {
        any each in old @running { each.needs(key, @terrain, @almanac) }
      }
    }
  }

  // Whatever the planner has sent, a request is for a square that a question is left waiting for,
  // so it's within the reach of the spot that's being tried.
  claim if succeeds {
    every reply in result {
      if reply is :need(key) {
        any later in @running { later.waiting_for == key }
      }
    }
  }

  claim if succeeds {
    every each in old @running { each.is_accounted_for(result, @running) }
  }

  claim every later in @running {
    any each in old @running { each.id == later.id }
  }

  claim identical(@almanac, old @almanac)
  claim identical(@terrain.answered_squares(), (old @terrain).answered_squares())

  // Only a deadline that has passed excuses an unknown minute that the data would have settled.
  claim if succeeds {
    every atlas: Atlas {
      @terrain.agrees_with(atlas)
        == ((old @terrain).agrees_with(atlas)
          and not (atlas.is_prompt and (old @terrain).is_late_at(now)))
    }
  }

  // The planner is told once of each request whose time has run out, ahead of all other replies.
  claim if succeeds {
    every key: Key {
      result.count(reply => reply == :late(key))
        == if (old @terrain).is_due(key, now) { 1 } else { 0 }
    }
  }

  claim if succeeds {
    every j in 0..result.size {
      every i in 0..j { result[i] is :late(_) or result[j] is not :late(_) }
    }
  }

  // So no square counts as missing, and no minute is excused, without the planner being told.
  claim if succeeds {
    every key: Key {
      @terrain.is_overdue(key) == ((old @terrain).is_overdue(key) or result.has(:late(key)))
    }
  }

  claim if succeeds and every reply in result { reply is not :late(_) } {
    every atlas: Atlas {
      @terrain.agrees_with(atlas) == (old @terrain).agrees_with(atlas)
    }
  }

  if @terrain.owed_count() > max_owed {
    fail Violation { reason: "more than {max_owed} requests for squares are unanswered" }
  }

  @rota.expire(now)
  var replies = @terrain.expire(now).map(key => Reply.late(key))
  deadline = now + @square_timeout
  for turns, edit running in @running {
    invariant every i in turns..@running.size { @running[i] == (old @running)[i] }
    invariant every i, each in old @running { each.has_become(@running[i], replies) }

    if not running.can_go_on(@terrain, @rota) { continue }
    @rota.note_turn(running.id, now)
    reply = running.take_turn(@terrain, @almanac) else continue
    if reply is :need(key)
        and not request_square(running, key, edit @terrain, edit @rota, now, deadline) {
      continue
    }

    if reply is :done(_) { @rota.remove(running.id) }
    replies.push(reply)
  }

  @running.retain(each => not each.is_done)
  replies
}

// Returns whether to send a `need`. If not, the question shares an earlier request, or is queuing.
fn request_square(
  asker: Running,
  key: Key,
  edit terrain: Terrain,
  edit rota: Rota,
  now: MonotonicTime,
  deadline: MonotonicTime,
) -> Bool {
  claim every atlas: Atlas {
    terrain.agrees_with(atlas) == (old terrain).agrees_with(atlas)
  }

  claim every other: Key { terrain.must_fetch(other) == (old terrain).must_fetch(other) }
  claim identical(terrain.answered_squares(), (old terrain).answered_squares())
  claim if result { not (old terrain).is_owed(key) }
  claim every other: Key {
    terrain.is_owed(other) == ((old terrain).is_owed(other) or (result and other == key))
  }

  is_repeat = asker.has_lost(key, terrain)
  if is_repeat and not rota.ask_to_repeat(asker.id, now) { return false }
  if not terrain.request(key, deadline) { return false }
  if not is_repeat { rota.note_first_request() }
  true
}
