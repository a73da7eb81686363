// A question in a conversation: what it's waiting for, and what it does with a turn.
import ./atlas { Atlas }
import ./day { never_overlap }
import ./grid { Grid, Key }
import ./messages { AskRequest, DayReply, Id, QuestionName, Reply }
import ./question { Question, matters_to_question }
import ./rota { Rota }
import ./sun { Almanac }
import ./terrain { Terrain }

const steps_per_turn = 1000  // A turn takes a few milliseconds at most.

pub type Running {
  pub readonly id: Id,
  pub readonly question: Question,
  pub readonly waiting_for: Key? = none,
  pub readonly is_done: Bool = false,
  answers_before: Size,  // how many answers the planner had given when it was asked
}

pub fn Running.new(id: Id, take question: Question, terrain: Terrain) -> Running {
  Running { id, question, answers_before: terrain.memory.answer_count }
}

pub spec fn Running.waits_within_reach(self, grid: Grid) -> Bool {
  if @waiting_for is some(key) { @question.reaches(key, grid) }
}

pub spec fn Running.begins(self, ask: AskRequest) -> Bool {
  @id == ask.id
    and @question.days_done == 0
    and ask.query() returns asked
    and @question.query.means(asked)
}

// The planner has sent this square since the question was asked, and would have to be asked again.
pub fn Running.has_lost(self, key: Key, terrain: Terrain) -> Bool {
  terrain.must_fetch(key)
    and not terrain.is_awaited(key)
    and terrain.memory.was_answered_since(key, @answers_before)
}

// The rota only holds back a question that has lost a square. Any other just waits for the planner.
pub fn Running.can_go_on(self, terrain: Terrain, rota: Rota) -> Bool {
  key = @waiting_for else return true
  if @has_lost(key, terrain) { not rota.holds_back(@id) } else { not terrain.is_awaited(key) }
}

// The reply is for this question's next date. Its windows don't overlap, they begin and end on
// minutes that were asked about, they keep to its patch of sky, and they hold the minutes that the
// planner's data says they should.
pub spec fn Running.is_answered_by(
  self,
  found: DayReply,
  terrain: Terrain,
  almanac: Almanac,
) -> Bool {
  query = @question.query
  samples = query.samples_on(found.date, almanac)
  found.id == @id
    and query.dates.get(@question.days_done) == found.date
    and never_overlap(found.findings())
    and found.findings().end_on(samples)
    and found.findings().keep_to(query.goal.patch, samples)
    and every atlas: Atlas {
      if terrain.agrees_with(atlas) { found.findings().are_right(query.goal, samples, atlas) }
    }
}

// The server doesn't have this square, and it matters to the question. If the planner has answered
// for it before, it has an elevation, and it holds a spot, has over 16 voids, or rises above a
// line.
pub spec fn Running.needs(self, key: Key, terrain: Terrain, almanac: Almanac) -> Bool {
  terrain.must_fetch(key) and every atlas: Atlas {
    if terrain.agrees_with(atlas) {
      matters_to_question(key, terrain.request_ceiling(key, atlas), @question, almanac, atlas)
        and if terrain.must_remember(key) { atlas.has_elevation_in(key) }
    }
  }
}

spec fn is_for(reply: Reply, id: Id) -> Bool {
  (reply is :day(found) and found.id == id) or (reply is :done(name) and name.id == id)
}

// A question gets one reply at most. It moves on to its next date exactly when that's a day, and it
// ends exactly when that's `done`, which only follows its last date.
pub spec fn Running.is_accounted_for(self, replies: [Reply], after: [Running]) -> Bool {
  count = replies.count(reply => is_for(reply, @id))
  if replies.has(:done(QuestionName { id: @id })) {
    return count == 1
      and @question.days_done == @question.query.dates.size
      and every later in after { later.id != @id }
  }

  count <= 1 and any later in after {
    later.id == @id
      and later.question.query == @question.query
      and later.question.days_done == @question.days_done + count
  }
}

// The same, partway through a round of turns, while a question that's done is still listed.
pub spec fn Running.has_become(self, later: Running, replies: [Reply]) -> Bool {
  count = replies.count(reply => is_for(reply, @id))
  later.id == @id
    and later.question.query == @question.query
    and count <= 1
    and later.is_done == replies.has(:done(QuestionName { id: @id }))
    and if later.is_done {
      count == 1 and @question.days_done == @question.query.dates.size
    } else {
      later.question.days_done == @question.days_done + count
    }
}

// A `need` is only a proposal, since the session decides which squares are requested.
pub fn Running.take_turn(edit self, terrain: Terrain, almanac: Almanac) -> Reply? {
  proved require @question.follows(almanac)
  proved require every atlas: Atlas {
    if terrain.agrees_with(atlas) { @question.is_true_to(atlas) }
  }

  claim @question.follows(almanac)
  claim @id == old @id and @question.query == old @question.query
  claim @question.days_done
    == old @question.days_done + (if result is some(:day(_)) { 1 } else { 0 })
  claim @is_done == (old @is_done or result is some(:done(_)))
  claim if result is some(:done(name)) {
    name.id == @id and @question.days_done == @question.query.dates.size
  }

  claim every atlas: Atlas {
    if terrain.agrees_with(atlas) { @question.is_true_to(atlas) }
  }

  claim if result is some(:need(key)) { (old self).needs(key, terrain, almanac) }
  claim if result is some(:day(found)) { (old self).is_answered_by(found, terrain, almanac) }
  claim if result is some(:need(key)) { @waiting_for == key }
  claim @waits_within_reach(terrain.grid)

  @waiting_for = none
  match @question.advance(terrain, almanac, steps_per_turn) {
    :paused => none
    :day(date, findings) => :day(DayReply.of(@id, date, findings))
    :needs(key) => {
      @waiting_for = key
      :need(key)
    }
    :done => {
      @is_done = true
      :done(QuestionName { id: @id })
    }
  }
}
