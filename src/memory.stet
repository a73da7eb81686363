// What a connection keeps of its planner's answers. It makes room in two ways. When it holds too
// many posts, it cuts a square down to its outline. When it knows of too many squares, it forgets
// one.
import ./grid { Grid, Key }
import ./outline { Outline }
import ./square { Square }

const max_posts = 8 << 20
const max_squares = 1 << 16

pub type Capacity = Int where it >= 1

// Returns how many of this grid's squares a connection holds the posts of.
pub fn capacity_for(grid: Grid) -> Capacity {
  min(max_posts / ((grid.side + 1) * (grid.side + 1)), max_squares)
}

// A square that's all voids counts as missing. One that has been cut down to its outline has no
// posts, but a line can still pass above it.
pub type Answer = missing | held(Square) | outlined(Outline)

spec fn Answer.comes_from(self, sent: Square?) -> Bool {
  match self {
    :missing => if sent is some(held) { not held.has_elevation() }
    :held(held) => sent == held and held.has_elevation()
    :outlined(outline) => sent is some(held) and held.has_elevation() and outline.is_of(held)
  }
}

fn Answer.of(take sent: Square?) -> Answer {
  match take sent {
    some(square) => if square.is_all_voids() { :missing } else { :held(square) }
    none => :missing
  }
}

pub data Entry {
  answer: Answer,
  answers_before: Size,  // how many answers the planner had given when this one came
}

pub type Memory {
  pub readonly capacity: Capacity,
  pub readonly answer_count: Size = 0,  // A square counts each time that it's sent.
  pub readonly entries: Map<Key, Entry> = Map(),
  to_forget: Deque<Key> = Deque(),  // the keys of `entries`, by when each was first answered
  // a key for each square that was given room for its posts, oldest first
  to_outline: Deque<Key> = Deque(),

  // Only proofs have these: every answer, even a forgotten one, and the squares that they're for.
  pub readonly heard: ProofOnly<List<(Key, Square?)>> = proof_only([]),
  pub readonly heard_squares: ProofOnly<SpecSet<Key>> = proof_only(SpecSet<Key>()),
}
  claim every said in @heard { @heard_squares.has(said.0) }
  // Whatever is kept is what the planner said.
  claim every key, entry in @entries {
    any said in @heard { said.0 == key and entry.answer.comes_from(said.1) }
  }
  // Up to the limit, no square is forgotten.
  claim if @heard_squares.size() <= max_squares {
    @to_forget.size <= @heard_squares.size() and every key: Key {
      if @heard_squares.has(key) { @entries.has(key) }
    }
  }

pub fn Memory.new(capacity: Capacity) -> Memory { Memory { capacity } }

pub fn Memory.answer_for(self, key: Key) -> read Answer? { (try @entries.get(key)).answer }

// `count` is an earlier value of `answer_count`.
pub fn Memory.was_answered_since(self, key: Key, count: Size) -> Bool {
  @entries.get(key) is some(entry) and entry.answers_before >= count
}

// `sent` is none if the planner doesn't have the square.
pub fn Memory.remember(edit self, key: Key, take sent: Square?) {
  answer = Answer.of(sent)
  if answer is :held(_) {
    if @to_outline.size >= @capacity { @outline_oldest() }
    @to_outline.push_back(key)
  }

  @heard = proof_only(@heard + [(key, old sent)])
  @heard_squares = proof_only(@heard_squares.with_key(key))
  if not @entries.has(key) {
    if @to_forget.size >= max_squares { @forget_oldest() }
    @to_forget.push_back(key)
  }

  @entries[key] = Entry { answer, answers_before: @answer_count }
  @answer_count += 1
}

// Its posts are fetched again if another line needs them.
fn Memory.outline_oldest(edit self) {
  oldest = @to_outline.pop_front() else return
  if edit @entries.get(oldest) is some(entry) and entry.answer is :held(held) {
    entry.answer = :outlined(Outline.of(held))
  }
}

// If the square is still held, its key stays in `to_outline`, since finding it there would take a
// search. That's why `outline_oldest` may find no posts. If the square has been sent again by then,
// it's outlined early, which can cost a request but changes no answer.
fn Memory.forget_oldest(edit self) {
  proved require @heard_squares.size() > max_squares

  if @to_forget.pop_front() is some(oldest) { @entries.swap_remove(oldest) }
}
