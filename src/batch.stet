// Chooses how many of a question's spots are taken through the day together.
//
// Spots that are close together need much the same squares as the sun moves, so it's cheapest to
// try them all at one minute before going on to the next. Spots that are far apart may need more
// squares than a connection holds, and would then request them again every minute. So a batch
// begins with every spot, and is halved whenever it has wasted a whole memory's worth of requests.
import ./grid { Key }
import ./memory { Memory }

// Spots are numbered through all of a question's conditions.
pub type Batch {
  first: Size,
  size: Size,
  answers_before: Size,  // how many answers the planner had given when it began
  waste: Size = 0,  // how far the requests that halving could save have run ahead of the others
  last_need: Key? = none,
}

pub fn Batch.new(spot_count: Size, memory: Memory) -> Batch {
  Batch { first: 0, size: spot_count, answers_before: memory.answer_count }
}

// Returns the number of the first spot that's left for a later batch.
pub fn Batch.end(self) -> Size { @first + @size }

pub fn Batch.next(self, memory: Memory) -> Batch {
  Batch { first: @end(), size: @size, answers_before: memory.answer_count }
}

// Halving could save a repeated request, unless it's for the first spot. Any other request counts
// against halving, since both halves might have to make it.
pub fn Batch.note_need(edit self, key: Key, spot: Size, memory: Memory) {
  // A question that's held back can ask many times for one request.
  if key == @last_need { return }
  @last_need = key
  if spot == @first or not memory.was_answered_since(key, @answers_before) {
    @waste = max(@waste - 1, 0)
    return
  }

  @waste += 1
  if @waste >= memory.capacity {
    @size = @size.ceil_div(2)
    @waste = 0
  }
}
