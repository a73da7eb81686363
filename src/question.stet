// A question that's being answered, a day at a time.
import time { Date }
import ./day { Condition, DaySearch, Findings, never_overlap }
import ./grid { Key }
import ./sun { Almanac }
import ./terrain { Terrain }
import ./windows { Minute }

// Only the minutes from `from` to `to` of each date are searched.
pub data Query { conditions: List<Condition>, dates: List<Date>, from: Minute, to: Minute }

pub type Question {
  query: Query,  // Its dates are in order, and none is repeated.
  days_done: Size = 0,
  search: DaySearch? = none,
}

pub type Refusal = off_the_map(condition: Int) | no_sun_table(Date) | ends_before_it_starts

pub fn Question.new(take query: Query, terrain: Terrain, almanac: Almanac) -> Question
    fails Refusal {
  for index, condition in query.conditions {
    if not terrain.grid.has(terrain.grid.key_at(condition.spot.point())) {
      fail :off_the_map(index)
    }
  }

  for date in query.dates {
    if almanac.table_for(date) is none { fail :no_sun_table(date) }
  }

  if query.to < query.from { fail :ends_before_it_starts }

  // A date that was searched twice would have windows that overlap.
  query.dates.sort()
  query.dates.dedup()
  Question { query }
}

pub type Progress = day(Date, Findings) | needs(Key) | paused | done

// Works until a day is finished, a square is needed, or the steps are used up.
pub fn Question.advance(edit self, terrain: Terrain, almanac: Almanac, steps: Size) -> Progress {
  claim if result is :day(_, findings) { never_overlap(findings) }
  claim if result is :needs(key) { terrain.must_fetch(key) }

  date = @query.dates.get(@days_done) else return :done
  if @search is none {
    positions = almanac.table_for(date) else panic("a sun table is never removed")
    @search = DaySearch.new(@query.conditions, positions.between(@query.from, @query.to))
  }

  edit search = @search else panic("it has just been started")
  var steps_left = steps
  match search.advance(terrain, edit steps_left) {
    :needs(key) => :needs(key)
    :paused => :paused
    :ended(findings) => {
      @search = none
      @days_done += 1
      :day(date, findings)
    }
  }
}
