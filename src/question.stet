// A question that's being answered, a day at a time.
import time { Date }
import ./atlas { Atlas }
import ./day { DaySearch, Findings, Goal, matters_to_day, never_overlap }
import ./grid { Grid, Key }
import ./quota { Quota }
import ./sun { Almanac, Sample }
import ./terrain { Terrain }
import ./windows { Minute }

// Only the minutes from `from` to `to` of each date are searched.
pub data Query { goal: Goal, dates: List<Date>, from: Minute, to: Minute }

// The sun's positions that the query asks about on this date.
pub spec fn Query.samples_on(self, date: Date, almanac: Almanac) -> [Sample] {
  positions = almanac.table_for(date) else return []
  positions.samples.filter(sample => @from <= sample.minute <= @to)
}

fn Query.is_sampled_on(self, date: Date, almanac: Almanac) -> Bool {
  claim result == not @samples_on(date, almanac).is_empty()

  positions = almanac.table_for(date) else return false
  positions.samples.any(sample => @from <= sample.minute <= @to)
}

pub spec fn Query.can_be_answered(self, grid: Grid, almanac: Almanac) -> Bool {
  every each in @goal.conditions {
    every spot in each.spots { grid.has(grid.key_at(spot.point())) }
      and each.quota.least <= each.quota.most <= each.spots.size
  }
    and every date in @dates { almanac.table_for(date) is not none }
    and @from <= @to
    and @goal.patch.low <= @goal.patch.high
    and (@dates.is_empty() or any date in @dates { not @samples_on(date, almanac).is_empty() })
}

// The two differ at most in the order of their dates, and in how often each is listed.
pub spec fn Query.means(self, other: Query) -> Bool {
  (@goal, @from, @to) == (other.goal, other.from, other.to)
    and every date in @dates { other.dates.has(date) }
    and every date in other.dates { @dates.has(date) }
}

pub type Question {
  pub readonly query: Query,
  pub readonly days_done: Size = 0,
  search: DaySearch? = none,
}
  // Dates are answered in order, and none twice.
  claim every j in 0..@query.dates.size {
    every i in 0..j { @query.dates[i] < @query.dates[j] }
  }
  claim @days_done <= @query.dates.size
  claim if @search is some(begun) { @days_done < @query.dates.size and begun.goal == @query.goal }

// Each date has a sun table, and the day that's being searched has its own date's and hours'.
pub spec fn Question.follows(self, almanac: Almanac) -> Bool {
  opaque
  every date in @query.dates { almanac.table_for(date) is not none }
    and if @search is some(begun) {
      begun.positions.samples == @query.samples_on(@query.dates[@days_done], almanac)
    }
}

pub spec fn Question.is_true_to(self, atlas: Atlas) -> Bool {
  opaque
  if @search is some(begun) { begun.is_true_to(atlas) }
}

// The square matters on the date that the question has got to, within its hours.
pub spec fn matters_to_question(
  key: Key,
  ceiling: Int,
  question: Question,
  almanac: Almanac,
  atlas: Atlas,
) -> Bool {
  question.query.dates.get(question.days_done) is some(date)
    and matters_to_day(
      key,
      ceiling,
      question.query.goal,
      question.query.samples_on(date, almanac),
      atlas,
    )
}

// The square is within the reach of the spot that this question has got to.
pub spec fn Question.reaches(self, key: Key, grid: Grid) -> Bool {
  opaque
  @search is some(begun) and begun.reaches(key, grid)
}

pub type Refusal =
  | too_many_running(limit: Int)
  | off_the_map(condition: Int, spot: Int)
  | count_above_spots(condition: Int)
  | least_above_most(condition: Int)
  | no_sun_table(Date)
  | ends_before_it_starts
  | altitudes_reversed
  | nothing_sampled

// This refuses a spot that's beyond the map's east or north edge. One that's beyond any map never
// gets here: `ConditionRequest.condition` refuses it first, whatever is wrong with earlier
// conditions.
pub fn Question.new(take query: Query, terrain: Terrain, almanac: Almanac) -> Question
    fails Refusal {
  claim succeeds == (old query).can_be_answered(terrain.grid, almanac)
  claim if succeeds {
    result.query.means(old query) and result.days_done == 0 and result.follows(almanac)
  }

  claim if succeeds {
    every atlas: Atlas { result.is_true_to(atlas) }
  }

  for index, condition in query.goal.conditions {
    for number, spot in condition.spots {
      if not terrain.grid.has(terrain.grid.key_at(spot.point())) {
        fail :off_the_map(index, number)
      }
    }

    Quota { least, most, .. } = condition.quota
    if max(least, most) > condition.spots.size { fail :count_above_spots(index) }
    if least > most { fail :least_above_most(index) }
  }

  for date in query.dates {
    if almanac.table_for(date) is none { fail :no_sun_table(date) }
  }

  if query.to < query.from { fail :ends_before_it_starts }
  if query.goal.patch.high < query.goal.patch.low { fail :altitudes_reversed }
  if not query.dates.is_empty()
      and not query.dates.any(date => query.is_sampled_on(date, almanac)) {
    fail :nothing_sampled
  }

  // A date that was searched twice would have windows that overlap.
  query.dates.sort()
  query.dates.dedup()
  Question { query }
}

pub type Progress = day(Date, Findings) | needs(Key) | paused | done

// Works until a day is finished, a square is needed, or the steps are used up.
pub fn Question.advance(edit self, terrain: Terrain, almanac: Almanac, steps: Size) -> Progress {
  proved require @follows(almanac)
  claim @follows(almanac) and @query == old @query

  // Each date gets one answer, and a question is only done when they all have.
  claim @days_done == old @days_done + (if result is :day(_, _) { 1 } else { 0 })
  claim (result is :done) == (old @days_done == @query.dates.size)
  claim if result is :day(date, findings) {
    @query.dates.get(old @days_done) == date
      and never_overlap(findings)
      and findings.end_on(@query.samples_on(date, almanac))
      and findings.keep_to(@query.goal.patch, @query.samples_on(date, almanac))
  }

  claim every atlas: Atlas {
    if terrain.agrees_with(atlas) and (old self).is_true_to(atlas) {
      @is_true_to(atlas)
        and if result is :day(date, findings) {
          findings.are_right(@query.goal, @query.samples_on(date, almanac), atlas)
        }
        and if result is :needs(key) {
          matters_to_question(key, terrain.request_ceiling(key, atlas), self, almanac, atlas)
        }
    }
  }

  claim if result is :needs(key) { terrain.must_fetch(key) and @reaches(key, terrain.grid) }

  date = @query.dates.get(@days_done) else return :done
  if @search is none {
    positions = almanac.table_for(date) else panic("a sun table is never removed")
    @search = DaySearch.new(@query.goal, positions.between(@query.from, @query.to), terrain)
  }

  edit search = @search else panic("it has just been started")
  var steps_left = steps
  match search.advance(terrain, edit steps_left) {
    :needs(key) => :needs(key)
    :paused => :paused
    :ended(findings) => {
      @search = none
      @days_done += 1
      :day(date, findings)
    }
  }
}
