// Searches one day for the minutes that meet a question's goal.
import ./atlas { Atlas }
import ./batch { Batch }
import ./condition { Condition, is_right_verdict }
import ./grid { Grid, Key }
import ./sky { Patch, Place, is_inside }
import ./sun { Sample, SunTable }
import ./terrain { Terrain }
import ./trial { Trial, matters_to_trial, true_verdict_on_all }
import ./windows { Mark, Verdict, Window, are_apart, find_runs, holds }

// What a minute has to meet: the sun is in this patch of sky, and every condition holds.
pub data Goal { patch: Patch, conditions: List<Condition> }

// The windows that meet the goal, and those that might if no terrain were missing.
pub data Findings { windows: List<Window>, unknown: List<Window> }

// What all of the planner's data says of a minute when the sun is at this place.
pub spec fn Goal.true_verdict(self, sun: Place, atlas: Atlas) -> Verdict {
  opaque
  if is_inside(sun, @patch) { true_verdict_on_all(@conditions, sun.toward, atlas) } else { :unmet }
}

// What the planner is told of a minute.
pub spec fn Findings.verdict_on(self, minute: Int) -> Verdict {
  if any window in @windows { holds(window, minute) } { return :met }
  if any window in @unknown { holds(window, minute) } { :unknown } else { :unmet }
}

// Each sampled minute has its true verdict, except that a late square may leave it unknown.
pub spec fn Findings.are_right(self, goal: Goal, samples: [Sample], atlas: Atlas) -> Bool {
  opaque
  every sample in samples {
    is_right_verdict(@verdict_on(sample.minute), goal.true_verdict(sample.sun, atlas), atlas)
  }
}

// No window reaches before the first of these samples, or after the last.
pub spec fn Findings.end_on(self, samples: [Sample]) -> Bool {
  opaque
  every window in @windows + @unknown {
    samples.any(sample => sample.minute == window.first)
      and samples.any(sample => sample.minute == window.last)
  }
}

// No window of either kind holds a sample with the sun outside the patch, whatever the terrain.
pub spec fn Findings.keep_to(self, patch: Patch, samples: [Sample]) -> Bool {
  opaque
  every sample in samples {
    is_inside(sample.sun, patch) or @verdict_on(sample.minute) is :unmet
  }
}

// The square matters to the trial at one of these samples, when the sun is in the patch.
pub spec fn matters_to_day(
  key: Key,
  ceiling: Int,
  goal: Goal,
  samples: [Sample],
  atlas: Atlas,
) -> Bool {
  opaque
  any sample in samples {
    is_inside(sample.sun, goal.patch)
      and matters_to_trial(key, ceiling, goal.conditions, sample.sun.toward, atlas)
  }
}

type Status = open(Trial) | decided(Verdict)

// The search makes a pass through the day for each batch of spots.
pub type DaySearch {
  pub readonly goal: Goal,
  pub readonly positions: SunTable,
  statuses: List<Status>,  // one for each sample
  batch: Batch,
  next: Size = 0,  // the sample that this pass has got to
}
  claim @statuses.size == @positions.samples.size
  // A minute is only tried if the sun is in the patch.
  claim every i, status in @statuses {
    status is :decided(:unmet) or is_inside(@positions.samples[i].sun, @goal.patch)
  }
  claim every status in @statuses {
    if status is :open(begun) { begun.fits(@goal.conditions) }
  }

spec fn Status.is_true_to(self, goal: Goal, sun: Place, atlas: Atlas) -> Bool {
  match self {
    :open(begun) => begun.is_true_to(goal.conditions, sun.toward, atlas)
    :decided(verdict) => is_right_verdict(verdict, goal.true_verdict(sun, atlas), atlas)
  }
}

// Each verdict so far is right, and so is each trial that's under way.
pub spec fn DaySearch.is_true_to(self, atlas: Atlas) -> Bool {
  opaque
  every i, status in @statuses { status.is_true_to(@goal, @positions.samples[i].sun, atlas) }
}

// The square is within the reach of the spot that the search has got to.
pub spec fn DaySearch.reaches(self, key: Key, grid: Grid) -> Bool {
  opaque
  @statuses.get(@next) is some(:open(begun)) and begun.reaches(key, @goal.conditions, grid)
}

// The spots have to be on the map.
pub fn DaySearch.new(goal: Goal, take positions: SunTable, terrain: Terrain) -> DaySearch {
  claim result.goal == goal and result.positions == positions
  claim every atlas: Atlas { result.is_true_to(atlas) }

  untried = Status.open(Trial.new())
  statuses = positions.samples.map(sample => if goal.patch.has(sample.sun) {
    untried
  } else {
    Status.decided(:unmet)
  })

  spot_count = goal.conditions.sum(each => each.spots.size)
  DaySearch { goal, positions, statuses, batch: Batch.new(spot_count, terrain.memory) }
}

pub type Progress = ended(Findings) | needs(Key) | paused

// The sun's place is checked first, and then a minute's conditions in order. No terrain is fetched
// for those after one that fails.
pub fn DaySearch.advance(edit self, terrain: Terrain, edit steps_left: Size) -> Progress {
  claim @goal == old @goal and @positions == old @positions
  claim if result is :ended(findings) {
    never_overlap(findings)
      and findings.end_on(@positions.samples)
      and findings.keep_to(@goal.patch, @positions.samples)
  }

  claim if result is :paused { steps_left == 0 }
  claim if result is :needs(key) { terrain.must_fetch(key) and @reaches(key, terrain.grid) }
  claim every atlas: Atlas {
    if terrain.agrees_with(atlas) and (old self).is_true_to(atlas) {
      @is_true_to(atlas)
        and if result is :ended(findings) { findings.are_right(@goal, @positions.samples, atlas) }
        and if result is :needs(key) {
          matters_to_day(key, terrain.request_ceiling(key, atlas), @goal, @positions.samples, atlas)
        }
    }
  }

  while @positions.samples.get(@next) is some(sample) {
    decreases @positions.samples.size - @next
    invariant every atlas: Atlas {
      if terrain.agrees_with(atlas) and (old self).is_true_to(atlas) { @is_true_to(atlas) }
    }

    if edit @statuses[@next] is :open(begun) {
      match begun.advance(
        @goal.conditions,
        sample.sun.toward,
        @batch.end(),
        terrain,
        edit steps_left,
      ) {
        :ended(verdict) => @statuses[@next] = :decided(verdict)
        :deferred => {}
        :paused => return :paused
        :needs(key) => {
          @batch.note_need(key, begun.spot_number(), terrain.memory)
          return :needs(key)
        }
      }
    }

    @next += 1
  }

  if verdicts_of(@statuses) is some(verdicts) { return :ended(findings_of(@positions, verdicts)) }

  @batch = @batch.next(terrain.memory)
  @next = 0

  // The next pass waits for the next turn. Skipping a minute that's decided or deferred uses no
  // steps, so steps alone wouldn't keep a turn short if it could make many passes.
  steps_left = 0
  :paused
}

// Returns none if a minute is still open.
fn verdicts_of(statuses: [Status]) -> List<Verdict>? {
  claim if result is some(verdicts) {
    verdicts.size == statuses.size
      and every i, verdict in verdicts { statuses[i] == :decided(verdict) }
  }

  var verdicts = List<Verdict>()
  for status in statuses {
    :decided(verdict) = status else return none
    verdicts.push(verdict)
  }

  verdicts
}

// No minute of the day, sampled or not, is in two windows of either kind.
pub spec fn never_overlap(findings: Findings) -> Bool {
  are_apart(findings.windows) and are_apart(findings.unknown) and every met in findings.windows {
    every unknown in findings.unknown { met.last < unknown.first or unknown.last < met.first }
  }
}

fn findings_of(positions: SunTable, verdicts: [Verdict]) -> Findings {
  proved require verdicts.size == positions.samples.size
  claim never_overlap(result), result.end_on(positions.samples)
  claim every i, sample in positions.samples {
    (verdicts[i] is :met) == any window in result.windows { holds(window, sample.minute) }
  }

  claim every i, sample in positions.samples {
    (verdicts[i] is :unknown) == any window in result.unknown { holds(window, sample.minute) }
  }

  marks = List.filled_by(verdicts.size, i => Mark {
    minute: positions.samples[i].minute,
    verdict: verdicts[i],
  })

  Findings { windows: find_runs(marks, :met), unknown: find_runs(marks, :unknown) }
}
