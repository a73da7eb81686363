// Searches one day for the minutes that meet a question's goal.
import ./atlas { Atlas }
import ./grid { Key }
import ./light { Light }
import ./sky { Patch, Place, is_inside }
import ./spot { Spot, follow_line, is_right_light, is_true_line, light_at, matters_to }
import ./sun { Sample, SunTable }
import ./terrain { Terrain }
import ./trace { Trace }
import ./windows { Mark, Verdict, Window, Wish, are_apart, denies, find_runs, grants, holds, judge }

pub data Condition { spot: Spot, wish: Wish }

// What a minute has to meet: the sun is in this patch of sky, and every condition holds.
pub data Goal { patch: Patch, conditions: List<Condition> }

// The windows that meet the goal, and those that might if no terrain were missing.
pub data Findings { windows: List<Window>, unknown: List<Window> }

// What all of the planner's data says of a minute when the sun is at this place.
pub spec fn true_verdict(goal: Goal, sun: Place, atlas: Atlas) -> Verdict {
  opaque
  if not is_inside(sun, goal.patch) { return :unmet }
  if any each in goal.conditions { denies(light_at(each.spot, sun.toward, atlas), each.wish) } {
    return :unmet
  }

  if every each in goal.conditions { grants(light_at(each.spot, sun.toward, atlas), each.wish) } {
    :met
  } else {
    :unknown
  }
}

// A late square may leave a minute unknown, but not if the sun is in the wrong place.
spec fn is_right_verdict(verdict: Verdict, goal: Goal, sun: Place, atlas: Atlas) -> Bool {
  verdict == true_verdict(goal, sun, atlas)
    or (verdict is :unknown and not atlas.is_prompt and is_inside(sun, goal.patch))
}

// What the planner is told of a minute.
pub spec fn Findings.verdict_on(self, minute: Int) -> Verdict {
  if any window in @windows { holds(window, minute) } { return :met }
  if any window in @unknown { holds(window, minute) } { :unknown } else { :unmet }
}

// Each sampled minute has its true verdict, except that a late square may leave it unknown.
pub spec fn Findings.are_right(self, goal: Goal, samples: [Sample], atlas: Atlas) -> Bool {
  opaque
  every sample in samples {
    is_right_verdict(@verdict_on(sample.minute), goal, sample.sun, atlas)
  }
}

// No window reaches before the first of these samples, or after the last.
pub spec fn Findings.end_on(self, samples: [Sample]) -> Bool {
  opaque
  every window in @windows + @unknown {
    samples.any(sample => sample.minute == window.first)
      and samples.any(sample => sample.minute == window.last)
  }
}

// The square holds a condition's spot, or could block its line below the ceiling at one of these
// samples. The sun is in the patch then, and no earlier condition fails, unless a late square hid
// that.
pub spec fn is_wanted(key: Key, ceiling: Int, goal: Goal, samples: [Sample], atlas: Atlas) -> Bool {
  opaque
  any sample in samples {
    is_inside(sample.sun, goal.patch) and any i, condition in goal.conditions {
      matters_to(key, ceiling, condition.spot, sample.sun.toward, atlas)
        and if atlas.is_prompt {
          every j in 0..i {
            not denies(
              light_at(goal.conditions[j].spot, sample.sun.toward, atlas),
              goal.conditions[j].wish,
            )
          }
        }
    }
  }
}

pub type DaySearch {
  pub readonly goal: Goal,
  wishes: List<Wish>,
  pub readonly positions: SunTable,
  verdicts: List<Verdict> = [],  // for the samples that are done
  lights: List<Light> = [],      // for the spots that are done, at the next sample
  tracing: Trace? = none,        // for the next spot
}
  claim @verdicts.size <= @positions.samples.size
  claim @lights.size <= @wishes.size == @goal.conditions.size
  claim every i, condition in @goal.conditions { @wishes[i] == condition.wish }
  // A minute is only begun if the sun is in the patch.
  claim (@lights.is_empty() and @tracing is none)
    or (@positions.samples.get(@verdicts.size) is some(sample)
      and is_inside(sample.sun, @goal.patch))
  // A line is only followed while the minute's verdict depends on it.
  claim @tracing is none
    or (@lights.size < @goal.conditions.size
      and every i, light in @lights { not denies(light, @wishes[i]) })

// Each verdict and light so far is right, and so is the line that's being followed.
pub spec fn DaySearch.is_true_to(self, atlas: Atlas) -> Bool {
  opaque
  samples = @positions.samples
  every i, verdict in @verdicts { is_right_verdict(verdict, @goal, samples[i].sun, atlas) }
    and if samples.get(@verdicts.size) is some(sample) {
      every i, light in @lights {
        is_right_light(light, @goal.conditions[i].spot, sample.sun.toward, atlas)
      }
        and if @tracing is some(begun) {
          is_true_line(begun, @goal.conditions[@lights.size].spot, sample.sun.toward, atlas)
        }
    }
}

// The spots have to be on the map.
pub fn DaySearch.new(goal: Goal, take positions: SunTable) -> DaySearch {
  claim result.goal == goal and result.positions == positions
  claim every atlas: Atlas { result.is_true_to(atlas) }

  DaySearch { goal, wishes: goal.conditions.map(each => each.wish), positions }
}

pub type Progress = ended(Findings) | needs(Key) | paused

// The sun's place is checked first, and then a minute's conditions in order. No terrain is fetched
// for those after one that fails.
pub fn DaySearch.advance(edit self, terrain: Terrain, edit steps_left: Size) -> Progress {
  claim @goal == old @goal and @positions == old @positions
  claim if result is :ended(findings) {
    never_overlap(findings) and findings.end_on(@positions.samples)
  }

  claim if result is :paused { steps_left == 0 }
  claim if result is :needs(key) { terrain.must_fetch(key) }
  claim every atlas: Atlas {
    if terrain.agrees_with(atlas) and (old self).is_true_to(atlas) {
      @is_true_to(atlas)
        and if result is :ended(findings) { findings.are_right(@goal, @positions.samples, atlas) }
        and if result is :needs(key) {
          is_wanted(key, terrain.request_ceiling(key, atlas), @goal, @positions.samples, atlas)
        }
    }
  }

  while @positions.samples.get(@verdicts.size) is some(sample) {
    decreases (@positions.samples.size - @verdicts.size, @goal.conditions.size - @lights.size)
    invariant every atlas: Atlas {
      if terrain.agrees_with(atlas) and (old self).is_true_to(atlas) { @is_true_to(atlas) }
    }

    if not @goal.patch.has(sample.sun) {
      @verdicts.push(:unmet)
      continue
    }

    if judge(@wishes, @lights) is some(verdict) {
      prove every atlas: Atlas {
        if @is_true_to(atlas) { is_right_verdict(verdict, @goal, sample.sun, atlas) }
      }

      @verdicts.push(verdict)
      @lights.clear()
      continue
    }

    spot = @goal.conditions[@lights.size].spot
    match follow_line(edit @tracing, spot, sample.sun.toward, terrain, edit steps_left) {
      :ended(light) => {
        @lights.push(light)
        @tracing = none
      }
      :needs(key) => return :needs(key)
      :paused => return :paused
    }
  }

  :ended(findings_of(@positions, @verdicts))
}

// No minute of the day, sampled or not, is in two windows of either kind.
pub spec fn never_overlap(findings: Findings) -> Bool {
  are_apart(findings.windows) and are_apart(findings.unknown) and every met in findings.windows {
    every unknown in findings.unknown { met.last < unknown.first or unknown.last < met.first }
  }
}

fn findings_of(positions: SunTable, verdicts: [Verdict]) -> Findings {
  proved require verdicts.size == positions.samples.size
  claim never_overlap(result), result.end_on(positions.samples)
  claim every i, sample in positions.samples {
    (verdicts[i] is :met) == any window in result.windows { holds(window, sample.minute) }
  }

  claim every i, sample in positions.samples {
    (verdicts[i] is :unknown) == any window in result.unknown { holds(window, sample.minute) }
  }

  marks = List.filled_by(verdicts.size, i => Mark {
    minute: positions.samples[i].minute,
    verdict: verdicts[i],
  })

  Findings { windows: find_runs(marks, :met), unknown: find_runs(marks, :unknown) }
}
