// Searches one day for the minutes that meet a question's conditions.
import ./grid { Key, Point }
import ./light { Light }
import ./ray { Coordinate, Direction, Ray, SpotElevation }
import ./sun { SunTable }
import ./terrain { Terrain }
import ./trace { Trace }
import ./windows { Mark, Verdict, Window, Wish, are_apart, find_runs, holds, judge }

// Lines are rounded to centimeters, so one that began right on the ground could dip into it.
pub type Height = Int where 10 <= it <= 100_000

pub data Spot { x: Coordinate, y: Coordinate, height: Height }

pub fn Spot.point(self) -> Point { Point { x: @x, y: @y } }

pub data Condition { spot: Spot, wish: Wish }

// The windows that meet the conditions, and those that might if no terrain were missing.
pub data Findings { windows: List<Window>, unknown: List<Window> }

pub type DaySearch {
  conditions: List<Condition>,
  wishes: List<Wish>,
  positions: SunTable,
  verdicts: List<Verdict> = [],  // for the samples that are done
  lights: List<Light> = [],      // for the spots that are done, at the next sample
  tracing: Trace? = none,        // for the next spot
}
  claim @verdicts.size <= @positions.samples.size

// The spots have to be on the map.
pub fn DaySearch.new(conditions: [Condition], take positions: SunTable) -> DaySearch {
  DaySearch { conditions: copy conditions, wishes: conditions.map(each => each.wish), positions }
}

pub type Progress = ended(Findings) | needs(Key) | paused

// A minute's conditions are tried in order, and no terrain is fetched for those after one that
// fails.
pub fn DaySearch.advance(edit self, terrain: Terrain, edit steps_left: Size) -> Progress {
  claim if result is :ended(findings) { never_overlap(findings) }
  claim if result is :needs(key) { terrain.must_fetch(key) }

  while @positions.samples.get(@verdicts.size) is some(sample) {
    if judge(@wishes, @lights) is some(verdict) {
      @verdicts.push(verdict)
      @lights.clear()
      continue
    }

    spot = @conditions[@lights.size].spot
    match follow_line(edit @tracing, spot, sample.toward, terrain, edit steps_left) {
      :ended(light) => {
        @lights.push(light)
        @tracing = none
      }
      :needs(key) => return :needs(key)
      :paused => return :paused
    }
  }

  :ended(findings_of(@positions, @verdicts))
}

// Starts the line from a spot, or goes on with it.
fn follow_line(
  edit tracing: Trace?,
  spot: Spot,
  toward: Direction,
  terrain: Terrain,
  edit steps_left: Size,
) -> trace.Progress {
  claim if result is :needs(key) { terrain.must_fetch(key) }

  if edit tracing is some(begun) { return begun.advance(terrain, edit steps_left) }
  if steps_left == 0 { return :paused }
  steps_left -= 1

  home = terrain.grid.key_at(spot.point())
  if terrain.must_fetch(home) { return :needs(home) }
  ground = terrain.ground_at(spot.point()) else return :ended(:unknown)
  var begun =
    Trace.new(Ray { x: spot.x, y: spot.y, elevation: SpotElevation(ground + spot.height), toward })
  progress = begun.advance(terrain, edit steps_left)
  tracing = begun
  progress
}

// No minute of the day, sampled or not, is in two windows of either kind.
pub spec fn never_overlap(findings: Findings) -> Bool {
  are_apart(findings.windows) and are_apart(findings.unknown) and every met in findings.windows {
    every unknown in findings.unknown { met.last < unknown.first or unknown.last < met.first }
  }
}

fn findings_of(positions: SunTable, verdicts: [Verdict]) -> Findings {
  proved require verdicts.size == positions.samples.size
  claim never_overlap(result)
  claim every i, sample in positions.samples {
    (verdicts[i] is :met) == any window in result.windows { holds(window, sample.minute) }
  }

  claim every i, sample in positions.samples {
    (verdicts[i] is :unknown) == any window in result.unknown { holds(window, sample.minute) }
  }

  marks = List.filled_by(verdicts.size, i => Mark {
    minute: positions.samples[i].minute,
    verdict: verdicts[i],
  })

  Findings { windows: find_runs(marks, :met), unknown: find_runs(marks, :unknown) }
}
