import ./grid { Elevation, Grid, centimeter }
import ./quota { Quota, Wish }
import ./sky { AltitudeDegrees, places_at, whole_sky }
import ./spot { Spot }
import ./square { Square }
import ./windows { Minute }

// A row of four squares, each 100 m wide. The ground is level in the west, and rises in the east
// to a hill that's 50 m high.
const layout = Grid { spacing: 10_000 * centimeter, side: 1, columns: 4, rows: 1, highest: 5000 }
const profile: List<Elevation> = [0, 0, 0, 5000, 0]

// The hill's top is 11.3 degrees up from the far spot, and 18.4 from the near one.
const far = Spot { x: 5000 * centimeter, y: 5000 * centimeter, height: 10 }
const near = Spot { x: 15_000 * centimeter, y: 5000 * centimeter, height: 10 }

fn wants(spot: Spot, wish: Wish) -> Condition { Condition.single(spot, wish) }

// The sun is due east, and as many degrees up as there are minutes since midnight. Returns the
// findings, and the columns that were fetched.
fn search(
  conditions: [Condition],
  missing: [Int],
  minutes: Size,
  steps: Size = 1000,
) -> (Findings, List<Int>) {
  positions = SunTable.of(
    0,
    1,
    places_at(List.filled_by(minutes, i => (90.0, AltitudeDegrees(F64(i))))),
  ) else panic("it ends before midnight")
  var known = Terrain.new(layout, 4)
  var searching =
    DaySearch.new(Goal { patch: whole_sky, conditions: copy conditions }, positions, known)
  var fetched = List<Int>()
  loop {
    var steps_left = steps
    match searching.advance(known, edit steps_left) {
      :ended(findings) => return (findings, fetched)
      :paused => {}
      :needs(key) => {
        row = [some(profile[key.column]), some(profile[key.column + 1])]
        _ = known.request(key, Clock.monotonic())
        known.answer(
          key,
          if missing.has(key.column) { none } else { Square.of(layout, [row, row]) },
        )
        fetched.push(key.column)
      }
    }
  }
}

fn span(first: Minute, last: Minute) -> List<Window> { [Window { first, last }] }

test "one spot is lit while another is still dark, however often the search pauses" {
  (findings, fetched) = search([wants(far, :lit), wants(near, :dark)], [], 30, each(1, 2, 3, 1000))
  expect findings == Findings { windows: span(12, 18), unknown: [] }
  expect fetched == [0, 1, 2]
}

test "missing terrain makes minutes unknown, whether light or shade is wanted" {
  // The missing square begins 150 m from the far spot, so a line clears it from 18.4 degrees. The
  // hill's top is also the edge of the next square, so it's still known to block the lowest sun.
  expect search([wants(far, :lit)], [2], 30).0
    == Findings { windows: span(19, 29), unknown: span(12, 18) }
  expect search([wants(far, :dark)], [2], 30).0
    == Findings { windows: span(0, 11), unknown: span(12, 18) }
}

test "a spot on missing ground is unknown, but another condition can still rule a minute out" {
  expect search([wants(far, :lit), wants(near, :lit)], [0], 30).0
    == Findings { windows: [], unknown: span(19, 29) }
}

// With a level sun, the near spot is dark, and the far one is on missing ground.
fn verdict_given(verdicts: [Verdict]) -> Verdict {
  conditions = verdicts.map(verdict => match verdict {
    :met => wants(near, :dark)
    :unmet => wants(near, :lit)
    :unknown => wants(far, :lit)
  })

  findings = search(conditions, [0], 1).0
  if not findings.windows.is_empty() { return :met }
  if findings.unknown.is_empty() { :unmet } else { :unknown }
}

test verdict_given {
  [:met, :met]       => :met
  [:met, :unmet]     => :unmet
  [:unmet, :met]     => :unmet
  [:unknown, :met]   => :unknown
  [:met, :unknown]   => :unknown
  [:unknown, :unmet] => :unmet
  [:unmet, :unknown] => :unmet
}

test "no terrain is fetched for a condition that can't matter" {
  expect search([wants(near, :lit), wants(far, :lit)], [], 10)
    == (Findings { windows: [], unknown: [] }, [1, 2])
}

fn group(spots: [Spot], wish: Wish, least: Size, most: Size) -> Condition {
  Condition { spots: copy spots, quota: Quota { wish, least, most } }
}

test "a group counts its spots, however often the search pauses" {
  steps = each(1, 2, 3, 1000)
  expect search([group([far, near], :lit, 1, 1)], [], 30, steps).0.windows == span(12, 18)
  expect search([group([far, near, far], :dark, 0, 1)], [], 30, steps).0.windows == span(12, 29)
}

test "no terrain is fetched for a group's spots once it's sure to be met, or to fail" {
  expect search([group([near, far], :dark, 1, 2)], [], 10)
    == (Findings { windows: span(0, 9), unknown: [] }, [1, 2])
  expect search([group([near, far], :lit, 2, 2)], [], 10)
    == (Findings { windows: [], unknown: [] }, [1, 2])
  expect search([group([near, far], :lit, 0, 2)], [], 10)
    == (Findings { windows: span(0, 9), unknown: [] }, [])
}

test "a day with no samples has no windows" {
  expect search([wants(far, :lit)], [], 0) == (Findings { windows: [], unknown: [] }, [])
}
