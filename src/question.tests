import ./condition { Condition }
import ./grid { Grid, centimeter }
import ./sky { places_at, whole_sky }
import ./spot { Spot }
import ./sun { SunTable }
import ./windows { Window }

fn june(number: Int) -> Date { Date.of(2027, 6, number) else panic("that's not in June") }

// The map's only square is missing, so every minute that's searched is unknown.
fn blank_map() -> Terrain {
  var known =
    Terrain.new(Grid { spacing: 100 * centimeter, side: 1, columns: 1, rows: 1, highest: 0 }, 1)
  _ = known.request(Key { column: 0, row: 0 }, Clock.monotonic())
  known.answer(Key { column: 0, row: 0 }, none)
  known
}

// The first three days have a sample on each hour.
fn hourly() -> Almanac {
  positions = SunTable.of(0, 60, places_at(List.filled(24, (0.0, 9.0)))) else panic("it fits")
  var tables = Almanac.new()
  for number in 1..=3 { tables.add(june(number), positions) }
  tables
}

fn morning(dates: [Date]) -> Query {
  condition = Condition.single(Spot { x: 0, y: 0, height: 10 }, :lit)
  Query {
    goal: Goal { patch: whole_sky, conditions: [condition] },
    dates: copy dates,
    from: 330,
    to: 480,
  }
}

test "each date is answered once and in order, for the hours that were asked about" {
  var asked = Question.new(morning([june(3), june(1), june(3)]), blank_map(), hourly())
  findings = Findings { windows: [], unknown: [Window { first: 360, last: 480 }] }
  expect asked.advance(blank_map(), hourly(), 1) == :paused
  expect asked.advance(blank_map(), hourly(), 100) == :day(june(1), findings)
  expect asked.advance(blank_map(), hourly(), 100) == :day(june(3), findings)
  expect asked.advance(blank_map(), hourly(), 100) == :done
}

test "a question that can't be answered is refused at the start" {
  expect Question.new(morning([june(1), june(4)]), blank_map(), hourly()) fails :no_sun_table(Date {
    day: 4,
    ..,
  })

  expect Question.new(
    Query { ..morning([]), to: 329 },
    blank_map(),
    hourly(),
  ) fails :ends_before_it_starts

  var query = morning([])
  query.goal.conditions.push(Condition.single(Spot { x: 100 * centimeter, y: 0, height: 10 }, :lit))
  expect Question.new(query, blank_map(), hourly()) fails :off_the_map(1, 0)
}
