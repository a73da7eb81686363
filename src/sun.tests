import ./sky { places_at }

fn overhead(start: Minute, step: Step, count: Size) -> SunTable? {
  SunTable.of(start, step, places_at(List.filled(count, (0.0, 90.0))))
}

fn minutes(positions: SunTable) -> List<Int> { positions.samples.map(sample => Int(sample.minute)) }

test "a table's minutes are evenly spaced, and end before midnight" {
  positions = overhead(1409, 10, 4) else panic("it ends at 23:59")
  expect minutes(positions) == [1409, 1419, 1429, 1439]
  expect minutes(positions.between(1410, 1429)) == [1419, 1429]
  expect overhead(1410, 10, 4) is none
}

test "a table can be sent again but not changed, even when the almanac is full" {
  positions = overhead(0, 1, 1) else panic("it fits")
  other = overhead(1, 1, 1) else panic("it fits")
  var almanac = Almanac.new()
  for day in 0..max_dates { almanac.add(Date.from_day_number(day), positions) }

  almanac.add(Date.from_day_number(0), positions)
  expect almanac.add(Date.from_day_number(0), other) fails :conflicts
  expect almanac.add(Date.from_day_number(max_dates), positions) fails :too_many
}
