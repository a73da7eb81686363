// The tables of sun positions that a planner has sent, one for each date.
import time { Date }
import ./ray { Direction }
import ./windows { Minute }

pub const max_dates = 1100  // three years

pub data Sample { minute: Minute, toward: Direction }

pub type SunTable { pub readonly samples: List<Sample> }
  claim every j in 0..@samples.size {
    every i in 0..j { @samples[i].minute < @samples[j].minute }
  }

pub type Step = Int where 1 <= it <= 24 * 60

// The directions are `step` minutes apart. Returns none if they run past midnight.
pub fn SunTable.of(start: Minute, step: Step, directions: [Direction]) -> SunTable? {
  var samples = List<Sample>(), minute: Int = start
  for toward in directions {
    samples.push(Sample { minute: try Minute.of(minute), toward })
    minute += step
  }

  SunTable { samples }
}

// Both ends are included.
pub fn SunTable.between(self, from: Minute, to: Minute) -> SunTable {
  claim result.samples == @samples.filter(sample => from <= sample.minute <= to)

  SunTable { samples: @samples.filter(sample => from <= sample.minute <= to) }
}

pub type Almanac { tables: Map<Date, SunTable> = Map() }
  claim @tables.size <= max_dates

pub fn Almanac.new() -> Almanac { Almanac {} }

pub fn Almanac.table_for(self, date: Date) -> read SunTable? { @tables.get(date) }

pub type BadTable = conflicts | too_many

// A date's table never changes, so an answer can't depend on when its question got to that date.
pub fn Almanac.add(edit self, date: Date, take positions: SunTable) fails BadTable {
  if @tables.get(date) is some(earlier) {
    if earlier != positions { fail :conflicts }
    return
  }

  if @tables.size >= max_dates { fail :too_many }
  @tables[date] = positions
}
