// The tables of sun positions that a planner has sent, one for each date.
import time { Date }
import ./sky { Place }
import ./windows { Minute }

pub const max_dates = 1100  // three years

// A connection can hold 1.6 million samples, so this is narrow enough for one to fit in 24 bytes.
type PackedMinute = i32 where 0 <= it < 24 * 60

pub data Sample { minute: PackedMinute, sun: Place }

pub type SunTable { pub readonly samples: List<Sample> }
  claim every j in 0..@samples.size {
    every i in 0..j { @samples[i].minute < @samples[j].minute }
  }

pub type Step = Int where 1 <= it <= 24 * 60

// The places are `step` minutes apart. Returns none if they run past midnight.
pub fn SunTable.of(start: Minute, step: Step, places: [Place]) -> SunTable? {
  claim (result is none) == (start + (places.size - 1) * step >= 24 * 60)
  claim if result is some(made) {
    made.samples.size == places.size and every i, sample in made.samples {
      sample.minute == start + i * step and sample.sun == places[i]
    }
  }

  var samples = List<Sample>(), minute: Int = start
  for done, sun in places {
    invariant samples.size == done and minute == start + done * step and minute - step < 24 * 60

    samples.push(Sample { minute: try PackedMinute.of(minute), sun })
    minute += step
  }

  SunTable { samples }
}

// Both ends are included.
pub fn SunTable.between(self, from: Minute, to: Minute) -> SunTable {
  claim result.samples == @samples.filter(sample => from <= sample.minute <= to)

  SunTable { samples: @samples.filter(sample => from <= sample.minute <= to) }
}

pub type Almanac { tables: Map<Date, SunTable> = Map() }
  claim @tables.size <= max_dates

pub fn Almanac.new() -> Almanac { Almanac {} }

pub fn Almanac.table_for(self, date: Date) -> read SunTable? { @tables.get(date) }

pub spec fn Almanac.keeps(self, earlier: Almanac) -> Bool {
  every date: Date {
    if earlier.table_for(date) is some(kept) { @table_for(date) == kept }
  }
}

pub type BadTable = conflicts | too_many

// A date's table never changes, so an answer can't depend on when its question got to that date.
pub fn Almanac.add(edit self, date: Date, take positions: SunTable) fails BadTable {
  claim if fails { identical(self, old self) }
  claim @keeps(old self)
  claim if succeeds { @table_for(date) == old positions }

  if @tables.get(date) is some(earlier) {
    if earlier != positions { fail :conflicts }
    return
  }

  if @tables.size >= max_dates { fail :too_many }
  @tables[date] = positions
}
