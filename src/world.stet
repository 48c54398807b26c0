// What the caller describes. Dates count forward in any one unit, such as years, and every rate is
// per that unit.

part grow_errors, moves, stranding, validity

import ./instants { Instant, Itinerary, Stop, distant_past }
import ./sizes { Resize }
import ./tree { Move }

pub data World {
  populations: List<Population>,
  migrations: List<Migration> = [],
  pulses: List<Pulse> = [],  // Those that share a date happen in this order.
  // How long a generation lasts. Two lineages that share a population merge at a rate of 1 / size
  // per generation.
  generation: F64 = 1.0,
}

pub data Population {
  name: Text,
  // The size before any resize. It counts copies of the sequence, so it's 2N for N diploids.
  size: F64,
  resizes: List<Resize> = [],  // Earliest first.
  founding: Founding? = none,  // Without one, it has always existed.
}

// The population doesn't exist before this date. Each of its lineages is traced back from there to
// one of the sources, whose shares add up to 1.
pub data Founding { date: F64, sources: List<Source> }

pub data Source { population: Text, share: F64 }

// Forward in time, the share of `to` that's replaced by migrants from `from` in a unit of time. So
// a lineage in `to` is traced back to `from` at this rate. It's one-way, and only runs while both
// populations exist.
pub data Migration { from: Text, to: Text, rate: F64, start: F64? = none, end: F64? = none }

// On this date, a share of `to` is replaced at once by migrants from `from`. So each lineage in
// `to` is traced back to `from` with that chance.
pub data Pulse { from: Text, to: Text, date: F64, share: F64 }

pub data Sample { name: Text, date: F64, population: Text }

internal fn Founding.total_share(self) -> F64 { @sources.sum(source => source.share) }

internal fn Population.first_date(self) -> F64 { @founding?.date else -F64.infinity() }

pub spec fn World.is_named(self, population: Int, name: Str) -> Bool {
  0 <= population < @populations.size and @populations[population].name == name
}

// Whether these are the sample's date and the number of its population.
pub spec fn World.places(self, sample: Sample, date: F64, population: Int) -> Bool {
  date == sample.date and @is_named(population, sample.population)
}
