// The checks on the caller's input, each of which fails at the first fault that it finds. A check
// that looks up populations by name returns their numbers. validity.stet says what's valid.

import ./world { Founding, GrowError, Migration, Population, Pulse, Sample, Source, World }

// Checks all that doesn't refer to a population by its name.
pub fn check_basics(world: World, samples: [Sample]) {
  if samples.is_empty() { fail GrowError.no_samples }
  if not is_positive(world.generation) { fail GrowError.bad_generation }
  for population in world.populations { check_population(population) }
}

fn check_population(population: Population) {
  claim succeeds == population.is_valid()

  if not is_positive(population.size) { fail GrowError.bad_size(population.name) }
  if population.founding is some(founding) and not founding.date.is_finite() {
    fail GrowError.bad_founding_date(population.name)
  }

  var previous_date = -F64.infinity()
  for index, resize in population.resizes {
    if not is_positive(resize.size) { fail GrowError.bad_size(population.name) }
    start = resize.start()
    if not (previous_date <= start <= resize.date and (resize.date - start).is_finite()) {
      fail GrowError.bad_resize(population.name, index)
    }

    if start < population.first_date() { fail GrowError.early_resize(population.name, index) }
    previous_date = resize.date
  }
}

pub fn population_numbers(world: World) -> Map<Text, Size> {
  claim succeeds == world.has_different_names()
  claim if succeeds { has_numbers(world, result) }
  claim if fails error {
    error is :duplicate_population(name) and world.repeats_name(name)
  }

  var numbers = Map<Text, Size>()
  for number, population in world.populations {
    if numbers.has(population.name) { fail GrowError.duplicate_population(population.name) }
    numbers[population.name] = number
  }

  numbers
}

// Whether the map has each population's number under its name, and nothing else.
pub spec fn has_numbers(world: World, numbers: Map<Text, Size>) -> Bool {
  (every name, number in numbers { world.is_named(number, name) })
    and every number, population in world.populations { numbers.get(population.name) == number }
}

// Checks one source of the population with this name, which is founded on this date.
pub fn check_source(
  world: World,
  source: Source,
  name: Str,
  date: F64,
  numbers: Map<Text, Size>,
) -> Size {
  from = numbers.get(source.population) else fail GrowError.unknown_source(name, source.population)
  if not is_share(source.share) { fail GrowError.bad_source_share(name, source.population) }
  if world.populations[from].first_date() >= date {
    fail GrowError.late_source(name, source.population)
  }

  from
}

pub fn check_share_total(founding: Founding, name: Str) {
  if not (founding.total_share() - 1.0).abs() <= 1e-9 { fail GrowError.bad_share_total(name) }
}

pub fn check_migration(
  migration: Migration,
  index: Size,
  numbers: Map<Text, Size>,
) -> (Size, Size) {
  from = number_of(migration.from, numbers)
  to = number_of(migration.to, numbers)
  if not (migration.rate == 0.0 or is_positive(migration.rate)) {
    fail GrowError.bad_migration_rate(migration.from, migration.to)
  }

  for bound in [migration.start, migration.end] {
    if bound is some(date) and not date.is_finite() { fail GrowError.bad_migration_date(index) }
  }

  if migration.start is some(start) and migration.end is some(end) and end < start {
    fail GrowError.backward_migration(index)
  }

  (from, to)
}

pub fn check_pulse(
  world: World,
  pulse: Pulse,
  index: Size,
  numbers: Map<Text, Size>,
) -> (Size, Size) {
  from = numbers.get(pulse.from) else fail GrowError.unknown_pulse_population(index, pulse.from)
  to = numbers.get(pulse.to) else fail GrowError.unknown_pulse_population(index, pulse.to)
  if not pulse.date.is_finite() { fail GrowError.bad_pulse_date(index) }
  if not is_share(pulse.share) { fail GrowError.bad_pulse_share(index) }
  if pulse.date < world.populations[from].first_date() {
    fail GrowError.early_pulse(index, pulse.from)
  }

  if pulse.date < world.populations[to].first_date() { fail GrowError.early_pulse(index, pulse.to) }
  (from, to)
}

pub fn check_sample(world: World, sample: Sample, numbers: Map<Text, Size>) -> Size {
  if not sample.date.is_finite() { fail GrowError.bad_sample_date(sample.name) }
  population = number_of(sample.population, numbers)
  if sample.date < world.populations[population].first_date() {
    fail GrowError.early_sample(sample.name, sample.population)
  }

  population
}

fn number_of(name: Str, numbers: Map<Text, Size>) -> Size {
  numbers.get(name) else fail GrowError.unknown_population(name)
}

fn is_positive(number: F64) -> Bool { number > 0.0 and number.is_finite() }

fn is_share(number: F64) -> Bool { 0.0 <= number <= 1.0 }
