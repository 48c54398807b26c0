// Turns the caller's world and samples into a plan, or says why there can't be one.

part agreement, proofs/planning

import ./instants { Instant, Stop, Trail, distant_past }
import ./meeting
import ./sizes
import ./tree { Tip }
import ./world {
  Among, Founding, GrowError, Migration, Plan, PlannedFounding, PlannedPulse, PlannedSource,
  Population, Route, Sample, World,
}

pub fn make_plan(world: World, samples: [Sample]) -> Plan {
  claim if succeeds { is_plan_for(result, world, samples) and result.is_valid() }
  claim succeeds == (world.is_valid_with(samples) and not world.can_strand(samples))
  claim (fails :never_meet(_, _)) == (world.is_valid_with(samples) and world.can_strand(samples))
  claim if fails :never_meet(a, b) { world.can_strand_in_named(samples, a, b) }
  claim if fails error { world.bears_out(error, samples) }
  claim terminates

  plan = checked_plan(world, samples)
  proof search_judges_world(world, samples, plan)
  if plan.find_separated() is some((a, b)) {
    fail GrowError.never_meet(world.populations[min(a, b)].name, world.populations[max(a, b)].name)
  }

  plan
}

fn checked_plan(world: World, samples: [Sample]) -> Plan {
  claim succeeds == world.is_valid_with(samples)
  claim if succeeds { is_plan_for(result, world, samples) and result.is_valid() }
  claim if fails error { world.bears_out(error, samples) }
  claim never fails :never_meet(_, _)

  if samples.is_empty() { fail GrowError.no_samples }
  if not is_positive(world.generation) { fail GrowError.bad_generation }
  for population in world.populations { check_population(population) }

  numbers = population_numbers(world)
  foundings = planned_foundings(world, numbers)
  routes = planned_routes(world, numbers)
  pulses = planned_pulses(world, numbers)
  tips = planned_tips(world, samples, numbers)
  periods = world.populations.map(population => sizes.periods(population.size, population.resizes))
  plan = Plan { tips, routes, periods, foundings, pulses, generation: world.generation }
  proof valid_world_gives_valid_plan(world, samples, plan)
  plan
}

fn planned_foundings(world: World, numbers: Map<Text, Size>) -> List<PlannedFounding?> {
  proved require has_numbers(world, numbers) and world.has_finite_foundings()

  claim succeeds
    == every population in world.populations { population.has_valid_founding_in(world) }
  claim if fails error { world.bears_out_alone(error) }
  claim if succeeds { has_foundings(world, result) }

  var planned = List<PlannedFounding?>()
  for population in world.populations { planned.push(planned_founding(world, population, numbers)) }
  planned
}

fn planned_founding(
  world: World,
  population: Population,
  numbers: Map<Text, Size>,
) -> PlannedFounding? {
  proved require has_numbers(world, numbers) and population.has_finite_founding()

  claim succeeds == population.has_valid_founding_in(world)
  claim if fails error { population.has_faulty_founding(error, world) }
  claim if succeeds { is_founded_as(world, population, result) }

  founding = try population.founding
  name = population.name
  var sources = List<PlannedSource>()
  for at, source in founding.sources {
    invariant every kept in sources { world.draws_on(founding, kept.population) }
    invariant every done in founding.sources[..at] {
      if done.share > 0.0 {
        any kept in sources { numbers.get(done.population) == kept.population }
      }
    }

    from =
      numbers.get(source.population) else fail GrowError.unknown_source(name, source.population)
    if not is_share(source.share) { fail GrowError.bad_source_share(name, source.population) }
    if world.populations[from].first_date() >= founding.date {
      fail GrowError.late_source(name, source.population)
    }

    if source.share > 0.0 {
      sources.push(PlannedSource { population: from, share: source.share })
    }
  }

  if not (founding.total_share() - 1.0).abs() <= 1e-9 { fail GrowError.bad_share_total(name) }
  PlannedFounding { date: founding.date, sources }
}

fn planned_routes(world: World, numbers: Map<Text, Size>) -> List<List<Route>> {
  proved require has_numbers(world, numbers) and world.has_finite_foundings()

  claim succeeds == every migration in world.migrations { migration.is_valid_in(world) }
  claim if fails error { world.bears_out_alone(error) }
  claim if succeeds { has_routes(world, result) and is_covered_by(world, result) }

  var routes = List.filled(world.populations.size, List<Route>())
  for index, migration in world.migrations {
    from = number_of(migration.from, numbers)
    to = number_of(migration.to, numbers)
    check_migration(migration, index)
    both_founded = max(world.populations[from].first_date(), world.populations[to].first_date())
    start = max(migration.start else both_founded, both_founded)
    end = migration.end else F64.infinity()

    // The zeros and the diagonal of a migration matrix move nobody.
    if migration.rate > 0.0 and from != to and start < end {
      routes[to].push(Route { from, rate: migration.rate, start, end })
    }
  }

  routes
}

fn planned_pulses(world: World, numbers: Map<Text, Size>) -> List<PlannedPulse> {
  proved require has_numbers(world, numbers)

  claim succeeds == every pulse in world.pulses { pulse.is_valid_in(world) }
  claim if fails error { world.bears_out_alone(error) }
  claim if succeeds { has_pulses(world, result) }

  var planned = List<PlannedPulse>()
  for index, pulse in world.pulses {
    from = numbers.get(pulse.from) else fail GrowError.unknown_pulse_population(index, pulse.from)
    to = numbers.get(pulse.to) else fail GrowError.unknown_pulse_population(index, pulse.to)
    if not pulse.date.is_finite() { fail GrowError.bad_pulse_date(index) }
    if not is_share(pulse.share) { fail GrowError.bad_pulse_share(index) }
    if pulse.date < world.populations[from].first_date() {
      fail GrowError.early_pulse(index, pulse.from)
    }

    if pulse.date < world.populations[to].first_date() {
      fail GrowError.early_pulse(index, pulse.to)
    }

    planned.push(PlannedPulse { from, to, date: pulse.date, share: pulse.share })
  }

  planned
}

fn planned_tips(world: World, samples: [Sample], numbers: Map<Text, Size>) -> List<Tip> {
  proved require has_numbers(world, numbers)

  claim succeeds == every sample in samples { sample.is_valid_in(world) }
  claim never fails :never_meet(_, _)
  claim if fails error { world.bears_out(error, samples) }
  claim if succeeds {
    result.size == samples.size and every i, tip in result {
      tip.date.is_finite() and world.places(samples[i], tip.date, tip.population)
    }
  }

  var tips = List<Tip>()
  for sample in samples {
    if not sample.date.is_finite() { fail GrowError.bad_sample_date(sample.name) }
    population = number_of(sample.population, numbers)
    if sample.date < world.populations[population].first_date() {
      fail GrowError.early_sample(sample.name, sample.population)
    }

    tips.push(Tip { date: sample.date, population })
  }

  tips
}

fn check_migration(migration: Migration, index: Size) {
  if not (migration.rate == 0.0 or is_positive(migration.rate)) {
    fail GrowError.bad_migration_rate(migration.from, migration.to)
  }

  for bound in [migration.start, migration.end] {
    if bound is some(date) and not date.is_finite() { fail GrowError.bad_migration_date(index) }
  }

  if migration.start is some(start) and migration.end is some(end) and end < start {
    fail GrowError.backward_migration(index)
  }
}

fn check_population(population: Population) {
  claim succeeds == population.is_valid()

  if not is_positive(population.size) { fail GrowError.bad_size(population.name) }
  if population.founding is some(founding) and not founding.date.is_finite() {
    fail GrowError.bad_founding_date(population.name)
  }

  var previous_date = -F64.infinity()
  for index, resize in population.resizes {
    if not is_positive(resize.size) { fail GrowError.bad_size(population.name) }
    start = resize.start()
    if not (previous_date <= start <= resize.date and (resize.date - start).is_finite()) {
      fail GrowError.bad_resize(population.name, index)
    }

    if start < population.first_date() { fail GrowError.early_resize(population.name, index) }
    previous_date = resize.date
  }
}

fn population_numbers(world: World) -> Map<Text, Size> {
  claim succeeds == world.has_different_names()
  claim if succeeds { has_numbers(world, result) }
  claim if fails error {
    error is :duplicate_population(name) and world.repeats_name(name)
  }

  var numbers = Map<Text, Size>()
  for number, population in world.populations {
    if numbers.has(population.name) { fail GrowError.duplicate_population(population.name) }
    numbers[population.name] = number
  }

  numbers
}

fn number_of(name: Str, numbers: Map<Text, Size>) -> Size {
  numbers.get(name) else fail GrowError.unknown_population(name)
}

fn is_positive(number: F64) -> Bool { number > 0.0 and number.is_finite() }

fn is_share(number: F64) -> Bool { 0.0 <= number <= 1.0 }

// Whether the map has each population's number under its name, and nothing else.
spec fn has_numbers(world: World, numbers: Map<Text, Size>) -> Bool {
  (every name, number in numbers { world.is_named(number, name) })
    and every number, population in world.populations { numbers.get(population.name) == number }
}
