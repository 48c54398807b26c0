// Turns the caller's world and samples into a plan, or says why there can't be one.

part agreement, proofs/planning

import ./checks { has_numbers }
import ./instants { Instant, Itinerary, Stop, distant_past }
import ./meeting
import ./plan { Among, Plan, PlannedFounding, PlannedPulse, PlannedSource, Route, first_sample }
import ./separation
import ./sizes
import ./tree { Tip }
import ./world { GrowError, Migration, Population, Sample, World }

pub fn make_plan(world: World, samples: [Sample]) -> Plan {
  claim if succeeds { is_plan_for(result, world, samples) and result.is_valid() }
  claim succeeds == (world.is_valid_with(samples) and not world.can_strand(samples))
  claim (fails :never_meet(_, _)) == (world.is_valid_with(samples) and world.can_strand(samples))
  claim if fails :never_meet(a, b) { world.can_strand_in_named(samples, a, b) }
  claim if fails error { world.bears_out(error, samples) }
  claim terminates

  plan = checked_plan(world, samples)
  proof search_judges_world(world, samples, plan)
  if separation.find_separated(plan) is some((a, b)) {
    fail GrowError.never_meet(world.populations[min(a, b)].name, world.populations[max(a, b)].name)
  }

  plan
}

// Each part is checked as it's planned, so this order decides which of several faults is reported.
fn checked_plan(world: World, samples: [Sample]) -> Plan {
  claim succeeds == world.is_valid_with(samples)
  claim if succeeds { is_plan_for(result, world, samples) and result.is_valid() }
  claim if fails error { world.bears_out(error, samples) }
  claim never fails :never_meet(_, _)

  checks.check_basics(world, samples)
  numbers = checks.population_numbers(world)
  foundings = planned_foundings(world, numbers)
  routes = planned_routes(world, numbers)
  pulses = planned_pulses(world, numbers)
  tips = planned_tips(world, samples, numbers)
  periods = world.populations.map(population => sizes.periods(population.size, population.resizes))
  plan = Plan { tips, routes, periods, foundings, pulses, generation: world.generation }
  proof valid_world_gives_valid_plan(world, samples, plan)
  plan
}

fn planned_foundings(world: World, numbers: Map<Text, Size>) -> List<PlannedFounding?> {
  proved require has_numbers(world, numbers) and world.has_finite_foundings()

  claim succeeds
    == every population in world.populations { population.has_valid_founding_in(world) }
  claim if fails error { world.bears_out_alone(error) }
  claim if succeeds { has_foundings(world, result) }

  var planned = List<PlannedFounding?>()
  for population in world.populations { planned.push(planned_founding(world, population, numbers)) }
  planned
}

fn planned_founding(
  world: World,
  population: Population,
  numbers: Map<Text, Size>,
) -> PlannedFounding? {
  proved require has_numbers(world, numbers) and population.has_finite_founding()

  claim succeeds == population.has_valid_founding_in(world)
  claim if fails error { population.has_faulty_founding(error, world) }
  claim if succeeds { is_founded_as(world, population, result) }

  founding = try population.founding
  var sources = List<PlannedSource>()
  for at, source in founding.sources {
    invariant every kept in sources { world.draws_on(founding, kept.population) }
    invariant every done in founding.sources[..at] {
      if done.share > 0.0 {
        any kept in sources { numbers.get(done.population) == kept.population }
      }
    }

    from = checks.check_source(world, source, population.name, founding.date, numbers)
    if source.share > 0.0 {
      sources.push(PlannedSource { population: from, share: source.share })
    }
  }

  checks.check_share_total(founding, population.name)
  PlannedFounding { date: founding.date, sources }
}

fn planned_routes(world: World, numbers: Map<Text, Size>) -> List<List<Route>> {
  proved require has_numbers(world, numbers) and world.has_finite_foundings()

  claim succeeds == every migration in world.migrations { migration.is_valid_in(world) }
  claim if fails error { world.bears_out_alone(error) }
  claim if succeeds { has_routes(world, result) and is_covered_by(world, result) }

  var routes = List.filled(world.populations.size, List<Route>())
  for index, migration in world.migrations {
    (from, to) = checks.check_migration(migration, index, numbers)
    both_founded = max(world.populations[from].first_date(), world.populations[to].first_date())
    start = max(migration.start else both_founded, both_founded)
    end = migration.end else F64.infinity()

    // The zeros and the diagonal of a migration matrix move nobody.
    if migration.rate > 0.0 and from != to and start < end {
      routes[to].push(Route { from, rate: migration.rate, start, end })
    }
  }

  routes
}

fn planned_pulses(world: World, numbers: Map<Text, Size>) -> List<PlannedPulse> {
  proved require has_numbers(world, numbers)

  claim succeeds == every pulse in world.pulses { pulse.is_valid_in(world) }
  claim if fails error { world.bears_out_alone(error) }
  claim if succeeds { has_pulses(world, result) }

  var planned = List<PlannedPulse>()
  for index, pulse in world.pulses {
    (from, to) = checks.check_pulse(world, pulse, index, numbers)
    planned.push(PlannedPulse { from, to, date: pulse.date, share: pulse.share })
  }

  planned
}

fn planned_tips(world: World, samples: [Sample], numbers: Map<Text, Size>) -> List<Tip> {
  proved require has_numbers(world, numbers)

  claim succeeds == every sample in samples { sample.is_valid_in(world) }
  claim never fails :never_meet(_, _)
  claim if fails error { world.bears_out(error, samples) }
  claim if succeeds {
    result.size == samples.size and every i, tip in result {
      tip.date.is_finite() and world.places(samples[i], tip.date, tip.population)
    }
  }

  var tips = List<Tip>()
  for sample in samples {
    population = checks.check_sample(world, sample, numbers)
    tips.push(Tip { date: sample.date, population })
  }

  tips
}
