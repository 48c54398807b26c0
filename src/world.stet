// What the caller describes, and the checks on it. Dates count forward in any one unit, such as
// years, and every rate is per that unit.

part errors, moves, plan, stranding, trails, validity

import ./appointments { schedule }
import ./instants { Instant, Stop, Trail, distant_past }
import ./meeting
import ./reach
import ./sizes { Period, Resize }
import ./tree { Move, Node, Tip }

pub data World {
  populations: List<Population>,
  migrations: List<Migration> = [],
  pulses: List<Pulse> = [],  // Those that share a date happen in this order.
  // How long a generation lasts. Two lineages that share a population merge at a rate of 1 / size
  // per generation.
  generation: F64 = 1.0,
}

pub data Population {
  name: Text,
  // The size before any resize. It counts copies of the sequence, so it's 2N for N diploids.
  size: F64,
  resizes: List<Resize> = [],  // Earliest first.
  founding: Founding? = none,  // Without one, it has always existed.
}

// The population doesn't exist before this date. Each of its lineages is traced back from there to
// one of the sources, whose shares add up to 1.
pub data Founding { date: F64, sources: List<Source> }

pub data Source { population: Text, share: F64 }

// Forward in time, the share of `to` that's replaced by migrants from `from` in a unit of time. So
// a lineage in `to` is traced back to `from` at this rate. It's one-way, and only runs while both
// populations exist.
pub data Migration { from: Text, to: Text, rate: F64, start: F64? = none, end: F64? = none }

// On this date, a share of `to` is replaced at once by migrants from `from`. So each lineage in
// `to` is traced back to `from` with that chance.
pub data Pulse { from: Text, to: Text, date: F64, share: F64 }

pub data Sample { name: Text, date: F64, population: Text }

pub fn make_plan(world: World, samples: [Sample]) -> Plan {
  claim if succeeds { result.is_for(world, samples) and result.is_valid() }
  claim succeeds == (world.is_valid_with(samples) and not world.can_strand(samples))
  claim (fails :never_meet(_, _)) == (world.is_valid_with(samples) and world.can_strand(samples))
  claim if fails :never_meet(a, b) { world.can_strand_in_named(samples, a, b) }
  claim if fails error { world.bears_out(error, samples) }
  claim terminates

  plan = world.checked_plan(samples)
  proof search_judges_world(world, samples, plan)
  if plan.find_separated() is some((a, b)) {
    fail GrowError.never_meet(world.populations[min(a, b)].name, world.populations[max(a, b)].name)
  }

  plan
}

fn World.checked_plan(self, samples: [Sample]) -> Plan {
  claim succeeds == @is_valid_with(samples)
  claim if succeeds { result.is_for(self, samples) and result.is_valid() }
  claim if fails error { @bears_out(error, samples) }
  claim never fails :never_meet(_, _)

  if samples.is_empty() { fail GrowError.no_samples }
  if not is_positive(@generation) { fail GrowError.bad_generation }
  for population in @populations { population.check() }

  numbers = @population_numbers()
  foundings = @planned_foundings(numbers)
  routes = @routes(numbers)
  pulses = @planned_pulses(numbers)
  tips = @tips(samples, numbers)
  periods = @populations.map(population => sizes.periods(population.size, population.resizes))
  plan = Plan { tips, routes, periods, foundings, pulses, generation: @generation }
  proof valid_world_gives_valid_plan(self, samples, plan)
  plan
}

fn World.planned_foundings(self, numbers: Map<Text, Size>) -> List<PlannedFounding?> {
  proved require @has_numbers(numbers) and @has_finite_foundings()

  claim succeeds == every population in @populations { population.has_valid_founding_in(self) }
  claim if fails error { @bears_out_alone(error) }
  claim if succeeds { @has_foundings(result) }

  var planned = List<PlannedFounding?>()
  for population in @populations { planned.push(@planned_founding(population, numbers)) }
  planned
}

fn World.planned_founding(
  self,
  population: Population,
  numbers: Map<Text, Size>,
) -> PlannedFounding? {
  proved require @has_numbers(numbers) and population.has_finite_founding()

  claim succeeds == population.has_valid_founding_in(self)
  claim if fails error { population.has_faulty_founding(error, self) }
  claim if succeeds { @is_founded_as(population, result) }

  founding = try population.founding
  name = population.name
  var sources = List<PlannedSource>()
  for at, source in founding.sources {
    invariant every kept in sources { @draws_on(founding, kept.population) }
    invariant every done in founding.sources[..at] {
      if done.share > 0.0 {
        any kept in sources { numbers.get(done.population) == kept.population }
      }
    }

    from =
      numbers.get(source.population) else fail GrowError.unknown_source(name, source.population)
    if not is_share(source.share) { fail GrowError.bad_source_share(name, source.population) }
    if @populations[from].first_date() >= founding.date {
      fail GrowError.late_source(name, source.population)
    }

    if source.share > 0.0 {
      sources.push(PlannedSource { population: from, share: source.share })
    }
  }

  if not (founding.total_share() - 1.0).abs() <= 1e-9 { fail GrowError.bad_share_total(name) }
  PlannedFounding { date: founding.date, sources }
}

internal fn Founding.total_share(self) -> F64 { @sources.sum(source => source.share) }

fn Population.first_date(self) -> F64 { @founding?.date else -F64.infinity() }

fn World.routes(self, numbers: Map<Text, Size>) -> List<List<Route>> {
  proved require @has_numbers(numbers) and @has_finite_foundings()

  claim succeeds == every migration in @migrations { migration.is_valid_in(self) }
  claim if fails error { @bears_out_alone(error) }
  claim if succeeds { @has_routes(result) and @is_covered_by(result) }

  var routes = List.filled(@populations.size, List<Route>())
  for index, migration in @migrations {
    from = number_of(migration.from, numbers)
    to = number_of(migration.to, numbers)
    migration.check(index)
    both_founded = max(@populations[from].first_date(), @populations[to].first_date())
    start = max(migration.start else both_founded, both_founded)
    end = migration.end else F64.infinity()

    // The zeros and the diagonal of a migration matrix move nobody.
    if migration.rate > 0.0 and from != to and start < end {
      routes[to].push(Route { from, rate: migration.rate, start, end })
    }
  }

  routes
}

fn World.planned_pulses(self, numbers: Map<Text, Size>) -> List<PlannedPulse> {
  proved require @has_numbers(numbers)

  claim succeeds == every pulse in @pulses { pulse.is_valid_in(self) }
  claim if fails error { @bears_out_alone(error) }
  claim if succeeds { @has_pulses(result) }

  var planned = List<PlannedPulse>()
  for index, pulse in @pulses {
    from = numbers.get(pulse.from) else fail GrowError.unknown_pulse_population(index, pulse.from)
    to = numbers.get(pulse.to) else fail GrowError.unknown_pulse_population(index, pulse.to)
    if not pulse.date.is_finite() { fail GrowError.bad_pulse_date(index) }
    if not is_share(pulse.share) { fail GrowError.bad_pulse_share(index) }
    if pulse.date < @populations[from].first_date() {
      fail GrowError.early_pulse(index, pulse.from)
    }

    if pulse.date < @populations[to].first_date() { fail GrowError.early_pulse(index, pulse.to) }
    planned.push(PlannedPulse { from, to, date: pulse.date, share: pulse.share })
  }

  planned
}

fn World.tips(self, samples: [Sample], numbers: Map<Text, Size>) -> List<Tip> {
  proved require @has_numbers(numbers)

  claim succeeds == every sample in samples { sample.is_valid_in(self) }
  claim never fails :never_meet(_, _)
  claim if fails error { @bears_out(error, samples) }
  claim if succeeds {
    result.size == samples.size and every i, tip in result {
      tip.date.is_finite() and @places(samples[i], tip.date, tip.population)
    }
  }

  var tips = List<Tip>()
  for sample in samples {
    if not sample.date.is_finite() { fail GrowError.bad_sample_date(sample.name) }
    population = number_of(sample.population, numbers)
    if sample.date < @populations[population].first_date() {
      fail GrowError.early_sample(sample.name, sample.population)
    }

    tips.push(Tip { date: sample.date, population })
  }

  tips
}

fn Migration.check(self, index: Size) {
  if not (@rate == 0.0 or is_positive(@rate)) { fail GrowError.bad_migration_rate(@from, @to) }
  for bound in [@start, @end] {
    if bound is some(date) and not date.is_finite() { fail GrowError.bad_migration_date(index) }
  }

  if @start is some(start) and @end is some(end) and end < start {
    fail GrowError.backward_migration(index)
  }
}

fn Population.check(self) {
  claim succeeds == @is_valid()

  if not is_positive(@size) { fail GrowError.bad_size(@name) }
  if @founding is some(founding) and not founding.date.is_finite() {
    fail GrowError.bad_founding_date(@name)
  }

  var previous_date = -F64.infinity()
  for index, resize in @resizes {
    if not is_positive(resize.size) { fail GrowError.bad_size(@name) }
    start = resize.start()
    if not (previous_date <= start <= resize.date and (resize.date - start).is_finite()) {
      fail GrowError.bad_resize(@name, index)
    }

    if start < @first_date() { fail GrowError.early_resize(@name, index) }
    previous_date = resize.date
  }
}

fn World.population_numbers(self) -> Map<Text, Size> {
  claim succeeds == @has_different_names()
  claim if succeeds { @has_numbers(result) }
  claim if fails error { error is :duplicate_population(name) and @repeats_name(name) }

  var numbers = Map<Text, Size>()
  for number, population in @populations {
    if numbers.has(population.name) { fail GrowError.duplicate_population(population.name) }
    numbers[population.name] = number
  }

  numbers
}

fn number_of(name: Str, numbers: Map<Text, Size>) -> Size {
  numbers.get(name) else fail GrowError.unknown_population(name)
}

fn is_positive(number: F64) -> Bool { number > 0.0 and number.is_finite() }

fn is_share(number: F64) -> Bool { 0.0 <= number <= 1.0 }

pub spec fn World.is_named(self, population: Int, name: Str) -> Bool {
  0 <= population < @populations.size and @populations[population].name == name
}

// Whether these are the sample's date and the number of its population.
pub spec fn World.places(self, sample: Sample, date: F64, population: Int) -> Bool {
  date == sample.date and @is_named(population, sample.population)
}

// Whether this is the route that a migration makes, cut to the time when both populations exist.
internal spec fn World.makes_route(self, migration: Migration, to: Int, route: Route) -> Bool {
  @joins(migration, route.from, to)
    and route.start == max(
      migration.start else -F64.infinity(),
      max(@populations[route.from].first_date(), @populations[to].first_date()),
    )
    and route.end == (migration.end else F64.infinity())
    and route.start < route.end
    and migration.has_finite_dates()
}

internal spec fn World.has_routes(self, routes: [List<Route>]) -> Bool {
  every to, sources in routes {
    every route in sources {
      any migration in @migrations { @makes_route(migration, to, route) }
    }
  }
}

// Whether no migration that moves anybody is missing from the routes.
internal spec fn World.is_covered_by(self, routes: [List<Route>]) -> Bool {
  routes.size == @populations.size
    and every migration in @migrations { @is_routed(migration, routes) }
}

internal spec fn World.is_routed(self, migration: Migration, routes: [List<Route>]) -> Bool {
  every to in 0..routes.size {
    every from in 0..routes.size {
      if @ever_runs(migration, from, to) {
        any route in routes[to] { route.from == from and @makes_route(migration, to, route) }
      }
    }
  }
}

internal spec fn World.has_foundings(self, planned: [PlannedFounding?]) -> Bool {
  planned.size == @populations.size
    and every i, population in @populations { @is_founded_as(population, planned[i]) }
}

internal spec fn World.is_founded_as(
  self,
  population: Population,
  planned: PlannedFounding?,
) -> Bool {
  given = population.founding else return planned is none
  founding = planned else return false
  founding.date == given.date
    and (every source in founding.sources { @draws_on(given, source.population) })
    and every from in 0..@populations.size {
      if @draws_on(given, from) {
        any source in founding.sources { source.population == from }
      }
    }
}

internal spec fn World.has_pulses(self, planned: [PlannedPulse]) -> Bool {
  planned.size == @pulses.size and every i, pulse in @pulses {
    @is_named(planned[i].from, pulse.from)
      and @is_named(planned[i].to, pulse.to)
      and planned[i].date == pulse.date
      and planned[i].share == pulse.share
  }
}

// Whether the map has each population's number under its name, and nothing else.
spec fn World.has_numbers(self, numbers: Map<Text, Size>) -> Bool {
  (every name, number in numbers { @is_named(number, name) })
    and every number, population in @populations { numbers.get(population.name) == number }
}

pub spec fn Plan.is_for(self, world: World, samples: [Sample]) -> Bool {
  @tips.size == samples.size
    and (every i, tip in @tips { world.places(samples[i], tip.date, tip.population) })
    and world.has_routes(@routes)
    and world.is_covered_by(@routes)
    and world.has_foundings(@foundings)
    and world.has_pulses(@pulses)
}

proof fn valid_world_gives_valid_plan(world: World, samples: [Sample], plan: Plan) {
  require world.is_valid_with(samples), plan.is_for(world, samples)

  claim every tip in plan.tips { plan.exists_on(tip.population, tip.date) }
  claim plan.has_valid_foundings()
  claim plan.has_valid_pulses()
  claim plan.has_valid_routes()

  prove every p, population in world.populations { plan.first_date(p) == population.first_date() }
}
