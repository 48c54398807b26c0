// Random dated worlds, crowded onto a few dates so that ties are common. A slow model follows each
// sample by itself through every date, and calls none of the package's code.

import lineage { Founding, Migration, Move, Pulse, Sample, Source, Tree, World }
import random { Rng }
import ./helpers { grow_from, moves_of, refusal, towns }

const names: List<Text> = ["a", "b", "c", "d"]

// Draws the parts of a valid world.
data Dice { rng: Rng, dates: List<F64> }

fn Dice.pick<T: Owned + Copy>(edit self, choices: [T]) -> T { choices[@rng.below(choices.size)] }

fn Dice.date(edit self) -> F64 { @pick(@dates) }

fn Dice.bound(edit self) -> F64? {
  if @rng.chance(0.5) { @date() } else { none }
}

fn Dice.world(edit self) -> World {
  var world = towns(names), order = copy names
  @rng.shuffle(edit order)
  for at, name in order {
    date = @bound() else continue
    older = order[..at].filter(source => founded(world, source) < date)
    if older.is_empty() { continue }
    shares = @pick([[1.0, 0.0], [0.25, 0.75]])
    sources = shares.map(share => Source { population: @pick(older), share })
    world.populations[number_of(name)].founding = Founding { date, sources }
  }

  for _ in 0..@rng.below(8) {
    (from, to, rate) = (@pick(names), @pick(names), @pick([0.0, 0.02, 0.05]))
    migration = Migration { from, to, rate, start: @bound(), end: @bound() }
    if migration.start is some(start) and migration.end is some(end) and end < start { continue }
    world.migrations.push(migration)
  }

  for _ in 0..@rng.below(7) {
    (from, to, date) = (@pick(names), @pick(names), @date())
    if date < founded(world, from) or date < founded(world, to) { continue }
    world.pulses.push(Pulse { from, to, date, share: @pick([0.0, 0.5, 1.0, 1.0]) })
  }

  world
}

fn Dice.samples(edit self, world: World) -> List<Sample> {
  List.filled_by(2 + @rng.below(3), _ => {
    population = @pick(names)
    Sample { name: "", date: max(@date(), founded(world, population)), population }
  })
}

fn number_of(name: Text) -> Size { names.find(name) else panic("it's one of the names") }

fn founded(world: World, name: Text) -> F64 {
  world.populations[number_of(name)].founding?.date else -F64.infinity()
}

// The first and last dates of each stretch of time in which migrants go this way.
fn contacts(world: World, from: Text, to: Text) -> List<(F64, F64)> {
  both_exist = max(founded(world, from), founded(world, to))
  world.migrations
    .filter(given => given.from == from and given.to == to and given.rate > 0.0)
    .map(given => (max(given.start else both_exist, both_exist), given.end else F64.infinity()))
    .filter(((start, end)) => start < end)
}

// Where migration can take lineages from these places, just before a date.
fn after_migration(world: World, take places: Set<Text>, date: F64) -> Set<Text> {
  for _ in 1..names.size {
    for to in places.keys() {
      for from in names {
        if contacts(world, from, to).any(((start, end)) => start < date <= end) { places.add(from) }
      }
    }
  }

  places
}

fn last_places(world: World, sample: Sample, dates: [F64]) -> Set<Text> {
  var places = Set<Text>()
  for date in dates.reversed() {
    if sample.date == date { places.add(sample.population) }
    for pulse in world.pulses.reversed() {
      if pulse.date != date or not places.has(pulse.to) { continue }
      if pulse.share == 1.0 { places.retain(place => place != pulse.to) }
      if pulse.share > 0.0 { places.add(pulse.from) }
    }

    for population in world.populations {
      founding = population.founding else continue
      if founding.date != date or not places.has(population.name) { continue }
      places.retain(place => place != population.name)
      for source in founding.sources {
        if source.share > 0.0 { places.add(source.population) }
      }
    }

    places = after_migration(world, places, date)
  }

  places
}

// Every pair of populations in which two lineages could be left apart for good.
fn strandings(world: World, samples: [Sample], dates: [F64]) -> List<(Text, Text)> {
  onward = names.map(name => after_migration(world, Set.of([name]), dates[0]))
  dead_ends = names.filter(a => onward[number_of(a)].all(b => onward[number_of(b)].has(a)))
  ends = samples.map(sample => last_places(world, sample, dates).intersection(Set.of(dead_ends)))
  var pairs = List<(Text, Text)>()
  for j in 0..samples.size {
    for a in ends[..j].flat_map(places => places.keys()) {
      for b in ends[j] {
        if not onward[number_of(a)].has(b) { pairs.extend([(a, b), (b, a)]) }
      }
    }
  }

  pairs
}

fn is_allowed(move: Move, world: World) -> Bool {
  (from, to) = (names[move.from], names[move.to])
  from != to and match move.cause {
    :migration => contacts(world, from, to).any(((start, end)) => start <= move.date <= end)
    :pulse => world.pulses.any(
      pulse => pulse.from == from
        and pulse.to == to
        and pulse.date == move.date
        and pulse.share > 0.0
    )
    :founding => world.populations[move.to].founding is some(founding)
      and founding.date == move.date
      and founding.sources.any(source => source.population == from and source.share > 0.0)
  }
}

// Expects that nothing would have forced a lineage out of a population between these dates.
fn expect_fair_stay(world: World, population: Size, earliest: F64, latest: F64) {
  name = names[population]
  expect founded(world, name) <= earliest <= latest
  expect not world.pulses.any(
    pulse => pulse.to == name
      and pulse.from != name
      and pulse.share == 1.0
      and earliest < pulse.date < latest
  )
}

fn expect_allowed_moves_and_stays(tree: Tree, world: World) {
  expect moves_of(tree).all(move => is_allowed(move, world))
  expect tree.nodes[tree.root()].moves.is_empty()
  for node in tree.nodes {
    parent = node.parent else continue
    var date = node.date
    for move in node.moves {
      expect_fair_stay(world, move.to, move.date, date)
      date = move.date
    }

    expect_fair_stay(world, tree.nodes[parent].population, tree.nodes[parent].date, date)
  }
}

test "a dated world is refused if it could strand lineages, and otherwise gives a true history" {
  set_time_limit(120s)

  // No date lies between one and the next in the second calendar.
  (origin, gap) = each((-40.0, 20.0), (1e18, 128.0))
  dates = List.filled_by(4, i => origin + gap * F64(i))
  var dice = Dice { rng: random.new(1), dates }, refusals = 0
  for seed in 0..10_000 {
    world = dice.world()
    samples = dice.samples(world)
    pairs = strandings(world, samples, dates)
    if pairs.is_empty() {
      expect_allowed_moves_and_stays(grow_from(seed, world, samples), world)
    } else {
      expect grow_from(seed, world, samples) fails :never_meet(a, b) and pairs.has((a, b))
      refusals += 1
    }
  }

  expect 2000 < refusals < 8000
}

fn with_migration(world: World, from: Text, to: Text, start: F64?) -> World {
  World { ..world, migrations: world.migrations + [Migration { from, to, rate: 0.1, start }] }
}

test "a refusal says what's true of its world, and which kind of migration would help" {
  dates: List<F64> = [-40.0, -20.0, 0.0, 20.0]
  var dice = Dice { rng: random.new(3), dates }, refusals = 0
  for _ in 0..1000 {
    world = dice.world()
    samples = dice.samples(world)
    message = refusal(world, samples) else continue
    refusals += 1

    // The model only says that they could be, so the message mustn't say more.
    named = strandings(world, samples, dates).filter(
      ((a, b)) => message.starts_with("lineages could be left apart for good in '{a}' and '{b}': ")
    )

    expect not named.is_empty()

    (a, b) = named[0]
    expect message.contains("far enough back, no migration brings them together")
    expect refusal(with_migration(world, a, b, start: none), samples) != message
    expect message.contains("one with a start isn't enough")
    expect refusal(with_migration(world, a, b, start: -1e6), samples) is not none
  }

  expect refusals > 200
}

test "a dated world with extreme numbers gives a true history or a fitting reason" {
  dates: List<F64> = [-1e300, -1.0, 0.0, 5e-324, 1e18]
  amounts: List<F64> = [5e-324, 1e-20, 0.5, 30.0, 1e20, 1.7e308]
  var dice = Dice { rng: random.new(2), dates }, trees = 0
  for seed in 0..5000 {
    var world = dice.world()
    for edit population in world.populations { population.size = dice.pick(amounts) }
    for edit migration in world.migrations { migration.rate = dice.pick(amounts) }
    samples = dice.samples(world)
    pairs = strandings(world, samples, dates)
    tree = grow_from(seed, world, samples, max_moves: 200) catch error {
      expect match error {
        :never_meet(a, b) => pairs.has((a, b))
        :too_many_moves(_) => pairs.is_empty()
        :out_of_range => pairs.is_empty() and can_overflow(world)
        else => false
      }

      continue
    }

    expect pairs.is_empty()
    expect_allowed_moves_and_stays(tree, world)
    trees += 1
  }

  expect trees > 500
}

fn can_overflow(world: World) -> Bool {
  amounts = world.populations.map(given => given.size) + world.migrations.map(given => given.rate)
  amounts.any(amount => not 1e-20 <= amount <= 1e20)
}
