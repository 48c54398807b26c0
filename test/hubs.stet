// Grows worlds whose hubs are often replaced, where trying each migration again after each pulse
// would take minutes.

import lineage { Migration, Population, Pulse, Sample, Tree, World }
import random { Rng }
import tasks

type WrongOutcome = refused | not_refused | another_tree

// A hub that trades with each island, and is replaced by each in turn.
fn hub_world(island_count: Size, start: F64?) -> World {
  var world = World { populations: [Population { name: "hub", size: 100.0 }] }
  for number in 0..island_count {
    island = "{number}"
    world.populations.push(Population { name: island, size: 100.0 })
    world.migrations.push(Migration { from: "hub", to: island, rate: 0.01, start })
    world.migrations.push(Migration { from: island, to: "hub", rate: 1e-7, start })
    world.pulses.push(Pulse { from: island, to: "hub", date: F64(number), share: 1.0 })
  }

  world
}

// Up to three hubs, which are replaced over and over. Migrations or pulses may bring lineages back
// to them, and the islands may be replaced too. Unless the migrations have a start, they can take
// every lineage to the first hub.
fn random_hub_world(start: F64?, edit rng: Rng) -> World {
  names: List<Text> = ["hub", "port", "fort"]
  hubs = names.first_items(1 + rng.below(3))
  var world = World { populations: hubs.map(name => Population { name, size: 100.0 }) }
  for hub in hubs {
    world.migrations.push(Migration { from: "hub", to: hub, rate: 0.01, start })
  }

  // Each is the share of the islands that it applies to.
  (trading, ending) = (random_share(edit rng), random_share(edit rng))
  (raided, replaced) = (random_share(edit rng), random_share(edit rng))
  for number in 0..100_000 {
    (island, hub, date) = ("{number}", hubs[rng.below(hubs.size)], F64(rng.below(100_000)))
    world.populations.push(Population { name: island, size: 100.0 })
    world.migrations.push(Migration { from: hub, to: island, rate: 0.01, start })
    world.pulses.push(Pulse { from: island, to: hub, date, share: 1.0 })

    end = if rng.chance(ending) { date } else { none }
    if rng.chance(trading) {
      world.migrations.push(Migration { from: island, to: hub, rate: 1e-7, start, end })
    }

    if rng.chance(raided) {
      share = if rng.chance(replaced) { 1.0 } else { 0.5 }
      world.pulses.push(Pulse { from: hub, to: island, date: F64(rng.below(100_000)), share })
    }
  }

  world
}

fn random_share(edit rng: Rng) -> F64 { [0.0, 0.5, 1.0][rng.below(3)] }

// The tree of two samples from the hub, or none if they could be left apart. It fails if that takes
// long.
fn grow_quickly(title: Str, world: World) -> Tree? {
  samples = List.filled(2, Sample { name: "", date: 100_000.0, population: "hub" })
  start = Clock.monotonic()
  tree = tasks.isolated(
    limits: tasks.Limits { cpu: :total(5s) },
    () => grow_unless_apart(world, samples),
  )
  Console.print("{title}: {Clock.monotonic() - start}")
  tree
}

fn grow_unless_apart(world: World, samples: [Sample]) -> Tree? {
  var rng = random.new(7)
  lineage.grow(world, samples, edit rng) catch :never_meet(_, _) { return none }
}

fn main() {
  tree = grow_quickly("a hub", hub_world(100_000, start: none)) else fail WrongOutcome.refused
  moves = tree.nodes.sum(node => node.moves.size)
  if moves != 160 or tree.nodes[tree.root()].date.to_fixed(2) != "95888.18" {
    fail WrongOutcome.another_tree
  }

  if grow_quickly("a hub with starts", hub_world(100_000, start: -1.0)) is not none {
    fail WrongOutcome.not_refused
  }

  var rng = random.new(1)
  for number in 0..12 {
    start = if number % 3 == 2 { -1.0 } else { none }
    is_refused = grow_quickly("random hubs {number}", random_hub_world(start, edit rng)) is none
    if is_refused and start is none { fail WrongOutcome.refused }
    if not is_refused and start is not none { fail WrongOutcome.not_refused }
  }
}
