// Runs the package at sizes where anything quadratic or recursive would show, and prints the times.

import lineage { Founding, History, Migration, Population, Pulse, Resize, Sample, Source, World }
import random
import ./replay { replay }

data WrongSequence { sample: Size }
data WrongNames {}
data WrongCut { kept: Size }
data SlowCut { kept: Size, time: Duration }

// Populations in a ring, each of which has grown tenfold and trades with its two neighbors.
fn ring(count: Size, size: F64, rate: F64) -> World {
  resizes: List<Resize> = [Resize { since: -500.0, date: 0.0, size: 10.0 * size }]
  var world = World {
    populations: List.filled_by(count, i => Population { name: "{i}", size, resizes }),
  }

  for i in 0..count {
    next = (i + 1) % count
    world.migrations.push(Migration { from: "{i}", to: "{next}", rate })
    world.migrations.push(Migration { from: "{next}", to: "{i}", rate })
  }

  world
}

// Islands that were all settled from the first one.
fn star(count: Size) -> World {
  World {
    populations: List.filled_by(count, i => Population { name: "{i}", size: 100.0 }),
    migrations: List.filled_by(count, i => Migration { from: "0", to: "{i}", rate: 0.01 }),
  }
}

// Each island is founded from the one before it, and they all trade with the first.
fn chain(count: Size) -> World {
  var world = star(count)
  for i in 1..count {
    sources: List<Source> = [Source { population: "{i - 1}", share: 1.0 }]
    world.populations[i].founding = Founding { date: 0.01 * F64(i - count), sources }
    world.migrations.push(Migration { from: "{i}", to: "0", rate: 1e-7 })
  }

  world
}

// Two islands whose rate of migration keeps changing, with a pulse at each change.
fn seasons(count: Size) -> World {
  var world = star(2)
  for i in 0..count {
    date = -F64(i)
    world.migrations.push(Migration { from: "1", to: "0", rate: 0.1, start: date - 0.5, end: date })
    world.pulses.push(Pulse { from: "0", to: "1", date, share: 1.0 })
  }

  world
}

// Cuts the tree and the history down to samples 0, `step`, 2 × `step` and so on.
fn cut_to_every(step: Size, whole: History<u8>) {
  kept = whole.tree.sample_count.ceil_div(step)
  keep = List.filled_by(kept, i => i * step)
  start = Clock.monotonic()
  tree = whole.tree.cut(keep)
  history = whole.cut(keep)
  time = Clock.monotonic() - start

  if tree.nodes.size != 2 * kept - 1 or history.tree != tree { fail WrongCut { kept } }
  if step == 1 and history != whole { fail WrongCut { kept } }
  for at, sample in keep {
    if history.sequences[at] != whole.sequences[sample] { fail WrongSequence { sample } }
  }

  if time > 10s { fail SlowCut { kept, time } }
  Console.print("  tree and history cut to {tree.nodes.size} nodes in {time}")
}

// The samples go round the populations, and each is `gap` earlier than the one before.
fn run(title: Str, world: World, sample_count: Size, gap: F64, length: Size, rate: F64) {
  samples = List.filled_by(sample_count, i => Sample {
    name: "s{i}",
    date: -gap * F64(i),
    population: "{i % world.populations.size}",
  })

  var rng = random.new(1)
  original = List.filled_by(length, _ => "ACGT".bytes[rng.below(4)])
  start = Clock.monotonic()
  tree = lineage.grow(world, samples, edit rng)
  grown = Clock.monotonic()
  history = lineage.evolve(tree, original, "ACGT".bytes, rate, edit rng)
  evolved = Clock.monotonic()
  newick = lineage.to_newick(history.tree)
  if history.tree.names != samples.map(sample => sample.name) { fail WrongNames {} }

  for sample in [0, sample_count / 2, sample_count - 1] {
    sequence = replay(original, history.changes_to(sample))
    if sequence != history.sequences[sample] { fail WrongSequence { sample } }
  }

  moves = history.tree.nodes.sum(node => node.moves.size)
  changes = history.changes.sum(branch => branch.size)
  Console.print(
    "{title}: {moves} moves in {grown - start}, {changes} changes in {evolved - grown}, {newick.size} bytes of Newick"
  )

  for step in [1, 2, sample_count - 1] { cut_to_every(step, history) }
}

fn main() {
  run("a million samples", ring(10, 10_000.0, 0.001), 1_000_000, 0.0, 100, 1e-4)
  run("long sequences", ring(3, 1000.0, 0.01), 5000, 0.0, 30_000, 1e-4)
  run("a deep tree", ring(1, 1.0, 0.0), 300_000, 50.0, 100, 1e-4)
  run("many populations", star(100_000), 200_000, 0.0, 100, 1e-4)
  run("many moves", ring(300, 100.0, 0.5), 3000, 0.0, 100, 1e-4)
  run("many foundings", chain(100_000), 200_000, 0.0, 100, 1e-4)
  run("many pulses and dated migrations", seasons(100_000), 10_000, 10.0, 100, 1e-4)
}
