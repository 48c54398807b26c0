// What happens depends on how long things last, and not on where the calendar begins.

import lineage { Founding, Pulse, Resize, Source, Tree }
import random
import ./helpers { grow_from, islands, samples_of, village }

// The gap between neighboring dates near 1e18. So whole ticks are exact at each origin.
const tick = 128.0

type Ticks = Int where -8 <= it <= 8

fn each_origin() -> F64 { each(2000.0, 1.7e15, 1e17, 1e18, -1e18) }

fn date_of(ticks: Ticks, origin: F64) -> F64 { origin + tick * F64(ticks) }

// When samples are taken in each of two islands, and when the first one changes its size.
data Dates { in_a: List<Ticks>, in_b: List<Ticks>, resizes: List<Ticks> }

fn Dates.grow(self, origin: F64, seed: Int) -> Tree {
  var world = islands(500.0, 0.002), samples = samples_of(2, "a", origin)
  for i, ticks in @resizes.sorted() {
    size = if i % 2 == 0 { 100.0 } else { 900.0 }
    world.populations[0].resizes.push(Resize { date: date_of(ticks, origin), size })
  }

  for ticks in @in_a { samples += samples_of(1, "a", date_of(ticks, origin)) }
  for ticks in @in_b { samples += samples_of(1, "b", date_of(ticks, origin)) }
  grow_from(seed, world, samples)
}

test "the same merges and moves happen in any calendar" (dates: Dates, seed: Int) {
  origin = each_origin()
  tree = dates.grow(0.0, seed)
  for i, node in dates.grow(origin, seed).nodes {
    expect node.parent == tree.nodes[i].parent and node.moves.size == tree.nodes[i].moves.size
    expect (node.date - origin - tree.nodes[i].date).abs() <= tick / 2.0
  }
}

// "b" is founded, trades with "a" for a while, and sends it a pulse.
fn grow_dated_islands(origin: F64, seed: Int) -> Tree {
  var world = islands(500.0, 0.002)
  sources: List<Source> = [Source { population: "a", share: 1.0 }]
  world.populations[1].founding = Founding { date: date_of(-3, origin), sources }
  world.migrations[0].end = date_of(-2, origin)
  world.migrations[1].start = date_of(-1, origin)
  world.pulses = [Pulse { from: "b", to: "a", date: date_of(-2, origin), share: 0.4 }]
  grow_from(seed, world, samples_of(4, "a", origin) + samples_of(4, "b", origin))
}

test "a dated world has the same merges and moves in any calendar" (seed: Int) {
  tree = grow_dated_islands(0.0, seed)
  for i, node in grow_dated_islands(each_origin(), seed).nodes {
    expect node.parent == tree.nodes[i].parent
    expect node.moves.map(move => move.cause) == tree.nodes[i].moves.map(move => move.cause)
  }
}

// Returns each node's sequence, whose symbols count the changes at their positions.
fn count_changes(dates: [Ticks], origin: F64, seed: Int) -> List<List<Int>> {
  samples = dates.flat_map(ticks => samples_of(1, "a", date_of(ticks, origin)))

  // Lineages merge at once in so small a population, so each branch lasts whole ticks.
  var rng = random.new(seed)
  tree = lineage.grow(village(1e-30), samples_of(1, "a", origin) + samples, edit rng)
  lineage.evolve_with(tree, [0, 0, 0], 0.02, edit rng, (n, edit _) => n + 1).sequences
}

test "the same changes happen in any calendar" (dates: List<Ticks>, seed: Int) {
  expect count_changes(dates, each_origin(), seed) == count_changes(dates, 0.0, seed)
}
