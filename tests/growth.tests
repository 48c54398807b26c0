// Trees are compared with what coalescent theory says of them.

import lineage { Migration, Population, Resize, World }
import random
import ./helpers {
  estimate, expect_equal_shares, expect_shares, grow_from, islands, many_trees, root_date,
  samples_of, village,
}

test "ten samples have the expected height and length" {
  trees = many_trees(World { ..village(40.0), generation: 25.0 }, samples_of(10, "a", 2000.0))
  expect estimate(trees.map(tree => 2000.0 - root_date(tree))).fits(2.0 * 1000.0 * 0.9)
  expect estimate(trees.map(tree => tree.total_length())).fits(2.0 * 1000.0 * 7129.0 / 2520.0)
}

test "every pair is as likely to merge first" {
  (count, pairs) = each((4, 6.0), (9, 36.0))
  trees = many_trees(village(1.0), samples_of(count, "a"))
  for b in 0..count {
    for a in 0..b {
      hits = trees.map(tree => tree.nodes[a].parent == count and tree.nodes[b].parent == count)
      expect estimate(hits.map(hit => F64(Int(hit)))).fits(1.0 / pairs)
    }
  }
}

test "an old sample can't merge until its date, whatever the order of the samples" {
  trees = many_trees(village(100.0), samples_of(1, "a", -50.0) + samples_of(2, "a"))
  expect trees.all(tree => root_date(tree) <= -50.0)
  merged_early = trees.map(tree => F64(Int(tree.nodes[3].date > -50.0)))
  expect estimate(merged_early).fits(1.0 - (-0.5).exp())
}

test "on two islands, a pair takes 2N to merge, and 1 / 2m more if it starts apart" {
  world = islands(100.0, 0.005)
  together = many_trees(world, samples_of(2, "a"))
  apart = many_trees(world, samples_of(1, "a") + samples_of(1, "b"))
  expect estimate(together.map(tree => -root_date(tree))).fits(200.0)
  expect estimate(apart.map(tree => -root_date(tree))).fits(300.0)
}

test "a colony's lineage goes back to where its migrants came from" {
  world = World { ..islands(10.0, 0.0), migrations: [Migration { from: "b", to: "a", rate: 0.1 }] }
  trees = many_trees(world, samples_of(1, "a") + samples_of(1, "b"))
  expect trees.all(tree => tree.nodes[2].population == 1 and tree.nodes[1].moves.is_empty())
  expect trees.all(tree => tree.nodes[0].moves.map(move => (move.from, move.to)) == [(1, 0)])
  expect estimate(trees.map(tree => -tree.nodes[0].moves[0].date)).fits(10.0)
}

test "each lineage in a population is as likely to move as any other" {
  // The colony is so large that every lineage leaves it before it merges.
  world = World { ..islands(1e12, 0.0), migrations: [Migration { from: "b", to: "a", rate: 0.1 }] }
  trees = many_trees(world, samples_of(7, "a"))
  waits = trees.map(tree => tree.nodes[..7].map(node => -node.moves[0].date))
  for sample in 0..7 {
    expect estimate(waits.map(wait => wait[sample])).fits(10.0)

    // It's as often the first to leave as the second, and so on.
    expect_equal_shares(waits.map(wait => wait.count(other => other < wait[sample])), 7)
  }
}

test "a lineage takes each of many routes in proportion to its rate" {
  names: List<Text> = ["a", "b", "c", "d", "e", "hub"]
  var world = World { populations: names.map(name => Population { name, size: 1.0 }) }
  for i, rate in [0.6, 0.1, 0.8, 0.2, 0.3] {
    world.migrations.push(Migration { from: names[i], to: "hub", rate })
    world.migrations.push(Migration { from: "a", to: names[i], rate: 1.0 })
  }

  trees = many_trees(world, samples_of(1, "hub") + samples_of(1, "a"))
  expect_shares(trees.map(tree => tree.nodes[0].moves[0].from), [0.3, 0.05, 0.4, 0.1, 0.15])
  expect estimate(trees.map(tree => -tree.nodes[0].moves[0].date)).fits(0.5)
}

test "a migration that's listed twice has the sum of its rates" {
  migrations = [0.02, 0.08].map(rate => Migration { from: "b", to: "a", rate })
  world = World { ..islands(10.0, 0.0), migrations }
  trees = many_trees(world, samples_of(1, "a") + samples_of(1, "b"))
  expect estimate(trees.map(tree => -tree.nodes[0].moves[0].date)).fits(10.0)
}

test "the same random numbers give the same tree" (seed: Int) {
  samples = samples_of(5, "a") + samples_of(5, "b", -3.0)
  var rng = random.new(seed), same_rng = random.new(seed)
  first = lineage.grow(islands(10.0, 0.1), samples, edit rng)
  expect first == lineage.grow(islands(10.0, 0.1), samples, edit same_rng)
  expect first != lineage.grow(islands(10.0, 0.1), samples, edit rng)
}

test "populations that never meet are reported" {
  var rng = random.new(1)
  samples = samples_of(3, "a") + samples_of(3, "b")
  expect lineage.grow(islands(10.0, 0.0), samples, edit rng) fails :never_meet("a", "b")
}

test "any one of a population's many routes can decide whether lineages meet" {
  // The hub's migrants come from twelve towns, and all but one of those were settled from "home".
  odd_town = "{each(0..12)}"
  towns = List.filled_by(12, i => "{i}")
  var world = World {
    populations: (towns + ["home", "hub"]).map(name => Population { name, size: 1.0 }),
  }

  for town in towns {
    world.migrations.push(Migration { from: town, to: "hub", rate: 1.0 })
    if town != odd_town {
      world.migrations.push(Migration { from: "home", to: town, rate: 1.0 })
    }
  }

  samples = samples_of(1, "home") + samples_of(1, "hub")
  expect grow_from(1, world, samples) fails :never_meet(town, "home") and town == odd_town

  // However rare a migration is, it's a way to meet.
  world.migrations.push(Migration { from: "home", to: odd_town, rate: 1e-100 })
  expect grow_from(1, world, samples) succeeds
}

test "max_moves stops lineages that would wander for ages" {
  var rng = random.new(1)
  expect lineage.grow(
    islands(1e18, 1.0),
    samples_of(2, "a"),
    edit rng,
    max_moves: 1000,
  ) fails :too_many_moves(1000)
  expect lineage.grow(village(5.0), samples_of(2, "a"), edit rng, max_moves: 0) succeeds
}

test "max_moves allows exactly that many moves, and doesn't change the tree" (seed: Int) {
  // The samples start apart, so at least one move is needed. The count runs on past each date.
  world = islands(10.0, 0.1)
  samples = samples_of(3, "a") + samples_of(2, "b", -10.0) + samples_of(1, "a", -30.0)
  tree = grow_from(seed, world, samples)
  needed = tree.nodes.sum(node => node.moves.size)
  expect grow_from(seed, world, samples, max_moves: needed) == tree
  for limit in [needed - 1, needed / 2, 0] {
    expect grow_from(seed, world, samples, max_moves: limit) fails :too_many_moves(reported)
      and reported == limit
  }
}

test "time passes even when each wait is too short to change the date" {
  var rng = random.new(1)
  samples = samples_of(2, "a", 1e18) + samples_of(1, "b", 1e18 - 1024.0)
  expect root_date(lineage.grow(islands(1.0, 1.0), samples, edit rng)) <= 1e18 - 1024.0
}

test "a rate, a date or a length that overflows is reported" {
  var rng = random.new(1)
  expect lineage.grow(village(1e-320), samples_of(2, "a"), edit rng) fails :out_of_range

  vast = World { ..village(1e300), generation: each(1e15, 1e300) }
  expect lineage.grow(vast, samples_of(2, "a"), edit rng) fails :out_of_range

  far_apart = samples_of(1, "a", 1e308) + samples_of(1, "a", -1e308)
  expect lineage.grow(village(1.0), far_apart, edit rng) fails :out_of_range

  earliest = samples_of(2, "a", F64.min_value())
  expect lineage.grow(village(1e300), earliest, edit rng) fails :out_of_range
}

fn resized_village(size: F64, resizes: [Resize]) -> World {
  World { populations: [Population { name: "a", size, resizes }] }
}

// Expects a pair sampled at date 0 to be still apart after each time with probability e^-hazard.
fn expect_hazards(world: World, hazards: [(F64, F64)]) {
  trees = many_trees(world, samples_of(2, "a"))
  for (time, hazard) in hazards {
    expect estimate(trees.map(tree => F64(Int(root_date(tree) < -time)))).fits((-hazard).exp())
  }
}

test "a bottleneck hurries merges only while it lasts" {
  resizes = [Resize { date: -60.0, size: 10.0 }, Resize { date: -50.0, size: 200.0 }]
  world = resized_village(100.0, resizes)
  expect_hazards(world, [(50.0, 0.25), (55.0, 0.75), (60.0, 1.25), (160.0, 2.25)])
}

test "a bottleneck has its full effect, even between two neighboring dates" {
  // No date lies between these two.
  (start, end) = (1e18 - 128.0, 1e18)
  world = resized_village(1e12, [Resize { date: start, size: 128.0 }])
  trees = many_trees(world, samples_of(2, "a", end))
  expect estimate(trees.map(tree => F64(Int(root_date(tree) < start)))).fits((-1.0).exp())
}

test "merges follow exponential growth and decline" {
  (past, present) = each((20.0, 2000.0), (2000.0, 20.0), (100.0, 190.0))
  world = resized_village(past, [Resize { since: -100.0, date: 0.0, size: present }])
  growth = (present / past).ln() / 100.0
  times = [10.0, 40.0, 70.0, 100.0]
  expect_hazards(world, times.map(time => (time, (growth * time).expm1() / growth / present)))
}

test "an exponential change starts from the size that the last resize left" {
  resizes = [Resize { date: -150.0, size: 50.0 }, Resize { since: -100.0, date: 0.0, size: 400.0 }]
  growth = (8.0).ln() / 100.0
  hazard = 7.0 / growth / 400.0
  expect_hazards(resized_village(5000.0, resizes), [(100.0, hazard), (150.0, hazard + 1.0)])
}

test "samples can be taken partway through a change, and later changes don't matter" {
  resizes = [Resize { since: -100.0, date: 100.0, size: 1000.0 }, Resize { date: 200.0, size: 1.0 }]
  growth = (10.0).ln() / 100.0
  expect_hazards(resized_village(10.0, resizes), [(50.0, (growth * 50.0).expm1() / growth / 100.0)])
}

test "each of many populations follows its own sizes" {
  home = each(0..7)
  var world = World {
    populations: List.filled_by(7, i => Population {
      name: "other {i}",
      size: 3.0,
      resizes: [Resize { since: -90.0, date: -10.0 * F64(i), size: 20.0 }],
    }),
  }

  resizes = [Resize { since: -100.0, date: 0.0, size: 400.0 }]
  world.populations[home] = Population { name: "a", size: 50.0, resizes }
  hazard = 7.0 / ((8.0).ln() / 100.0) / 400.0
  expect_hazards(world, [(100.0, hazard), (150.0, hazard + 1.0)])
}

test "nothing is traced back beyond the root, even if the sizes go on changing" (seed: Int) {
  var world = islands(1.0, 5.0)
  world.populations[0].resizes =
    List.filled_by(200, i => Resize { date: 0.1 * F64(i - 200), size: 1.0 + F64(i % 2) })
  tree = grow_from(seed, world, samples_of(3, "a"))
  expect tree.nodes[tree.root()].moves.is_empty()
}

test "a population can die out on the date of its last samples" {
  // A size can't be 0, so this is the nearest that a caller can say.
  world = resized_village(100.0, [Resize { date: 1900.0, size: F64.smallest_normal() }])
  expect grow_from(1, world, samples_of(5, "a", 1900.0)) succeeds
}

test "migration can be endlessly fast where no lineage goes" {
  var world = islands(10.0, 0.0)
  world.populations[1].resizes = [Resize { date: 5.0, size: 2.0 }]
  world.migrations = List.filled(2, Migration { from: "a", to: "b", rate: F64.max_value() })
  expect grow_from(1, world, samples_of(5, "a")) succeeds
}
