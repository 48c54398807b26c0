import lineage { Founding, Migration, Move, Pulse, Resize, Source, Tree, World }
import ./helpers {
  estimate, expect_shares, expect_stranded, grow_from, many_trees, moves_of, root_date, samples_of,
  towns,
}

fn wholly_from(population: Str, date: F64) -> Founding {
  Founding { date, sources: [Source { population, share: 1.0 }] }
}

fn mixed_from(shares: [(Str, F64)], date: F64) -> Founding {
  Founding { date, sources: shares.map(((population, share)) => Source { population, share }) }
}

fn split() -> World {
  var world = towns(["old", "east", "west"])
  for number in [1, 2] { world.populations[number].founding = wholly_from("old", 0.0) }
  world
}

test "after a split, each lineage goes back to the old population on that date" {
  trees = many_trees(split(), samples_of(1, "east", 2000.0) + samples_of(1, "west", 2000.0))
  for sample in [0, 1] {
    move = Move { date: 0.0, from: 0, to: sample + 1, cause: :founding }
    expect trees.all(tree => tree.nodes[sample].moves == [move])
  }

  expect trees.all(tree => tree.nodes[tree.root()].population == 0)
  expect estimate(trees.map(tree => root_date(tree))).fits(-100.0)
}

test "a migration runs only while both of its populations exist" {
  var world = split()
  start: F64? = each(none, -50.0)
  for from in ["old", "east", "west"] {
    for to in ["old", "east", "west"] {
      world.migrations.push(Migration { from, to, rate: 0.01, start })
    }
  }

  trees = many_trees(world, samples_of(1, "east", 10.0) + samples_of(1, "west", 10.0))
  expect trees.all(tree => moves_of(tree).all(move => move.date >= 0.0))
  expect trees.all(tree => root_date(tree) >= 0.0 or tree.nodes[tree.root()].population == 0)
  expect trees.any(tree => moves_of(tree).any(move => move.cause is :migration))
}

fn colony() -> World {
  var world = towns(["home", "isle"])
  world.populations[1].founding = wholly_from("home", 1900.0)
  world
}

const islanders = samples_of(2, "isle", 2000.0)

test "a colony's lineages merge there, or else both go home" {
  trees = many_trees(colony(), islanders)
  roots = trees.map(tree => tree.nodes[tree.root()].population)
  expect_shares(roots.map(root => Int(root)), [0.368, 0.632])
  for i, tree in trees {
    expect moves_of(tree).size == if roots[i] == 1 { 0 } else { 2 }
  }
}

test "a founding's moves count toward the limit" (seed: Int) {
  tree = grow_from(seed, colony(), islanders)
  expect grow_from(seed, colony(), islanders, max_moves: 2) == tree
  if moves_of(tree).is_empty() {
    expect grow_from(seed, colony(), islanders, max_moves: 1) == tree
  } else {
    expect grow_from(seed, colony(), islanders, max_moves: 1) fails :too_many_moves(1)
  }
}

test "a colony starts at its own size" {
  var world = colony()
  world.populations[1].size = 50.0
  in_isle = many_trees(world, islanders).map(tree => F64(tree.nodes[tree.root()].population))
  expect estimate(in_isle).fits(1.0 - (-2.0).exp())
}

// "A" and "B" have always existed, and "mix" is founded at 100.
fn mixture(shares: [(Str, F64)]) -> World {
  var world = towns(["A", "B", "mix", "old"])
  world.populations[2].founding = mixed_from(shares, 100.0)
  world
}

test "each lineage picks a source by its share, or by the sum if it's listed twice" {
  var world = each(mixture([("A", 0.3), ("B", 0.7)]), mixture([("B", 0.5), ("A", 0.3), ("B", 0.2)]))
  for number in [0, 1] { world.populations[number].founding = wholly_from("old", 0.0) }
  trees = many_trees(world, samples_of(2, "mix", 100.0))
  in_b = trees.map(tree => tree.nodes[0].moves[0].from + tree.nodes[1].moves[0].from)
  expect_shares(in_b, [0.09, 0.42, 0.49])
}

test "sources that never meet are refused, unless only one has a share" (seed: Int) {
  samples = samples_of(2, "mix", 100.0)
  expect_stranded(mixture([("A", 0.3), ("B", 0.7)]), samples, "A", "B")
  expect_stranded(mixture([("A", 1.0), ("B", 1e-300)]), samples, "A", "B")
  expect grow_from(seed, mixture([("A", 1.0), ("B", 0.0)]), samples) succeeds
}

test "one lineage can't be left in both of its sources" {
  world = mixture([("A", 0.3), ("B", 0.7)])
  mixed = samples_of(1, "mix", 100.0)
  expect moves_of(grow_from(1, world, mixed)).is_empty()

  reordered = World { populations: each(world.populations, world.populations.reversed()) }
  samples = each(mixed + samples_of(1, "old"), samples_of(1, "old") + mixed)
  expect grow_from(1, reordered, samples) fails :never_meet(a, b) and (a == "old" or b == "old")
}

test "on one date, foundings come first, then pulses and then samples" (seed: Int) {
  world = World { ..split(), pulses: [Pulse { from: "east", to: "west", date: 0.0, share: 1.0 }] }
  expect grow_from(seed, world, samples_of(2, "west")).nodes[0].moves == [
    Move { date: 0.0, from: 1, to: 2, cause: :pulse },
    Move { date: 0.0, from: 0, to: 1, cause: :founding },
  ]
}

fn grow_with_founding(founding: Founding) -> Tree {
  var world = colony()
  world.populations[1].founding = founding
  grow_from(1, world, islanders)
}

test "a founding needs a finite date, known sources, and shares from 0 to 1" {
  for date in [F64.infinity(), -F64.infinity(), F64.nan()] {
    expect grow_with_founding(wholly_from("home", date)) fails :bad_founding_date("isle")
  }

  expect grow_with_founding(wholly_from("X", 1900.0)) fails :unknown_source("isle", "X")
  for share in [-0.5, 1.5, F64.nan()] {
    founding = mixed_from([("home", share), ("home", 1.0 - share)], 1900.0)
    expect grow_with_founding(founding) fails :bad_source_share("isle", "home")
  }
}

fn from_home(shares: [F64]) -> Founding { mixed_from(shares.map(share => ("home", share)), 1900.0) }

test "a founding's shares have to add up to 1, within 1e-9" {
  expect grow_with_founding(from_home([])) fails :bad_share_total("isle")
  expect grow_with_founding(from_home([0.9])) fails :bad_share_total("isle")
  expect grow_with_founding(from_home([0.1; 10])) succeeds
  for sign in [-1.0, 1.0] {
    expect grow_with_founding(from_home([0.5, 0.5 + sign * 0.9e-9])) succeeds
    expect grow_with_founding(from_home([0.5, 0.5 + sign * 1.1e-9])) fails :bad_share_total("isle")
  }
}

test "a source has to be older than the population that it supplies" {
  expect grow_with_founding(wholly_from("isle", 1900.0)) fails :late_source("isle", "isle")

  var world = colony()
  world.populations[0].founding = wholly_from("isle", 1900.0)
  expect grow_from(1, world, islanders) fails :late_source("home", "isle")
  world.populations[0].founding = wholly_from("isle", 1901.0)
  expect grow_from(1, world, islanders) fails :late_source("isle", "home")
}

test "a sample or a pulse can't come before its population's founding" {
  early = samples_of(1, "isle", 1899.0)
  expect grow_from(1, colony(), islanders + early) fails :early_sample("isle0", "isle")

  (from, to) = each(("isle", "home"), ("home", "isle"), ("isle", "isle"))
  world = World { ..colony(), pulses: [Pulse { from, to, date: 1899.0, share: each(0.5, 0.0) }] }
  expect grow_from(1, world, islanders) fails :early_pulse(0, "isle")
}

test "no part of a resize can come before the founding" {
  var world = colony()
  growth = Resize { since: 1899.0, date: 2000.0, size: 500.0 }
  world.populations[1].resizes = [each(growth, Resize { date: 1899.0, size: 5.0 })]
  expect grow_from(1, world, islanders) fails :early_resize("isle", 0)

  world.populations[1].resizes = [Resize { ..growth, since: 1900.0 }]
  expect grow_from(1, world, islanders) succeeds
}

test "a long chain of foundings leads back to the first population" {
  var world = towns(List.filled_by(500, number => "{number}"))
  for number in 1..500 {
    world.populations[number].founding = wholly_from("{number - 1}", 10.0 * F64(number))
  }

  tree = grow_from(1, world, world.populations.flat_map(town => samples_of(100, town.name, 5000.0)))
  expect tree.nodes[tree.root()].population == 0 and root_date(tree) <= 10.0
  expect moves_of(tree).all(move => move.cause is :founding)
}
