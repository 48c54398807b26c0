import lineage { Migration, Move, Pulse, World }
import ./helpers {
  estimate, expect_shares, expect_stranded, grow_from, islands, many_trees, moves_of, one_each,
  pair_with, root_date, samples_of, towns,
}

fn takeover(from: Str, to: Str, date: F64) -> Pulse { Pulse { from, to, date, share: 1.0 } }

test "a pulse with a share of 1 moves every lineage, even one that's sampled on its date" {
  trees =
    many_trees(pair_with(pulses: [takeover("A", "B", 1000.0)]), one_each(each(2000.0, 1000.0)))
  expect trees.all(tree => moves_of(tree) == [Move { date: 1000.0, from: 0, to: 1, cause: :pulse }])
  expect trees.all(tree => tree.nodes[tree.root()].population == 0)
  expect estimate(trees.map(tree => root_date(tree))).fits(900.0)
}

test "a pulse that could leave a lineage behind isn't enough to meet by" {
  pulse = takeover("A", "B", 1000.0)
  expect_stranded(pair_with(pulses: [pulse]), one_each(999.0), "A", "B")
  expect_stranded(pair_with(pulses: [Pulse { ..pulse, share: 0.999 }]), one_each(), "A", "B")
}

test "the smallest share can strand a lineage" {
  world = pair_with(pulses: [Pulse { from: "A", to: "B", date: -1.0, share: 5e-324 }])
  expect_stranded(world, samples_of(2, "B"), "A", "B")
}

test "pulses on one date happen in the order listed" (seed: Int) {
  var world = towns(["A", "B", "C"])
  world.pulses = [takeover("A", "B", 10.0), takeover("B", "C", 10.0)]
  samples = samples_of(1, "A", 20.0) + samples_of(1, "C", 20.0)
  expect grow_from(seed, world, samples).nodes[1].moves == [
    Move { date: 10.0, from: 1, to: 2, cause: :pulse },
    Move { date: 10.0, from: 0, to: 1, cause: :pulse },
  ]

  world.pulses.reverse()
  expect_stranded(world, samples, "A", "B")
}

test "a pulse moves each lineage independently" {
  world = World {
    ..islands(10.0, 0.1),
    pulses: [Pulse { from: "b", to: "a", date: 0.0, share: 0.3 }],
  }

  moved = many_trees(world, samples_of(3, "a")).map(tree => {
    tree.nodes[..3].map(node => node.moves.count(move => move.cause is :pulse))
  })

  for sample in 0..3 {
    expect_shares(moved.map(counts => counts[sample]), [0.7, 0.3])
  }

  expect_shares(moved.map(counts => counts.sum()), [0.343, 0.441, 0.189, 0.027])
}

test "a pulse with a share of 0, or from a population to itself, does nothing" (seed: Int) {
  pulse = each(takeover("B", "B", -1.0), Pulse { from: "A", to: "B", date: -1.0, share: 0.0 })
  samples = samples_of(5, "B")
  expect grow_from(seed, pair_with(pulses: [pulse]), samples)
    == grow_from(seed, pair_with(), samples)
}

test "a pulse doesn't move the common ancestor" {
  tree = grow_from(1, pair_with(pulses: [takeover("A", "B", -1e9)]), samples_of(each(1, 4), "B"), 0)
  expect moves_of(tree).is_empty()
}

test "migration can take lineages back into a population that a pulse emptied" {
  var world = pair_with(pulses: [takeover("A", "B", 1000.0)])
  world.migrations = [Migration { from: "B", to: "A", rate: 0.01, start: 1000.0 }]
  expect grow_from(1, world, one_each()) succeeds
  world.migrations[0].start = 999.0
  expect_stranded(world, one_each(), "A", "B")
}

test "a pulse's moves count toward the limit" {
  world = pair_with(pulses: [takeover("A", "B", 0.0)])
  expect grow_from(1, world, samples_of(3, "B"), max_moves: 3) succeeds
  expect grow_from(1, world, samples_of(3, "B"), max_moves: 2) fails :too_many_moves(2)
}

fn grow_with_second(pulse: Pulse) {
  _ = grow_from(1, pair_with(pulses: [takeover("A", "B", 0.0), pulse]), one_each())
}

test "a pulse needs known populations, a finite date and a share from 0 to 1" {
  for (from, to) in [("X", "B"), ("A", "X"), ("X", "X")] {
    expect grow_with_second(takeover(from, to, 5.0)) fails :unknown_pulse_population(1, "X")
  }

  for date in [F64.infinity(), -F64.infinity(), F64.nan()] {
    expect grow_with_second(takeover("A", "B", date)) fails :bad_pulse_date(1)
  }

  for share in [-1e-12, 1.0 + 1e-12, F64.nan()] {
    expect grow_with_second(Pulse { from: "A", to: "B", date: 5.0, share }) fails :bad_pulse_share(
      1
    )
  }
}
