import lineage { Migration }
import ./helpers {
  estimate, expect_stranded, grow_from, many_trees, moves_of, one_each, pair_with, root_date,
  samples_of, towns,
}

fn contact(start: F64?, end: F64?, rate: F64 = 0.01) -> Migration {
  Migration { from: "A", to: "B", rate, start, end }
}

test "populations that lost contact meet before they lost it" {
  trees = many_trees(pair_with([contact(none, 1000.0)]), one_each())
  expect trees.all(tree => moves_of(tree) is [move] and move.date <= 1000.0)
  expect trees.all(tree => moves_of(tree)[0].cause is :migration)
  expect trees.all(tree => tree.nodes[tree.root()].population == 0)
  expect estimate(trees.map(tree => moves_of(tree)[0].date)).fits(900.0)
  expect estimate(trees.map(tree => root_date(tree))).fits(800.0)
}

test "contact that has a start may be missed, however heavy it is" {
  migration = contact(500.0, each(1000.0, none), each(0.01, 1e300))
  expect_stranded(pair_with([migration]), one_each(), "A", "B")
}

test "rates add up while migrations overlap, and nobody moves between them" {
  world = pair_with([contact(1900.0, 1960.0), contact(1930.0, none, 0.005), contact(none, 0.0)])
  dates = many_trees(world, one_each()).map(tree => moves_of(tree)[0].date)
  expect not dates.any(date => 0.0 < date < 1900.0)
  for (cutoff, hazard) in [(1960.0, 0.2), (1930.0, 0.65), (1900.0, 0.95), (-50.0, 1.45)] {
    expect estimate(dates.map(date => F64(Int(date < cutoff)))).fits((-hazard).exp())
  }
}

test "a migration that starts as it ends does nothing" (seed: Int) {
  samples = samples_of(5, "B", 2000.0)
  world = pair_with([contact(1990.0, 1990.0, 1e300)])
  expect grow_from(seed, world, samples) == grow_from(seed, pair_with(), samples)
}

test "migration can be endlessly fast on dates when no lineage is there" (seed: Int) {
  world =
    pair_with(List.filled(2, contact(2000.0, 3000.0, F64.max_value())) + [contact(none, none)])
  expect grow_from(seed, world, one_each()) succeeds
}

test "a migration can only strand samples that are taken after it starts" {
  world = pair_with([contact(500.0, 1000.0)])
  expect grow_from(1, world, samples_of(2, "B", 500.0)) succeeds
  expect_stranded(world, samples_of(1, "B", 500.0) + samples_of(1, "B", 501.0), "A", "B")
}

test "a way through a third population has to open in the right order" {
  samples = samples_of(2, "C", 2000.0)
  var world = towns(["A", "B", "C"])
  world.migrations = [
    contact(100.0, 200.0),
    Migration { from: "B", to: "C", rate: 0.01, start: 0.0, end: 100.0 },
    Migration { from: "C", to: "B", rate: 0.01 },
  ]

  expect grow_from(1, world, samples) succeeds
  world.migrations[1].end = 101.0
  expect_stranded(world, samples, "A", "C")
}

test "a migration's dates have to be finite and in order" {
  bad = each(F64.infinity(), -F64.infinity(), F64.nan())
  for migration in [contact(bad, none), contact(none, bad)] {
    world = pair_with([contact(none, none), migration])
    expect grow_from(1, world, one_each()) fails :bad_migration_date(1)
  }

  expect grow_from(1, pair_with([contact(1950.0, 1940.0)]), one_each()) fails :backward_migration(0)
}
