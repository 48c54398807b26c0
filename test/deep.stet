// Lists each sample's changes in very deep trees, where walking every path would take minutes.

import lineage { History, Population, Sample, Tree, World }
import random { Rng }
import tasks

data WrongCount { expected: Int, found: Int }

// The samples are so far apart that each merges with the one before it.
fn ladder(sample_count: Size, edit rng: Rng) -> Tree {
  world = World { populations: [Population { name: "a", size: 1.0 }] }
  samples =
    List.filled_by(sample_count, i => Sample { name: "", date: 50.0 * F64(i), population: "a" })
  lineage.grow(world, samples, edit rng)
}

// Lists each sample's changes, and counts them. It fails if that takes long.
fn count_listed(title: Str, history: History<u8>) -> Int {
  start = Clock.monotonic()
  count = tasks.isolated(limits: tasks.Limits { cpu: :total(5s) }, () => {
    var total = 0
    for sample in 0..history.tree.sample_count { total += history.changes_to(sample).size }
    total
  })

  Console.print("{title}: {count} changes listed in {Clock.monotonic() - start}")
  count
}

fn check_count(found: Int, expected: Int) {
  if found != expected { fail WrongCount { expected, found } }
}

fn main() {
  var rng = random.new(7)
  tree = ladder(300_000, edit rng)
  history = lineage.evolve(tree, "GATTACA".bytes, "ACGT".bytes, 1e-7, edit rng)
  check_count(history.changes.sum(branch => branch.size), 21)
  check_count(count_listed("a few changes", history), 2_929_276)
}
