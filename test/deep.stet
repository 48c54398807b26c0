// Lists each sample's changes in very deep trees, where walking every path would take minutes.

import lineage { Change, History, Population, Sample, Tree, World }
import random { Rng }
import tasks

data WrongCount { expected: Int, found: Int }
data WrongChanges { sample: Size }

// The samples are so far apart that each merges with the one before it.
fn ladder(sample_count: Size, edit rng: Rng) -> Tree {
  world = World { populations: [Population { name: "a", size: 1.0 }] }
  samples =
    List.filled_by(sample_count, i => Sample { name: "", date: 50.0 * F64(i), population: "a" })
  lineage.grow(world, samples, edit rng)
}

// A deep history with up to about 100 changes, which may be cut before it's evolved, after or both.
fn random_history(whole: Tree, edit rng: Rng) -> History<u8> {
  tree = if rng.chance(0.5) { whole.cut(most_samples(whole, edit rng)) } else { whole }
  rate = [0.0, 1.0, 10.0, 100.0][rng.below(4)] / tree.total_length()
  history = lineage.evolve(tree, "A".bytes, "ACGT".bytes, rate, edit rng)
  if rng.chance(0.5) { history.cut(most_samples(history.tree, edit rng)) } else { history }
}

fn most_samples(tree: Tree, edit rng: Rng) -> List<Int> {
  var keep: List<Int> = List.filled_by(tree.sample_count, i => i)
  rng.shuffle(edit keep)
  keep.truncate(keep.size - rng.below(keep.size / 2))
  keep
}

// How many changes the samples inherit in all, worked out in one pass down the tree.
fn count_inherited(history: History<u8>) -> Int {
  var counts = List.filled(history.tree.nodes.size, 0)
  for branch, node in reverse history.tree.nodes {
    parent = node.parent else continue
    counts[branch] = counts[parent] + history.changes[branch].size
  }

  counts[..history.tree.sample_count].sum()
}

// Lists each sample's changes, and counts them. It fails if that takes long.
fn count_listed(title: Str, history: History<u8>) -> Int {
  start = Clock.monotonic()
  count = tasks.isolated(limits: tasks.Limits { cpu: :total(5s) }, () => {
    var total = 0
    for sample in 0..history.tree.sample_count { total += history.changes_to(sample).size }
    total
  })

  Console.print("{title}: {count} changes listed in {Clock.monotonic() - start}")
  count
}

fn check_count(found: Int, expected: Int) {
  if found != expected { fail WrongCount { expected, found } }
}

fn unnumbered(changes: [Change<u8>]) -> List<Change<u8>> {
  changes.map(change => Change { ..change, branch: 0 })
}

fn main() {
  var rng = random.new(7)
  tree = ladder(300_000, edit rng)
  history = lineage.evolve(tree, "GATTACA".bytes, "ACGT".bytes, 1e-7, edit rng)
  check_count(history.changes.sum(branch => branch.size), 21)
  check_count(count_listed("a few changes", history), 2_929_276)

  unchanged = lineage.evolve(tree, "GATTACA".bytes, "ACGT".bytes, 0.0, edit rng)
  check_count(count_listed("no changes", unchanged), 0)

  halved = history.cut(List.filled_by(150_000, i => 2 * i))
  _ = count_listed("every second sample", halved)
  for sample in 0..halved.tree.sample_count {
    if unnumbered(halved.changes_to(sample)) != unnumbered(history.changes_to(2 * sample)) {
      fail WrongChanges { sample }
    }
  }

  // Most branches get a chance to change, and this rule turns down nearly all of them.
  stubborn = lineage.evolve_with(tree, "GATTACA".bytes, 0.01, edit rng, (symbol, edit draws) => {
    if draws.chance(1e-5) { "ACGT".bytes[draws.below(4)] } else { symbol }
  })

  _ = count_listed("a caller's rule", stubborn)
  for sample in [0, 150_000, 299_999] {
    on_path = tree.path_to(sample).flat_map(branch => stubborn.changes[branch])
    if stubborn.changes_to(sample) != on_path { fail WrongChanges { sample } }
  }

  for number in 0..8 {
    drawn = random_history(tree, edit rng)
    check_count(count_listed("random history {number}", drawn), count_inherited(drawn))
  }
}
