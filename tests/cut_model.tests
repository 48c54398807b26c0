// Random cuts, compared with a slow model that reads each pair of kept samples' paths from the
// root.

import lineage { Change, History, Pulse, Tree }
import random { Rng }
import ./helpers { all_samples, islands, samples_of, some_samples }
import /test/replay { replay }

// Around 1e18 dates are 128 apart, so many merges and moves share one.
fn random_history(date: F64, edit rng: Rng) -> History<u8> {
  var world = islands(30.0, 0.03)
  world.pulses.push(Pulse { from: "a", to: "b", date: date - 20.0, share: 0.5 })
  samples = samples_of(1 + rng.below(7), "a", date) + samples_of(rng.below(6), "b", date - 100.0)
  tree = lineage.grow(world, samples, edit rng)
  lineage.evolve(tree, "GATC".bytes, "ACGT".bytes, 0.01, edit rng)
}

fn last_common_ancestor(tree: Tree, a: Int, b: Int) -> Int {
  other_path = tree.path_to(b)
  tree.path_to(a).last_where(node => other_path.has(node)) else panic("they share the root")
}

// The old numbers of the nodes that stay, in their new order.
fn survivors(tree: Tree, keep: [Int]) -> List<Int> {
  var ancestors = Set<Int>()
  for at, a in keep {
    for b in keep[..at] { ancestors.add(last_common_ancestor(tree, a, b)) }
  }

  keep + ancestors.keys().sorted()
}

fn expect_true_cut(cut: History<u8>, whole: History<u8>, keep: [Int]) {
  origins = survivors(whole.tree, keep)
  expect cut.tree.sample_count == keep.size and cut.tree.nodes.size == origins.size
  for branch, origin in origins {
    (node, was) = (cut.tree.nodes[branch], whole.tree.nodes[origin])
    expect node.date == was.date and node.population == was.population
    expect cut.sequences[branch] == whole.sequences[origin]

    if was.children is some((old_left, old_right)) {
      expect node.children is some((left, right))
        and whole.tree.path_to(origins[left]).has(old_left)
        and whole.tree.path_to(origins[right]).has(old_right)
    } else {
      expect node.children is none
    }

    path = whole.tree.path_to(origin)
    above = path.find_last_where(step => step != origin and origins.has(step))
    expect node.parent.map(parent => origins[parent]) == above.map(at => Int(path[at]))

    joined = path[(above else path.size - 1) + 1..]
    expect node.moves == joined.reversed().flat_map(step => whole.tree.nodes[step].moves)
    expect cut.changes[branch]
      == joined.flat_map(step => whole.changes[step]).map(change => Change { ..change, branch })
  }
}

test "a cut has the nodes, moves and changes that the model gives" (seed: Int) {
  var rng = random.new(seed)
  whole = random_history(each(0.0, 1e18), edit rng)
  keep = some_samples(whole.tree, edit rng)
  expect_true_cut(whole.cut(keep), whole, keep)
  expect whole.tree.cut(keep) == whole.cut(keep).tree
  expect whole.cut(all_samples(whole.tree)) == whole
}

test "two cuts give what one would" (seed: Int) {
  var rng = random.new(seed)
  whole = random_history(each(0.0, 1e18), edit rng)
  first = some_samples(whole.tree, edit rng)
  once = whole.cut(first)
  second = some_samples(once.tree, edit rng)
  expect once.cut(second) == whole.cut(second.map(sample => first[sample]))
}

test "a cut tree can be evolved, and cut again" (seed: Int) {
  var rng = random.new(seed)
  whole = random_history(0.0, edit rng).tree
  tree = whole.cut(some_samples(whole, edit rng))
  history = lineage.evolve(tree, "TTAG".bytes, "ACGT".bytes, 0.01, edit rng)
  for sample in 0..tree.sample_count {
    expect replay("TTAG".bytes, history.changes_to(sample)) == history.sequences[sample]
  }

  keep = some_samples(tree, edit rng)
  expect_true_cut(history.cut(keep), history, keep)
}
