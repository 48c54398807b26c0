import lineage { Change }
import ./example { example_history, example_tree }
import ./helpers { estimate, grow_from, many_trees, root_date, samples_of, village }

test "an ancestor goes when one of its two lineages is lost" {
  whole = example_tree()
  tree = whole.cut([0, 2])
  expect tree.nodes.size == 3 and whole.nodes.size == 5
  expect tree.nodes[2].population == 0 and root_date(tree).to_fixed(2) == "1471.29"
  expect tree.nodes[0].moves == whole.nodes[0].moves + whole.nodes[3].moves
  expect tree.nodes[0].moves.size == 1
}

test "the kept samples are numbered in the order listed" {
  whole = example_tree()
  tree = whole.cut([2, 0, 1])
  expect tree.nodes.map(node => node.parent) == [4, 3, 3, 4, none]
  expect tree.cut([1, 0]) == whole.cut([0, 2])
}

test "keeping every sample in order gives the same tree" {
  expect example_tree().cut([0, 1, 2]) == example_tree()
}

test "a bad list is refused for its first fault" {
  tree = example_tree()
  expect tree.cut([]) fails :nothing_kept
  expect tree.cut([0, 3]) fails :not_a_sample(3)
  expect tree.cut([99]) fails :not_a_sample(99)
  expect tree.cut([-1]) fails :not_a_sample(-1)
  expect tree.cut([1, 0, 1]) fails :repeated_sample(1)
  expect tree.cut([1, 1, 7]) fails :repeated_sample(1)
  expect tree.cut([1, 7, 1]) fails :not_a_sample(7)
  expect tree.cut([0, 1, 1, 0]) fails :repeated_sample(1)
}

test "a cut survey merges as a smaller survey would" {
  trees = many_trees(village(100.0), samples_of(50, "a", 2000.0))
  expect estimate(trees.map(tree => root_date(tree.cut([0, 1])))).fits(1900.0)

  first_ten: List<Size> = List.filled_by(10, i => i)
  tens = trees.map(tree => tree.cut(first_ten))
  expect tens.all(tree => tree.nodes.size == 19)
  expect estimate(tens.map(root_date)).fits(1820.0)
}

test "one survivor is its own root" {
  tree = grow_from(1, village(100.0), samples_of(50, "a", 2000.0)).cut([7])
  expect tree.nodes.size == 1 and root_date(tree) == 2000.0 and tree.total_length() == 0.0
}

test "a cut history keeps its samples' sequences" {
  whole = example_history()
  history = whole.cut([0, 2])
  expect history.tree == example_tree().cut([0, 2])
  expect history.sequences[0].utf8_lossy() == "GATTACAGACGACA"
  expect history.sequences[1].utf8_lossy() == "AATTACCGATTTCA"
  expect whole.tree.nodes.size == 5 and whole == example_history()
}

test "a change is reported on its new branch" {
  whole = example_history()
  history = whole.cut([2, 0, 1])
  expect history.sequences[0] == whole.sequences[2]
  expect history.changes_to(0).map(change => change.branch) == [0, 0, 0]
  expect history.changes[0] == whole.changes[2].map(change => Change { ..change, branch: 0 })
  expect history.cut([1, 0]) == whole.cut([0, 2])
}

test "keeping every sample in order gives the same history" {
  expect example_history().cut([0, 1, 2]) == example_history()
}

test "a history refuses the lists that its tree does" {
  history = example_history()
  expect history.cut([]) fails :nothing_kept
  expect history.cut([0, 3]) fails :not_a_sample(3)
  expect history.cut([99]) fails :not_a_sample(99)
  expect history.cut([1, 0, 1]) fails :repeated_sample(1)
  expect history.cut([1, 1, 7]) fails :repeated_sample(1)
  expect history.cut([1, 7, 1]) fails :not_a_sample(7)
}

test "the changes and moves above the new root are left out" {
  history = example_history().cut([0])
  expect history.sequences.size == 1 and history.sequences[0].utf8_lossy() == "GATTACAGACGACA"
  expect history.changes_to(0).is_empty() and history.tree.nodes[0].moves.is_empty()
}
