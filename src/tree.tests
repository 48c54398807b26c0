// Samples 0 and 1 merge in population 0, and their parent's line came from sample 2's population.
fn three_sample_tree() -> Tree {
  tips = [
    Tip { date: 10.0, population: 0 },
    Tip { date: 8.0, population: 0 },
    Tip { date: 5.0, population: 1 },
  ]

  var forest = Forest.new(tips, 2)
  forest.go_back_to(8.0)
  forest.start(0)
  forest.start(1)
  forest.go_back_to(6.0)
  forest.merge(0, 0, 1)
  forest.go_back_to(4.0)
  forest.start(2)
  forest.trace_move(1, 0, 0, :migration)
  expect not forest.is_complete()
  forest.go_back_to(1.5)
  forest.merge(1, 1, 0)
  forest.into_tree(["A", "B", "C"])
}

test "merges and moves are recorded in the tree" {
  tree = three_sample_tree()
  expect tree.root() == 4
  expect tree.nodes.map(node => node.date) == [10.0, 8.0, 5.0, 6.0, 1.5]
  expect tree.nodes.map(node => node.population) == [0, 0, 1, 0, 1]
  expect tree.nodes.map(node => node.parent) == [3, 3, 4, 4, none]
  expect tree.nodes[4].children == (3, 2)
  expect tree.nodes[3].moves == [Move { date: 4.0, from: 1, to: 0 }]
}

test "a single sample is its own root" {
  forest = Forest.new([Tip { date: 3.0, population: 0 }], 1)
  expect forest.is_complete() and forest.into_tree(["A"]).root() == 0
}

test "a branch runs from a node to its parent" {
  tree = three_sample_tree()
  expect List.filled_by(5, node => tree.branch_length(node)) == [4.0, 2.0, 3.5, 4.5, 0.0]
  expect tree.total_length() == 14.0
}

test "a path runs from the root down to a node" {
  tree = three_sample_tree()
  expect tree.path_to(1) == [4, 3, 1] and tree.path_to(2) == [4, 2] and tree.path_to(4) == [4]
}
