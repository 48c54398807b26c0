import lineage { Change, History, Migration, Population, Resize, Sample, Tree, World }
import random
import ./helpers {
  estimate, grow_from, many_trees, newick_unless_stopped, root_date, samples_of, village,
}

// The world and the samples of README.md's first example.
const world = World {
  populations: [
    Population { name: "coast", size: 200.0 },
    Population {
      name: "isle",
      size: 20.0,
      resizes: [Resize { since: 1500.0, date: 2000.0, size: 90.0 }],
    },
  ],
  migrations: [Migration { from: "coast", to: "isle", rate: 0.005 }],
}

const samples: List<Sample> = [
  Sample { name: "A", date: 2000.0, population: "isle" },
  Sample { name: "B", date: 2000.0, population: "isle" },
  Sample { name: "C", date: 1850.0, population: "coast" },
]

fn example_tree() -> Tree { grow_from(7, world, samples) }

fn example_history() -> History<u8> {
  var rng = random.new(7)
  tree = lineage.grow(world, samples, edit rng)
  lineage.evolve(tree, "GATTACAGATTACA".bytes, "ACGT".bytes, 0.0005, edit rng)
}

fn newick_of(tree: Tree, kept: [Int]) -> Text {
  lineage.to_newick(tree, kept.map(sample => samples[sample]))
}

test "an ancestor goes when one of its two lineages is lost" {
  whole = example_tree()
  tree = whole.cut([0, 2])
  expect tree.nodes.size == 3 and whole.nodes.size == 5
  expect tree.nodes[2].population == 0 and root_date(tree).to_fixed(2) == "1471.29"
  expect newick_of(tree, [0, 2]) == "(C:378.7051872311356,A:528.7051872311356);"
  expect tree.nodes[0].moves == whole.nodes[0].moves + whole.nodes[3].moves
  expect tree.nodes[0].moves.size == 1
}

test "the kept samples are numbered in the order listed" {
  whole = example_tree()
  tree = whole.cut([2, 0, 1])
  expect tree.nodes.map(node => node.parent) == [4, 3, 3, 4, none]
  expect newick_of(tree, [2, 0, 1]) == lineage.to_newick(whole, samples)
  expect tree.cut([1, 0]) == whole.cut([0, 2])
}

test "reordering the samples reorders their names, and leaves the Newick text as it was" {
  text = "(C:378.7051872311356,(B:475.15856459935935,A:475.15856459935935):53.546622631776245);"
  whole = example_tree()
  expect whole.names == ["A", "B", "C"] and lineage.to_newick(whole) == text

  tree = whole.cut([2, 0, 1])
  expect tree.names == ["C", "A", "B"] and lineage.to_newick(tree) == text
  expect newick_of(tree, [2, 0, 1]) == text
}

test "the names last through a second cut, and through evolving" {
  once = example_tree().cut([2, 0, 1])
  var rng = random.new(7)
  tree = each(
    once.cut([1, 0]),
    example_history().cut([2, 0, 1]).cut([1, 0]).tree,
    lineage.evolve(once.cut([1, 0]), "GATTACA".bytes, "ACGT".bytes, 0.0005, edit rng).tree,
  )

  expect tree.names == ["A", "C"]
  expect lineage.to_newick(tree) == "(C:378.7051872311356,A:528.7051872311356);"
}

test "one survivor is written as its name" {
  expect lineage.to_newick(example_tree().cut([1])) == "B;"
  expect lineage.to_newick(example_history().cut([1]).tree) == "B;"
}

test "a list that wasn't reordered with the cut stops the writing of Newick text" {
  tree = example_tree().cut(each([2, 0, 1], [1, 0, 2]))
  expect newick_unless_stopped(tree, samples) == none
}

test "keeping every sample in order gives the same tree" {
  expect example_tree().cut([0, 1, 2]) == example_tree()
}

test "a bad list is refused for its first fault" {
  tree = example_tree()
  expect tree.cut([]) fails :nothing_kept
  expect tree.cut([0, 3]) fails :not_a_sample(3)
  expect tree.cut([99]) fails :not_a_sample(99)
  expect tree.cut([-1]) fails :not_a_sample(-1)
  expect tree.cut([1, 0, 1]) fails :repeated_sample(1)
  expect tree.cut([1, 1, 7]) fails :repeated_sample(1)
  expect tree.cut([1, 7, 1]) fails :not_a_sample(7)
  expect tree.cut([0, 1, 1, 0]) fails :repeated_sample(1)
}

test "a cut survey merges as a smaller survey would" {
  trees = many_trees(village(100.0), samples_of(50, "a", 2000.0))
  expect estimate(trees.map(tree => root_date(tree.cut([0, 1])))).fits(1900.0)

  first_ten: List<Size> = List.filled_by(10, i => i)
  tens = trees.map(tree => tree.cut(first_ten))
  expect tens.all(tree => tree.nodes.size == 19)
  expect estimate(tens.map(root_date)).fits(1820.0)
}

test "one survivor is its own root" {
  tree = grow_from(1, village(100.0), samples_of(50, "a", 2000.0)).cut([7])
  expect tree.nodes.size == 1 and root_date(tree) == 2000.0 and tree.total_length() == 0.0
}

test "a cut history keeps its samples' sequences" {
  whole = example_history()
  history = whole.cut([0, 2])
  expect history.tree == example_tree().cut([0, 2])
  expect history.sequences[0].utf8_lossy() == "GATTACAGACGACA"
  expect history.sequences[1].utf8_lossy() == "AATTACCGATTTCA"
  expect whole.tree.nodes.size == 5 and whole == example_history()
}

test "a change is reported on its new branch" {
  whole = example_history()
  history = whole.cut([2, 0, 1])
  expect history.sequences[0] == whole.sequences[2]
  expect history.changes_to(0).map(change => change.branch) == [0, 0, 0]
  expect history.changes[0] == whole.changes[2].map(change => Change { ..change, branch: 0 })
  expect history.cut([1, 0]) == whole.cut([0, 2])
}

test "keeping every sample in order gives the same history" {
  expect example_history().cut([0, 1, 2]) == example_history()
}

test "a history refuses the lists that its tree does" {
  history = example_history()
  expect history.cut([]) fails :nothing_kept
  expect history.cut([0, 3]) fails :not_a_sample(3)
  expect history.cut([99]) fails :not_a_sample(99)
  expect history.cut([1, 0, 1]) fails :repeated_sample(1)
  expect history.cut([1, 1, 7]) fails :repeated_sample(1)
  expect history.cut([1, 7, 1]) fails :not_a_sample(7)
}

test "the changes and moves above the new root are left out" {
  history = example_history().cut([0])
  expect history.sequences.size == 1 and history.sequences[0].utf8_lossy() == "GATTACAGACGACA"
  expect history.changes_to(0).is_empty() and history.tree.nodes[0].moves.is_empty()
}
