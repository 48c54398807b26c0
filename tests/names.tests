// The samples' names, and the Newick text that's written with them. Whatever cuts are made and
// whatever list is given, no leaf is written under another's name.

import lineage { Migration, Sample, Tree, World }
import random { Rng }
import sim
import tasks
import ./example { example_history, example_samples, example_tree }
import ./helpers { grow_from, islands, named_pair, samples_of, some_samples, village }

test "a tree is written in Newick under its samples' names" {
  samples = samples_of(1, "a", -2.5) + samples_of(1, "b")
  world = World {
    ..islands(1e-30, 0.0),
    migrations: [Migration { from: "a", to: "b", rate: 1e30 }],
  }

  tree = grow_from(1, world, samples)
  text = lineage.to_newick(tree)
  expect text == "(a0:0,b0:2.5);" or text == "(b0:2.5,a0:0);"
  expect lineage.to_newick(tree, samples) == text
}

test "trees that differ only in a name aren't equal, until that sample is cut away" {
  first = grow_from(7, village(100.0), named_pair("A", "B"))
  second = grow_from(7, village(100.0), named_pair("A", "Z"))
  expect first.nodes == second.nodes and first != second
  expect first.cut([0]) == second.cut([0])
}

test "an empty name is written as nothing" {
  samples = named_pair("", "é")
  expect lineage.to_newick(grow_from(7, village(100.0), samples[..1])) == ";"
  expect lineage.to_newick(grow_from(7, village(100.0), samples))
    == "('é':120.58962602474503,:120.58962602474503);"
}

test "a cut tree is written with the names that it kept" {
  expect lineage.to_newick(example_tree().cut([0, 2]))
    == "(C:378.7051872311356,A:528.7051872311356);"
}

test "reordering the samples reorders their names, and leaves the Newick text as it was" {
  text = "(C:378.7051872311356,(B:475.15856459935935,A:475.15856459935935):53.546622631776245);"
  whole = example_tree()
  expect whole.names == ["A", "B", "C"] and lineage.to_newick(whole) == text

  tree = whole.cut([2, 0, 1])
  expect tree.names == ["C", "A", "B"] and lineage.to_newick(tree) == text
}

test "the names last through a second cut, and through evolving" {
  once = example_tree().cut([2, 0, 1])
  var rng = random.new(7)
  tree = each(
    once.cut([1, 0]),
    example_history().cut([2, 0, 1]).cut([1, 0]).tree,
    lineage.evolve(once.cut([1, 0]), "GATTACA".bytes, "ACGT".bytes, 0.0005, edit rng).tree,
  )

  expect tree.names == ["A", "C"]
  expect lineage.to_newick(tree) == "(C:378.7051872311356,A:528.7051872311356);"
}

test "one survivor is written as its name" {
  expect lineage.to_newick(example_tree().cut([1])) == "B;"
  expect lineage.to_newick(example_history().cut([1]).tree) == "B;"
}

test "a list that was cut with the tree gives the same text as no list" {
  whole = example_tree()
  expect lineage.to_newick(whole, example_samples) == lineage.to_newick(whole)

  keep: List<Int> = each([0, 2], [2, 0, 1])
  tree = whole.cut(keep)
  expect lineage.to_newick(tree, keep.map(sample => example_samples[sample]))
    == lineage.to_newick(tree)
}

// The text that's written with this list, or none if the call panics.
fn newick_unless_stopped(tree: Tree, samples: [Sample]) -> Text? {
  sim.allow_panics(1)
  tasks.isolated(() => lineage.to_newick(tree, samples)) catch stop {
    expect stop.reason == :panic
    return none
  }
}

test "a list that wasn't reordered with the cut stops the writing of Newick text" {
  tree = example_tree().cut(each([2, 0, 1], [1, 0, 2]))
  expect newick_unless_stopped(tree, example_samples) == none
}

// With so few to choose from, names are often repeated, and samples often differ only in name.
fn random_sample(edit rng: Rng) -> Sample {
  names: List<Text> = ["", "A", "a", "AB", "B", "C"]
  Sample { name: names[rng.below(names.size)], date: F64(rng.below(2)), population: "a" }
}

// A tree that has been cut up to three times, and the samples that are left in it.
fn random_survivors(edit rng: Rng) -> (Tree, List<Sample>) {
  var samples = List.filled_by(1 + rng.below(12), _ => random_sample(edit rng))
  var tree = lineage.grow(village(10.0), samples, edit rng)
  for _ in 0..rng.below(4) {
    keep = some_samples(tree, edit rng)
    tree = tree.cut(keep)
    samples = keep.map(sample => samples[sample])
  }

  (tree, samples)
}

// None of the names that are drawn needs quotes.
fn plain_newick(tree: Tree, node: Size, samples: [Sample]) -> Text {
  decreases node

  ending = if node == tree.root() { ";" } else { ":{tree.branch_length(node)}" }
  (left, right) = tree.nodes[node].children else return samples[node].name + ending
  "({plain_newick(tree, left, samples)},{plain_newick(tree, right, samples)}){ending}"
}

type Slip = shuffled | replaced | shortened | emptied | lengthened | moved

fn Slip.make(self, take samples: List<Sample>, edit rng: Rng) -> List<Sample> {
  at = rng.below(samples.size)
  match self {
    :shuffled => rng.shuffle(edit samples)
    :replaced => samples[at] = random_sample(edit rng)
    :shortened => samples.truncate(at)
    :emptied => samples.clear()
    :lengthened => samples.push(random_sample(edit rng))
    :moved => samples[at] = Sample { ..samples[at], date: 99.0, population: "nowhere" }
  }

  samples
}

test "a tree knows its samples' names, and is written with them" (seed: Int) {
  var rng = random.new(seed)
  (tree, samples) = random_survivors(edit rng)
  expect tree.names == samples.map(sample => sample.name)
  expect lineage.to_newick(tree) == plain_newick(tree, tree.root(), samples)
}

test "a list with the right names gives the true text, and any other stops the call" (seed: Int) {
  var rng = random.new(seed)
  (tree, samples) = random_survivors(edit rng)
  true_text = plain_newick(tree, tree.root(), samples)
  expect lineage.to_newick(tree, samples) == true_text

  given = each(Slip.all).make(samples, edit rng)
  is_right = given.map(sample => sample.name) == samples.map(sample => sample.name)
  expect newick_unless_stopped(tree, given) == if is_right { true_text } else { none }
}
