// Whatever cuts are made and whatever list is given, no leaf is written under another's name.

import lineage { Sample, Tree }
import random { Rng }
import ./helpers { grow_from, named_pair, newick_unless_stopped, some_samples, village }

// With so few to choose from, names are often repeated, and samples often differ only in name.
fn random_sample(edit rng: Rng) -> Sample {
  names: List<Text> = ["", "A", "a", "AB", "B", "C"]
  Sample { name: names[rng.below(names.size)], date: F64(rng.below(2)), population: "a" }
}

// A tree that has been cut up to three times, and the samples that are left in it.
fn random_survivors(edit rng: Rng) -> (Tree, List<Sample>) {
  var samples = List.filled_by(1 + rng.below(12), _ => random_sample(edit rng))
  var tree = lineage.grow(village(10.0), samples, edit rng)
  for _ in 0..rng.below(4) {
    keep = some_samples(tree, edit rng)
    tree = tree.cut(keep)
    samples = keep.map(sample => samples[sample])
  }

  (tree, samples)
}

// None of the names that are drawn needs quotes.
fn plain_newick(tree: Tree, node: Size, samples: [Sample]) -> Text {
  decreases node

  ending = if node == tree.root() { ";" } else { ":{tree.branch_length(node)}" }
  (left, right) = tree.nodes[node].children else return samples[node].name + ending
  "({plain_newick(tree, left, samples)},{plain_newick(tree, right, samples)}){ending}"
}

type Slip = shuffled | replaced | shortened | emptied | lengthened | moved

fn Slip.make(self, take samples: List<Sample>, edit rng: Rng) -> List<Sample> {
  at = rng.below(samples.size)
  match self {
    :shuffled => rng.shuffle(edit samples)
    :replaced => samples[at] = random_sample(edit rng)
    :shortened => samples.truncate(at)
    :emptied => samples.clear()
    :lengthened => samples.push(random_sample(edit rng))
    :moved => samples[at] = Sample { ..samples[at], date: 99.0, population: "nowhere" }
  }

  samples
}

test "a tree knows its samples' names, and is written with them" (seed: Int) {
  var rng = random.new(seed)
  (tree, samples) = random_survivors(edit rng)
  expect tree.names == samples.map(sample => sample.name)
  expect lineage.to_newick(tree) == plain_newick(tree, tree.root(), samples)
}

test "a list with the right names gives the true text, and any other stops the call" (seed: Int) {
  var rng = random.new(seed)
  (tree, samples) = random_survivors(edit rng)
  true_text = plain_newick(tree, tree.root(), samples)
  expect lineage.to_newick(tree, samples) == true_text

  given = each(Slip.all).make(samples, edit rng)
  is_right = given.map(sample => sample.name) == samples.map(sample => sample.name)
  expect newick_unless_stopped(tree, given) == if is_right { true_text } else { none }
}

test "trees that differ only in a name aren't equal, until that sample is cut away" {
  first = grow_from(7, village(100.0), named_pair("A", "B"))
  second = grow_from(7, village(100.0), named_pair("A", "Z"))
  expect first.nodes == second.nodes and first != second
  expect first.cut([0]) == second.cut([0])
}

test "an empty name is written as nothing" {
  samples = named_pair("", "é")
  expect lineage.to_newick(grow_from(7, village(100.0), samples[..1])) == ";"
  expect lineage.to_newick(grow_from(7, village(100.0), samples))
    == "('é':120.58962602474503,:120.58962602474503);"
}
