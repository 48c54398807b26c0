// People keep seeds, so a new version has to grow the same trees from them. The numbers here are
// recorded answers, which nothing else predicts.

import lineage { Founding, Migration, Population, Pulse, Resize, Sample, Source, Tree, World }
import random
import ./helpers { grow_from, named_pair, root_date, samples_of, village }

const world = World {
  populations: [
    Population { name: "a", size: 5.0, resizes: [Resize { since: -9.0, date: -2.0, size: 40.0 }] },
    Population { name: "b", size: 9.0, resizes: [Resize { date: -2.0, size: 3.0 }] },
    Population { name: "c", size: 7.0 },
  ],
  migrations: [
    Migration { from: "b", to: "a", rate: 0.1 },
    Migration { from: "c", to: "a", rate: 0.3 },
    Migration { from: "a", to: "a", rate: 0.5 },
    Migration { from: "b", to: "a", rate: 0.2 },
    Migration { from: "a", to: "b", rate: 0.2 },
    Migration { from: "b", to: "c", rate: 0.4 },
  ],
}

test "an undated world grows the recorded trees from its seeds" {
  samples = samples_of(3, "b", -2.0) + samples_of(30, "a") + samples_of(2, "c", -2.0)
  trees = List.filled_by(100, seed => grow_from(seed, world, samples))
  expect trees.sum(tree => tree.nodes.sum(node => node.moves.size)) == 7504
  expect trees.sum(tree => tree.path_to(0).sum()) == 33_987
  expect trees.sum(tree => root_date(tree)) == -3987.6417485985958
}

test "a retry after too many moves grows the recorded tree from the same Rng" {
  var rng = random.new(1)
  samples = samples_of(30, "a")
  expect lineage.grow(world, samples, edit rng, max_moves: 5) fails :too_many_moves(5)
  expect root_date(lineage.grow(world, samples, edit rng)) == -47.55400404061179
}

// The world of README.md's second example.
fn split_world() -> World {
  split = Founding { date: 0.0, sources: [Source { population: "old", share: 1.0 }] }
  World {
    populations: [
      Population { name: "old", size: 1000.0 },
      Population { name: "east", size: 600.0, founding: split },
      Population { name: "west", size: 400.0, founding: split },
    ],
    migrations: [
      Migration { from: "east", to: "west", rate: 0.001, end: 500.0 },
      Migration { from: "west", to: "east", rate: 0.001, end: 500.0 },
    ],
    pulses: [Pulse { from: "east", to: "west", date: 1900.0, share: 0.2 }],
  }
}

fn describe_moves(tree: Tree, populations: [Population]) -> List<Text> {
  var lines = List<Text>()
  for branch, node in tree.nodes {
    for move in node.moves {
      way = "{populations[move.from].name} > {populations[move.to].name}"
      lines.push("branch {branch}: {move.cause.name} at {move.date.to_fixed(0)}, {way}")
    }
  }

  lines
}

test "a dated world grows the recorded trees from its seeds" {
  split = split_world()
  samples = ["east", "west", "west"].map(name => Sample { name, date: 2000.0, population: name })
  expect describe_moves(grow_from(7, split, samples), split.populations) == [
    "branch 0: migration at 125, west > east",
    "branch 1: founding at 0, old > west",
    "branch 3: founding at 0, old > west",
  ]

  tree = grow_from(11, split, samples)
  expect describe_moves(tree, split.populations)
    == ["branch 2: pulse at 1900, east > west", "branch 3: migration at 370, west > east"]

  expect lineage.to_newick(tree)
    == "(west:1647.423859731272,(west:451.94941185228186,east:451.94941185228186):1195.47444787899);"
}

test "an unconnected population can change the tree that a seed gives" {
  var wider = village(100.0)
  expect lineage.to_newick(grow_from(7, wider, named_pair("A", "B")))
    == "(B:120.58962602474503,A:120.58962602474503);"

  resizes: List<Resize> = [Resize { date: 1999.0, size: 50.0 }]
  wider.populations.push(Population { name: "z", size: 100.0, resizes })
  expect lineage.to_newick(grow_from(7, wider, named_pair("A", "B")))
    == "(B:33.67711658043095,A:33.67711658043095);"
}
