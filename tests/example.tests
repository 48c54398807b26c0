// README.md's first example, for the tests that start from it.

import lineage { History, Migration, Population, Resize, Sample, Tree, World }
import random
import ./helpers { grow_from }

const world = World {
  populations: [
    Population { name: "coast", size: 200.0 },
    Population {
      name: "isle",
      size: 20.0,
      resizes: [Resize { since: 1500.0, date: 2000.0, size: 90.0 }],
    },
  ],
  migrations: [Migration { from: "coast", to: "isle", rate: 0.005 }],
}

pub const example_samples: List<Sample> = [
  Sample { name: "A", date: 2000.0, population: "isle" },
  Sample { name: "B", date: 2000.0, population: "isle" },
  Sample { name: "C", date: 1850.0, population: "coast" },
]

pub fn example_tree() -> Tree { grow_from(7, world, example_samples) }

pub fn example_history() -> History<u8> {
  var rng = random.new(7)
  tree = lineage.grow(world, example_samples, edit rng)
  lineage.evolve(tree, "GATTACAGATTACA".bytes, "ACGT".bytes, 0.0005, edit rng)
}
