// People keep seeds, so a new version has to grow the same trees from them.

import lineage { Migration, Population, Resize, World }
import random
import ./helpers { grow_from, root_date, samples_of }

const world = World {
  populations: [
    Population { name: "a", size: 5.0, resizes: [Resize { since: -9.0, date: -2.0, size: 40.0 }] },
    Population { name: "b", size: 9.0, resizes: [Resize { date: -2.0, size: 3.0 }] },
    Population { name: "c", size: 7.0 },
  ],
  migrations: [
    Migration { from: "b", to: "a", rate: 0.1 },
    Migration { from: "c", to: "a", rate: 0.3 },
    Migration { from: "a", to: "a", rate: 0.5 },
    Migration { from: "b", to: "a", rate: 0.2 },
    Migration { from: "a", to: "b", rate: 0.2 },
    Migration { from: "b", to: "c", rate: 0.4 },
  ],
}

test "an undated world grows the trees that it did before worlds had dates" {
  samples = samples_of(3, "b", -2.0) + samples_of(30, "a") + samples_of(2, "c", -2.0)
  trees = List.filled_by(100, seed => grow_from(seed, world, samples))
  expect trees.sum(tree => tree.nodes.sum(node => node.moves.size)) == 7504
  expect trees.sum(tree => tree.path_to(0).sum()) == 33_987
  expect trees.sum(tree => root_date(tree)) == -3987.6417485985958
}

test "a retry after too many moves grows the tree that it did before worlds had dates" {
  var rng = random.new(1)
  samples = samples_of(30, "a")
  expect lineage.grow(world, samples, edit rng, max_moves: 5) fails :too_many_moves(5)
  expect root_date(lineage.grow(world, samples, edit rng)) == -47.55400404061179
}
