// Why a cut is a tree, and has the merges that the whole tree had.

part of tree

// Whether each listed node has its position in the list, and no other node has one.
spec fn are_positions(positions: [Size?], listed: [Int]) -> Bool {
  positions.count(position => position is not none) == listed.size
    and (every at, node in listed { 0 <= node < positions.size and positions[node] == at })
    and every node, position in positions {
      if position is some(at) { at < listed.size and listed[at] == node }
    }
}

spec fn are_distinct(lineages: [Size?]) -> Bool {
  every i in 0..lineages.size {
    every j in 0..lineages.size { i == j or lineages[i] is none or lineages[i] != lineages[j] }
  }
}

// Whether these moves lead back, unbroken, from one node's date and population to another's.
spec fn is_trail(moves: [Move], lower: Node, upper: Node) -> Bool {
  upper.date <= lower.date
    and if moves.is_empty() {
      lower.population == upper.population
    } else {
      moves[0].to == lower.population
        and moves[0].date <= lower.date
        and moves[moves.size - 1].from == upper.population
        and upper.date <= moves[moves.size - 1].date
        and every i in 1..moves.size {
          moves[i].to == moves[i - 1].from and moves[i].date <= moves[i - 1].date
        }
    }
}

proof fn trails_join(first: [Move], second: [Move], lower: Node, middle: Node, upper: Node) {
  require is_trail(first, lower, middle), is_trail(second, middle, upper)

  claim is_trail(first + second, lower, upper)
}

proof fn branch_is_trail(node: Node, parent: Node) {
  require node.leads_to(parent)

  claim is_trail(node.moves, node, parent)

  prove every i in 1..node.moves.size {
    node.moves[i].to == node.population_at(i) and node.moves[i].date <= node.date_at(i)
  }
}

proof fn trail_is_unbroken(tree: Tree, node: Size, ancestor: Int) {
  require tree.descends(node, ancestor)
  decreases tree.nodes.size - node

  claim is_trail(tree.trail(node, ancestor), tree.nodes[node], tree.nodes[ancestor])

  if node == ancestor { return }
  parent = tree.nodes[node].parent else return
  trail_is_unbroken(tree, parent, ancestor)
  (own, rest) = (tree.nodes[node].moves, tree.trail(parent, ancestor))
  prove identical(tree.trail(node, ancestor), own + rest)
  branch_is_trail(tree.nodes[node], tree.nodes[parent])
  trails_join(own, rest, tree.nodes[node], tree.nodes[parent], tree.nodes[ancestor])
}

proof fn descent_is_transitive(tree: Tree, node: Int, middle: Int, ancestor: Int) {
  decreases tree.nodes.size - node

  claim if tree.descends(node, middle) and tree.descends(middle, ancestor) {
    tree.descends(node, ancestor)
  }

  if 0 <= node < tree.nodes.size and tree.nodes[node].parent is some(parent) {
    descent_is_transitive(tree, parent, middle, ancestor)
  }
}
