// Why a cut is a tree, and has the merges that the whole tree had.

part of tree

// Whether each listed node has its position in the list, and no other node has one.
spec fn are_positions(positions: [Size?], listed: [Int]) -> Bool {
  positions.count(position => position is not none) == listed.size
    and (every at, node in listed { 0 <= node < positions.size and positions[node] == at })
    and every node, position in positions {
      if position is some(at) { at < listed.size and listed[at] == node }
    }
}

spec fn are_distinct(lineages: [Size?]) -> Bool {
  every i in 0..lineages.size {
    every j in 0..lineages.size { i == j or lineages[i] is none or lineages[i] != lineages[j] }
  }
}

// Whether these moves lead back, unbroken, from one node's date and population to another's.
spec fn is_trail(moves: [Move], lower: Node, upper: Node) -> Bool {
  upper.date <= lower.date
    and if moves.is_empty() {
      lower.population == upper.population
    } else {
      moves[0].to == lower.population
        and moves[0].date <= lower.date
        and moves[moves.size - 1].from == upper.population
        and upper.date <= moves[moves.size - 1].date
        and every i in 1..moves.size {
          moves[i].to == moves[i - 1].from and moves[i].date <= moves[i - 1].date
        }
    }
}

proof fn branch_is_trail(node: Node, parent: Node) {
  require node.leads_to(parent)

  claim is_trail(node.moves, node, parent)
}

proof fn trail_is_unbroken(tree: Tree, node: Size, ancestor: Int) {
  require tree.descends(node, ancestor)
  decreases tree.nodes.size - node

  claim is_trail(tree.trail(node, ancestor), tree.nodes[node], tree.nodes[ancestor])

  if node == ancestor { return }
  parent = tree.nodes[node].parent else return
  trail_is_unbroken(tree, parent, ancestor)
  branch_is_trail(tree.nodes[node], tree.nodes[parent])
}

proof fn descent_is_transitive(tree: Tree, node: Int, middle: Int, ancestor: Int) {
  decreases tree.nodes.size - node

  claim if tree.descends(node, middle) and tree.descends(middle, ancestor) {
    tree.descends(node, ancestor)
  }

  if 0 <= node < tree.nodes.size and tree.nodes[node].parent is some(parent) {
    descent_is_transitive(tree, parent, middle, ancestor)
  }
}

proof fn descent_is_kept(cut: Cut, whole: Tree, keep: [Int], node: Int, ancestor: Int) {
  require is_cut(cut.tree.nodes, cut.origins, whole, keep), cut.tree.descends(node, ancestor)
  decreases cut.tree.nodes.size - node

  claim whole.descends(cut.origins[node], cut.origins[ancestor])

  if node == ancestor { return }
  parent = cut.tree.nodes[node].parent else return
  descent_is_kept(cut, whole, keep, parent, ancestor)
  descent_is_transitive(whole, cut.origins[node], cut.origins[parent], cut.origins[ancestor])
}

proof fn merge_is_kept(cut: Cut, whole: Tree, keep: [Int], a: Int, b: Int, ancestor: Int) {
  require is_cut(cut.tree.nodes, cut.origins, whole, keep), cut.tree.merges(a, b, ancestor)

  claim whole.merges(cut.origins[a], cut.origins[b], cut.origins[ancestor])

  (left, right) = cut.tree.nodes[ancestor].children else return
  (old_left, old_right) = whole.nodes[cut.origins[ancestor]].children else return

  // `a` is below the new left child, which is below the old one.
  prove whole.descends(cut.origins[a], old_left) by {
    descent_is_kept(cut, whole, keep, a, left)
    descent_is_transitive(whole, cut.origins[a], cut.origins[left], old_left)
  }

  // The same goes for `b`, on the right.
  prove whole.descends(cut.origins[b], old_right) by {
    descent_is_kept(cut, whole, keep, b, right)
    descent_is_transitive(whole, cut.origins[b], cut.origins[right], old_right)
  }
}

proof fn merges_are_kept(cut: Cut, whole: Tree, keep: [Int]) {
  require is_cut(cut.tree.nodes, cut.origins, whole, keep)

  claim cut.tree.has_merges_of(whole, keep)

  prove every ancestor, origin in cut.origins {
    every a in 0..keep.size {
      every b in 0..keep.size {
        if cut.tree.merges(a, b, ancestor) { whole.merges(keep[a], keep[b], origin) }
      }
    }
  } by {
    merge_is_kept(cut, whole, keep, a, b, ancestor)
  }
}

proof fn trail_is_old(tree: Tree, node: Size, ancestor: Int) {
  decreases tree.nodes.size - node

  claim every move in tree.trail(node, ancestor) { tree.has_move(move) }

  if node == ancestor or node >= tree.nodes.size { return }
  parent = tree.nodes[node].parent else return
  trail_is_old(tree, parent, ancestor)
}

proof fn moves_are_old(cut: Cut, whole: Tree, keep: [Int]) {
  require is_cut(cut.tree.nodes, cut.origins, whole, keep)

  claim every i, node in cut.tree.nodes {
    every move in node.moves { whole.has_move(move) }
  } by {
    if node.parent is some(parent) { trail_is_old(whole, cut.origins[i], cut.origins[parent]) }
  }
}

spec fn keeps_all(cut: Cut, whole: Tree, keep: [Int]) -> Bool {
  whole.is_every_sample(keep)
    and cut.tree.sample_count == keep.size
    and cut.tree.has_names_of(whole, keep)
    and is_cut(cut.tree.nodes, cut.origins, whole, keep)
}

// A new child is the old one or is below it. One that's below it already has its parent.
proof fn children_stay(cut: Cut, whole: Tree, keep: [Int], node: Int) {
  require keeps_all(cut, whole, keep), 0 <= node < whole.nodes.size
  require every i, origin in cut.origins { origin == i }
  decreases node

  claim cut.tree.nodes[node].children == whole.nodes[node].children

  (left, right) = cut.tree.nodes[node].children else return
  prove whole.merges(left, right, node)
  if whole.nodes[left].parent is some(parent) and parent < node {
    children_stay(cut, whole, keep, parent)
  }

  if whole.nodes[right].parent is some(parent) and parent < node {
    children_stay(cut, whole, keep, parent)
  }
}

proof fn node_stays(cut: Cut, whole: Tree, keep: [Int], node: Size) {
  require keeps_all(cut, whole, keep), node < whole.nodes.size
  require every i, origin in cut.origins { origin == i }

  claim identical(cut.tree.nodes[node], whole.nodes[node])

  prove cut.tree.nodes[node].stands_for(node, cut.origins, whole)

  children_stay(cut, whole, keep, node)
  parent = whole.nodes[node].parent else return
  children_stay(cut, whole, keep, parent)
  prove cut.tree.nodes[node].parent == parent
}

proof fn keeping_all_changes_nothing(cut: Cut, whole: Tree, keep: [Int]) {
  claim if keeps_all(cut, whole, keep) {
    identical(cut.tree, whole) and every i, origin in cut.origins { origin == i }
  }

  if not keeps_all(cut, whole, keep) { return }

  // The origins rise, and there are as many of them as there were nodes.
  prove every i, origin in cut.origins { origin == i }

  prove every i, node in cut.tree.nodes { identical(node, whole.nodes[i]) } by {
    node_stays(cut, whole, keep, i)
  }
}
