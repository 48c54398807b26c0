// Lists the changes that a node has inherited, skipping the branches that have none.

part of history

// The changes on the branches from the root down to this node, earliest first.
pub fn History.changes_to(self, node: Size) -> List<Change<Symbol>> {
  require node < @tree.nodes.size

  spec original = @sequences[@tree.root()]

  claim identical(result, @tree.path_to(node).flat_map(branch => @changes[branch]))
  claim can_apply(original, result) and identical(applied(original, result), @sequences[node])

  branches = @changed_branches(node)
  var inherited = List<Change<Symbol>>()
  for at, branch in reverse branches {
    invariant identical(inherited, @changes_down_to(branches.get(at)))

    proof skipping_loses_nothing(self, branch)
    inherited.extend(@changes[branch])
  }

  proof changes_follow_path(self, node, @tree.path_to(node))
  proof changes_give_sequence(self, node)
  inherited
}

// A node's own branch, and then those above it that have changes, nearest first.
fn History.changed_branches(self, node: Size) -> List<Size> {
  proved require node < @tree.nodes.size

  claim result.size >= 1 and result[0] == node
  claim every branch in result { branch < @tree.nodes.size }
  claim every i in 1..result.size { @changed_above[result[i - 1]] == result[i] }
  claim @changed_above[result[result.size - 1]] is none

  // So the list's length follows the number of changes, however deep the node is.
  claim every i in 1..result.size { not @changes[result[i]].is_empty() }

  var branches: List<Size> = [node], top = node
  while @changed_above[top] is some(above) {
    decreases @tree.nodes.size - top
    invariant branches.size >= 1 and branches[0] == node and branches[branches.size - 1] == top
    invariant every branch in branches { branch < @tree.nodes.size }
    invariant every i in 1..branches.size { @changed_above[branches[i - 1]] == branches[i] }

    branches.push(above)
    top = above
  }

  branches
}

fn find_changed_above<Symbol: Owned>(tree: Tree, changes: [List<Change<Symbol>>]) -> List<Size?> {
  proved require changes.size == tree.nodes.size

  claim are_changed_above(result, tree, changes)

  var above = List<Size?>.filled(tree.nodes.size, none)
  for node in reverse 0..tree.root() {
    parent = tree.nodes[node].parent else panic("only the root has no parent")
    above[node] = if changes[parent].is_empty() { above[parent] } else { parent }
  }

  above
}

// The nearest of a node's ancestors that has a change on its branch.
spec fn nearest_changed<Symbol: Owned>(
  tree: Tree,
  changes: [List<Change<Symbol>>],
  node: Size,
) -> Size? {
  decreases tree.nodes.size - node

  claim if result is some(above) {
    node < above < changes.size and not changes[above].is_empty()
  }

  if node >= tree.nodes.size or changes.size != tree.nodes.size { return none }
  parent = try tree.nodes[node].parent
  if changes[parent].is_empty() { nearest_changed(tree, changes, parent) } else { parent }
}

spec fn are_changed_above<Symbol: Owned>(
  above: [Size?],
  tree: Tree,
  changes: [List<Change<Symbol>>],
) -> Bool {
  above.size == tree.nodes.size
    and every node in 0..above.size { above[node] == nearest_changed(tree, changes, node) }
}
