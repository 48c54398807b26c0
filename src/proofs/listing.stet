// Why the branches with no changes can be skipped, and the changes that are listed give the
// sequence.

part of history

// The changes on every branch from the root down to a node, if one is given.
spec fn History.changes_down_to(self, last: Size?) -> [Change<Symbol>] {
  decreases @tree.nodes.size - (last else @tree.nodes.size)

  node = last else return []
  if node >= @tree.nodes.size { return [] }
  @changes_down_to(@tree.nodes[node].parent) + @changes[node]
}

proof fn skipping_loses_nothing<Symbol: Owned + Copy + Equal>(
  history: History<Symbol>,
  node: Size,
) {
  require node < history.tree.nodes.size
  decreases history.tree.nodes.size - node

  claim identical(
    history.changes_down_to(node),
    history.changes_down_to(history.changed_above[node]) + history.changes[node],
  )

  parent = history.tree.nodes[node].parent else return
  skipping_loses_nothing(history, parent)
}

proof fn changes_follow_path<Symbol: Owned + Copy + Equal>(
  history: History<Symbol>,
  node: Size,
  path: [Size],
) {
  require history.tree.is_path_to(node, path)
  decreases path.size

  claim identical(history.changes_down_to(node), path.flat_map(branch => history.changes[branch]))

  if path.size > 1 {
    changes_follow_path(history, path[path.size - 2], path[..path.size - 1])
  }
}

proof fn changes_give_sequence<Symbol: Owned + Copy + Equal>(history: History<Symbol>, node: Size) {
  require node < history.tree.nodes.size
  decreases history.tree.nodes.size - node

  spec original = history.sequences[history.tree.root()]

  claim can_apply(original, history.changes_down_to(node))
  claim identical(applied(original, history.changes_down_to(node)), history.sequences[node])

  parent = history.tree.nodes[node].parent else return
  changes_give_sequence(history, parent)
  applies_in_parts(original, history.changes_down_to(parent), history.changes[node])
}
