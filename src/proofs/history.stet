// Why the changes on several branches can be joined on one, and those with none can be skipped.

part of history

// Whether the changes name this branch, fall in order between two nodes' dates, and turn the upper
// one's sequence into the lower one's.
spec fn History.leads_down(
  self,
  changes: [Change<Symbol>],
  upper: Size,
  lower: Size,
  branch: Size,
) -> Bool {
  upper < @tree.nodes.size
    and lower < @tree.nodes.size
    and @tree.nodes[upper].date <= @tree.nodes[lower].date
    and are_on(changes, branch, @tree.nodes[upper].date, @tree.nodes[lower].date)
    and can_apply(@sequences[upper], changes)
    and identical(applied(@sequences[upper], changes), @sequences[lower])
}

proof fn applies_in_parts<Symbol: Owned + Copy + Equal>(
  sequence: [Symbol],
  first: [Change<Symbol>],
  second: [Change<Symbol>],
) {
  spec middle = applied(sequence, first)

  claim identical(applied(sequence, first + second), applied(middle, second))
  claim can_apply(sequence, first + second)
    == (can_apply(sequence, first) and can_apply(middle, second))

  if not second.is_empty() { applies_in_parts(sequence, first, second[..second.size - 1]) }
}

proof fn changes_join<Symbol: Owned + Copy + Equal>(
  history: History<Symbol>,
  first: [Change<Symbol>],
  second: [Change<Symbol>],
  upper: Size,
  middle: Size,
  lower: Size,
  branch: Size,
) {
  require history.leads_down(first, upper, middle, branch)
  require history.leads_down(second, middle, lower, branch)

  claim history.leads_down(first + second, upper, lower, branch)

  applies_in_parts(history.sequences[upper], first, second)
}

proof fn branch_is_ignored<Symbol: Owned + Copy + Equal>(
  sequence: [Symbol],
  changes: [Change<Symbol>],
  renamed: [Change<Symbol>],
  branch: Size,
) {
  require renamed.size == changes.size
  require every i, change in changes { identical(renamed[i], Change { ..change, branch }) }

  claim identical(applied(sequence, renamed), applied(sequence, changes))
  claim can_apply(sequence, renamed) == can_apply(sequence, changes)

  last = changes.size - 1
  if last >= 0 {
    branch_is_ignored(sequence, changes[..last], renamed[..last], branch)
  }
}

// The changes on every branch from the root down to a node, if one is given.
spec fn History.changes_down_to(self, last: Size?) -> [Change<Symbol>] {
  decreases @tree.nodes.size - (last else @tree.nodes.size)

  node = last else return []
  if node >= @tree.nodes.size { return [] }
  @changes_down_to(@tree.nodes[node].parent) + @changes[node]
}

proof fn skipping_loses_nothing<Symbol: Owned + Copy + Equal>(
  history: History<Symbol>,
  node: Size,
) {
  require node < history.tree.nodes.size
  decreases history.tree.nodes.size - node

  claim identical(
    history.changes_down_to(node),
    history.changes_down_to(history.changed_above[node]) + history.changes[node],
  )

  parent = history.tree.nodes[node].parent else return
  skipping_loses_nothing(history, parent)
}

proof fn changes_follow_path<Symbol: Owned + Copy + Equal>(
  history: History<Symbol>,
  node: Size,
  path: [Size],
) {
  require history.tree.is_path_to(node, path)
  decreases path.size

  claim identical(history.changes_down_to(node), path.flat_map(branch => history.changes[branch]))

  if path.size > 1 {
    changes_follow_path(history, path[path.size - 2], path[..path.size - 1])
  }
}

proof fn changes_give_sequence<Symbol: Owned + Copy + Equal>(history: History<Symbol>, node: Size) {
  require node < history.tree.nodes.size
  decreases history.tree.nodes.size - node

  spec original = history.sequences[history.tree.root()]

  claim can_apply(original, history.changes_down_to(node))
  claim identical(applied(original, history.changes_down_to(node)), history.sequences[node])

  parent = history.tree.nodes[node].parent else return
  changes_give_sequence(history, parent)
  applies_in_parts(original, history.changes_down_to(parent), history.changes[node])
}
