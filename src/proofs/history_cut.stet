// Why the changes on several branches can be joined on one.

part of history

// Whether the changes name this branch, fall in order between two nodes' dates, and turn the upper
// one's sequence into the lower one's.
spec fn History.leads_down(
  self,
  changes: [Change<Symbol>],
  upper: Size,
  lower: Size,
  branch: Size,
) -> Bool {
  upper < @tree.nodes.size
    and lower < @tree.nodes.size
    and @tree.nodes[upper].date <= @tree.nodes[lower].date
    and are_on(changes, branch, @tree.nodes[upper].date, @tree.nodes[lower].date)
    and can_apply(@sequences[upper], changes)
    and identical(applied(@sequences[upper], changes), @sequences[lower])
}

proof fn changes_join<Symbol: Owned + Copy + Equal>(
  history: History<Symbol>,
  first: [Change<Symbol>],
  second: [Change<Symbol>],
  upper: Size,
  middle: Size,
  lower: Size,
  branch: Size,
) {
  require history.leads_down(first, upper, middle, branch)
  require history.leads_down(second, middle, lower, branch)

  claim history.leads_down(first + second, upper, lower, branch)

  applies_in_parts(history.sequences[upper], first, second)
}

proof fn branch_is_ignored<Symbol: Owned + Copy + Equal>(
  sequence: [Symbol],
  changes: [Change<Symbol>],
  renamed: [Change<Symbol>],
  branch: Size,
) {
  require renamed.size == changes.size
  require every i, change in changes { identical(renamed[i], Change { ..change, branch }) }

  claim identical(applied(sequence, renamed), applied(sequence, changes))
  claim can_apply(sequence, renamed) == can_apply(sequence, changes)

  last = changes.size - 1
  if last >= 0 {
    branch_is_ignored(sequence, changes[..last], renamed[..last], branch)
  }
}
