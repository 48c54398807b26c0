// A tree with every node's sequence, and the changes on each branch that led to it.

part evolve_errors, history_cut, listing, scatter, symbols
part proofs/history, proofs/history_cut, proofs/listing, proofs/symbols

import random { Rng }
import ./tree { Cut, CutError, Tree, cut_with_origins }
import ./waits

// One symbol was replaced by another, on the branch between node `branch` and its parent.
pub data Change<Symbol: Owned> { branch: Size, date: F64, position: Size, from: Symbol, to: Symbol }

// The lists have an item for each node of the tree, so they begin with the samples.
pub type History<Symbol: Owned + Copy + Equal> {
  pub readonly tree: Tree,
  pub readonly sequences: List<List<Symbol>>,
  pub readonly changes: List<List<Change<Symbol>>>,  // Those on each branch, earliest first.
  // The nearest ancestor whose branch has changes, so that `changes_to` can skip those with none.
  changed_above: List<Size?>,
}
  claim @sequences.size == @tree.nodes.size and @changes.size == @tree.nodes.size
  claim @changes[@changes.size - 1].is_empty()
  claim every node in 0..@tree.nodes.size { is_inherited(@tree, @sequences, @changes, node) }
  claim are_changed_above(@changed_above, @tree, @changes)

// Without this, the private field would stop other packages from comparing histories.
History is Equal

// The sequence after each change in turn has put its new symbol at its position.
pub spec fn applied<Symbol: Owned + Copy>(
  sequence: [Symbol],
  changes: [Change<Symbol>],
) -> [Symbol] {
  claim result.size == sequence.size

  last = changes.last() else return sequence
  earlier = applied(sequence, changes[..changes.size - 1])
  if last.position < earlier.size { earlier.with_item_at(last.position, last.to) } else { earlier }
}

// Whether each change in turn finds its old symbol at its position, and has a different new one.
pub spec fn can_apply<Symbol: Owned + Copy + Equal>(
  sequence: [Symbol],
  changes: [Change<Symbol>],
) -> Bool {
  last = changes.last() else return true
  earlier = changes[..changes.size - 1]
  can_apply(sequence, earlier)
    and last.position < sequence.size
    and identical(applied(sequence, earlier)[last.position], last.from)
    and last.to != last.from
}

// Whether the changes name this branch, and fall in order between its dates.
pub spec fn are_on<Symbol: Owned + Copy>(
  changes: [Change<Symbol>],
  node: Int,
  start: F64,
  end: F64,
) -> Bool {
  (every change in changes { change.branch == node and start <= change.date < end })
    and every i in 1..changes.size { changes[i - 1].date <= changes[i].date }
}

// Whether a node's sequence is its parent's, with the changes on its branch.
pub spec fn is_inherited<Symbol: Owned + Copy + Equal>(
  tree: Tree,
  sequences: [List<Symbol>],
  changes: [List<Change<Symbol>>],
  node: Int,
) -> Bool {
  0 <= node < tree.nodes.size
    and sequences.size == tree.nodes.size
    and changes.size == tree.nodes.size
    and if tree.nodes[node].parent is some(parent) {
      are_on(changes[node], node, tree.nodes[parent].date, tree.nodes[node].date)
        and can_apply(sequences[parent], changes[node])
        and identical(applied(sequences[parent], changes[node]), sequences[node])
    }
}
