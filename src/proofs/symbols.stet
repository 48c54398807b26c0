// Why a history has no symbols but the original's and those that its changes bring in.

part of history

// Whether the original's symbols, and each change's new one, are among these.
internal spec fn History.brings_in_only(self, symbols: [Symbol]) -> Bool {
  (every symbol in @sequences[@tree.root()] { symbols.has(symbol) }) and every changes in @changes {
    every change in changes { symbols.has(change.to) }
  }
}

// A symbol can only get into a history through the original, or as the new symbol of a change.
pub proof fn symbols_come_from_changes<Symbol: Owned + Copy + Equal>(
  history: History<Symbol>,
  symbols: [Symbol],
) {
  require history.brings_in_only(symbols)

  claim history.has_only(symbols)

  prove every node in 0..history.tree.nodes.size { history.has_only_at(node, symbols) } by {
    node_keeps_to(history, node, symbols)
  }
}

proof fn node_keeps_to<Symbol: Owned + Copy + Equal>(
  history: History<Symbol>,
  node: Int,
  symbols: [Symbol],
) {
  require 0 <= node < history.tree.nodes.size, history.brings_in_only(symbols)
  decreases history.tree.nodes.size - node

  claim history.has_only_at(node, symbols)

  parent = history.tree.nodes[node].parent else return
  node_keeps_to(history, parent, symbols)
  changes_keep_to(history.sequences[parent], history.changes[node], symbols)
}

proof fn changes_keep_to<Symbol: Owned + Copy + Equal>(
  sequence: [Symbol],
  changes: [Change<Symbol>],
  symbols: [Symbol],
) {
  require can_apply(sequence, changes)
  require every symbol in sequence { symbols.has(symbol) }
  require every change in changes { symbols.has(change.to) }

  claim every symbol in applied(sequence, changes) { symbols.has(symbol) }
  claim every change in changes { symbols.has(change.from) }

  if not changes.is_empty() {
    changes_keep_to(sequence, changes[..changes.size - 1], symbols)
  }
}
