// Which symbols a history can hold. Only claims use this.

part of history

// Whether every symbol of every sequence and change is one of these.
pub spec fn History.has_only(self, symbols: [Symbol]) -> Bool {
  every node in 0..@tree.nodes.size { @has_only_at(node, symbols) }
}

pub spec fn History.has_only_at(self, node: Int, symbols: [Symbol]) -> Bool {
  0 <= node < @tree.nodes.size
    and (every symbol in @sequences[node] { symbols.has(symbol) })
    and every change in @changes[node] { symbols.has(change.from) and symbols.has(change.to) }
}
