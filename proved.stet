// A generic function is only proved for the types that the package gives it, so this file makes the
// whole journey with bytes, characters, words and numbers. Users can't import it.

import random { Rng }
import ./lineage { Change, Tree }
import ./src/history { applied }

// Evolves a sequence, and returns a node's sequence with the changes that led to it.
fn trace_by_alphabet<Symbol: Owned + Copy + Key>(
  tree: Tree,
  original: [Symbol],
  alphabet: [Symbol],
  rate: F64,
  node: Size,
  edit rng: Rng,
) -> (List<Symbol>, List<Change<Symbol>>) {
  require node < tree.nodes.size

  claim if succeeds { identical(applied(original, result.1), result.0) }

  history = lineage.evolve(tree, original, alphabet, rate, edit rng)
  (history.sequences[node], history.changes_to(node))
}

pub fn trace_each_kind(
  tree: Tree,
  bytes: ([u8], [u8]),
  characters: ([Char], [Char]),
  words: ([Text], [Text]),
  numbers: ([Int], [Int]),
  rate: F64,
  node: Size,
  edit rng: Rng,
) {
  _ = trace_by_alphabet(tree, bytes.0, bytes.1, rate, node, edit rng)
  _ = trace_by_alphabet(tree, characters.0, characters.1, rate, node, edit rng)
  _ = trace_by_alphabet(tree, words.0, words.1, rate, node, edit rng)
  _ = trace_by_alphabet(tree, numbers.0, numbers.1, rate, node, edit rng)
}
