// A generic function is only proved for the types that the package gives it, so this file makes the
// whole journey with bytes, characters, words and numbers. Users can't import it.

import random { Rng }
import ./lineage { Change, History, Tree }
import ./src/history { applied, can_apply }

// Evolves a sequence, and returns a node's sequence with the changes that led to it.
fn trace_by_alphabet<Symbol: Owned + Copy + Key>(
  tree: Tree,
  original: [Symbol],
  alphabet: [Symbol],
  rate: F64,
  node: Size,
  edit rng: Rng,
) -> (List<Symbol>, List<Change<Symbol>>) {
  require node < tree.nodes.size

  claim if succeeds {
    can_apply(original, result.1) and identical(applied(original, result.1), result.0)
  }

  history = lineage.evolve(tree, original, alphabet, rate, edit rng)
  (history.sequences[node], history.changes_to(node))
}

// The same with a caller's rule. All that a rule can do at each call is to return some symbol and
// leave the Rng in some state, so a proof for any list of those `answers` covers every rule.
fn trace_by_rule<Symbol: Owned + Copy + Equal>(
  tree: Tree,
  original: [Symbol],
  answers: [(Symbol, Rng)],
  rate: F64,
  node: Size,
  edit rng: Rng,
) -> (List<Symbol>, List<Change<Symbol>>) {
  require node < tree.nodes.size

  claim if succeeds {
    can_apply(original, result.1) and identical(applied(original, result.1), result.0)
  }

  var calls = 0
  history = lineage.evolve_with(tree, original, rate, edit rng, (_, edit draws) => {
    (symbol, state) = answers[calls]
    calls += 1
    draws = state
    symbol
  })

  (history.sequences[node], history.changes_to(node))
}

// Cuts a history, and returns the new root's sequence with the changes from there to a kept sample.
fn trace_after_cut<Symbol: Owned + Copy + Equal>(
  whole: History<Symbol>,
  keep: [Int],
  sample: Size,
) -> (List<Symbol>, List<Change<Symbol>>) {
  require sample < keep.size

  claim if succeeds {
    can_apply(result.0, result.1)
      and identical(applied(result.0, result.1), whole.sequences[keep[sample]])
  }

  history = whole.cut(keep)
  (history.sequences[history.tree.root()], history.changes_to(sample))
}

pub data Input<Symbol: Owned + Copy + Equal> {
  original: List<Symbol>,
  alphabet: List<Symbol>,
  answers: List<(Symbol, Rng)>,
  history: History<Symbol>,
  keep: List<Int>,
}

fn trace_both_ways<Symbol: Owned + Copy + Key>(
  tree: Tree,
  input: Input<Symbol>,
  rate: F64,
  node: Size,
  edit rng: Rng,
) {
  _ = trace_by_alphabet(tree, input.original, input.alphabet, rate, node, edit rng)
  _ = trace_by_rule(tree, input.original, input.answers, rate, node, edit rng)
  _ = trace_after_cut(input.history, input.keep, node)
}

pub fn trace_each_kind(
  tree: Tree,
  bytes: Input<u8>,
  characters: Input<Char>,
  words: Input<Text>,
  numbers: Input<Int>,
  rate: F64,
  node: Size,
  edit rng: Rng,
) {
  trace_both_ways(tree, bytes, rate, node, edit rng)
  trace_both_ways(tree, characters, rate, node, edit rng)
  trace_both_ways(tree, words, rate, node, edit rng)
  trace_both_ways(tree, numbers, rate, node, edit rng)
}
