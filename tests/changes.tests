import lineage { Tree }
import random
import ./helpers { estimate, expect_equal_shares, grow_from, islands, samples_of, village }
import /test/replay { replay }

fn small_tree(seed: Int) -> Tree {
  grow_from(seed, islands(5.0, 0.2), samples_of(4, "a") + samples_of(3, "b", -4.0))
}

test "each branch and each position gets its share of the changes" {
  tree = small_tree(1)
  var rng = random.new(2)
  histories = List.filled_by(
    2000,
    _ => lineage.evolve_with(tree, [0, 0, 0], 0.1, edit rng, (n, edit _) => n + 1),
  )
  for node in 0..tree.nodes.size {
    counts = histories.map(history => F64(history.changes[node].size))
    expect estimate(counts).fits(3.0 * 0.1 * tree.branch_length(node))
  }

  // Each symbol counts the changes between the root and its sample.
  depth = tree.nodes[0].date - tree.nodes[tree.root()].date
  for position in 0..3 {
    expect estimate(histories.map(history => F64(history.sequences[0][position]))).fits(0.1 * depth)
  }
}

test "changes are spread evenly along each branch, and over a long sequence" {
  tree = small_tree(1)
  var rng = random.new(1)
  history = lineage.evolve(tree, List.filled(100_000, u8('A')), "ACGT".bytes, 0.002, edit rng)
  changes = history.changes.flat_map(branch => branch)
  expect_equal_shares(changes.map(change => change.position / 10_000), 10)

  tenths = changes.map(change => {
    remaining = (tree.nodes[change.branch].date - change.date) / tree.branch_length(change.branch)
    (10.0 * remaining).floor().to_int_clamped(0, 9)
  })

  expect_equal_shares(tenths, 10)
}

test "short branches get their share of the changes at large dates" {
  // These are microseconds since 1970, which are rounded to a quarter.
  var rng = random.new(1)
  tree = lineage.grow(village(100.0), samples_of(1000, "a", 1.7e15), edit rng)
  counts = List.filled_by(50, _ => {
    history = lineage.evolve(tree, "ACGT".bytes, "ACGT".bytes, 0.25, edit rng)
    F64(history.changes.sum(changes => changes.size))
  })

  expect estimate(counts).fits(tree.total_length())
}

test "a chance that a rule passes up doesn't cost the later ones" {
  tree = small_tree(1)
  var rng = random.new(1)
  counts = List.filled_by(1000, _ => {
    // Only the last of the three symbols can change.
    history = lineage.evolve_with(tree, [0, 0, 1], 0.2, edit rng, (n, edit _) => -n)
    F64(history.changes.sum(changes => changes.size))
  })

  expect estimate(counts).fits(0.2 * tree.total_length())
}

test "a symbol that's replaced by itself hasn't changed" {
  var rng = random.new(1)
  words: List<Text> = ["the", "sea", "the", "sky"]
  history = lineage.evolve_with(small_tree(1), words, 10.0, edit rng, (word, edit _) => {
    if word == "sea" { "see" } else { word }
  })

  expect history.sequences[0] == ["the", "see", "the", "sky"]
  expect history.changes.all(changes => changes.all(change => change.position == 1))
}

test "nothing changes at a rate of 0, in an empty sequence, or for a lone sample" {
  var rng = random.new(1)
  lone = lineage.grow(village(5.0), samples_of(1, "a"), edit rng)
  ones: List<Int> = [1, 1]
  (tree, original, rate) =
    each((small_tree(1), ones, 0.0), (small_tree(1), List<Int>(), 1.0), (lone, ones, 1.0))
  history = lineage.evolve_with(tree, original, rate, edit rng, (n, edit _) => n + 1)
  expect history.sequences.all(sequence => sequence == original)
  expect history.changes.all(changes => changes.is_empty())
}

test "a rate that's invalid or could never be simulated is refused" {
  var rng = random.new(1)
  expect lineage.evolve_with(
    small_tree(1),
    [0, 0],
    each(-1.0, F64.nan(), F64.infinity()),
    edit rng,
    (n, edit _) => n,
  ) fails :bad_rate
  expect lineage.evolve_with(
    small_tree(1),
    [0, 0],
    each(1e20, 1e308),
    edit rng,
    (n, edit _) => n,
  ) fails :too_many_changes
}

test "the changes along a node's path turn the original into its sequence" (
  seed: Int,
  original: List<u8>,
) {
  tree = small_tree(seed)
  var rng = random.new(seed)
  history =
    lineage.evolve_with(tree, original, 0.2, edit rng, (_, edit draws) => u8(draws.below(3)))
  for node in 0..tree.nodes.size {
    var date = tree.nodes[tree.root()].date
    for change in history.changes_to(node) {
      expect tree.path_to(node).has(change.branch)
      expect date <= change.date < tree.nodes[change.branch].date
      date = change.date
    }

    expect replay(original, history.changes_to(node)) == history.sequences[node]
  }
}

test "two relatives differ as much as the Jukes-Cantor formula says" {
  var rng = random.new(1)
  tree = lineage.grow(village(50.0), samples_of(2, "a"), edit rng)
  rate = 0.8 / tree.total_length()
  history = lineage.evolve(tree, List.filled(20_000, u8('A')), "ACGT".bytes, rate, edit rng)
  differences =
    List.filled_by(20_000, i => F64(Int(history.sequences[0][i] != history.sequences[1][i])))
  expect estimate(differences).fits(0.75 * (1.0 - (-4.0 / 3.0 * 0.8).exp()))
}

test "a symbol turns into each other one equally, however often the alphabet repeats it" {
  var rng = random.new(1)
  history = lineage.evolve(small_tree(1), "ACGT".bytes, "AAAAAACGGT".bytes, 100.0, edit rng)
  from_c = history.changes.flat_map(changes => changes.filter(change => change.from == 'C'))
  for to in "AGT".bytes {
    expect estimate(from_c.map(change => F64(Int(change.to == to)))).fits(1.0 / 3.0)
  }
}

test "every symbol of a large alphabet turns into each other one equally" {
  var rng = random.new(1)
  alphabet = List.filled_by(20, i => i)
  history = lineage.evolve(small_tree(1), alphabet, alphabet, 20.0, edit rng)
  changes = history.changes.flat_map(branch => branch)
  expect_equal_shares(changes.map(change => change.to), 20)
  expect_equal_shares(changes.map(change => (change.to - change.from - 1).floor_mod(20)), 19)
}

test "two symbols are enough, and no others appear" (seed: Int) {
  var rng = random.new(seed)
  history = lineage.evolve(small_tree(seed), [7, 7, 7], [7, -2], 1.0, edit rng)
  expect history.sequences.all(sequence => sequence.all(symbol => symbol is 7 | -2))
}

test "the same random numbers give the same changes" (seed: Int) {
  var rng = random.new(seed), same_rng = random.new(seed)
  words: List<Text> = ["in", "the", "beginning", "was", "the", "word"]
  first = lineage.evolve(small_tree(seed), words, words, 0.1, edit rng)
  second = lineage.evolve(small_tree(seed), words, words, 0.1, edit same_rng)
  expect first.changes == second.changes and first.sequences == second.sequences
}

test "a caller's rule draws from the caller's Rng, and may use ports of its own" (seed: Int) {
  var rng = random.new(seed), same_rng = random.new(seed)
  first = drawn_symbols(edit rng)
  expect first == drawn_symbols(edit same_rng) and first != drawn_symbols(edit rng)
  expect Set.of(first).size == first.size
}

// Returns each change's new symbol, which is a fresh draw of 64 bits.
fn drawn_symbols(edit rng: random.Rng) -> List<u64> {
  history = lineage.evolve_with(small_tree(1), [u64(0)], 1.0, edit rng, (_, edit draws) => {
    _ = Clock.now()
    draws.next()
  })

  history.changes.flat_map(changes => changes.map(change => change.to))
}

test "the alphabet has to hold the original's symbols, and something to change to" {
  var rng = random.new(1)
  tree = small_tree(1)
  rate = each(0.1, 0.0)
  expect lineage.evolve(tree, "ACgT".bytes, "ACGT".bytes, rate, edit rng) fails :not_in_alphabet(2)
  expect lineage.evolve(tree, "AA".bytes, "AA".bytes, 0.1, edit rng) fails :too_few_symbols
  expect lineage.evolve(tree, "AA".bytes, "AA".bytes, 0.0, edit rng) succeeds
  expect lineage.evolve(tree, "".bytes, "".bytes, 0.1, edit rng) succeeds
}
