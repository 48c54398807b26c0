// Family trees grown backward, and related sequences with a known history.
//
// `grow` makes a tree, and `evolve` passes a sequence down it. README.md has an example.
// They say `uses nothing`, so neither a clock nor other random numbers can get into a history.
// A Tree or a History can then be `cut` down to some of its samples.

pub module

import random { Rng }
import ./src/alphabet { Alphabet }
import ./src/growth
import ./src/history
import ./src/newick
import ./src/planning
import ./src/sizes
import ./src/tree as trees
import ./src/world as worlds

pub type World = worlds.World
pub type Population = worlds.Population
pub type Resize = sizes.Resize
pub type Founding = worlds.Founding
pub type Source = worlds.Source
pub type Migration = worlds.Migration
pub type Pulse = worlds.Pulse
pub type Sample = worlds.Sample
pub type GrowError = worlds.GrowError

pub type Tree = trees.Tree
pub type Node = trees.Node
pub type Move = trees.Move
pub type Cause = trees.Cause
pub type CutError = trees.CutError

pub type History<Symbol: Owned + Copy + Equal> = history.History<Symbol>
pub type Change<Symbol: Owned> = history.Change<Symbol>
pub type EvolveError = history.EvolveError

// Traces the samples' lineages back in time, and merges them until one ancestor remains.
//
// Time and memory follow the size of the input and the number of moves between populations. If
// lineages may move very often before they meet, `max_moves` makes the call give up after that
// many, whatever caused them.
pub fn grow(world: World, samples: [Sample], edit rng: Rng, max_moves: Size? = none) -> Tree
    fails GrowError uses nothing {
  // The leaves are the caller's samples, in order. Tree's own claims cover its shape.
  claim if succeeds {
    result.sample_count == samples.size and every i, sample in samples {
      result.names[i] == sample.name
        and world.places(sample, result.nodes[i].date, result.nodes[i].population)
    }
  }

  // No lineage gets to a population by a way that the caller didn't give, or on a date when that
  // way doesn't apply. None is in a population before its founding.
  claim if succeeds {
    every node in result.nodes {
      world.exists_on(node.population, node.date)
        and every move in node.moves { world.allows(move) }
    }
  }

  // Lineages that could be stranded are always reported, and no others are refused for that. The
  // two populations that are named are ones in which they could be.
  claim (fails :never_meet(_, _)) == (world.is_valid_with(samples) and world.can_strand(samples))
  claim if fails :never_meet(a, b) { world.can_strand_in_named(samples, a, b) }

  // Those two would allow a call that never ends. This doesn't, since `make_plan` always ends.
  claim before growth.grow { not world.can_strand(samples) }

  // Invalid input never gives a tree, and valid input is never called invalid.
  claim if succeeds { world.is_valid_with(samples) }
  claim if world.is_valid_with(samples) and fails error {
    error is :never_meet(_, _) | :out_of_range | :too_many_moves(_)
  }

  // A complaint about the input names something that's really wrong with it.
  claim if fails error { world.bears_out(error, samples) }

  // A tree never has more moves than the caller allowed.
  claim if succeeds and max_moves is some(limit) {
    result.nodes.sum(node => node.moves.size) <= limit
  }

  // There's no limit on moves but the caller's.
  claim if fails :too_many_moves(limit) { max_moves == limit }

  plan = planning.make_plan(world, samples)

  // Without this step, the claim about moves needs a long search.
  prove every move: Move {
    if plan.allows(move) { world.allows(move) }
  }

  growth.grow(plan, samples.map(sample => sample.name), edit rng, max_moves)
}

// Gives the root the original sequence, and scatters changes down the branches.
//
// Each position changes `rate` times in a unit of time, on average, to any other symbol of the
// alphabet with equal chance. Repeats in the alphabet count once, so the original can serve as one.
pub fn evolve<Symbol: Owned + Copy + Key>(
  take tree: Tree,
  original: [Symbol],
  alphabet: [Symbol],
  rate: F64,
  edit rng: Rng,
) -> History<Symbol> fails EvolveError uses nothing {
  claim if succeeds {
    identical(result.tree, old tree) and identical(result.sequences[result.tree.root()], original)
  }

  // No symbol from outside the alphabet ever appears, even partway along a branch.
  claim if succeeds { result.has_only(alphabet) }

  // Only a stray symbol, a lack of symbols to change to, or the rate can make it fail.
  spec has_two_symbols = any a in alphabet {
    any b in alphabet { a != b }
  }

  claim succeeds
    == ((every symbol in original { alphabet.has(symbol) })
      and (has_two_symbols or rate == 0.0 or original.is_empty())
      and history.is_usable_rate(rate, original.size, old tree))

  // It names a fault that's really there.
  claim if fails error {
    match error {
      :not_in_alphabet(position) =>
        position < original.size and not alphabet.has(original[position])
      :too_few_symbols => not has_two_symbols
      :bad_rate | :too_many_changes => history.is_rate_error(error, rate, original.size, old tree)
    }
  }

  symbols = Alphabet<Symbol>.new(alphabet)
  if original.find_where(symbol => not symbols.has(symbol)) is some(position) {
    fail EvolveError.not_in_alphabet(position)
  }

  can_change = rate > 0.0 and not original.is_empty()
  if can_change and symbols.count() < 2 { fail EvolveError.too_few_symbols }

  evolved = history.scatter(
    tree,
    original,
    rate,
    edit rng,
    (symbol, edit draws) => symbols.other_than(symbol, edit draws),
    symbol => symbols.has(symbol),
  )

  proof history.symbols_come_from_changes(evolved, alphabet)
  evolved
}

// Like `evolve`, with the caller's own rule of change.
//
// Each position gets `rate` chances to change in a unit of time, on average. At each chance,
// `replacement` is given the symbol that's there and returns the next one. If it returns the same
// symbol, nothing changes and nothing is recorded, so some symbols can be more stable than others.
pub fn evolve_with<Symbol: Owned + Copy + Equal>(
  take tree: Tree,
  original: [Symbol],
  rate: F64,
  edit rng: Rng,
  replacement: fn(Symbol, edit Rng) -> Symbol,
) -> History<Symbol> fails EvolveError uses nothing {
  claim if succeeds {
    identical(result.tree, old tree) and identical(result.sequences[result.tree.root()], original)
  }

  claim succeeds == history.is_usable_rate(rate, original.size, old tree)
  claim if fails error { history.is_rate_error(error, rate, original.size, old tree) }

  history.scatter(tree, original, rate, edit rng, replacement, _ => true)
}

// Writes a tree in the Newick format, with its branch lengths and its samples' names.
//
// There's no need to give `samples`. If they're given, their names must be the tree's, in order.
pub fn to_newick(tree: Tree, samples: [Sample]? = none) -> Text {
  require if samples is some(given) { given.map(sample => sample.name) == tree.names }

  newick.write(tree)
}
