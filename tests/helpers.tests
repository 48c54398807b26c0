import lineage { Migration, Move, Population, Pulse, Sample, Tree, World }
import random { Rng }

// Samples that share a date and a population.
pub fn samples_of(count: Size, population: Str, date: F64 = 0.0) -> List<Sample> {
  List.filled_by(count, i => Sample { name: "{population}{i}", date, population })
}

// Two samples from population "a", at 2000.
pub fn named_pair(first: Str, second: Str) -> List<Sample> {
  [first, second].map(name => Sample { name, date: 2000.0, population: "a" })
}

// A world with one population, "a".
pub fn village(size: F64) -> World { World { populations: [Population { name: "a", size }] } }

// Populations "a" and "b", which exchange migrants equally.
pub fn islands(size: F64, rate: F64) -> World {
  World {
    populations: [Population { name: "a", size }, Population { name: "b", size }],
    migrations: [Migration { from: "a", to: "b", rate }, Migration { from: "b", to: "a", rate }],
  }
}

// Populations of 100, with no contact.
pub fn towns(names: [Text]) -> World {
  World { populations: names.map(name => Population { name, size: 100.0 }) }
}

// The towns "A" and "B", with no contact but this.
pub fn pair_with(migrations: [Migration] = [], pulses: [Pulse] = []) -> World {
  World { ..towns(["A", "B"]), migrations, pulses }
}

// A sample from "A" at 2000, and one from "B".
pub fn one_each(date_in_b: F64 = 2000.0) -> List<Sample> {
  samples_of(1, "A", 2000.0) + samples_of(1, "B", date_in_b)
}

pub fn grow_from(seed: Int, world: World, samples: [Sample], max_moves: Size? = none) -> Tree {
  var rng = random.new(seed)
  lineage.grow(world, samples, edit rng, max_moves)
}

pub fn many_trees(world: World, samples: [Sample]) -> List<Tree> {
  var rng = random.new(1)
  List.filled_by(10_000, _ => lineage.grow(world, samples, edit rng))
}

// The words in which `grow` refuses this input, if it does.
pub fn refusal(world: World, samples: [Sample]) -> Text? {
  _ = grow_from(1, world, samples) catch error { return "{error}" }
  none
}

// Expects a refusal that no seed could change, since it comes before any number is drawn.
pub fn expect_stranded(world: World, samples: [Sample], first: Str, second: Str) {
  var rng = random.new(1), unused = random.new(1)
  expect lineage.grow(world, samples, edit rng) fails :never_meet(a, b)
    and a == first
    and b == second
  expect rng.float() == unused.float()
}

pub fn all_samples(tree: Tree) -> List<Int> { List.filled_by(tree.sample_count, i => i) }

pub fn some_samples(tree: Tree, edit rng: Rng) -> List<Int> {
  var keep = all_samples(tree)
  rng.shuffle(edit keep)
  keep.truncate(1 + rng.below(keep.size))
  keep
}

pub fn moves_of(tree: Tree) -> List<Move> { tree.nodes.flat_map(node => node.moves) }

pub fn root_date(tree: Tree) -> F64 { tree.nodes[tree.root()].date }

// The mean of some draws, and the variance of that mean.
pub data Estimate { mean: F64, variance: F64 }

pub fn estimate(draws: [F64]) -> Estimate {
  count = F64(draws.size)
  mean = draws.sum() / count
  Estimate { mean, variance: draws.sum(x => (x - mean).powi(2)) / (count - 1.0) / count }
}

pub fn Estimate.minus(self, other: Estimate) -> Estimate {
  Estimate { mean: @mean - other.mean, variance: @variance + other.variance }
}

// Whether this is within four standard errors of a value. The tests' seeds are fixed, so they pass
// or fail in the same way on every run.
pub fn Estimate.fits(self, expected: F64) -> Bool {
  (@mean - expected).abs() <= 4.0 * @variance.sqrt()
}

// Expects each number `i` to make up `shares[i]` of the outcomes.
pub fn expect_shares(outcomes: [Int], shares: [F64]) {
  for i, share in shares {
    expect estimate(outcomes.map(outcome => F64(Int(outcome == i)))).fits(share)
  }
}

// Expects each number below `count` to be as common as any other.
pub fn expect_equal_shares(outcomes: [Int], count: Size) {
  expect_shares(outcomes, List.filled(count, 1.0 / F64(count)))
}
