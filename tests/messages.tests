import lineage { CutError, EvolveError, Founding, GrowError, Migration, Pulse, Sample, Source }
import random
import ./helpers {
  expect_stranded, grow_from, islands, named_pair, refusal, samples_of, towns, village,
}

fn left_apart_in(a: Str, b: Str) -> Text {
  "lineages could be left apart for good in '{a}' and '{b}': far enough back, no migration brings them together (one with a start isn't enough)"
}

test "a refusal says what to mend" {
  expect "{GrowError.never_meet("Ely", "York")}" == left_apart_in("Ely", "York")
  expect "{GrowError.bad_migration_rate("Ely", "York")}"
    == "the rate of migration from 'Ely' to 'York' must be finite and at least 0"
  expect "{GrowError.too_many_moves(9)}" == "the lineages hadn't met after max_moves = 9 moves"
  expect "{EvolveError.not_in_alphabet(2)}" == "symbol 2 of the original isn't in the alphabet"
}

test "a refusal says that migrations with a start aren't enough" (seed: Int) {
  var world = islands(100.0, 0.1)
  samples = samples_of(2, "a", 2000.0)
  expect grow_from(seed, world, samples) succeeds

  for edit migration in world.migrations { migration.start = -1_000_000.0 }
  expect grow_from(seed, world, samples) fails error and "{error}" == left_apart_in("a", "b")
}

test "a world with no migration is refused in the same words" {
  samples = samples_of(1, "Ely", 2000.0) + samples_of(1, "York", 2000.0)
  expect grow_from(7, towns(["Ely", "York"]), samples) fails error
    and "{error}" == left_apart_in("Ely", "York")
}

test "a refusal of a dated world says what's wrong and where" {
  expect "{GrowError.bad_migration_date(2)}" == "the start or end of migration 2 isn't finite"
  expect "{GrowError.backward_migration(2)}" == "migration 2 ends before it starts"
  expect "{GrowError.unknown_pulse_population(2, "Ely")}"
    == "pulse 2 names 'Ely', which isn't a population"
  expect "{GrowError.bad_pulse_date(2)}" == "the date of pulse 2 isn't finite"
  expect "{GrowError.bad_pulse_share(2)}" == "the share of pulse 2 must be from 0 to 1"
}

test "a refusal over a founding says what's wrong and where" {
  expect "{GrowError.bad_founding_date("Ely")}" == "the date of the founding of 'Ely' isn't finite"
  expect "{GrowError.bad_share_total("Ely")}"
    == "the shares in the founding of 'Ely' don't add up to 1"
  expect "{GrowError.unknown_source("Ely", "York")}"
    == "'Ely' is founded from 'York', which isn't a population"
  expect "{GrowError.bad_source_share("Ely", "York")}"
    == "the share of 'York' in the founding of 'Ely' must be from 0 to 1"
  expect "{GrowError.late_source("Ely", "York")}"
    == "'Ely' is founded from 'York', which isn't founded earlier"
  expect "{GrowError.early_resize("Ely", 0)}" == "resize 0 of 'Ely' begins before its founding"
  expect "{GrowError.early_pulse(2, "Ely")}" == "pulse 2 is dated before the founding of 'Ely'"
  expect "{GrowError.early_sample("A", "Ely")}"
    == "sample 'A' is dated before the founding of 'Ely'"
}

test "a refusal of a cut says which fault it is" {
  expect "{CutError.nothing_kept}" == "there are no samples to keep"
  expect "{CutError.not_a_sample(7)}" == "7 isn't the number of a sample"
  expect "{CutError.repeated_sample(1)}" == "sample 1 is listed twice"
}

test "a world's faults are reported one at a time, in a fixed order" {
  var world = towns(["a", "b", "a", "c"]), samples = List<Sample>()
  world.generation = 0.0
  world.populations[3].size = 0.0
  world.populations[1].founding = Founding {
    date: 0.0,
    sources: [Source { population: "a", share: 0.5 }],
  }

  world.migrations = [Migration { from: "a", to: "b", rate: -1.0 }]
  world.pulses = [Pulse { from: "a", to: "b", date: 5.0, share: 2.0 }]

  expect refusal(world, samples) == "there are no samples"
  samples = samples_of(1, "X", 2000.0)
  expect refusal(world, samples) == "the length of a generation must be finite and above 0"
  world.generation = 1.0
  expect refusal(world, samples) == "each size of 'c' must be finite and above 0"
  world.populations[3].size = 100.0
  expect refusal(world, samples) == "two populations are named 'a'"
  world.populations[2].name = "d"
  expect refusal(world, samples) == "the shares in the founding of 'b' don't add up to 1"
  world.populations[1].founding = none
  expect refusal(world, samples)
    == "the rate of migration from 'a' to 'b' must be finite and at least 0"
  world.migrations = []
  expect refusal(world, samples) == "the share of pulse 0 must be from 0 to 1"
  world.pulses = []
  expect refusal(world, samples) == "no population is named 'X'"
}

test "the faults in evolving are reported one at a time, in a fixed order" {
  (original, alphabet, rate, message) = each(
    ("AC", "A", -1.0, "symbol 1 of the original isn't in the alphabet"),
    ("AA", "A", -1.0, "the rate of change must be finite and at least 0"),
    ("AA", "A", 1e20, "nothing can change in an alphabet of fewer than two different symbols"),
    ("AA", "AC", 1e20, "this rate, sequence and tree would give more changes than a list holds"),
  )

  var rng = random.new(7)
  tree = lineage.grow(village(100.0), named_pair("A", "B"), edit rng)
  expect lineage.evolve(tree, original.bytes, alphabet.bytes, rate, edit rng) fails error
    and "{error}" == message
}

// Any two of the three would be a true answer. This only records which are named.
test "of three towns apart, the two that are named can depend on whether the world has dates" {
  var world = towns(["Ely", "York", "Bath"])
  samples = world.populations.flat_map(town => samples_of(1, town.name, 2000.0))
  expect_stranded(world, samples, "Ely", "Bath")
  expect_stranded(world, samples.reversed(), "Ely", "Bath")

  world.pulses = [Pulse { from: "Ely", to: "York", date: 1000.0, share: 0.0 }]
  expect_stranded(world, samples, "Ely", "Bath")
  expect_stranded(world, samples.reversed(), "York", "Bath")
}
