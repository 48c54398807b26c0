import lineage { EvolveError, GrowError }

test "a refusal says what to mend" {
  expect "{GrowError.never_meet("Ely", "York")}" == "lineages in 'Ely' and 'York' can never meet"
  expect "{GrowError.bad_migration_rate("Ely", "York")}"
    == "the rate of migration from 'Ely' to 'York' must be finite and at least 0"
  expect "{GrowError.too_many_moves(9)}" == "the lineages hadn't met after max_moves = 9 moves"
  expect "{EvolveError.not_in_alphabet(2)}" == "symbol 2 of the original isn't in the alphabet"
}
