type Small = Int where 0 <= it <= 5

test "each weight gets its share of the fractions" (shares: List<Small>) {
  weights = Weights.of(shares.map(share => F64(share)))
  total = shares.sum()
  expect weights.total() == F64(total)

  var picked = List.filled(shares.size, 0)
  for i in 0..total { picked[weights.pick((F64(i) + 0.5) / F64(total))] += 1 }
  expect picked == shares
}

test "a weight of 0 isn't picked at either end" {
  weights = Weights.of([0.0, 0.1, 0.2, 0.0, 0.0])
  expect [1, 2].has(weights.pick(each(0.0, 1.0)))
}

test "a small weight outlives a huge one" {
  var weights = Weights.of([1e-30, 1e30, 0.0])
  weights.set(1, 0.0)
  expect weights.total() == 1e-30
  weights.set(0, 0.0)
  expect weights.total() == 0.0
}
