// Picks among weights that keep changing, in time logarithmic in their number.

// A binary tree of sums. Entry 1 is the total, entry i is the sum of entries 2i and 2i + 1, and the
// weights are the second half.
pub type Weights { sums: List<F64> }

pub fn Weights.zeros(count: Size) -> Weights {
  Weights { sums: List.filled(2 * max(count, 1), 0.0) }
}

pub fn Weights.of(weights: [F64]) -> Weights {
  var result = Weights.zeros(weights.size)
  for index, weight in weights { result.set(index, weight) }
  result
}

pub fn Weights.total(self) -> F64 { @sums[1] }

pub fn Weights.set(edit self, index: Size, weight: F64) {
  var at = @sums.size / 2 + index
  @sums[at] = weight

  // Each sum is worked out afresh. Adding the difference would lose a small weight beside a large
  // one, and leave a remainder when all of them return to 0.
  while at > 1 {
    at /= 2
    @sums[at] = @sums[2 * at] + @sums[2 * at + 1]
  }
}

// Turns a fraction from 0 to 1 into an index, each with its share of the total. Unless the total
// is 0, it never picks a weight of 0, however the sums were rounded.
pub fn Weights.pick(self, fraction: F64) -> Size {
  first_weight = @sums.size / 2
  var at = 1, rest = fraction * @total()
  while at < first_weight {
    at *= 2
    if rest >= @sums[at] and @sums[at + 1] > 0.0 {
      rest -= @sums[at]
      at += 1
    }
  }

  at - first_weight
}
