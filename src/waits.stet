import random { Rng }

// The time until the next of some independent events, which come at this rate.
pub fn draw(rate: F64, edit rng: Rng) -> F64 {
  require rate > 0.0 and rate.is_finite()

  claim not result < 0.0

  (1.0 - rng.float()).ln().abs() / rate
}
