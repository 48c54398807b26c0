import random { Rng }

// The time until the next of some independent events, which come at this rate. An infinite
// rate gives 0.
pub fn draw(rate: F64, edit rng: Rng) -> F64 {
  require rate > 0.0

  claim not result < 0.0

  (1.0 - rng.float()).ln().abs() / rate
}
