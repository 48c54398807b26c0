// The errors of `evolve` and `evolve_with`, and their words.

part of history

// Why no sequences were made.
pub type EvolveError =
  | bad_rate
  | too_many_changes
  | too_few_symbols
  | not_in_alphabet(Size)  // A position in the original.

EvolveError is Shown {
  fn text(self) -> Text {
    match self {
      :bad_rate => "the rate of change must be finite and at least 0"
      :too_many_changes => "this rate, sequence and tree would give more changes than a list holds"
      :too_few_symbols => "nothing can change in an alphabet of fewer than two different symbols"
      :not_in_alphabet(position) => "symbol {position} of the original isn't in the alphabet"
    }
  }
}
