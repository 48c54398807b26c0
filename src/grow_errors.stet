// Why no tree was grown.

part of world

pub type GrowError =
  | no_samples
  | bad_generation
  | duplicate_population(Text)
  | unknown_population(Text)
  | bad_size(Text)  // The population's name.
  | bad_resize(Text, Size)  // The population's name, and a position in its resizes.
  | early_resize(Text, Size)  // The same, for one that begins before the founding.
  | bad_founding_date(Text)  // The population's name.
  | bad_share_total(Text)  // The population's name.
  | unknown_source(Text, Text)  // The names of the founded population and of the source.
  | bad_source_share(Text, Text)  // The same.
  | late_source(Text, Text)  // The same, for a source that isn't founded earlier.
  | bad_migration_rate(Text, Text)  // The migration's `from` and `to`.
  | bad_migration_date(Size)  // A position in the migrations.
  | backward_migration(Size)  // A position in the migrations.
  | unknown_pulse_population(Size, Text)  // A position in the pulses, and the name that it gives.
  | bad_pulse_date(Size)  // A position in the pulses.
  | bad_pulse_share(Size)  // A position in the pulses.
  | early_pulse(Size, Text)  // That position, and the population that isn't founded yet.
  | bad_sample_date(Text)  // The sample's name.
  | early_sample(Text, Text)  // The sample's name, and its population's.
  | never_meet(Text, Text)  // Two populations in which lineages could be stranded.
  | too_many_moves(Size)  // The caller's `max_moves`.
  | out_of_range

GrowError is Shown {
  fn text(self) -> Text {
    match self {
      :no_samples => "there are no samples"
      :bad_generation => "the length of a generation must be finite and above 0"
      :duplicate_population(name) => "two populations are named '{name}'"
      :unknown_population(name) => "no population is named '{name}'"
      :bad_size(name) => "each size of '{name}' must be finite and above 0"
      :bad_resize(name, index) =>
        "resize {index} of '{name}' needs finite dates that are in order with the others"
      :early_resize(name, index) => "resize {index} of '{name}' begins before its founding"
      :bad_founding_date(name) => "the date of the founding of '{name}' isn't finite"
      :bad_share_total(name) => "the shares in the founding of '{name}' don't add up to 1"
      :unknown_source(name, source) =>
        "'{name}' is founded from '{source}', which isn't a population"
      :bad_source_share(name, source) =>
        "the share of '{source}' in the founding of '{name}' must be from 0 to 1"
      :late_source(name, source) =>
        "'{name}' is founded from '{source}', which isn't founded earlier"
      :bad_migration_rate(from, to) =>
        "the rate of migration from '{from}' to '{to}' must be finite and at least 0"
      :bad_migration_date(index) => "the start or end of migration {index} isn't finite"
      :backward_migration(index) => "migration {index} ends before it starts"
      :unknown_pulse_population(index, name) =>
        "pulse {index} names '{name}', which isn't a population"
      :bad_pulse_date(index) => "the date of pulse {index} isn't finite"
      :bad_pulse_share(index) => "the share of pulse {index} must be from 0 to 1"
      :early_pulse(index, name) => "pulse {index} is dated before the founding of '{name}'"
      :bad_sample_date(name) => "the date of sample '{name}' isn't finite"
      :early_sample(name, population) =>
        "sample '{name}' is dated before the founding of '{population}'"
      :never_meet(a, b) => "lineages could be left apart for good in '{a}' and '{b}': far enough back, no migration brings them together (one with a start isn't enough)"
      :too_many_moves(limit) => "the lineages hadn't met after max_moves = {limit} moves"
      :out_of_range => "the sizes, rates or dates are too extreme for 64-bit floats"
    }
  }
}
