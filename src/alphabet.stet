// The simplest rule of change, in which any symbol turns into any other with equal chance.

import random { Rng }

pub type Alphabet<Symbol: Owned + Copy + Key> { symbols: List<Symbol>, numbers: Map<Symbol, Size> }

// A symbol that's listed twice counts once.
pub fn Alphabet.new(listed: [Symbol]) -> Alphabet<Symbol> {
  var symbols = List<Symbol>(), numbers = Map<Symbol, Size>()
  for symbol in listed {
    if numbers.has(symbol) { continue }
    numbers[symbol] = symbols.size
    symbols.push(symbol)
  }

  Alphabet { symbols, numbers }
}

pub fn Alphabet.count(self) -> Size { @symbols.size }

pub fn Alphabet.has(self, symbol: Symbol) -> Bool { @numbers.has(symbol) }

pub fn Alphabet.other_than(self, symbol: Symbol, edit rng: Rng) -> Symbol {
  require @symbols.size >= 2

  number = @numbers.get(symbol) else panic("a sequence has only its alphabet's symbols")
  @symbols[(number + 1 + rng.below(@symbols.size - 1)) % @symbols.size]
}
