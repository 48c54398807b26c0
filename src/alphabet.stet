// The simplest rule of change, in which any symbol turns into any other with equal chance.

import random { Rng }

pub type Alphabet<Symbol: Owned + Copy + Key> { symbols: List<Symbol>, numbers: Map<Symbol, Size> }
  claim every number, symbol in @symbols { @numbers.get(symbol) == number }
  claim every symbol, number in @numbers { @symbols.get(number) == symbol }

// A symbol that's listed twice counts once.
pub fn Alphabet.new(listed: [Symbol]) -> Alphabet<Symbol> {
  claim every symbol in listed { result.has(symbol) }
  claim every symbol in result.symbols { listed.has(symbol) }
  claim (result.count() >= 2) == any a in listed {
    any b in listed { a != b }
  }

  var symbols = List<Symbol>(), numbers = Map<Symbol, Size>()
  for symbol in listed {
    if numbers.has(symbol) { continue }
    numbers[symbol] = symbols.size
    symbols.push(symbol)
  }

  Alphabet { symbols, numbers }
}

pub fn Alphabet.count(self) -> Size { @symbols.size }

pub fn Alphabet.has(self, symbol: Symbol) -> Bool { @numbers.has(symbol) }

pub fn Alphabet.other_than(self, symbol: Symbol, edit rng: Rng) -> Symbol {
  require @symbols.size >= 2

  claim @has(result) and result != symbol

  number = @numbers.get(symbol) else panic("a sequence has only its alphabet's symbols")
  @symbols[(number + 1 + rng.below(@symbols.size - 1)) % @symbols.size]
}
