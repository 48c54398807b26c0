// Why a list of changes can be applied a part at a time.

part of history

proof fn applies_in_parts<Symbol: Owned + Copy + Equal>(
  sequence: [Symbol],
  first: [Change<Symbol>],
  second: [Change<Symbol>],
) {
  spec middle = applied(sequence, first)

  claim identical(applied(sequence, first + second), applied(middle, second))
  claim can_apply(sequence, first + second)
    == (can_apply(sequence, first) and can_apply(middle, second))

  if not second.is_empty() { applies_in_parts(sequence, first, second[..second.size - 1]) }
}
