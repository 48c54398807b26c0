// Makes a history, by scattering changes down a tree's branches.

part of history

const longest_list = 1 << 48

// A claim can't call `replacement`, since it edits the Rng. So `can_give`, which never runs, says
// which symbols it may return, and the proof checks that for each caller.
pub fn scatter<Symbol: Owned + Copy + Equal>(
  take tree: Tree,
  original: [Symbol],
  rate: F64,
  edit rng: Rng,
  replacement: fn(Symbol, edit Rng) -> Symbol,
  can_give: fn(Symbol) -> Bool,
) -> History<Symbol> {
  claim if succeeds {
    identical(result.tree, old tree) and identical(result.sequences[result.tree.root()], original)
  }

  claim if succeeds {
    every changes in result.changes {
      every change in changes { can_give(change.to) }
    }
  }

  claim succeeds == is_usable_rate(rate, original.size, old tree)
  claim if fails error { is_rate_error(error, rate, original.size, old tree) }

  if not (rate >= 0.0 and rate.is_finite()) { fail EvolveError.bad_rate }
  sequence_rate = rate * F64(original.size)
  if not sequence_rate * tree.total_length() <= F64(longest_list) {
    fail EvolveError.too_many_changes
  }

  var sequences = List.filled(tree.nodes.size, List<Symbol>())
  var changes = List.filled(tree.nodes.size, List<Change<Symbol>>())
  sequences[tree.root()] = original

  // A parent comes after its children, so this order reaches it first.
  for node in reverse 0..tree.root() {
    invariant identical(sequences[tree.root()], original) and changes[tree.root()].is_empty()
    invariant every done in node..tree.nodes.size { is_inherited(tree, sequences, changes, done) }

    parent = tree.nodes[node].parent else panic("only the root has no parent")
    branch = Branch { node, start: tree.nodes[parent].date, end: tree.nodes[node].date }
    var sequence = copy sequences[parent]
    changes[node] = mutate(edit sequence, branch, sequence_rate, edit rng, replacement, can_give)
    sequences[node] = sequence
  }

  changed_above = find_changed_above(tree, changes)
  History { tree, sequences, changes, changed_above }
}

// Whether a rate is valid, and gives at most 2^48 changes on average.
pub spec fn is_usable_rate(rate: F64, symbol_count: Size, tree: Tree) -> Bool {
  0.0 <= rate < F64.infinity() and rate * F64(symbol_count) * tree.total_length() <= F64(1 << 48)
}

// Whether a rate is unusable, and this error says why.
pub spec fn is_rate_error(error: EvolveError, rate: F64, symbol_count: Size, tree: Tree) -> Bool {
  not is_usable_rate(rate, symbol_count, tree)
    and if 0.0 <= rate < F64.infinity() { error is :too_many_changes } else { error is :bad_rate }
}

data Branch { node: Size, start: F64, end: F64 }

// A branch's dates come before its end, so one that would round up to that is rounded down.
fn Branch.date_after(self, elapsed: F64) -> F64 {
  date = @start + elapsed
  if date < @end { date } else { @end.nextafter(@start) }
}

// Takes a sequence down one branch, and returns the changes that it underwent.
fn mutate<Symbol: Owned + Copy + Equal>(
  edit sequence: List<Symbol>,
  branch: Branch,
  sequence_rate: F64,
  edit rng: Rng,
  replacement: fn(Symbol, edit Rng) -> Symbol,
  can_give: fn(Symbol) -> Bool,
) -> List<Change<Symbol>> {
  proved require branch.start.is_finite()

  claim are_on(result, branch.node, branch.start, branch.end)
  claim every change in result { can_give(change.to) }
  claim can_apply(old sequence, result) and identical(applied(old sequence, result), sequence)

  var changes = List<Change<Symbol>>(), elapsed = 0.0
  if sequence_rate == 0.0 { return changes }
  loop {
    invariant elapsed >= 0.0
    invariant changes.is_empty() or changes[changes.size - 1].date <= branch.date_after(elapsed)
    invariant can_apply(old sequence, changes)
    invariant identical(applied(old sequence, changes), sequence)

    elapsed += waits.draw(sequence_rate, edit rng)
    if not elapsed < branch.end - branch.start { return changes }
    date = branch.date_after(elapsed)
    prove branch.start <= date < branch.end
    prove changes.is_empty() or changes[changes.size - 1].date <= date

    position = rng.below(sequence.size)
    to = replacement(sequence[position], edit rng)
    if to == sequence[position] { continue }
    changes.push(Change { branch: branch.node, date, position, from: sequence[position], to })
    sequence[position] = to
  }
}
