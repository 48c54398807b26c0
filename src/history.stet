// Passes changes forward down a tree, and keeps every node's sequence.

part proofs/history, proofs/symbols, symbols

import random { Rng }
import ./tree { Cut, CutError, Tree, cut_with_origins }
import ./waits

// One symbol was replaced by another, on the branch between node `branch` and its parent.
pub data Change<Symbol: Owned> { branch: Size, date: F64, position: Size, from: Symbol, to: Symbol }

// The lists have an item for each node of the tree, so they begin with the samples.
pub type History<Symbol: Owned + Copy + Equal> {
  pub readonly tree: Tree,
  pub readonly sequences: List<List<Symbol>>,
  pub readonly changes: List<List<Change<Symbol>>>,  // Those on each branch, earliest first.
  // The nearest ancestor whose branch has changes, so that `changes_to` can skip those with none.
  changed_above: List<Size?>,
}
  claim @sequences.size == @tree.nodes.size and @changes.size == @tree.nodes.size
  claim @changes[@changes.size - 1].is_empty()
  claim every node in 0..@tree.nodes.size { is_inherited(@tree, @sequences, @changes, node) }
  claim are_changed_above(@changed_above, @tree, @changes)

// Without this, the private field would stop other packages from comparing histories.
History is Equal

// The changes on the branches from the root down to this node, earliest first.
pub fn History.changes_to(self, node: Size) -> List<Change<Symbol>> {
  require node < @tree.nodes.size

  spec original = @sequences[@tree.root()]

  claim identical(result, @tree.path_to(node).flat_map(branch => @changes[branch]))
  claim can_apply(original, result) and identical(applied(original, result), @sequences[node])

  branches = @changed_branches(node)
  var inherited = List<Change<Symbol>>()
  for at, branch in reverse branches {
    invariant identical(inherited, @changes_down_to(branches.get(at)))

    proof skipping_loses_nothing(self, branch)
    inherited.extend(@changes[branch])
  }

  proof changes_follow_path(self, node, @tree.path_to(node))
  proof changes_give_sequence(self, node)
  inherited
}

// A node's own branch, and then those above it that have changes, nearest first.
fn History.changed_branches(self, node: Size) -> List<Size> {
  proved require node < @tree.nodes.size

  claim result.size >= 1 and result[0] == node
  claim every branch in result { branch < @tree.nodes.size }
  claim every i in 1..result.size { @changed_above[result[i - 1]] == result[i] }
  claim @changed_above[result[result.size - 1]] is none

  // So the list's length follows the number of changes, however deep the node is.
  claim every i in 1..result.size { not @changes[result[i]].is_empty() }

  var branches: List<Size> = [node], top = node
  while @changed_above[top] is some(above) {
    decreases @tree.nodes.size - top
    invariant branches.size >= 1 and branches[0] == node and branches[branches.size - 1] == top
    invariant every branch in branches { branch < @tree.nodes.size }
    invariant every i in 1..branches.size { @changed_above[branches[i - 1]] == branches[i] }

    branches.push(above)
    top = above
  }

  branches
}

fn find_changed_above<Symbol: Owned>(tree: Tree, changes: [List<Change<Symbol>>]) -> List<Size?> {
  proved require changes.size == tree.nodes.size

  claim are_changed_above(result, tree, changes)

  var above = List<Size?>.filled(tree.nodes.size, none)
  for node in reverse 0..tree.root() {
    parent = tree.nodes[node].parent else panic("only the root has no parent")
    above[node] = if changes[parent].is_empty() { above[parent] } else { parent }
  }

  above
}

// The history of just these samples, on the tree that `Tree.cut` gives. Each node keeps its
// sequence, so the new root's is the original, and the changes above that root are left out.
pub fn History.cut(self, keep: [Int]) -> History<Symbol> fails CutError uses nothing {
  claim succeeds == (not keep.is_empty() and @tree.has_samples(keep))
  claim if fails error { @tree.is_first_fault(error, keep) }

  claim if succeeds {
    identical(result.tree, @tree.cut(keep))
      and every i, sample in keep { identical(result.sequences[i], @sequences[sample]) }
  }

  claim if @tree.is_every_sample(keep) { succeeds and identical(result, self) }

  Cut { tree, origins } = cut_with_origins(@tree, keep)
  sequences = origins.map(origin => @sequences[origin])
  var changes = List.filled(tree.nodes.size, List<Change<Symbol>>())
  for node in 0..tree.root() {
    invariant changes[tree.root()].is_empty()
    invariant every done in 0..node { is_inherited(tree, sequences, changes, done) }
    invariant if @tree.is_every_sample(keep) {
      every done in 0..node { identical(changes[done], @changes[done]) }
    }

    parent = tree.nodes[node].parent else panic("only the root has no parent")
    changes[node] = @changes_between(origins[node], origins[parent], node)
  }

  changed_above = find_changed_above(tree, changes)
  History { tree, sequences, changes, changed_above }
}

// The changes from an ancestor down to a node, earliest first, as if they were all on one branch.
fn History.changes_between(self, node: Size, ancestor: Size, branch: Size) -> List<Change<Symbol>> {
  proved require @tree.descends(node, ancestor)

  claim @leads_down(result, ancestor, node, branch)
  claim if @tree.nodes[node].parent == ancestor and branch == node {
    identical(result, @changes[node])
  }

  var joined = List<Change<Symbol>>()
  steps = @tree.branches_between(node, ancestor)
  spec is_unchanged = @tree.nodes[node].parent == ancestor and branch == node
  prove if is_unchanged { steps == [node] }
  for at, step in reverse steps {
    invariant if is_unchanged {
      if at == 0 { identical(joined, @changes[node]) } else { joined.is_empty() }
    }

    invariant @leads_down(joined, ancestor, steps.get(at) else ancestor, branch)

    renamed = @changes[step].map(change => Change { ..change, branch })
    spec above = steps.get(at + 1) else ancestor
    prove @tree.nodes[step].parent == above
    prove is_inherited(@tree, @sequences, @changes, step)
    proof branch_is_ignored(@sequences[above], @changes[step], renamed, branch)
    prove @leads_down(renamed, above, step, branch)
    proof changes_join(self, joined, renamed, ancestor, above, step, branch)
    joined.append(renamed)
  }

  joined
}

// Why no sequences were made.
pub type EvolveError =
  | bad_rate
  | too_many_changes
  | too_few_symbols
  | not_in_alphabet(Size)  // A position in the original.

EvolveError is Shown {
  fn text(self) -> Text {
    match self {
      :bad_rate => "the rate of change must be finite and at least 0"
      :too_many_changes => "this rate, sequence and tree would give more changes than a list holds"
      :too_few_symbols => "nothing can change in an alphabet of fewer than two different symbols"
      :not_in_alphabet(position) => "symbol {position} of the original isn't in the alphabet"
    }
  }
}

const longest_list = 1 << 48

// A claim can't call `replacement`, since it edits the Rng. So `can_give`, which never runs, says
// which symbols it may return, and the proof checks that for each caller.
pub fn scatter<Symbol: Owned + Copy + Equal>(
  take tree: Tree,
  original: [Symbol],
  rate: F64,
  edit rng: Rng,
  replacement: fn(Symbol, edit Rng) -> Symbol,
  can_give: fn(Symbol) -> Bool,
) -> History<Symbol> {
  claim if succeeds {
    identical(result.tree, old tree) and identical(result.sequences[result.tree.root()], original)
  }

  claim if succeeds {
    every changes in result.changes {
      every change in changes { can_give(change.to) }
    }
  }

  claim succeeds == is_usable_rate(rate, original.size, old tree)
  claim if fails error { is_rate_error(error, rate, original.size, old tree) }

  if not (rate >= 0.0 and rate.is_finite()) { fail EvolveError.bad_rate }
  sequence_rate = rate * F64(original.size)
  if not sequence_rate * tree.total_length() <= F64(longest_list) {
    fail EvolveError.too_many_changes
  }

  var sequences = List.filled(tree.nodes.size, List<Symbol>())
  var changes = List.filled(tree.nodes.size, List<Change<Symbol>>())
  sequences[tree.root()] = original

  // A parent comes after its children, so this order reaches it first.
  for node in reverse 0..tree.root() {
    invariant identical(sequences[tree.root()], original) and changes[tree.root()].is_empty()
    invariant every done in node..tree.nodes.size { is_inherited(tree, sequences, changes, done) }

    parent = tree.nodes[node].parent else panic("only the root has no parent")
    branch = Branch { node, start: tree.nodes[parent].date, end: tree.nodes[node].date }
    var sequence = copy sequences[parent]
    changes[node] = mutate(edit sequence, branch, sequence_rate, edit rng, replacement, can_give)
    sequences[node] = sequence
  }

  changed_above = find_changed_above(tree, changes)
  History { tree, sequences, changes, changed_above }
}

data Branch { node: Size, start: F64, end: F64 }

// A branch's dates come before its end, so one that would round up to that is rounded down.
fn Branch.date_after(self, elapsed: F64) -> F64 {
  date = @start + elapsed
  if date < @end { date } else { @end.nextafter(@start) }
}

// Takes a sequence down one branch, and returns the changes that it underwent.
fn mutate<Symbol: Owned + Copy + Equal>(
  edit sequence: List<Symbol>,
  branch: Branch,
  sequence_rate: F64,
  edit rng: Rng,
  replacement: fn(Symbol, edit Rng) -> Symbol,
  can_give: fn(Symbol) -> Bool,
) -> List<Change<Symbol>> {
  proved require branch.start.is_finite()

  claim are_on(result, branch.node, branch.start, branch.end)
  claim every change in result { can_give(change.to) }
  claim can_apply(old sequence, result) and identical(applied(old sequence, result), sequence)

  var changes = List<Change<Symbol>>(), elapsed = 0.0
  if sequence_rate == 0.0 { return changes }
  loop {
    invariant elapsed >= 0.0
    invariant changes.is_empty() or changes[changes.size - 1].date <= branch.date_after(elapsed)
    invariant can_apply(old sequence, changes)
    invariant identical(applied(old sequence, changes), sequence)

    elapsed += waits.draw(sequence_rate, edit rng)
    if not elapsed < branch.end - branch.start { return changes }
    date = branch.date_after(elapsed)
    prove branch.start <= date < branch.end
    prove changes.is_empty() or changes[changes.size - 1].date <= date

    position = rng.below(sequence.size)
    to = replacement(sequence[position], edit rng)
    if to == sequence[position] { continue }
    changes.push(Change { branch: branch.node, date, position, from: sequence[position], to })
    sequence[position] = to
  }
}

// Whether a rate is valid, and gives at most 2^48 changes on average.
pub spec fn is_usable_rate(rate: F64, symbol_count: Size, tree: Tree) -> Bool {
  0.0 <= rate < F64.infinity() and rate * F64(symbol_count) * tree.total_length() <= F64(1 << 48)
}

// Whether a rate is unusable, and this error says why.
pub spec fn is_rate_error(error: EvolveError, rate: F64, symbol_count: Size, tree: Tree) -> Bool {
  not is_usable_rate(rate, symbol_count, tree)
    and if 0.0 <= rate < F64.infinity() { error is :too_many_changes } else { error is :bad_rate }
}

// The sequence after each change in turn has put its new symbol at its position.
pub spec fn applied<Symbol: Owned + Copy>(
  sequence: [Symbol],
  changes: [Change<Symbol>],
) -> [Symbol] {
  claim result.size == sequence.size

  last = changes.last() else return sequence
  earlier = applied(sequence, changes[..changes.size - 1])
  if last.position < earlier.size { earlier.with_item_at(last.position, last.to) } else { earlier }
}

// Whether each change in turn finds its old symbol at its position, and has a different new one.
pub spec fn can_apply<Symbol: Owned + Copy + Equal>(
  sequence: [Symbol],
  changes: [Change<Symbol>],
) -> Bool {
  last = changes.last() else return true
  earlier = changes[..changes.size - 1]
  can_apply(sequence, earlier)
    and last.position < sequence.size
    and identical(applied(sequence, earlier)[last.position], last.from)
    and last.to != last.from
}

// Whether the changes name this branch, and fall in order between its dates.
pub spec fn are_on<Symbol: Owned + Copy>(
  changes: [Change<Symbol>],
  node: Int,
  start: F64,
  end: F64,
) -> Bool {
  (every change in changes { change.branch == node and start <= change.date < end })
    and every i in 1..changes.size { changes[i - 1].date <= changes[i].date }
}

// Whether a node's sequence is its parent's, with the changes on its branch.
pub spec fn is_inherited<Symbol: Owned + Copy + Equal>(
  tree: Tree,
  sequences: [List<Symbol>],
  changes: [List<Change<Symbol>>],
  node: Int,
) -> Bool {
  0 <= node < tree.nodes.size
    and sequences.size == tree.nodes.size
    and changes.size == tree.nodes.size
    and if tree.nodes[node].parent is some(parent) {
      are_on(changes[node], node, tree.nodes[parent].date, tree.nodes[node].date)
        and can_apply(sequences[parent], changes[node])
        and identical(applied(sequences[parent], changes[node]), sequences[node])
    }
}

// The nearest of a node's ancestors that has a change on its branch.
spec fn nearest_changed<Symbol: Owned>(
  tree: Tree,
  changes: [List<Change<Symbol>>],
  node: Size,
) -> Size? {
  decreases tree.nodes.size - node

  claim if result is some(above) {
    node < above < changes.size and not changes[above].is_empty()
  }

  if node >= tree.nodes.size or changes.size != tree.nodes.size { return none }
  parent = try tree.nodes[node].parent
  if changes[parent].is_empty() { nearest_changed(tree, changes, parent) } else { parent }
}

spec fn are_changed_above<Symbol: Owned>(
  above: [Size?],
  tree: Tree,
  changes: [List<Change<Symbol>>],
) -> Bool {
  above.size == tree.nodes.size
    and every node in 0..above.size { above[node] == nearest_changed(tree, changes, node) }
}
