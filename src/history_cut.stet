// Cuts a history down to some of its samples. cut.stet does that for its tree.

part of history

// The history of just these samples, on the tree that `Tree.cut` gives. Each node keeps its
// sequence, so the new root's is the original, and the changes above that root are left out.
pub fn History.cut(self, keep: [Int]) -> History<Symbol> fails CutError uses nothing {
  claim succeeds == (not keep.is_empty() and @tree.has_samples(keep))
  claim if fails error { @tree.is_first_fault(error, keep) }

  claim if succeeds {
    identical(result.tree, @tree.cut(keep))
      and every i, sample in keep { identical(result.sequences[i], @sequences[sample]) }
  }

  claim if @tree.is_every_sample(keep) { succeeds and identical(result, self) }

  Cut { tree, origins } = cut_with_origins(@tree, keep)
  sequences = origins.map(origin => @sequences[origin])
  var changes = List.filled(tree.nodes.size, List<Change<Symbol>>())
  for node in 0..tree.root() {
    invariant changes[tree.root()].is_empty()
    invariant every done in 0..node { is_inherited(tree, sequences, changes, done) }
    invariant if @tree.is_every_sample(keep) {
      every done in 0..node { identical(changes[done], @changes[done]) }
    }

    parent = tree.nodes[node].parent else panic("only the root has no parent")
    changes[node] = @changes_between(origins[node], origins[parent], node)
  }

  changed_above = find_changed_above(tree, changes)
  History { tree, sequences, changes, changed_above }
}

// The changes from an ancestor down to a node, earliest first, as if they were all on one branch.
fn History.changes_between(self, node: Size, ancestor: Size, branch: Size) -> List<Change<Symbol>> {
  proved require @tree.descends(node, ancestor)

  claim @leads_down(result, ancestor, node, branch)
  claim if @tree.nodes[node].parent == ancestor and branch == node {
    identical(result, @changes[node])
  }

  var joined = List<Change<Symbol>>()
  steps = @tree.branches_between(node, ancestor)
  spec is_unchanged = @tree.nodes[node].parent == ancestor and branch == node
  prove if is_unchanged { steps == [node] }
  for at, step in reverse steps {
    invariant if is_unchanged {
      if at == 0 { identical(joined, @changes[node]) } else { joined.is_empty() }
    }

    invariant @leads_down(joined, ancestor, steps.get(at) else ancestor, branch)

    renamed = @changes[step].map(change => Change { ..change, branch })
    spec above = steps.get(at + 1) else ancestor
    prove @tree.nodes[step].parent == above
    prove is_inherited(@tree, @sequences, @changes, step)
    proof branch_is_ignored(@sequences[above], @changes[step], renamed, branch)
    prove @leads_down(renamed, above, step, branch)
    proof changes_join(self, joined, renamed, ancestor, above, step, branch)
    joined.append(renamed)
  }

  joined
}
