// Cuts a tree down to some of its samples.

part of tree

// Why a list of samples to keep was refused.
pub type CutError = nothing_kept | not_a_sample(Int) | repeated_sample(Int)

CutError is Shown {
  fn text(self) -> Text {
    match self {
      :nothing_kept => "there are no samples to keep"
      :not_a_sample(number) => "{number} isn't the number of a sample"
      :repeated_sample(number) => "sample {number} is listed twice"
    }
  }
}

// The tree of just these samples, which are numbered from 0 in the order listed. An ancestor stays
// only if two of their lineages merge in it.
pub fn Tree.cut(self, keep: [Int]) -> Tree fails CutError uses nothing {
  claim succeeds == (not keep.is_empty() and @has_samples(keep))
  claim if fails error { @is_first_fault(error, keep) }

  claim if succeeds {
    result.sample_count == keep.size
      and every i, sample in keep { result.nodes[i].coincides_with(@nodes[sample]) }
  }

  claim if succeeds { result.has_names_of(self, keep) }

  // Any two kept samples merge when and where they did, and from the same sides.
  claim if succeeds { result.has_merges_of(self, keep) }

  // No lineage makes a move that wasn't made before.
  claim if succeeds {
    every node in result.nodes {
      every move in node.moves { @has_move(move) }
    }
  }

  claim if @is_every_sample(keep) { succeeds and identical(result, self) }

  cut = cut_with_origins(self, keep)
  proof merges_are_kept(cut, self, keep)
  proof moves_are_old(cut, self, keep)
  cut.tree
}

// A cut tree, and the number that each of its nodes had in the whole one.
pub data Cut { tree: Tree, origins: List<Size> }

pub fn cut_with_origins(whole: Tree, keep: [Int]) -> Cut {
  claim succeeds == (not keep.is_empty() and whole.has_samples(keep))
  claim if fails error { whole.is_first_fault(error, keep) }
  claim if succeeds {
    result.tree.sample_count == keep.size and is_cut(result.tree.nodes, result.origins, whole, keep)
  }

  claim if succeeds { result.tree.has_names_of(whole, keep) }
  claim if succeeds and whole.is_every_sample(keep) {
    identical(result.tree, whole) and every i, origin in result.origins { origin == i }
  }

  // For each old node that a kept lineage has been traced up to, that lineage's new node.
  var lineages = number_samples(whole, keep)
  var origins = keep.map(sample => Size(sample))
  var nodes = origins.map(origin => whole.nodes[origin].unlinked())

  for ancestor in whole.sample_count..whole.nodes.size {
    invariant lineages.size == whole.nodes.size
    invariant is_genealogy(nodes, keep.size)
    invariant is_cut(nodes, origins, whole, keep)
    invariant origins[origins.size - 1] < ancestor
    invariant nodes.count(node => node.parent is none) == 2 * keep.size - nodes.size
    invariant lineages.count(lineage => lineage is not none) == 2 * keep.size - nodes.size
    invariant are_distinct(lineages)
    invariant every top, lineage in lineages {
      if lineage is some(node) {
        top < ancestor <= (whole.nodes[top].parent else ancestor)
          and node < nodes.size
          and nodes[node].parent is none
          and whole.descends(origins[node], top)
      }
    }

    (old_left, old_right) = whole.nodes[ancestor].children else panic("an ancestor has children")
    prove every node: Size {
      if whole.descends(node, old_left) or whole.descends(node, old_right) {
        whole.descends(node, ancestor)
      }
    } by {
      descent_is_transitive(whole, node, old_left, ancestor)
      descent_is_transitive(whole, node, old_right, ancestor)
    }

    match (lineages[old_left].take(), lineages[old_right].take()) {
      (some(left), some(right)) => {
        parent = nodes.size
        nodes[left].attach(parent, whole.moves_between(origins[left], ancestor))
        nodes[right].attach(parent, whole.moves_between(origins[right], ancestor))
        nodes.push(Node { ..whole.nodes[ancestor].unlinked(), children: (left, right) })
        origins.push(ancestor)
        lineages[ancestor] = parent
      }
      (left, right) => lineages[ancestor] = left else right
    }
  }

  prove every top in 0..whole.root() { lineages[top] is none }
  prove lineages[..whole.root()].count(lineage => lineage is not none) == 0
  prove nodes[nodes.size - 1].parent is none
  prove nodes.count(node => node.parent is none) == 1
  names = keep.map(sample => whole.names[sample])
  cut = Cut { tree: Tree { nodes, sample_count: keep.size, names }, origins }
  proof keeping_all_changes_nothing(cut, whole, keep)
  cut
}

// For each node, its position in `keep`, if it's there.
fn number_samples(whole: Tree, keep: [Int]) -> List<Size?> {
  claim succeeds == (not keep.is_empty() and whole.has_samples(keep))
  claim if fails error { whole.is_first_fault(error, keep) }
  claim if succeeds {
    result.size == whole.nodes.size and are_positions(result, keep)
  }

  if keep.is_empty() { fail CutError.nothing_kept }

  var numbers = List<Size?>.filled(whole.nodes.size, none)
  for at, sample in keep {
    invariant whole.has_samples(keep[..at]) and are_positions(numbers, keep[..at])

    if not 0 <= sample < whole.sample_count { fail CutError.not_a_sample(sample) }
    if numbers[sample] is not none { fail CutError.repeated_sample(sample) }
    numbers[sample] = at
  }

  numbers
}

fn Node.unlinked(self) -> Node { Node { date: @date, population: @population } }

fn Node.attach(edit self, parent: Size, take moves: List<Move>) {
  proved require every i, move in moves {
    if i == 0 {
      move.to == @population and move.date <= @date
    } else {
      move.to == moves[i - 1].from and move.date <= moves[i - 1].date
    }
  }

  @parent = parent
  @moves = moves
}

// The moves on the way from a node up to one of its ancestors, latest first.
fn Tree.moves_between(self, node: Size, ancestor: Size) -> List<Move> {
  proved require @descends(node, ancestor)

  claim identical(result, @trail(node, ancestor))
  claim is_trail(result, @nodes[node], @nodes[ancestor])

  proof trail_is_unbroken(self, node, ancestor)
  @branches_between(node, ancestor).flat_map(branch => @nodes[branch].moves)
}

// The branches that lead from a node up to one of its ancestors, beginning with the node's own.
internal fn Tree.branches_between(self, node: Size, ancestor: Size) -> List<Size> {
  proved require @descends(node, ancestor)

  claim result == @line(node, ancestor)

  var branches = List<Size>(), top = node
  while top != ancestor {
    decreases @nodes.size - top

    branches.push(top)
    top = @nodes[top].parent else panic("the ancestor is above the node")
  }

  branches
}
