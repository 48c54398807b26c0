// Cuts a tree down to some of its samples.

part of tree

// Why a list of samples to keep was refused.
pub type CutError = nothing_kept | not_a_sample(Int) | repeated_sample(Int)

CutError is Shown {
  fn text(self) -> Text {
    match self {
      :nothing_kept => "there are no samples to keep"
      :not_a_sample(number) => "{number} isn't the number of a sample"
      :repeated_sample(number) => "sample {number} is listed twice"
    }
  }
}

// The tree of just these samples, which are numbered from 0 in the order listed. An ancestor stays
// only if two of their lineages merge in it.
pub fn Tree.cut(self, keep: [Int]) -> Tree fails CutError uses nothing {
  cut_with_origins(self, keep).tree
}

// A cut tree, and the number that each of its nodes had in the whole one.
pub data Cut { tree: Tree, origins: List<Size> }

pub fn cut_with_origins(whole: Tree, keep: [Int]) -> Cut {
  // For each old node that a kept lineage has been traced up to, that lineage's new node.
  var lineages = number_samples(whole, keep)
  var origins = keep.map(sample => Size(sample))
  var nodes = origins.map(origin => whole.nodes[origin].unlinked())

  for ancestor in whole.sample_count..whole.nodes.size {
    (old_left, old_right) = whole.nodes[ancestor].children else panic("an ancestor has children")
    match (lineages[old_left].take(), lineages[old_right].take()) {
      (some(left), some(right)) => {
        parent = nodes.size
        nodes[left].attach(parent, whole.moves_between(origins[left], ancestor))
        nodes[right].attach(parent, whole.moves_between(origins[right], ancestor))
        nodes.push(Node { ..whole.nodes[ancestor].unlinked(), children: (left, right) })
        origins.push(ancestor)
        lineages[ancestor] = parent
      }
      (left, right) => lineages[ancestor] = left else right
    }
  }

  Cut { tree: Tree { nodes, sample_count: keep.size }, origins }
}

// For each node, its position in `keep`, if it's there.
fn number_samples(whole: Tree, keep: [Int]) -> List<Size?> {
  if keep.is_empty() { fail CutError.nothing_kept }

  var numbers = List<Size?>.filled(whole.nodes.size, none)
  for at, sample in keep {
    if not 0 <= sample < whole.sample_count { fail CutError.not_a_sample(sample) }
    if numbers[sample] is not none { fail CutError.repeated_sample(sample) }
    numbers[sample] = at
  }

  numbers
}

fn Node.unlinked(self) -> Node { Node { date: @date, population: @population } }

fn Node.attach(edit self, parent: Size, take moves: List<Move>) {
  @parent = parent
  @moves = moves
}

// The moves on the way from a node up to one of its ancestors, latest first.
fn Tree.moves_between(self, node: Size, ancestor: Size) -> List<Move> {
  @branches_between(node, ancestor).flat_map(branch => @nodes[branch].moves)
}

// The branches that lead from a node up to one of its ancestors, beginning with the node's own.
internal fn Tree.branches_between(self, node: Size, ancestor: Size) -> List<Size> {
  var branches = List<Size>(), top = node
  while top != ancestor {
    branches.push(top)
    top = @nodes[top].parent else panic("the ancestor is above the node")
  }

  branches
}
