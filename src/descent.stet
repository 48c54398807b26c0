// Who descends from whom, and what a cut has to keep of that. Only claims and proofs use this.

part of tree

// Whether `ancestor` is this node, or is above it.
pub spec fn Tree.descends(self, node: Int, ancestor: Int) -> Bool {
  decreases @nodes.size - node

  claim if result { 0 <= node <= ancestor < @nodes.size }

  0 <= node < @nodes.size
    and (node == ancestor or (@nodes[node].parent is some(parent) and @descends(parent, ancestor)))
}

// The branches from a node up to one of its ancestors.
pub spec fn Tree.line(self, node: Size, ancestor: Int) -> [Size] {
  decreases @nodes.size - node

  claim every branch in result { branch < @nodes.size }
  claim if @descends(node, ancestor) {
    (result.first() else ancestor) == node
      and every i, branch in result { @nodes[branch].parent == (result.get(i + 1) else ancestor) }
  }

  if node == ancestor or node >= @nodes.size { return [] }
  parent = @nodes[node].parent else return []
  [node] + @line(parent, ancestor)
}

// The moves on those branches.
pub spec fn Tree.trail(self, node: Size, ancestor: Int) -> [Move] {
  claim if node == ancestor { result.is_empty() }

  @line(node, ancestor).flat_map(branch => @nodes[branch].moves)
}

// Whether these are the numbers of samples, with none repeated.
pub spec fn Tree.has_samples(self, numbers: [Int]) -> Bool {
  every j, number in numbers {
    0 <= number < @sample_count and every i in 0..j { numbers[i] != number }
  }
}

// Whether these are the numbers of all the samples, in order.
pub spec fn Tree.is_every_sample(self, numbers: [Int]) -> Bool {
  numbers.size == @sample_count and every i, number in numbers { number == i }
}

// Whether this error names the first fault that's met in reading a list of samples to keep.
pub spec fn Tree.is_first_fault(self, error: CutError, keep: [Int]) -> Bool {
  match error {
    :nothing_kept => keep.is_empty()
    :not_a_sample(number) => not 0 <= number < @sample_count
      and any at in 0..keep.size { keep[at] == number and @has_samples(keep[..at]) }
    :repeated_sample(number) => any at in 0..keep.size {
      keep[at] == number and @has_samples(keep[..at]) and keep[..at].has(number)
    }
  }
}

pub spec fn Node.coincides_with(self, other: Node) -> Bool {
  identical(@date, other.date) and @population == other.population
}

// Whether each node stands for the one of `whole` that `origins` names. The kept samples come
// first, and then ancestors in their old order, each with its children on the sides where they
// were.
pub spec fn is_cut(nodes: [Node], origins: [Size], whole: Tree, keep: [Int]) -> Bool {
  1 <= keep.size <= origins.size
    and origins.size == nodes.size
    and (every i, sample in keep { origins[i] == sample })
    and (every i in keep.size..origins.size {
      whole.sample_count <= origins[i] and origins[i - 1] < origins[i]
    })
    and every i, node in nodes { node.stands_for(origins[i], origins, whole) }
}

pub spec fn Node.stands_for(self, origin: Size, origins: [Size], whole: Tree) -> Bool {
  origin < whole.nodes.size
    and @coincides_with(whole.nodes[origin])
    and (if @children is some((left, right)) {
      left < origins.size
        and right < origins.size
        and whole.merges(origins[left], origins[right], origin)
    })
    and if @parent is some(parent) {
      parent < origins.size
        and whole.descends(origin, origins[parent])
        and identical(@moves, whole.trail(origin, origins[parent]))
    } else {
      @moves.is_empty()
    }
}

// Whether two nodes' lineages merge in this ancestor, with `a`'s on the left.
pub spec fn Tree.merges(self, a: Int, b: Int, ancestor: Int) -> Bool {
  0 <= ancestor < @nodes.size
    and @nodes[ancestor].children is some((left, right))
    and @descends(a, left)
    and @descends(b, right)
}

// Whether each sample has the name of the one that `keep` picks from the whole tree.
pub spec fn Tree.has_names_of(self, whole: Tree, keep: [Int]) -> Bool {
  @names.size == keep.size and every i, sample in keep {
    0 <= sample < whole.names.size and @names[i] == whole.names[sample]
  }
}

// Whether each two samples merge as those that `keep` names do in the whole tree.
pub spec fn Tree.has_merges_of(self, whole: Tree, keep: [Int]) -> Bool {
  every ancestor, node in @nodes {
    any origin, was in whole.nodes {
      node.coincides_with(was) and every a in 0..keep.size {
        every b in 0..keep.size {
          if @merges(a, b, ancestor) { whole.merges(keep[a], keep[b], origin) }
        }
      }
    }
  }
}

pub spec fn Tree.has_move(self, move: Move) -> Bool {
  any node in @nodes {
    any made in node.moves { identical(made, move) }
  }
}
