// A finished family tree. Dates count forward, so an ancestor has an earlier date than its
// descendants. A population is given by its position in the world's list.

part cut, descent, forest, proofs/cut

// At this date the line of descent left one population, and carried on in another.
pub data Move { date: F64, from: Size, to: Size, cause: Cause = :migration }

pub type Cause = migration | founding | pulse

// A sample, or an ancestor in which two lineages merge. Its branch is the line of descent between
// it and its parent.
pub type Node {
  pub readonly date: F64,
  pub readonly population: Size,
  pub readonly parent: Size? = none,            // Only the root has none.
  pub readonly children: (Size, Size)? = none,  // Only a sample has none.
  pub readonly moves: List<Move> = [],          // The moves on its branch, latest first.
}
  claim @date.is_finite()
  // The moves form an unbroken trail into the past.
  claim every i, move in @moves { move.to == @population_at(i) and move.date <= @date_at(i) }

// The samples come first, in the order that they were given. The ancestors follow from the latest
// to the earliest, so the root is last.
pub type Tree {
  pub readonly nodes: List<Node>,
  pub readonly sample_count: Size,
  pub readonly names: List<Text>,  // For each sample.
}
  claim @nodes.size == 2 * @sample_count - 1
  claim @names.size == @sample_count
  claim is_genealogy(@nodes, @sample_count)
  claim every i, node in @nodes { (node.parent is none) == (i == @nodes.size - 1) }
  claim @nodes[@nodes.size - 1].moves.is_empty()

// The one ancestor of all the samples. If there's a single sample, it's that sample.
pub fn Tree.root(self) -> Size {
  claim result == @nodes.size - 1

  @nodes.size - 1
}

// The nodes from the root down to this one, including both.
pub fn Tree.path_to(self, node: Size) -> List<Size> {
  require node < @nodes.size

  claim @is_path_to(node, result)

  var path: List<Size> = [node], top = node
  while @nodes[top].parent is some(parent) {
    decreases @nodes.size - top
    invariant path.size >= 1 and path[0] == node and path[path.size - 1] == top
    invariant every i in 1..path.size { @nodes[path[i - 1]].parent == path[i] }

    path.push(parent)
    top = parent
  }

  path.reversed()
}

// The time between a node and its parent. It's 0 for the root.
pub fn Tree.branch_length(self, node: Size) -> F64 {
  require node < @nodes.size

  parent = @nodes[node].parent else return 0.0
  @nodes[node].date - @nodes[parent].date
}

// The sum of all the branches' lengths.
pub fn Tree.total_length(self) -> F64 {
  var total = 0.0
  for node in 0..@nodes.size { total += @branch_length(node) }
  total
}

pub spec fn Tree.is_path_to(self, node: Int, path: [Size]) -> Bool {
  path.size >= 1
    and path[0] == @nodes.size - 1
    and path[path.size - 1] == node
    and (every step in path { step < @nodes.size })
    and every i in 1..path.size { @nodes[path[i]].parent == path[i - 1] }
}

pub spec fn count_moves(nodes: [Node]) -> Int { nodes.sum(node => node.moves.size) }

// Where a node's lineage is once it has been traced back through this many of its moves.
pub spec fn Node.population_at(self, move_count: Int) -> Int {
  if @moves.get(move_count - 1) is some(move) { move.from } else { @population }
}

// The date that a node's lineage has reached after this many of its moves.
pub spec fn Node.date_at(self, move_count: Int) -> F64 {
  if @moves.get(move_count - 1) is some(move) { move.date } else { @date }
}

// Whether the child's lineage had come to the parent's population by the parent's date.
pub spec fn Node.leads_to(self, parent: Node) -> Bool {
  @population_at(@moves.size) == parent.population
    and parent.date <= @date_at(@moves.size)
    and parent.date <= @date
}

// The rules for the links between nodes, which also hold while the tree is being grown.
pub spec fn is_genealogy(nodes: [Node], sample_count: Int) -> Bool {
  (every i, node in nodes { (node.children is none) == (i < sample_count) })
    and (every i, node in nodes {
      if node.parent is some(parent) {
        i < parent < nodes.size
          and node.leads_to(nodes[parent])
          and nodes[parent].children is some((left, right))
          and (i == left or i == right)
      }
    })
    and every i, node in nodes {
      if node.children is some((left, right)) {
        left != right
          and left < i
          and right < i
          and nodes[left].parent == i
          and nodes[right].parent == i
      }
    }
}
