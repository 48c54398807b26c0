// A tree while it's being grown. This keeps the rules about the tree's shape, whichever events the
// simulation chooses and however it times them.

part of tree

// When and where a sample was taken.
pub data Tip { date: F64, population: Size }

pub type Forest {
  pub readonly nodes: List<Node>,
  pub readonly sample_count: Size,
  // The date that the lineages have been traced back to.
  pub readonly now: F64,
  // For each population, the nodes whose lineages are in it now.
  pub readonly lineages: List<List<Size>>,
  // For each node, whether its lineage has been traced yet. A sample waits for its date.
  is_traced: List<Bool>,
}
  claim @sample_count >= 1 and @is_traced.size == @nodes.size and not @now.is_nan()
  claim is_genealogy(@nodes, @sample_count)
  claim @nodes.count(node => node.parent is none) == 2 * @sample_count - @nodes.size
  claim every i, node in @nodes {
    @is_traced[i] or (node.parent is none and node.moves.is_empty())
  }
  claim every population, present in @lineages {
    every i in present {
      i < @nodes.size and @is_traced[i] and @nodes[i].is_loose_in(population, @now)
    }
  }
  claim every present in @lineages { has_no_repeats(present) }
  claim if @nodes.size == 2 * @sample_count - 1 { @nodes[@nodes.size - 1].moves.is_empty() }

pub fn Forest.new(tips: [Tip], population_count: Size) -> Forest {
  require tips.size >= 1, tips.all(tip => tip.date.is_finite())

  Forest {
    nodes: tips.map(tip => Node { date: tip.date, population: tip.population }),
    sample_count: tips.size,
    now: F64.infinity(),
    lineages: List.filled(population_count, List<Size>()),
    is_traced: List.filled(tips.size, false),
  }
}

// Whether every sample has been traced back to one ancestor.
pub fn Forest.is_complete(self) -> Bool { @nodes.size == 2 * @sample_count - 1 }

pub fn Forest.go_back_to(edit self, date: F64) {
  proved require date <= @now

  @now = date
}

// Starts to trace a sample's lineage.
pub fn Forest.start(edit self, sample: Size) {
  require sample < @nodes.size and not @is_traced[sample]
  proved require @now <= @nodes[sample].date

  @is_traced[sample] = true
  @lineages[@nodes[sample].population].push(sample)
}

// Traces the lineage in this slot of population `to` back to population `from`.
pub fn Forest.trace_move(edit self, from: Size, to: Size, slot: Size, cause: Cause) {
  proved require not @is_complete()

  node = @lineages[to].swap_remove(slot)
  @nodes[node].add_move(Move { date: @now, from, to, cause })
  @lineages[from].push(node)
}

// Gives a common parent to the lineages in two slots of a population.
pub fn Forest.merge(edit self, population: Size, slot: Size, other_slot: Size) {
  require slot != other_slot, @now.is_finite()

  claim @keeps_trails(old self) and @has_same_clock_and_samples(old self)
  claim count_moves(@nodes) == count_moves(old @nodes)
  claim @stays_where_it_was(old self)

  left = @lineages[population][slot]
  right = @lineages[population][other_slot]
  parent = @nodes.size
  @nodes[left].parent = parent
  @nodes[right].parent = parent
  @nodes.push(Node { date: @now, population, children: (left, right) })
  @is_traced.push(true)
  @lineages[population][slot] = parent
  _ = @lineages[population].swap_remove(other_slot)
}

pub fn Forest.into_tree(take self, take names: List<Text>) -> Tree {
  require @is_complete(), names.size == @sample_count

  claim identical(result.nodes, old @nodes) and result.sample_count == old @sample_count
  claim result.names == old names

  // Just one node has no parent, and the last has none, since a parent comes after its child.
  prove @nodes[@nodes.size - 1].parent is none
  Tree { sample_count: @sample_count, nodes: take @nodes, names }
}

fn Node.add_move(edit self, move: Move) {
  proved require @is_loose_in(move.to, move.date)

  @moves.push(move)
}

pub spec fn Forest.has_same_clock_and_samples(self, earlier: Forest) -> Bool {
  identical(@now, earlier.now) and @sample_count == earlier.sample_count
}

// Whether the earlier nodes have kept their dates, populations and moves, and no new one has moved.
pub spec fn Forest.keeps_trails(self, earlier: Forest) -> Bool {
  @nodes.size >= earlier.nodes.size and every i, node in @nodes {
    if earlier.nodes.get(i) is some(was) {
      identical(node.date, was.date)
        and node.population == was.population
        and identical(node.moves, was.moves)
    } else {
      node.moves.is_empty()
    }
  }
}

// Whether the nodes have kept their dates and populations, and have no new move but this one.
pub spec fn Forest.has_only_added(self, added: Move, earlier: Forest) -> Bool {
  @nodes.size == earlier.nodes.size and every i, node in @nodes {
    identical(node.date, earlier.nodes[i].date)
      and node.population == earlier.nodes[i].population
      and (identical(node.moves, earlier.nodes[i].moves)
        or identical(node.moves, earlier.nodes[i].moves + [added]))
  }
}

// Whether a lineage is in this population now.
pub spec fn Forest.occupies(self, population: Int) -> Bool {
  @lineages.get(population) is some(present) and present.size > 0
}

// Whether any new node is dated now, and nothing is in a population that was empty.
pub spec fn Forest.stays_where_it_was(self, earlier: Forest) -> Bool {
  (every population: Size {
    if @occupies(population) { earlier.occupies(population) }
  })
    and every i in earlier.nodes.size..@nodes.size {
      @nodes[i].date == @now and earlier.occupies(@nodes[i].population)
    }
}

// Whether the node has no parent yet, and its lineage is in this population at this date.
spec fn Node.is_loose_in(self, population: Int, date: F64) -> Bool {
  @parent is none
    and @population_at(@moves.size) == population
    and date <= @date_at(@moves.size)
    and date <= @date
}

spec fn has_no_repeats(nodes: [Size]) -> Bool {
  every j in 0..nodes.size {
    every i in 0..j { nodes[i] != nodes[j] }
  }
}
