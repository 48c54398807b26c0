// Decides whether lineages are sure to meet in the distant past, before every date, where the same
// migrations run for ever. separation.stet says where they start out from.
//
// Throughout, `links[p]` lists the populations that a lineage in p can be traced to in one move.
// Lineages are sure to meet exactly when any two populations that they can get to have a source in
// common. Otherwise there's some chance that they end up apart for ever.

part proofs/meeting

// Returns two populations in which two lineages could be left apart for good. One sample's lineage
// starts in any one of `first`, and the others' start among `others`.
pub fn find_separated(links: [List<Size>], first: [Size], others: [Size]) -> (Size, Size)? {
  proved require is_graph(links)
  require first.size >= 1, others.size >= 1

  claim if result is some((a, b)) {
    is_dead_end(links, a) and is_dead_end(links, b) and not can_meet(links, a, b)
  }

  // One lineage can't be left in both.
  claim if result is some((a, b)) {
    (is_reached(links, first, a) and is_reached(links, others, b))
      or (is_reached(links, first, b) and is_reached(links, others, a))
  }

  claim if result is none {
    every a in 0..links.size {
      every b in 0..links.size {
        if (is_reached(links, first, a) or is_reached(links, others, a))
            and (is_reached(links, first, b) or is_reached(links, others, b)) {
          can_meet(links, a, b)
        }
      }
    }
  }

  visited = reached_from(links, first + others)
  prove every p: Size {
    visited.has(p) == (is_reached(links, first, p) or is_reached(links, others, p))
  }

  // Take any dead end that a lineage can get to. They're sure to meet unless one could miss it.
  back_links = reversed(links)
  near_end = find_dead_end(back_links, visited)
  proof is_last_stop(links, back_links, first + others, visited, near_end)

  var gets_to_near_end = List.filled(links.size, false)
  _ = spread(back_links, [near_end], edit gets_to_near_end)
  proof reversal_keeps_paths(links, back_links)
  prove every p in 0..links.size { gets_to_near_end[p] == has_path(links, p, near_end) }

  // The stray has to be another lineage than the one that gets to the near end.
  preferred = if first.any(start => gets_to_near_end[start]) { others } else { first }
  stray = try (preferred.first_where(start => not gets_to_near_end[start])
    else visited.first_where(population => not gets_to_near_end[population]))
  onward = reached_from(links, [stray])
  far_end = find_dead_end(back_links, onward)
  proof is_last_stop(links, back_links, [stray], onward, far_end)
  prove has_path(links, stray, far_end) and not has_path(links, stray, near_end)
  prove (is_reached(links, first, near_end) and is_reached(links, others, stray))
    or (is_reached(links, first, stray) and is_reached(links, others, near_end))
  proof paths_join(links)
  (near_end, far_end)
}

fn reached_from(links: [List<Size>], starts: [Size]) -> List<Size> {
  proved require is_graph(links)

  claim every p: Size { result.has(p) == is_reached(links, starts, p) }

  var is_marked = List.filled(links.size, false)
  spread(links, starts, edit is_marked)
}

// Returns a visited population that can be got back to from every visited one that it leads to.
fn find_dead_end(back_links: [List<Size>], visited: [Size]) -> Size {
  proved require is_graph(back_links)
  require visited.size >= 1, visited.all(population => population < back_links.size)

  claim visited.has(result)
  claim every other in visited {
    if has_path(back_links, other, result) { has_path(back_links, result, other) }
  }

  // Each candidate rules out all that lead to it, so the last one leads to no earlier one.
  var is_ruled_out = List.filled(back_links.size, false), dead_end = visited[0]
  for at, population in visited {
    invariant every done in visited[..at] { is_ruled_out[done] }
    invariant every other in 0..back_links.size {
      if is_ruled_out[other] and has_path(back_links, other, dead_end) {
        has_path(back_links, dead_end, other)
      }
    }

    if is_ruled_out[population] { continue }
    dead_end = population
    _ = spread(back_links, [population], edit is_ruled_out)
  }

  dead_end
}

// Marks the starts and all that they lead to. Returns those that it marked, nearest first.
fn spread(links: [List<Size>], starts: [Size], edit is_marked: List<Bool>) -> List<Size> {
  proved require is_graph(links) and is_closed(links, is_marked)
  require starts.all(start => start < links.size)

  claim is_closed(links, is_marked) and every start in starts { is_marked[start] }
  claim every p in 0..links.size { is_marked[p] == ((old is_marked)[p] or result.has(p)) }
  claim every p in result { is_reached(links, starts, p) }

  var found = List<Size>(), next = 0
  mark(starts, edit is_marked, edit found)
  while next < found.size {
    decreases is_marked.count(marked => not marked) + found.size - next
    invariant every p in 0..links.size { is_marked[p] == ((old is_marked)[p] or found.has(p)) }
    invariant every i in 0..next {
      every source in links[found[i]] { is_marked[source] }
    }

    mark(links[found[next]], edit is_marked, edit found)
    next += 1
  }

  found
}

fn mark(populations: [Size], edit is_marked: List<Bool>, edit found: List<Size>) {
  proved require every population in populations { population < is_marked.size }

  claim is_marked.size == (old is_marked).size and (old found).is_prefix_of(found)
  claim every p in 0..is_marked.size { is_marked[p] == ((old is_marked)[p] or populations.has(p)) }
  claim every i in (old found).size..found.size { populations.has(found[i]) }
  claim every p in populations { (old is_marked)[p] or found.has(p) }
  claim is_marked.count(marked => not marked) + found.size
    == (old is_marked).count(marked => not marked) + (old found).size

  for population in populations {
    if is_marked[population] { continue }
    is_marked[population] = true
    found.push(population)
  }
}

fn reversed(links: [List<Size>]) -> List<List<Size>> {
  proved require is_graph(links)

  claim is_graph(result) and are_opposite(links, result)

  var back_links = List.filled(links.size, List<Size>())
  for population, sources in links {
    for at, source in sources {
      invariant every a in 0..links.size {
        every b in 0..links.size {
          back_links[b].has(a)
            == ((a < population and links[a].has(b)) or (a == population and sources[..at].has(b)))
        }
      }

      back_links[source].push(population)
    }
  }

  back_links
}

pub spec fn is_graph(links: [List<Size>]) -> Bool {
  every sources in links {
    every source in sources { source < links.size }
  }
}

// Whether there's no way out of a group of populations.
pub spec fn is_closed(links: [List<Size>], group: [Bool]) -> Bool {
  group.size == links.size and every p, sources in links {
    if group[p] {
      every source in sources { group.get(source) == true }
    }
  }
}

// Whether a lineage in `a` can be traced to `b`, by any number of moves. That's so exactly when no
// group without a way out holds `a` and leaves out `b`.
pub spec fn has_path(links: [List<Size>], a: Int, b: Int) -> Bool {
  0 <= a < links.size and 0 <= b < links.size and every group: List<Bool> {
    if is_closed(links, group) and group[a] { group[b] }
  }
}

pub spec fn is_reached(links: [List<Size>], starts: [Size], population: Int) -> Bool {
  any start in starts { has_path(links, start, population) }
}

pub spec fn can_meet(links: [List<Size>], a: Int, b: Int) -> Bool {
  any place in 0..links.size { has_path(links, a, place) and has_path(links, b, place) }
}

// Whether a lineage can get back to this population from wherever it's traced to.
pub spec fn is_dead_end(links: [List<Size>], a: Int) -> Bool {
  every place in 0..links.size {
    if has_path(links, a, place) { has_path(links, place, a) }
  }
}
