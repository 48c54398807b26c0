// Why a search along the reversed links finds a dead end.

part of meeting

spec fn are_opposite(links: [List<Size>], back_links: [List<Size>]) -> Bool {
  links.size == back_links.size and every a in 0..links.size {
    every b in 0..links.size { links[a].has(b) == back_links[b].has(a) }
  }
}

proof fn paths_join(links: [List<Size>]) {
  claim every a in 0..links.size {
    every b in 0..links.size {
      every c in 0..links.size {
        if has_path(links, a, b) and has_path(links, b, c) { has_path(links, a, c) }
      }
    }
  }
}

// What `find_dead_end` returns is a dead end, if it's given all that some starts lead to.
proof fn is_last_stop(
  links: [List<Size>],
  back_links: [List<Size>],
  starts: [Size],
  visited: [Size],
  found: Size,
) {
  require is_graph(links), is_graph(back_links), are_opposite(links, back_links)
  require visited.has(found), every p: Size { visited.has(p) == is_reached(links, starts, p) }
  require every other in visited {
    if has_path(back_links, other, found) { has_path(back_links, found, other) }
  }

  claim is_dead_end(links, found)

  reversal_keeps_paths(links, back_links)
}

proof fn reversal_keeps_paths(links: [List<Size>], back_links: [List<Size>]) {
  require is_graph(links), is_graph(back_links), are_opposite(links, back_links)

  claim every a in 0..links.size {
    every b in 0..links.size { has_path(links, a, b) == has_path(back_links, b, a) }
  }

  prove every a in 0..links.size {
    every b in 0..links.size { has_path(links, a, b) == has_path(back_links, b, a) }
  } by {
    // One call for each direction.
    path_reverses(links, back_links, a, b)
    path_reverses(back_links, links, b, a)
  }
}

proof fn path_reverses(links: [List<Size>], back_links: [List<Size>], a: Int, b: Int) {
  require is_graph(links), is_graph(back_links), are_opposite(links, back_links)

  claim if has_path(links, a, b) { has_path(back_links, b, a) }

  if not has_path(links, a, b) { return }
  prove every group: List<Bool> {
    if is_closed(back_links, group) and group[b] { group[a] }
  } by {
    // If there's no way into a group, then there's no way out of the rest.
    rest = group.map(is_in => not is_in)
    prove is_closed(links, rest)
    prove if rest[a] { rest[b] }
  }
}
