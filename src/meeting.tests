fn links_of(count: Size, pairs: [(Size, Size)]) -> List<List<Size>> {
  var links = List.filled(count, List<Size>())
  for (population, source) in pairs { links[population].push(source) }
  links
}

test "two islands never meet" { expect find_separated(links_of(2, []), [0], [1]) == (1, 0) }

test "colonies meet in their homeland, which needs no sample" {
  expect find_separated(links_of(3, [(0, 2), (1, 2)]), [0], [1]) is none
}

test "an island that no lineage gets to doesn't matter" {
  expect find_separated(links_of(3, [(0, 1), (2, 0)]), [0], [0]) is none
  expect find_separated(links_of(3, [(0, 1)]), [0], [1]) is none
}

test "lineages could be stranded in two homelands" {
  expect find_separated(links_of(3, [(0, 1), (0, 2)]), [0], [0]) == (2, 1)
}

test "the two that are named are where lineages end up, and not where they pass through" {
  expect find_separated(links_of(4, [(0, 2), (1, 3)]), [0], [1]) == (3, 2)
}

test "two places that only one lineage can get to aren't named together" {
  expect find_separated(links_of(4, [(1, 3)]), [0, 1], [2]) == (3, 2)
}

// For each pair of populations, whether the first leads to the second, by Warshall's algorithm.
fn all_paths(links: [List<Size>]) -> List<List<Bool>> {
  count = links.size
  var leads = List.filled_by(count, a => List.filled_by(count, b => a == b or links[a].has(b)))
  for via in 0..count {
    for a in 0..count {
      for b in 0..count {
        if leads[a][via] and leads[via][b] { leads[a][b] = true }
      }
    }
  }

  leads
}

test "every world of four populations is judged as a plain search judges it" {
  places: List<Size> = [0, 1, 2, 3]
  pairs = places.flat_map(a => places.filter(b => b != a).map(b => (a, b)))
  for choice in 0..1 << pairs.size {
    var links = List.filled(4, List<Size>())
    for bit, (a, b) in pairs {
      if ((choice >> bit) & 1) == 1 { links[a].push(b) }
    }

    leads = all_paths(links)
    for sampled_count in 1..=4 {
      sampled = places[..sampled_count]
      expect_plain_verdict(links, leads, sampled, sampled)
      for at in 1..sampled_count {
        expect_plain_verdict(links, leads, sampled[..at], sampled[at..])
      }
    }
  }
}

fn expect_plain_verdict(links: [List<Size>], leads: [List<Bool>], first: [Size], others: [Size]) {
  places: List<Size> = [0, 1, 2, 3]
  by_first = places.filter(place => first.any(start => leads[start][place]))
  by_others = places.filter(place => others.any(start => leads[start][place]))
  if find_separated(links, first, others) is some((a, b)) {
    expect (by_first.has(a) and by_others.has(b)) or (by_first.has(b) and by_others.has(a))
    expect not places.any(place => leads[a][place] and leads[b][place])
    for end in [a, b] {
      expect places.all(place => leads[place][end] or not leads[end][place])
    }
  } else {
    expect places.any(common => (by_first + by_others).all(place => leads[place][common]))
  }
}
