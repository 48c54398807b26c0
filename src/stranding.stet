// When lineages could be stranded, in terms of the caller's migrations and samples alone. Only
// claims use this. It shares nothing with the plan or the search, which are proved to agree with
// it.

part of world

// Whether the samples' lineages might never all meet.
pub spec fn World.can_strand(self, samples: [Sample]) -> Bool {
  samples.size >= 2 and any a in 0..@populations.size {
    any b in 0..@populations.size { @can_strand_in(samples, a, b) }
  }
}

// Whether lineages can get to both populations, and from those never to a common one.
pub spec fn World.can_strand_in(self, samples: [Sample], a: Int, b: Int) -> Bool {
  @is_reached(samples, a)
    and @is_reached(samples, b)
    and not any place in 0..@populations.size { @leads_to(a, place) and @leads_to(b, place) }
}

// The same, for two populations that are given by name.
pub spec fn World.can_strand_in_named(self, samples: [Sample], first: Str, second: Str) -> Bool {
  any a in 0..@populations.size {
    any b in 0..@populations.size {
      @is_named(a, first) and @is_named(b, second) and @can_strand_in(samples, a, b)
    }
  }
}

// Whether some sample's lineage can be traced back to this population.
pub spec fn World.is_reached(self, samples: [Sample], population: Int) -> Bool {
  any start in 0..@populations.size { @is_sampled(samples, start) and @leads_to(start, population) }
}

pub spec fn World.is_sampled(self, samples: [Sample], population: Int) -> Bool {
  any sample in samples { @is_named(population, sample.population) }
}

// Whether a lineage in `a` can be traced back to `b`, by any number of migrations. That's so
// exactly when every closed group that holds `a` also holds `b`.
pub spec fn World.leads_to(self, a: Int, b: Int) -> Bool {
  0 <= a < @populations.size and 0 <= b < @populations.size and every group: List<Bool> {
    if @is_closed(group) and group[a] { group[b] }
  }
}

// Whether a group of populations gets no migrants from outside it.
pub spec fn World.is_closed(self, group: [Bool]) -> Bool {
  group.size == @populations.size and every to in 0..group.size {
    every from in 0..group.size {
      if group[to] and @has_migration(from, to, -F64.infinity()) { group[from] }
    }
  }
}

// Whether these are the links that the migrations make, apart from any to the same population.
spec fn World.has_links(self, links: [List<Size>]) -> Bool {
  links.size == @populations.size
    and (every to, sources in links {
      every from in sources { @has_migration(from, to, -F64.infinity()) }
    })
    and every to in 0..links.size {
      every from in 0..links.size {
        if from != to and @has_migration(from, to, -F64.infinity()) { links[to].has(from) }
      }
    }
}

// What the search proves of its links and starts is true of the world that they came from.
proof fn search_judges_world(
  world: World,
  samples: [Sample],
  links: [List<Size>],
  sampled: [Size],
) {
  require world.has_links(links)
  require every p in 0..links.size { sampled.has(p) == world.is_sampled(samples, p) }

  claim every a in 0..links.size {
    every b in 0..links.size {
      world.can_strand_in(samples, a, b)
        == (meeting.is_reached(links, sampled, a)
          and meeting.is_reached(links, sampled, b)
          and not meeting.can_meet(links, a, b))
    }
  }

  links_give_paths(world, links)
}

proof fn links_give_paths(world: World, links: [List<Size>]) {
  require world.has_links(links)

  claim every a in 0..links.size {
    every b in 0..links.size { meeting.leads_to(links, a, b) == world.leads_to(a, b) }
  }

  // Both kinds of path are defined by closed groups, and those are the same.
  prove every group: List<Bool> { meeting.is_closed(links, group) == world.is_closed(group) }
}
