// Where a plan lets lineages be traced. Only claims use this. It mirrors stranding.stet, which
// describes each of these in the caller's terms.

part of plan

pub spec fn Plan.reaches(self, among: Among, population: Int, at: Instant) -> Bool {
  opaque

  any trail: Trail {
    @is_trail(among, trail.stops) and trail.ends_in(population, at)
  }
}

pub spec fn Plan.is_trail(self, among: Among, stops: [Stop]) -> Bool {
  stops.size >= 1
    and @is_sampled(among, stops[0].population, stops[0].at)
    and (every stop in stops { 0 <= stop.population < @routes.size })
    and every i in 1..stops.size {
      @can_hop(stops[i - 1].population, stops[i - 1].at, stops[i].population, stops[i].at)
    }
}

pub spec fn Plan.is_sampled(self, among: Among, population: Int, at: Instant) -> Bool {
  at.step is :sample(sample)
    and among.first <= sample < among.end
    and @tips.get(sample) is some(tip)
    and tip.date == at.date
    and tip.population == population
}

pub spec fn Plan.can_hop(self, to: Int, later: Instant, from: Int, at: Instant) -> Bool {
  at.is_no_later_than(later)
    and (every between: Instant {
      if at.is_before(between) and between.is_before(later) { not @empties(to, between) }
    })
    and (@can_move(from, to, at) or (from == to and not @empties(to, at)))
}

pub spec fn Plan.can_move(self, from: Int, to: Int, at: Instant) -> Bool {
  match at.step {
    :migration => @has_route(from, to, at.date)
    :founding(population) => population == to and @has_source(from, to, at.date)
    :pulse(index) => @pulses.get(index) is some(pulse) and pulse.moves(from, to, at.date)
    :sample(_) => false
  }
}

pub spec fn Plan.has_route(self, from: Int, to: Int, date: F64) -> Bool {
  0 <= to < @routes.size
    and any route in @routes[to] { route.from == from and route.runs_just_before(date) }
}

pub spec fn Plan.empties(self, population: Int, at: Instant) -> Bool {
  match at.step {
    :founding(founded) => founded == population
      and @foundings.get(population) is some(some(founding))
      and founding.date == at.date
    :pulse(index) => @pulses.get(index) is some(pulse)
      and pulse.share == 1.0
      and pulse.moves(pulse.from, population, at.date)
    :migration | :sample(_) => false
  }
}

// Whether, from `later` back to `at`, no sample is taken outside a group and no lineage can leave
// it.
pub spec fn Plan.is_sealed(self, among: Among, group: [Bool], later: Instant, at: Instant) -> Bool {
  group.size == @routes.size and every now: Instant {
    every p in 0..group.size {
      if at.is_no_later_than(now) and now.is_before(later) and not group[p] {
        not @is_sampled(among, p, now) and every to in 0..group.size {
          if group[to] { not @can_move(p, to, now) }
        }
      }
    }
  }
}

pub proof fn sample_is_reached(plan: Plan, among: Among, population: Int, at: Instant) {
  require 0 <= population < plan.routes.size

  claim if plan.is_sampled(among, population, at) { plan.reaches(among, population, at) }

  trail_reaches(plan, among, Trail { stops: [Stop { population, at }] }, population, at)
}

proof fn trail_reaches(plan: Plan, among: Among, trail: Trail, population: Int, at: Instant) {
  claim if plan.is_trail(among, trail.stops) and trail.ends_in(population, at) {
    plan.reaches(among, population, at)
  }
}

pub proof fn hop_is_reached(plan: Plan, among: Among, later: Instant, at: Instant) {
  claim every to in 0..plan.routes.size {
    every from in 0..plan.routes.size {
      if plan.reaches(among, to, later) and plan.can_hop(to, later, from, at) {
        plan.reaches(among, from, at)
      }
    }
  }

  prove every to in 0..plan.routes.size {
    every from in 0..plan.routes.size {
      every trail: Trail {
        if plan.is_trail(among, trail.stops)
            and trail.ends_in(to, later)
            and plan.can_hop(to, later, from, at) {
          plan.reaches(among, from, at)
        }
      }
    }
  } by {
    longer = Trail { stops: trail.stops + [Stop { population: from, at }] }
    prove plan.is_trail(among, longer.stops)
    trail_reaches(plan, among, longer, from, at)
  }
}

pub proof fn emptied_is_not_reached(plan: Plan, among: Among, population: Int, at: Instant) {
  require plan.is_valid()

  claim if plan.empties(population, at) { not plan.reaches(among, population, at) }

  if not plan.empties(population, at) { return }
}

// No lineage is anywhere until its sample is taken.
pub proof fn nothing_is_reached_yet(plan: Plan, among: Among, at: Instant) {
  require every sample, tip in plan.tips {
    Instant { date: tip.date, step: :sample(sample) }.is_before(at)
  }

  claim every p in 0..plan.routes.size { not plan.reaches(among, p, at) }

  prove every trail: Trail {
    if plan.is_trail(among, trail.stops) { trail.stops[trail.stops.size - 1].at.is_before(at) }
  } by {
    trail_goes_back(plan, among, trail.stops, trail.stops.size - 1)
  }
}

proof fn trail_goes_back(plan: Plan, among: Among, stops: [Stop], i: Int) {
  require plan.is_trail(among, stops), 0 <= i < stops.size

  claim stops[i].at.is_no_later_than(stops[0].at)

  if i > 0 { trail_goes_back(plan, among, stops, i - 1) }
}

pub proof fn sealed_group_holds_all(
  plan: Plan,
  among: Among,
  group: [Bool],
  later: Instant,
  at: Instant,
) {
  require at.is_before(later), plan.is_sealed(among, group, later, at), plan.is_valid()
  require every p in 0..group.size {
    if plan.reaches(among, p, later) { group[p] }
  }

  claim every p in 0..group.size {
    if plan.reaches(among, p, at) { group[p] }
  }

  prove every p in 0..group.size {
    every trail: Trail {
      if plan.is_trail(among, trail.stops) and trail.ends_in(p, at) { group[p] }
    }
  } by {
    trail_stays_in_group(plan, among, group, later, trail.stops, trail.stops.size - 1)
  }
}

proof fn trail_stays_in_group(
  plan: Plan,
  among: Among,
  group: [Bool],
  later: Instant,
  stops: [Stop],
  i: Int,
) {
  require plan.is_valid(), plan.is_trail(among, stops), 0 <= i < stops.size
  require stops[i].at.is_before(later), plan.is_sealed(among, group, later, stops[i].at)
  require every p in 0..group.size {
    if plan.reaches(among, p, later) { group[p] }
  }

  claim group[stops[i].population]

  if i == 0 { return }
  last = stops[i - 1]
  prove plan.can_hop(last.population, last.at, stops[i].population, stops[i].at)
  if last.at.is_before(later) {
    trail_stays_in_group(plan, among, group, later, stops, i - 1)
  } else {
    // The last hop spans `later`, so the lineage was still at its last stop then.
    prove plan.is_trail(among, stops[..i])
    trail_reaches(plan, among, Trail { stops: stops[..i] }, last.population, last.at)
    emptied_is_not_reached(plan, among, last.population, last.at)
    prove not plan.empties(last.population, later)
    prove plan.can_hop(last.population, last.at, last.population, later)
    hop_is_reached(plan, among, last.at, later)
  }

  prove group[last.population]
}
