// How to tell where lineages can be at one instant from where they can be at a later one.

part of plan

pub proof fn sample_is_reached(plan: Plan, among: Among, population: Int, at: Instant) {
  require 0 <= population < plan.routes.size

  claim if plan.is_sampled(among, population, at) { plan.reaches(among, population, at) }

  itinerary_reaches(plan, among, Itinerary { stops: [Stop { population, at }] }, population, at)
}

proof fn itinerary_reaches(
  plan: Plan,
  among: Among,
  itinerary: Itinerary,
  population: Int,
  at: Instant,
) {
  claim if plan.is_itinerary(among, itinerary.stops) and itinerary.ends_in(population, at) {
    plan.reaches(among, population, at)
  }
}

pub proof fn hop_is_reached(plan: Plan, among: Among, later: Instant, at: Instant) {
  claim every to in 0..plan.routes.size {
    every from in 0..plan.routes.size {
      if plan.reaches(among, to, later) and plan.can_hop(to, later, from, at) {
        plan.reaches(among, from, at)
      }
    }
  }

  prove every to in 0..plan.routes.size {
    every from in 0..plan.routes.size {
      every itinerary: Itinerary {
        if plan.is_itinerary(among, itinerary.stops)
            and itinerary.ends_in(to, later)
            and plan.can_hop(to, later, from, at) {
          plan.reaches(among, from, at)
        }
      }
    }
  } by {
    longer = Itinerary { stops: itinerary.stops + [Stop { population: from, at }] }
    prove plan.is_itinerary(among, longer.stops)
    itinerary_reaches(plan, among, longer, from, at)
  }
}

pub proof fn emptied_is_not_reached(plan: Plan, among: Among, population: Int, at: Instant) {
  require plan.is_valid()

  claim if plan.empties(population, at) { not plan.reaches(among, population, at) }

  if not plan.empties(population, at) { return }
}

// No lineage is anywhere until its sample is taken.
pub proof fn nothing_is_reached_yet(plan: Plan, among: Among, at: Instant) {
  require every sample, tip in plan.tips {
    Instant { date: tip.date, step: :sample(sample) }.is_before(at)
  }

  claim every p in 0..plan.routes.size { not plan.reaches(among, p, at) }

  prove every itinerary: Itinerary {
    if plan.is_itinerary(among, itinerary.stops) {
      itinerary.stops[itinerary.stops.size - 1].at.is_before(at)
    }
  } by {
    itinerary_goes_back(plan, among, itinerary.stops, itinerary.stops.size - 1)
  }
}

proof fn itinerary_goes_back(plan: Plan, among: Among, stops: [Stop], i: Int) {
  require plan.is_itinerary(among, stops), 0 <= i < stops.size

  claim stops[i].at.is_no_later_than(stops[0].at)

  if i > 0 { itinerary_goes_back(plan, among, stops, i - 1) }
}

// Whether, from `later` back to `at`, no sample is taken outside a group and no lineage can leave
// it.
pub spec fn Plan.is_sealed(self, among: Among, group: [Bool], later: Instant, at: Instant) -> Bool {
  group.size == @routes.size and every now: Instant {
    every p in 0..group.size {
      if at.is_no_later_than(now) and now.is_before(later) and not group[p] {
        not @is_sampled(among, p, now) and every to in 0..group.size {
          if group[to] { not @can_move(p, to, now) }
        }
      }
    }
  }
}

pub proof fn sealed_group_holds_all(
  plan: Plan,
  among: Among,
  group: [Bool],
  later: Instant,
  at: Instant,
) {
  require at.is_before(later), plan.is_sealed(among, group, later, at), plan.is_valid()
  require every p in 0..group.size {
    if plan.reaches(among, p, later) { group[p] }
  }

  claim every p in 0..group.size {
    if plan.reaches(among, p, at) { group[p] }
  }

  prove every p in 0..group.size {
    every itinerary: Itinerary {
      if plan.is_itinerary(among, itinerary.stops) and itinerary.ends_in(p, at) { group[p] }
    }
  } by {
    itinerary_stays_in_group(plan, among, group, later, itinerary.stops, itinerary.stops.size - 1)
  }
}

proof fn itinerary_stays_in_group(
  plan: Plan,
  among: Among,
  group: [Bool],
  later: Instant,
  stops: [Stop],
  i: Int,
) {
  require plan.is_valid(), plan.is_itinerary(among, stops), 0 <= i < stops.size
  require stops[i].at.is_before(later), plan.is_sealed(among, group, later, stops[i].at)
  require every p in 0..group.size {
    if plan.reaches(among, p, later) { group[p] }
  }

  claim group[stops[i].population]

  if i == 0 { return }
  last = stops[i - 1]
  prove plan.can_hop(last.population, last.at, stops[i].population, stops[i].at)
  if last.at.is_before(later) {
    itinerary_stays_in_group(plan, among, group, later, stops, i - 1)
  } else {
    // The last hop spans `later`, so the lineage was still at its last stop then.
    prove plan.is_itinerary(among, stops[..i])
    itinerary_reaches(plan, among, Itinerary { stops: stops[..i] }, last.population, last.at)
    emptied_is_not_reached(plan, among, last.population, last.at)
    prove not plan.empties(last.population, later)
    prove plan.can_hop(last.population, last.at, last.population, later)
    hop_is_reached(plan, among, last.at, later)
  }

  prove group[last.population]
}
