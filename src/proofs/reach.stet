// Why the search finds exactly the populations that lineages can be in.

part of reach

// Whether the group is just where the lineages can be at this instant.
spec fn is_exact(group: [Bool], plan: Plan, among: Among, at: Instant) -> Bool {
  group.size == plan.routes.size
    and every p in 0..group.size { group[p] == plan.reaches(among, p, at) }
}

// The instant at which tracing comes to the date of appointment `at`, with none of it traced yet.
spec fn start_of_next(appointments: [Appointment], at: Int) -> Instant {
  next = appointments.get(at) else return distant_past()
  end_of(next.date)
}

spec fn after_keeping(appointment: Appointment, now: Instant) -> Instant {
  if appointment.event.step() is :migration { now } else { appointment.instant() }
}

// Whether tracing back to this instant passes just the first `count` appointments' steps.
spec fn has_passed(now: Instant, appointments: [Appointment], count: Int) -> Bool {
  now.step is not :migration and every i, appointment in appointments {
    appointment.event.step() is :migration or appointment.instant().is_before(now) == (i >= count)
  }
}

// Whether the search can be at this instant when appointment `at` is next.
spec fn is_between(now: Instant, appointments: [Appointment], at: Int) -> Bool {
  next = appointments.get(at) else return identical(now, distant_past())
  now.date == next.date and has_passed(now, appointments, at)
}

// Whether a sample, a pulse or a founding can change where lineages are at this instant.
spec fn is_eventful(plan: Plan, at: Instant) -> Bool {
  match at.step {
    :migration => false
    :founding(p) => plan.foundings.get(p) is some(some(founding)) and founding.date == at.date
    :pulse(index) =>
      plan.pulses.get(index) is some(pulse) and pulse.moves(pulse.from, pulse.to, at.date)
    :sample(sample) => plan.tips.get(sample) is some(tip) and tip.date == at.date
  }
}

// Whether a group changes as an instant's sample, pulse or founding says.
spec fn follows_step(before: [Bool], after: [Bool], plan: Plan, among: Among, at: Instant) -> Bool {
  if at.step is :migration { return after == before }
  after.size == before.size and every p in 0..before.size {
    after[p]
      == ((before[p] and not plan.empties(p, at))
        or plan.is_sampled(among, p, at)
        or any to in 0..before.size { before[to] and plan.can_move(p, to, at) })
  }
}

// Whether no route leads out of a group just before this date.
spec fn is_closed(group: [Bool], plan: Plan, date: F64) -> Bool {
  group.size == plan.routes.size and every to in 0..group.size {
    every from in 0..group.size {
      if group[to] and plan.has_route(from, to, date) { group[from] }
    }
  }
}

// Whether a group has only grown, and only by routes that run just before this date.
spec fn is_spread(before: [Bool], after: [Bool], plan: Plan, date: F64) -> Bool {
  is_within(before, after) and every group: List<Bool> {
    if is_closed(group, plan, date) and is_within(before, group) { is_within(after, group) }
  }
}

spec fn is_within(group: [Bool], wider: [Bool]) -> Bool {
  group.size == wider.size and every p in 0..group.size {
    if group[p] { wider[p] }
  }
}

spec fn runs(id: RouteId, plan: Plan, date: F64) -> Bool {
  plan.has_id(id) and plan.routes[id.to][id.slot].runs_just_before(date)
}

spec fn Reach.is_for(self, plan: Plan) -> Bool {
  @can_hold.size == plan.routes.size
    and @exits.size == plan.routes.size
    and @entrances.size == plan.routes.size
}

// Whether a route will be tried, either next or as soon as it could lead somewhere new.
spec fn Reach.tracks(self, id: RouteId, plan: Plan) -> Bool {
  plan.has_id(id)
    and (@untried.has(id)
      or @is_exit(id, id.to)
      or @is_entrance(id, plan.routes[id.to][id.slot].from))
}

spec fn Reach.is_exit(self, id: RouteId, population: Size) -> Bool {
  @can_hold.get(population) == false and population < @exits.size and @exits[population].has(id)
}

spec fn Reach.is_entrance(self, id: RouteId, population: Size) -> Bool {
  (@can_hold.get(population) == true or @emptied.has(population))
    and population < @entrances.size
    and @entrances[population].has(id)
}

spec fn Reach.tracks_all_of(self, earlier: Reach, plan: Plan) -> Bool {
  every id: RouteId {
    if earlier.tracks(id, plan) { @tracks(id, plan) }
  }
}

// Whether each route is untried, or is still waiting for a change that hasn't come.
spec fn Reach.keeps_routes_of(self, earlier: Reach) -> Bool {
  @can_hold.size == earlier.can_hold.size
    and @exits.size == earlier.exits.size
    and @entrances.size == earlier.entrances.size
    and (every id in earlier.untried { @untried.has(id) })
    and every p: Size {
      every id: RouteId {
        (if earlier.is_exit(id, p) { @untried.has(id) or @is_exit(id, p) })
          and if earlier.is_entrance(id, p) { @is_entrance(id, p) }
      }
    }
}

// Whether only routes that run just before this date have been followed, and none of those is lost.
spec fn Reach.has_migrated_from(self, earlier: Reach, plan: Plan, date: F64) -> Bool {
  @is_for(plan) and is_spread(earlier.can_hold, @can_hold, plan, date) and every id: RouteId {
    if earlier.tracks(id, plan) and runs(id, plan, date) { @tracks(id, plan) }
  }
}

// Whether each route that may run before this date is tracked, or opens at a later appointment.
spec fn Reach.misses_none(
  self,
  plan: Plan,
  appointments: [Appointment],
  at: Int,
  date: F64,
) -> Bool {
  every id: RouteId {
    if plan.has_id(id) and plan.routes[id.to][id.slot].start < date {
      @tracks(id, plan) or any i in max(at, 0)..appointments.size {
        appointments[i].event is :route_opens(opened) and opened == id
      }
    }
  }
}

spec fn Reach.is_ready(self, plan: Plan, appointments: [Appointment], at: Int) -> Bool {
  if appointments.get(at) is some(next) { @misses_none(plan, appointments, at, next.date) }
}

proof fn routes_are_followed(
  plan: Plan,
  appointments: [Appointment],
  at: Int,
  before: Reach,
  after: Reach,
) {
  require plan.is_valid(), is_schedule(appointments, plan), is_last_of_date(appointments, at)
  require before.misses_none(plan, appointments, at + 1, appointments[at].date)
  require after.is_for(plan), after.untried.is_empty(), after.emptied.is_empty()
  require every id: RouteId {
    if before.tracks(id, plan) and runs(id, plan, appointments[at].date) { after.tracks(id, plan) }
  }

  claim is_closed(after.can_hold, plan, appointments[at].date)
  claim after.is_ready(plan, appointments, at + 1)

  date = appointments[at].date

  prove every to, routes in plan.routes {
    every slot, route in routes {
      if route.runs_just_before(date) { after.tracks(RouteId { to, slot }, plan) }
    }
  }
}

spec fn is_last_of_date(appointments: [Appointment], at: Int) -> Bool {
  0 <= at < appointments.size
    and if at + 1 < appointments.size { appointments[at + 1].date != appointments[at].date }
}

proof fn search_begins(plan: Plan, appointments: [Appointment], among: Among) {
  require plan.is_valid(), is_schedule(appointments, plan)

  claim is_between(start_of_next(appointments, 0), appointments, 0)
  claim every p in 0..plan.routes.size {
    not plan.reaches(among, p, start_of_next(appointments, 0))
  }

  prove every sample, tip in plan.tips {
    appointments.size > 0 and tip.date <= appointments[0].date
  } by {
    event_has_appointment(plan, appointments, Instant { date: tip.date, step: :sample(sample) })
  }

  plans.nothing_is_reached_yet(plan, among, start_of_next(appointments, 0))
}

proof fn event_has_appointment(plan: Plan, appointments: [Appointment], at: Instant) {
  require is_schedule(appointments, plan)

  claim if is_eventful(plan, at) {
    any appointment in appointments {
      appointment.date == at.date and appointment.event.step() == at.step
    }
  }
}

proof fn appointment_is_kept(
  plan: Plan,
  appointments: [Appointment],
  among: Among,
  at: Int,
  now: Instant,
  before: [Bool],
  after: [Bool],
) {
  require plan.is_valid(), is_schedule(appointments, plan), 0 <= at < appointments.size
  require is_exact(before, plan, among, now), is_between(now, appointments, at)
  require follows_step(before, after, plan, among, appointments[at].instant())

  claim is_exact(after, plan, among, after_keeping(appointments[at], now))
  claim has_passed(after_keeping(appointments[at], now), appointments, at + 1)

  next = appointments[at].instant()
  if next.step is :migration { return }
  prove has_passed(next, appointments, at + 1)
  prove every between: Instant {
    if next.is_before(between) and between.is_before(now) { not is_eventful(plan, between) }
  } by {
    event_has_appointment(plan, appointments, between)
  }

  step_is_exact(plan, among, now, next, before, after)
}

proof fn step_is_exact(
  plan: Plan,
  among: Among,
  now: Instant,
  next: Instant,
  before: [Bool],
  after: [Bool],
) {
  require plan.is_valid(), next.is_before(now), next.date == now.date, next.step is not :migration
  require every between: Instant {
    if next.is_before(between) and between.is_before(now) { not is_eventful(plan, between) }
  }

  require is_exact(before, plan, among, now), follows_step(before, after, plan, among, next)

  claim is_exact(after, plan, among, next)

  prove every p in 0..before.size {
    if after[p] { plan.reaches(among, p, next) }
  } by {
    plans.sample_is_reached(plan, among, p, next)
    plans.hop_is_reached(plan, among, now, next)
  }

  either = range_list(0, before.size).map(p => before[p] or after[p])
  plans.sealed_group_holds_all(plan, among, either, now, next)
}

proof fn time_passes(
  plan: Plan,
  appointments: [Appointment],
  among: Among,
  at: Int,
  now: Instant,
  before: [Bool],
  after: [Bool],
) {
  require plan.is_valid(), is_schedule(appointments, plan), is_last_of_date(appointments, at)
  require now.date == appointments[at].date, has_passed(now, appointments, at + 1)
  require is_exact(before, plan, among, now)
  require is_spread(before, after, plan, appointments[at].date),
    is_closed(after, plan, appointments[at].date)

  claim is_exact(after, plan, among, start_of_next(appointments, at + 1))
  claim is_between(start_of_next(appointments, at + 1), appointments, at + 1)

  date = appointments[at].date
  next = start_of_next(appointments, at + 1)
  prove next.date < date
  prove every i, appointment in appointments {
    if i > at {
      appointment.date <= next.date and appointment.instant().is_before(next)
    } else {
      appointment.date >= date
    }
  }

  prove every between: Instant {
    if next.is_no_later_than(between) and between.is_before(now) { not is_eventful(plan, between) }
  } by {
    event_has_appointment(plan, appointments, between)
  }

  prove every to, routes in plan.routes {
    every slot, route in routes { not next.date < route.end < date }
  } by {
    prove if route.end.is_finite() { has_opening(appointments, to, slot) }
  }

  migration_is_exact(plan, among, now, next, date, before, after)
}

proof fn migration_is_exact(
  plan: Plan,
  among: Among,
  now: Instant,
  next: Instant,
  date: F64,
  before: [Bool],
  after: [Bool],
) {
  require plan.is_valid(), now.date == date, now.step is not :migration, next.date < date
  require next.step is not :migration or next.date == -F64.infinity()
  require every between: Instant {
    if next.is_no_later_than(between) and between.is_before(now) { not is_eventful(plan, between) }
  }

  require every routes in plan.routes {
    every route in routes { not next.date < route.end < date }
  }

  require is_exact(before, plan, among, now),
    is_spread(before, after, plan, date),
    is_closed(after, plan, date)

  claim is_exact(after, plan, among, next)

  // Lineages can get to all of `after` just before the date, and then stay.
  just_before = Instant { date, step: :migration }
  group = range_list(0, before.size).map(p => plan.reaches(among, p, just_before))

  prove is_within(before, group) by { plans.hop_is_reached(plan, among, now, just_before) }

  prove is_closed(group, plan, date) by {
    plans.hop_is_reached(plan, among, just_before, just_before)
  }

  prove every p in 0..before.size {
    if after[p] { plan.reaches(among, p, next) }
  } by {
    plans.hop_is_reached(plan, among, just_before, next)
  }

  // They can get no further, since no other route opens on the way.
  prove every at: Instant {
    every to in 0..before.size {
      every from in 0..before.size {
        if next.is_no_later_than(at) and at.is_before(now) and plan.can_move(from, to, at) {
          plan.has_route(from, to, date)
        }
      }
    }
  }

  plans.sealed_group_holds_all(plan, among, after, now, next)
}
