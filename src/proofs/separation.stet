// Why the links lead from the starts to just where lineages can be in the distant past.

part of separation

// Whether the links lead from these starts to just where the lineages can be in the distant past.
spec fn has_starts(plan: Plan, among: Among, starts: [Size]) -> Bool {
  every p in 0..plan.routes.size {
    meeting.is_reached(distant_links(plan), starts, p) == plan.reaches(among, p, distant_past())
  }
}

// Lineages in the distant past can still follow the links.
proof fn links_lead_on(plan: Plan, among: Among) {
  require plan.is_valid()

  claim every a in 0..plan.routes.size {
    every b in 0..plan.routes.size {
      if plan.reaches(among, a, distant_past()) and meeting.has_path(distant_links(plan), a, b) {
        plan.reaches(among, b, distant_past())
      }
    }
  }

  group = range_list(0, plan.routes.size).map(p => plan.reaches(among, p, distant_past()))
  plans.hop_is_reached(plan, among, distant_past(), distant_past())
  prove every to, sources in distant_links(plan) {
    every from in sources { plan.can_hop(to, distant_past(), from, distant_past()) }
  }

  prove meeting.is_closed(distant_links(plan), group)
}

proof fn undated_lineages_start_at_samples(plan: Plan, among: Among, starts: [Size]) {
  require plan.is_valid(), not is_dated(plan), among.first <= among.end <= plan.tips.size
  require every p in 0..plan.routes.size {
    starts.has(p) == any i in among.first..among.end { plan.tips[i].population == p }
  }

  claim has_starts(plan, among, starts)

  prove every i in among.first..among.end {
    plan.reaches(among, plan.tips[i].population, distant_past())
  } by {
    taken = Instant { date: plan.tips[i].date, step: :sample(i) }
    plans.sample_is_reached(plan, among, plan.tips[i].population, taken)
    plans.hop_is_reached(plan, among, taken, distant_past())
  }

  links_lead_on(plan, among)
  group =
    range_list(0, plan.routes.size).map(p => meeting.is_reached(distant_links(plan), starts, p))
  future = Instant { date: F64.infinity(), step: :migration }
  prove every from in 0..group.size {
    every to in 0..group.size {
      every at: Instant {
        if plan.can_move(from, to, at) { distant_links(plan)[to].has(from) }
      }
    }
  }

  prove meeting.is_closed(distant_links(plan), group)
  prove every p in 0..group.size {
    if starts.has(p) { group[p] }
  }

  plans.nothing_is_reached_yet(plan, among, future)
  plans.sealed_group_holds_all(plan, among, group, future, distant_past())

  prove every start in starts {
    if start < group.size { plan.reaches(among, start, distant_past()) }
  } by {
    prove starts.has(start)
  }
}
