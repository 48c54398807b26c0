// Decides, before anything is simulated, whether a plan's lineages could be left apart for good.
// reach.stet follows them back past every date, and meeting.stet takes over in the distant past.

part proofs/separation

import ./appointments { schedule }
import ./instants { Instant, distant_past }
import ./meeting
import ./plan as plans { Among, Plan, first_sample }
import ./reach

// Returns two populations in which two lineages could be left apart for good, if there are any.
pub fn find_separated(plan: Plan) -> (Size, Size)? {
  proved require plan.is_valid()

  claim if result is none { not can_strand(plan) }
  claim if result is some((a, b)) {
    a < plan.routes.size
      and b < plan.routes.size
      and (can_strand_in(plan, a, b) or can_strand_in(plan, b, a))
  }

  claim if result is some((a, b)) {
    meeting.is_dead_end(distant_links(plan), a) and meeting.is_dead_end(distant_links(plan), b)
  }

  // A lone sample has nobody to meet.
  if plan.tips.size < 2 { return none }
  (first, others) = distant_starts(plan)
  meeting.find_separated(distant_links(plan), first, others)
}

// Where the first sample's lineage can be once only the links are left, and where the others' can.
fn distant_starts(plan: Plan) -> (List<Size>, List<Size>) {
  proved require plan.is_valid()

  claim has_starts(plan, first_sample, result.0)
  claim has_starts(plan, plan.other_samples(), result.1)

  others = plan.other_samples()

  // Without dates, lineages only ever follow the links, so they can start where they were sampled
  // and skip the search. Searching would refuse the same worlds, but could name another pair. That
  // depends on the order of the starts, which is the samples' here and the world's below.
  if not is_dated(plan) {
    return (sampled_populations(plan, first_sample), sampled_populations(plan, others))
  }

  proof links_lead_on(plan, first_sample)
  proof links_lead_on(plan, others)
  appointments = schedule(plan)
  (
    reach.distant_places(plan, appointments, first_sample),
    reach.distant_places(plan, appointments, others),
  )
}

fn sampled_populations(plan: Plan, among: Among) -> List<Size> {
  proved require plan.is_valid() and not is_dated(plan)

  claim has_starts(plan, among, result)

  populations = plan.tips[among.first..among.end].map(tip => tip.population)
  proof undated_lineages_start_at_samples(plan, among, populations)
  populations
}

// Whether the ways between populations may change over time.
fn is_dated(plan: Plan) -> Bool {
  not plan.pulses.is_empty()
    or plan.foundings.any(founding => founding is not none)
    or plan.routes.any(
      routes => routes.any(route => route.start.is_finite() or route.end.is_finite())
    )
}

// The sources of the routes that run in the distant past, before every date.
pub fn distant_links(plan: Plan) -> List<List<Size>> {
  claim result.size == plan.routes.size
  claim every to, sources in result {
    every from: Size {
      sources.has(from) == plan.has_route(from, to, -F64.infinity())
    }
  }

  claim if plan.is_valid() { meeting.is_graph(result) }
  claim never panics

  plan.routes.map(routes => routes.filter_map(route => {
    if route.runs_just_before(-F64.infinity()) { route.from } else { none }
  }))
}

// Whether the first sample's lineage can be left in `a`, and another's apart from it in `b`.
pub spec fn can_strand_in(plan: Plan, a: Int, b: Int) -> Bool {
  plan.reaches(first_sample, a, distant_past())
    and plan.reaches(plan.other_samples(), b, distant_past())
    and not meeting.can_meet(distant_links(plan), a, b)
}

pub spec fn can_strand(plan: Plan) -> Bool {
  plan.tips.size >= 2 and any a in 0..plan.routes.size {
    any b in 0..plan.routes.size {
      is_reached_by_any(plan, a)
        and is_reached_by_any(plan, b)
        and not meeting.can_meet(distant_links(plan), a, b)
    }
  }
}

pub spec fn is_reached_by_any(plan: Plan, population: Int) -> Bool {
  plan.reaches(first_sample, population, distant_past())
    or plan.reaches(plan.other_samples(), population, distant_past())
}
