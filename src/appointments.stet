// The things that happen on dates that are known beforehand.

import ./instants { Instant, Step }
import ./plan { Plan, RouteId }
import ./sizes { Period }

pub data Appointment { date: F64, event: Event }

pub type Event =
  | sample(Size)
  | pulse(Size)
  | founding(Size)        // The population that's founded.
  | period(Size, Period)  // Going back, a population enters this period.
  | route_opens(RouteId)  // Going back, a route opens at its end and closes at its start.
  | route_closes(RouteId)

// Returns the appointments, latest first. That goes for those on one date too, since the sort is
// stable.
pub fn schedule(plan: Plan) -> List<Appointment> {
  proved require plan.is_valid()

  claim is_schedule(result, plan)

  var appointments = list_all(plan)
  appointments.sort_by(appointment => -appointment.date)
  prove every appointment in appointments { appointment.is_from(plan) }

  prove is_latest_first(appointments)
  appointments
}

// Lists the appointments in the order that they'd have if they shared a date.
fn list_all(plan: Plan) -> List<Appointment> {
  proved require plan.is_valid()

  claim every j in 0..result.size {
    every i in 0..j { result[j].event.can_follow(result[i].event) }
  }

  claim every appointment in result { appointment.is_from(plan) }
  claim has_all(result, plan)

  var appointments = List<Appointment>()
  for sample, tip in plan.tips {
    appointments.push(Appointment { date: tip.date, event: :sample(sample) })
  }

  // A pulse that moves nobody is left out, since even an idle appointment uses up a random number.
  for index, pulse in reverse plan.pulses {
    if pulse.share > 0.0 and pulse.from != pulse.to {
      appointments.push(Appointment { date: pulse.date, event: :pulse(index) })
    }
  }

  for population, planned in plan.foundings {
    if planned is some(founding) {
      appointments.push(Appointment { date: founding.date, event: :founding(population) })
    }
  }

  // Each population starts out in its last period.
  for population, periods in plan.periods {
    for period in periods[..periods.size - 1] {
      appointments.push(Appointment { date: period.end, event: :period(population, period) })
    }
  }

  for to, routes in plan.routes {
    for slot, route in routes {
      id = RouteId { to, slot }
      if route.end.is_finite() {
        appointments.push(Appointment { date: route.end, event: :route_opens(id) })
      }

      if route.start.is_finite() {
        appointments.push(Appointment { date: route.start, event: :route_closes(id) })
      }
    }
  }

  appointments
}

pub spec fn is_schedule(appointments: [Appointment], plan: Plan) -> Bool {
  is_latest_first(appointments)
    and has_all(appointments, plan)
    and every appointment in appointments { appointment.is_from(plan) }
}

pub spec fn is_latest_first(appointments: [Appointment]) -> Bool {
  every j in 0..appointments.size {
    every i in 0..j {
      appointments[j].date < appointments[i].date
        or (appointments[j].date == appointments[i].date
          and appointments[j].event.can_follow(appointments[i].event))
    }
  }
}

// Whether this can be traced after the other, on one date.
pub spec fn Event.can_follow(self, other: Event) -> Bool {
  @step() is :migration or @step().is_before(other.step())
}

pub spec fn Event.step(self) -> Step {
  match self {
    :sample(sample) => :sample(sample)
    :pulse(index) => :pulse(index)
    :founding(population) => :founding(population)
    :period(_, _) | :route_opens(_) | :route_closes(_) => :migration
  }
}

pub spec fn Appointment.instant(self) -> Instant { Instant { date: @date, step: @event.step() } }

pub spec fn Appointment.is_from(self, plan: Plan) -> Bool {
  @date > -F64.infinity() and match @event {
    :sample(sample) => plan.tips.get(sample) is some(tip) and @date == tip.date
    :pulse(index) =>
      plan.pulses.get(index) is some(pulse) and pulse.moves(pulse.from, pulse.to, @date)
    :founding(population) => @date == plan.first_date(population)
    :route_opens(id) => plan.has_id(id) and @date == plan.routes[id.to][id.slot].end
    :period(_, _) | :route_closes(_) => true
  }
}

// Whether nothing is missing that could take a lineage somewhere.
pub spec fn has_all(appointments: [Appointment], plan: Plan) -> Bool {
  (every sample in 0..plan.tips.size { has_step(appointments, :sample(sample)) })
    and (every index, pulse in plan.pulses {
      if pulse.share > 0.0 and pulse.from != pulse.to { has_step(appointments, :pulse(index)) }
    })
    and (every population, founding in plan.foundings {
      if founding is not none { has_step(appointments, :founding(population)) }
    })
    and every to, routes in plan.routes {
      every slot, route in routes {
        if route.end.is_finite() { has_opening(appointments, to, slot) }
      }
    }
}

pub spec fn has_step(appointments: [Appointment], step: Step) -> Bool {
  any appointment in appointments { appointment.event.step() == step }
}

pub spec fn has_opening(appointments: [Appointment], to: Int, slot: Int) -> Bool {
  any appointment in appointments {
    appointment.event is :route_opens(id) and id.to == to and id.slot == slot
  }
}
