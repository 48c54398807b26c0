// The things that happen on dates that are known beforehand.

import ./sizes { Period }
import ./world { Plan, RouteId }

pub data Appointment { date: F64, event: Event }

pub type Event =
  | sample(Size)
  | pulse(Size)
  | founding(Size)        // The population that's founded.
  | period(Size, Period)  // Going back, a population enters this period.
  | route_opens(RouteId)  // Going back, a route opens at its end and closes at its start.
  | route_closes(RouteId)

// Returns the appointments, latest first. That goes for those on one date too, whose order here is
// kept by the sort.
pub fn schedule(plan: Plan) -> List<Appointment> {
  proved require plan.has_valid_dates()

  claim every i in 1..result.size { result[i].date <= result[i - 1].date }
  claim every appointment in result { appointment.is_from(plan) }

  var appointments = List<Appointment>()
  for sample, tip in plan.tips {
    appointments.push(Appointment { date: tip.date, event: :sample(sample) })
  }

  // A pulse that moves nobody is left out, since even an idle appointment uses up a random number.
  for index, pulse in reverse plan.pulses {
    if pulse.share > 0.0 and pulse.from != pulse.to {
      appointments.push(Appointment { date: pulse.date, event: :pulse(index) })
    }
  }

  for population, planned in plan.foundings {
    if planned is some(founding) {
      appointments.push(Appointment { date: founding.date, event: :founding(population) })
    }
  }

  // Each population starts out in its last period.
  for population, periods in plan.periods {
    for period in periods[..periods.size - 1] {
      appointments.push(Appointment { date: period.end, event: :period(population, period) })
    }
  }

  for to, routes in plan.routes {
    for slot, route in routes {
      id = RouteId { to, slot }
      if route.end.is_finite() {
        appointments.push(Appointment { date: route.end, event: :route_opens(id) })
      }

      if route.start.is_finite() {
        appointments.push(Appointment { date: route.start, event: :route_closes(id) })
      }
    }
  }

  appointments.sort_by(appointment => -appointment.date)
  appointments
}

pub spec fn Appointment.is_from(self, plan: Plan) -> Bool {
  not @date.is_nan()
    and if @event is :sample(sample) { sample < plan.tips.size and @date == plan.tips[sample].date }
}
