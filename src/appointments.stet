// The things that happen on dates that are known beforehand.

import ./sizes { Period }
import ./world { Plan }

pub data Appointment { date: F64, event: Event }

pub type Event =
  | sample(Size)
  | period(Size, Period)  // Going back, a population enters this period.

// Returns the appointments, latest first.
pub fn schedule(plan: Plan) -> List<Appointment> {
  proved require plan.has_valid_dates()

  claim every i in 1..result.size { result[i].date <= result[i - 1].date }
  claim every appointment in result { appointment.is_from(plan) }

  var appointments = List<Appointment>()
  for sample, tip in plan.tips {
    appointments.push(Appointment { date: tip.date, event: :sample(sample) })
  }

  // Each population starts out in its last period.
  for population, periods in plan.periods {
    for period in periods[..periods.size - 1] {
      appointments.push(Appointment { date: period.end, event: :period(population, period) })
    }
  }

  appointments.sort_by(appointment => -appointment.date)
  appointments
}

pub spec fn Appointment.is_from(self, plan: Plan) -> Bool {
  not @date.is_nan()
    and if @event is :sample(sample) { sample < plan.tips.size and @date == plan.tips[sample].date }
}
