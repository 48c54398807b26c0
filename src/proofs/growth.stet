// Why no lineage stays in a population past its founding.

part of growth

// Whether every lineage is in a population that exists as far back as this date.
spec fn can_stay_until(date: F64, forest: Forest, plan: Plan) -> Bool {
  every population: Size {
    if forest.occupies(population) { plan.exists_on(population, date) }
  }
}

// Whether no lineage is in a population whose founding is among these appointments.
spec fn has_left_founded(forest: Forest, kept: [Appointment]) -> Bool {
  every appointment in kept {
    if appointment.event is :founding(population) { not forest.occupies(population) }
  }
}

// Whether an appointment put lineages only where they can be, and emptied any population it founds.
spec fn respects_foundings(
  appointment: Appointment,
  before: Forest,
  after: Forest,
  plan: Plan,
) -> Bool {
  (if appointment.event is :founding(founded) {
    after.is_complete() or not after.occupies(founded)
  })
    and every p: Size {
      if after.occupies(p) and not before.occupies(p) {
        plan.first_date(p) < appointment.date
          or (plan.first_date(p) == appointment.date
            and appointment.event is :sample(_) | :pulse(_))
      }
    }
}

proof fn founded_stay_empty(after: Forest, plan: Plan, appointments: [Appointment], at: Int) {
  require is_schedule(appointments, plan), 0 <= at < appointments.size

  claim if at > 0
      and appointments[at].date != appointments[at - 1].date
      and can_stay_until(appointments[at].date, after, plan) {
    has_left_founded(after, appointments[..at])
  }
}

proof fn appointment_leaves_founded(
  before: Forest,
  after: Forest,
  plan: Plan,
  appointments: [Appointment],
  at: Int,
) {
  require is_schedule(appointments, plan), 0 <= at < appointments.size
  require respects_foundings(appointments[at], before, after, plan)

  claim if has_left_founded(before, appointments[..at]) {
    after.is_complete() or has_left_founded(after, appointments[..at + 1])
  }
}

// No founding comes before the next appointment, so the lineages can be traced back that far.
proof fn lineages_can_go_on(
  forest: Forest,
  plan: Plan,
  appointments: [Appointment],
  at: Int,
  date: F64,
) {
  require plan.is_valid(), is_schedule(appointments, plan), 0 <= at <= appointments.size
  require forest.lineages.size == plan.routes.size
  require date == if at < appointments.size { appointments[at].date } else { -F64.infinity() }

  claim if has_left_founded(forest, appointments[..at]) { can_stay_until(date, forest, plan) }
}
