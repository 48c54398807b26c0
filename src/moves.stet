// Where and when the caller's world lets a lineage be, and move. Only claims use this.

part of world

// Whether a move follows a migration, a founding or a pulse, on a date when that applies.
pub spec fn World.allows(self, move: Move) -> Bool {
  @exists_on(move.from, move.date) and @exists_on(move.to, move.date) and match move.cause {
    :migration => any migration in @migrations {
      @ever_runs(migration, move.from, move.to)
        and (migration.start else move.date) <= move.date <= (migration.end else move.date)
    }
    :founding => @has_source(move.from, move.to, move.date)
    :pulse => any pulse in @pulses { @is_pulse(pulse, move.from, move.to, move.date) }
  }
}

pub spec fn World.exists_on(self, population: Int, date: F64) -> Bool {
  @populations.get(population) is some(given)
    and if given.founding is some(founding) { founding.date <= date }
}

pub spec fn World.exists_before(self, population: Int, date: F64) -> Bool {
  @populations.get(population) is some(given)
    and if given.founding is some(founding) { founding.date < date }
}

// Whether migrants go from one population to the other just before this date.
pub spec fn World.has_migration(self, from: Int, to: Int, date: F64) -> Bool {
  any migration in @migrations { @runs_just_before(migration, from, to, date) }
}

pub spec fn World.runs_just_before(
  self,
  migration: Migration,
  from: Int,
  to: Int,
  date: F64,
) -> Bool {
  @joins(migration, from, to)
    and @exists_before(from, date)
    and @exists_before(to, date)
    and (if migration.start is some(start) { start < date })
    and date <= (migration.end else F64.infinity())
}

pub spec fn World.ever_runs(self, migration: Migration, from: Int, to: Int) -> Bool {
  @runs_just_before(migration, from, to, migration.end else F64.infinity())
}

pub spec fn World.joins(self, migration: Migration, from: Int, to: Int) -> Bool {
  migration.rate > 0.0
    and from != to
    and @is_named(from, migration.from)
    and @is_named(to, migration.to)
}

// Whether `to` is founded on this date, at least partly from `from`.
pub spec fn World.has_source(self, from: Int, to: Int, date: F64) -> Bool {
  @populations.get(to) is some(given)
    and given.founding is some(founding)
    and founding.date == date
    and @draws_on(founding, from)
}

pub spec fn World.draws_on(self, founding: Founding, from: Int) -> Bool {
  any source in founding.sources { source.share > 0.0 and @is_named(from, source.population) }
}

// Whether the pulse moves anybody between these populations, on this date.
pub spec fn World.is_pulse(self, pulse: Pulse, from: Int, to: Int, date: F64) -> Bool {
  pulse.date == date
    and pulse.share > 0.0
    and from != to
    and @is_named(from, pulse.from)
    and @is_named(to, pulse.to)
}
