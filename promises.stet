// What the claims of `Monitor.new` and `Monitor.check` say, in full. None of this is compiled.
part of parity

// One call of `check`. Its promises also take the monitor as it is afterward.
spec data Check { before: Monitor, batch: Batch, missing: SensorSet, report: Report }

// The batch is judged as if the missing sensors were excluded.
spec fn Check.judged(self) -> Monitor { @before.without(@missing) }

// A glitch that's ridden out is reported as if there were no earlier evidence.
spec fn Check.reported(self) -> Monitor {
  if @report.rode_out { @judged().without_evidence() } else { @judged() }
}

// Whether an equation among the sensors that were read is broken, however old the evidence is.
spec fn Check.sees_fault(self) -> Bool { @judged().ledger(:whole).sees_fault(@batch) }

// Whether a gap leaves a sensor under suspicion that the others can't check.
spec fn Check.has_unverified(self) -> Bool {
  not @report.rode_out and @before.has_unverified(@missing)
}

spec fn Check.gives_each_sensor_one_status(self, after: Monitor) -> Bool {
  Check { before, missing, report, .. } = self
  report.healthy.union(report.suspects) == after.present(missing)
    and report.healthy == after.present(missing).difference(report.suspects)
    and report.missing == before.in_use.intersection(missing)
    and report.removed == after.removed
    and report.excluded
      == SensorSet.first(after.sensors.size).difference(after.in_use).difference(after.removed)
}

spec fn Check.reports_just_the_faults(self, after: Monitor) -> Bool {
  Check { before, report, .. } = self
  if @sees_fault() {
    return not report.suspects.is_empty() or after.removed != before.removed
  }

  if @has_unverified() { return not report.suspects.is_empty() }
  report.suspects.is_empty() and after.in_use == before.in_use
}

spec fn Check.suspects_by_the_rules(self, after: Monitor) -> Bool {
  Check { before, batch, missing, report } = self
  reported = @reported()
  every id: SensorId {
    report.suspects.has(id)
      == (after.in_use.has(id)
        and (is_named(reported.ledger(:whole), reported.ledger(:since_unexplained), id, batch)
          or (not report.rode_out
            and (@judged().lasting_suspects(batch).has(id) or before.is_unverified(id, missing)))))
  }
}

spec fn Check.leaves_ties_unsettled(self, after: Monitor) -> Bool {
  whole = @judged().ledger(:whole)
  every a: SensorId {
    every b: SensorId {
      if @sees_fault() and a != b and whole.explains(a, @batch) and whole.explains(b, @batch) {
        @report.suspects.has(a) and @report.suspects.has(b) and after.in_use == @before.in_use
      }
    }
  }
}

// A batch with a gap removes nobody, and nor does a glitch that's ridden out, or a fault that no
// one sensor explains. Otherwise a sensor is removed unless some kind of evidence clears it.
spec fn Check.removes_by_the_rules(self, after: Monitor) -> Bool {
  Check { before, batch, missing, report } = self
  judged = @judged()
  is_held_back =
    before.has_gap(missing) or report.rode_out or judged.ledger(:whole).is_unexplained(batch)
  (not is_held_back or after.in_use == before.in_use)
    and (every id: SensorId {
      if judged.ledger(:whole).clears(id, batch)
          or judged.ledger(:since_unexplained).clears(id, batch)
          or judged.ledger(:firm).clears(id, batch) {
        after.in_use.has(id) == before.in_use.has(id)
      }
    })
    and every id: SensorId {
      is_held_back
        or judged.ledger(:since_unexplained).clears(id, batch)
        or judged.ledger(:firm).clears(id, batch)
        or not after.in_use.has(id)
    }
}

// A sensor is under suspicion from a report that suspects it until one that calls it healthy. A
// glitch that's ridden out changes none of that, and a removal ends it for all.
spec fn Check.remembers_suspects(self, after: Monitor) -> Bool {
  Check { before, report, .. } = self
  if report.rode_out {
    after.under_suspicion == before.under_suspicion
  } else if after.in_use == before.in_use {
    after.under_suspicion
      == before.under_suspicion.difference(report.healthy).union(report.suspects)
  } else {
    after.under_suspicion.is_empty()
  }
}

spec fn Check.starts_no_groundless_suspicion(self, after: Monitor) -> Bool {
  Check { before, report, .. } = self
  if @sees_fault() or not before.under_suspicion.is_empty() { return true }
  after.under_suspicion.is_empty()
    and report.suspects.is_empty()
    and report.healthy == @judged().in_use
    and after.removed == before.removed
}

spec fn Check.rides_out_by_the_rules(self, after: Monitor) -> Bool {
  Check { before, batch, missing, report } = self
  report.rode_out == before.rides_out(batch, missing)
    and after.tally.follows(before.tally, report.healthy, report.suspects, report.rode_out)
    and (not report.rode_out
      or (not report.suspects.is_empty() and after.tally.tolerance.strikes > 0))
}

// There's no motion unless the sensors that were read and remain in use span all three axes. If
// they do, only suspects can withhold it, and one that a gap leaves unchecked always does.
spec fn Check.withholds_motion_rightly(self, after: Monitor) -> Bool {
  Check { missing, report, .. } = self
  if @has_unverified()
      or not has_solid_triple(after.sensors, after.present(missing), after.min_volume) {
    report.motion == :unavailable
  } else {
    report.motion != :unavailable or not report.suspects.is_empty()
  }
}

spec fn Check.fits_motion_rightly(self, after: Monitor) -> Bool {
  may_be_large = @has_unverified() or @reported().may_be_large(@batch)
  after.without(@missing).is_right_motion(@report.motion, @report.suspects, may_be_large, @batch)
}

// The motion comes from the healthy sensors if they span all three axes, and otherwise from all
// those that were read.
spec fn Check.fits_sensors_that_agree(self, after: Monitor) -> Bool {
  Check { batch, missing, report, .. } = self
  (@has_unverified() or nearly_agree(after.equations, report.healthy, batch))
    and (report.motion == :unavailable
      or has_solid_triple(after.sensors, report.healthy, after.min_volume)
      or nearly_agree(after.equations, after.present(missing), batch))
}

spec fn Check.says_what_is_identifiable(self, after: Monitor) -> Bool {
  Check { before, missing, report, .. } = self
  every id: SensorId {
    report.identifiable.has(id)
      == (report.suspects.is_empty()
        and not before.has_gap(missing)
        and not after.could_relapse()
        and after.in_use.has(id)
        and is_identifiable(after.equations, after.in_use, id))
  }
}

// The rest is bookkeeping, which gives the laws in proved.stet their start and carries them from
// one batch to the next.

spec fn Monitor.is_new(self, min_volume: MinVolume, tolerance: Tolerance) -> Bool {
  @min_volume == min_volume
    and @tally == Tally.new(tolerance)
    and @in_use == SensorSet.first(@sensors.size)
    and @removed.is_empty()
    and @under_suspicion.is_empty()
    and @dossier.apart() == (false, false, false)
    and @ledger(:whole).is_blank()
    and not @has_new_limits
}

// Every batch adds to the whole evidence, or sets back what it lacks a reading for. A glitch that's
// ridden out counts as a batch whose readings were all lost. Any other report with suspects starts
// `since_suspects` again.
spec fn Check.keeps_the_evidence(self, after: Monitor) -> Bool {
  Check { before, batch, missing, report } = self
  lost = before.lost(batch, missing)
  before.passes_evidence_to(after, batch, lost)
    and before.finds_unexplained(batch, missing)
      == before.without(lost).ledger(:whole).is_unexplained(batch)
    and if report.suspects.is_empty() or report.rode_out {
      before.ledger(:since_suspects).becomes(batch, lost, after.dossier.of(:since_suspects))
        and (before.dossier.since_suspects.is_apart or not after.dossier.since_suspects.is_apart)
    } else {
      after.ledger(:since_suspects).is_blank()
    }
}

spec fn Check.changes_nothing_else(self, after: Monitor) -> Bool {
  before = @before
  before.in_use.has_all(after.in_use)
    and (after.in_use == before.in_use) == (after.removed == before.removed)
    and after.removed == before.removed.union(before.in_use.difference(after.in_use))
    and identical(after, Monitor {
      ..before,
      dossier: after.dossier,
      in_use: after.in_use,
      removed: after.removed,
      tally: after.tally,
      under_suspicion: after.under_suspicion,
      has_new_limits: false,
    })
}
