// The steps of the proof that `check` keeps its promises, given what each of its helpers does.
part of parity

// Whether the next monitor has the statuses, strikes and suspicions that the diagnosis leaves.
spec fn Monitor.acts_on(
  self,
  diagnosis: Diagnosis,
  next: Monitor,
  missing: SensorSet,
  rode_out: Bool,
) -> Bool {
  Diagnosis { culprit, suspects, .. } = diagnosis
  healthy = next.present(missing).difference(suspects)
  earlier = if culprit.is_empty() { @under_suspicion } else { SensorSet {} }
  next.in_use == @in_use.difference(culprit)
    and next.removed == @removed.union(culprit)
    and next.tally.follows(@tally, healthy, suspects, rode_out)
    and next.under_suspicion
      == if rode_out { earlier } else { earlier.difference(healthy).union(suspects) }
}

spec fn Monitor.is_report(
  self,
  report: Report,
  diagnosis: Diagnosis,
  batch: Batch,
  missing: SensorSet,
) -> Bool {
  Diagnosis { suspects, may_be_large, .. } = diagnosis
  is_settled = suspects.is_empty() and not @has_gap(missing) and not @could_relapse()
  report.suspects == suspects
    and report.healthy == @present(missing).difference(suspects)
    and report.missing == @in_use.intersection(missing)
    and report.removed == @removed
    and report.excluded == SensorSet.first(@sensors.size).difference(@in_use).difference(@removed)
    and @without(missing).is_right_motion(report.motion, suspects, may_be_large, batch)
    and every id: SensorId {
      report.identifiable.has(id)
        == (is_settled and @in_use.has(id) and is_identifiable(@equations, @in_use, id))
    }
}

// Whether the call diagnosed its batch by the rules, acted on that and reported it.
spec fn Check.went_by(self, diagnosis: Diagnosis, after: Monitor) -> Bool {
  Check { before, batch, missing, report } = self
  report.rode_out == before.rides_out(batch, missing)
    and (if report.rode_out {
      before.is_glitch_diagnosis(diagnosis, batch, missing)
        and before.tally.has_room_for(diagnosis.suspects)
    } else {
      before.is_diagnosis(diagnosis, batch, missing)
    })
    and before.is_sound(diagnosis, @has_unverified(), batch, missing)
    and before.acts_on(diagnosis, after, missing, report.rode_out)
    and after.is_report(report, diagnosis, batch, missing)
    and after.sensors == before.sensors
    and after.min_volume == before.min_volume
    and after.equations == before.equations
}

proof fn promises_are_kept(call: Check, after: Monitor, diagnosis: Diagnosis) {
  require call.went_by(diagnosis, after)

  claim call.gives_each_sensor_one_status(after) and call.reports_just_the_faults(after)
  claim call.suspects_by_the_rules(after) and call.removes_by_the_rules(after)
  claim call.remembers_suspects(after) and call.starts_no_groundless_suspicion(after)
  claim call.leaves_ties_unsettled(after) and call.rides_out_by_the_rules(after)
  claim call.withholds_motion_rightly(after) and call.fits_motion_rightly(after)
  claim call.fits_sensors_that_agree(after) and call.says_what_is_identifiable(after)
  claim after.removed == call.before.removed.union(call.before.in_use.difference(after.in_use))
  claim (after.in_use == call.before.in_use) == (after.removed == call.before.removed)

  statuses_add_up(call.before, after, diagnosis, call.missing)
  motion_is_withheld_rightly(after.without(call.missing), call.report.motion, diagnosis, call.batch)
}

proof fn statuses_add_up(
  before: Monitor,
  after: Monitor,
  diagnosis: Diagnosis,
  missing: SensorSet,
) {
  spec (culprit, suspects) = (diagnosis.culprit, diagnosis.suspects)

  require before.present(missing).has_all(suspects.union(culprit)),
    culprit.is_empty() or suspects.is_empty()
  require after.in_use == before.in_use.difference(culprit),
    after.removed == before.removed.union(culprit)

  spec healthy = after.present(missing).difference(suspects)
  claim healthy.union(suspects) == after.present(missing)
  claim healthy == before.present(missing).difference(suspects.union(culprit))
  claim after.removed == before.removed.union(before.in_use.difference(after.in_use))
  claim after.in_use.intersection(missing) == before.in_use.intersection(missing)
  claim after.has_gap(missing) == before.has_gap(missing)
  claim (after.in_use == before.in_use) == culprit.is_empty()
  claim (after.removed == before.removed) == culprit.is_empty()
  claim every id: SensorId { not after.in_use.has(id) or id < after.sensors.size }
}

proof fn motion_is_withheld_rightly(
  monitor: Monitor,
  motion: Motion,
  diagnosis: Diagnosis,
  batch: Batch,
) {
  spec (sensors, min_volume, suspects) = (monitor.sensors, monitor.min_volume, diagnosis.suspects)

  require monitor.is_right_motion(motion, suspects, diagnosis.may_be_large, batch)

  spec healthy = monitor.in_use.difference(suspects)
  spec do_all_span = has_solid_triple(sensors, monitor.in_use, min_volume)
  claim motion == :unavailable or do_all_span
  claim if suspects.is_empty() and do_all_span { motion != :unavailable }

  // A suspect only has a part in the motion if its fault must be small.
  claim if motion != :unavailable and not has_solid_triple(sensors, healthy, min_volume) {
    not suspects.is_empty() and not diagnosis.may_be_large and monitor.are_identifiable(suspects)
  }

  more_sensors_still_span(sensors, healthy, monitor.in_use, min_volume)
}

proof fn plan_has_outlooks(monitor: Monitor) {
  spec plan = monitor.plans[monitor.in_use.bits]
  claim plan.unchecked.is_empty() == monitor.are_all_checked()
  claim every id: SensorId {
    plan.identifiable.has(id)
      == (monitor.in_use.has(id) and is_identifiable(monitor.equations, monitor.in_use, id))
  }

  prove every id: SensorId { not monitor.in_use.has(id) or id < monitor.sensors.size }
}
