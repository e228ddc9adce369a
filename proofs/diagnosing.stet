// The steps of the proofs that a diagnosis follows the rules, and of what follows from that.
part of parity

// The questions that are asked of findings have the answers that their ledger gives.
proof fn findings_are_true(ledger: Ledger, batch: Batch, findings: Findings) {
  require ledger.finds(batch, findings)

  claim findings.sees_fault() == ledger.sees_fault(batch)
  claim findings.is_unexplained() == ledger.is_unexplained(batch)
  claim findings.implicated.difference(findings.vouched_for)
    == ledger.lone_sensors(batch, max_sensors)
  claim if not ledger.is_unexplained(batch) {
    every id: SensorId {
      ledger.clears(id, batch) != (findings.singles_out() and findings.explaining.has(id))
    }
  }

  sets_are_equal(
    findings.implicated.difference(findings.vouched_for),
    ledger.lone_sensors(batch, max_sensors),
  )
}

proof fn named_are_found(
  monitor: Monitor,
  whole: Findings,
  since_unexplained: Findings,
  batch: Batch,
) {
  spec (all, later) = (monitor.ledger(:whole), monitor.ledger(:since_unexplained))

  require all.finds(batch, whole),
    all.is_unexplained(batch) or later.finds(batch, since_unexplained)

  spec named = find_named(monitor.equations, monitor.in_use, whole, since_unexplained, batch)
  claim every id: SensorId { named.has(id) == is_named(all, later, id, batch) }

  findings_are_true(all, batch, whole)
}

// The monitor `now` has had the batch added to its evidence, and the judged one hasn't.
proof fn lasting_are_found(
  judged: Monitor,
  now: Monitor,
  named: SensorSet,
  batch: Batch,
  breaks: Breaks,
) {
  spec whole = judged.ledger(:whole)
  spec rest = judged.in_use.difference(named)

  require now.sensors == judged.sensors, now.min_volume == judged.min_volume
  require now.equations == judged.equations, now.under_suspicion == judged.under_suspicion
  require rest.bits < now.plans.size, whole.is_unexplained(batch)
  require every id: SensorId { named.has(id) == is_named(whole, whole, id, batch) }
  require every at in 0..judged.equations.size { breaks[at] == whole.breaks(at, batch) }

  claim now.find_lasting(rest, breaks) == judged.lasting_suspects(batch)

  sets_are_equal(named, whole.named_sensors(batch, max_sensors))
  ledger = Ledger { ..whole, in_use: rest }
  findings = Findings.among(judged.equations, rest, breaks)
  prove every at, equation in judged.equations {
    ledger.breaks(at, batch) == (breaks[at] and rest.has_all(equation.involved))
  }

  prove ledger.sees_fault(batch) == findings.sees_fault()
  sets_are_equal(findings.explaining, ledger.explaining_sensors(batch, max_sensors))
}

// Each step of `diagnose` finds the sensors that its rule names.
proof fn testimony_is_true(
  before: Monitor,
  now: Monitor,
  testimony: Testimony,
  batch: Batch,
  missing: SensorSet,
) {
  require identical(now, Monitor { ..before, dossier: now.dossier, has_new_limits: false })
  require before.testifies(testimony, batch, missing)

  spec judged = before.without(missing)
  spec (whole, later) = (judged.ledger(:whole), judged.ledger(:since_unexplained))
  spec named =
    find_named(now.equations, judged.in_use, testimony.whole, testimony.since_unexplained, batch)
  claim testimony.whole.is_unexplained() == whole.is_unexplained(batch)
  claim before.has_gap(missing) == (judged.in_use != before.in_use)
  claim every id: SensorId { named.has(id) == is_named(whole, later, id, batch) }
  claim if not whole.is_unexplained(batch) {
    every id: SensorId {
      later.clears(id, batch) != (testimony.since_unexplained.singles_out() and named.has(id))
    }
  }

  claim if whole.is_unexplained(batch) {
    now.find_lasting(judged.in_use.difference(named), testimony.breaks)
      == judged.lasting_suspects(batch)
  }

  claim every id: SensorId {
    before.is_unverified(id, missing)
      == (before.has_gap(missing) and now.find_unverified(judged.in_use).has(id))
  }

  full_batch_excludes_nobody(before, missing)
  excerpt_shows_no_more(judged, batch)
  findings_are_true(whole, batch, testimony.whole)
  named_are_found(judged, testimony.whole, testimony.since_unexplained, batch)
  prove are_essential(
    now.plans[judged.in_use.bits].essential,
    now.sensors,
    judged.in_use,
    now.min_volume,
  )
  if whole.is_unexplained(batch) {
    lasting_are_found(judged, now, named, batch, testimony.breaks)
  } else {
    findings_are_true(later, batch, testimony.since_unexplained)
  }
}

// The same, for `diagnose_glitch`.
proof fn batch_alone_is_true(monitor: Monitor, batch: Batch, findings: Findings) {
  require are_findings_alone(monitor.equations, monitor.in_use, batch, findings)

  spec alone = monitor.without_evidence()
  spec ledger = alone.ledger(:whole)
  spec named = find_named(monitor.equations, monitor.in_use, findings, findings, batch)
  claim findings.sees_fault() == ledger.sees_fault(batch)
  claim every id: SensorId { named.has(id) == is_named(ledger, ledger, id, batch) }
  claim alone.may_be_large(batch) == (findings.is_unexplained() or findings.singles_out())

  only_contradictions_break(monitor, batch)
  findings_are_true(ledger, batch, findings)
  named_are_found(alone, findings, findings, batch)
}

proof fn glitch_has_a_name(monitor: Monitor, batch: Batch) {
  spec alone = monitor.without_evidence().ledger(:whole)
  claim alone.sees_fault(batch)
    == any equation in monitor.equations { contradicts(equation, monitor.in_use, batch) }
  claim if alone.sees_fault(batch) {
    any id in 0..max_sensors { is_named(alone, alone, id, batch) }
  }

  only_contradictions_break(monitor, batch)
}

proof fn diagnosis_is_sound(
  monitor: Monitor,
  diagnosis: Diagnosis,
  batch: Batch,
  missing: SensorSet,
) {
  spec rides_out = monitor.rides_out(batch, missing)

  require if rides_out {
    monitor.is_glitch_diagnosis(diagnosis, batch, missing)
  } else {
    monitor.is_diagnosis(diagnosis, batch, missing)
  }

  spec judged = monitor.without(missing)
  spec whole = judged.ledger(:whole)
  spec suspects = diagnosis.suspects
  spec blamed = suspects.union(diagnosis.culprit)
  spec has_unverified = not rides_out and monitor.has_unverified(missing)
  claim judged.in_use.has_all(blamed)
  claim blamed.is_empty() != (whole.sees_fault(batch) or has_unverified)
  claim if rides_out {
    whole.sees_fault(batch)
      and monitor.tally.has_room_for(suspects)
      and monitor.tally.tolerance.strikes > 0
  }

  claim every id: SensorId {
    if whole.sees_fault(batch) and whole.explains(id, batch) { blamed.has(id) }
  }

  claim every id: SensorId {
    if whole.clears(id, batch) { not diagnosis.culprit.has(id) }
  }

  claim if has_unverified {
    diagnosis.culprit.is_empty()
      and not has_solid_triple(
        monitor.sensors,
        judged.in_use.difference(suspects),
        monitor.min_volume,
      )
  } else {
    nearly_agree(monitor.equations, judged.in_use.difference(blamed), batch)
  }

  claim if not suspects.is_empty()
      and not diagnosis.may_be_large
      and judged.are_identifiable(suspects) {
    nearly_agree(monitor.equations, judged.in_use, batch)
  }

  excerpt_shows_no_more(judged, batch)
  reported = if rides_out { judged.without_evidence() } else { judged }
  if rides_out {
    batch_alone_shows_no_more(judged, batch)
    glitch_has_a_name(judged, batch)
  }

  if has_unverified {
    rest_do_not_span(monitor, missing, suspects)
  } else if rides_out or judged.lasting_suspects(batch).is_empty() {
    unnamed_nearly_agree(reported, batch, blamed)
  } else {
    lasting_suspects_leave_no_fault(judged, batch, blamed)
  }

  if not suspects.is_empty() and not diagnosis.may_be_large and judged.are_identifiable(suspects) {
    unresolved_fault_is_small(reported, batch, suspects)
  }
}

proof fn statuses_add_up(
  before: Monitor,
  after: Monitor,
  diagnosis: Diagnosis,
  missing: SensorSet,
) {
  spec (culprit, suspects) = (diagnosis.culprit, diagnosis.suspects)

  require before.present(missing).has_all(suspects.union(culprit)),
    culprit.is_empty() or suspects.is_empty()
  require after.in_use == before.in_use.difference(culprit),
    after.removed == before.removed.union(culprit)

  spec healthy = after.present(missing).difference(suspects)
  claim healthy.union(suspects) == after.present(missing)
  claim healthy == before.present(missing).difference(suspects.union(culprit))
  claim after.removed == before.removed.union(before.in_use.difference(after.in_use))
  claim after.in_use.intersection(missing) == before.in_use.intersection(missing)
  claim (after.in_use == before.in_use) == culprit.is_empty()
  claim (after.removed == before.removed) == culprit.is_empty()
  claim every id: SensorId { not after.in_use.has(id) or id < after.sensors.size }
}
