// The steps of the proofs that a diagnosis follows the rules, and of what follows from that.
part of parity

// The questions that are asked of findings have the answers that their ledger gives.
proof fn findings_are_true(ledger: Ledger, batch: Batch, findings: Findings) {
  require ledger.finds(batch, findings)

  claim findings.sees_fault() == ledger.sees_fault(batch)
  claim findings.is_unexplained() == ledger.is_unexplained(batch)
  claim findings.implicated.difference(findings.vouched_for)
    == ledger.lone_sensors(batch, max_sensors)
  claim if not ledger.is_unexplained(batch) {
    every id: SensorId {
      ledger.clears(id, batch) != (findings.singles_out() and findings.explaining.has(id))
    }
  }

  sets_are_equal(
    findings.implicated.difference(findings.vouched_for),
    ledger.lone_sensors(batch, max_sensors),
  )
}

proof fn named_are_found(
  monitor: Monitor,
  whole: Findings,
  since_unexplained: Findings,
  batch: Batch,
) {
  spec (all, later) = (monitor.ledger(:whole), monitor.ledger(:since_unexplained))

  require all.finds(batch, whole),
    all.is_unexplained(batch) or later.finds(batch, since_unexplained)

  spec named = find_named(monitor.equations, monitor.in_use, whole, since_unexplained, batch)
  claim every id: SensorId { named.has(id) == is_named(all, later, id, batch) }

  findings_are_true(all, batch, whole)
}

proof fn rest_is_examined(
  whole: Ledger,
  rest: SensorSet,
  batch: Batch,
  breaks: Breaks,
  findings: Findings,
) {
  require whole.in_use.has_all(rest), are_findings_among(whole.equations, rest, breaks, findings)
  require every equation in whole.equations { not equation.involved.is_empty() }
  require every at in 0..whole.equations.size { breaks[at] == whole.breaks(at, batch) }

  spec ledger = Ledger { ..whole, in_use: rest }
  claim findings.sees_fault() == ledger.sees_fault(batch)
  claim findings.explaining == ledger.explaining_sensors(batch, max_sensors)

  prove every at, equation in whole.equations {
    ledger.breaks(at, batch) == (breaks[at] and rest.has_all(equation.involved))
  }

  sets_are_equal(findings.explaining, ledger.explaining_sensors(batch, max_sensors))
}

// The monitor `now` has had the batch added to its evidence, and the judged one hasn't.
proof fn lasting_are_found(
  judged: Monitor,
  now: Monitor,
  named: SensorSet,
  batch: Batch,
  breaks: Breaks,
) {
  spec whole = judged.ledger(:whole)
  spec rest = judged.in_use.difference(named)

  require now.sensors == judged.sensors, now.min_volume == judged.min_volume
  require now.equations == judged.equations, now.under_suspicion == judged.under_suspicion
  require rest.bits < now.plans.size, whole.is_unexplained(batch)
  require every id: SensorId { named.has(id) == is_named(whole, whole, id, batch) }
  require every at in 0..judged.equations.size { breaks[at] == whole.breaks(at, batch) }

  claim now.find_lasting(rest, breaks) == judged.lasting_suspects(batch)

  sets_are_equal(named, whole.named_sensors(batch, max_sensors))
  findings = Findings.among(now.equations, rest, breaks)
  rest_is_examined(whole, rest, batch, breaks, findings)
  lasting = now.under_suspicion.intersection(findings.explaining)
  if now.under_suspicion.intersection(rest).is_empty() { sets_are_equal(lasting, SensorSet {}) }
}

// Each step of `diagnose` finds the sensors that its rule names.
proof fn testimony_is_true(
  before: Monitor,
  now: Monitor,
  testimony: Testimony,
  batch: Batch,
  missing: SensorSet,
) {
  require identical(now, Monitor { ..before, dossier: now.dossier, has_new_limits: false })
  require before.testifies(testimony, batch, missing)

  spec judged = before.without(missing)
  spec (whole, later) = (judged.ledger(:whole), judged.ledger(:since_unexplained))
  spec named =
    find_named(now.equations, judged.in_use, testimony.whole, testimony.since_unexplained, batch)
  claim testimony.whole.is_unexplained() == whole.is_unexplained(batch)
  claim before.has_gap(missing) == (judged.in_use != before.in_use)
  claim every id: SensorId { named.has(id) == is_named(whole, later, id, batch) }
  claim if not whole.is_unexplained(batch) {
    every id: SensorId {
      later.clears(id, batch) != (testimony.since_unexplained.singles_out() and named.has(id))
    }
  }

  claim if whole.is_unexplained(batch) {
    now.find_lasting(judged.in_use.difference(named), testimony.breaks)
      == judged.lasting_suspects(batch)
  }

  claim every id: SensorId {
    before.is_unverified(id, missing)
      == (before.has_gap(missing) and now.find_unverified(judged.in_use).has(id))
  }

  full_batch_excludes_nobody(before, missing)
  excerpt_shows_no_more(judged, batch)
  findings_are_true(whole, batch, testimony.whole)
  named_are_found(judged, testimony.whole, testimony.since_unexplained, batch)
  prove are_essential(
    now.plans[judged.in_use.bits].essential,
    now.sensors,
    judged.in_use,
    now.min_volume,
  )
  if whole.is_unexplained(batch) {
    lasting_are_found(judged, now, named, batch, testimony.breaks)
  } else {
    findings_are_true(later, batch, testimony.since_unexplained)
  }
}

// The same, for `diagnose_glitch`.
proof fn batch_alone_is_true(monitor: Monitor, batch: Batch, findings: Findings) {
  require are_findings_alone(monitor.equations, monitor.in_use, batch, findings)

  spec alone = monitor.without_evidence()
  spec ledger = alone.ledger(:whole)
  spec named = find_named(monitor.equations, monitor.in_use, findings, findings, batch)
  claim findings.sees_fault() == ledger.sees_fault(batch)
  claim every id: SensorId { named.has(id) == is_named(ledger, ledger, id, batch) }
  claim alone.may_be_large(batch) == (findings.is_unexplained() or findings.singles_out())

  only_contradictions_break(monitor, batch)
  findings_are_true(ledger, batch, findings)
}

// What `check` needs to know of a diagnosis, besides the rules that it follows.
spec fn Monitor.is_sound(
  self,
  diagnosis: Diagnosis,
  has_unverified: Bool,
  batch: Batch,
  missing: SensorSet,
) -> Bool {
  judged = @without(missing)
  whole = judged.ledger(:whole)
  Diagnosis { culprit, suspects, may_be_large } = diagnosis
  blamed = suspects.union(culprit)
  healthy = judged.in_use.difference(blamed)
  is_small = not suspects.is_empty() and not may_be_large and judged.are_identifiable(suspects)
  judged.in_use.has_all(blamed)
    and blamed.is_empty() != (whole.sees_fault(batch) or has_unverified)
    and (every id: SensorId {
      if whole.sees_fault(batch) and whole.explains(id, batch) { blamed.has(id) }
    })
    and (every id: SensorId { not (culprit.has(id) and whole.clears(id, batch)) })
    and (not is_small or nearly_agree(@equations, judged.in_use, batch))
    and if has_unverified {
      culprit.is_empty() and not has_solid_triple(@sensors, healthy, @min_volume)
    } else {
      nearly_agree(@equations, healthy, batch)
    }
}

proof fn named_are_at_fault(monitor: Monitor, batch: Batch) {
  spec whole = monitor.ledger(:whole)
  spec later = monitor.ledger(:since_unexplained)
  claim whole.sees_fault(batch) == any id in 0..max_sensors { is_named(whole, later, id, batch) }
  claim every id: SensorId {
    if is_named(whole, later, id, batch) { monitor.in_use.has(id) }
  }

  claim every id: SensorId {
    if whole.sees_fault(batch) and whole.explains(id, batch) { is_named(whole, later, id, batch) }
  }

  excerpt_shows_no_more(monitor, batch)
}

proof fn diagnosis_is_sound(
  monitor: Monitor,
  diagnosis: Diagnosis,
  batch: Batch,
  missing: SensorSet,
) {
  require monitor.is_diagnosis(diagnosis, batch, missing)
  claim monitor.is_sound(diagnosis, monitor.has_unverified(missing), batch, missing)

  Diagnosis { culprit, suspects, may_be_large } = diagnosis
  (judged, blamed) = (monitor.without(missing), suspects.union(culprit))
  excerpt_shows_no_more(judged, batch)
  named_are_at_fault(judged, batch)
  if monitor.has_unverified(missing) {
    prove culprit.is_empty()
    rest_do_not_span(monitor, missing, blamed)
  } else {
    prove every id: SensorId { not monitor.is_unverified(id, missing) }
    if judged.lasting_suspects(batch).is_empty() {
      unnamed_nearly_agree(judged, batch, blamed)
    } else {
      lasting_suspects_leave_no_fault(judged, batch, blamed)
    }

    if not suspects.is_empty() and not may_be_large and judged.are_identifiable(suspects) {
      unresolved_fault_is_small(judged, batch, suspects)
    }
  }
}

proof fn glitch_diagnosis_is_sound(
  monitor: Monitor,
  diagnosis: Diagnosis,
  batch: Batch,
  missing: SensorSet,
) {
  spec judged = monitor.without(missing)
  spec alone = judged.without_evidence()

  require monitor.is_glitch_diagnosis(diagnosis, batch, missing)

  claim monitor.is_sound(diagnosis, false, batch, missing)

  Diagnosis { culprit, suspects, may_be_large } = diagnosis
  batch_alone_shows_no_more(judged, batch)
  named_are_at_fault(alone, batch)
  unnamed_nearly_agree(alone, batch, suspects.union(culprit))
  if not may_be_large and judged.are_identifiable(suspects) {
    unresolved_fault_is_small(alone, batch, suspects)
  }
}
