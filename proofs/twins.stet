// The steps of the laws about twins: neither the sensors that are missing or out of use, nor a
// glitch that's ridden out, can tell them apart.
part of parity

proof fn residuals_agree(equation: Equation, in_use: SensorSet, a: Batch, b: Batch) {
  require equation.is_well_formed(), in_use.has_all(equation.involved), agree_on(in_use, a, b)
  claim equation.residual(a) == equation.residual(b)
}

proof fn like_ledgers_agree(a: Ledger, b: Ledger, of_a: Batch, of_b: Batch) {
  require a.is_like(b), agree_on(a.in_use, of_a, of_b)
  require every equation in a.equations { equation.is_well_formed() }

  claim every equation in a.equations {
    if a.in_use.has_all(equation.involved) { equation.residual(of_a) == equation.residual(of_b) }
  } by {
    if a.in_use.has_all(equation.involved) { residuals_agree(equation, a.in_use, of_a, of_b) }
  }

  claim every at in 0..a.equations.size { a.breaks(at, of_a) == b.breaks(at, of_b) }
  claim a.sees_fault(of_a) == b.sees_fault(of_b)
  claim every id: SensorId { a.explains(id, of_a) == b.explains(id, of_b) }
  claim every id: SensorId { a.implicates(id, of_a) == b.implicates(id, of_b) }
  claim every id: SensorId { a.vouches_for(id, of_a) == b.vouches_for(id, of_b) }
  claim every id: SensorId { a.clears(id, of_a) == b.clears(id, of_b) }
  claim a.is_unexplained(of_a) == b.is_unexplained(of_b)
}

proof fn like_ledgers_suspect_alike(a: Ledger, b: Ledger, of_a: Batch, of_b: Batch) {
  require a.is_like(b), agree_on(a.in_use, of_a, of_b)
  require every equation in a.equations { equation.is_well_formed() }

  spec rest = a.in_use.difference(a.lone_sensors(of_a, max_sensors))
  claim a.lone_sensors(of_a, max_sensors) == b.lone_sensors(of_b, max_sensors)
  claim nearly_agree(a.equations, rest, of_a) == nearly_agree(a.equations, rest, of_b)

  like_ledgers_agree(a, b, of_a, of_b)
  sets_are_equal(a.lone_sensors(of_a, max_sensors), b.lone_sensors(of_b, max_sensors))
  prove every equation in a.equations {
    contradicts(equation, rest, of_a) == contradicts(equation, rest, of_b)
  }
}

proof fn twins_are_judged_alike(
  a: Monitor,
  b: Monitor,
  of_a: Batch,
  of_b: Batch,
  missing: SensorSet,
) {
  require are_twins(a, b), agree_on(a.present(missing), of_a, of_b)

  spec judged_a = a.without(missing)
  spec judged_b = b.without(missing)
  claim are_twins(judged_a, judged_b)
  claim a.is_doubtful(of_a, missing) == b.is_doubtful(of_b, missing)
  claim judged_a.may_be_large(of_a) == judged_b.may_be_large(of_b)
  claim judged_a.ledger(:whole).is_unexplained(of_a) == judged_b.ledger(:whole).is_unexplained(of_b)
  claim every kind: Kind {
    every id: SensorId {
      judged_a.ledger(kind).clears(id, of_a) == judged_b.ledger(kind).clears(id, of_b)
    }
  } by {
    like_ledgers_agree(judged_a.ledger(kind), judged_b.ledger(kind), of_a, of_b)
  }

  claim every id: SensorId {
    is_named(judged_a.ledger(:whole), judged_a.ledger(:since_unexplained), id, of_a)
      == is_named(judged_b.ledger(:whole), judged_b.ledger(:since_unexplained), id, of_b)
  }

  like_ledgers_suspect_alike(judged_a.ledger(:whole), judged_b.ledger(:whole), of_a, of_b)
  like_ledgers_agree(judged_a.ledger(:whole), judged_b.ledger(:whole), of_a, of_b)
  like_ledgers_agree(
    judged_a.ledger(:since_unexplained),
    judged_b.ledger(:since_unexplained),
    of_a,
    of_b,
  )
}

proof fn like_ledgers_stay_alike(
  a: Ledger,
  b: Ledger,
  next_a: Ledger,
  next_b: Ledger,
  of_a: Batch,
  of_b: Batch,
  missing: SensorSet,
) {
  require a.is_like(b), agree_on(a.in_use.difference(missing), of_a, of_b)
  require every equation in a.equations { equation.is_well_formed() }
  require next_a.equations == a.equations, next_b.equations == a.equations
  require next_a.in_use == next_b.in_use, a.in_use.has_all(next_a.in_use)
  require next_a.evidence.size == a.equations.size, next_b.evidence.size == a.equations.size
  claim if next_a.is_blank() and next_b.is_blank() { next_a.is_like(next_b) }
  claim if a.becomes(of_a, missing, next_a.evidence) and b.becomes(of_b, missing, next_b.evidence) {
    next_a.is_like(next_b)
  }

  present = a.in_use.difference(missing)
  prove every equation in a.equations {
    if present.has_all(equation.involved) { equation.residual(of_a) == equation.residual(of_b) }
  } by {
    residuals_agree(equation, present, of_a, of_b)
  }
}

proof fn twins_suspect_alike(a: Monitor, b: Monitor, of_a: Batch, of_b: Batch, missing: SensorSet) {
  require are_twins(a, b), agree_on(a.present(missing), of_a, of_b)

  spec judged_a = a.without(missing)
  spec judged_b = b.without(missing)
  claim a.has_unverified(missing) == b.has_unverified(missing)
  claim judged_a.lasting_suspects(of_a) == judged_b.lasting_suspects(of_b)

  like_ledgers_agree(judged_a.ledger(:whole), judged_b.ledger(:whole), of_a, of_b)
  like_ledgers_suspect_alike(judged_a.ledger(:whole), judged_b.ledger(:whole), of_a, of_b)
  named = judged_a.ledger(:whole).named_sensors(of_a, max_sensors)
  sets_are_equal(named, judged_b.ledger(:whole).named_sensors(of_b, max_sensors))
  rest_a = Ledger { ..judged_a.ledger(:whole), in_use: judged_a.in_use.difference(named) }
  rest_b = Ledger { ..judged_b.ledger(:whole), in_use: rest_a.in_use }
  like_ledgers_agree(rest_a, rest_b, of_a, of_b)
  sets_are_equal(
    rest_a.explaining_sensors(of_a, max_sensors),
    rest_b.explaining_sensors(of_b, max_sensors),
  )
}

proof fn twins_relapse_alike(a: Monitor, b: Monitor) {
  require are_twins(a, b)
  claim a.could_relapse() == b.could_relapse()
}

proof fn twins_move_alike(
  a: Monitor,
  b: Monitor,
  first: Motion,
  second: Motion,
  suspects: SensorSet,
  may_be_large: Bool,
  of_a: Batch,
  of_b: Batch,
) {
  require are_twins(a, b), agree_on(a.in_use, of_a, of_b)
  require a.is_right_motion(first, suspects, may_be_large, of_a)
  require b.is_right_motion(second, suspects, may_be_large, of_b)
  claim first == second

  healthy = a.in_use.difference(suspects)
  if a.plans[a.in_use.bits].estimator is some(fit) {
    others_have_no_effect(fit, a.in_use, of_a, of_b)
  }

  if a.plans[healthy.bits].estimator is some(fit) {
    others_have_no_effect(fit, healthy, of_a, of_b)
  }
}

proof fn twins_ride_out_alike(
  a: Monitor,
  b: Monitor,
  of_a: Batch,
  of_b: Batch,
  missing: SensorSet,
) {
  require are_twins(a, b), agree_on(a.present(missing), of_a, of_b)

  spec alone_a = a.without(missing).without_evidence()
  spec alone_b = b.without(missing).without_evidence()
  claim alone_a.may_be_large(of_a) == alone_b.may_be_large(of_b)
  claim every id: SensorId {
    is_named(alone_a.ledger(:whole), alone_a.ledger(:since_unexplained), id, of_a)
      == is_named(alone_b.ledger(:whole), alone_b.ledger(:since_unexplained), id, of_b)
  }

  claim if a.tally == b.tally { a.rides_out(of_a, missing) == b.rides_out(of_b, missing) }

  like_ledgers_agree(alone_a.ledger(:whole), alone_b.ledger(:whole), of_a, of_b)
  like_ledgers_suspect_alike(alone_a.ledger(:whole), alone_b.ledger(:whole), of_a, of_b)
}

proof fn lost_batches_are_alike(
  a: Ledger,
  b: Ledger,
  next_a: Ledger,
  next_b: Ledger,
  batch: Batch,
  missing: SensorSet,
) {
  require a.is_like(b), missing.has_all(a.in_use)
  require every equation in a.equations { not equation.involved.is_empty() }
  require next_a.equations == a.equations, next_b.equations == a.equations
  require next_a.in_use == a.in_use, next_b.in_use == a.in_use
  require a.becomes(batch, a.in_use, next_a.evidence), b.becomes(batch, missing, next_b.evidence)
  claim next_a.is_like(next_b)
}

// Whether twins were given the same readings, and both rode the batch out or neither did.
spec fn are_twin_checks(a: Check, b: Check, next_a: Monitor, next_b: Monitor) -> Bool {
  are_twins(a.before, b.before)
    and a.missing == b.missing
    and agree_on(a.before.present(a.missing), a.batch, b.batch)
    and a.report.rode_out == b.report.rode_out
    and a.changes_nothing_else(next_a)
    and b.changes_nothing_else(next_b)
}

proof fn twins_blame_alike(a: Check, b: Check, next_a: Monitor, next_b: Monitor) {
  require are_twin_checks(a, b, next_a, next_b)
  require a.removes_by_the_rules(next_a), b.removes_by_the_rules(next_b)
  require a.suspects_by_the_rules(next_a), b.suspects_by_the_rules(next_b)

  claim next_a.in_use == next_b.in_use and a.report.suspects == b.report.suspects

  twins_are_judged_alike(a.before, b.before, a.batch, b.batch, a.missing)
  twins_ride_out_alike(a.before, b.before, a.batch, b.batch, a.missing)
  twins_suspect_alike(a.before, b.before, a.batch, b.batch, a.missing)
  sets_are_equal(next_a.in_use, next_b.in_use)
  sets_are_equal(a.report.suspects, b.report.suspects)
}

proof fn twins_stay_twins(a: Check, b: Check, next_a: Monitor, next_b: Monitor) {
  require are_twin_checks(a, b, next_a, next_b)
  require next_a.in_use == next_b.in_use, a.report.suspects == b.report.suspects
  require a.report.healthy == b.report.healthy
  require a.rides_out_by_the_rules(next_a), b.rides_out_by_the_rules(next_b)
  require a.keeps_the_evidence(next_a), b.keeps_the_evidence(next_b)
  require a.remembers_suspects(next_a), b.remembers_suspects(next_b)

  claim are_twins(next_a, next_b)

  lost = a.before.lost(a.batch, a.missing)
  twins_are_judged_alike(a.before, b.before, a.batch, b.batch, lost)
  prove every kind: Kind { next_a.ledger(kind).is_like(next_b.ledger(kind)) } by {
    (was_a, was_b) = (a.before.ledger(kind), b.before.ledger(kind))
    (now_a, now_b) = (next_a.ledger(kind), next_b.ledger(kind))
    uncounted = if kind == :firm { a.before.uncounted(a.batch, lost) } else { lost }
    like_ledgers_stay_alike(was_a, was_b, now_a, now_b, a.batch, b.batch, uncounted)
  }
}

proof fn twins_report_alike(a: Check, b: Check, next_a: Monitor, next_b: Monitor) {
  require are_twin_checks(a, b, next_a, next_b), are_twins(next_a, next_b)
  require a.report.suspects == b.report.suspects
  require a.says_what_is_identifiable(next_a), b.says_what_is_identifiable(next_b)
  require a.fits_motion_rightly(next_a), b.fits_motion_rightly(next_b)

  claim a.report.identifiable == b.report.identifiable and a.report.motion == b.report.motion

  twins_relapse_alike(next_a, next_b)
  sets_are_equal(a.report.identifiable, b.report.identifiable)
  twins_are_judged_alike(a.before, b.before, a.batch, b.batch, a.missing)
  twins_ride_out_alike(a.before, b.before, a.batch, b.batch, a.missing)
  twins_suspect_alike(a.before, b.before, a.batch, b.batch, a.missing)
  twins_are_judged_alike(next_a, next_b, a.batch, b.batch, a.missing)
  twins_move_alike(
    next_a.without(a.missing),
    next_b.without(a.missing),
    a.report.motion,
    b.report.motion,
    a.report.suspects,
    a.has_unverified() or a.reported().may_be_large(a.batch),
    a.batch,
    b.batch,
  )
}
