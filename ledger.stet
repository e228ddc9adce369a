// The terms that a monitor's claims are written in, which are never compiled. They're kept apart
// from the code that they check, however alike the two look.
part of parity

// The equations and the sensors in use, with one kind of evidence.
spec data Ledger { equations: [Equation], in_use: SensorSet, evidence: [Evidence] }

// The kinds of evidence, by the names that a Dossier gives them.
type Kind = whole | since_unexplained | firm | since_suspects

spec fn Dossier.of(self, kind: Kind) -> [Evidence] {
  match kind {
    :firm if @firm.is_apart => @firm.evidence
    :firm | :since_unexplained if @since_unexplained.is_apart => @since_unexplained.evidence
    :since_suspects if @since_suspects.is_apart => @since_suspects.evidence
    else => @whole
  }
}

// Which excerpts are kept apart.
spec fn Dossier.apart(self) -> (Bool, Bool, Bool) {
  (@since_unexplained.is_apart, @firm.is_apart, @since_suspects.is_apart)
}

// Whether the evidence since the last unexplained fault is no more than the whole.
spec fn Dossier.is_nested(self) -> Bool {
  if @since_unexplained.is_apart {
    every at in 0..@whole.size { @since_unexplained.evidence[at].is_at_most(@whole[at]) }
  } else {
    true
  }
}

// Whether this is the earlier dossier, with no evidence in the equations that have this sensor.
spec fn Dossier.is_cleared_from(
  self,
  earlier: Dossier,
  equations: [Equation],
  id: SensorId,
) -> Bool {
  @apart() == earlier.apart()
    and @whole.size == earlier.whole.size == equations.size
    and every kind: Kind {
      every at, equation in equations {
        @of(kind)[at] == if equation.involved.has(id) { Evidence {} } else { earlier.of(kind)[at] }
      }
    }
}

spec fn Monitor.ledger(self, kind: Kind) -> Ledger {
  Ledger { equations: @equations, in_use: @in_use, evidence: @dossier.of(kind) }
}

spec fn is_allowed(declared: Sensor) -> Bool {
  declared.drift_limit().bias + declared.drift_limit().wander >= declared.noise
}

// Whether these are the same sensors, whatever their limits are.
spec fn point_alike(a: [Sensor], b: [Sensor]) -> Bool {
  opaque

  a.size == b.size and every id in 0..a.size { a[id].direction == b[id].direction }
}

// The monitor as it would be if these sensors were excluded.
spec fn Monitor.without(self, missing: SensorSet) -> Monitor {
  Monitor { ..self, in_use: @in_use.difference(missing) }
}

// The monitor as it would be with no earlier evidence.
spec fn Monitor.without_evidence(self) -> Monitor {
  whole = @dossier.whole.map(_ => Evidence {})
  blank = Excerpt { evidence: whole }
  Monitor {
    ..self,
    dossier: Dossier { whole, since_unexplained: blank, firm: blank, since_suspects: blank },
    has_new_limits: false,
  }
}

// The monitor with the evidence that the last batch left, before any change of limits.
spec fn Monitor.rewound(self) -> Monitor {
  if @has_new_limits { Monitor { ..self, dossier: @checkpoint.dossier } } else { self }
}

// Whether the batch is a glitch, and each of its own suspects has room for a strike.
spec fn Monitor.rides_out(self, batch: Batch, missing: SensorSet) -> Bool {
  opaque

  alone = @without(missing).without_evidence().ledger(:whole)
  (any equation in @equations { contradicts(equation, @present(missing), batch) })
    and every id in 0..max_sensors {
      if is_named(alone, alone, id, batch) { @has_room(id) }
    }
}

spec fn Monitor.has_room(self, id: SensorId) -> Bool {
  @tally.standings[id].strikes < @tally.tolerance.strikes
}

// The sensors whose readings in this batch all of the evidence counts as lost.
spec fn Monitor.lost(self, batch: Batch, missing: SensorSet) -> SensorSet {
  if @rides_out(batch, missing) { @in_use } else { missing }
}

// Whether the batch isn't ridden out, and no one sensor that was read explains the evidence.
spec fn Monitor.finds_unexplained(self, batch: Batch, missing: SensorSet) -> Bool {
  not @rides_out(batch, missing) and @without(missing).ledger(:whole).is_unexplained(batch)
}

// Whether a batch that lacks these readings lacks one from a sensor in use.
spec fn Monitor.has_gap(self, missing: SensorSet) -> Bool {
  not @in_use.intersection(missing).is_empty()
}

// The sensors whose readings in this batch the firm evidence counts as lost.
spec fn Monitor.uncounted(self, batch: Batch, lost: SensorSet) -> SensorSet {
  if @is_doubtful(batch, lost) { @in_use } else { lost }
}

spec fn Ledger.is_blank(self) -> Bool {
  every evidence in @evidence { evidence == Evidence {} }
}

// Whether the equation at this position has only sensors that are in use, and the batch breaks it.
spec fn Ledger.breaks(self, at: Int, batch: Batch) -> Bool {
  0 <= at < min(@equations.size, @evidence.size)
    and @in_use.has_all(@equations[at].involved)
    and @evidence[at].is_broken_by(@equations[at], @equations[at].residual(batch))
}

// Whether the batch turns the evidence of each equation that's in use into the next evidence.
spec fn Ledger.becomes(self, batch: Batch, lost: SensorSet, next: [Evidence]) -> Bool {
  @evidence.size == @equations.size
    and next.size == @equations.size
    and every at, equation in @equations {
      if @in_use.difference(lost).has_all(equation.involved) {
        next[at].follows(@evidence[at], equation, equation.residual(batch))
      } else if @in_use.has_all(equation.involved) {
        next[at].is_set_back_from(@evidence[at], equation)
      }
    }
}

// Whether the next evidence is the same as this for each equation that's out of use.
spec fn Ledger.leaves_the_rest(self, next: [Evidence]) -> Bool {
  @evidence.size == @equations.size
    and next.size == @equations.size
    and every at, equation in @equations {
      @in_use.has_all(equation.involved) or next[at] == @evidence[at]
    }
}

// Whether the next ledger is this one, once the sensors' limits have changed.
spec fn Ledger.carries_to(self, next: Ledger, was: [Sensor], now: [Sensor]) -> Bool {
  next.in_use == @in_use
    and next.equations.size == @equations.size
    and next.evidence.size == @equations.size
    and @evidence.size == @equations.size
    and every at, equation in next.equations {
      equation.has_sum_of(@equations[at])
        and next.evidence[at].is_carried_from(@evidence[at], narrowing_of(equation, was, now))
    }
}

spec fn narrowing_of(equation: Equation, was: [Sensor], now: [Sensor]) -> Int {
  equation.terms.sum(term => term.weight.abs() * lost_wander(term.sensor, was, now))
}

spec fn Ledger.sees_fault(self, batch: Batch) -> Bool {
  any at in 0..@equations.size { @breaks(at, batch) }
}

// Whether the sensor is in use, and all the equations that leave it out hold.
spec fn Ledger.explains(self, id: SensorId, batch: Batch) -> Bool {
  @in_use.has(id) and every at in 0..@equations.size {
    if @breaks(at, batch) { @equations[at].involved.has(id) }
  }
}

// Whether there's a fault that no one sensor explains.
spec fn Ledger.is_unexplained(self, batch: Batch) -> Bool {
  @sees_fault(batch) and every id: SensorId { not @explains(id, batch) }
}

// Whether the sensor is in an equation that the batch breaks.
spec fn Ledger.implicates(self, id: SensorId, batch: Batch) -> Bool {
  any at in 0..@equations.size { @breaks(at, batch) and @equations[at].involved.has(id) }
}

// Whether the sensor is exposed in an equation that holds.
spec fn Ledger.vouches_for(self, id: SensorId, batch: Batch) -> Bool {
  any at in 0..@equations.size { @vouches_at(at, id, batch) }
}

spec fn Ledger.vouches_at(self, at: Int, id: SensorId, batch: Batch) -> Bool {
  0 <= at < min(@equations.size, @evidence.size)
    and @in_use.has_all(@equations[at].involved)
    and not @breaks(at, batch)
    and @equations[at].exposed.has(id)
}

// Whether there's no fault, another sensor explains it, or an equation vouches for this sensor.
spec fn Ledger.clears(self, id: SensorId, batch: Batch) -> Bool {
  not @sees_fault(batch)
    or @vouches_for(id, batch)
    or any other in 0..max_sensors { other != id and @explains(other, batch) }
}

// Whether the fault could be of any size, since no one sensor explains it or one is singled out.
spec fn Monitor.may_be_large(self, batch: Batch) -> Bool {
  @ledger(:whole).is_unexplained(batch)
    or any id in 0..max_sensors { not @ledger(:since_unexplained).clears(id, batch) }
}

// Whether the batch has a gap, and this sensor is under suspicion and was read, but the others that
// were read don't span all three axes.
spec fn Monitor.is_unverified(self, id: SensorId, missing: SensorSet) -> Bool {
  @has_gap(missing)
    and @under_suspicion.has(id)
    and is_essential(id, @sensors, @present(missing), @min_volume)
}

spec fn Monitor.has_unverified(self, missing: SensorSet) -> Bool {
  opaque

  any id in 0..max_sensors { @is_unverified(id, missing) }
}

// The sensors under suspicion that stay suspects, because no one sensor explains the fault and
// they're in every broken equation that has none of the other suspects. It's nobody unless the
// others would span all three axes.
spec fn Monitor.lasting_suspects(self, batch: Batch) -> SensorSet {
  opaque

  claim @in_use.has_all(result)
  claim result.is_empty() or @ledger(:whole).is_unexplained(batch)

  whole = @ledger(:whole)
  rest = Ledger { ..whole, in_use: @in_use.difference(whole.named_sensors(batch, max_sensors)) }
  lasting = @under_suspicion.intersection(rest.explaining_sensors(batch, max_sensors))
  can_spare = has_solid_triple(@sensors, rest.in_use.difference(lasting), @min_volume)
  if whole.is_unexplained(batch) and rest.sees_fault(batch) and can_spare {
    lasting
  } else {
    SensorSet {}
  }
}

// Those of the first `count` sensors that this evidence by itself gets suspected or removed.
spec fn Ledger.named_sensors(self, batch: Batch, count: SensorCount) -> SensorSet {
  decreases count
  claim every id: SensorId {
    result.has(id) == (id < count and is_named(self, self, id, batch))
  }

  if count == 0 { return SensorSet {} }
  earlier = @named_sensors(batch, count - 1)
  if is_named(self, self, count - 1, batch) {
    earlier.union(SensorSet.only(count - 1))
  } else {
    earlier
  }
}

// Those of the first `count` sensors that are in every broken equation.
spec fn Ledger.explaining_sensors(self, batch: Batch, count: SensorCount) -> SensorSet {
  decreases count
  claim every id: SensorId { result.has(id) == (id < count and @explains(id, batch)) }

  if count == 0 { return SensorSet {} }
  earlier = @explaining_sensors(batch, count - 1)
  if @explains(count - 1, batch) { earlier.union(SensorSet.only(count - 1)) } else { earlier }
}

// Whether the evidence gets this sensor suspected or removed, by the rules in README.md and
// NOTES.md. That leaves aside who was under suspicion.
spec fn is_named(whole: Ledger, since_unexplained: Ledger, id: SensorId, batch: Batch) -> Bool {
  if whole.is_unexplained(batch) {
    alone = whole.lone_sensors(batch, max_sensors)
    is_enough =
      not alone.is_empty() and nearly_agree(whole.equations, whole.in_use.difference(alone), batch)
    if is_enough { alone.has(id) } else { whole.implicates(id, batch) }
  } else if since_unexplained.sees_fault(batch) {
    since_unexplained.explains(id, batch)
  } else {
    whole.implicates(id, batch)
  }
}

// Those of the first `count` sensors that are in a broken equation, and that none vouches for.
spec fn Ledger.lone_sensors(self, batch: Batch, count: SensorCount) -> SensorSet {
  decreases count
  claim every id: SensorId {
    result.has(id) == (id < count and @implicates(id, batch) and not @vouches_for(id, batch))
  }

  if count == 0 { return SensorSet {} }
  last = count - 1
  earlier = @lone_sensors(batch, last)
  is_alone = @implicates(last, batch) and not @vouches_for(last, batch)
  if is_alone { earlier.union(SensorSet.only(last)) } else { earlier }
}

// Whether these are the findings that the batch gives.
spec fn Ledger.finds(self, batch: Batch, findings: Findings) -> Bool {
  @in_use.has_all(findings.implicated)
    and findings.implicated.is_empty() != @sees_fault(batch)
    and (findings.implicated.is_empty() or findings.implicated.has_all(findings.explaining))
    and every id: SensorId {
      findings.explaining.has(id) == @explains(id, batch)
        and findings.implicated.has(id) == @implicates(id, batch)
        and findings.vouched_for.has(id) == @vouches_for(id, batch)
    }
}

// Whether this is what each kind of evidence finds in a batch that lacks these readings.
spec fn Monitor.testifies(self, testimony: Testimony, batch: Batch, lost: SensorSet) -> Bool {
  judged = @without(lost)
  whole = judged.ledger(:whole)
  whole.finds(batch, testimony.whole)
    and @equations.size <= max_equations
    and (every at in 0..@equations.size { testimony.breaks[at] == whole.breaks(at, batch) })
    and (whole.is_unexplained(batch)
      or (judged.ledger(:since_unexplained).finds(batch, testimony.since_unexplained)
        and (@has_gap(lost) or judged.ledger(:firm).finds(batch, testimony.firm))))
}

// Whether the next monitor has what such a batch makes of each kind of evidence but
// `since_suspects`. A fault that no one sensor explains starts the excerpts again. Any other batch
// adds to them too, but the firm evidence takes nothing from a doubtful one.
spec fn Monitor.passes_evidence_to(self, next: Monitor, batch: Batch, lost: SensorSet) -> Bool {
  @ledger(:whole).becomes(batch, lost, next.dossier.of(:whole))
    and if @without(lost).ledger(:whole).is_unexplained(batch) {
      next.ledger(:since_unexplained).is_blank() and next.ledger(:firm).is_blank()
    } else {
      @ledger(:since_unexplained).becomes(batch, lost, next.dossier.of(:since_unexplained))
        and @ledger(:firm).becomes(batch, @uncounted(batch, lost), next.dossier.of(:firm))
        and (@dossier.since_unexplained.is_apart or not next.dossier.since_unexplained.is_apart)
    }
}

// Whether the diagnosis is the one that the rules call for, of a batch that isn't ridden out.
spec fn Monitor.is_diagnosis(self, diagnosis: Diagnosis, batch: Batch, missing: SensorSet) -> Bool {
  judged = @without(missing)
  (whole, since_unexplained) = (judged.ledger(:whole), judged.ledger(:since_unexplained))
  Diagnosis { culprit, suspects, may_be_large } = diagnosis
  (culprit.is_empty() or suspects.is_empty())
    and may_be_large == (@has_unverified(missing) or judged.may_be_large(batch))
    and (every id: SensorId {
      (culprit.has(id) or suspects.has(id))
        == (is_named(whole, since_unexplained, id, batch)
          or judged.lasting_suspects(batch).has(id)
          or @is_unverified(id, missing))
    })
    and every id: SensorId {
      culprit.has(id)
        != (@has_gap(missing)
          or whole.is_unexplained(batch)
          or since_unexplained.clears(id, batch)
          or judged.ledger(:firm).clears(id, batch))
    }
}

// The same, of one that is.
spec fn Monitor.is_glitch_diagnosis(
  self,
  diagnosis: Diagnosis,
  batch: Batch,
  missing: SensorSet,
) -> Bool {
  alone = @without(missing).without_evidence()
  diagnosis.culprit.is_empty()
    and not diagnosis.suspects.is_empty()
    and diagnosis.may_be_large == alone.may_be_large(batch)
    and every id: SensorId {
      diagnosis.suspects.has(id)
        == is_named(alone.ledger(:whole), alone.ledger(:since_unexplained), id, batch)
    }
}

// Whether the chosen sensors span all three axes, and the motion comes from them alone.
spec fn Monitor.is_fit_to(self, motion: Vector, chosen: SensorSet, batch: Batch) -> Bool {
  has_solid_triple(@sensors, chosen, @min_volume)
    and chosen.bits < @plans.size
    and @plans[chosen.bits].estimator is some(estimator)
    and estimator.uses_only(chosen)
    and motion == estimator.motion(batch)
}

// Whether the motion comes from the chosen sensors, or is unavailable because they don't span.
spec fn Monitor.is_motion_of(self, chosen: SensorSet, motion: Motion, batch: Batch) -> Bool {
  match motion {
    :checked(fit) | :unchecked(fit) | :degraded(fit) => @is_fit_to(fit, chosen, batch)
    :unavailable => not has_solid_triple(@sensors, chosen, @min_volume)
  }
}

spec fn Monitor.are_all_checked(self) -> Bool {
  every id in 0..max_sensors { not @in_use.has(id) or is_checked(@equations, @in_use, id) }
}

spec fn Monitor.are_identifiable(self, chosen: SensorSet) -> Bool {
  every id in 0..max_sensors {
    not chosen.has(id) or is_identifiable(@equations, @in_use, id)
  }
}

// Whether this is the motion that README.md and NOTES.md call for, given the suspects.
spec fn Monitor.is_right_motion(
  self,
  motion: Motion,
  suspects: SensorSet,
  may_be_large: Bool,
  batch: Batch,
) -> Bool {
  opaque

  healthy = @in_use.difference(suspects)
  do_healthy_span = has_solid_triple(@sensors, healthy, @min_volume)
  is_small = not suspects.is_empty() and not may_be_large and @are_identifiable(suspects)
  match motion {
    :checked(fit) => suspects.is_empty() and @are_all_checked() and @is_fit_to(fit, @in_use, batch)
    :unchecked(fit) =>
      suspects.is_empty() and not @are_all_checked() and @is_fit_to(fit, @in_use, batch)
    :degraded(fit) if do_healthy_span => not suspects.is_empty() and @is_fit_to(fit, healthy, batch)
    :degraded(fit) => is_small and @is_fit_to(fit, @in_use, batch)
    :unavailable =>
      not do_healthy_span and not (is_small and has_solid_triple(@sensors, @in_use, @min_volume))
  }
}
