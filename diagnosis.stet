// Chooses a batch's suspects, and any sensor to remove. Nothing here changes the monitor.
part of parity

// What a monitor makes of one batch. It never has both a culprit and suspects.
data Diagnosis {
  culprit: SensorSet = SensorSet {},  // The one sensor that's to be removed, or nobody.
  suspects: SensorSet = SensorSet {},
  may_be_large: Bool,  // Whether nothing limits the size of their fault.
}

// Diagnoses a batch that isn't ridden out, from what each kind of evidence has found in it.
// It's inline for speed.
inline fn Monitor.diagnose(
  self,
  testimony: Testimony,
  batch: Batch,
  missing: SensorSet,
  before: ProofOnly<Monitor>,
) -> Diagnosis {
  proved require identical(self, Monitor { ..before, dossier: @dossier, has_new_limits: false })
  proved require before.testifies(testimony, batch, missing)

  claim before.is_diagnosis(result, batch, missing)
  claim before.is_sound(result, before.has_unverified(missing), batch, missing) by {
    diagnosis_is_sound(before, result, batch, missing)
  }

  proof testimony_is_true(before, self, testimony, batch, missing)
  Testimony { whole, since_unexplained, firm, breaks } = testimony
  present = @present(missing)
  has_gap = present != @in_use

  // 1. The evidence names the first suspects.
  named = find_named(@equations, present, whole, since_unexplained, batch)

  // 2. One that it singles out is removed, unless readings that were lost in this batch or in a
  // doubtful one might have vouched for it, or shown that there are several faults.
  is_singled_out = not whole.is_unexplained() and since_unexplained.singles_out()
  if is_singled_out and not has_gap and not firm.clears(named) {
    return Diagnosis { culprit: named, may_be_large: true }
  }

  // 3. A second failure doesn't clear a sensor under suspicion whose fault still shows.
  lasting = if whole.is_unexplained() {
    @find_lasting(present.difference(named), breaks)
  } else {
    SensorSet {}
  }

  // 4. Nor does a gap clear one that the others can't check.
  unverified = if has_gap { @find_unverified(present) } else { SensorSet {} }

  Diagnosis {
    suspects: named.union(lasting).union(unverified),
    may_be_large: whole.is_unexplained() or is_singled_out or not unverified.is_empty(),
  }
}

// Returns none unless the batch is a glitch that's to be ridden out. Its suspects are just those of
// step 1 above, with no earlier evidence.
fn Monitor.diagnose_glitch(self, batch: Batch, missing: SensorSet) -> Diagnosis? {
  claim (result is not none) == @rides_out(batch, missing)
  claim if result is some(diagnosis) {
    @is_glitch_diagnosis(diagnosis, batch, missing) and @tally.has_room_for(diagnosis.suspects)
  }

  claim if result is some(diagnosis) { @is_sound(diagnosis, false, batch, missing) } by {
    if result is some(diagnosis) { glitch_diagnosis_is_sound(self, diagnosis, batch, missing) }
  }

  proof batch_alone_shows_no_more(@without(missing), batch)
  proof named_are_at_fault(@without(missing).without_evidence(), batch)
  if @tally.tolerance.strikes == 0 { return none }
  present = @present(missing)
  alone = Findings.of_batch_alone(@equations, present, batch)
  proof batch_alone_is_true(@without(missing), batch, alone)
  if not alone.sees_fault() { return none }

  suspects = find_named(@equations, present, alone, alone, batch)
  if not @tally.has_room_for(suspects) { return none }
  Diagnosis { suspects, may_be_large: alone.is_unexplained() or alone.singles_out() }
}

// The sensors that the evidence points to, leaving aside who was under suspicion.
fn find_named(
  equations: [Equation],
  present: SensorSet,
  whole: Findings,
  since_unexplained: Findings,
  batch: Batch,
) -> SensorSet {
  proved require every equation in equations {
    not equation.involved.is_empty() and equation.is_well_formed()
  }

  if whole.is_unexplained() {
    // Faults that cancel in an equation vouch for each other. So the sensors that agree with no
    // three others are only enough if there are some, and the rest are close.
    lone = whole.implicated.difference(whole.vouched_for)
    is_enough = not lone.is_empty() and are_close(equations, present.difference(lone), batch)
    return if is_enough { lone } else { whole.implicated }
  }

  // Evidence from up to an unexplained fault shows that there may still be one, but not whose it
  // is.
  if since_unexplained.sees_fault() { since_unexplained.explaining } else { whole.implicated }
}

// The sensors under suspicion that would explain the broken equations among the rest, which are
// those that were read and weren't named. It's nobody if leaving them out would cost the motion.
fn Monitor.find_lasting(self, rest: SensorSet, breaks: Breaks) -> SensorSet {
  proved require rest.bits < @plans.size

  if @under_suspicion.intersection(rest).is_empty() { return SensorSet {} }
  findings = Findings.among(@equations, rest, breaks)
  lasting = @under_suspicion.intersection(findings.explaining)
  can_spare = @plans[rest.difference(lasting).bits].estimator is not none
  if can_spare and findings.sees_fault() { lasting } else { SensorSet {} }
}

// The sensors under suspicion that were read, and without which the rest don't span all three axes.
fn Monitor.find_unverified(self, present: SensorSet) -> SensorSet {
  proved require present.bits < @plans.size

  @under_suspicion.intersection(@plans[present.bits].essential)
}
