// Acts on a batch's diagnosis, and makes its report.
part of parity

// Removes the culprit if there is one, and updates the strikes and who's under suspicion.
fn Monitor.act_on(edit self, diagnosis: Diagnosis, missing: SensorSet, rode_out: Bool) {
  proved require @in_use.has_all(diagnosis.culprit)
  proved require not rode_out or @tally.has_room_for(diagnosis.suspects)

  claim (old self).acts_on(diagnosis, self, missing, rode_out)
  claim identical(self, Monitor {
    ..old self,
    in_use: @in_use,
    removed: @removed,
    tally: @tally,
    under_suspicion: @under_suspicion,
  })

  Diagnosis { culprit, suspects, .. } = diagnosis
  if not culprit.is_empty() {
    @in_use = @in_use.difference(culprit)
    @removed = @removed.union(culprit)
    @under_suspicion = SensorSet {}
  }

  healthy = @present(missing).difference(suspects)
  @tally.record(healthy, suspects, rode_out)
  if not rode_out {
    @under_suspicion = @under_suspicion.difference(healthy).union(suspects)
  }
}

// Any culprit has to have been removed already. It's inline for speed.
inline fn Monitor.report(
  self,
  diagnosis: Diagnosis,
  batch: Batch,
  missing: SensorSet,
  rode_out: Bool,
) -> Report {
  proved require @present(missing).has_all(diagnosis.suspects)

  claim @is_report(result, diagnosis, batch, missing) and result.rode_out == rode_out

  present = @present(missing)
  is_settled = diagnosis.suspects.is_empty() and present == @in_use and not @could_relapse()
  proof plan_has_outlooks(self)
  Report {
    motion: @motion(diagnosis, batch, missing),
    healthy: present.difference(diagnosis.suspects),
    suspects: diagnosis.suspects,
    missing: @in_use.intersection(missing),
    removed: @removed,
    excluded: SensorSet.first(@sensors.size).difference(@in_use).difference(@removed),
    identifiable: if is_settled { @plans[@in_use.bits].identifiable } else { SensorSet {} },
    rode_out,
  }
}

// Left to itself, the compiler makes this a call, which adds about 100 instructions to a check.
inline fn Monitor.motion(self, diagnosis: Diagnosis, batch: Batch, missing: SensorSet) -> Motion {
  proved require @present(missing).has_all(diagnosis.suspects)

  spec judged = @without(missing)
  claim judged.is_right_motion(result, diagnosis.suspects, diagnosis.may_be_large, batch)

  Diagnosis { suspects, may_be_large, .. } = diagnosis
  present = @present(missing)
  plan = @plans[present.bits]
  proof more_sensors_still_span(@sensors, present.difference(suspects), present, @min_volume)
  proof plan_has_outlooks(judged)

  // Every broken equation involved any culprit, so the sensors that are left agree.
  if suspects.is_empty() {
    motion = plan.estimator?.motion(batch) else return :unavailable
    return if plan.unchecked.is_empty() { :checked(motion) } else { :unchecked(motion) }
  }

  if @plans[present.difference(suspects).bits].estimator is some(cleared) {
    return :degraded(cleared.motion(batch))
  }

  // A large fault in one identifiable sensor would have been identified, so this one is small. Any
  // other suspect could be wrong by any amount.
  is_small = not may_be_large and plan.identifiable.has_all(suspects)
  if not is_small { return :unavailable }
  :degraded(plan.estimator?.motion(batch) else return :unavailable)
}
