// Small facts that the proofs of several laws use.
part of parity

// The evidence since the last unexplained fault breaks no equation that the whole doesn't.
proof fn excerpt_shows_no_more(monitor: Monitor, batch: Batch) {
  spec whole = monitor.ledger(:whole)
  spec since_unexplained = monitor.ledger(:since_unexplained)
  claim if since_unexplained.sees_fault(batch) { whole.sees_fault(batch) }
  claim if since_unexplained.is_unexplained(batch) { whole.is_unexplained(batch) }
  claim every id: SensorId {
    if whole.explains(id, batch) { since_unexplained.explains(id, batch) }
  }

  claim every id: SensorId {
    if whole.vouches_for(id, batch) { since_unexplained.vouches_for(id, batch) }
  }

  claim every id: SensorId {
    if whole.clears(id, batch) { since_unexplained.clears(id, batch) }
  }

  prove every at in 0..monitor.equations.size {
    if since_unexplained.breaks(at, batch) { whole.breaks(at, batch) }
  }
}

proof fn stays_nested(before: Monitor, next: Dossier, batch: Batch, lost: SensorSet) {
  spec (whole, later) = (before.ledger(:whole), before.ledger(:since_unexplained))

  require whole.becomes(batch, lost, next.whole), whole.leaves_the_rest(next.whole)
  require if next.since_unexplained.is_apart {
    later.becomes(batch, lost, next.since_unexplained.evidence)
      and later.leaves_the_rest(next.since_unexplained.evidence)
  }

  claim next.is_nested()
}

proof fn full_batch_excludes_nobody(monitor: Monitor, missing: SensorSet) {
  claim monitor.has_gap(missing) == (monitor.present(missing) != monitor.in_use)
  claim if not monitor.has_gap(missing) { identical(monitor.without(missing), monitor) }
}

proof fn more_sensors_still_span(
  sensors: [Sensor],
  some_of: SensorSet,
  all: SensorSet,
  min_volume: MinVolume,
) {
  require all.has_all(some_of)
  claim if has_solid_triple(sensors, some_of, min_volume) {
    has_solid_triple(sensors, all, min_volume)
  }
}

proof fn scales(factor: Int, a: Int, b: Int, c: Int, d: Int, total: Int) {
  require a + b + c + d == total
  claim factor * a + factor * b + factor * c + factor * d == factor * total
}

proof fn weighted_bound(weight: Int, value: Int, limit: Int) {
  require weight == 0 or value.abs() <= limit
  claim -(weight.abs() * limit) <= weight * value <= weight.abs() * limit
}

// One reading that's within its sensor's noise is within its drift limit too, and so is a residual.
proof fn noise_is_within_drift(equation: Equation, sensors: [Sensor]) {
  require equation.is_parity_of(sensors)
  require every declared in sensors { is_allowed(declared) }
  claim equation.noise_limit <= equation.bias_limit + equation.wander_limit

  t = equation.terms
  term_is_within_drift(t[0].weight.abs(), sensors[t[0].sensor])
  term_is_within_drift(t[1].weight.abs(), sensors[t[1].sensor])
  term_is_within_drift(t[2].weight.abs(), sensors[t[2].sensor])
  term_is_within_drift(t[3].weight.abs(), sensors[t[3].sensor])
}

proof fn term_is_within_drift(size: Int, declared: Sensor) {
  spec drift = declared.drift_limit()

  require size >= 0, drift.bias + drift.wander >= declared.noise

  claim size * declared.noise <= size * drift.bias + size * drift.wander
}
