// The steps of the proofs about glitches that are ridden out.
part of parity

// One reading that's within its sensor's noise is within its drift limit too, and so is a residual.
proof fn noise_is_within_drift(equation: Equation, sensors: [Sensor]) {
  require equation.is_parity_of(sensors)
  require every declared in sensors { is_allowed(declared) }
  claim equation.noise_limit <= equation.bias_limit + equation.wander_limit

  t = equation.terms
  term_is_within_drift(t[0].weight.abs(), sensors[t[0].sensor])
  term_is_within_drift(t[1].weight.abs(), sensors[t[1].sensor])
  term_is_within_drift(t[2].weight.abs(), sensors[t[2].sensor])
  term_is_within_drift(t[3].weight.abs(), sensors[t[3].sensor])
}

proof fn term_is_within_drift(size: Int, declared: Sensor) {
  spec drift = declared.drift_limit()

  require size >= 0, drift.bias + drift.wander >= declared.noise

  claim size * declared.noise <= size * drift.bias + size * drift.wander
}

// So with no evidence, a batch breaks just the equations in which it's beyond the noise.
proof fn only_contradictions_break(monitor: Monitor, batch: Batch) {
  claim every at, equation in monitor.equations {
    monitor.without_evidence().ledger(:whole).breaks(at, batch)
      == contradicts(equation, monitor.in_use, batch)
  }
}

proof fn batch_alone_shows_no_more(monitor: Monitor, batch: Batch) {
  spec alone = monitor.without_evidence().ledger(:whole)
  claim alone.sees_fault(batch)
    == any equation in monitor.equations { contradicts(equation, monitor.in_use, batch) }
  claim if alone.sees_fault(batch) { monitor.ledger(:whole).sees_fault(batch) }
  claim every id: SensorId {
    if monitor.ledger(:whole).explains(id, batch) { alone.explains(id, batch) }
  }
}

proof fn lost_batch_shows_nothing(monitor: Monitor, batch: Batch, missing: SensorSet) {
  require missing.has_all(monitor.in_use)
  claim not monitor.without(missing).ledger(:whole).sees_fault(batch)
  claim not monitor.is_doubtful(batch, missing) and not monitor.rides_out(batch, missing)
}

proof fn lost_batches_are_alike(
  a: Ledger,
  b: Ledger,
  next_a: Ledger,
  next_b: Ledger,
  batch: Batch,
  missing: SensorSet,
) {
  require a.is_like(b), missing.has_all(a.in_use)
  require every equation in a.equations { not equation.involved.is_empty() }
  require next_a.equations == a.equations, next_b.equations == a.equations
  require next_a.in_use == a.in_use, next_b.in_use == a.in_use
  require a.becomes(batch, a.in_use, next_a.evidence), b.becomes(batch, missing, next_b.evidence)
  claim next_a.is_like(next_b)
}

// Setting evidence back brings none of it nearer to its limit, and sets none of it apart.
proof fn lost_batch_brings_no_relapse(before: Monitor, after: Monitor, batch: Batch) {
  require after.equations == before.equations, after.in_use == before.in_use
  require before.ledger(:whole).becomes(batch, before.in_use, after.dossier.whole)
  require before.ledger(:since_suspects)
    .becomes(batch, before.in_use, after.ledger(:since_suspects).evidence)
  require before.dossier.since_suspects.is_apart or not after.dossier.since_suspects.is_apart
  claim before.could_relapse() or not after.could_relapse()
}

// A large error is the fault of its sensor alone, with or without the earlier evidence.
proof fn error_is_caught(flight: Flight, id: SensorId, outlook: Outlook) {
  spec monitor = flight.monitor

  require flight.is_next_full(), id < monitor.sensors.size
  require flight.are_others_good(id, flight.time + 1) or flight.is_promised(id, flight.time + 1)
  require is_true_outlook(outlook, monitor.sensors[id], monitor.equations, monitor.in_use, id)
  require outlook is :identifiable(size) | :detectable(size)
    and error(id, flight.history[flight.time]).abs() >= size.error * whole_count

  spec batch = pad(flight.history[flight.time].readings)
  spec alone = monitor.without_evidence()
  claim monitor.in_use.has(id) and not monitor.ledger(:whole).is_unexplained(batch)
  claim is_named(monitor.ledger(:whole), monitor.ledger(:since_unexplained), id, batch)
  claim is_named(alone.ledger(:whole), alone.ledger(:since_unexplained), id, batch)
  claim if outlook is :identifiable(_) {
    not (monitor.ledger(:since_unexplained).clears(id, batch)
      or monitor.ledger(:firm).clears(id, batch))
  }

  claim if outlook is :identifiable(_) {
    alone.may_be_large(batch) and every other: SensorId {
      other == id
        or (monitor.ledger(:whole).clears(other, batch)
          and not is_named(monitor.ledger(:whole), monitor.ledger(:since_unexplained), other, batch)
          and not is_named(alone.ledger(:whole), alone.ledger(:since_unexplained), other, batch))
    }
  }

  claim if outlook is :identifiable(_) {
    monitor.rides_out(batch, flight.history[flight.time].missing) == monitor.has_room(id)
  }

  only_fault_explains(flight, id)
  only_contradictions_break(monitor, batch)
  full_batch_excludes_nobody(monitor, flight.history[flight.time].missing)
  if outlook is :identifiable(size) | :detectable(size) {
    error_breaks_equations(flight, id, size.error)
  }

  if outlook is :identifiable(_) {
    broken_equations_single_out(monitor.ledger(:since_unexplained), id, batch)
    broken_equations_single_out(monitor.ledger(:firm), id, batch)
    broken_equations_single_out(alone.ledger(:whole), id, batch)
  }

  broken_equations_name(monitor, id, batch)
  broken_equations_name(alone, id, batch)
}
