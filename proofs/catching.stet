// The steps of the proofs that faults are caught. In an equation whose other sensors are good, a
// large enough fault outweighs them all and breaks it. The equations that leave it out still hold.
part of parity

spec fn are_others_good(
  equation: Equation,
  id: SensorId,
  sensors: [Sensor],
  history: [Sample],
  start: Int,
  end: Int,
) -> Bool {
  is_complete(sensors, history)
    and equation.is_parity_of(sensors)
    and equation.is_well_formed()
    and equation.involved.has(id)
    and id < sensors.size
    and 0 <= start < end <= history.size
    and every term in equation.terms {
      term.weight == 0 or term.sensor == id or is_good(sensors, term.sensor, history, start, end)
    }
}

proof fn others_are_good(
  equation: Equation,
  id: SensorId,
  sensors: [Sensor],
  good: SensorSet,
  history: [Sample],
  since: Since,
  floor: Int,
  from: Int,
  end: Int,
) {
  require is_complete(sensors, history), equation.is_parity_of(sensors), equation.is_well_formed()
  require equation.involved.has(id), good.union(SensorSet.only(id)).has_all(equation.involved)
  require are_good_since(sensors, good, history, since, floor, end)
  require 0 <= floor <= from < end <= history.size
  require every other: SensorId { not equation.involved.has(other) or since[other] <= from }
  claim are_others_good(equation, id, sensors, history, from, end)

  prove every term in equation.terms {
    term.weight == 0 or term.sensor == id or is_good(sensors, term.sensor, history, from, end)
  } by {
    good_within(sensors, term.sensor, history, max(since[term.sensor], floor), end, from, end)
  }
}

// The other sensors can move a weighted sum by no more than their share of its limit.
proof fn sum_is_near_own_term(
  equation: Equation,
  id: SensorId,
  value: fn(Int) -> Int,
  limit: fn(Int) -> Int,
) {
  require equation.is_well_formed(), equation.involved.has(id)
  require every term in equation.terms {
    term.weight == 0 or term.sensor == id or value(term.sensor).abs() <= limit(term.sensor)
  }

  spec weight = equation.weight_of(id)
  claim (equation.terms.sum(term => term.weight * value(term.sensor)) - weight * value(id)).abs()
    <= equation.terms.sum(term => term.weight.abs() * limit(term.sensor)) - weight.abs() * limit(id)

  t = equation.terms
  prove weight != 0
  if t[0].sensor == id {
    prove weight == t[0].weight
  } else {
    weighted_bound(t[0].weight, value(t[0].sensor), limit(t[0].sensor))
  }

  if t[1].sensor == id {
    prove weight == t[1].weight
  } else {
    weighted_bound(t[1].weight, value(t[1].sensor), limit(t[1].sensor))
  }

  if t[2].sensor == id {
    prove weight == t[2].weight
  } else {
    weighted_bound(t[2].weight, value(t[2].sensor), limit(t[2].sensor))
  }

  if t[3].sensor == id {
    prove weight == t[3].weight
  } else {
    weighted_bound(t[3].weight, value(t[3].sensor), limit(t[3].sensor))
  }
}

spec fn noise_of(sensors: [Sensor], id: Int) -> Int {
  if 0 <= id < sensors.size { sensors[id].noise * whole_count } else { 0 }
}

proof fn residual_is_near_error(
  equation: Equation,
  id: SensorId,
  sensors: [Sensor],
  history: [Sample],
  time: Int,
) {
  require are_others_good(equation, id, sensors, history, time, time + 1)

  spec weight = equation.weight_of(id)
  claim (
    residual_at(equation, history, time) * whole_count - weight * error(sensors, id, history[time])
  ).abs() <= (equation.noise_limit - weight.abs() * sensors[id].noise) * whole_count

  sample = history[time]
  residual_is_errors(equation, sensors, sample)
  sum_is_near_own_term(
    equation,
    id,
    other => error(sensors, other, sample),
    other => noise_of(sensors, other),
  )
  prove equation.terms.sum(term => term.weight.abs() * noise_of(sensors, term.sensor))
    == equation.noise_limit * whole_count
}

proof fn error_breaks_equation(
  equation: Equation,
  id: SensorId,
  sensors: [Sensor],
  history: [Sample],
  time: Int,
  size: Int,
) {
  require are_others_good(equation, id, sensors, history, time, time + 1)
  require error_breaks(size, sensors[id], equation, id)
  require error(sensors, id, history[time]).abs() >= size * whole_count
  claim residual_at(equation, history, time).abs() > equation.noise_limit

  residual_is_near_error(equation, id, sensors, history, time)
  mul_monotonic(
    size * whole_count,
    error(sensors, id, history[time]).abs(),
    equation.weight_of(id).abs(),
  )
}

proof fn others_are_good_lately(flight: Flight, id: SensorId, end: Int) {
  require flight.are_others_good(id, end), flight.time < end
  claim flight.are_good_lately(flight.monitor.in_use.difference(SensorSet.only(id)), end)
}

proof fn error_breaks_equations(flight: Flight, id: SensorId, size: Int) {
  require flight.time < flight.history.size, id < flight.monitor.sensors.size
  require flight.are_others_good(id, flight.time + 1)
  require error(flight.monitor.sensors, id, flight.history[flight.time]).abs() >= size * whole_count

  spec monitor = flight.monitor
  spec others = monitor.in_use.difference(SensorSet.only(id))
  claim every at, equation in monitor.equations {
    if equation.exposes(monitor.in_use, id)
        and error_breaks(size, monitor.sensors[id], equation, id) {
      monitor.lately().breaks(at, pad(flight.history[flight.time].readings))
    }
  } by {
    others_are_good_lately(flight, id, flight.time + 1)
    others_are_good(
      equation,
      id,
      monitor.sensors,
      others,
      flight.history,
      flight.since,
      flight.blame_since,
      flight.time,
      flight.time + 1,
    )
    error_breaks_equation(equation, id, monitor.sensors, flight.history, flight.time, size)
  }
}

// Older evidence that isn't near its limit breaks no equation that the recent evidence doesn't.
proof fn older_evidence_is_quiet(monitor: Monitor, batch: Batch) {
  require not monitor.could_relapse()
  claim every at in 0..monitor.equations.size {
    if monitor.overall().breaks(at, batch) { monitor.lately().breaks(at, batch) }
  }
}

proof fn only_fault_explains(flight: Flight, id: SensorId) {
  require flight.time < flight.history.size, flight.are_others_good(id, flight.time + 1)

  spec monitor = flight.monitor
  spec batch = pad(flight.history[flight.time].readings)
  claim if monitor.overall().sees_fault(batch) { monitor.overall().explains(id, batch) }

  others = monitor.in_use.difference(SensorSet.only(id))
  if flight.are_good_throughout(others, flight.time + 1) {
    good_equations_hold(
      monitor,
      monitor.overall(),
      others,
      flight.history,
      flight.since,
      0,
      flight.time,
    )
  } else {
    good_equations_hold(
      monitor,
      monitor.lately(),
      others,
      flight.history,
      flight.since,
      flight.blame_since,
      flight.time,
    )
    older_evidence_is_quiet(monitor, batch)
  }

  bad_sensor_explains(monitor.overall(), others, id, batch)
}

proof fn broken_equations_name(monitor: Monitor, id: SensorId, batch: Batch) {
  require monitor.lately().sees_fault(batch)
  require if monitor.overall().sees_fault(batch) { monitor.overall().explains(id, batch) }
  claim is_named(monitor.overall(), monitor.lately(), id, batch)
  claim not monitor.overall().is_unexplained(batch) and monitor.in_use.has(id)

  recent_shows_no_more(monitor, batch)
}

proof fn identifiable_is_checked(equations: [Equation], in_use: SensorSet, id: SensorId) {
  claim if is_identifiable(equations, in_use, id) { is_checked(equations, in_use, id) }

  prove if is_identifiable(equations, in_use, id) {
    is_told_from(equations, in_use, id, if id == 0 { 1 } else { 0 })
  }
}

proof fn broken_equations_single_out(ledger: Ledger, id: SensorId, batch: Batch) {
  require is_identifiable(ledger.equations, ledger.in_use, id)
  require every at, equation in ledger.equations {
    if equation.exposes(ledger.in_use, id) { ledger.breaks(at, batch) }
  }

  claim not ledger.clears(id, batch)

  identifiable_is_checked(ledger.equations, ledger.in_use, id)
}
