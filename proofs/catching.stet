// The steps of the proofs that faults are caught. In an equation whose other sensors are good, a
// large enough fault outweighs them all and breaks it. The equations that leave it out still hold.
part of parity

spec fn are_others_good(
  equation: Equation,
  id: SensorId,
  sensors: [Sensor],
  history: [Sample],
  start: Int,
  end: Int,
) -> Bool {
  is_complete(sensors, history)
    and equation.is_parity_of(sensors)
    and equation.is_well_formed()
    and equation.involved.has(id)
    and id < sensors.size
    and start < end
    and has_limits(sensors, history, start, end)
    and every term in equation.terms {
      term.weight == 0 or term.sensor == id or is_good(term.sensor, history, start, end)
    }
}

proof fn others_are_good(
  equation: Equation,
  id: SensorId,
  sensors: [Sensor],
  good: SensorSet,
  history: [Sample],
  since: Since,
  floor: Int,
  from: Int,
  end: Int,
) {
  require is_complete(sensors, history), equation.is_parity_of(sensors), equation.is_well_formed()
  require equation.involved.has(id), good.union(SensorSet.only(id)).has_all(equation.involved)
  require are_good_since(good, history, since, floor, end)
  require 0 <= floor <= from < end, has_limits(sensors, history, from, end)
  require every other: SensorId { not equation.involved.has(other) or since[other] <= from }
  claim are_others_good(equation, id, sensors, history, from, end)

  prove every term in equation.terms {
    term.weight == 0 or term.sensor == id or is_good(term.sensor, history, from, end)
  }
}

// The other sensors can move a weighted sum by no more than their share of its limit.
proof fn sum_is_near_own_term(
  equation: Equation,
  id: SensorId,
  value: fn(Int) -> Int,
  limit: fn(Int) -> Int,
) {
  require equation.is_well_formed(), equation.involved.has(id)
  require every term in equation.terms {
    term.weight == 0 or term.sensor == id or value(term.sensor).abs() <= limit(term.sensor)
  }

  spec weight = equation.weight_of(id)
  claim (equation.terms.sum(term => term.weight * value(term.sensor)) - weight * value(id)).abs()
    <= equation.terms.sum(term => term.weight.abs() * limit(term.sensor)) - weight.abs() * limit(id)

  t = equation.terms
  prove weight != 0
  if t[0].sensor == id {
    prove weight == t[0].weight
  } else {
    weighted_bound(t[0].weight, value(t[0].sensor), limit(t[0].sensor))
  }

  if t[1].sensor == id {
    prove weight == t[1].weight
  } else {
    weighted_bound(t[1].weight, value(t[1].sensor), limit(t[1].sensor))
  }

  if t[2].sensor == id {
    prove weight == t[2].weight
  } else {
    weighted_bound(t[2].weight, value(t[2].sensor), limit(t[2].sensor))
  }

  if t[3].sensor == id {
    prove weight == t[3].weight
  } else {
    weighted_bound(t[3].weight, value(t[3].sensor), limit(t[3].sensor))
  }
}

proof fn residual_is_near_error(
  equation: Equation,
  id: SensorId,
  sensors: [Sensor],
  history: [Sample],
  time: Int,
) {
  require are_others_good(equation, id, sensors, history, time, time + 1)

  spec weight = equation.weight_of(id)
  claim (
    residual_at(equation, history, time) * whole_count - weight * error(id, history[time])
  ).abs() <= (equation.noise_limit - weight.abs() * sensors[id].noise) * whole_count

  sample = history[time]
  residual_is_errors(equation, sensors, sample)
  sum_is_near_own_term(
    equation,
    id,
    other => error(other, sample),
    other => noise_of(sensors, other),
  )
  limits_add_up(equation, sensors)
}

proof fn error_breaks_equation(
  equation: Equation,
  id: SensorId,
  sensors: [Sensor],
  history: [Sample],
  time: Int,
  size: Int,
) {
  require are_others_good(equation, id, sensors, history, time, time + 1)
  require error_breaks(size, sensors[id], equation, id)
  require error(id, history[time]).abs() >= size * whole_count
  claim residual_at(equation, history, time).abs() > equation.noise_limit

  residual_is_near_error(equation, id, sensors, history, time)
  mul_monotonic(size * whole_count, error(id, history[time]).abs(), equation.weight_of(id).abs())
}

proof fn others_are_good_since_suspects(flight: Flight, id: SensorId, end: Int) {
  require flight.are_others_good(id, end) or flight.is_promised(id, end), flight.time < end

  spec others = flight.monitor.in_use.difference(SensorSet.only(id))
  claim are_good_since(others, flight.history, flight.since, flight.quiet_since, end)
}

proof fn error_breaks_equations(flight: Flight, id: SensorId, size: Int) {
  require flight.is_ready(), id < flight.monitor.sensors.size
  require flight.are_others_good(id, flight.time + 1) or flight.is_promised(id, flight.time + 1)
  require error(id, flight.history[flight.time]).abs() >= size * whole_count

  spec monitor = flight.monitor
  spec others = monitor.in_use.difference(SensorSet.only(id))
  claim every at, equation in monitor.equations {
    if equation.exposes(monitor.in_use, id)
        and error_breaks(size, monitor.sensors[id], equation, id) {
      contradicts(equation, monitor.in_use, pad(flight.history[flight.time].readings))
        and monitor.ledger(:since_unexplained).breaks(at, pad(flight.history[flight.time].readings))
        and monitor.ledger(:firm).breaks(at, pad(flight.history[flight.time].readings))
    }
  } by {
    others_are_good_since_suspects(flight, id, flight.time + 1)
    others_are_good(
      equation,
      id,
      monitor.sensors,
      others,
      flight.history,
      flight.since,
      flight.quiet_since,
      flight.time,
      flight.time + 1,
    )
    error_breaks_equation(equation, id, monitor.sensors, flight.history, flight.time, size)
  }
}

// Evidence from up to the last report with suspects breaks no equation unless it's near its limit.
proof fn older_evidence_is_quiet(monitor: Monitor, batch: Batch) {
  require not monitor.could_relapse()
  claim every at in 0..monitor.equations.size {
    if monitor.ledger(:whole).breaks(at, batch) {
      monitor.ledger(:since_suspects).breaks(at, batch)
    }
  }
}

proof fn only_fault_explains(flight: Flight, id: SensorId) {
  require flight.is_ready()
  require flight.are_others_good(id, flight.time + 1) or flight.is_promised(id, flight.time + 1)

  spec monitor = flight.monitor
  spec batch = pad(flight.history[flight.time].readings)
  claim if monitor.ledger(:whole).sees_fault(batch) { monitor.ledger(:whole).explains(id, batch) }

  others = monitor.in_use.difference(SensorSet.only(id))
  if flight.are_good_throughout(others, flight.time + 1) {
    good_equations_hold_in(flight, :whole, others)
  } else if flight.are_others_lastingly_good(id, flight.time + 1) {
    good_equations_hold_in(flight, :since_unexplained, others)
  } else {
    others_are_good_since_suspects(flight, id, flight.time + 1)
    good_equations_hold_in(flight, :since_suspects, others)

    // This is why a report promises nothing while an old fault could relapse.
    older_evidence_is_quiet(monitor, batch)
  }

  bad_sensor_explains(monitor.ledger(:whole), others, id, batch)
}

proof fn broken_equations_name(monitor: Monitor, id: SensorId, batch: Batch) {
  require monitor.ledger(:since_unexplained).sees_fault(batch)
  require if monitor.ledger(:whole).sees_fault(batch) { monitor.ledger(:whole).explains(id, batch) }
  claim is_named(monitor.ledger(:whole), monitor.ledger(:since_unexplained), id, batch)
  claim not monitor.ledger(:whole).is_unexplained(batch) and monitor.in_use.has(id)

  excerpt_shows_no_more(monitor, batch)
}

// A large error is the fault of its sensor alone, with or without the earlier evidence.
proof fn error_is_caught(flight: Flight, id: SensorId, outlook: Outlook) {
  spec monitor = flight.monitor

  require flight.is_next_full(), id < monitor.sensors.size
  require flight.are_others_good(id, flight.time + 1) or flight.is_promised(id, flight.time + 1)
  require is_true_outlook(outlook, monitor.sensors[id], monitor.equations, monitor.in_use, id)
  require outlook is :identifiable(size) | :detectable(size)
    and error(id, flight.history[flight.time]).abs() >= size.error * whole_count

  spec batch = pad(flight.history[flight.time].readings)
  spec alone = monitor.without_evidence()
  claim monitor.in_use.has(id) and not monitor.ledger(:whole).is_unexplained(batch)
  claim is_named(monitor.ledger(:whole), monitor.ledger(:since_unexplained), id, batch)
  claim is_named(alone.ledger(:whole), alone.ledger(:since_unexplained), id, batch)
  claim if outlook is :identifiable(_) {
    not (monitor.ledger(:since_unexplained).clears(id, batch)
      or monitor.ledger(:firm).clears(id, batch))
  }

  claim if outlook is :identifiable(_) {
    alone.may_be_large(batch) and every other: SensorId {
      other == id
        or (monitor.ledger(:whole).clears(other, batch)
          and not is_named(monitor.ledger(:whole), monitor.ledger(:since_unexplained), other, batch)
          and not is_named(alone.ledger(:whole), alone.ledger(:since_unexplained), other, batch))
    }
  }

  claim if outlook is :identifiable(_) {
    monitor.rides_out(batch, flight.history[flight.time].missing) == monitor.has_room(id)
  }

  only_fault_explains(flight, id)
  only_contradictions_break(monitor, batch)
  full_batch_excludes_nobody(monitor, flight.history[flight.time].missing)
  if outlook is :identifiable(size) | :detectable(size) {
    error_breaks_equations(flight, id, size.error)
  }

  if outlook is :identifiable(_) {
    broken_equations_single_out(monitor.ledger(:since_unexplained), id, batch)
    broken_equations_single_out(monitor.ledger(:firm), id, batch)
    broken_equations_single_out(alone.ledger(:whole), id, batch)
  }

  broken_equations_name(monitor, id, batch)
  broken_equations_name(alone, id, batch)
}

// One batch of the jump that `Flight.follow_jump` follows.
fn Flight.check_jump(edit self, id: SensorId, size: FaultSize) -> Report {
  proved require @is_next_full() and id < @monitor.sensors.size and @is_promised(id, @time + 1)
  proved require is_true_outlook(
    :identifiable(size),
    @monitor.sensors[id],
    @monitor.equations,
    @monitor.in_use,
    id,
  )
  proved require error(id, @history[@time]).abs() >= size.error * whole_count

  spec start = old self
  spec others = start.monitor.in_use.difference(SensorSet.only(id))
  claim result.healthy == others and result.rode_out == start.monitor.has_room(id)
  claim start.monitor.is_motion_of(others, result.motion, pad(start.history[start.time].readings))
  claim if result.rode_out {
    @monitor.strikes(id) == start.monitor.strikes(id) + 1
      and @monitor.in_use == start.monitor.in_use
      and @promised == start.promised
      and @quiet_since == start.quiet_since
  } else {
    @monitor.removed.has(id)
  }

  claim @time == start.time + 1 and @history == start.history and @since == start.since
  claim @monitor.tally.tolerance == start.monitor.tally.tolerance
  claim @monitor.sensors == start.monitor.sensors and @monitor.equations == start.monitor.equations
  claim @monitor.plans == start.monitor.plans and @monitor.min_volume == start.monitor.min_volume

  missing = @history[@time].missing
  proof error_is_caught(self, id, :identifiable(size))
  proof unfold Flight.check
  report = @check()

  proof sets_are_equal(report.healthy, others)
  proof if not report.rode_out { sets_are_equal(@monitor.present(missing), others) }

  report
}

proof fn identifiable_is_checked(equations: [Equation], in_use: SensorSet, id: SensorId) {
  claim if is_identifiable(equations, in_use, id) { is_checked(equations, in_use, id) }
}

proof fn spare_tells_apart(monitor: Monitor, id: SensorId) {
  spec others = monitor.in_use.difference(SensorSet.only(id))

  require id < monitor.sensors.size, monitor.in_use.has(id)
  require exposes_among(monitor, monitor.in_use, id),
    has_spare(monitor.sensors, others, monitor.min_volume)

  claim is_identifiable(monitor.equations, monitor.in_use, id)

  prove every other in 0..max_sensors {
    other == id or is_told_from(monitor.equations, monitor.in_use, id, other)
  } by {
    if others.has(other) {
      rest = monitor.in_use.difference(SensorSet.only(other))
      sets_are_equal(rest.difference(SensorSet.only(id)), others.difference(SensorSet.only(other)))
      is_exposed_among_good(monitor, rest, id)
    }
  }
}

proof fn broken_equations_single_out(ledger: Ledger, id: SensorId, batch: Batch) {
  require is_identifiable(ledger.equations, ledger.in_use, id)
  require every at, equation in ledger.equations {
    if equation.exposes(ledger.in_use, id) { ledger.breaks(at, batch) }
  }

  claim not ledger.clears(id, batch)
}

spec fn run_limit_of(sensors: [Sensor], id: Int, length: Int) -> Int {
  if 0 <= id < sensors.size { run_limit(sensors[id], length) } else { 0 }
}

proof fn run_limits_add_up(equation: Equation, sensors: [Sensor], length: Int) {
  require equation.is_parity_of(sensors)
  claim equation.terms.sum(term => term.weight.abs() * run_limit_of(sensors, term.sensor, length))
    == (length * equation.bias_limit + equation.wander_limit) * whole_count

  t = equation.terms
  scales(
    length,
    t[0].weight.abs() * sensors[t[0].sensor].drift_limit().bias,
    t[1].weight.abs() * sensors[t[1].sensor].drift_limit().bias,
    t[2].weight.abs() * sensors[t[2].sensor].drift_limit().bias,
    t[3].weight.abs() * sensors[t[3].sensor].drift_limit().bias,
    equation.bias_limit,
  )
}

// The direction in which a drift moves an equation's residuals.
spec fn raises(drift: Drift, equation: Equation) -> Bool {
  drift.is_up == (equation.weight_of(drift.id) > 0)
}

proof fn excess_is_near_drift(
  equation: Equation,
  drift: Drift,
  sensors: [Sensor],
  history: [Sample],
  from: Int,
  end: Int,
) {
  require are_others_good(equation, drift.id, sensors, history, drift.from, end),
    drift.from <= from < end

  spec id = drift.id
  spec length = end - from
  spec weight = equation.weight_of(id).abs()
  claim excess(equation, history, raises(drift, equation), from, end) * whole_count
    >= weight * signed(drift.is_up, run_error(id, history, from, end))
      + weight * run_limit(sensors[id], length)
      - (2 * length * equation.bias_limit + equation.wander_limit) * whole_count

  prove every term in equation.terms {
    if term.weight != 0 and term.sensor != id {
      run_error(term.sensor, history, from, end).abs() <= run_limit_of(sensors, term.sensor, length)
    }
  } by {
    good_run_is_bounded(sensors, term.sensor, history, drift.from, from, end)
  }

  sum_is_near_own_term(
    equation,
    id,
    other => run_error(other, history, from, end),
    other => run_limit_of(sensors, other, length),
  )
  run_limits_add_up(equation, sensors, length)
  excess_is_errors(equation, sensors, history, raises(drift, equation), from, end)
}

// A stretch that keeps up the outlook's rate outweighs the biases, with the wander left aside.
proof fn rate_outweighs(
  total: Int,
  rate: Int,
  length: Int,
  weight: Int,
  limit: Int,
  own_limit: Int,
) {
  require length > 0,
    total >= length * rate * whole_count,
    outweighs(rate, weight, limit, own_limit)
  claim weight.abs() * total > length * (2 * limit - weight.abs() * own_limit) * whole_count
}

proof fn stretch_keeps_evidence(
  equation: Equation,
  drift: Drift,
  sensors: [Sensor],
  history: [Sample],
  rate: Int,
  from: Int,
  end: Int,
) {
  require are_others_good(equation, drift.id, sensors, history, drift.from, end),
    drift.from <= from < end
  require drift_breaks(rate, sensors[drift.id], equation, drift.id)
  require drift.surplus(history, rate, from, end) >= 0
  claim excess(equation, history, raises(drift, equation), from, end) > -equation.wander_limit

  (weight, own) = (equation.weight_of(drift.id), sensors[drift.id].drift_limit())
  total = signed(drift.is_up, run_error(drift.id, history, from, end))
  excess_is_near_drift(equation, drift, sensors, history, from, end)
  rate_outweighs(total, rate, end - from, weight, equation.bias_limit, own.bias)
}

proof fn drift_breaks_equation(
  evidence: Evidence,
  equation: Equation,
  drift: Drift,
  sensors: [Sensor],
  history: [Sample],
  rate: Int,
  start: Int,
  time: Int,
) {
  require are_others_good(equation, drift.id, sensors, history, drift.from, time + 1)
  require start <= drift.from, has_counted(evidence, equation, history, start, time)
  require drift_breaks(rate, sensors[drift.id], equation, drift.id)
  require drift.keeps_up(history, rate, time + 1),
    drift.outlasts(equation, sensors, history, time + 1)
  claim evidence.is_broken_by(equation, equation.residual(pad(history[time].readings)))

  is_up = raises(drift, equation)
  prove every later in drift.from..time + 1 {
    excess(equation, history, is_up, later, time + 1) > -equation.wander_limit
  } by {
    stretch_keeps_evidence(equation, drift, sensors, history, rate, later, time + 1)
  }

  excess_is_near_drift(equation, drift, sensors, history, drift.from, time + 1)
  level_stays_high(equation, history, is_up, start, drift.from, time, time + 1)
}

// This kind of evidence covers all of the drift, and the good sensors are good since `good_floor`.
proof fn drift_breaks_equations(
  flight: Flight,
  kind: Kind,
  drift: Drift,
  good: SensorSet,
  good_floor: Int,
  among: SensorSet,
  rate: Int,
) {
  require flight.is_ready(), flight.has_lasted(drift, among, rate)
  require flight.past().floor(kind) <= drift.from
  require 0 <= good_floor <= drift.from, good.union(SensorSet.only(drift.id)).has_all(among)
  require are_good_since(good, flight.history, flight.since, good_floor, flight.time + 1)
  require drift.id < flight.monitor.sensors.size

  spec ledger = flight.monitor.ledger(kind)
  spec floor = max(flight.past().floor(kind), flight.full_since)
  spec sensors = flight.monitor.sensors
  spec history = flight.history
  claim every at, equation in ledger.equations {
    if equation.exposes(among, drift.id)
        and drift_breaks(rate, sensors[drift.id], equation, drift.id) {
      ledger.breaks(at, pad(history[flight.time].readings))
    }
  } by {
    others_are_good(
      equation,
      drift.id,
      sensors,
      good,
      history,
      flight.since,
      good_floor,
      drift.from,
      flight.time + 1,
    )
    drift_breaks_equation(
      ledger.evidence[at],
      equation,
      drift,
      sensors,
      history,
      rate,
      start_of(equation, flight.since, floor),
      flight.time,
    )
  }
}

proof fn lasting_drift_is_caught(flight: Flight, drift: Drift, outlook: Outlook) {
  spec monitor = flight.monitor
  spec id = drift.id

  require flight.is_ready(), id < monitor.sensors.size, flight.blame_since <= drift.from
  require flight.are_others_good(id, flight.time + 1)
  require is_true_outlook(outlook, monitor.sensors[id], monitor.equations, monitor.in_use, id)

  spec batch = pad(flight.history[flight.time].readings)
  claim if outlook is :identifiable(size) | :detectable(size)
      and flight.has_lasted(drift, monitor.in_use, size.drift) {
    monitor.in_use.has(id)
      and is_named(monitor.ledger(:whole), monitor.ledger(:since_unexplained), id, batch)
      and not monitor.ledger(:whole).is_unexplained(batch)
      and (outlook is :detectable(_)
        or not (monitor.ledger(:since_unexplained).clears(id, batch)
          or monitor.ledger(:firm).clears(id, batch)))
  }

  if outlook is :identifiable(size) | :detectable(size)
      and flight.has_lasted(drift, monitor.in_use, size.drift) {
    others = monitor.in_use.difference(SensorSet.only(id))
    only_fault_explains(flight, id)
    (blame, in_use) = (flight.blame_since, monitor.in_use)
    drift_breaks_equations(flight, :since_unexplained, drift, others, blame, in_use, size.drift)
    drift_breaks_equations(flight, :firm, drift, others, blame, in_use, size.drift)
    if outlook is :identifiable(_) {
      broken_equations_single_out(monitor.ledger(:since_unexplained), id, batch)
      broken_equations_single_out(monitor.ledger(:firm), id, batch)
    }

    broken_equations_name(monitor, id, batch)
  }
}

proof fn witnessed_drift_is_seen(flight: Flight, drift: Drift, good: SensorSet, outlook: Outlook) {
  spec (monitor, id) = (flight.monitor, drift.id)
  spec among = good.union(SensorSet.only(id))

  require flight.is_ready(), id < monitor.sensors.size
  require is_true_outlook(outlook, monitor.sensors[id], monitor.equations, among, id)
  require outlook is :identifiable(size) | :detectable(size)
    and flight.has_lasted(drift, among, size.drift)
  require are_good_since(good, flight.history, flight.since, drift.from, flight.time + 1)

  spec next = flight.history[flight.time]
  claim monitor.without(next.missing).ledger(:whole).sees_fault(pad(next.readings))

  if outlook is :identifiable(size) | :detectable(size) {
    drift_breaks_equations(flight, :whole, drift, good, drift.from, among, size.drift)
  }

  identifiable_is_checked(monitor.equations, among, id)
  full_batch_excludes_nobody(monitor, next.missing)
}

proof fn lone_fault_spares_others(flight: Flight, id: SensorId) {
  require flight.is_ready(), flight.are_others_good(id, flight.time + 1)

  spec whole = flight.monitor.ledger(:whole)
  spec batch = pad(flight.history[flight.time].readings)
  claim not whole.is_unexplained(batch)
  claim every other: SensorId { other == id or whole.clears(other, batch) }

  only_fault_explains(flight, id)
}

proof fn others_stay_good(start: Flight, now: Flight, id: SensorId, end: Int) {
  require start.are_others_lastingly_good(id, end), now.time < end
  require now.history == start.history
  require now.monitor.in_use == start.monitor.in_use,
    now.since == start.since,
    now.blame_since == start.blame_since
  require start.monitor.dossier.since_unexplained.is_apart
    or not now.monitor.dossier.since_unexplained.is_apart
  claim now.are_others_good(id, now.time + 1)
}

proof fn run_error_splits(id: Int, history: [Sample], from: Int, middle: Int, to: Int) {
  require 0 <= from <= middle <= to <= history.size
  decreases middle - from
  claim run_error(id, history, from, to)
    == run_error(id, history, from, middle) + run_error(id, history, middle, to)

  if from < middle { run_error_splits(id, history, from + 1, middle, to) }
}

proof fn surplus_outlasts(
  equation: Equation,
  drift: Drift,
  sensors: [Sensor],
  history: [Sample],
  rate: Int,
  allowance: Int,
  end: Int,
) {
  require drift.id < sensors.size, drift.from < end
  require drift_breaks(rate, sensors[drift.id], equation, drift.id)
  require outweighs(
    allowance,
    equation.weight_of(drift.id),
    equation.wander_limit,
    sensors[drift.id].drift_limit().wander,
  )
  require drift.surplus(history, rate, drift.from, end) >= allowance * whole_count
  claim drift.outlasts(equation, sensors, history, end)

  total = signed(drift.is_up, run_error(drift.id, history, drift.from, end))
  rate_outweighs(
    total - allowance * whole_count,
    rate,
    end - drift.from,
    equation.weight_of(drift.id),
    equation.bias_limit,
    sensors[drift.id].drift_limit().bias,
  )
}

proof fn first_surplus_has_lasted(flight: Flight, drift: Drift, size: FaultSize, allowance: Int) {
  spec monitor = flight.monitor
  spec end = flight.time + 1

  require drift.from < end <= flight.history.size, monitor.is_allowance(drift.id, allowance)
  require every id: SensorId { flight.since[id] <= drift.from }
  require flight.full_since <= drift.from, flight.is_next_counted()
  require breaks_all(size, monitor.sensors[drift.id], monitor.equations, monitor.in_use, drift.id)
  require every earlier in drift.from..end {
    drift.surplus(flight.history, size.drift, drift.from, earlier) < allowance * whole_count
  }

  spec is_reached =
    drift.surplus(flight.history, size.drift, drift.from, end) >= allowance * whole_count
  claim if is_reached { flight.has_lasted(drift, monitor.in_use, size.drift) }

  if is_reached {
    prove every later in drift.from..end {
      drift.surplus(flight.history, size.drift, later, end) >= 0
    } by {
      run_error_splits(drift.id, flight.history, drift.from, later, end)
    }

    prove every equation in monitor.equations {
      if equation.exposes(monitor.in_use, drift.id) {
        drift.outlasts(equation, monitor.sensors, flight.history, end)
      }
    } by {
      surplus_outlasts(equation, drift, monitor.sensors, flight.history, size.drift, allowance, end)
    }
  }
}
