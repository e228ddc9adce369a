// The steps of the proof that good sensors are safe. An equation among them has only their errors
// in its residuals, so no run of them fills its evidence, and it never breaks. Then either it
// vouches for each good sensor, or the one bad sensor is in every equation that does break.
part of parity

// An equation that holds among all the sensors in use still does if some are missing.
proof fn gap_shows_no_more(monitor: Monitor, missing: SensorSet, batch: Batch) {
  spec judged = monitor.without(missing)
  claim if monitor.ledger(:whole).holds_among(monitor.in_use, batch) {
    not judged.ledger(:whole).sees_fault(batch)
  }
}

spec fn run_residual(equation: Equation, history: [Sample], from: Int, to: Int) -> Int {
  equation.terms.sum(term => term.weight * run_error(term.sensor, history, from, to))
}

spec fn is_good_equation(
  equation: Equation,
  sensors: [Sensor],
  history: [Sample],
  start: Int,
  end: Int,
) -> Bool {
  is_complete(sensors, history)
    and equation.is_parity_of(sensors)
    and every term in equation.terms {
      term.weight == 0 or is_good(term.sensor, history, start, end)
    }
}

proof fn term_error(term: Term, sensors: [Sensor], sample: Sample) {
  require term.sensor < sensors.size <= max_sensors, sample.readings.size == sensors.size
  require point_alike(sample.sensors, sensors)

  spec d = sensors[term.sensor].direction
  claim term.weight * error(term.sensor, sample)
    == term.weight * pad(sample.readings)[term.sensor] * whole_count
      - term.weight * d.x * sample.motion[0]
      - term.weight * d.y * sample.motion[1]
      - term.weight * d.z * sample.motion[2]
}

// The motion cancels, so a residual is the weighted sum of the errors.
proof fn residual_is_errors(equation: Equation, sensors: [Sensor], sample: Sample) {
  require equation.is_parity_of(sensors), sample.readings.size == sensors.size <= max_sensors
  require point_alike(sample.sensors, sensors)
  claim equation.residual(pad(sample.readings)) * whole_count
    == equation.terms.sum(term => term.weight * error(term.sensor, sample))

  term_error(equation.terms[0], sensors, sample)
  term_error(equation.terms[1], sensors, sample)
  term_error(equation.terms[2], sensors, sample)
  term_error(equation.terms[3], sensors, sample)
  t = equation.terms
  (p, q) = (sensors[t[0].sensor].direction, sensors[t[1].sensor].direction)
  (r, s) = (sensors[t[2].sensor].direction, sensors[t[3].sensor].direction)
  scales(
    sample.motion[0],
    t[0].weight * p.x,
    t[1].weight * q.x,
    t[2].weight * r.x,
    t[3].weight * s.x,
    0,
  )
  scales(
    sample.motion[1],
    t[0].weight * p.y,
    t[1].weight * q.y,
    t[2].weight * r.y,
    t[3].weight * s.y,
    0,
  )
  scales(
    sample.motion[2],
    t[0].weight * p.z,
    t[1].weight * q.z,
    t[2].weight * r.z,
    t[3].weight * s.z,
    0,
  )
}

// An equation's limits, in the units of an error.
proof fn limits_add_up(equation: Equation, sensors: [Sensor]) {
  require equation.has_limits_of(sensors)

  spec terms = equation.terms
  claim terms.sum(term => term.weight.abs() * noise_of(sensors, term.sensor))
    == equation.noise_limit * whole_count
  claim terms.sum(term => term.weight.abs() * bias_of(sensors, term.sensor))
    == equation.bias_limit * whole_count
  claim terms.sum(term => term.weight.abs() * wander_of(sensors, term.sensor))
    == equation.wander_limit * whole_count
}

proof fn residual_is_bounded(
  equation: Equation,
  sensors: [Sensor],
  history: [Sample],
  start: Int,
  time: Int,
) {
  require is_complete(sensors, history), equation.is_parity_of(sensors)
  require 0 <= start <= time, has_limits(sensors, history, time, time + 1)
  require stays_within_noise(equation, history, start, time + 1)
  claim residual_at(equation, history, time).abs() <= equation.noise_limit

  (t, sample) = (equation.terms, history[time])
  residual_is_errors(equation, sensors, sample)
  limits_add_up(equation, sensors)
  weighted_bound(t[0].weight, error(t[0].sensor, sample), noise_of(sensors, t[0].sensor))
  weighted_bound(t[1].weight, error(t[1].sensor, sample), noise_of(sensors, t[1].sensor))
  weighted_bound(t[2].weight, error(t[2].sensor, sample), noise_of(sensors, t[2].sensor))
  weighted_bound(t[3].weight, error(t[3].sensor, sample), noise_of(sensors, t[3].sensor))
}

proof fn steady_limits_add_up(sensors: [Sensor], id: Int, history: [Sample], from: Int, to: Int) {
  require 0 <= id < sensors.size, has_limits(sensors, history, from, to)
  decreases to - from
  claim run_bias(id, history, from, to) == (to - from) * bias_of(sensors, id)
  claim run_wander(id, history, from, to) <= wander_of(sensors, id)

  if from < to { steady_limits_add_up(sensors, id, history, from + 1, to) }
}

proof fn good_run_is_bounded(
  sensors: [Sensor],
  id: Int,
  history: [Sample],
  start: Int,
  from: Int,
  to: Int,
) {
  require is_good(id, history, start, to), start <= from < to
  require 0 <= id < sensors.size, has_limits(sensors, history, from, to)
  claim run_error(id, history, from, to).abs() <= run_limit(sensors[id], to - from)

  steady_limits_add_up(sensors, id, history, from, to)
}

proof fn run_starts_with_residual(
  equation: Equation,
  sensors: [Sensor],
  history: [Sample],
  time: Int,
  to: Int,
) {
  require is_complete(sensors, history),
    equation.is_parity_of(sensors),
    0 <= time < to <= history.size
  claim run_residual(equation, history, time, to)
    == equation.residual(pad(history[time].readings)) * whole_count
      + run_residual(equation, history, time + 1, to)

  residual_is_errors(equation, sensors, history[time])
}

proof fn excess_is_errors(
  equation: Equation,
  sensors: [Sensor],
  history: [Sample],
  is_up: Bool,
  from: Int,
  to: Int,
) {
  require is_complete(sensors, history),
    equation.is_parity_of(sensors),
    0 <= from <= to <= history.size
  decreases to - from
  claim (excess(equation, history, is_up, from, to) + (to - from) * equation.bias_limit)
      * whole_count
    == signed(is_up, run_residual(equation, history, from, to))

  if from < to {
    run_starts_with_residual(equation, sensors, history, from, to)
    excess_is_errors(equation, sensors, history, is_up, from + 1, to)
  }
}

// What a good sensor has spent leaves room for the rest of any run, under that run's largest
// wander.
proof fn spent_stays_low(id: Int, history: [Sample], is_up: Bool, start: Int, time: Int, end: Int) {
  require is_good(id, history, start, end), start <= time < end
  decreases time - start
  claim spent(id, history, is_up, start, time, wander_of(history[time].sensors, id))
      + signed(is_up, run_error(id, history, time, end))
    <= run_bias(id, history, time, end) + run_wander(id, history, time, end)

  if start < time { spent_stays_low(id, history, is_up, start, time - 1, end) }
}

proof fn good_share_is_low(
  term: Term,
  sensors: [Sensor],
  history: [Sample],
  is_up: Bool,
  start: Int,
  time: Int,
) {
  require 0 <= start <= time, has_limits(sensors, history, time, time + 1)
  require term.weight == 0 or is_good(term.sensor, history, start, time + 1)
  claim share(term, sensors, history, is_up, start, time + 1)
    <= term.weight.abs() * wander_of(sensors, term.sensor)

  if term.weight != 0 {
    spent_stays_low(term.sensor, history, is_up == (term.weight > 0), start, time, time + 1)
  }
}

proof fn good_shares_are_low(
  equation: Equation,
  sensors: [Sensor],
  history: [Sample],
  is_up: Bool,
  start: Int,
  time: Int,
) {
  require is_good_equation(equation, sensors, history, start, time + 1)
  require 0 <= start <= time, has_limits(sensors, history, time, time + 1)
  claim shares(equation, sensors, history, is_up, start, time)
      + step(equation, history, is_up, time) * whole_count
    <= equation.wander_limit * whole_count

  shares_grow(equation, sensors, history, is_up, start, time)
  limits_add_up(equation, sensors)
  good_share_is_low(equation.terms[0], sensors, history, is_up, start, time)
  good_share_is_low(equation.terms[1], sensors, history, is_up, start, time)
  good_share_is_low(equation.terms[2], sensors, history, is_up, start, time)
  good_share_is_low(equation.terms[3], sensors, history, is_up, start, time)
}

proof fn good_equation_holds(
  evidence: Evidence,
  equation: Equation,
  sensors: [Sensor],
  history: [Sample],
  start: Int,
  time: Int,
) {
  require is_good_equation(equation, sensors, history, start, time + 1)
  require 0 <= start <= time, has_limits(sensors, history, time, time + 1)
  require is_justified(evidence, equation, sensors, history, start, time)
  claim not evidence.is_broken_by(equation, equation.residual(pad(history[time].readings)))

  residual_is_bounded(equation, sensors, history, start, time)
  good_shares_are_low(equation, sensors, history, true, start, time)
  good_shares_are_low(equation, sensors, history, false, start, time)
}

proof fn good_in_part(
  sensors: [Sensor],
  good: SensorSet,
  history: [Sample],
  since: Since,
  floor: Int,
  time: Int,
) {
  require are_good(sensors, good, history), 0 <= floor <= time < history.size
  require every id: SensorId { since[id] <= time }
  claim are_good_since(good, history, since, floor, time + 1)
}

proof fn equation_is_good(
  equation: Equation,
  sensors: [Sensor],
  good: SensorSet,
  history: [Sample],
  since: Since,
  floor: Int,
  time: Int,
) {
  require is_complete(sensors, history),
    equation.is_parity_of(sensors),
    good.has_all(equation.involved)
  require are_good_since(good, history, since, floor, time + 1), 0 <= floor <= time
  require every id: SensorId { since[id] <= time }

  spec start = start_of(equation, since, floor)
  claim 0 <= start <= time and is_good_equation(equation, sensors, history, start, time + 1)
}

// Whether the batch breaks no equation that has only these sensors.
spec fn Ledger.holds_among(self, good: SensorSet, batch: Batch) -> Bool {
  every at in 0..@equations.size {
    if good.has_all(@equations[at].involved) { not @breaks(at, batch) }
  }
}

proof fn good_equations_hold(
  monitor: Monitor,
  ledger: Ledger,
  good: SensorSet,
  history: [Sample],
  since: Since,
  floor: Int,
  time: Int,
) {
  require is_complete(monitor.sensors, history),
    has_limits(monitor.sensors, history, time, time + 1)
  require 0 <= floor <= time, every id: SensorId { since[id] <= time }
  require ledger.equations == monitor.equations,
    ledger.is_at_most_replay(monitor.sensors, history, since, floor, time)

  spec batch = pad(history[time].readings)
  claim if are_good_since(good, history, since, floor, time + 1) { ledger.holds_among(good, batch) }

  if are_good_since(good, history, since, floor, time + 1) {
    prove every at, equation in ledger.equations {
      if good.has_all(equation.involved) and ledger.in_use.has_all(equation.involved) {
        not ledger.breaks(at, batch)
      }
    } by {
      equation_is_good(equation, monitor.sensors, good, history, since, floor, time)
      good_equation_holds(
        ledger.evidence[at],
        equation,
        monitor.sensors,
        history,
        start_of(equation, since, floor),
        time,
      )
    }
  }
}

// The same, for one kind of a flight's evidence, in its next batch.
proof fn good_equations_hold_in(flight: Flight, kind: Kind, good: SensorSet) {
  require flight.is_ready()

  spec ledger = flight.monitor.ledger(kind)
  spec floor = flight.past().floor(kind)
  spec history = flight.history
  claim if are_good_since(good, history, flight.since, floor, flight.time + 1) {
    ledger.holds_among(good, pad(history[flight.time].readings))
  }

  good_equations_hold(flight.monitor, ledger, good, history, flight.since, floor, flight.time)
}

proof fn good_are_cleared(monitor: Monitor, ledger: Ledger, good: SensorSet, batch: Batch) {
  require ledger.equations == monitor.equations, ledger.in_use == monitor.in_use
  require ledger.evidence.size == ledger.equations.size
  claim if monitor.in_use.has_all(good)
      and ledger.holds_among(good, batch)
      and (is_all_but_one(monitor.in_use, good)
        or has_spare(monitor.sensors, good, monitor.min_volume)) {
    every id: SensorId {
      if good.has(id) { ledger.clears(id, batch) }
    }
  } by {
    prove every id: SensorId {
      if good.has(id) { ledger.clears(id, batch) }
    } by {
      if is_all_but_one(monitor.in_use, good) {
        prove every bad: SensorId {
          if good.union(SensorSet.only(bad)).has_all(monitor.in_use) { ledger.clears(id, batch) }
        } by {
          bad_sensor_explains(ledger, good, bad, batch)
        }
      } else {
        is_exposed_among_good(monitor, good, id)
        good_equation_vouches(monitor, ledger, good, id, batch)
      }
    }
  }
}

// So the flight's next batch clears each of them, unless it has a gap and can remove nobody.
proof fn good_sensors_are_kept(flight: Flight, good: SensorSet) {
  require flight.is_ready()

  spec monitor = flight.monitor
  spec next = flight.history[flight.time]
  spec judged = monitor.without(next.missing).ledger(:since_unexplained)
  claim if flight.are_good_since_unexplained(good, flight.time + 1)
      and (is_all_but_one(monitor.in_use, good)
        or has_spare(monitor.sensors, good, monitor.min_volume))
      and not monitor.has_gap(next.missing) {
    every id: SensorId { not good.has(id) or judged.clears(id, pad(next.readings)) }
  }

  full_batch_excludes_nobody(monitor, next.missing)
  good_equations_hold_in(flight, :since_unexplained, good)
  good_are_cleared(monitor, monitor.ledger(:since_unexplained), good, pad(next.readings))
}

proof fn bad_sensor_explains(ledger: Ledger, good: SensorSet, bad: SensorId, batch: Batch) {
  require good.union(SensorSet.only(bad)).has_all(ledger.in_use), ledger.holds_among(good, batch)

  claim every at in 0..ledger.equations.size {
    if ledger.breaks(at, batch) {
      ledger.equations[at].involved.has(bad) and ledger.in_use.has(bad) and not good.has(bad)
    }
  }

  claim if ledger.in_use.has(bad) { ledger.explains(bad, batch) }
  claim if ledger.sees_fault(batch) { ledger.in_use.has(bad) and not good.has(bad) }
}

proof fn good_equation_vouches(
  monitor: Monitor,
  ledger: Ledger,
  good: SensorSet,
  id: SensorId,
  batch: Batch,
) {
  require ledger.equations == monitor.equations, ledger.in_use == monitor.in_use
  require ledger.evidence.size == ledger.equations.size
  require monitor.in_use.has_all(good), exposes_among(monitor, good, id)
  require ledger.holds_among(good, batch)
  claim ledger.vouches_for(id, batch)
}

spec fn exposes_among(monitor: Monitor, good: SensorSet, id: SensorId) -> Bool {
  any equation in monitor.equations { equation.exposed.has(id) and good.has_all(equation.involved) }
}

proof fn is_exposed_among_good(monitor: Monitor, good: SensorSet, id: SensorId) {
  require good.has(id), id < monitor.sensors.size
  require has_solid_triple(monitor.sensors, good.difference(SensorSet.only(id)), monitor.min_volume)
  claim exposes_among(monitor, good, id)

  others = good.difference(SensorSet.only(id))
  prove every c in 0..monitor.sensors.size {
    every b in 0..c {
      every a in 0..b {
        if others.has(a)
            and others.has(b)
            and others.has(c)
            and are_solid(monitor.sensors, a, b, c, monitor.min_volume) {
          exposes_among(monitor, good, id)
        }
      }
    }
  } by {
    is_exposed_by(monitor, good, id, a, b, c)
  }
}

proof fn is_exposed_by(
  monitor: Monitor,
  good: SensorSet,
  id: SensorId,
  a: SensorId,
  b: SensorId,
  c: SensorId,
) {
  require good.has(id) and good.has(a) and good.has(b) and good.has(c)
  require id < monitor.sensors.size and id != a and id != b and id != c
  require are_solid(monitor.sensors, a, b, c, monitor.min_volume)
  claim exposes_among(monitor, good, id)

  ids: Group = if id < a {
    [id, a, b, c]
  } else if id < b {
    [a, id, b, c]
  } else if id < c {
    [a, b, id, c]
  } else {
    [a, b, c, id]
  }

  prove has_group(monitor.equations, monitor.sensors, ids, monitor.min_volume)
}
