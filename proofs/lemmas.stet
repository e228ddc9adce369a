// The steps of the proof in proved.stet. An equation among good sensors has only their errors in
// its residuals, so no run of them fills its evidence, and it never breaks. Then either it vouches
// for each good sensor, or the one bad sensor is in every equation that does break.
part of parity

// Whether the good sensors are in use, and nothing that they go on to do can break their equations.
spec fn is_sound(monitor: Monitor, good: SensorSet, history: [Sample], time: Int) -> Bool {
  monitor.in_use.has_all(good)
    and monitor.removed.intersection(good).is_empty()
    and every at in 0..monitor.equations.size {
      if good.has_all(monitor.equations[at].involved) {
        has_room(
          monitor.lately().evidence[at],
          monitor.equations[at],
          monitor.sensors,
          history,
          time,
        )
      }
    }
}

// Recent evidence is part of the whole, so it breaks no equation that the whole doesn't.
proof fn recent_shows_no_more(monitor: Monitor, batch: Batch) {
  spec overall = monitor.overall()
  spec lately = monitor.lately()
  claim if lately.sees_fault(batch) { overall.sees_fault(batch) }
  claim if lately.is_unexplained(batch) { overall.is_unexplained(batch) }
  claim every id: SensorId {
    if overall.explains(id, batch) { lately.explains(id, batch) }
  }

  claim every id: SensorId {
    if overall.vouches_for(id, batch) { lately.vouches_for(id, batch) }
  }

  claim every id: SensorId {
    if overall.clears(id, batch) { lately.clears(id, batch) }
  }

  prove every at in 0..monitor.equations.size {
    if lately.breaks(at, batch) { overall.breaks(at, batch) }
  }
}

proof fn diagnosis_fits(ledger: Ledger, batch: Batch, findings: Findings) {
  require ledger.finds(batch, findings)

  claim (findings.diagnosis() is :several_faults(_)) == ledger.is_unexplained(batch)
  claim if findings.diagnosis() is :culprit(culprit) {
    every id: SensorId {
      if culprit.has(id) { not ledger.clears(id, batch) }
    }
  }

  claim every id: SensorId {
    ledger.is_unexplained(batch)
      or ledger.clears(id, batch)
      or (findings.diagnosis() is :culprit(culprit) and culprit.has(id))
  }

  claim every id: SensorId {
    findings.diagnosis().named().has(id) == is_named(ledger, ledger, id, batch)
  }
}

spec fn run_residual(
  equation: Equation,
  sensors: [Sensor],
  history: [Sample],
  from: Int,
  to: Int,
) -> Int {
  equation.terms.sum(term => term.weight * run_error(sensors, term.sensor, history, from, to))
}

// Whether this evidence and the run of residuals from `time` to `to` stay within the limit.
spec fn fits(
  evidence: Evidence,
  equation: Equation,
  sensors: [Sensor],
  history: [Sample],
  time: Int,
  to: Int,
) -> Bool {
  limit = ((to - time) * equation.bias_limit + equation.wander_limit) * whole_count
  total = run_residual(equation, sensors, history, time, to)
  evidence.rise * whole_count + total <= limit and evidence.fall * whole_count - total <= limit
}

spec fn has_room(
  evidence: Evidence,
  equation: Equation,
  sensors: [Sensor],
  history: [Sample],
  time: Int,
) -> Bool {
  every to in time..=history.size { fits(evidence, equation, sensors, history, time, to) }
}

spec fn is_good_equation(equation: Equation, sensors: [Sensor], history: [Sample]) -> Bool {
  is_complete(sensors, history)
    and equation.is_parity_of(sensors)
    and every term in equation.terms { term.weight == 0 or is_good(sensors, term.sensor, history) }
}

proof fn scales(factor: Int, a: Int, b: Int, c: Int, d: Int, total: Int) {
  require a + b + c + d == total
  claim factor * a + factor * b + factor * c + factor * d == factor * total
}

proof fn weighted_bound(weight: Int, value: Int, limit: Int) {
  require weight == 0 or value.abs() <= limit
  claim -(weight.abs() * limit) <= weight * value <= weight.abs() * limit
}

proof fn term_error(term: Term, sensors: [Sensor], sample: Sample) {
  require term.sensor < sensors.size <= max_sensors, sample.readings.size == sensors.size

  spec d = sensors[term.sensor].direction
  claim term.weight * error(sensors, term.sensor, sample)
    == term.weight * pad(sample.readings)[term.sensor] * whole_count
      - term.weight * d.x * sample.motion[0]
      - term.weight * d.y * sample.motion[1]
      - term.weight * d.z * sample.motion[2]
}

// The motion cancels, so a residual is the weighted sum of the errors.
proof fn residual_is_errors(equation: Equation, sensors: [Sensor], sample: Sample) {
  require equation.is_parity_of(sensors), sample.readings.size == sensors.size <= max_sensors
  claim equation.residual(pad(sample.readings)) * whole_count
    == equation.terms.sum(term => term.weight * error(sensors, term.sensor, sample))

  term_error(equation.terms[0], sensors, sample)
  term_error(equation.terms[1], sensors, sample)
  term_error(equation.terms[2], sensors, sample)
  term_error(equation.terms[3], sensors, sample)
  t = equation.terms
  (p, q) = (sensors[t[0].sensor].direction, sensors[t[1].sensor].direction)
  (r, s) = (sensors[t[2].sensor].direction, sensors[t[3].sensor].direction)
  scales(
    sample.motion[0],
    t[0].weight * p.x,
    t[1].weight * q.x,
    t[2].weight * r.x,
    t[3].weight * s.x,
    0,
  )
  scales(
    sample.motion[1],
    t[0].weight * p.y,
    t[1].weight * q.y,
    t[2].weight * r.y,
    t[3].weight * s.y,
    0,
  )
  scales(
    sample.motion[2],
    t[0].weight * p.z,
    t[1].weight * q.z,
    t[2].weight * r.z,
    t[3].weight * s.z,
    0,
  )
}

proof fn residual_is_bounded(equation: Equation, sensors: [Sensor], history: [Sample], time: Int) {
  require is_good_equation(equation, sensors, history), 0 <= time < history.size
  claim -equation.noise_limit
    <= equation.residual(pad(history[time].readings))
    <= equation.noise_limit

  residual_is_errors(equation, sensors, history[time])
  t = equation.terms
  weighted_bound(
    t[0].weight,
    error(sensors, t[0].sensor, history[time]),
    sensors[t[0].sensor].noise * whole_count,
  )
  weighted_bound(
    t[1].weight,
    error(sensors, t[1].sensor, history[time]),
    sensors[t[1].sensor].noise * whole_count,
  )
  weighted_bound(
    t[2].weight,
    error(sensors, t[2].sensor, history[time]),
    sensors[t[2].sensor].noise * whole_count,
  )
  weighted_bound(
    t[3].weight,
    error(sensors, t[3].sensor, history[time]),
    sensors[t[3].sensor].noise * whole_count,
  )
}

spec fn run_limit(declared: Sensor, length: Int) -> Int {
  (length * declared.drift_limit().bias + declared.drift_limit().wander) * whole_count
}

proof fn term_is_bounded(term: Term, sensors: [Sensor], history: [Sample], from: Int, to: Int) {
  require term.sensor < sensors.size, 0 <= from <= to <= history.size
  require term.weight == 0 or is_good(sensors, term.sensor, history)
  claim (term.weight * run_error(sensors, term.sensor, history, from, to)).abs()
    <= (
      (to - from) * (term.weight.abs() * sensors[term.sensor].drift_limit().bias)
        + term.weight.abs() * sensors[term.sensor].drift_limit().wander
    ) * whole_count

  weighted_bound(
    term.weight,
    run_error(sensors, term.sensor, history, from, to),
    run_limit(sensors[term.sensor], to - from),
  )
}

proof fn no_evidence_fits(
  equation: Equation,
  sensors: [Sensor],
  history: [Sample],
  from: Int,
  to: Int,
) {
  require is_good_equation(equation, sensors, history), 0 <= from <= to <= history.size
  claim fits(Evidence {}, equation, sensors, history, from, to)

  term_is_bounded(equation.terms[0], sensors, history, from, to)
  term_is_bounded(equation.terms[1], sensors, history, from, to)
  term_is_bounded(equation.terms[2], sensors, history, from, to)
  term_is_bounded(equation.terms[3], sensors, history, from, to)
  t = equation.terms
  scales(
    to - from,
    t[0].weight.abs() * sensors[t[0].sensor].drift_limit().bias,
    t[1].weight.abs() * sensors[t[1].sensor].drift_limit().bias,
    t[2].weight.abs() * sensors[t[2].sensor].drift_limit().bias,
    t[3].weight.abs() * sensors[t[3].sensor].drift_limit().bias,
    equation.bias_limit,
  )
}

proof fn run_starts_with_residual(
  equation: Equation,
  sensors: [Sensor],
  history: [Sample],
  time: Int,
  to: Int,
) {
  require is_complete(sensors, history),
    equation.is_parity_of(sensors),
    0 <= time < to <= history.size
  claim run_residual(equation, sensors, history, time, to)
    == equation.residual(pad(history[time].readings)) * whole_count
      + run_residual(equation, sensors, history, time + 1, to)

  residual_is_errors(equation, sensors, history[time])
}

proof fn good_equation_holds(
  evidence: Evidence,
  equation: Equation,
  sensors: [Sensor],
  history: [Sample],
  time: Int,
) {
  require is_good_equation(equation, sensors, history), 0 <= time < history.size
  require has_room(evidence, equation, sensors, history, time)
  claim not evidence.is_broken_by(equation, equation.residual(pad(history[time].readings)))

  residual_is_bounded(equation, sensors, history, time)
  run_starts_with_residual(equation, sensors, history, time, time + 1)
  prove run_residual(equation, sensors, history, time + 1, time + 1) == 0
}

proof fn room_is_kept(
  before: Evidence,
  after: Evidence,
  equation: Equation,
  sensors: [Sensor],
  history: [Sample],
  time: Int,
) {
  require is_good_equation(equation, sensors, history), 0 <= time < history.size
  require has_room(before, equation, sensors, history, time)
  require after == Evidence {}
    or after.follows(before, equation, equation.residual(pad(history[time].readings)))
  claim has_room(after, equation, sensors, history, time + 1)

  prove every to in time + 1..=history.size {
    fits(after, equation, sensors, history, time + 1, to)
  } by {
    run_starts_with_residual(equation, sensors, history, time, to)
    no_evidence_fits(equation, sensors, history, time + 1, to)
  }
}

proof fn starts_sound(monitor: Monitor, good: SensorSet, history: [Sample]) {
  require is_scene(monitor, good, history), monitor.in_use.has_all(good)
  require monitor.lately().is_blank()
  claim is_sound(monitor, good, history, 0)

  prove every at in 0..monitor.equations.size {
    if good.has_all(monitor.equations[at].involved) {
      has_room(monitor.lately().evidence[at], monitor.equations[at], monitor.sensors, history, 0)
    }
  } by {
    if good.has_all(monitor.equations[at].involved) {
      prove every to in 0..=history.size {
        fits(Evidence {}, monitor.equations[at], monitor.sensors, history, 0, to)
      } by {
        no_evidence_fits(monitor.equations[at], monitor.sensors, history, 0, to)
      }
    }
  }
}

proof fn good_equations_hold(monitor: Monitor, good: SensorSet, history: [Sample], time: Int) {
  require is_scene(monitor, good, history),
    0 <= time < history.size,
    is_sound(monitor, good, history, time)
  claim every at in 0..monitor.equations.size {
    if good.has_all(monitor.equations[at].involved) {
      not monitor.lately().breaks(at, pad(history[time].readings))
    }
  } by {
    if good.has_all(monitor.equations[at].involved) {
      good_equation_holds(
        monitor.lately().evidence[at],
        monitor.equations[at],
        monitor.sensors,
        history,
        time,
      )
    }
  }
}

proof fn stays_sound(
  before: Monitor,
  after: Monitor,
  good: SensorSet,
  history: [Sample],
  time: Int,
) {
  require is_scene(before, good, history),
    0 <= time < history.size,
    is_sound(before, good, history, time)
  require after.sensors == before.sensors, after.equations == before.equations
  require after.in_use.has_all(good), after.removed.intersection(good).is_empty()
  require after.lately().is_blank()
    or before.lately().becomes(pad(history[time].readings), after.lately().evidence)

  claim is_sound(after, good, history, time + 1)

  prove every at in 0..after.equations.size {
    if good.has_all(after.equations[at].involved) {
      has_room(after.lately().evidence[at], after.equations[at], after.sensors, history, time + 1)
    }
  } by {
    if good.has_all(after.equations[at].involved) {
      room_is_kept(
        before.lately().evidence[at],
        after.lately().evidence[at],
        before.equations[at],
        before.sensors,
        history,
        time,
      )
    }
  }
}

proof fn good_are_cleared(monitor: Monitor, good: SensorSet, batch: Batch) {
  require monitor.in_use.has_all(good),
    SensorSet.first(monitor.sensors.size).has_all(monitor.in_use)
  require is_all_but_one(monitor.in_use, good)
    or has_spare(monitor.sensors, good, monitor.min_volume)
  require every at in 0..monitor.equations.size {
    if good.has_all(monitor.equations[at].involved) { not monitor.lately().breaks(at, batch) }
  }

  claim every id: SensorId {
    if good.has(id) { monitor.lately().clears(id, batch) }
  } by {
    if good.has(id) {
      if is_all_but_one(monitor.in_use, good) {
        bad_sensor_explains(monitor, good, id, batch)
      } else {
        is_exposed_among_good(monitor, good, id)
        good_equation_vouches(monitor, good, id, batch)
      }
    }
  }
}

proof fn bad_sensor_explains(monitor: Monitor, good: SensorSet, id: SensorId, batch: Batch) {
  require is_all_but_one(monitor.in_use, good), good.has(id)
  require every at in 0..monitor.equations.size {
    if good.has_all(monitor.equations[at].involved) { not monitor.lately().breaks(at, batch) }
  }

  claim monitor.lately().clears(id, batch)
}

proof fn good_equation_vouches(monitor: Monitor, good: SensorSet, id: SensorId, batch: Batch) {
  require monitor.in_use.has_all(good), exposes_among(monitor, good, id)
  require every at in 0..monitor.equations.size {
    if good.has_all(monitor.equations[at].involved) { not monitor.lately().breaks(at, batch) }
  }

  claim monitor.lately().vouches_for(id, batch)
}

spec fn exposes_among(monitor: Monitor, good: SensorSet, id: SensorId) -> Bool {
  any equation in monitor.equations { equation.exposed.has(id) and good.has_all(equation.involved) }
}

proof fn is_exposed_among_good(monitor: Monitor, good: SensorSet, id: SensorId) {
  require good.has(id), id < monitor.sensors.size
  require has_solid_triple(monitor.sensors, good.difference(SensorSet.only(id)), monitor.min_volume)
  claim exposes_among(monitor, good, id)

  others = good.difference(SensorSet.only(id))
  prove every c in 0..monitor.sensors.size {
    every b in 0..c {
      every a in 0..b {
        if others.has(a)
            and others.has(b)
            and others.has(c)
            and are_solid(monitor.sensors, a, b, c, monitor.min_volume) {
          exposes_among(monitor, good, id)
        }
      }
    }
  } by {
    is_exposed_by(monitor, good, id, a, b, c)
  }
}

proof fn is_exposed_by(
  monitor: Monitor,
  good: SensorSet,
  id: SensorId,
  a: SensorId,
  b: SensorId,
  c: SensorId,
) {
  require good.has(id) and good.has(a) and good.has(b) and good.has(c)
  require id < monitor.sensors.size and id != a and id != b and id != c
  require are_solid(monitor.sensors, a, b, c, monitor.min_volume)
  claim exposes_among(monitor, good, id)

  ids: Group = if id < a {
    [id, a, b, c]
  } else if id < b {
    [a, id, b, c]
  } else if id < c {
    [a, b, id, c]
  } else {
    [a, b, c, id]
  }

  prove has_group(monitor.equations, monitor.sensors, ids, monitor.min_volume)
}
