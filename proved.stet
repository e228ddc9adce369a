// Proves that good sensors are safe over a whole run, from their true errors and the craft's true
// motion, which the monitor never sees. Only proofs use this file.
part of parity

// A true motion has 20 bits of fraction, so an ideal reading has 40, and a count is this many
// units.
const count = one * one

data Sample { motion: [Int; 3], readings: List<i32> }

// How far a reading is from an ideal sensor's.
spec fn error(sensors: [Sensor], id: Int, sample: Sample) -> Int {
  if not (0 <= id < sensors.size and id < sample.readings.size) { return 0 }
  d = sensors[id].direction
  sample.readings[id] * count
    - (d.x * sample.motion[0] + d.y * sample.motion[1] + d.z * sample.motion[2])
}

// The sum of a sensor's errors in history[from..to].
spec fn run_error(sensors: [Sensor], id: Int, history: [Sample], from: Int, to: Int) -> Int {
  decreases to - from

  if not (0 <= from < to <= history.size) { return 0 }
  error(sensors, id, history[from]) + run_error(sensors, id, history, from + 1, to)
}

// Whether a sensor stays within the limits that were declared for it.
spec fn is_good(sensors: [Sensor], id: Int, history: [Sample]) -> Bool {
  0 <= id < sensors.size
    and (every sample in history {
      error(sensors, id, sample).abs() <= sensors[id].noise * count
    })
    and if sensors[id].drift is some(limit) {
      every from in 0..history.size {
        every to in from..=history.size {
          run_error(sensors, id, history, from, to).abs()
            <= ((to - from) * limit.bias + limit.wander) * count
        }
      }
    } else {
      true
    }
}

spec fn are_good(sensors: [Sensor], good: SensorSet, history: [Sample]) -> Bool {
  every id: SensorId {
    if good.has(id) { is_good(sensors, id, history) }
  }
}

spec fn is_complete(sensors: [Sensor], history: [Sample]) -> Bool {
  sensors.size <= max_sensors and every sample in history { sample.readings.size == sensors.size }
}

spec fn is_all_but_one(sensors: [Sensor], good: SensorSet) -> Bool {
  sensors.size <= max_sensors and any bad: SensorId {
    good.union(SensorSet.only(bad)).has_all(SensorSet.first(sensors.size))
  }
}

// Whether the good sensors would span all three axes without any one of them.
spec fn has_spare(sensors: [Sensor], good: SensorSet, min_volume: MinVolume) -> Bool {
  every id: SensorId {
    if good.has(id) {
      has_solid_triple(sensors, good.difference(SensorSet.only(id)), min_volume)
    }
  }
}

// Sets up a monitor, checks each batch of the history, and returns the last report.
internal fn run(
  sensors: [Sensor],
  min_volume: MinVolume,
  history: [Sample],
  good: SensorSet,
) -> Report? fails SetupError {
  proved require is_complete(sensors, history) and are_good(sensors, good, history)

  spec all = SensorSet.first(sensors.size)
  spec is_safe = is_all_but_one(sensors, good) or has_spare(sensors, good, min_volume)

  // If all the sensors are good, none is removed or suspected.
  claim if succeeds and result is some(report) and good == all {
    report.removed.is_empty() and report.suspects.is_empty()
  }

  // No good one is removed if there's just one other sensor, or the good ones have one to spare.
  claim if succeeds and result is some(report) and is_safe {
    report.removed.intersection(good).is_empty()
  }

  var monitor = Monitor.new(sensors, min_volume), last: Report? = none
  proof starts_sound(monitor, good, history)
  for time in 0..history.size {
    invariant monitor.sensors == sensors
      and monitor.min_volume == min_volume
      and all.has_all(monitor.in_use)
    invariant if is_safe { is_sound(monitor, good, history, time) }
    invariant if last is some(report) { report.removed == monitor.removed }
    invariant if last is some(report) and good == all {
      report.suspects.is_empty() and report.removed.is_empty()
    }

    invariant if good == all { monitor.removed.is_empty() }

    spec before = monitor
    proof if is_safe { good_equations_hold(monitor, good, history, time) }
    proof if is_safe { good_are_cleared(monitor, good, pad(history[time].readings)) }
    last = monitor.check(history[time].readings)
    proof if is_safe { stays_sound(before, monitor, good, history, time) }
  }

  last
}

// Whether the good sensors are in use, and nothing that they go on to do can break their equations.
spec fn is_sound(monitor: Monitor, good: SensorSet, history: [Sample], time: Int) -> Bool {
  monitor.in_use.has_all(good)
    and monitor.removed.intersection(good).is_empty()
    and every at in 0..monitor.equations.size {
      if good.has_all(monitor.equations[at].involved) {
        has_room(monitor.evidence[at], monitor.equations[at], monitor.sensors, history, time)
      }
    }
}

spec fn run_residual(
  equation: Equation,
  sensors: [Sensor],
  history: [Sample],
  from: Int,
  to: Int,
) -> Int {
  equation.terms.sum(term => term.weight * run_error(sensors, term.sensor, history, from, to))
}

// Whether this evidence and the run of residuals from `time` to `to` stay within the limit.
spec fn fits(
  evidence: Evidence,
  equation: Equation,
  sensors: [Sensor],
  history: [Sample],
  time: Int,
  to: Int,
) -> Bool {
  limit = ((to - time) * equation.bias_limit + equation.wander_limit) * count
  total = run_residual(equation, sensors, history, time, to)
  evidence.rise * count + total <= limit and evidence.fall * count - total <= limit
}

spec fn has_room(
  evidence: Evidence,
  equation: Equation,
  sensors: [Sensor],
  history: [Sample],
  time: Int,
) -> Bool {
  every to in time..=history.size { fits(evidence, equation, sensors, history, time, to) }
}

spec fn is_good_equation(equation: Equation, sensors: [Sensor], history: [Sample]) -> Bool {
  is_complete(sensors, history)
    and equation.is_parity_of(sensors)
    and every term in equation.terms { term.weight == 0 or is_good(sensors, term.sensor, history) }
}

proof fn scales(factor: Int, a: Int, b: Int, c: Int, d: Int, total: Int) {
  require a + b + c + d == total
  claim factor * a + factor * b + factor * c + factor * d == factor * total
}

proof fn weighted_bound(weight: Int, value: Int, limit: Int) {
  require weight == 0 or value.abs() <= limit
  claim -(weight.abs() * limit) <= weight * value <= weight.abs() * limit
}

proof fn term_error(term: Term, sensors: [Sensor], sample: Sample) {
  require term.sensor < sensors.size <= max_sensors, sample.readings.size == sensors.size

  spec d = sensors[term.sensor].direction
  claim term.weight * error(sensors, term.sensor, sample)
    == term.weight * pad(sample.readings)[term.sensor] * count
      - term.weight * d.x * sample.motion[0]
      - term.weight * d.y * sample.motion[1]
      - term.weight * d.z * sample.motion[2]
}

// The motion cancels, so a residual is the weighted sum of the errors.
proof fn residual_is_errors(equation: Equation, sensors: [Sensor], sample: Sample) {
  require equation.is_parity_of(sensors), sample.readings.size == sensors.size <= max_sensors
  claim equation.residual(pad(sample.readings)) * count
    == equation.terms.sum(term => term.weight * error(sensors, term.sensor, sample))

  term_error(equation.terms[0], sensors, sample)
  term_error(equation.terms[1], sensors, sample)
  term_error(equation.terms[2], sensors, sample)
  term_error(equation.terms[3], sensors, sample)
  t = equation.terms
  (p, q) = (sensors[t[0].sensor].direction, sensors[t[1].sensor].direction)
  (r, s) = (sensors[t[2].sensor].direction, sensors[t[3].sensor].direction)
  scales(
    sample.motion[0],
    t[0].weight * p.x,
    t[1].weight * q.x,
    t[2].weight * r.x,
    t[3].weight * s.x,
    0,
  )
  scales(
    sample.motion[1],
    t[0].weight * p.y,
    t[1].weight * q.y,
    t[2].weight * r.y,
    t[3].weight * s.y,
    0,
  )
  scales(
    sample.motion[2],
    t[0].weight * p.z,
    t[1].weight * q.z,
    t[2].weight * r.z,
    t[3].weight * s.z,
    0,
  )
}

proof fn residual_is_bounded(equation: Equation, sensors: [Sensor], history: [Sample], time: Int) {
  require is_good_equation(equation, sensors, history), 0 <= time < history.size
  claim -equation.noise_limit
    <= equation.residual(pad(history[time].readings))
    <= equation.noise_limit

  residual_is_errors(equation, sensors, history[time])
  t = equation.terms
  weighted_bound(
    t[0].weight,
    error(sensors, t[0].sensor, history[time]),
    sensors[t[0].sensor].noise * count,
  )
  weighted_bound(
    t[1].weight,
    error(sensors, t[1].sensor, history[time]),
    sensors[t[1].sensor].noise * count,
  )
  weighted_bound(
    t[2].weight,
    error(sensors, t[2].sensor, history[time]),
    sensors[t[2].sensor].noise * count,
  )
  weighted_bound(
    t[3].weight,
    error(sensors, t[3].sensor, history[time]),
    sensors[t[3].sensor].noise * count,
  )
}

spec fn run_limit(declared: Sensor, length: Int) -> Int {
  (length * declared.drift_limit().bias + declared.drift_limit().wander) * count
}

proof fn run_error_is_bounded(sensors: [Sensor], id: Int, history: [Sample], from: Int, to: Int) {
  require is_good(sensors, id, history), 0 <= from <= to <= history.size
  claim run_error(sensors, id, history, from, to).abs() <= run_limit(sensors[id], to - from)
  decreases to - from

  if from < to { run_error_is_bounded(sensors, id, history, from + 1, to) }
}

proof fn term_is_bounded(term: Term, sensors: [Sensor], history: [Sample], from: Int, to: Int) {
  require term.sensor < sensors.size, 0 <= from <= to <= history.size
  require term.weight == 0 or is_good(sensors, term.sensor, history)
  claim (term.weight * run_error(sensors, term.sensor, history, from, to)).abs()
    <= (
      (to - from) * (term.weight.abs() * sensors[term.sensor].drift_limit().bias)
        + term.weight.abs() * sensors[term.sensor].drift_limit().wander
    ) * count

  if term.weight != 0 {
    run_error_is_bounded(sensors, term.sensor, history, from, to)
  }

  weighted_bound(
    term.weight,
    run_error(sensors, term.sensor, history, from, to),
    run_limit(sensors[term.sensor], to - from),
  )
}

proof fn no_evidence_fits(
  equation: Equation,
  sensors: [Sensor],
  history: [Sample],
  from: Int,
  to: Int,
) {
  require is_good_equation(equation, sensors, history), 0 <= from <= to <= history.size
  claim fits(Evidence {}, equation, sensors, history, from, to)

  term_is_bounded(equation.terms[0], sensors, history, from, to)
  term_is_bounded(equation.terms[1], sensors, history, from, to)
  term_is_bounded(equation.terms[2], sensors, history, from, to)
  term_is_bounded(equation.terms[3], sensors, history, from, to)
  t = equation.terms
  scales(
    to - from,
    t[0].weight.abs() * sensors[t[0].sensor].drift_limit().bias,
    t[1].weight.abs() * sensors[t[1].sensor].drift_limit().bias,
    t[2].weight.abs() * sensors[t[2].sensor].drift_limit().bias,
    t[3].weight.abs() * sensors[t[3].sensor].drift_limit().bias,
    equation.bias_limit,
  )
}

proof fn run_starts_with_residual(
  equation: Equation,
  sensors: [Sensor],
  history: [Sample],
  time: Int,
  to: Int,
) {
  require is_complete(sensors, history),
    equation.is_parity_of(sensors),
    0 <= time < to <= history.size
  claim run_residual(equation, sensors, history, time, to)
    == equation.residual(pad(history[time].readings)) * count
      + run_residual(equation, sensors, history, time + 1, to)

  residual_is_errors(equation, sensors, history[time])
}

proof fn good_equation_holds(
  evidence: Evidence,
  equation: Equation,
  sensors: [Sensor],
  history: [Sample],
  time: Int,
) {
  require is_good_equation(equation, sensors, history), 0 <= time < history.size
  require has_room(evidence, equation, sensors, history, time)
  claim not evidence.is_broken_by(equation, equation.residual(pad(history[time].readings)))

  residual_is_bounded(equation, sensors, history, time)
  run_starts_with_residual(equation, sensors, history, time, time + 1)
  prove run_residual(equation, sensors, history, time + 1, time + 1) == 0
  prove fits(evidence, equation, sensors, history, time, time + 1)
}

proof fn room_is_kept(
  before: Evidence,
  after: Evidence,
  equation: Equation,
  sensors: [Sensor],
  history: [Sample],
  time: Int,
) {
  require is_good_equation(equation, sensors, history), 0 <= time < history.size
  require has_room(before, equation, sensors, history, time)
  require after.follows(before, equation, equation.residual(pad(history[time].readings)))
  claim has_room(after, equation, sensors, history, time + 1)

  prove every to in time + 1..=history.size {
    fits(after, equation, sensors, history, time + 1, to)
  } by {
    run_starts_with_residual(equation, sensors, history, time, to)
    no_evidence_fits(equation, sensors, history, time + 1, to)
    prove fits(before, equation, sensors, history, time, to)
  }
}

spec fn is_scene(monitor: Monitor, good: SensorSet, history: [Sample]) -> Bool {
  is_complete(monitor.sensors, history) and are_good(monitor.sensors, good, history)
}

proof fn starts_sound(monitor: Monitor, good: SensorSet, history: [Sample]) {
  require is_scene(monitor, good, history), monitor.removed.is_empty()
  require monitor.in_use == SensorSet.first(monitor.sensors.size)
  require every evidence in monitor.evidence { evidence == Evidence {} }
  claim is_sound(monitor, good, history, 0)

  prove monitor.in_use.has_all(good)
  prove every at in 0..monitor.equations.size {
    if good.has_all(monitor.equations[at].involved) {
      has_room(monitor.evidence[at], monitor.equations[at], monitor.sensors, history, 0)
    }
  } by {
    if good.has_all(monitor.equations[at].involved) {
      prove every to in 0..=history.size {
        fits(Evidence {}, monitor.equations[at], monitor.sensors, history, 0, to)
      } by {
        no_evidence_fits(monitor.equations[at], monitor.sensors, history, 0, to)
      }
    }
  }
}

proof fn good_equations_hold(monitor: Monitor, good: SensorSet, history: [Sample], time: Int) {
  require is_scene(monitor, good, history),
    0 <= time < history.size,
    is_sound(monitor, good, history, time)
  claim every at in 0..monitor.equations.size {
    if good.has_all(monitor.equations[at].involved) {
      not monitor.breaks(at, pad(history[time].readings))
    }
  } by {
    if good.has_all(monitor.equations[at].involved) {
      good_equation_holds(
        monitor.evidence[at],
        monitor.equations[at],
        monitor.sensors,
        history,
        time,
      )
    }
  }
}

proof fn stays_sound(
  before: Monitor,
  after: Monitor,
  good: SensorSet,
  history: [Sample],
  time: Int,
) {
  require is_scene(before, good, history),
    0 <= time < history.size,
    is_sound(before, good, history, time)
  require after.sensors == before.sensors, after.equations == before.equations
  require after.in_use.has_all(good), after.removed.intersection(good).is_empty()
  require every at in 0..before.equations.size {
    before.may_become(at, pad(history[time].readings), after.evidence[at])
  }

  claim is_sound(after, good, history, time + 1)

  prove every at in 0..after.equations.size {
    if good.has_all(after.equations[at].involved) {
      has_room(after.evidence[at], after.equations[at], after.sensors, history, time + 1)
    }
  } by {
    if good.has_all(after.equations[at].involved) {
      room_is_kept(
        before.evidence[at],
        after.evidence[at],
        before.equations[at],
        before.sensors,
        history,
        time,
      )
    }
  }
}

proof fn good_are_cleared(monitor: Monitor, good: SensorSet, batch: Batch) {
  require monitor.in_use.has_all(good),
    SensorSet.first(monitor.sensors.size).has_all(monitor.in_use)
  require is_all_but_one(monitor.sensors, good)
    or has_spare(monitor.sensors, good, monitor.min_volume)
  require every at in 0..monitor.equations.size {
    if good.has_all(monitor.equations[at].involved) { not monitor.breaks(at, batch) }
  }

  claim every id: SensorId {
    if good.has(id) { monitor.clears(id, batch) }
  } by {
    if good.has(id) {
      if is_all_but_one(monitor.sensors, good) {
        bad_sensor_explains(monitor, good, id, batch)
      } else {
        is_exposed_among_good(monitor, good, id)
        good_equation_vouches(monitor, good, id, batch)
      }
    }
  }
}

proof fn bad_sensor_explains(monitor: Monitor, good: SensorSet, id: SensorId, batch: Batch) {
  require is_all_but_one(monitor.sensors, good), good.has(id)
  require SensorSet.first(monitor.sensors.size).has_all(monitor.in_use)
  require every at in 0..monitor.equations.size {
    if good.has_all(monitor.equations[at].involved) { not monitor.breaks(at, batch) }
  }

  claim monitor.clears(id, batch)
}

proof fn good_equation_vouches(monitor: Monitor, good: SensorSet, id: SensorId, batch: Batch) {
  require monitor.in_use.has_all(good), exposes_among(monitor, good, id)
  require every at in 0..monitor.equations.size {
    if good.has_all(monitor.equations[at].involved) { not monitor.breaks(at, batch) }
  }

  claim monitor.vouches_for(id, batch)

  prove every at in 0..monitor.equations.size {
    if monitor.equations[at].exposed.has(id) and good.has_all(monitor.equations[at].involved) {
      monitor.vouches_at(at, id, batch)
    }
  }
}

spec fn exposes_among(monitor: Monitor, good: SensorSet, id: SensorId) -> Bool {
  any equation in monitor.equations { equation.exposed.has(id) and good.has_all(equation.involved) }
}

proof fn is_exposed_among_good(monitor: Monitor, good: SensorSet, id: SensorId) {
  require good.has(id), id < monitor.sensors.size
  require has_solid_triple(monitor.sensors, good.difference(SensorSet.only(id)), monitor.min_volume)
  claim exposes_among(monitor, good, id)

  others = good.difference(SensorSet.only(id))
  prove every c in 0..monitor.sensors.size {
    every b in 0..c {
      every a in 0..b {
        if others.has(a)
            and others.has(b)
            and others.has(c)
            and are_solid(monitor.sensors, a, b, c, monitor.min_volume) {
          exposes_among(monitor, good, id)
        }
      }
    }
  } by {
    is_exposed_by(monitor, good, id, a, b, c)
  }
}

proof fn is_exposed_by(
  monitor: Monitor,
  good: SensorSet,
  id: SensorId,
  a: SensorId,
  b: SensorId,
  c: SensorId,
) {
  require good.has(id) and good.has(a) and good.has(b) and good.has(c)
  require id < monitor.sensors.size and id != a and id != b and id != c
  require are_solid(monitor.sensors, a, b, c, monitor.min_volume)
  claim exposes_among(monitor, good, id)

  ids: Group = if id < a {
    [id, a, b, c]
  } else if id < b {
    [a, id, b, c]
  } else if id < c {
    [a, b, id, c]
  } else {
    [a, b, c, id]
  }

  prove has_group(monitor.equations, monitor.sensors, ids, monitor.min_volume)
}
