// The steps of the proofs about limits that change.
part of parity

// Only an equation's limits depend on anything but its sensors' directions.
proof fn equation_still_fits(was: Equation, now: Equation, before: [Sensor], after: [Sensor]) {
  require was.is_parity_of(before), was.is_well_formed(), point_alike(before, after)
  require now.has_sum_of(was), now.has_limits_of(after)
  claim now.is_parity_of(after) and now.is_well_formed()
}

proof fn equations_still_fit(monitor: Monitor, sensors: [Sensor], equations: [Equation]) {
  require point_alike(monitor.sensors, sensors), every declared in sensors { is_allowed(declared) }
  require equations.size == monitor.equations.size,
    every at, equation in equations {
      equation.has_sum_of(monitor.equations[at]) and equation.has_limits_of(sensors)
    }

  claim every at, equation in equations {
    equation.is_parity_of(sensors)
      and equation.is_well_formed()
      and equation.noise_limit <= equation.bias_limit + equation.wander_limit
  } by {
    equation_still_fits(monitor.equations[at], equation, monitor.sensors, sensors)
    noise_is_within_drift(equation, sensors)
  }

  claim has_every_group(equations, sensors, monitor.min_volume)
}

proof fn spares_are_alike(a: [Sensor], b: [Sensor], good: SensorSet, min_volume: MinVolume) {
  require point_alike(a, b)
  claim has_spare(a, good, min_volume) == has_spare(b, good, min_volume)
}

// A wider wander leaves a share as large, and a narrower one leaves it no more room.
proof fn share_carries(
  term: Term,
  before: [Sensor],
  after: [Sensor],
  history: [Sample],
  is_up: Bool,
  start: Int,
  time: Int,
) {
  spec (was, now) = (wander_of(before, term.sensor), wander_of(after, term.sensor))
  spec size = term.weight.abs()
  spec loss = share(term, before, history, is_up, start, time)
    - share(term, after, history, is_up, start, time)
  claim if now >= was { loss <= 0 and size * was <= size * now }
  claim if now <= was { loss <= size * was - size * now }
}

// Whether the sensors are the same, but for this one.
spec fn differ_only_in(before: [Sensor], after: [Sensor], id: SensorId) -> Bool {
  before.size == after.size
    and every other in 0..before.size { other == id or after[other] == before[other] }
}

proof fn shares_carry(
  was: Equation,
  now: Equation,
  before: [Sensor],
  after: [Sensor],
  id: SensorId,
  history: [Sample],
  is_up: Bool,
  start: Int,
  time: Int,
) {
  require differ_only_in(before, after, id), now.has_sum_of(was)
  require was.has_limits_of(before), now.has_limits_of(after)
  claim shares(now, after, history, is_up, start, time)
    >= shares(was, before, history, is_up, start, time)
      - max(was.wander_limit - now.wander_limit, 0) * whole_count

  limits_add_up(was, before)
  limits_add_up(now, after)
  share_carries(was.terms[0], before, after, history, is_up, start, time)
  share_carries(was.terms[1], before, after, history, is_up, start, time)
  share_carries(was.terms[2], before, after, history, is_up, start, time)
  share_carries(was.terms[3], before, after, history, is_up, start, time)
}

proof fn replay_carries(
  was: [Sensor],
  now: [Sensor],
  id: SensorId,
  before: Ledger,
  after: Ledger,
  history: [Sample],
  since: Since,
  floor: Int,
  time: Int,
) {
  require differ_only_in(was, now, id), before.carries_to(after, was, now)
  require every equation in before.equations { equation.has_limits_of(was) }
  require every equation in after.equations { equation.has_limits_of(now) }
  claim if before.is_at_most_replay(was, history, since, floor, time) {
    after.is_at_most_replay(now, history, since, floor, time)
  }

  prove every at, equation in after.equations {
    start = start_of(equation, since, floor)
    if is_justified(before.evidence[at], before.equations[at], was, history, start, time) {
      is_justified(after.evidence[at], equation, now, history, start, time)
    }
  } by {
    start = start_of(equation, since, floor)
    shares_carry(before.equations[at], equation, was, now, id, history, true, start, time)
    shares_carry(before.equations[at], equation, was, now, id, history, false, start, time)
  }
}

proof fn limits_go_on(sensors: [Sensor], history: [Sample], start: Int, time: Int) {
  require has_limits(sensors, history, start, time), has_limits(sensors, history, time, time + 1)
  claim has_limits(sensors, history, start, time + 1)
  claim has_limits(sensors, history, time + 1, time + 1)
}
