// The steps of the proofs about limits that change.
part of parity

// Only an equation's limits depend on anything but its sensors' directions.
proof fn equation_still_fits(was: Equation, now: Equation, before: [Sensor], after: [Sensor]) {
  require was.is_parity_of(before), was.is_well_formed(), point_alike(before, after)
  require now.has_sum_of(was), now.has_limits_of(after)
  claim now.is_parity_of(after) and now.is_well_formed()
}

proof fn equations_still_fit(monitor: Monitor, sensors: [Sensor], equations: [Equation]) {
  require point_alike(monitor.sensors, sensors), every declared in sensors { is_allowed(declared) }
  require equations.size == monitor.equations.size,
    every at, equation in equations {
      equation.has_sum_of(monitor.equations[at]) and equation.has_limits_of(sensors)
    }

  claim every at, equation in equations {
    equation.is_parity_of(sensors)
      and equation.is_well_formed()
      and equation.noise_limit <= equation.bias_limit + equation.wander_limit
  } by {
    equation_still_fits(monitor.equations[at], equation, monitor.sensors, sensors)
    noise_is_within_drift(equation, sensors)
  }

  claim has_every_group(equations, sensors, monitor.min_volume)
}

proof fn spares_are_alike(a: [Sensor], b: [Sensor], good: SensorSet, min_volume: MinVolume) {
  require point_alike(a, b)
  claim has_spare(a, good, min_volume) == has_spare(b, good, min_volume)
}

// A wider wander leaves a share as large, and a narrower one leaves it no more room.
proof fn share_carries(
  term: Term,
  before: [Sensor],
  after: [Sensor],
  history: [Sample],
  is_up: Bool,
  start: Int,
  time: Int,
) {
  require before.size == after.size
  claim share(term, after, history, is_up, start, time)
    >= share(term, before, history, is_up, start, time)
      - term.weight.abs() * lost_wander(term.sensor, before, after) * whole_count

  (id, leans_up) = (term.sensor, is_up == (term.weight > 0))
  mul_monotonic(
    spent(id, history, leans_up, start, time, wander_of(before, id))
      - lost_wander(id, before, after) * whole_count,
    spent(id, history, leans_up, start, time, wander_of(after, id)),
    term.weight.abs(),
  )
}

proof fn shares_carry(
  equation: Equation,
  before: [Sensor],
  after: [Sensor],
  history: [Sample],
  is_up: Bool,
  start: Int,
  time: Int,
) {
  require before.size == after.size
  claim shares(equation, after, history, is_up, start, time)
    >= shares(equation, before, history, is_up, start, time)
      - narrowing_of(equation, before, after) * whole_count

  share_carries(equation.terms[0], before, after, history, is_up, start, time)
  share_carries(equation.terms[1], before, after, history, is_up, start, time)
  share_carries(equation.terms[2], before, after, history, is_up, start, time)
  share_carries(equation.terms[3], before, after, history, is_up, start, time)
}

// The evidence that's carried is justified by the new limits, and the checkpoint's still is by the
// old ones.
proof fn replay_carries(
  was: [Sensor],
  now: [Sensor],
  before: Ledger,
  after: Ledger,
  history: [Sample],
  since: Since,
  floor: Int,
  time: Int,
) {
  require was.size == now.size, before.carries_to(after, was, now)
  claim if before.is_at_most_replay(was, history, since, floor, time) {
    after.is_at_most_replay(now, history, since, floor, time)
      and Ledger { ..after, evidence: before.evidence }.is_at_most_replay(
        was, history, since, floor, time,
      )
  }

  prove every at, equation in after.equations {
    start = start_of(equation, since, floor)
    if is_justified(before.evidence[at], before.equations[at], was, history, start, time) {
      is_justified(after.evidence[at], equation, now, history, start, time)
        and is_justified(before.evidence[at], equation, was, history, start, time)
    }
  } by {
    start = start_of(equation, since, floor)
    shares_carry(equation, was, now, history, true, start, time)
    shares_carry(equation, was, now, history, false, start, time)
  }
}

proof fn carrying_skips_changes(start: Monitor, before: Monitor, after: Monitor) {
  spec (last, was, now) = (before.rewound(), start.sensors, after.sensors)

  require not start.has_new_limits, before.last_batch() == start.last_batch()
  require start.ledger(:whole).carries_to(before.ledger(:whole), was, before.sensors)
  require every kind: Kind { last.ledger(kind).carries_to(after.ledger(kind), was, now) }

  claim start.carries_to(after)
}

proof fn limits_go_on(sensors: [Sensor], history: [Sample], start: Int, time: Int) {
  require has_limits(sensors, history, start, time), has_limits(sensors, history, time, time + 1)
  claim has_limits(sensors, history, start, time + 1)
  claim has_limits(sensors, history, time + 1, time + 1)
}
