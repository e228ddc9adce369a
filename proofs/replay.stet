// An equation's evidence as a function of the readings, and what that says about their runs.
part of parity

spec fn residual_at(equation: Equation, history: [Sample], time: Int) -> Int {
  if not (0 <= time < history.size and history[time].readings.size <= max_sensors) { return 0 }
  equation.residual(pad(history[time].readings))
}

// How far one batch's residual is beyond the biases, in one direction.
spec fn step(equation: Equation, history: [Sample], is_up: Bool, time: Int) -> Int {
  signed(is_up, residual_at(equation, history, time)) - equation.bias_limit
}

spec fn excess(equation: Equation, history: [Sample], is_up: Bool, from: Int, to: Int) -> Int {
  decreases to - from

  if from >= to { return 0 }
  step(equation, history, is_up, from) + excess(equation, history, is_up, from + 1, to)
}

// One side of the evidence that history[start..time] leaves.
spec fn level(equation: Equation, history: [Sample], is_up: Bool, start: Int, time: Int) -> Int {
  decreases time - start
  claim result >= 0

  if start >= time { return 0 }
  earlier = level(equation, history, is_up, start, time - 1)
  min(max(earlier + step(equation, history, is_up, time - 1), 0), 2 * equation.wander_limit)
}

spec fn term_since(term: Term, since: Since) -> Int {
  if term.weight == 0 { 0 } else { since[term.sensor] }
}

// When the last of the equation's sensors came into use, or `floor` if that's later.
spec fn start_of(equation: Equation, since: Since, floor: Int) -> Int {
  t = equation.terms
  first = max(term_since(t[0], since), term_since(t[1], since))
  max(floor, max(first, max(term_since(t[2], since), term_since(t[3], since))))
}

// How much of this wander a sensor's errors in history[start..time] have spent, in one direction.
// A run that has had a wider wander may use the difference first.
spec fn spent(id: Int, history: [Sample], is_up: Bool, start: Int, time: Int, wander: Int) -> Int {
  decreases time - start
  claim result >= 0

  if not (0 <= start < time <= history.size) { return 0 }
  last = history[time - 1]
  was = wander_of(last.sensors, id)
  earlier = spent(id, history, is_up, start, time - 1, was)
  max(
    earlier + signed(is_up, error(id, last)) - bias_of(last.sensors, id) - max(was - wander, 0),
    0,
  )
}

// That sensor's share of one side of an equation's evidence.
spec fn share(
  term: Term,
  sensors: [Sensor],
  history: [Sample],
  is_up: Bool,
  start: Int,
  time: Int,
) -> Int {
  opaque

  claim result >= 0

  wander = wander_of(sensors, term.sensor)
  term.weight.abs() * spent(term.sensor, history, is_up == (term.weight > 0), start, time, wander)
}

spec fn shares(
  equation: Equation,
  sensors: [Sensor],
  history: [Sample],
  is_up: Bool,
  start: Int,
  time: Int,
) -> Int {
  equation.terms.sum(term => share(term, sensors, history, is_up, start, time))
}

spec fn stays_within_noise(equation: Equation, history: [Sample], start: Int, end: Int) -> Bool {
  every term in equation.terms {
    term.weight == 0 or is_within_noise(term.sensor, history, start, end)
  }
}

// Whether the evidence is no more than the errors in history[start..time] have spent, lost or not.
// A lost error that's beyond the noise might have taken more from it than its gap did.
spec fn is_justified(
  evidence: Evidence,
  equation: Equation,
  sensors: [Sensor],
  history: [Sample],
  start: Int,
  time: Int,
) -> Bool {
  opaque

  not stays_within_noise(equation, history, start, time)
    or (evidence.rise * whole_count <= shares(equation, sensors, history, true, start, time)
      and evidence.fall * whole_count <= shares(equation, sensors, history, false, start, time))
}

// Whether the evidence is at least what history[start..time] leaves.
spec fn has_counted(
  evidence: Evidence,
  equation: Equation,
  history: [Sample],
  start: Int,
  time: Int,
) -> Bool {
  evidence.rise >= level(equation, history, true, start, time)
    and evidence.fall >= level(equation, history, false, start, time)
}

spec fn Ledger.is_at_most_replay(
  self,
  sensors: [Sensor],
  history: [Sample],
  since: Since,
  floor: Int,
  time: Int,
) -> Bool {
  opaque

  @evidence.size == @equations.size and every at, equation in @equations {
    if @in_use.has_all(equation.involved) {
      is_justified(
        @evidence[at],
        equation,
        sensors,
        history,
        start_of(equation, since, floor),
        time,
      )
    }
  }
}

spec fn Ledger.is_at_least_replay(
  self,
  history: [Sample],
  since: Since,
  floor: Int,
  time: Int,
) -> Bool {
  opaque

  @evidence.size == @equations.size and every at, equation in @equations {
    if @in_use.has_all(equation.involved) {
      has_counted(@evidence[at], equation, history, start_of(equation, since, floor), time)
    }
  }
}

proof fn share_grows(
  term: Term,
  sensors: [Sensor],
  history: [Sample],
  is_up: Bool,
  start: Int,
  time: Int,
) {
  require 0 <= start <= time, has_limits(sensors, history, time, time + 1)
  claim share(term, sensors, history, is_up, start, time + 1)
    >= share(term, sensors, history, is_up, start, time)
      + signed(is_up, term.weight * error(term.sensor, history[time]))
      - term.weight.abs() * bias_of(sensors, term.sensor)

  (id, leans_up) = (term.sensor, is_up == (term.weight > 0))
  wander = wander_of(sensors, id)
  mul_monotonic(
    spent(id, history, leans_up, start, time, wander)
      + signed(leans_up, error(id, history[time]))
      - bias_of(sensors, id),
    spent(id, history, leans_up, start, time + 1, wander),
    term.weight.abs(),
  )
}

proof fn shares_grow(
  equation: Equation,
  sensors: [Sensor],
  history: [Sample],
  is_up: Bool,
  start: Int,
  time: Int,
) {
  require is_complete(sensors, history), equation.is_parity_of(sensors)
  require 0 <= start <= time, has_limits(sensors, history, time, time + 1)
  claim shares(equation, sensors, history, is_up, start, time + 1)
    >= shares(equation, sensors, history, is_up, start, time)
      + step(equation, history, is_up, time) * whole_count

  residual_is_errors(equation, sensors, history[time])
  limits_add_up(equation, sensors)
  share_grows(equation.terms[0], sensors, history, is_up, start, time)
  share_grows(equation.terms[1], sensors, history, is_up, start, time)
  share_grows(equation.terms[2], sensors, history, is_up, start, time)
  share_grows(equation.terms[3], sensors, history, is_up, start, time)
}

proof fn stays_justified(
  before: Evidence,
  after: Evidence,
  equation: Equation,
  sensors: [Sensor],
  history: [Sample],
  start: Int,
  time: Int,
) {
  require is_complete(sensors, history), equation.is_parity_of(sensors)
  require 0 <= start <= time, has_limits(sensors, history, time, time + 1)
  require is_justified(before, equation, sensors, history, start, time)
  require after.is_set_back_from(before, equation)
    or after.follows(before, equation, equation.residual(pad(history[time].readings)))
  claim is_justified(after, equation, sensors, history, start, time + 1)

  if stays_within_noise(equation, history, start, time + 1) {
    prove stays_within_noise(equation, history, start, time)
    residual_is_bounded(equation, sensors, history, start, time)
    shares_grow(equation, sensors, history, true, start, time)
    shares_grow(equation, sensors, history, false, start, time)
  }
}

// The batch is the history's, unless all of its readings count as lost.
proof fn stays_at_most_replay(
  monitor: Monitor,
  before: Ledger,
  after: Ledger,
  batch: Batch,
  missing: SensorSet,
  history: [Sample],
  since: Since,
  floor: Int,
  time: Int,
) {
  spec sensors = monitor.sensors

  require is_complete(sensors, history), has_limits(sensors, history, time, time + 1)
  require 0 <= floor <= time, every id: SensorId { since[id] <= time }
  require before.equations == monitor.equations

  require before.is_at_most_replay(sensors, history, since, floor, time)
  require batch == pad(history[time].readings) or missing == before.in_use
  require before.becomes(batch, missing, after.evidence)
  require after.equations == before.equations, before.in_use.has_all(after.in_use)

  claim after.is_at_most_replay(sensors, history, since, floor, time + 1)

  prove every at, equation in after.equations {
    if before.in_use.has_all(equation.involved) {
      is_justified(
        after.evidence[at],
        equation,
        sensors,
        history,
        start_of(equation, since, floor),
        time + 1,
      )
    }
  } by {
    stays_justified(
      before.evidence[at],
      after.evidence[at],
      equation,
      sensors,
      history,
      start_of(equation, since, floor),
      time,
    )
  }
}

proof fn stays_at_least_replay(
  before: Ledger,
  after: Ledger,
  history: [Sample],
  since: Since,
  floor: Int,
  time: Int,
) {
  require 0 <= floor <= time < history.size, history[time].readings.size <= max_sensors
  require every id: SensorId { since[id] <= time }
  require before.is_at_least_replay(history, since, floor, time)
  require before.in_use.difference(history[time].missing) == before.in_use
  require before.becomes(pad(history[time].readings), history[time].missing, after.evidence)
  require after.equations == before.equations, before.in_use.has_all(after.in_use)
  claim after.is_at_least_replay(history, since, floor, time + 1)
}

proof fn blank_is_at_most_replay(
  ledger: Ledger,
  sensors: [Sensor],
  history: [Sample],
  since: Since,
  time: Int,
) {
  require ledger.evidence.size == ledger.equations.size
  claim if ledger.is_blank() {
    ledger.is_at_most_replay(sensors, history, since, time, time)
  }
}

proof fn empty_replay_is_counted(ledger: Ledger, history: [Sample], since: Since, time: Int) {
  require ledger.evidence.size == ledger.equations.size
  claim ledger.is_at_least_replay(history, since, time, time)
}

// What holds of the equations in use still does when there are fewer of them.
proof fn replay_narrows(
  sensors: [Sensor],
  before: Ledger,
  after: Ledger,
  history: [Sample],
  since: Since,
  floor: Int,
  time: Int,
) {
  require after.equations == before.equations, after.evidence == before.evidence
  require before.in_use.has_all(after.in_use)

  claim if before.is_at_most_replay(sensors, history, since, floor, time) {
    after.is_at_most_replay(sensors, history, since, floor, time)
  }

  claim if before.is_at_least_replay(history, since, floor, time) {
    after.is_at_least_replay(history, since, floor, time)
  }
}

// Whether the second ledger is the first, with this sensor restored.
spec fn Ledger.restarts(self, id: SensorId, after: Ledger) -> Bool {
  after.equations == @equations
    and @evidence.size == @equations.size
    and after.evidence.size == @equations.size
    and (every other: SensorId { other == id or after.in_use.has(other) == @in_use.has(other) })
    and every at, equation in @equations {
      equation.is_well_formed()
        and after.evidence[at]
          == if equation.involved.has(id) { Evidence {} } else { @evidence[at] }
    }
}

proof fn replay_restarts(
  sensors: [Sensor],
  before: Ledger,
  after: Ledger,
  id: SensorId,
  history: [Sample],
  was_since: Since,
  since: Since,
  floor: Int,
  time: Int,
) {
  require before.restarts(id, after), floor <= time, since[id] == time
  require every other: SensorId {
    was_since[other] <= time and (other == id or since[other] == was_since[other])
  }

  claim if before.is_at_most_replay(sensors, history, was_since, floor, time) {
    after.is_at_most_replay(sensors, history, since, floor, time)
  }

  claim if before.is_at_least_replay(history, was_since, floor, time) {
    after.is_at_least_replay(history, since, floor, time)
  }

  prove every equation in before.equations {
    start_of(equation, since, floor)
      == if equation.involved.has(id) { time } else { start_of(equation, was_since, floor) }
  }
}

// If the run from `from` to `end` passes the wander, so does the evidence with the rest of that
// run, unless some later part of the run falls so far short that the cap has lost the difference.
proof fn level_stays_high(
  equation: Equation,
  history: [Sample],
  is_up: Bool,
  start: Int,
  from: Int,
  time: Int,
  end: Int,
) {
  require start <= from <= time < end,
    excess(equation, history, is_up, from, end) > equation.wander_limit
  require every later in from..end {
    excess(equation, history, is_up, later, end) > -equation.wander_limit
  }

  decreases time - from
  claim level(equation, history, is_up, start, time) + excess(equation, history, is_up, time, end)
    > equation.wander_limit

  if from < time {
    level_stays_high(equation, history, is_up, start, from, time - 1, end)
  }
}
