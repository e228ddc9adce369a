// Works out what would become of the next failure, from the geometry of the sensors in use.
import ./equation { Equation, Term }
import ./sensor { Sensor }
import ./sensor_set { SensorId, SensorSet, max_sensors }

// How large a fault has to be, in counts, so that no noise in the other sensors can hide it.
// Smaller faults are often caught too.
pub data FaultSize {
  error: Int,  // An error this large is caught in the batch that has it.
  drift: Int,  // An error that stays this large on average, in one direction, is caught in the end.
}

// What happens if one sensor fails while the others stay within their limits.
pub type Outlook =
  | identifiable(FaultSize)  // It's singled out and removed.
  | detectable(FaultSize)    // The fault is noticed, but another sensor may explain it as well.
  | unchecked                // The fault may go unnoticed.

pub fn outlook_for(
  sensors: [Sensor],
  equations: [Equation],
  in_use: SensorSet,
  id: SensorId,
) -> Outlook {
  require id < sensors.size
  proved require every equation in equations { equation.is_well_formed() }

  claim is_true_outlook(result, sensors[id], equations, in_use, id)

  // One broken equation detects a fault, and removal takes all those that expose the sensor.
  var easiest: FaultSize? = none, hardest = FaultSize { error: 0, drift: 0 }, explaining = in_use
  for at, equation in equations {
    invariant every other in 0..max_sensors {
      explaining.has(other)
        == (in_use.has(other) and not is_told_from(equations[..at], in_use, id, other))
    }

    invariant breaks_all(hardest, sensors[id], equations[..at], in_use, id)
    invariant if easiest is some(size) {
      breaks_one(size, sensors[id], equations[..at], in_use, id)
    }

    if not (in_use.has_all(equation.involved) and equation.exposed.has(id)) { continue }
    size = size_that_breaks(equation, id, sensors[id])
    easiest = smaller(easiest else size, size)
    hardest = larger(hardest, size)
    explaining = explaining.intersection(equation.involved)
  }

  detected = easiest else return :unchecked
  if explaining == SensorSet.only(id) { :identifiable(hardest) } else { :detectable(detected) }
}

fn size_that_breaks(equation: Equation, id: SensorId, sensor: Sensor) -> FaultSize {
  proved require equation.is_well_formed() and equation.exposed.has(id)

  claim error_breaks(result.error, sensor, equation, id)
  claim drift_breaks(result.drift, sensor, equation, id)

  term = equation.terms.first_where(term => term.sensor == id) else panic("the sensor is exposed")
  FaultSize {
    error: least_to_exceed(equation.noise_limit, term, sensor.noise),
    drift: least_to_exceed(equation.bias_limit, term, sensor.drift_limit().bias),
  }
}

// The fault has to exceed the limit even when the other sensors pull against it with all of their
// share of that limit.
fn least_to_exceed(limit: i128, term: Term, own_limit: u32) -> Int {
  weight = i128(term.weight.abs())
  others = limit - weight * own_limit
  Int((limit + others) / weight) + 1
}

fn smaller(a: FaultSize, b: FaultSize) -> FaultSize {
  FaultSize { error: min(a.error, b.error), drift: min(a.drift, b.drift) }
}

fn larger(a: FaultSize, b: FaultSize) -> FaultSize {
  FaultSize { error: max(a.error, b.error), drift: max(a.drift, b.drift) }
}

// The claims above are written in terms of these definitions. proved.stet shows that a fault which
// they say breaks an equation really does.

pub spec fn is_checked(equations: [Equation], in_use: SensorSet, id: SensorId) -> Bool {
  any equation in equations { equation.exposes(in_use, id) }
}

// Whether a large fault in the sensor would break an equation that leaves the other out.
pub spec fn is_told_from(
  equations: [Equation],
  in_use: SensorSet,
  id: SensorId,
  other: SensorId,
) -> Bool {
  any equation in equations {
    equation.exposes(in_use, id) and not equation.involved.has(other)
  }
}

pub spec fn is_identifiable(equations: [Equation], in_use: SensorSet, id: SensorId) -> Bool {
  every other in 0..max_sensors { other == id or is_told_from(equations, in_use, id, other) }
}

pub spec fn outweighs(size: Int, weight: Int, limit: Int, own_limit: Int) -> Bool {
  weight.abs() * size > 2 * limit - weight.abs() * own_limit
}

pub spec fn error_breaks(error: Int, sensor: Sensor, equation: Equation, id: SensorId) -> Bool {
  outweighs(error, equation.weight_of(id), equation.noise_limit, sensor.noise)
}

pub spec fn drift_breaks(drift: Int, sensor: Sensor, equation: Equation, id: SensorId) -> Bool {
  outweighs(drift, equation.weight_of(id), equation.bias_limit, sensor.drift_limit().bias)
}

pub spec fn breaks_all(
  size: FaultSize,
  sensor: Sensor,
  equations: [Equation],
  in_use: SensorSet,
  id: SensorId,
) -> Bool {
  every equation in equations {
    if equation.exposes(in_use, id) {
      error_breaks(size.error, sensor, equation, id)
        and drift_breaks(size.drift, sensor, equation, id)
    }
  }
}

pub spec fn breaks_one(
  size: FaultSize,
  sensor: Sensor,
  equations: [Equation],
  in_use: SensorSet,
  id: SensorId,
) -> Bool {
  (any equation in equations {
    equation.exposes(in_use, id) and error_breaks(size.error, sensor, equation, id)
  })
    and any equation in equations {
      equation.exposes(in_use, id) and drift_breaks(size.drift, sensor, equation, id)
    }
}

pub spec fn is_true_outlook(
  outlook: Outlook,
  sensor: Sensor,
  equations: [Equation],
  in_use: SensorSet,
  id: SensorId,
) -> Bool {
  match outlook {
    :identifiable(size) =>
      is_identifiable(equations, in_use, id) and breaks_all(size, sensor, equations, in_use, id)
    :detectable(size) =>
      not is_identifiable(equations, in_use, id) and breaks_one(size, sensor, equations, in_use, id)
    :unchecked => not is_checked(equations, in_use, id)
  }
}
