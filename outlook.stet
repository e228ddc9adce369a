// Works out what would become of the next failure, from the geometry of the sensors in use.
import ./equation { Equation, Term }
import ./sensor { Sensor }
import ./sensor_set { SensorId, SensorSet }

// How large a fault has to be, in counts, so that no noise in the other sensors can hide it.
// Smaller faults are often caught too.
pub data FaultSize {
  error: Int,  // An error this large is caught in the batch that has it.
  drift: Int,  // An error that stays this large on average, in one direction, is caught in the end.
}

// What happens if one sensor fails while the others stay within their limits.
pub type Outlook =
  | identifiable(FaultSize)  // It's singled out and removed.
  | detectable(FaultSize)    // The fault is noticed, but another sensor may explain it as well.
  | unchecked                // The fault may go unnoticed.

pub fn outlook_for(
  sensors: [Sensor],
  equations: [Equation],
  in_use: SensorSet,
  id: SensorId,
) -> Outlook {
  require id < sensors.size

  // One broken equation detects a fault, and removal takes all those that expose the sensor.
  var easiest: FaultSize? = none, hardest = FaultSize { error: 0, drift: 0 }, explaining = in_use
  for equation in equations {
    if not (in_use.has_all(equation.involved) and equation.exposed.has(id)) { continue }
    size = size_that_breaks(equation, id, sensors[id])
    easiest = smaller(easiest else size, size)
    hardest = larger(hardest, size)
    explaining = explaining.intersection(equation.involved)
  }

  detected = easiest else return :unchecked
  if explaining == SensorSet.only(id) { :identifiable(hardest) } else { :detectable(detected) }
}

fn size_that_breaks(equation: Equation, id: SensorId, sensor: Sensor) -> FaultSize {
  term = equation.terms.first_where(term => term.sensor == id) else panic("the sensor is exposed")
  FaultSize {
    error: least_to_exceed(equation.noise_limit, term, sensor.noise),
    drift: least_to_exceed(equation.bias_limit, term, sensor.drift_limit().bias),
  }
}

// The fault has to exceed the limit even when the other sensors pull against it with all of their
// share of that limit.
fn least_to_exceed(limit: i128, term: Term, own_limit: u32) -> Int {
  weight = i128(term.weight.abs())
  others = limit - weight * own_limit
  Int((limit + others) / weight) + 1
}

fn smaller(a: FaultSize, b: FaultSize) -> FaultSize {
  FaultSize { error: min(a.error, b.error), drift: min(a.drift, b.drift) }
}

fn larger(a: FaultSize, b: FaultSize) -> FaultSize {
  FaultSize { error: max(a.error, b.error), drift: max(a.drift, b.drift) }
}
