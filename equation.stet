// Parity equations: weighted sums of readings in which the motion cancels, leaving only errors.
//
// Any four directions in space are dependent, so any four sensors give one equation, in which each
// is weighted by the volume of the other three. The weights are exact, so no motion leaks through.
// Keeping every such equation, and not just a basis, makes the check as tight as it can be: a batch
// is within all of their limits exactly when some motion puts every reading within its noise.
import ./sensor { MinVolume, Sensor, Volume, is_solid, volume }
import ./sensor_set { SensorId, SensorSet, max_sensors }

// One reading for each sensor, padded with zeros.
pub type Batch = [i32; max_sensors]

pub data Term { sensor: SensorId, weight: Volume }

// Four weights below 2^63, times readings of 32 bits or limits of up to 2^56.
pub type Residual = i128 where -(1 << 96) <= it <= 1 << 96
pub type Limit = i128 where 0 <= it <= 1 << 121

pub data Equation {
  terms: [Term; 4],
  involved: SensorSet,  // The sensors whose weight isn't 0.
  exposed: SensorSet,   // Those whose weight is large, since the other three span all three axes.

  // The sensors' limits, each times the size of its weight. The residuals of good sensors stay
  // within these as their errors stay within their own.
  noise_limit: Limit,
  bias_limit: Limit,
  wander_limit: Limit,
}

// The number of ways to choose four of `max_sensors`.
pub const max_equations = 70

// Returns an equation for every four sensors, unless they lie in one plane.
pub fn derive_equations(sensors: [Sensor], min_volume: MinVolume) -> List<Equation> {
  require sensors.size <= max_sensors

  claim result.size <= max_equations
  claim every equation in result { not equation.involved.is_empty() }

  var equations = List<Equation>()
  for a in 0..sensors.size {
    for b in a + 1..sensors.size {
      for c in b + 1..sensors.size {
        for d in c + 1..sensors.size {
          equation = Equation.new(sensors, [a, b, c, d], min_volume)
          if not equation.involved.is_empty() { equations.push(equation) }
        }
      }
    }
  }

  equations
}

fn Equation.new(sensors: [Sensor], ids: [SensorId; 4], min_volume: MinVolume) -> Equation {
  require ids[0] < ids[1] < ids[2] < ids[3] < sensors.size

  (a, b, c, d) = (ids[0], ids[1], ids[2], ids[3])
  (p, q) = (sensors[a].direction, sensors[b].direction)
  (r, s) = (sensors[c].direction, sensors[d].direction)
  terms = [
    Term { sensor: a, weight: volume(q, r, s) },
    Term { sensor: b, weight: -volume(p, r, s) },
    Term { sensor: c, weight: volume(p, q, s) },
    Term { sensor: d, weight: -volume(p, q, r) },
  ]

  var involved = SensorSet {}, exposed = SensorSet {}
  var noise_limit: i128 = 0, bias_limit: i128 = 0, wander_limit: i128 = 0
  for term in terms {
    if term.weight != 0 { involved = involved.union(SensorSet.only(term.sensor)) }
    if is_solid(term.weight, min_volume) { exposed = exposed.union(SensorSet.only(term.sensor)) }
    size = i128(term.weight.abs())
    sensor = sensors[term.sensor]
    noise_limit += size * sensor.noise
    bias_limit += size * sensor.drift_limit().bias
    wander_limit += size * sensor.drift_limit().wander
  }

  Equation { terms, involved, exposed, noise_limit, bias_limit, wander_limit }
}

pub fn pad(readings: [i32]) -> Batch {
  require readings.size <= max_sensors

  var batch: Batch = [0; max_sensors]
  for id, reading in readings { batch[id] = reading }
  batch
}

// The weighted sum of a batch's readings, which is 0 for ideal sensors.
pub fn Equation.residual(self, batch: Batch) -> Residual {
  var sum: i128 = 0
  for term in @terms { sum += i128(term.weight) * batch[term.sensor] }
  sum
}
