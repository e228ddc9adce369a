// Parity equations: weighted sums of readings in which the motion cancels, leaving only errors.
//
// Any four directions in space are dependent, so any four sensors give one equation, in which each
// is weighted by the volume of the other three. The weights are exact, so no motion leaks through.
// Keeping every such equation, and not just a basis, makes the check as tight as it can be: a batch
// is within all of their limits exactly when some motion puts every reading within its noise.
import ./sensor { MinVolume, Sensor, Volume, is_solid, one, volume }
import ./sensor_set { SensorId, SensorSet, max_sensors }

// One reading for each sensor, padded with zeros.
pub type Batch = [i32; max_sensors]

pub data Term { sensor: SensorId, weight: Volume }

// Four weights below 2^63, times readings of 32 bits or limits of up to 2^56.
pub type Residual = i128 where -(1 << 96) <= it <= 1 << 96
pub type Limit = i128 where 0 <= it <= 1 << 121

pub data Equation {
  terms: [Term; 4],
  involved: SensorSet,  // The sensors whose weight isn't 0.
  exposed: SensorSet,   // Those whose weight is large, since the other three span all three axes.

  // The sensors' limits, each times the size of its weight. The residuals of good sensors stay
  // within these as their errors stay within their own.
  noise_limit: Limit = 0,
  bias_limit: Limit = 0,
  wander_limit: Limit = 0,
}

// The number of ways to choose four of `max_sensors`.
pub const max_equations = 70

// Returns an equation for every four sensors, unless they lie in one plane.
pub fn derive_equations(sensors: [Sensor], min_volume: MinVolume) -> List<Equation> {
  require sensors.size <= max_sensors

  claim result.size <= max_equations
  claim every equation in result { not equation.involved.is_empty() }
  claim every equation in result { equation.is_parity_of(sensors) }
  claim every equation in result { equation.is_well_formed() }
  claim has_every_group(result, sensors, min_volume)

  var equations = List<Equation>()
  for at, ids in groups_of_four {
    invariant every done in groups_of_four[..at] { has_group(equations, sensors, done, min_volume) }

    if ids[3] >= sensors.size { continue }
    equation = Equation.new(sensors, ids, min_volume)
    if not equation.involved.is_empty() { equations.push(equation) }
  }

  prove every ids: Group { groups_of_four.has(ids) }
  equations
}

pub type Group = [SensorId; 4] where it[0] < it[1] < it[2] < it[3]

const groups_of_four: List<Group> = list_groups()

fn list_groups() -> List<Group> {
  var groups = List<Group>()
  for a in 0..max_sensors {
    for b in a + 1..max_sensors {
      for c in b + 1..max_sensors {
        for d in c + 1..max_sensors { groups.push([a, b, c, d]) }
      }
    }
  }

  groups
}

fn Equation.new(sensors: [Sensor], ids: Group, min_volume: MinVolume) -> Equation {
  require ids[3] < sensors.size

  claim result.is_parity_of(sensors) and result.is_for(sensors, ids, min_volume)
  claim result.involved.has_all(result.exposed) and result.is_well_formed()

  (a, b, c, d) = (ids[0], ids[1], ids[2], ids[3])
  (p, q) = (sensors[a].direction, sensors[b].direction)
  (r, s) = (sensors[c].direction, sensors[d].direction)
  terms = [
    Term { sensor: a, weight: volume(q, r, s) },
    Term { sensor: b, weight: -volume(p, r, s) },
    Term { sensor: c, weight: volume(p, q, s) },
    Term { sensor: d, weight: -volume(p, q, r) },
  ]

  var involved = SensorSet {}, exposed = SensorSet {}
  for term in terms {
    if term.weight != 0 { involved = involved.union(SensorSet.only(term.sensor)) }
    if is_solid(term.weight, min_volume) { exposed = exposed.union(SensorSet.only(term.sensor)) }
  }

  prove terms.sum(term => term.weight * sensors[term.sensor].direction.x) == 0
  prove terms.sum(term => term.weight * sensors[term.sensor].direction.y) == 0
  prove terms.sum(term => term.weight * sensors[term.sensor].direction.z) == 0
  Equation { terms, involved, exposed }.with_limits(sensors)
}

// The same sum of readings, with the limits that these sensors give it.
pub fn Equation.with_limits(self, sensors: [Sensor]) -> Equation {
  require every term in @terms { term.sensor < sensors.size }

  claim result.has_sum_of(self) and result.has_limits_of(sensors)

  var noise_limit: i128 = 0, bias_limit: i128 = 0, wander_limit: i128 = 0
  for term in @terms {
    size = i128(term.weight.abs())
    sensor = sensors[term.sensor]
    noise_limit += size * sensor.noise
    bias_limit += size * sensor.drift_limit().bias
    wander_limit += size * sensor.drift_limit().wander
  }

  Equation { ..self, noise_limit, bias_limit, wander_limit }
}

// What the wander limit loses to the sensors whose wander is narrower than it was. One that's wider
// doesn't make up for that.
pub fn Equation.narrowing(self, was: [Sensor], now: [Sensor]) -> Limit {
  require every term in @terms { term.sensor < was.size and term.sensor < now.size }

  claim result == @terms.sum(term => term.weight.abs() * lost_wander(term.sensor, was, now))

  var sum: i128 = 0
  for term in @terms {
    lost = was[term.sensor].drift_limit().wander - now[term.sensor].drift_limit().wander
    sum += i128(term.weight.abs()) * max(lost, 0)
  }

  sum
}

pub fn pad(readings: [i32]) -> Batch {
  require readings.size <= max_sensors

  claim every id, reading in readings { result[id] == reading }

  var batch: Batch = [0; max_sensors]
  for id, reading in readings { batch[id] = reading }
  batch
}

// The weighted sum of a batch's readings, which is 0 for ideal sensors.
pub fn Equation.residual(self, batch: Batch) -> Residual {
  claim result == @terms.sum(term => term.weight * batch[term.sensor])

  var sum: i128 = 0
  for term in @terms { sum += i128(term.weight) * batch[term.sensor] }
  sum
}

// Whether every motion cancels in this equation, and its limits are the weighted sums of the
// sensors'.
pub spec fn Equation.is_parity_of(self, sensors: [Sensor]) -> Bool {
  (every term in @terms {
    term.sensor < sensors.size and (term.weight == 0 or @involved.has(term.sensor))
  })
    and @terms.sum(term => term.weight * sensors[term.sensor].direction.x) == 0
    and @terms.sum(term => term.weight * sensors[term.sensor].direction.y) == 0
    and @terms.sum(term => term.weight * sensors[term.sensor].direction.z) == 0
    and @has_limits_of(sensors)
}

pub spec fn Equation.has_limits_of(self, sensors: [Sensor]) -> Bool {
  opaque

  (every term in @terms { term.sensor < sensors.size })
    and @noise_limit == @terms.sum(term => term.weight.abs() * sensors[term.sensor].noise)
    and @bias_limit
      == @terms.sum(term => term.weight.abs() * sensors[term.sensor].drift_limit().bias)
    and @wander_limit
      == @terms.sum(term => term.weight.abs() * sensors[term.sensor].drift_limit().wander)
}

// How much narrower a sensor's wander is than it was, or 0.
pub spec fn lost_wander(id: Int, was: [Sensor], now: [Sensor]) -> Int {
  if not (0 <= id < min(was.size, now.size)) { return 0 }
  max(was[id].drift_limit().wander - now[id].drift_limit().wander, 0)
}

// Whether the two equations differ only in their limits.
pub spec fn Equation.has_sum_of(self, other: Equation) -> Bool {
  @terms == other.terms and @involved == other.involved and @exposed == other.exposed
}

// Whether the terms are of four different sensors, and only those with a weight are involved. The
// least MinVolume and the largest limits give the bounds, which keep a FaultSize within an Int.
pub spec fn Equation.is_well_formed(self) -> Bool {
  @terms[0].sensor < @terms[1].sensor < @terms[2].sensor < @terms[3].sensor
    and @involved.has_all(@exposed)
    and (every id in 0..max_sensors { @involved.has(id) == (@weight_of(id) != 0) })
    and (every id in 0..max_sensors {
      not @exposed.has(id) or @weight_of(id).abs() >= 16 * one * one
    })
    and max(@noise_limit, @bias_limit) <= 1 << 97
}

pub spec fn Equation.weight_of(self, id: Int) -> Int {
  @terms.sum(term => if term.sensor == id { term.weight } else { 0 })
}

// Whether this equation is among sensors in use, and gives this one a large weight.
pub spec fn Equation.exposes(self, in_use: SensorSet, id: SensorId) -> Bool {
  in_use.has_all(@involved) and @exposed.has(id)
}

// Whether three sensors exist and span all three axes.
pub spec fn are_solid(sensors: [Sensor], a: Int, b: Int, c: Int, min_volume: MinVolume) -> Bool {
  0 <= a < b < c < sensors.size
    and volume(sensors[a].direction, sensors[b].direction, sensors[c].direction).abs()
      >= min_volume * one * one
}

// Whether this equation has only the group's sensors, and exposes each whose fellows are solid.
pub spec fn Equation.is_for(self, sensors: [Sensor], ids: Group, min_volume: MinVolume) -> Bool {
  (a, b, c, d) = (ids[0], ids[1], ids[2], ids[3])
  (every id: SensorId {
    if @involved.has(id) { id == a or id == b or id == c or id == d }
  })
    and (@exposed.has(a) or not are_solid(sensors, b, c, d, min_volume))
    and (@exposed.has(b) or not are_solid(sensors, a, c, d, min_volume))
    and (@exposed.has(c) or not are_solid(sensors, a, b, d, min_volume))
    and (@exposed.has(d) or not are_solid(sensors, a, b, c, min_volume))
}

// Whether the group has its equation, if it needs one.
pub spec fn has_group(
  equations: [Equation],
  sensors: [Sensor],
  ids: Group,
  min_volume: MinVolume,
) -> Bool {
  (a, b, c, d) = (ids[0], ids[1], ids[2], ids[3])
  needs_one = d < sensors.size
    and (are_solid(sensors, b, c, d, min_volume)
      or are_solid(sensors, a, c, d, min_volume)
      or are_solid(sensors, a, b, d, min_volume)
      or are_solid(sensors, a, b, c, min_volume))
  not needs_one or any equation in equations { equation.is_for(sensors, ids, min_volume) }
}

pub spec fn has_every_group(
  equations: [Equation],
  sensors: [Sensor],
  min_volume: MinVolume,
) -> Bool {
  opaque

  every ids: Group { has_group(equations, sensors, ids, min_volume) }
}
