// Rebuilds the motion from some of the sensors, by least squares, trusting each by its noise.
import big { Integer }
import ./equation { Batch }
import ./sensor { Direction, MinVolume, Sensor, fraction_bits, is_solid, one, volume }
import ./sensor_set { SensorSet, max_sensors }

// With this many bits of fraction, rounding the gains moves a result by at most 1/128 of a count.
const gain_bits = 40

// A motion, in the counts that a sensor pointing along each axis would read.
pub data Vector { x: Int, y: Int, z: Int }

// How much each sensor's reading adds to the motion along one axis.
type Gains = [Int; max_sensors]

pub type Estimator { axes: [Gains; 3] }

// Whether every other sensor has no gain.
pub spec fn Estimator.uses_only(self, chosen: SensorSet) -> Bool {
  every axis in 0..3 {
    every id in 0..max_sensors { chosen.has(id) or @axes[axis][id] == 0 }
  }
}

// Whether some three of the chosen sensors are far enough from lying in a plane.
pub spec fn has_solid_triple(sensors: [Sensor], chosen: SensorSet, min_volume: MinVolume) -> Bool {
  any c in 0..min(sensors.size, max_sensors) {
    any b in 0..c {
      any a in 0..b {
        chosen.has(a)
          and chosen.has(b)
          and chosen.has(c)
          and volume(sensors[a].direction, sensors[b].direction, sensors[c].direction).abs()
            >= min_volume * one * one
      }
    }
  }
}

pub fn spans(sensors: [Sensor], chosen: SensorSet, min_volume: MinVolume) -> Bool {
  require sensors.size <= max_sensors

  claim result == has_solid_triple(sensors, chosen, min_volume)

  for c in 0..sensors.size {
    for b in 0..c {
      for a in 0..b {
        if not (chosen.has(a) and chosen.has(b) and chosen.has(c)) { continue }
        enclosed = volume(sensors[a].direction, sensors[b].direction, sensors[c].direction)
        if is_solid(enclosed, min_volume) { return true }
      }
    }
  }

  false
}

// Returns none unless the chosen sensors span all three axes.
pub fn Estimator.fit(sensors: [Sensor], chosen: SensorSet, min_volume: MinVolume) -> Estimator? {
  require sensors.size <= max_sensors

  claim (result is not none) == has_solid_triple(sensors, chosen, min_volume)
  claim if result is some(estimator) { estimator.uses_only(chosen) }

  if not spans(sensors, chosen, min_volume) { return none }
  if solve(sensors, chosen, weights_by_noise(sensors)) is some(weighted) { return weighted }

  // Fine sensors that are nearly in a plane have outweighed the coarse ones that aren't. With equal
  // weights, the least MinVolume keeps a gain below 2^18, and so below 2^58 with its fraction.
  equal = List.filled(sensors.size, Integer.from_int(1))
  solve(sensors, chosen, equal) else panic("a spanning set's gains are bounded")
}

// Whole numbers in proportion to one over the square of each sensor's noise, where 0 counts as 1.
fn weights_by_noise(sensors: [Sensor]) -> List<Integer> {
  claim result.size == sensors.size

  var noises = List<Int>()
  for sensor in sensors { noises.push_unique(max(sensor.noise, 1)) }
  sensors.map(sensor => {
    var weight = Integer.from_int(1)
    for noise in noises {
      if noise != max(sensor.noise, 1) { weight = weight.mul_int(noise).mul_int(noise) }
    }

    weight
  })
}

// Solves the normal equations exactly, and rounds once at the end. The chosen sensors have to span
// all three axes. Returns none if a gain is too large for an Int.
fn solve(sensors: [Sensor], chosen: SensorSet, weights: [Integer]) -> Estimator? {
  require weights.size == sensors.size <= max_sensors

  claim if result is some(estimator) { estimator.uses_only(chosen) }

  normal = normal_matrix(sensors, chosen, weights)
  var axes = [[0; max_sensors]; 3]
  for axis in 0..3 {
    cofactors = cross(normal[(axis + 1) % 3], normal[(axis + 2) % 3])
    determinant = dot(cofactors, normal[axis])
    for id, sensor in sensors {
      if not chosen.has(id) { continue }
      (d, weight) = (sensor.direction, weights[id])
      share = dot(cofactors, [weight.mul_int(d.x), weight.mul_int(d.y), weight.mul_int(d.z)])
      scaled = share.shl(fraction_bits + gain_bits)
      gain = scaled.div_rounded(determinant, :half_even) else panic("the sensors span space")
      axes[axis][id] = try gain.to_int()
    }
  }

  Estimator { axes }
}

type Row = [Integer; 3]

fn normal_matrix(sensors: [Sensor], chosen: SensorSet, weights: [Integer]) -> [Row; 3] {
  require weights.size == sensors.size <= max_sensors

  zero = Integer.from_int(0)
  var normal = [[zero, zero, zero], [zero, zero, zero], [zero, zero, zero]]
  for id, sensor in sensors {
    if not chosen.has(id) { continue }
    direction = components(sensor.direction)
    for row in 0..3 {
      for column in 0..3 {
        term = weights[id].mul_int(direction[row] * direction[column])
        normal[row][column] = normal[row][column].add(term)
      }
    }
  }

  normal
}

pub fn Estimator.motion(self, batch: Batch) -> Vector {
  Vector { x: apply(@axes[0], batch), y: apply(@axes[1], batch), z: apply(@axes[2], batch) }
}

pub proof fn others_have_no_effect(estimator: Estimator, chosen: SensorSet, a: Batch, b: Batch) {
  require estimator.uses_only(chosen)
  require every id in 0..max_sensors { not chosen.has(id) or a[id] == b[id] }
  claim estimator.motion(a) == estimator.motion(b)
}

// Rounds to the nearest count.
fn apply(gains: Gains, batch: Batch) -> Int {
  var sum: i128 = 1 << (gain_bits - 1)
  for id in 0..max_sensors { sum += i128(gains[id]) * batch[id] }
  Int(sum >> gain_bits)
}

fn components(direction: Direction) -> [Int; 3] { [direction.x, direction.y, direction.z] }

fn cross(a: Row, b: Row) -> Row {
  [
    a[1].mul(b[2]).sub(a[2].mul(b[1])),
    a[2].mul(b[0]).sub(a[0].mul(b[2])),
    a[0].mul(b[1]).sub(a[1].mul(b[0])),
  ]
}

fn dot(a: Row, b: Row) -> Integer { a[0].mul(b[0]).add(a[1].mul(b[1])).add(a[2].mul(b[2])) }
