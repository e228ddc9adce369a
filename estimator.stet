// Rebuilds the motion from some of the sensors, by least squares.
import big { Integer }
import ./equation { Batch }
import ./sensor { Direction, MinVolume, Sensor, fraction_bits, is_solid, one, volume }
import ./sensor_set { SensorSet, max_sensors }

// With this many bits of fraction, rounding the gains moves a result by at most 1/128 of a count.
const gain_bits = 40

// A motion, in the counts that a sensor pointing along each axis would read.
pub data Vector { x: Int, y: Int, z: Int }

// How much each sensor's reading adds to the motion along one axis.
type Gains = [Int; max_sensors]

pub type Estimator { axes: [Gains; 3] }

// Whether every other sensor has no gain.
pub spec fn Estimator.uses_only(self, chosen: SensorSet) -> Bool {
  every axis in 0..3 {
    every id in 0..max_sensors { chosen.has(id) or @axes[axis][id] == 0 }
  }
}

// Whether some three of the chosen sensors are far enough from lying in a plane.
pub spec fn has_solid_triple(sensors: [Sensor], chosen: SensorSet, min_volume: MinVolume) -> Bool {
  any c in 0..min(sensors.size, max_sensors) {
    any b in 0..c {
      any a in 0..b {
        chosen.has(a)
          and chosen.has(b)
          and chosen.has(c)
          and volume(sensors[a].direction, sensors[b].direction, sensors[c].direction).abs()
            >= min_volume * one * one
      }
    }
  }
}

pub fn spans(sensors: [Sensor], chosen: SensorSet, min_volume: MinVolume) -> Bool {
  require sensors.size <= max_sensors

  claim result == has_solid_triple(sensors, chosen, min_volume)

  for c in 0..sensors.size {
    for b in 0..c {
      for a in 0..b {
        enclosed = volume(sensors[a].direction, sensors[b].direction, sensors[c].direction)
        if chosen.has(a) and chosen.has(b) and chosen.has(c) and is_solid(enclosed, min_volume) {
          return true
        }
      }
    }
  }

  false
}

// Solves the normal equations exactly, and rounds once at the end. Returns none unless the chosen
// sensors span all three axes.
pub fn Estimator.fit(sensors: [Sensor], chosen: SensorSet, min_volume: MinVolume) -> Estimator? {
  require sensors.size <= max_sensors

  claim (result is not none) == has_solid_triple(sensors, chosen, min_volume)
  claim if result is some(estimator) { estimator.uses_only(chosen) }

  if not spans(sensors, chosen, min_volume) { return none }

  var normal = [[0; 3]; 3]
  for id, sensor in sensors {
    if not chosen.has(id) { continue }
    direction = components(sensor.direction)
    for row in 0..3 {
      for column in 0..3 { normal[row][column] += direction[row] * direction[column] }
    }
  }

  var axes = [[0; max_sensors]; 3]
  for axis in 0..3 {
    cofactors = cross(normal[(axis + 1) % 3], normal[(axis + 2) % 3])
    determinant = dot(cofactors, normal[axis])
    for id, sensor in sensors {
      if not chosen.has(id) { continue }
      scaled = dot(cofactors, components(sensor.direction)).shl(fraction_bits + gain_bits)

      // The least MinVolume keeps a gain below 2^18, and so below 2^58 with its fraction.
      gain = scaled.div_rounded(determinant, :half_even) else panic("the sensors span space")
      axes[axis][id] = gain.to_int() else panic("a spanning set's gains are bounded")
    }
  }

  Estimator { axes }
}

pub fn Estimator.motion(self, batch: Batch) -> Vector {
  Vector { x: apply(@axes[0], batch), y: apply(@axes[1], batch), z: apply(@axes[2], batch) }
}

pub proof fn others_have_no_effect(estimator: Estimator, chosen: SensorSet, a: Batch, b: Batch) {
  require estimator.uses_only(chosen)
  require every id in 0..max_sensors { not chosen.has(id) or a[id] == b[id] }
  claim estimator.motion(a) == estimator.motion(b)
}

// Rounds to the nearest count.
fn apply(gains: Gains, batch: Batch) -> Int {
  var sum: i128 = 1 << (gain_bits - 1)
  for id in 0..max_sensors { sum += i128(gains[id]) * batch[id] }
  Int(sum >> gain_bits)
}

fn components(direction: Direction) -> [Int; 3] { [direction.x, direction.y, direction.z] }

fn cross(a: [Int; 3], b: [Int; 3]) -> [i128; 3] {
  [
    i128(a[1]) * b[2] - i128(a[2]) * b[1],
    i128(a[2]) * b[0] - i128(a[0]) * b[2],
    i128(a[0]) * b[1] - i128(a[1]) * b[0],
  ]
}

// The normal matrix's determinant can be too large for an i128.
fn dot(a: [i128; 3], b: [Int; 3]) -> Integer {
  var sum = Integer.from_int(0)
  for axis in 0..3 { sum = sum.add(Integer.from_i128(a[axis]).mul_int(b[axis])) }
  sum
}
