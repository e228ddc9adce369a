// What a user declares about each sensor, and the geometry of their directions.

// Directions are fixed-point numbers with 20 bits of fraction, which is the most for which the
// volume of three of them always fits in an Int.
pub const fraction_bits = 20
pub const one = 1 << fraction_bits

pub type Component = Int where -one <= it <= one

// An ideal sensor reads (x * motion.x + y * motion.y + z * motion.z) / one. A direction is usually
// `one` long, and is shorter for a sensor that gives fewer counts than the others.
pub data Direction { x: Component, y: Component, z: Component }

// All limits are in counts, which are the units of a reading. A reading's error is how far it is
// from an ideal sensor's, for whatever reason: noise, rounding, scale or misalignment.
pub data Sensor {
  direction: Direction,
  noise: u32,                 // No reading's error is larger than this.
  drift: DriftLimit? = none,  // Without this, only `noise` limits a run of readings.
}

// The errors of any k readings in a row add up to no more than k * bias + wander, either way.
// Noise mostly cancels in such a sum, so `bias` can be far below `noise`.
pub data DriftLimit { bias: u32, wander: Wander }

pub type Wander = Int where 0 <= it <= 1 << 56

pub fn Sensor.drift_limit(self) -> DriftLimit { @drift else DriftLimit { bias: @noise, wander: 0 } }

// Whether one reading could be within the noise, and yet beyond the drift limit.
pub fn Sensor.is_too_tight(self) -> Bool { @drift_limit().bias + @drift_limit().wander < @noise }

// Three directions at right angles enclose `unit_volume`, and three in a plane enclose nothing.
pub const unit_volume = one * one * one
pub type Volume = Int where -6 * unit_volume <= it <= 6 * unit_volume

// The signed volume of the box that three directions enclose, which is their determinant.
pub fn volume(a: Direction, b: Direction, c: Direction) -> Volume {
  a.x * (b.y * c.z - b.z * c.y) + a.y * (b.z * c.x - b.x * c.z) + a.z * (b.x * c.y - b.y * c.x)
}

// The least volume at which three directions count as spanning all three axes, as a fraction of
// `one`. Rounding alone can give three directions in a plane a volume of up to 3, so it's above
// that.
pub type MinVolume = Int where 16 <= it <= one

pub fn is_solid(enclosed: Volume, min_volume: MinVolume) -> Bool {
  enclosed.abs() >= min_volume * one * one
}
