// Arrangements of sensors, and what they read.
import parity { Direction, DriftLimit, Sensor, Vector, one }

pub const x_axis = Direction { x: one, y: 0, z: 0 }
pub const y_axis = Direction { x: 0, y: one, z: 0 }
pub const z_axis = Direction { x: 0, y: 0, z: one }

// The faces of a dodecahedron, which is the usual arrangement of six sensors.
pub const six: List<Direction> = [
  Direction { x: 551_270, y: 0, z: 891_972 },
  Direction { x: -551_270, y: 0, z: 891_972 },
  Direction { x: 891_972, y: 551_270, z: 0 },
  Direction { x: 891_972, y: -551_270, z: 0 },
  Direction { x: 0, y: 891_972, z: 551_270 },
  Direction { x: 0, y: 891_972, z: -551_270 },
]

// Sensors spaced evenly around a cone, so that any three of them span all three axes.
pub fn cone(count: Size) -> List<Direction> {
  List.filled_by(count, id => {
    angle = (360.0 * F64(id) / F64(count)).to_radians()
    Direction { x: fixed(0.8 * angle.cos()), y: fixed(0.8 * angle.sin()), z: fixed(0.6) }
  })
}

fn fixed(component: F64) -> Int {
  (component * F64(one)).round().to_int() else panic("it's finite")
}

// Two sensors on each axis.
pub const pairs: List<Direction> = [x_axis, x_axis, y_axis, y_axis, z_axis, z_axis]

pub fn with_noise(directions: [Direction], noise: u32) -> List<Sensor> {
  directions.map(direction => Sensor { direction, noise })
}

pub fn with_noises(directions: [Direction], noises: [u32]) -> List<Sensor> {
  List.filled_by(directions.size, id => Sensor { direction: directions[id], noise: noises[id] })
}

pub fn with_drift(directions: [Direction], noise: u32, drift: DriftLimit) -> List<Sensor> {
  directions.map(direction => Sensor { direction, noise, drift })
}

// What sensors read during a motion, rounded to whole counts, plus an error for each.
pub fn readings(directions: [Direction], motion: Vector, errors: [Int]) -> List<i32> {
  List.filled_by(directions.size, id => {
    d = directions[id]
    ideal = (d.x * motion.x + d.y * motion.y + d.z * motion.z + one / 2).floor_div(one)
    i32(ideal + errors[id])
  })
}

pub fn is_near(a: Vector, b: Vector, distance: Int) -> Bool {
  [a.x - b.x, a.y - b.y, a.z - b.z].all(gap => gap.abs() <= distance)
}
