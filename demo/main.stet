// A satellite with six gyros, three of which fail in turn. It prints each change in their status.
import parity { Direction, DriftLimit, Monitor, Motion, Report, Sensor, Vector, one }
import random { Rng }

// The faces of a dodecahedron: the sine and cosine of 31.72 degrees, times `one`.
const sine = 551_270
const cosine = 891_972

const directions: List<Direction> = [
  Direction { x: sine, y: 0, z: cosine },
  Direction { x: -sine, y: 0, z: cosine },
  Direction { x: cosine, y: sine, z: 0 },
  Direction { x: cosine, y: -sine, z: 0 },
  Direction { x: 0, y: cosine, z: sine },
  Direction { x: 0, y: cosine, z: -sine },
]

fn true_motion(time: Int) -> Vector { Vector { x: 40 * time, y: 250_000 - 15 * time, z: -9000 } }

fn fault(gyro: Int, time: Int) -> Int {
  match gyro {
    2 if time >= 1000 => 25  // Half the size of the noise, so no one reading shows it.
    5 if time >= 4000 => 30_000
    0 if time >= 5000 => -2000
    else => 0
  }
}

fn read_gyros(time: Int, edit rng: Rng) -> [i32; 6] {
  motion = true_motion(time)
  var readings: [i32; 6] = [0; 6]
  for gyro, d in directions {
    ideal = (d.x * motion.x + d.y * motion.y + d.z * motion.z) / one
    noise = rng.below(51) - rng.below(51)
    readings[gyro] = i32(ideal + noise + fault(gyro, time))
  }

  readings
}

fn describe(motion: Motion, truth: Vector) -> Text {
  (quality, found) = match motion {
    :checked(found) => ("checked", found)
    :unchecked(found) => ("unchecked", found)
    :degraded(found) => ("degraded", found)
    :unavailable => return "unavailable"
  }

  "{quality}, off by {(found.x - truth.x, found.y - truth.y, found.z - truth.z)}"
}

fn print(time: Int, report: Report) {
  Console.print("batch {time}: motion {describe(report.motion, true_motion(time))}")
  Console.print(
    "  removed {report.removed}, suspects {report.suspects}, could identify {report.identifiable}"
  )
}

fn main() {
  drift = DriftLimit { bias: 2, wander: 5000 }
  var monitor = Monitor.new(directions.map(direction => Sensor { direction, noise: 51, drift }))
  if monitor.outlook(2) is :identifiable(size) {
    Console.print("Sure to identify an error of {size.error} counts, or a drift of {size.drift}.")
  }

  var rng = random.new(1), shown: Report? = none
  for time in 0..6000 {
    report = monitor.check(read_gyros(time, edit rng))
    if shown?.healthy != report.healthy or shown?.removed != report.removed {
      print(time, report)
      shown = report
    }
  }
}
