// Times setup, a change of limits and the check of one batch.
import parity { Direction, DriftLimit, Monitor, Sensor, SensorSet, Tolerance, one }
import random
import extra/timing

// Sensors spaced evenly around a cone, so that every four of them give an equation.
fn cone(count: Size) -> List<Sensor> {
  List.filled_by(count, id => {
    angle = (360.0 * F64(id) / F64(count)).to_radians()
    direction = Direction {
      x: fixed(0.8 * angle.cos()),
      y: fixed(0.8 * angle.sin()),
      z: fixed(0.6),
    }

    Sensor { direction, noise: 50, drift: DriftLimit { bias: 2, wander: 50_000 } }
  })
}

fn fixed(component: F64) -> Int {
  (component * F64(one)).round().to_int() else panic("it's finite")
}

// Noise that adds up to nothing, so that the batches can be repeated without becoming a drift.
fn noise(count: Size, size: Int) -> List<List<i32>> {
  var rng = random.new(1)
  half = List.filled_by(4096, _ => List.filled_by(count, _ => i32(rng.below(2 * size + 1) - size)))
  half + half.reversed().map(batch => batch.map(reading => -reading))
}

fn main() {
  report = timing.run((edit bench) => {
    for count in [6, 8] {
      sensors = cone(count)
      bench.time(
        "set up {count}",
        timing.inputs([sensors]),
        declared => Monitor.new(declared).sensor_count(),
      )

      var changing = Monitor.new(sensors)
      bench.time("set limits {count}", timing.inputs([u32(250), 50]), noise => {
        changing.set_limits(0, noise, sensors[0].drift)
        changing.sensor_count()
      })

      for (name, size) in [("good", 50), ("wild", 1 << 30)] {
        var monitor = Monitor.new(sensors)
        bench.time(
          "check {count} {name}",
          timing.inputs(noise(count, size)),
          batch => monitor.check(batch),
        )

        var lossy = Monitor.new(sensors)
        bench.time(
          "check {count} {name} with a gap",
          timing.inputs(noise(count, size)),
          batch => lossy.check(batch, missing: SensorSet.only(0)),
        )

        // With this many strikes, every wild batch is ridden out.
        tolerance = Tolerance { strikes: u32.max_value(), calm: 100 }
        var tolerant = Monitor.new(sensors, tolerance: tolerance)
        bench.time(
          "check {count} {name} with a tolerance",
          timing.inputs(noise(count, size)),
          batch => tolerant.check(batch),
        )
      }
    }
  })

  Console.print(report.text())
}
