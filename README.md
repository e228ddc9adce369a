# parity

A fixed-point package that treats extra, differently angled sensors as a repair code. Give it the directions of three to eight single-axis sensors, such as a satellite's gyros, and then each batch of readings. It identifies a sensor that jumps or drifts, rebuilds the motion from the rest, and says which further failures it could still identify.

Add it with `stet add DIR scope/parity`, where DIR is this folder.

```stet
import scope/parity { Direction, DriftLimit, Monitor, Sensor }

fn main() {
  // The faces of a dodecahedron. A unit direction is `parity.one`, or 2^20, long.
  (s, c) = (551_270, 891_972)
  directions = [
    Direction { x: s, y: 0, z: c }, Direction { x: -s, y: 0, z: c },
    Direction { x: c, y: s, z: 0 }, Direction { x: c, y: -s, z: 0 },
    Direction { x: 0, y: c, z: s }, Direction { x: 0, y: c, z: -s },
  ]

  drift = DriftLimit { bias: 2, wander: 5000 }
  var monitor = Monitor.new(directions.map(direction => Sensor { direction, noise: 50, drift }))

  // The craft turns about z at 10,000 counts, and sensor 2 should read 0.
  report = monitor.check([8507, 8507, 3000, 0, 5257, -5257])
  match report.motion {
    :checked(m) | :unchecked(m) | :degraded(m) => Console.print("motion {(m.x, m.y, m.z)}")
    :unavailable => Console.print("no motion")
  }

  Console.print("removed {report.removed}, could still identify {report.identifiable}")
}
```
```text
motion (0, 0, 10000)
removed [2], could still identify [0, 1, 3, 4, 5]
```

demo/main.stet flies a longer mission, in which three gyros fail in turn.

## Declaring a sensor's limits
Limits are in counts, the units of a reading. They have to cover every kind of error at the fastest motion that you expect, including rounding, scale and misalignment. A saturated sensor is a faulty one.

- `noise` is the most that one reading is off.
- `drift` is optional, and is what lets the monitor find a fault that's smaller than the noise. It says that the errors of any k readings in a row add up to at most `k * bias + wander`. For independent noise of deviation σ, with a true offset that's m counts inside `bias`, a `wander` of 14σ²/m is exceeded about once in 10¹² readings. A larger one only makes the monitor slower to notice.

## Calls
| Call | What it does |
|-|-|
| `Monitor.new(sensors, min_volume)` | Derives the equations. Three sensors span all three axes if their directions enclose at least `min_volume`, by default 1% of what three at right angles do. |
| `check(readings)` | Takes one `i32` from each sensor, and returns a `Report`. |
| `report.motion` | `checked`; `unchecked`, if too few sensors are left to check them all; `degraded`, while a fault is unresolved; or `unavailable`. |
| `report.status(id)` | `healthy`, `suspect`, `removed` or `excluded`. The report also has each of these as a set. |
| `report.identifiable` | The sensors whose failure could be identified if it came next. |
| `outlook(id)` | Whether that sensor's failure would be `identifiable`, only `detectable`, or `unchecked`, and how large an error or a drift is sure to be caught. |
| `exclude(id)`, `restore(id)` | Take a sensor out of use, or put one back. |

## How it works
Any four sensors give a parity equation: a weighted sum of their readings in which the motion cancels exactly. An equation breaks when one batch, or a run of them, is further from zero than the declared limits allow. The suspects are the sensors that are in every broken equation. One is removed once it's the only suspect, and no longer agrees with any three others that span all three axes. The motion is the least-squares fit to the sensors in use.

So six skewed sensors identify two failures in turn, and detect a third. If two fail at once, the motion comes from the other four where that's clear, and the two stay suspects until you exclude one.

A fault that no one sensor explains removes nobody, and its evidence can't remove anybody later. That evidence only keeps the fault reported until it fades, which takes about `wander / bias` batches, or longer if the sensors' own errors add to it. A sensor that stays faulty, or fails meanwhile, is removed on the evidence that comes afterward, though that may have to wait for the fading. A suspect isn't a culprit: while that evidence fades, even the only suspect may be a good sensor.

Two faults that look like one in a third sensor from the start can't be told from it, and can get that good sensor removed. With five sensors in use, two faults can give exactly those readings.

On a server's Xeon, a check takes about 0.25 µs for six sensors and 1.1 µs for eight, with or without faults. It can take twice that while the evidence of a fault that no one sensor explains is fading. Setup takes 0.1 ms and 1 ms. bench/main.stet measures these.

## What's proved
- While all sensors stay within their limits, none is removed or suspected, whatever the craft does and however long it runs.
- A sensor within its limits is never removed if just one other is faulty. Nor is it if the good sensors would span all three axes without any one of them, however many others are faulty. For six sensors of which any three span them, that covers any two faults.
- After a batch whose fault no one sensor explains, the sensors only have to keep within their limits from then on, whatever came before. If all those in use do, nobody is removed. If all but one do, no other is removed. Nor is a good one if the good ones have one to spare, as above.
- Whenever an equation is broken, the report has a suspect or a new removal.
- If two sensors are each in every broken equation, both are suspects and nobody is removed.
- There's no motion unless the sensors in use span all three axes, and there always is one if they do and none is a suspect.
- Given one reading for each sensor, `check` never panics, overflows or allocates, and always ends. Its only long loops are over the equations, of which there are at most 70.

The first three are in proved.stet. They're for true motions in steps of 2⁻²⁰ counts, and for runs with no call of `exclude` or `restore`, though the third allows those before the fault.

## What's only tested
- That faults are caught at all, and at the sizes that `outlook` gives.
- That a lasting fault stays reported, and how soon the suspects clear after a passing one.
- The volume of three directions, which decides whether they span all three axes.
- The motion's value, its label, and that sensors out of use have no effect on it.
- That being in every broken equation is the same as explaining the readings. Without drift limits, reports are compared with a model that uses no parity equations.
- `status`, `exclude`, `restore`, and that `Monitor.new` and `outlook` don't overflow, which is also checked at run time.
