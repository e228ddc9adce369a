// What the sensors' directions decide. README.md's warnings give most of these figures.
import parity { Direction, FaultSize, Monitor, Report, Sensor, Vector, one }
import ./helpers/example {
  check_without, correct, monitor_of, sensors_of, true_motion, with_errors,
}
import ./helpers/layouts { is_near }

const tenth = one / 10

fn pointing(direction: Direction) -> Sensor { Sensor { ..sensors_of(1)[0], direction } }

fn with_seventh() -> List<Sensor> {
  sensors_of(6) + [pointing(Direction { x: 0, y: 1_048_104, z: 31_443 })]
}

fn with_last_moved() -> List<Sensor> {
  sensors_of(5) + [pointing(Direction { x: 750_000, y: -250_000, z: 500_000 })]
}

// Sensor 2 drifts by 25, and the moved sensor is off by -40 and 40 in turn.
fn fly_moved(take monitor: Monitor) -> List<Report> {
  var batch = with_errors([(2, 25)])
  List.filled_by(4000, at => {
    batch[5] = if at % 2 == 0 { 4728 } else { 4808 }
    monitor.check(batch)
  })
}

test "three of six sensors that die during a turn about z look like a fault in a good one" {
  var monitor = monitor_of(6)
  report = monitor.check([0, 0, 0, 0, 0, -5257])
  expect report.removed.list() == [5] and report.motion == :checked(Vector { x: 0, y: 0, z: 0 })
}

test "a seventh sensor blunts an outlook, unless min_volume is larger" {
  expect monitor_of(6).outlook(0) is :identifiable(sharp) and sharp.error == 474

  var seven = Monitor.new(with_seventh())
  expect seven.outlook(0) is :identifiable(blunt) and blunt.error == 8281
  expect seven.check(correct + [300]).identifiable.has(0)
  expect Monitor.new(with_seventh(), tenth).outlook(0) is :identifiable(size) and size.error == 780
}

test "three nearly flat directions spoil a degraded motion, unless min_volume is larger" {
  expect fly_moved(Monitor.new(with_last_moved()))[1682].motion
    == :degraded(Vector { x: -1169, y: -1891, z: 10_723 })

  for report in fly_moved(Monitor.new(with_last_moved(), tenth)) {
    expect report.motion is :checked(m) | :degraded(m) and is_near(m, true_motion, 20)
  }
}

test "a larger min_volume gives no motion from three that enclose less" {
  var lenient = Monitor.new(with_last_moved()), strict = Monitor.new(with_last_moved(), tenth)
  batch = correct[..5] + [4768]
  expect check_without(edit lenient, batch, [1, 2, 4]).motion is :unchecked(_)
  expect check_without(edit strict, batch, [1, 2, 4]).motion == :unavailable
}

test "any three of the example's sensors enclose at least 47% of a unit" {
  for percent in [47, 48] {
    var monitor = Monitor.new(sensors_of(6), one * percent / 100), is_any_flat = false
    for bits in 0..64 {
      missing = parity.SensorSet { bits: u8(bits) }
      if missing.count() != 3 { continue }
      if monitor.check(correct, missing).motion == :unavailable { is_any_flat = true }
    }

    expect is_any_flat == (percent == 48)
  }
}

test "a sensor with a shorter direction gives fewer counts, and is judged in its own" {
  var monitor = Monitor.new(sensors_of(5) + [pointing(Direction { x: 0, y: 445_986, z: -275_635 })])
  expect monitor.outlook(5) == :identifiable(FaultSize { error: 262, drift: 11 })
  expect monitor.outlook(2) == :identifiable(FaultSize { error: 636, drift: 26 })

  halved = monitor.check(correct[..5] + [-2629])
  expect halved.healthy.count() == 6 and halved.motion == :checked(true_motion)
  whole = monitor.check(correct)
  expect whole.removed.list() == [5] and whole.motion == :checked(true_motion)
}
