// What becomes of a sensor under suspicion, with the sensors of README.md's example.
import parity { Monitor, Report, Sensor, Vector }
import ./helpers/example {
  check_without, correct, ever_removed, has_no_motion, is_true_degraded, is_true_unchecked,
  monitor_of, repeat, sensors_of, tolerant, with_errors, with_four_in_use,
}

test "lost readings don't clear four suspects, however long they last, and excluding one does" {
  var monitor = with_four_in_use(monitor_of(6))
  faulty = with_errors([(2, 1_000_000)])
  expect repeat(edit monitor, faulty, 10).all(report => has_no_motion(report, [0, 1, 2, 3]))
  for _ in 11..=1010 {
    expect has_no_motion(check_without(edit monitor, faulty, [0]), [1, 2, 3])
  }

  expect has_no_motion(check_without(edit monitor, faulty, [0, 1, 2, 3]), [])
  expect has_no_motion(check_without(edit monitor, faulty, [1]), [0, 2, 3])

  monitor.exclude(2)
  report = monitor.check(faulty)
  expect report.healthy.list() == [0, 1, 3] and is_true_unchecked(report)
}

test "two suspects stay so when too few others are read, even after being missing themselves" {
  var monitor = monitor_of(6)
  faulty = with_errors([(0, 100_000), (1, 30_000)])
  expect repeat(edit monitor, faulty, 10).all(report => is_true_degraded(report, [0, 1]))

  report = check_without(edit monitor, faulty, [3, 4, 5])
  expect has_no_motion(report, [0, 1]) and report.healthy.list() == [2]
  expect is_true_unchecked(check_without(edit monitor, faulty, [0, 1, 5]))
  expect check_without(edit monitor, faulty, [3, 4, 5]) == report
}

test "a report that calls a sensor healthy ends its suspicion" {
  var monitor = with_four_in_use(monitor_of(6))
  expect monitor.check(with_errors([(2, 1000)])).suspects.list() == [0, 1, 2, 3]
  expect monitor.check(correct).healthy.list() == [0, 1, 2, 3]
  expect is_true_unchecked(check_without(edit monitor, correct, [0]))
}

test "wider limits end a suspicion only once a full batch can check the suspects" {
  var monitor = with_four_in_use(monitor_of(6))
  faulty = with_errors([(2, 1000)])
  expect monitor.check(faulty).suspects.list() == [0, 1, 2, 3]
  for id in 0..6 { monitor.set_limits(id, 2000, none) }

  expect has_no_motion(check_without(edit monitor, faulty, [0]), [1, 2, 3])
  full = monitor.check(faulty)
  expect full.healthy.list() == [0, 1, 2, 3]
  expect full.motion == :checked(Vector { x: 425, y: 951, z: 10_001 })
  last = check_without(edit monitor, faulty, [0])
  expect last.suspects.is_empty()
    and last.motion == :unchecked(Vector { x: 588, y: 951, z: 10_364 })
}

test "a glitch that's ridden out starts no suspicion" {
  var monitor = with_four_in_use(tolerant())
  expect monitor.check(with_errors([(2, 1_000_000)])).rode_out
  expect is_true_unchecked(check_without(edit monitor, correct, [0]))
}

test "a glitch that's ridden out ends no suspicion, though it calls the sensor healthy" {
  var monitor = tolerant()
  drifting = with_errors([(2, 25)])
  expect repeat(edit monitor, drifting, 1000)[999].suspects.list() == [2]
  glitch = monitor.check(with_errors([(2, 25), (0, 1_000_000)]))
  expect glitch.rode_out and glitch.suspects.list() == [0]
  expect has_no_motion(check_without(edit monitor, drifting, [3, 4, 5]), [2])
}

test "excluding a sensor ends every suspicion only if it was in use" {
  var monitor = with_four_in_use(monitor_of(6))
  _ = monitor.check(with_errors([(2, 1000)]))
  monitor.exclude(5)
  monitor.restore(4)
  expect has_no_motion(check_without(edit monitor, correct, [0, 4]), [1, 2, 3])
  monitor.exclude(4)
  expect is_true_unchecked(check_without(edit monitor, correct, [0]))
}

fn with_coarse_sensor() -> Monitor {
  var sensors = sensors_of(6)
  sensors[5] = Sensor { ..sensors[5], noise: 10_000, drift: none }
  Monitor.new(sensors)
}

test "a second failure doesn't clear a lasting suspect that a coarse sensor keeps in use" {
  var monitor = with_coarse_sensor()
  first = repeat(edit monitor, with_errors([(2, 3000)]), 1000)
  second = repeat(edit monitor, with_errors([(2, 3000), (0, 1_000_000)]), 1000)
  expect first.all(report => is_true_degraded(report, [2]))
  expect second.all(report => is_true_degraded(report, [0, 2]))
  expect ever_removed(first + second) == []
}

// README.md gives this figure.
test "with a coarse sensor, a fault that begins with a larger one counts as small" {
  var monitor = with_coarse_sensor()
  report = monitor.check(with_errors([(2, 3000), (0, 1_000_000)]))
  expect report.suspects.list() == [0]
  expect report.motion == :degraded(Vector { x: 1520, y: 1183, z: 10_151 })
}

// Returns the last report of a drift of 25 in sensor 2, and that of a failure in sensor 0 after it.
fn fail_during_drift(batches: Size) -> (Report, Report) {
  var monitor = monitor_of(6)
  last = repeat(edit monitor, with_errors([(2, 25)]), batches)[batches - 1]
  (last, monitor.check(with_errors([(2, 25), (0, 1_000_000)])))
}

test "a second failure doesn't clear a sensor that's suspected of drifting" {
  (before, after) = fail_during_drift(1000)
  expect before.suspects.list() == [2] and is_true_degraded(after, [0, 2])
}

test "a second failure keeps none of the earlier suspects if that would cost the motion" {
  (before, after) = fail_during_drift(850)
  expect before.suspects.list() == [1, 2, 3, 4] and after.suspects.list() == [0]
  expect after.motion == :degraded(Vector { x: 13, y: 7, z: 10_005 })
}
