// What follows a passing fault, mostly one that no one sensor explains, with the sensors of
// README.md's example. These monitors have no tolerance: tolerance.tests rides glitches out.
import parity { Monitor, Report, SensorSet }
import random
import ./helpers/example {
  correct, ever_removed, has_no_motion, is_all_clear, is_true, is_true_checked, monitor_of, repeat,
  sensors_of,
}

// Sensors 0 and 2 are wild, among five.
const glitch: List<i32> = [1_000_000, 8507, 1_000_000, 0, 5257]

fn suspects_all_five(report: Report) -> Bool { has_no_motion(report, [0, 1, 2, 3, 4]) }

test "a passing glitch in two of five sensors removes nobody, and the suspects clear" {
  var monitor = monitor_of(5)
  first = each(glitch, [108_507, 8507, 0, 99_000, 5257])
  reports = [monitor.check(first)] + repeat(edit monitor, correct[..5], 10_000)
  expect suspects_all_five(reports[0])
  expect ever_removed(reports) == []
  expect reports[3499..].all(report => is_all_clear(report, 5))
}

test "a passing glitch after a removal removes nobody else" {
  var monitor = monitor_of(6)
  expect monitor.check(correct[..5] + [30_000]).removed.list() == [5]
  _ = monitor.check(glitch + [30_000])
  expect ever_removed(repeat(edit monitor, correct[..5] + [30_000], 10_000)) == [5]
}

test "a passing glitch in three of six sensors removes nobody, and the suspects clear" {
  var monitor = monitor_of(6)
  first = monitor.check([100_000, 8507, 1_000_000, 1_000_000, 5257, -5257])
  reports = [first] + repeat(edit monitor, correct, 10_000)
  expect ever_removed(reports) == []
  expect reports[3499..].all(report => is_all_clear(report, 6))
}

test "a sensor that drifts or sticks after a glitch is the only one removed" {
  (bad, reading) = each((3, i32(25)), (2, i32(1_000_000)))
  var monitor = monitor_of(5), batch = copy correct[..5]
  batch[bad] = reading
  reports = [monitor.check(glitch)] + repeat(edit monitor, batch, 10_000)
  expect ever_removed(reports) == [bad]
  last = reports[10_000]
  expect last.status(bad) == :removed and last.healthy.count() == 4 and is_true_checked(last)
}

test "a glitch that lasts is reported for as long as it lasts" {
  var monitor = monitor_of(5)
  expect repeat(edit monitor, glitch, 10_000).all(suspects_all_five)
}

test "once a glitch has faded, one large error removes a sensor at once" {
  var monitor = monitor_of(5)
  expect ever_removed([monitor.check(glitch)] + repeat(edit monitor, correct[..5], 4999)) == []
  report = monitor.check([8507, 9507, 0, 0, 5257])
  expect report.removed.list() == [1] and is_true_checked(report)
}

test "as a glitch fades, no failure is called identifiable until it would be identified" {
  var monitor = monitor_of(5)
  var report = monitor.check(glitch)
  while report.identifiable.is_empty() { report = monitor.check(correct[..5]) }
  expect report.identifiable == SensorSet.first(5)

  // The other sensors' noise adds to what's left of the glitch's evidence.
  (bad, signs) = (each(0..5), each(0..32))
  var batch = List.filled_by(5, id => correct[id] + if (signs >> id) & 1 == 1 { 49 } else { -49 })
  batch[bad] = 1_000_000
  expect monitor.check(batch).removed.list() == [bad]
}

test "as one sensor's drift fades, no failure is called identifiable until it would be identified" {
  count = each(5, 6)
  var monitor = monitor_of(count)
  (drifting, still) = (copy [i32(25), 0, 0, 0, 0, 0][..count], List.filled(count, i32(0)))
  var report = monitor.check(drifting)
  while report.suspects.is_empty() { report = monitor.check(drifting) }
  while report.identifiable.is_empty() { report = monitor.check(still) }
  expect report.identifiable == SensorSet.first(count)

  // The other sensors' noise adds to what's left of the drift's evidence.
  for bad in 0..count {
    for signs in 0..1 << count {
      var fork = copy monitor
      var batch = List.filled_by(count, id => if (signs >> id) & 1 == 1 { i32(49) } else { -49 })
      batch[bad] = 1_000_000
      expect fork.check(batch).removed.list() == [bad]
    }
  }
}

// This is the wait that NOTES.md's rule 4 allows.
test "a drift is only reported if good sensors keep a glitch's evidence from fading" {
  var monitor = monitor_of(5)
  var report = monitor.check([1_000_000, 0, 1_000_000, 0, 0])
  while report.identifiable.is_empty() { report = monitor.check([0; 5]) }

  // Sensor 0 drifts. The others use up half of their wander, and then stay at their whole bias.
  _ = repeat(edit monitor, [25, 49, 49, -49, -49], 50)
  reports = repeat(edit monitor, [25, 2, 2, -2, -2], 20_000)
  expect reports.all(each => each.suspects.has(0)) and ever_removed(reports) == []
  expect reports[5000..].all(suspects_all_five)
}

test "while one of five sensors drifts after a glitch, no other is the only suspect" {
  var monitor = monitor_of(5)
  _ = monitor.check(glitch)
  reports = repeat(edit monitor, [8507, 8507, 0, 25, 5257], 10_000)
  expect reports.all(report => report.suspects.count() != 1 or report.suspects.has(3))
}

// Sensor 1 is then the only one that agrees with no three others. It doesn't explain the fault, so
// sensor 0 stays a suspect too, unless excluding a spare has ended its suspicion.
test "a glitch can leave a good sensor as the only suspect, which costs neither it nor the motion" {
  is_forgotten = each(false, true)
  var monitor = Monitor.new(sensors_of(6) + sensors_of(1))
  monitor.exclude(6)
  _ = monitor.check([100_000, 8507, 1_000_000, 1_000_000, 5257, -5257, 0])
  for batch in 2..=3500 {
    if is_forgotten and batch == 2164 {
      monitor.restore(6)
      monitor.exclude(6)
    }

    report = monitor.check(correct + [0])
    expect (report.suspects.list() == [1]) == (is_forgotten and 2164 <= batch <= 2280)
    expect (report.suspects.list() == [0, 1]) == (batch < if is_forgotten { 2164 } else { 2281 })
    expect report.removed.is_empty()
    expect report.motion is :checked(m) | :degraded(m) and is_true(m)
  }
}

test "two drifts below the noise are reported while they last, and remove nobody when they stop" {
  var monitor = monitor_of(6)
  drift = each(i32(5), 25)
  reports = repeat(edit monitor, [8507 + drift, 8507, 0, -drift, 5257, -5257], 20_000)
  first = reports.find_where(report => not report.suspects.is_empty()) else panic("it's missed")
  expect reports[first..].all(report => not report.suspects.is_empty())

  later = repeat(edit monitor, correct, 3500)
  expect ever_removed(later) == [] and is_all_clear(later[3499], 6)
}

test "noisy runs lose no sensor to a glitch, and get their motion back" {
  var rng = random.new(each(0..40)), monitor = monitor_of(5)
  var last = monitor.check(glitch)

  // The noise adds up in the evidence too, so it can take longer than `wander / bias` to fade.
  for _ in 0..5000 {
    last = monitor.check(correct[..5].map(reading => reading + i32(rng.below(50) - rng.below(50))))
  }

  expect last.healthy == SensorSet.first(5) and last.motion is :checked(_)
}

test "excluding one of two suspects gets the other removed only if its fault goes on" {
  var monitor = monitor_of(6)
  expect monitor.check(glitch + [-5257]).suspects.list() == [0, 2]
  monitor.exclude(0)
  expect ever_removed(repeat(edit monitor, correct, 100)) == []
  expect monitor.check(glitch + [-5257]).removed.list() == [2]
}

// The readings of these two tests are ones that a single fault in the removed sensor could give.
test "with five sensors, two drifts at once can get a good one removed" {
  var monitor = monitor_of(5)
  expect ever_removed(repeat(edit monitor, [30, 0, 25, 0, 0], 5000)) == [3]
}

test "with five sensors, two faults that come to look like one can get a good one removed" {
  var monitor = monitor_of(5)
  expect suspects_all_five(monitor.check([100_000, 0, 20_000, 0, 0]))
  reports = repeat(edit monitor, [100_000, 0, 61_803, 0, 0], 5000)
  expect ever_removed(reports[..2400]) == [] and ever_removed(reports) == [3]
  expect reports[4999].motion is :checked(m) and m.x > 90_000
}
