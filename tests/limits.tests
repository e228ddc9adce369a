// Limits that change in flight, with the sensors of README.md's example.
import parity { DriftLimit, FaultSize, Monitor, Report, SensorSet, Wander }
import ./helpers/example {
  check_without, correct, ever_removed, first_removal, give, give_all, is_all_clear, monitor_of,
  repeat, tolerant, with_errors,
}

fn are_all_clear(reports: [Report]) -> Bool { reports.all(report => is_all_clear(report, 6)) }

// The same, for readings whose errors are large enough to move the motion.
fn are_all_healthy(reports: [Report]) -> Bool {
  reports.all(report => {
    report.healthy.count() == 6
      and report.identifiable.count() == 6
      and report.motion is :checked(_)
  })
}

test "a slew under wide limits costs no sensor, and the narrow ones are as sharp afterward" {
  var monitor = monitor_of(6)
  give_all(edit monitor, 250, 202, 5000)
  expect monitor.outlook(2) == :identifiable(FaultSize { error: 2369, drift: 1914 })
  expect are_all_healthy(repeat(edit monitor, with_errors([(2, 200)]), 2000))

  give_all(edit monitor, 50, 2, 5000)
  expect monitor.outlook(2) == :identifiable(FaultSize { error: 474, drift: 19 })
  expect are_all_clear(repeat(edit monitor, correct, 100))
  expect monitor.check(with_errors([(2, 500)])).removed.list() == [2]

  var unchanged = monitor_of(6)
  expect first_removal(repeat(edit unchanged, with_errors([(2, 200)]), 200)) == 140
}

test "the fit's weights go by the new noise at once" {
  var monitor = monitor_of(6)
  give(edit monitor, 5, 10_000, 2, 10_000)
  expect is_all_clear(monitor.check([8507, 8507, 0, 0, 5257, 3743]), 6)
}

test "a drift that's building isn't forgotten" {
  var monitor = monitor_of(6)
  drifting = with_errors([(2, 25)])
  before = repeat(edit monitor, drifting, 1000)
  give_all(edit monitor, 80, 2, 5000)
  after = repeat(edit monitor, drifting, 1100)
  expect after[0].suspects.list() == [2]
  expect first_removal(before + after) == 2031 and ever_removed(after) == [2]
}

test "the evidence is judged by a wider wander" {
  var monitor = monitor_of(6)
  drifting = with_errors([(2, 25)])
  expect repeat(edit monitor, drifting, 1500)[1499].suspects.list() == [2]
  give(edit monitor, 2, 50, 2, 50_000)
  after = repeat(edit monitor, drifting, 2000)
  expect are_all_healthy(after[..1])
  expect after.find_where(report => not report.suspects.is_empty()) == 3195 - 1501
}

test "narrower limits catch a smaller error" {
  var monitor = monitor_of(6)
  give_all(edit monitor, 10, 2, 5000)
  expect monitor.outlook(2) == :identifiable(FaultSize { error: 95, drift: 19 })
  expect monitor.check(with_errors([(2, 100)])).removed.list() == [2]
}

test "limits that setup would refuse are refused, and the old ones stay" {
  var monitor = monitor_of(6)
  expect give(edit monitor, 2, 6000, 2, 5000) fails :drift_limit_too_tight(2)
  expect monitor.outlook(2) == :identifiable(FaultSize { error: 474, drift: 19 })
  expect monitor.check(with_errors([(2, 3000)])).removed.list() == [2]

  expect give(edit monitor, 4, 5003, 2, 5000) fails :drift_limit_too_tight(4)
  expect give(edit monitor, 4, 5002, 2, 5000) succeeds
}

test "a removed sensor takes new limits, and stays out" {
  var monitor = monitor_of(6)
  jumped = with_errors([(2, 3000)])
  expect monitor.check(jumped).removed.list() == [2]
  give(edit monitor, 2, 4000, 4000, 5000)
  expect monitor.check(jumped).removed.list() == [2]
  monitor.restore(2)
  expect are_all_clear(repeat(edit monitor, jumped, 98))
}

test "a strike is forgiven just when it would have been" {
  var monitor = tolerant()
  expect monitor.check(with_errors([(2, 3000)])).rode_out
  _ = repeat(edit monitor, correct, 50)
  give(edit monitor, 2, 60, 2, 5000)
  _ = repeat(edit monitor, correct, 49)
  expect monitor.strikes(2) == 1
  _ = monitor.check(correct)
  expect monitor.strikes(2) == 0
}

test "a sensor that used a wide wander isn't blamed for it under a narrow one, or under none" {
  var monitor = monitor_of(6)
  give(edit monitor, 2, 50, 2, 500_000)
  leaning = with_errors([(2, each(50, -50))])
  expect are_all_healthy(repeat(edit monitor, leaning, 10_000))

  // It can use all of the new wander too, since the whole run is within the old one.
  monitor.set_limits(2, 50, each(DriftLimit { bias: 2, wander: 5000 }, none))
  expect are_all_healthy(repeat(edit monitor, leaning, 104))
  expect are_all_clear(repeat(edit monitor, correct, 100))
}

test "a narrower wander doesn't delay a drift whose evidence is more than the difference" {
  var monitor = monitor_of(6)
  drifting = with_errors([(2, 25)])
  before = repeat(edit monitor, drifting, 1000)
  give_all(edit monitor, 50, 2, 4000)
  expect first_removal(before + repeat(edit monitor, drifting, 1100)) == 2031
}

// When a drift of 25 is removed, if the craft slews for this many batches after batch 1,000.
fn removal_with_slew(length: Size, bias: u32, wander: Wander) -> Int? {
  var monitor = monitor_of(6)
  drifting = with_errors([(2, 25)])
  var reports = repeat(edit monitor, drifting, 1000)
  give_all(edit monitor, 250, bias, wander)
  reports += repeat(edit monitor, drifting, length)
  give_all(edit monitor, 50, 2, 5000)
  first_removal(reports + repeat(edit monitor, drifting, 2100))
}

test "a stretch under a wide bias wears a drift's evidence away" {
  expect removal_with_slew(0, 202, 5000) == 2031
  expect removal_with_slew(10, 202, 5000) == 2843
  expect removal_with_slew(13, 202, 5000) == 1013 + 2031
}

test "narrowing a wander costs a drift the evidence that the wider one could explain" {
  expect removal_with_slew(each(1, 30), 2, 6000) == 2437
  expect removal_with_slew(30, 2, 50_000) == 1030 + 2031
}

test "a slew that's called off costs a drift nothing" {
  expect removal_with_slew(0, 2, 6000) == 2031

  var monitor = monitor_of(6)
  drifting = with_errors([(2, 25)])
  before = repeat(edit monitor, drifting, 2000)
  give_all(edit monitor, 50, 2, 50_000)
  give_all(edit monitor, 50, 2, 5000)
  after = repeat(edit monitor, drifting, 100)
  expect after[0].suspects.list() == [2]
  expect first_removal(before + after) == 2031 and ever_removed(after) == [2]
}

test "several changes between two batches cost a drift only what the last of them would" {
  var monitor = monitor_of(6)
  drifting = with_errors([(2, 25)])
  var reports = repeat(edit monitor, drifting, 1000)
  give_all(edit monitor, 50, 2, 6000)
  reports += repeat(edit monitor, drifting, 10)
  give_all(edit monitor, 50, 2, 50_000)
  for id in 0..6 { monitor.set_limits(id, 50, none) }

  give_all(edit monitor, 50, 2, 5000)
  reports += repeat(edit monitor, drifting, 1500)
  expect first_removal(reports) == 2437 and ever_removed(reports) == [2]
}

// README.md gives these figures.
test "narrowing a wander often hides a drift, which the wider one throughout would catch" {
  var monitor = monitor_of(6), steady = monitor_of(6)
  drifting = with_errors([(2, 25)])
  for _ in 0..40 {
    expect are_all_healthy(repeat(edit monitor, drifting, 90))
    give_all(edit monitor, 50, 2, 6000)
    expect are_all_healthy(repeat(edit monitor, drifting, 10))
    give_all(edit monitor, 50, 2, 5000)
  }

  give_all(edit steady, 50, 2, 6000)
  expect first_removal(repeat(edit steady, drifting, 2500)) == 2437
}

// When a drift of 25 is removed, if batch 1,001 is this one and has this wander.
fn removal_with_odd_batch(
  take monitor: Monitor,
  batch: [i32],
  missing: [Int],
  wander: Wander,
) -> Int? {
  drifting = with_errors([(2, 25)])
  var reports = repeat(edit monitor, drifting, 1000)
  give_all(edit monitor, 50, 2, wander)
  reports.push(check_without(edit monitor, batch, missing))
  expect reports[1000].rode_out == missing.is_empty()

  give_all(edit monitor, 50, 2, 5000)
  reports += repeat(edit monitor, drifting, 1500)
  expect ever_removed(reports) == [2]
  first_removal(reports)
}

test "a batch that's lost or ridden out still counts as one under a wider wander" {
  all = SensorSet.first(6).list()
  expect removal_with_odd_batch(monitor_of(6), correct, all, 6000) == 2459
  expect removal_with_odd_batch(monitor_of(6), correct, all, 5000) == 2053
  expect removal_with_odd_batch(tolerant(), with_errors([(2, 25), (4, 4000)]), [], 6000) == 2459
}

test "narrowing the others' wander doesn't make up for widening a drifting sensor's" {
  var monitor = monitor_of(6)
  drifting = with_errors([(2, 25)])
  before = repeat(edit monitor, drifting, 1000)
  give_all(edit monitor, 50, 2, each(4000, 5000))
  give(edit monitor, 2, 50, 2, 9000)
  after = repeat(edit monitor, drifting, 1400)
  expect after.find_where(report => not report.suspects.is_empty()) == 1054 - 1001
  expect first_removal(before + after) == 2341 and ever_removed(after) == [2]
}

test "a change of limits doesn't bring back the evidence that restoring a sensor cleared" {
  var monitor = monitor_of(6)
  drifting = with_errors([(2, 25)])
  before = repeat(edit monitor, drifting, 2000)
  give(edit monitor, 0, 60, 2, 5000)
  monitor.exclude(2)
  monitor.restore(2)
  give(edit monitor, 0, 50, 2, 5000)
  after = repeat(edit monitor, drifting, 2100)
  expect after.find_where(report => not report.suspects.is_empty()) == 2845 - 2001
  expect first_removal(before + after) == 4031 and ever_removed(after) == [2]
}

test "a narrower wander doesn't hasten a removal that waits on large errors in gaps" {
  var monitor = monitor_of(6)
  faulty = with_errors([(2, 200)])
  var reports = List.filled_by(300, _ => check_without(edit monitor, faulty, [0]))
  reports += repeat(edit monitor, faulty, 100)
  give_all(edit monitor, 50, 2, each(5000, 4000))
  reports += repeat(edit monitor, faulty, 40)
  expect reports[138..439].all(report => report.suspects.list() == [2])
  expect first_removal(reports) == 440 and ever_removed(reports) == [2]
}

test "a narrower wander shortens a removal's wait for an unexplained fault to fade" {
  (wander, removed_at) = each((5000, 4596), (4000, 4209))
  var monitor = monitor_of(6)
  monitor.exclude(5)
  drifting = with_errors([(3, 25)])
  var reports = repeat(edit monitor, with_errors([(0, 1_000_000), (2, 1_000_000)]), 1)
  reports += repeat(edit monitor, drifting, 1000)
  give_all(edit monitor, 50, 2, wander)
  reports += repeat(edit monitor, drifting, 4999)
  expect first_removal(reports) == removed_at and ever_removed(reports) == [3]
}
