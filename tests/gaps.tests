// Batches that lack readings, with the sensors of README.md's example.
import parity { Report, SensorSet }
import random
import ./helpers/example {
  check_without, correct, ever_removed, is_all_clear, is_true, is_true_checked, monitor_of, repeat,
  with_errors,
}

// Checks the same batch many times. One reading is missing whenever the batch's number, counting
// from 1, is a multiple of the period.
fn repeat_with_gaps(batch: [i32], times: Size, missing: Int, period: Int) -> List<Report> {
  var monitor = monitor_of(6)
  List.filled_by(times, at => {
    if (at + 1) % period == 0 {
      check_without(edit monitor, batch, [missing])
    } else {
      monitor.check(batch)
    }
  })
}

test "the motion comes from the readings that arrive, and the next batch uses them all again" {
  var monitor = monitor_of(6)
  gaps: List<List<Int>> = [[2], [0, 1, 2], [0, 1, 2, 3], [0, 1, 2, 3, 4, 5]]
  reports = gaps.map(missing => check_without(edit monitor, correct, missing))
  expect is_true_checked(reports[0])
  expect reports[1].motion is :unchecked(motion) and is_true(motion)
  expect reports[2].motion == :unavailable and reports[3].motion == :unavailable
  for at, report in reports {
    expect report.missing.list() == gaps[at] and report.identifiable.is_empty()
    for id in 0..6 {
      expect report.status(id) == if gaps[at].has(id) { :missing } else { :healthy }
    }
  }

  expect is_all_clear(monitor.check(correct), 6)
}

test "a drift is identified in spite of a gap in every 400 of its readings" {
  reports = repeat_with_gaps(with_errors([(2, 25)]), 10_000, missing: 2, period: 400)
  expect reports[2199].status(2) == :removed and ever_removed(reports) == [2]
}

// README.md gives these figures.
test "each gap costs a drift of 25 about 22 batches, so frequent ones hide it" {
  drifting = with_errors([(2, 25)])
  for (period, removed_at) in [(10_000, 2031), (400, 2142)] {
    reports = repeat_with_gaps(drifting, 2200, missing: 2, period: period)
    expect reports.find_where(report => report.removed.has(2)) == removed_at - 1
  }

  expect repeat_with_gaps(drifting, 2142, missing: each(0..6), period: 400)[2141].removed.has(2)

  frequent = repeat_with_gaps(drifting, 20_000, missing: each(0, 2), period: 22)
  expect ever_removed(frequent) == [] and frequent[19_999].suspects.has(2)
  constant = repeat_with_gaps(drifting, 20_000, missing: 2, period: 9)
  expect constant.all(report => report.suspects.is_empty())
}

test "a silent sensor keeps a faulty one from being removed until it's excluded" {
  var monitor = monitor_of(6)
  faulty = with_errors([(2, 3000)])
  for _ in 0..100 {
    expect check_without(edit monitor, faulty, [0]).suspects.list() == [2]
  }

  monitor.exclude(0)
  expect check_without(edit monitor, faulty, [0]).removed.list() == [2]
}

test "a gap keeps a sensor's evidence, and restoring it doesn't" {
  var monitor = monitor_of(6)
  _ = repeat(edit monitor, with_errors([(2, 25)]), 2000)
  expect check_without(edit monitor, correct, [2]).suspects.is_empty()
  expect monitor.check(correct).suspects.has(2)

  monitor.exclude(2)
  monitor.restore(2)
  expect monitor.check(correct).healthy == SensorSet.first(6)
}

test "a batch with a gap only suspects a culprit, and the next full one removes it" {
  var monitor = monitor_of(6)
  faulty = with_errors([(2, 3000)])
  first = check_without(edit monitor, faulty, [0])
  expect first.suspects.list() == [2] and first.removed.is_empty()
  expect first.motion is :degraded(motion) and is_true(motion)

  second = monitor.check(faulty)
  expect second.removed.list() == [2] and second.healthy.list() == [0, 1, 3, 4, 5]
  expect is_true_checked(second)
}

test "the errors that arrive needn't cancel" {
  for report in repeat_with_gaps(with_errors([(2, 50)]), 10_000, missing: 2, period: 2) {
    expect report.suspects.is_empty() and report.removed.is_empty()
    expect report.motion is :checked(_)
  }
}

test "with two slow drifts in six sensors, gaps cost no good one" {
  reports = repeat_with_gaps(with_errors([(0, 25), (3, 40)]), 10_000, missing: 5, period: 10)
  expect ever_removed(reports).all(id => id == 0 or id == 3)
}

test "marking a removed sensor as missing changes nothing" {
  var monitor = monitor_of(6)
  expect monitor.check(with_errors([(2, 3000)])).removed.list() == [2]
  report = check_without(edit monitor, with_errors([(4, 4000)]), [2])
  expect report.removed.list() == [2, 4] and report.status(2) == :removed
  expect report.missing.is_empty() and is_true_checked(report)
}

test "marking an excluded sensor as missing changes nothing" {
  var monitor = monitor_of(6)
  monitor.exclude(2)
  report = check_without(edit monitor, correct, [2])
  expect report.status(2) == :excluded and report.missing.is_empty()
  expect report.identifiable.list() == [0, 1, 3, 4, 5]
}

// Among four sensors, a fault in two looks the same as a fault in one.
const two_wild: List<i32> = [1_000_000, 0, 1_000_000, 0, 0]

test "a gap that hides a glitch in two of five sensors doesn't let a drift cost a good one" {
  (missing, bad) = (each(0..5), each(0..5))
  var rng = random.new(1), monitor = monitor_of(5)
  _ = check_without(edit monitor, two_wild, [missing])
  reports = List.filled_by(6000, _ => {
    var batch = List.filled_by(5, _ => i32(rng.below(20) - rng.below(20)))
    batch[bad] += 25
    monitor.check(batch)
  })

  expect ever_removed(reports) == [bad]
}

test "a glitch in two of five sensors removes nobody if each of its batches has another gap" {
  var monitor = monitor_of(5)
  always_read = each(0..5)
  for missing in 0..5 {
    if missing != always_read { _ = check_without(edit monitor, two_wild, [missing]) }
  }

  reports = repeat(edit monitor, correct[..5], 3500)
  expect ever_removed(reports) == [] and is_all_clear(reports[3499], 5)
}

test "a drift that's beyond the noise in some equations is identified in spite of gaps" {
  reports = repeat_with_gaps(with_errors([(2, 200)]), 200, missing: each(0..6), period: 10)
  expect ever_removed(reports) == [2]
}

test "a large error in a batch with a gap keeps its sensor suspected until the evidence fades" {
  var monitor = monitor_of(6)
  _ = check_without(edit monitor, [0, 0, 1_000_000, 0, 0, 0], [0])

  // A craft at rest has no rounding errors, so the evidence fades in just `wander / bias` batches.
  reports = repeat(edit monitor, [0; 6], 2500)
  expect reports[..2499].all(report => report.suspects.list() == [2])
  expect reports[2499].healthy == SensorSet.first(6)
}
