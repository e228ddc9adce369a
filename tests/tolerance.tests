// Glitches that are ridden out, with the sensors of README.md's example.
import parity { Report, SensorSet }
import random
import ./helpers/example {
  all_strikes, check_without, correct, ever_removed, has_no_motion, is_all_clear, is_true_checked,
  is_true_degraded, repeat, tolerant, with_errors, with_four_in_use,
}

// Whether the report rode out a glitch with just these suspects, and has the true motion.
fn rides_out(report: Report, suspects: [Int]) -> Bool {
  report.rode_out
    and report.removed.is_empty()
    and report.identifiable.is_empty()
    and is_true_degraded(report, suspects)
}

const spike: List<i32> = [8507, 8507, 3000, 0, 5257, -5257]

test "one spike is ridden out, and is forgiven after a calm" {
  var monitor = tolerant()
  expect rides_out(monitor.check(spike), [2])
  for batch in 2..=3000 {
    report = monitor.check(correct)
    expect is_all_clear(report, 6) and not report.rode_out
    expect monitor.strikes(2) == if batch <= 100 { 1 } else { 0 }
  }
}

test "with 0 strikes, one spike removes its sensor" {
  var monitor = tolerant(strikes: 0)
  report = monitor.check(spike)
  expect report.removed.list() == [2] and not report.rode_out and is_true_checked(report)
  expect all_strikes(monitor) == [0; 6]
}

test "a jump that lasts is removed once its sensor holds all its strikes" {
  var monitor = tolerant()
  expect repeat(edit monitor, spike, 3).all(report => rides_out(report, [2]))
  fourth = monitor.check(spike)
  expect not fourth.rode_out and fourth.removed.list() == [2] and is_true_checked(fourth)
  expect all_strikes(monitor) == [0, 0, 3, 0, 0, 0]

  monitor.restore(2)
  expect monitor.strikes(2) == 0
  expect rides_out(monitor.check(spike), [2])
}

test "a glitch in two sensors is gone by the next batch" {
  var monitor = tolerant()
  expect rides_out(monitor.check([1_000_000, 8507, 1_000_000, 0, 5257, -5257]), [0, 2])
  expect all_strikes(monitor) == [1, 0, 1, 0, 0, 0]
  expect is_all_clear(monitor.check(correct), 6)
}

test "among four sensors, a glitch gives each a strike and costs one motion" {
  var monitor = tolerant()
  monitor.exclude(0)
  monitor.exclude(1)
  first = monitor.check(with_errors([(2, 100_000)]))
  expect first.rode_out and first.suspects.list() == [2, 3, 4, 5] and first.motion == :unavailable
  expect all_strikes(monitor) == [0, 0, 1, 1, 1, 1]

  second = monitor.check(correct)
  expect second.healthy.list() == [2, 3, 4, 5] and is_true_checked(second)
}

test "spikes with a whole calm between them never add up" {
  var monitor = tolerant()
  for batch in 1..=10_000 {
    expect monitor.check(if batch % 101 == 0 { spike } else { correct }).removed.is_empty()
    expect monitor.strikes(2) <= 1
  }
}

test "spikes that come any sooner get their sensor removed" {
  var monitor = tolerant()
  for batch in 1..=400 {
    report = monitor.check(if batch % 100 == 0 { spike } else { correct })
    expect report.removed.list() == if batch < 400 { [] } else { [2] }
  }
}

test "another sensor's glitches delay a drift's removal just as lost batches would" {
  var monitor = tolerant(), lossy = tolerant(), reports = List<Report>()
  drifting = with_errors([(2, 25)])
  for batch in 1..=3000 {
    if batch % 400 == 0 {
      reports.push(monitor.check(with_errors([(2, 25), (4, 4000)])))
      _ = lossy.check(drifting, missing: SensorSet.first(6))
    } else {
      reports.push(monitor.check(drifting))
      expect reports[batch - 1] == lossy.check(drifting)
    }

    expect monitor.strikes(2) == 0
  }

  expect reports[1198].suspects.list() == [2] and reports[1200].suspects.list() == [2]
  expect reports[1199].rode_out and reports[1199].suspects.list() == [4]
  expect reports.find_where(report => report.removed.has(2)) == 2141
  expect ever_removed(reports) == [2]
}

test "a glitch with a gap is ridden out, and a missing sensor's count pauses" {
  var monitor = tolerant()
  first = check_without(edit monitor, spike, [0])
  expect rides_out(first, [2]) and first.missing.list() == [0]
  for _ in 2..=51 { _ = check_without(edit monitor, correct, [2]) }
  for _ in 52..=150 { _ = monitor.check(correct) }
  expect monitor.strikes(2) == 1

  _ = monitor.check(correct)
  expect monitor.strikes(2) == 0
}

test "suspects that a gap leaves unchecked earn no calm until a full batch clears them" {
  var monitor = with_four_in_use(tolerant())
  glitches = repeat(edit monitor, with_errors([(2, 1000)]), 4)
  expect glitches.map(report => report.rode_out) == [true, true, true, false]
  for _ in 5..=204 {
    expect has_no_motion(check_without(edit monitor, correct, [0]), [1, 2, 3])
  }

  for batch in 205..=304 {
    expect monitor.check(correct).healthy.list() == [0, 1, 2, 3]
    expect all_strikes(monitor)[..4].all(held => held == if batch < 304 { 3 } else { 2 })
  }
}

test "a glitch is judged with all of the evidence if any of its suspects has no room" {
  var monitor = tolerant()
  _ = repeat(edit monitor, spike, 3)
  expect rides_out(monitor.check(with_errors([(4, 4000)])), [4])

  fifth = monitor.check(with_errors([(2, 3000), (4, 40_000)]))
  expect not fifth.rode_out and fifth.removed.is_empty()
  expect is_true_degraded(fifth, [2, 4]) and all_strikes(monitor) == [0, 0, 3, 0, 1, 0]
  expect monitor.check(correct).suspects == SensorSet.first(6)
}

test "a sensor keeps its strikes while it's in use or excluded, until it's put back" {
  var monitor = tolerant()
  _ = monitor.check([1_000_000, 8507, 1_000_000, 0, 5257, -5257])
  monitor.restore(0)
  monitor.exclude(2)
  _ = repeat(edit monitor, correct, 99)
  expect all_strikes(monitor) == [1, 0, 1, 0, 0, 0]

  _ = monitor.check(correct)
  expect all_strikes(monitor) == [0, 0, 1, 0, 0, 0]
  monitor.restore(2)
  expect all_strikes(monitor) == [0; 6]
}

// Sensor 2 drifts by 25, and the other five take turns to glitch, one in every `period` batches.
fn drift_among_glitches(period: Int, calm: u32) -> List<Report> {
  var monitor = tolerant(calm: calm)
  List.filled_by(20_000, at => {
    glitch = if (at + 1) % period == 0 { 4000 } else { 0 }
    monitor.check(with_errors([(2, 25), ([0, 1, 3, 4, 5][at / period % 5], glitch)]))
  })
}

// README.md gives the figures in this test and those below.
test "each glitch that's ridden out costs a drift what a gap does, so frequent ones hide it" {
  rare = drift_among_glitches(101, calm: 100)
  expect not rare[2582].removed.has(2) and rare[2583].removed.list() == [2]

  frequent = drift_among_glitches(22, calm: 100)
  expect ever_removed(frequent) == [] and frequent[19_999].suspects.has(2)
  constant = drift_among_glitches(9, calm: 20)
  expect constant.all(report => report.removed.is_empty() and not report.suspects.has(2))
}

test "with a calm of 1, a sensor that's wrong in every other batch is never removed" {
  var monitor = tolerant(strikes: 1, calm: 1)
  for _ in 0..5000 {
    expect rides_out(monitor.check(spike), [2]) and is_all_clear(monitor.check(correct), 6)
  }
}

test "a glitch in about every 1,500 batches costs no sensor, and no other batch its motion" {
  var rng = random.new(1), monitor = tolerant(), ridden_out = 0
  for _ in 0..300_000 {
    var batch = correct.map(reading => reading + i32(rng.below(50) - rng.below(50)))
    if rng.below(1500) == 0 {
      for _ in 0..=rng.below(2) { batch[rng.below(6)] = 1_000_000 }
      expect monitor.check(batch).rode_out
      ridden_out += 1
    } else {
      report = monitor.check(batch)
      expect report.healthy == SensorSet.first(6) and report.motion is :checked(_)
    }
  }

  expect ridden_out > 150
}
