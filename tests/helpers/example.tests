// The sensors and the turn of README.md's example, and the questions that tests ask of its reports.
import parity { DriftLimit, Monitor, Report, Sensor, SensorSet, Tolerance, Vector, Wander }
import ./layouts { is_near, six, with_drift }

// The craft turns about z at 10,000 counts.
pub const true_motion = Vector { x: 0, y: 0, z: 10_000 }
pub const correct: List<i32> = [8507, 8507, 0, 0, 5257, -5257]

// The correct batch, with each error added to its sensor's reading.
pub fn with_errors(errors: [(Int, Int)]) -> List<i32> {
  var batch = copy correct
  for (id, error) in errors { batch[id] += i32(error) }
  batch
}

pub fn sensors_of(count: Size) -> List<Sensor> {
  with_drift(six[..count], 50, DriftLimit { bias: 2, wander: 5000 })
}

pub fn monitor_of(count: Size) -> Monitor { Monitor.new(sensors_of(count)) }

pub fn tolerant(strikes: u32 = 3, calm: u32 = 100) -> Monitor {
  Monitor.new(sensors_of(6), tolerance: Tolerance { strikes, calm })
}

pub fn with_four_in_use(take monitor: Monitor) -> Monitor {
  monitor.exclude(4)
  monitor.exclude(5)
  monitor
}

pub fn give(edit monitor: Monitor, id: Int, noise: u32, bias: u32, wander: Wander) {
  monitor.set_limits(id, noise, DriftLimit { bias, wander })
}

pub fn give_all(edit monitor: Monitor, noise: u32, bias: u32, wander: Wander) {
  for id in 0..6 { give(edit monitor, id, noise, bias, wander) }
}

pub fn repeat(edit monitor: Monitor, batch: [i32], times: Size) -> List<Report> {
  List.filled_by(times, _ => monitor.check(batch))
}

// Checks a batch with nonsense in place of the readings that are missing.
pub fn check_without(edit monitor: Monitor, batch: [i32], missing: [Int]) -> Report {
  readings =
    List.filled_by(batch.size, id => if missing.has(id) { i32(777_777) } else { batch[id] })
  monitor.check(readings, missing: SensorSet.of(missing))
}

pub fn all_strikes(monitor: Monitor) -> List<u32> { List.filled_by(6, id => monitor.strikes(id)) }

pub fn ever_removed(reports: [Report]) -> List<Int> {
  SensorSet.first(6).list().filter(id => reports.any(report => report.removed.has(id)))
}

// The number of the first report, counting from 1, that has a removed sensor.
pub fn first_removal(reports: [Report]) -> Int? {
  1 + try reports.find_where(report => not report.removed.is_empty())
}

pub fn is_true(motion: Vector) -> Bool { is_near(motion, true_motion, 1) }

pub fn is_true_checked(report: Report) -> Bool { report.motion is :checked(m) and is_true(m) }

pub fn is_true_unchecked(report: Report) -> Bool {
  report.suspects.is_empty() and report.motion is :unchecked(m) and is_true(m)
}

pub fn is_true_degraded(report: Report, suspects: [Int]) -> Bool {
  report.suspects.list() == suspects and report.motion is :degraded(m) and is_true(m)
}

pub fn has_no_motion(report: Report, suspects: [Int]) -> Bool {
  report.suspects.list() == suspects and report.motion == :unavailable
}

pub fn is_all_clear(report: Report, count: Size) -> Bool {
  all = SensorSet.first(count)
  report.healthy == all and report.identifiable == all and is_true_checked(report)
}
