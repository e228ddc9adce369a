// Rules that several tests on random assemblies check, from the reports alone.
import parity { Report, SensorSet, Tolerance, Vector }
import ./world { World }

// The sensors that are under suspicion after one more report.
pub fn suspicion_after(report: Report, earlier: SensorSet) -> SensorSet {
  if report.rode_out { return earlier }
  earlier.difference(report.healthy).difference(report.removed).union(report.suspects)
}

// Makes a sensor jump by its outlook's error, to either side, for as long as the monitor lets it.
pub fn expect_jump_caught(take world: World, bad: Int, tolerance: Tolerance) {
  :identifiable(size) = world.monitor.outlook(bad) else panic("the report and the outlook differ")
  room = tolerance.strikes - world.monitor.strikes(bad)
  for at in 0..=room {
    var batch = world.good_batch()
    batch[bad] =
      i32(world.ideal(bad) + if world.rng.below(2) == 0 { -size.error } else { size.error })
    var without_bad = copy world.monitor
    without_bad.exclude(bad)
    report = world.monitor.check(batch)
    expect report.status(bad) == if at < room { :suspect } else { :removed }
    expect vector_of(report) == vector_of(without_bad.check(batch))
  }
}

fn vector_of(report: Report) -> Vector? {
  if report.motion is :checked(m) | :unchecked(m) | :degraded(m) { m } else { none }
}
