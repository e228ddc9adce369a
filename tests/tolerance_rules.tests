// The rules in NOTES.md for a monitor with a tolerance, on random assemblies.
import parity { Monitor, Report, SensorSet, Tolerance }
import ./helpers/rules { expect_jump_caught }
import ./helpers/world { World, between }

test "a monitor goes on as one with no tolerance would, if it lost each glitch that's ridden out" (
  seed: u64,
) {
  var world = World.new(seed)
  var plain = copy world.monitor, offsets = List.filled(world.sensors.size, i32(0))
  _ = world.tolerate()
  for _ in 0..300 {
    id = world.pick_sensor()
    match world.rng.below(50) {
      0 => {
        world.monitor.exclude(id)
        plain.exclude(id)
      }
      1..=10 => {
        world.monitor.restore(id)
        plain.restore(id)
      }
      else => {}
    }

    batch = world.rough_batch(edit offsets)
    missing = if world.rng.below(4) == 0 { world.lose_some() } else { SensorSet {} }
    report = world.check_without(batch, missing)
    if report.rode_out {
      expect plain.check(batch, SensorSet.first(batch.size)).removed == report.removed
    } else {
      expect plain.check(batch, missing) == report
    }
  }
}

test "with 0 strikes, the calm makes no difference" (seed: u64, calm: parity.Calm) {
  var world = World.new(seed)
  var offsets = List.filled(world.sensors.size, i32(0))
  var twin = Monitor.new(world.sensors, tolerance: Tolerance { strikes: 0, calm })
  for _ in 0..100 {
    batch = world.rough_batch(edit offsets)
    expect twin.check(batch) == world.monitor.check(batch)
  }
}

test "a lasting jump is left out at once and removed in time, whatever came before" (seed: u64) {
  var world = World.new(seed)
  tolerance = world.tolerate()
  var offsets = List.filled(world.sensors.size, i32(0))

  var is_reported = false
  for _ in 0..200 {
    report = world.monitor.check(world.rough_batch(edit offsets))
    is_reported = not report.suspects.is_empty() and not report.rode_out and world.rng.below(3) == 0
    if is_reported { break }
    world.monitor.restore(world.pick_sensor())
  }

  // The faults end with a report that has suspects, but for glitches that are ridden out.
  if not is_reported { return }
  for _ in 0..200 {
    report = check_among_glitches(edit world, world.good_batch(), SensorSet {})
    bad = world.pick_sensor()
    if report.identifiable.has(bad) { expect_jump_caught(copy world, bad, tolerance) }
  }
}

// Checks the batch, or now and then a glitch in its place, if the monitor would ride that out.
fn check_among_glitches(edit world: World, batch: [i32], missing: SensorSet) -> Report {
  if world.rng.below(6) == 0 {
    var glitch = copy batch, trial = copy world.monitor
    for _ in 0..between(edit world.rng, 1, 4) { glitch[world.pick_sensor()] += world.fault(20) }
    if trial.check(glitch, missing).rode_out { return world.check_without(glitch, missing) }
  }

  world.check_without(batch, missing)
}

test "sensors within their limits get no strike, and aren't suspected" (seed: u64) {
  var world = World.new(seed)
  _ = world.tolerate()
  for _ in 0..200 {
    report = world.check_without(world.good_batch(), world.lose_some())
    expect report.suspects.is_empty() and report.removed.is_empty() and not report.rode_out
    expect world.monitor.strikes(world.pick_sensor()) == 0
  }
}

test "one bad sensor gets no other removed, whichever glitches are ridden out" (seed: u64) {
  var world = World.new(seed)
  _ = world.tolerate()
  bad = world.pick_sensor()
  for at in 0..200 {
    var batch = world.good_batch()
    batch[bad] += world.fault(2 + at / 8)
    expect SensorSet.only(bad)
      .has_all(check_among_glitches(edit world, batch, world.lose_some()).removed)
  }
}
