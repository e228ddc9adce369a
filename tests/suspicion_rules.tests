// The harm that forgetting a suspect does, on random assemblies. These go by the reports alone.
import parity { SensorSet, Vector }
import ./helpers/agreement { spans, without }
import ./helpers/rules { suspicion_after }
import ./helpers/world { World, between }

test "a gap never lets a sensor under suspicion steer unchecked, or be far off unnoticed" (
  seed: u64,
  is_tolerant: Bool,
) {
  var world = World.new(seed)
  if is_tolerant { _ = world.tolerate() }
  var offsets = List.filled(world.sensors.size, i32(0)), suspected = SensorSet {}
  for _ in 0..150 {
    var batch = world.rough_batch(edit offsets)
    missing = world.lose_some()
    wild = world.pick_sensor()
    is_wild = suspected.has(wild) and not missing.has(wild) and world.rng.below(4) == 0
    if is_wild { batch[wild] += 1 << 29 }

    report = world.check_without(batch, missing)
    read = report.healthy.union(report.suspects).list()
    if not report.missing.is_empty() and not report.rode_out {
      if is_wild { expect report.suspects.has(wild) }
      for id in read {
        if not suspected.has(id) or spans(world.sensors, without(read, [id])) { continue }
        expect report.suspects.has(id) and report.motion == :unavailable
      }
    }

    suspected = suspicion_after(report, suspected)
    world.monitor.restore(world.pick_sensor())
  }
}

test "a suspect that's excluded leaves nobody suspected, whichever readings are lost" (seed: u64) {
  var world = World.new(seed)
  bad = world.pick_sensor()
  for _ in 0..20 {
    var batch = world.good_batch()
    batch[bad] += world.fault(12)
    _ = world.check_without(batch, world.lose_some())
  }

  world.monitor.exclude(bad)
  for _ in 0..20 {
    expect world.check_without(world.good_batch(), world.lose_some()).suspects.is_empty()
  }
}

// Six or more sensors, of which any three span all three axes, and up to two are coarse.
fn skewed_world(seed: u64) -> World {
  var world = World.new(seed)
  while world.sensors.size < 6 or world.volumes().any(enclosed => enclosed < 0.02) {
    world = World.new(u64(world.rng.below(1 << 40)))
  }

  for _ in 0..between(edit world.rng, 0, 2) {
    world.monitor.set_limits(world.pick_sensor(), u32(1) << between(edit world.rng, 6, 12), none)
  }

  world
}

test "a lone suspect that's still wrong stays out of the motion when another sensor fails" (
  seed: u64,
) {
  var world = skewed_world(seed)
  count = world.sensors.size
  (first, second) = (world.pick_sensor(), world.pick_sensor())
  if first == second { return }

  // The craft is at rest, and the first fault grows until its sensor is the only suspect.
  var batch = List.filled(count, i32(0))
  loop {
    batch[first] += 1 + batch[first] / 8
    report = world.monitor.check(batch)
    if not report.removed.is_empty() { return }
    if report.suspects == SensorSet.only(first) { break }
  }

  batch[second] = each(i32(1) << 29, -(i32(1) << 29))
  for _ in 0..10 {
    report = world.monitor.check(batch)
    expect report.suspects == SensorSet.of([first, second])
    expect report.motion == :degraded(Vector { x: 0, y: 0, z: 0 })
  }
}
