// The rules in NOTES.md for what follows a fault, mostly one that no one sensor explains, on random
// assemblies.
import parity { SensorSet }
import ./helpers/agreement { agree, without }
import ./helpers/world { World, between }

// Gives the monitor glitches until it has had one that no one sensor explains. Returns the
// sensors that are in use just before it, or none if the assembly doesn't seem to allow one.
fn confuse(edit world: World) -> SensorSet? {
  var in_use = SensorSet.first(world.sensors.size)
  for _ in 0..8 {
    var batch = world.good_batch()
    for id in 0..batch.size { batch[id] -= i32(world.ideal(id)) }
    for _ in 0..between(edit world.rng, 2, 4) { batch[world.pick_sensor()] += world.fault(14) }
    report = world.monitor.check(batch)
    ids = in_use.list()
    if ids.all(id => not agree(world.sensors, batch, without(ids, [id]))) { return in_use }
    in_use = in_use.difference(report.removed)
  }

  none
}

test "after a fault that no one sensor explains, good readings remove nobody" (seed: u64) {
  var world = World.new(seed)
  in_use = confuse(edit world) else return
  for _ in 0..200 {
    expect world.monitor.check(world.good_batch()).removed.intersection(in_use).is_empty()
  }
}

test "after a fault that no one sensor explains, one bad sensor gets no other removed" (seed: u64) {
  var world = World.new(seed)
  in_use = confuse(edit world) else return
  (bad, offset) = (world.pick_sensor(), world.fault(7))
  var good = in_use.difference(SensorSet.only(bad))
  for _ in 0..200 {
    // The caller may take a sensor out of use or put one back, too.
    id = world.pick_sensor()
    match world.rng.below(60) {
      0 => world.monitor.exclude(id)
      1..=6 => {
        world.monitor.restore(id)
        if id != bad { good = good.union(SensorSet.only(id)) }
      }
      else => {}
    }

    var batch = world.good_batch()
    batch[bad] += offset
    expect world.monitor.check(batch).removed.intersection(good).is_empty()
  }
}

// Runs good batches, and tries what each report promises.
fn expect_promises_kept(edit world: World) {
  for _ in 0..200 {
    report = world.monitor.check(world.good_batch())

    // This tries a failure in the next batch, without making it part of the run.
    var fork = copy world
    bad = world.pick_sensor()
    if not report.identifiable.has(bad) { continue }
    :identifiable(size) = fork.monitor.outlook(bad) else panic("the report and the outlook differ")
    var batch = fork.good_batch()
    batch[bad] = i32(fork.ideal(bad) + size.error)
    expect fork.monitor.check(batch).status(bad) == :removed
  }
}

test "after a fault that no one sensor explains, an identifiable error is identified" (seed: u64) {
  var world = World.new(seed)
  if confuse(edit world) is none { return }
  expect_promises_kept(edit world)
}

test "after any faults that had suspects, an identifiable error is identified" (seed: u64) {
  var world = World.new(seed)
  var offsets = List.filled(world.sensors.size, i32(0))
  for _ in 0..between(edit world.rng, 1, 3) { offsets[world.pick_sensor()] = world.fault(4) }

  // The faults end with a batch that has suspects, though not always the first.
  for _ in 0..200 {
    var batch = world.good_batch()
    for id, offset in offsets { batch[id] += offset }
    if world.monitor.check(batch).suspects.is_empty() or world.rng.below(2) == 0 { continue }
    expect_promises_kept(edit world)
    return
  }
}

test "after a fault that no one sensor explains, a drift is still identified" (seed: u64) {
  var world = World.new(seed)
  if confuse(edit world) is none { return }
  bad = world.pick_sensor()
  :identifiable(size) = world.monitor.outlook(bad) else return

  // Older evidence is only sure to fade if there's a bias, and the others don't use it all up.
  if world.sensors.any(sensor => sensor.drift is some(limit) and limit.bias == 0) { return }
  var batch = List.filled(world.sensors.size, i32(0))
  batch[bad] = i32(size.drift)
  for _ in 0..20_000 {
    if world.monitor.check(batch).status(bad) == :removed { return }
  }

  panic("the drift wasn't identified")
}

test "after a fault that no one sensor explains, lost readings get no good one removed" (
  seed: u64,
) {
  var world = World.new(seed)
  in_use = confuse(edit world) else return
  (bad, offset) = (world.pick_sensor(), each(0, world.fault(7)))
  good = if offset == 0 { in_use } else { in_use.difference(SensorSet.only(bad)) }
  for _ in 0..200 {
    var batch = world.good_batch()
    batch[bad] += offset
    expect world.check_without(batch, world.lose_some()).removed.intersection(good).is_empty()
  }
}
