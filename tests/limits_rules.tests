// The rules in NOTES.md for a monitor whose limits change, on random assemblies.
import parity { DriftLimit, Monitor, Sensor, SensorSet }
import ./helpers/rules { expect_jump_caught }
import ./helpers/world { World, between, drift_of }

// One reading's error, and the drift limit that was in force for it.
data Past { error: Int, limit: DriftLimit }

// The largest error of this sign that keeps each run within its batches' biases and the largest of
// their wanders.
fn largest_error(sensor: Sensor, earlier: [Past], sign: Int) -> Int {
  now = drift_of(sensor)
  var size = Int(sensor.noise), spare = Int(now.bias), wander = now.wander
  for _, past in reverse earlier {
    spare += past.limit.bias - sign * past.error
    wander = max(wander, past.limit.wander)
    size = min(size, spare + wander)
  }

  sign * size
}

// Now and then changes some limits. Returns readings whose errors are then as large as they can be.
fn pressing_batch(edit world: World, edit pasts: [List<Past>]) -> List<i32> {
  while world.rng.below(4) == 0 { world.change_limits(world.pick_sensor()) }

  var batch = world.good_batch()
  for id, sensor in world.sensors {
    error = largest_error(sensor, pasts[id], if world.is_rising[id] { 1 } else { -1 })
    pasts[id].push(Past { error, limit: drift_of(sensor) })
    batch[id] = i32(world.ideal(id) + error)
  }

  batch
}

test "sensors that use all of their changing limits are never removed or suspected" (
  seed: u64,
  has_gaps: Bool,
) {
  var world = World.new(seed)
  var pasts = List.filled(world.sensors.size, List<Past>())
  for _ in 0..60 {
    batch = pressing_batch(edit world, edit pasts)
    missing = if has_gaps { world.lose_some() } else { SensorSet {} }
    report = world.check_without(batch, missing)
    expect report.healthy == SensorSet.first(batch.size).difference(missing)
  }
}

test "one bad sensor gets no other removed, however their limits change" (seed: u64) {
  var world = World.new(seed)
  var pasts = List.filled(world.sensors.size, List<Past>())
  bad = world.pick_sensor()
  for at in 0..60 {
    var batch = pressing_batch(edit world, edit pasts)
    batch[bad] += world.fault(2 + at / 10)
    expect SensorSet.only(bad).has_all(world.check_without(batch, world.lose_some()).removed)
  }
}

test "a jump is caught as a report promises, after limits have changed" (seed: u64) {
  var world = World.new(seed)
  tolerance = world.tolerate()
  var pasts = List.filled(world.sensors.size, List<Past>())
  for _ in 0..between(edit world.rng, 0, 40) {
    _ = world.monitor.check(pressing_batch(edit world, edit pasts))
  }

  report = world.monitor.check(pressing_batch(edit world, edit pasts))
  bad = world.pick_sensor()
  if not report.identifiable.has(bad) { return }

  // The others have no wander left that `good_batch` knows of, so they're exact from here on.
  for edit sensor in world.sensors { sensor.noise = 0 }
  expect_jump_caught(world, bad, tolerance)
}

test "a refused change, or one to the same limits, changes no later answer" (seed: u64) {
  var world = World.new(seed)
  _ = world.tolerate()
  var twin = copy world.monitor, offsets = List.filled(world.sensors.size, i32(0))
  for _ in 0..60 {
    id = world.pick_sensor()
    sensor = world.sensors[id]
    match world.rng.below(8) {
      0 => twin.set_limits(id, sensor.noise, sensor.drift)
      1 => twin.set_limits(id, sensor.noise, drift_of(sensor))
      else => expect twin.set_limits(id, 9, DriftLimit { bias: 3, wander: 5 }) fails _
    }

    batch = world.rough_batch(edit offsets)
    expect twin.check(batch) == world.monitor.check(batch)
    expect twin.outlook(id) == world.monitor.outlook(id)
    expect twin.strikes(id) == world.monitor.strikes(id)
  }
}

test "a monitor that's changed before its first batch answers as one set up that way" (seed: u64) {
  var world = World.new(seed)
  tolerance = world.tolerate()
  for _ in 0..between(edit world.rng, 1, 10) { world.change_limits(world.pick_sensor()) }

  var twin = Monitor.new(world.sensors, tolerance: tolerance)
  var offsets = List.filled(world.sensors.size, i32(0))
  for _ in 0..60 {
    id = world.pick_sensor()
    expect twin.outlook(id) == world.monitor.outlook(id)
    batch = world.rough_batch(edit offsets)
    expect twin.check(batch) == world.monitor.check(batch)
  }
}

test "limits that are replaced before any batch change no later answer" (seed: u64) {
  set_time_limit(120s)
  var world = World.new(seed)
  _ = world.tolerate()
  var twin = copy world.monitor, offsets = List.filled(world.sensors.size, i32(0))
  for _ in 0..6 {
    // The twin gets the same exclusions and restorations, but only each sensor's last limits.
    for _ in 0..between(edit world.rng, 1, 6) {
      id = world.pick_sensor()
      for _ in 0..between(edit world.rng, 0, 2) { world.change_limits(id) }

      other = world.pick_sensor()
      if world.rng.below(4) == 0 {
        world.monitor.exclude(other)
        twin.exclude(other)
      }

      world.monitor.restore(other)
      twin.restore(other)
    }

    for id, sensor in world.sensors { twin.set_limits(id, sensor.noise, sensor.drift) }

    offsets[world.pick_sensor()] = world.fault(4)
    for _ in 0..between(edit world.rng, 1, 20) {
      (batch, missing) = (world.rough_batch(edit offsets), world.lose_some())
      expect twin.check(batch, missing) == world.monitor.check(batch, missing)
    }
  }
}
