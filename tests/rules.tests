// The rules in NOTES.md, on random assemblies. Each test's seed gives it a new one.
import parity { Outlook, SensorSet, Status }
import ./helpers/world { World, between, volume }

test "sensors within their limits are never removed or suspected" (seed: u64) {
  var world = World.new(seed)
  for _ in 0..200 {
    report = world.monitor.check(world.good_batch())
    expect report.healthy.count() == world.sensors.size
    expect report.motion is :checked(_) | :unchecked(_)
  }
}

test "with one bad sensor, no other is removed, and the bad one is always a suspect" (seed: u64) {
  var world = World.new(seed)
  bad = world.pick_sensor()
  for at in 0..200 {
    var batch = world.good_batch()
    batch[bad] += world.fault(2 + at / 8)
    report = world.monitor.check(batch)
    expect SensorSet.only(bad).has_all(report.removed)
    expect report.suspects.is_empty() or report.suspects.has(bad)
  }
}

const solid = 0.0101  // Just over the default min_volume.

test "four good sensors in general position are safe from any faults in the rest" (seed: u64) {
  has_gaps = each(false, true)
  var world = World.new(seed)
  if world.sensors.size < 6 { return }
  d = world.sensors.map(sensor => sensor.direction)
  triples = [[1, 2, 3], [0, 2, 3], [0, 1, 3], [0, 1, 2]]
  if not triples.all(t => volume(d[t[0]], d[t[1]], d[t[2]]) > solid) { return }

  for at in 0..200 {
    var batch = world.good_batch()
    for bad in 4..batch.size { batch[bad] += world.fault(4 + at / 25) }
    missing = if has_gaps { world.lose_some() } else { SensorSet {} }
    expect world.check_without(batch, missing).removed.intersection(SensorSet.first(4)).is_empty()
  }
}

// Returns the outlook for one sensor, and its status after an error of that outlook's size.
fn try_outlook(edit world: World, is_negative: Bool) -> (Outlook, Status?) {
  world.monitor.exclude(world.pick_sensor())
  bad = world.pick_sensor()
  before = world.monitor.check(world.good_batch())
  outlook = world.monitor.outlook(bad)
  expect before.identifiable.has(bad) == (outlook is :identifiable(_))

  error = match outlook {
    :identifiable(size) | :detectable(size) => size.error
    :unchecked => 0
  }

  var batch = world.good_batch()
  batch[bad] = i32(world.ideal(bad) + if is_negative { -error } else { error })
  (outlook, world.monitor.check(batch).status(bad))
}

// The outlook doesn't count on an equation from three sensors that are nearly in a plane, so with
// those the monitor can do better than it promised.
fn has_thin_triple(world: World) -> Bool {
  world.volumes().any(enclosed => 1e-12 < enclosed < solid)
}

test "an error of the size in the outlook is caught at once" (seed: u64, is_negative: Bool) {
  var world = World.new(seed)
  (outlook, status) = try_outlook(edit world, is_negative)
  match outlook {
    :identifiable(_) => expect status == :removed
    :detectable(_) => expect status == :suspect or (status == :removed and has_thin_triple(world))
    :unchecked => expect status == :healthy or status == :excluded
  }
}

test "a fault that's only sure to be detected can still be identified" {
  var world = World.new(10472)
  expect try_outlook(edit world, false) is (:detectable(_), some(:removed))
}

test "a drift of the size in the outlook is identified in the end" (seed: u64, is_negative: Bool) {
  var world = World.new(seed)
  bad = world.pick_sensor()
  :identifiable(size) = world.monitor.outlook(bad) else return
  for _ in 0..20_000 {
    var batch = world.good_batch()
    batch[bad] = i32(world.ideal(bad) + if is_negative { -size.drift } else { size.drift })
    if world.monitor.check(batch).status(bad) == :removed { return }
  }

  panic("the drift wasn't identified")
}

// Excludes sensors until one's failure could only be detected. Returns it, and its drift's size.
fn make_detectable(edit world: World) -> (Int, Int)? {
  for _ in 0..20 {
    bad = world.pick_sensor()
    match world.monitor.outlook(bad) {
      :detectable(size) => return (bad, size.drift)
      :identifiable(_) => world.monitor.exclude(world.pick_sensor())
      :unchecked => {}
    }
  }

  none
}

// Gives one sensor these errors over and over, until its status is one of those that are wanted.
fn repeat_until(edit world: World, bad: Int, errors: [Int], wanted: [Status]) -> Bool {
  for at in 0..20_000 {
    var batch = world.good_batch()
    batch[bad] = i32(world.ideal(bad) + errors[at % errors.size])
    if world.monitor.check(batch).status(bad) is some(status) and wanted.has(status) { return true }
  }

  false
}

// A few errors that have exactly this mean, and may swing to the other side of zero.
fn uneven(edit world: World, mean: Int) -> List<Int> {
  var errors = List.filled(between(edit world.rng, 2, 12), mean)
  for _ in 0..errors.size {
    moved = between(edit world.rng, 0, mean.abs())
    errors[world.rng.below(errors.size)] += moved
    errors[world.rng.below(errors.size)] -= moved
  }

  errors
}

test "a drift of a detectable outlook's size is reported in the end" (
  seed: u64,
  is_negative: Bool,
  is_steady: Bool,
) {
  var world = World.new(seed)
  (bad, size) = make_detectable(edit world) else return
  mean = if is_negative { -size } else { size }
  errors = if is_steady { List.filled(1, mean) } else { uneven(edit world, mean) }
  expect repeat_until(edit world, bad, errors, [:suspect, :removed])
}

test "a drift that's only the outlook's size on average is identified in the end" (
  seed: u64,
  is_negative: Bool,
) {
  var world = World.new(seed)
  bad = world.pick_sensor()
  :identifiable(size) = world.monitor.outlook(bad) else return
  errors = uneven(edit world, if is_negative { -size.drift } else { size.drift })
  expect repeat_until(edit world, bad, errors, [:removed])
}

test "a fault that shrinks to the outlook's drift is reported for as long as it lasts" (
  seed: u64,
  is_negative: Bool,
) {
  var world = World.new(seed)
  (bad, size) = make_detectable(edit world) else return
  for at in 0..300 {
    error = if at == 0 { 1 << 28 } else { size }
    var batch = world.good_batch()
    batch[bad] = i32(world.ideal(bad) + if is_negative { -error } else { error })
    expect world.monitor.check(batch).status(bad) is some(:suspect | :removed)
  }
}

type Step = read([i32; 8]) | spike(u8, i32) | exclude(u8) | restore(u8)

test "whatever happens, each sensor has one status, and those out of use have no effect" (
  seed: u64,
  steps: List<Step>,
) {
  var world = World.new(seed)
  var twin = copy world.monitor
  count = world.sensors.size
  var out_of_use = SensorSet {}
  for step in steps {
    var batch = world.good_batch()
    match step {
      :read(readings) => batch = copy readings[..count]
      :spike(id, reading) => batch[id % count] = reading
      :exclude(id) => {
        world.monitor.exclude(id % count)
        twin.exclude(id % count)
        out_of_use = out_of_use.union(SensorSet.only(id % count))
      }
      :restore(id) => {
        world.monitor.restore(id % count)
        twin.restore(id % count)
        out_of_use = out_of_use.difference(SensorSet.only(id % count))
      }
    }

    report = world.monitor.check(batch)
    for id in out_of_use.list() { batch[id] = world.fault(30) }
    expect twin.check(batch) == report

    out_of_use = out_of_use.union(report.removed)
    expect out_of_use == report.removed.union(report.excluded)
    groups = [report.healthy, report.suspects, report.removed, report.excluded]
    expect groups.flat_map(group => group.list()).sorted() == SensorSet.first(count).list()
  }
}

test "whichever readings are lost, sensors within their limits are never suspected" (seed: u64) {
  var world = World.new(seed)
  for _ in 0..200 {
    missing = world.lose_some()
    report = world.check_without(world.good_batch(), missing)
    expect report.healthy == SensorSet.first(world.sensors.size).difference(missing)
  }
}

test "whichever readings are lost, one bad sensor gets no other removed" (seed: u64) {
  var world = World.new(seed)
  bad = world.pick_sensor()
  for at in 0..200 {
    var batch = world.good_batch()
    batch[bad] += world.fault(2 + at / 8)
    expect SensorSet.only(bad).has_all(world.check_without(batch, world.lose_some()).removed)
  }
}
