import random
import ./tests/helpers/agreement { spans, without }
import ./tests/helpers/layouts {
  cone, is_near, pairs, readings, six, with_drift, with_noise, with_noises, x_axis, y_axis, z_axis,
}
import ./tests/helpers/rules { suspicion_after }
import ./tests/helpers/world { World }

const turn = Vector { x: 2_000_000, y: -350_000, z: 41 }

test "setup refuses sensors that don't span space, or too many" {
  expect Monitor.new([]) fails :does_not_span
  expect Monitor.new(with_noise(pairs[..4], 1)) fails :does_not_span
  expect Monitor.new(with_noise(six + pairs[..3], 1)) fails :too_many_sensors
  expect Monitor.new(with_noise(six + pairs[..2], 1)) succeeds
}

test "good sensors give a checked motion" {
  var monitor = Monitor.new(with_noise(six, 10))
  report = monitor.check(readings(six, turn, [0; 6]))
  expect report.motion is :checked(motion) and is_near(motion, turn, 1)
  expect report.healthy == SensorSet.first(6) and report.identifiable == report.healthy
  expect report.status(5) == :healthy and report.status(6) is none
}

test "a coarse spare doesn't spoil the motion of five fine sensors" {
  var monitor = Monitor.new(with_noises(six, [10, 10, 10, 10, 10, 10_000]))
  report = monitor.check([8507, 8507, 0, 0, 5257, 3743])
  expect report.healthy == SensorSet.first(6)
  expect report.motion is :checked(motion) and is_near(motion, Vector { x: 0, y: 0, z: 10_000 }, 1)
}

test "each reading counts by one over the square of its sensor's noise" {
  directions = [x_axis, y_axis, z_axis, x_axis]
  var mild = Monitor.new(with_noises(directions, [10, 10, 10, 20]))
  expect mild.check([1000, 0, 0, 1025]).motion == :unchecked(Vector { x: 1005, y: 0, z: 0 })

  var extreme = Monitor.new(with_noises(directions, [0, 0, 0, 4_294_967_295]))
  expect extreme.check([1000, 0, 0, 2_000_000_000]).motion
    == :unchecked(Vector { x: 1000, y: 0, z: 0 })
}

test "six sensors survive two failures, and then notice a third" {
  var monitor = Monitor.new(with_noise(six, 10))
  first = monitor.check(readings(six, turn, [0, 0, 5000, 0, 0, 0]))
  expect first.status(2) == :removed and first.identifiable.list() == [0, 1, 3, 4, 5]
  expect first.motion is :checked(motion) and is_near(motion, turn, 1)

  second = monitor.check(readings(six, turn, [0, 0, 5000, 0, 0, -800]))
  expect second.removed.list() == [2, 5] and second.identifiable.is_empty()
  expect second.motion is :checked(rebuilt) and is_near(rebuilt, turn, 2)
  expect monitor.outlook(0) is :detectable(_) and monitor.outlook(2) is :unchecked

  third = monitor.check(readings(six, turn, [1_000_000, 0, 5000, 0, 0, -800]))
  expect third.removed.list() == [2, 5] and third.suspects.list() == [0, 1, 3, 4]
  expect third.motion == :unavailable
}

test "a removed sensor stays out when its readings recover, and a suspect is cleared" {
  var monitor = Monitor.new(with_noise(six, 10))
  expect monitor.check(readings(six, turn, [0, 35, 0, 0, 0, 0])).status(1) == :suspect
  expect monitor.check(readings(six, turn, [0; 6])).status(1) == :healthy
  expect monitor.check(readings(six, turn, [0, 5000, 0, 0, 0, 0])).status(1) == :removed
  expect monitor.check(readings(six, turn, [0; 6])).status(1) == :removed
}

test "a fault that's too small to identify doesn't interrupt the motion" {
  var monitor = Monitor.new(with_noise(six, 10))

  // Sensor 1's error only breaks the equations in which sensor 2's noise adds to it.
  report = monitor.check(readings(six, turn, [0, 28, 10, 0, 0, 0]))
  expect report.suspects.count() > 1 and report.identifiable.is_empty()
  expect report.motion is :degraded(motion) and is_near(motion, turn, 19)
}

test "when a parallel pair disagrees, neither is singled out" {
  var monitor = Monitor.new(with_noise(pairs, 10))
  expect monitor.check([0, 0, -10, 10, 0, 0]).suspects.is_empty()

  report = monitor.check([0, 0, -10, each(11, i32.max_value()), 0, 0])
  expect report.suspects.list() == [2, 3] and report.removed.is_empty()
  expect report.motion == :unavailable
}

test "suspects are left out of the motion if the rest span space" {
  directions = [x_axis, x_axis, x_axis, y_axis, z_axis]
  var monitor = Monitor.new(with_noise(directions, 10))
  report = monitor.check([115, 85, 100, 7, 8])
  expect report.suspects.list() == [0, 1]
  expect report.motion == :degraded(Vector { x: 100, y: 7, z: 8 })
}

test "two large faults at once remove nobody, and the motion comes from the other four" {
  var monitor = Monitor.new(with_noise(six, 10))
  report = monitor.check(readings(six, turn, [9000, 0, 0, -4000, 0, 0]))
  expect report.removed.is_empty() and report.suspects.list() == [0, 3]
  expect report.motion is :degraded(motion) and is_near(motion, turn, 2)
}

test "a hard failure while a small fault is unresolved doesn't stop the motion" {
  var monitor = Monitor.new(with_noise(six, 10))
  report = monitor.check(readings(six, turn, [0, 35, 0, 0, 1_000_000, 0]))
  expect report.removed.is_empty() and report.status(4) == :suspect
  expect report.motion is :degraded(motion) and is_near(motion, turn, 35)
}

test "more faults at once than the rest can outvote remove nobody, and give no motion" {
  (count, third_fault) = each((5, 0), (6, 23_000))
  var monitor = Monitor.new(with_noise(six[..count], 10))
  report = monitor.check(readings(six[..count], turn, [9000, 0, 0, -4000, third_fault, 0]))
  expect report.removed.is_empty() and report.suspects == SensorSet.first(count)
  expect report.motion == :unavailable
}

test "two faults that cancel in an equation don't get into the motion when a third stands out" {
  directions = cone(each(7, 8))
  var monitor = Monitor.new(with_noise(directions, 50))
  report =
    monitor.check(readings(directions, turn, [1_000_000, 1_000_000, 0, 0, -300_000, 0, 0, 0]))
  expect report.motion == :unavailable
  expect report.suspects.has_all(SensorSet.of([0, 1, 4])) and report.removed.is_empty()
}

// Two errors of just under 9.5 times the noise can both escape notice, and at worst they put the
// motion off by about 10.7 times the noise. Larger faults must do no worse.
test "no two faults in six sensors put a motion off by more than 11 times the noise" (seed: u64) {
  var rng = random.new(seed), monitor = Monitor.new(with_noise(six, 100))
  for _ in 0..300 {
    // Faults in these ratios cancel in some equation, which hides them best.
    first = rng.below(1 << (7 + rng.below(8)))
    ratio = [0, 618, 1000, 1618, -618, -1000, -1618][rng.below(7)]
    var errors = List.filled_by(6, _ => if rng.below(2) == 0 { 99 } else { -99 })
    errors[rng.below(6)] += first
    errors[rng.below(6)] += first * ratio / 1000
    match monitor.check(readings(six, turn, errors)).motion {
      :checked(motion) | :unchecked(motion) | :degraded(motion) =>
        expect is_near(motion, turn, 1100)
      :unavailable => {}
    }

    for id in 0..6 { monitor.restore(id) }
  }
}

// On these cones, no error of 60 times the noise can hide in any equation.
test "however many sensors fail, a motion fits the readings of those that are called healthy" (
  seed: u64,
) {
  var rng = random.new(seed)
  directions = cone(4 + rng.below(5))
  sensors = if rng.below(2) == 0 {
    with_noise(directions, 50)
  } else {
    with_drift(directions, 50, steady)
  }

  var monitor = Monitor.new(sensors)
  for _ in 0..100 {
    // A cone is symmetric, so faults of the same size often cancel in some equation.
    common = rng.below(1 << (6 + rng.below(16)))
    var errors = List.filled_by(directions.size, _ => rng.below(99) - 49)
    for _ in 0..rng.below(6) {
      errors[rng.below(errors.size)] += [common, common, -common, rng.below(1 << 20)][rng.below(4)]
    }

    batch = readings(directions, turn, errors)
    report = monitor.check(batch)
    if report.motion is :checked(motion) | :unchecked(motion) | :degraded(motion) {
      ideal = readings(directions, motion, [0; 8])
      expect report.healthy.list().all(id => (batch[id] - ideal[id]).abs() <= 60 * 50)
    }

    for id in 0..directions.size {
      if rng.below(3) > 0 { monitor.exclude(id) }
      monitor.restore(id)
    }
  }
}

test "three sensors give an unchecked motion" {
  var monitor = Monitor.new(with_noise([x_axis, y_axis, z_axis], 10))
  expect monitor.check([1, -2, 3]).motion == :unchecked(Vector { x: 1, y: -2, z: 3 })
}

test "the motion is unavailable if a removal leaves the rest nearly in a plane" {
  // Sensors 1 to 4 see so little of z that it takes a huge error in sensor 0 to show.
  directions = [
    z_axis,
    Direction { x: one, y: 0, z: 1000 },
    Direction { x: 0, y: one, z: 1000 },
    Direction { x: -one, y: 0, z: 1000 },
    Direction { x: 0, y: -one, z: 1000 },
  ]

  var monitor = Monitor.new(with_noise(directions, 1))
  report = monitor.check([1_000_000, 0, 0, 0, 0])
  expect report.removed.list() == [0] and report.motion == :unavailable
}

const steady = DriftLimit { bias: 2, wander: 400 }

test "setup refuses a drift limit that one noisy reading would break" {
  expect Monitor.new(with_drift(six, 403, steady)) fails :drift_limit_too_tight(0)
  expect Monitor.new(with_drift(six, 402, steady)) succeeds
}

test "a drift far below the noise is identified, and the motion never stops" {
  id = each(0..6)
  var monitor = Monitor.new(with_drift(six, 100, steady))
  expect monitor.outlook(id) is :identifiable(size) and size == FaultSize { error: 948, drift: 19 }

  var batches = 0
  loop {
    batches += 1
    var errors = List.filled_by(6, other => if (batches + other) % 2 == 0 { 80 } else { -80 })
    errors[id] += 19
    report = monitor.check(readings(six, turn, errors))
    expect report.motion != :unavailable and batches < 300
    if report.removed.is_empty() { continue }
    expect report.removed.list() == [id] and batches > 100
    break
  }
}

// Sensor 0 drifts in bursts that no one batch shows, and each other sensor is off by all of its
// bias, in the direction that its bit gives. Returns whether the drift was caught.
fn catches_bursts(count: Size, mean: Int, signs: Int) -> Bool {
  var monitor = Monitor.new(with_drift(six[..count], 100, DriftLimit { bias: 2, wander: 100 }))
  var batch = List.filled_by(count, id => if (signs >> id) & 1 == 1 { i32(2) } else { -2 })
  for at in 0..12_000 {
    batch[0] = i32([4 * mean, 0, mean, -mean][at % 4])
    report = monitor.check(batch)
    if report.status(0) == if count == 4 { Status.suspect } else { :removed } { return true }
  }

  false
}

test "the outlook's drift is the least mean that no biases in the others can hide" {
  count = each(4, 6)
  monitor = Monitor.new(with_drift(six[..count], 100, steady))
  drift = match monitor.outlook(0) {
    :detectable(size) if count == 4 => size.drift
    :identifiable(size) if count == 6 => size.drift
    else => panic("four sensors detect a failure, and six identify it")
  }

  all_signs = List.filled_by(1 << (count - 1), bits => bits << 1)
  expect all_signs.all(signs => catches_bursts(count, drift, signs))
  expect not all_signs.all(signs => catches_bursts(count, drift - 1, signs))
}

test "without a drift limit, errors may sit at the noise limit for good" {
  var monitor = Monitor.new(with_noise(six, 100))
  signs = each(0..64)
  batch = List.filled_by(6, id => if (signs >> id) & 1 == 1 { i32(100) } else { -100 })
  for _ in 0..50 { expect monitor.check(batch).healthy.count() == 6 }
}

test "excluding sensors until the rest don't span space makes the motion unavailable" {
  var monitor = Monitor.new(with_noise(pairs, 10))
  monitor.exclude(4)
  partial = monitor.check([1, 1, 2, 2, 999, 3])
  expect partial.motion == :unchecked(Vector { x: 1, y: 2, z: 3 })
  expect partial.status(4) == :excluded

  monitor.exclude(5)
  expect monitor.check([1, 1, 2, 2, 999, 3]).motion == :unavailable
  monitor.restore(4)
  expect monitor.check([1, 1, 2, 2, 999, 3]).motion == :unchecked(Vector { x: 1, y: 2, z: 999 })
}

test "excluding the right suspect settles a tie" {
  var monitor = Monitor.new(with_drift(six[..4], 10, steady))
  expect monitor.check(readings(six[..4], turn, [0, 5000, 0, 0])).motion == :unavailable
  monitor.exclude(1)
  report = monitor.check(readings(six[..4], turn, [0, 5000, 0, 0]))
  expect report.motion is :unchecked(motion) and is_near(motion, turn, 2)
}

test "a restored sensor starts afresh, and can be removed again" {
  var monitor = Monitor.new(with_drift(six, 10, steady))
  faulty = readings(six, turn, [0, 0, 0, 9000, 0, 0])
  expect monitor.check(faulty).status(3) == :removed
  monitor.exclude(3)
  expect monitor.check(faulty).status(3) == :removed

  monitor.restore(3)
  expect monitor.check(readings(six, turn, [0; 6])).healthy.count() == 6
  expect monitor.check(faulty).status(3) == :removed
}

test "with no bias, evidence stays until a sensor in its equation is excluded and restored" {
  var monitor = Monitor.new(with_drift(six[..5], 10, DriftLimit { bias: 0, wander: 400 }))
  _ = monitor.check([9000, 0, 0, -4000, 0])
  for _ in 0..5000 { expect monitor.check([0; 5]).suspects == SensorSet.first(5) }

  monitor.exclude(0)
  monitor.restore(0)
  expect monitor.check([0; 5]).suspects.list() == [1, 2, 3, 4]
  monitor.exclude(1)
  monitor.restore(1)
  expect monitor.check([0; 5]).identifiable == SensorSet.first(5)
}

test "restoring a suspect doesn't wipe the evidence against it" {
  var monitor = Monitor.new(with_drift(pairs, 10, steady))
  _ = monitor.check([9000, 0, 0, 0, 0, 0])
  monitor.restore(0)
  expect monitor.check([0; 6]).suspects.list() == [0, 1]
}

fn kept_apart(monitor: Monitor) -> (Bool, Bool) {
  (monitor.dossier.since_unexplained.is_apart, monitor.dossier.since_suspects.is_apart)
}

test "once older evidence has faded, a check goes back to one pass over the equations" {
  var monitor = Monitor.new(with_drift(six, 10, steady))
  expect monitor.check([0, 0, 0, 0, 0, 9000]).removed.list() == [5]
  expect kept_apart(monitor) == (false, false)
  _ = monitor.check([9000, 0, 0, -4000, 0, 0])
  expect kept_apart(monitor) == (true, true)

  for _ in 0..400 { _ = monitor.check([0; 6]) }
  expect kept_apart(monitor) == (false, false)
}

test "a setup error says what's wrong" {
  expect "{SetupError.too_many_sensors}" == "a monitor takes at most 8 sensors"
  expect "{SetupError.does_not_span}".contains("min_volume")
  expect "{SetupError.drift_limit_too_tight(3)}".starts_with("sensor 3's bias and wander")
}

test "setup and the outlook take any directions with the largest limits" (
  directions: [Direction; 8],
  min_volume: MinVolume,
  batch: [i32; 8],
) {
  widest = DriftLimit { bias: u32.max_value(), wander: 1 << 56 }
  sensors = with_drift(directions, u32.max_value(), widest)
  var monitor = Monitor.new(sensors, min_volume) catch :does_not_span { return }
  report = monitor.check(batch)
  expect report.healthy.count() == 8
  for id in 0..8 {
    expect report.identifiable.has(id) == (monitor.outlook(id) is :identifiable(_))
  }
}

test "limits can swing between the least and the largest, with any directions and readings" (
  directions: [Direction; 8],
  batches: [[i32; 8]; 4],
) {
  set_time_limit(120s)
  var monitor = Monitor.new(with_noise(directions, 0), 16) catch :does_not_span { return }
  widest = DriftLimit { bias: 0, wander: 1 << 56 }
  for id in 0..2 {
    monitor.set_limits(id, u32.max_value(), widest)
    _ = monitor.check(batches[2 * id])
    monitor.set_limits(id, 0, none)
    _ = monitor.check(batches[2 * id + 1])
  }

  unchanged = Monitor.new(with_noise(directions, 0), 16)
  expect monitor.equations == unchanged.equations and monitor.plans == unchanged.plans
}

test "a batch with a gap is judged as if those sensors were excluded, but removes nobody" (
  seed: u64,
) {
  var world = World.new(seed)
  var offsets = List.filled(world.sensors.size, i32(0)), removed = SensorSet {}
  var suspected = SensorSet {}
  for _ in 0..100 {
    if world.rng.below(20) == 0 { offsets[world.pick_sensor()] = world.fault(7) }
    var batch = world.good_batch(), twin = copy world.monitor
    for id, offset in offsets { batch[id] += offset }
    missing = world.lose_some()
    report = world.check_without(batch, missing)
    if not report.missing.is_empty() {
      for id in missing.list() { twin.exclude(id) }

      // Unlike an exclusion, a gap ends no suspicion, and keeps a suspect that it leaves unchecked.
      twin.under_suspicion = suspected.difference(missing)
      expected = twin.check(batch)
      culprit = expected.removed.difference(removed)
      expect report.removed == removed and report.identifiable.is_empty()
      read = report.healthy.union(report.suspects).list()
      kept = SensorSet.of(read.filter(id => {
        suspected.has(id) and not spans(world.sensors, without(read, [id]))
      }))

      expect report.healthy == expected.healthy.difference(kept)
      expect report.suspects == expected.suspects.union(culprit).union(kept)
      expect report.motion == match expected.motion {
        _ if not kept.is_empty() => :unavailable
        :checked(motion) | :unchecked(motion) if not culprit.is_empty() => :degraded(motion)
        else => expected.motion
      }
    }

    removed = report.removed
    suspected = suspicion_after(report, suspected)
  }
}
