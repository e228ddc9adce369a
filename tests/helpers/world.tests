// Random sensor assemblies, and errors that press against their limits.
import parity { Direction, DriftLimit, Monitor, Report, Sensor, SensorSet, Tolerance, one }
import random { Rng }

pub fn between(edit rng: Rng, low: Int, high: Int) -> Int { low + rng.below(high - low + 1) }

// Half of the directions are on a coarse grid, so that parallel and coplanar ones are common.
fn random_direction(edit rng: Rng) -> Direction {
  steps = if rng.below(2) == 0 { 1 } else { one }
  Direction {
    x: between(edit rng, -steps, steps) * (one / steps),
    y: between(edit rng, -steps, steps) * (one / steps),
    z: between(edit rng, -steps, steps) * (one / steps),
  }
}

fn random_sensor(edit rng: Rng, may_limit_drift: Bool) -> Sensor {
  noise = rng.below(40)
  var sensor = Sensor { direction: random_direction(edit rng), noise: u32(noise) }
  if may_limit_drift and rng.below(4) > 0 {
    sensor.drift = DriftLimit {
      bias: u32(rng.below(4)),
      wander: between(edit rng, noise, 3 * noise),
    }
  }

  sensor
}

pub fn drift_of(sensor: Sensor) -> DriftLimit {
  sensor.drift else DriftLimit { bias: sensor.noise, wander: 0 }
}

pub data World {
  rng: Rng,
  sensors: List<Sensor>,
  monitor: Monitor,
  motion: [Int; 3] = [0; 3],  // In units of `one`, so that ideal readings are whole numbers.
  wandered: List<Int>,        // How far each sensor is through its wander.
  is_rising: List<Bool>,
}

pub fn World.new(seed: u64, may_limit_drift: Bool = true) -> World {
  var rng = random.new(seed)
  loop {
    count = between(edit rng, 3, parity.max_sensors)
    sensors = List.filled_by(count, _ => random_sensor(edit rng, may_limit_drift))
    monitor = Monitor.new(sensors) catch :does_not_span { continue }
    is_rising = List.filled_by(count, _ => rng.below(2) == 0)
    return World { rng, sensors, monitor, wandered: List.filled(count, 0), is_rising }
  }
}

// Sets the monitor up again, with a tolerance that's small enough for a short run to reach.
pub fn World.tolerate(edit self) -> Tolerance {
  tolerance = Tolerance {
    strikes: u32(between(edit @rng, 1, 4)),
    calm: u32(between(edit @rng, 1, 12)),
  }

  @monitor = Monitor.new(@sensors, tolerance: tolerance)
  tolerance
}

// Gives a sensor new limits, unless they're refused. Its noise or its drift limit may stay.
pub fn World.change_limits(edit self, id: Int) {
  (was, drawn) = (@sensors[id], random_sensor(edit @rng, may_limit_drift: true))
  now = match @rng.below(4) {
    0 => Sensor { ..was, noise: drawn.noise }
    1 => Sensor { ..was, drift: drawn.drift }
    else => Sensor { ..drawn, direction: was.direction }
  }

  @monitor.set_limits(id, now.noise, now.drift) catch :drift_limit_too_tight(_) { return }
  @sensors[id] = now
  @wandered[id] = min(@wandered[id], drift_of(now).wander)
}

pub fn World.pick_sensor(edit self) -> Int { @rng.below(@sensors.size) }

// The readings that a bus loses: often none, usually one or two, and now and then any number.
pub fn World.lose_some(edit self) -> SensorSet {
  match @rng.below(8) {
    0..=3 => SensorSet {}
    4..=6 => SensorSet.of(List.filled_by(between(edit @rng, 1, 2), _ => @pick_sensor()))
    else => SensorSet { bits: u8(@rng.below(1 << @sensors.size)) }
  }
}

// Checks a batch, with nonsense in place of the readings that are missing.
pub fn World.check_without(edit self, take batch: List<i32>, missing: SensorSet) -> Report {
  for id in missing.list() { batch[id] = @fault(30) }
  @monitor.check(batch, missing)
}

pub fn World.ideal(self, id: Int) -> Int {
  d = @sensors[id].direction
  d.x * @motion[0] + d.y * @motion[1] + d.z * @motion[2]
}

// Jerks the craft to a new motion, and returns readings whose errors are as large as their limits
// allow. Each error keeps its sign for a while.
pub fn World.good_batch(edit self) -> List<i32> {
  for axis in 0..3 { @motion[axis] = between(edit @rng, -500, 500) }
  List.filled_by(@sensors.size, id => i32(@ideal(id) + @next_error(id)))
}

fn World.next_error(edit self, id: Int) -> Int {
  if @rng.below(12) == 0 { @is_rising[id] = not @is_rising[id] }
  noise = Int(@sensors[id].noise)
  drift = drift_of(@sensors[id])
  bias = min(Int(drift.bias), noise)
  room = if @is_rising[id] { drift.wander - @wandered[id] } else { @wandered[id] }
  step = min(room, noise - bias)
  sign = if @is_rising[id] { 1 } else { -1 }
  @wandered[id] += sign * step
  sign * (bias + step)
}

// Readings with these drifts in them, and now and then a glitch in a few sensors.
pub fn World.rough_batch(edit self, edit offsets: [i32]) -> List<i32> {
  var batch = @good_batch()
  match @rng.below(30) {
    0 => offsets[@pick_sensor()] = @fault(5)
    1 => offsets.fill(0)
    2..=6 => for _ in 0..between(edit @rng, 1, 3) { batch[@pick_sensor()] += @fault(20) }
    else => {}
  }

  for id, offset in offsets { batch[id] += offset }
  batch
}

// Good readings of a motion that's small, so that floats are precise enough to check it.
pub fn World.slow_batch(edit self) -> List<i32> {
  var batch = @good_batch()
  for id in 0..batch.size { batch[id] -= i32(@ideal(id) - @ideal(id) / 4096) }
  batch
}

// A fault of any order of size up to the given number of bits.
pub fn World.fault(edit self, bits: Int) -> i32 {
  size = 1 << between(edit @rng, 2, bits)
  i32(between(edit @rng, -size, size))
}

// The volume that each three of the sensors enclose.
pub fn World.volumes(self) -> List<F64> {
  d = @sensors.map(sensor => sensor.direction)
  var volumes = List<F64>()
  for c in 0..d.size {
    for b in 0..c {
      for a in 0..b { volumes.push(volume(d[a], d[b], d[c])) }
    }
  }

  volumes
}

pub fn floats(d: Direction) -> [F64; 3] {
  [F64(d.x) / F64(one), F64(d.y) / F64(one), F64(d.z) / F64(one)]
}

pub fn determinant(p: [F64; 3], q: [F64; 3], r: [F64; 3]) -> F64 {
  var sum = 0.0
  for k in 0..3 {
    sum += p[k] * (q[(k + 1) % 3] * r[(k + 2) % 3] - q[(k + 2) % 3] * r[(k + 1) % 3])
  }

  sum
}

// This is 1 for three unit directions at right angles.
pub fn volume(a: Direction, b: Direction, c: Direction) -> F64 {
  determinant(floats(a), floats(b), floats(c)).abs()
}
