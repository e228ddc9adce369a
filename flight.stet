// A monitor together with the truth, which it never sees: the craft's motion and each sensor's
// errors. Only proofs use this file.
part of parity

// A true motion has 20 bits of fraction, so an ideal reading has 40, and a count is this many
// units.
const whole_count = one * one

// Every sensor has a reading, and so an error, even if it's one of those that go missing.
data Sample {
  motion: [Int; 3],
  readings: List<i32>,
  missing: SensorSet,
  sensors: List<Sensor>,  // With the limits that are in force for this batch.
}

// How far a reading is from an ideal sensor's.
spec fn error(id: Int, sample: Sample) -> Int {
  if not (0 <= id < sample.sensors.size and id < sample.readings.size) { return 0 }
  d = sample.sensors[id].direction
  sample.readings[id] * whole_count
    - (d.x * sample.motion[0] + d.y * sample.motion[1] + d.z * sample.motion[2])
}

// A sensor's limits, in the units of an error.
spec fn noise_of(sensors: [Sensor], id: Int) -> Int {
  if 0 <= id < sensors.size { sensors[id].noise * whole_count } else { 0 }
}

spec fn bias_of(sensors: [Sensor], id: Int) -> Int {
  if 0 <= id < sensors.size { sensors[id].drift_limit().bias * whole_count } else { 0 }
}

spec fn wander_of(sensors: [Sensor], id: Int) -> Int {
  if 0 <= id < sensors.size { sensors[id].drift_limit().wander * whole_count } else { 0 }
}

// The sum of a sensor's errors in history[from..to].
spec fn run_error(id: Int, history: [Sample], from: Int, to: Int) -> Int {
  decreases to - from

  if not (0 <= from < to <= history.size) { return 0 }
  error(id, history[from]) + run_error(id, history, from + 1, to)
}

// The sum of the biases that are in force for it there.
spec fn run_bias(id: Int, history: [Sample], from: Int, to: Int) -> Int {
  decreases to - from

  if not (0 <= from < to <= history.size) { return 0 }
  bias_of(history[from].sensors, id) + run_bias(id, history, from + 1, to)
}

// The largest wander that is.
spec fn run_wander(id: Int, history: [Sample], from: Int, to: Int) -> Int {
  decreases to - from

  if not (0 <= from < to <= history.size) { return 0 }
  max(wander_of(history[from].sensors, id), run_wander(id, history, from + 1, to))
}

spec fn is_within_noise(id: Int, history: [Sample], start: Int, end: Int) -> Bool {
  0 <= start <= end <= history.size and every time in start..end {
    error(id, history[time]).abs() <= noise_of(history[time].sensors, id)
  }
}

// Whether a sensor stays within the limits that were declared for it, in history[start..end].
spec fn is_good(id: Int, history: [Sample], start: Int, end: Int) -> Bool {
  opaque

  is_within_noise(id, history, start, end) and every from in start..end {
    every to in from..=end {
      run_error(id, history, from, to).abs()
        <= run_bias(id, history, from, to) + run_wander(id, history, from, to)
    }
  }
}

// Whether these sensors' limits are in force for all of history[start..end].
spec fn has_limits(sensors: [Sensor], history: [Sample], start: Int, end: Int) -> Bool {
  opaque

  claim if result { 0 <= start <= end <= history.size }

  0 <= start <= end <= history.size
    and every time in start..end { history[time].sensors == sensors }
}

// The batch at which each sensor last came into use.
type Since = [Size; max_sensors]

const from_setup: Since = [0; max_sensors]

// Whether each of these sensors is good up to `end`, from when it last came into use or from
// `floor`, whichever is later.
spec fn are_good_since(
  good: SensorSet,
  history: [Sample],
  since: Since,
  floor: Int,
  end: Int,
) -> Bool {
  every id: SensorId {
    if good.has(id) { is_good(id, history, max(since[id], floor), end) }
  }
}

spec fn is_complete(sensors: [Sensor], history: [Sample]) -> Bool {
  sensors.size <= max_sensors and every sample in history {
    point_alike(sample.sensors, sensors)
      and sample.readings.size == sensors.size
      and SensorSet.first(sensors.size).has_all(sample.missing)
  }
}

// A flight has a method for each call that changes a monitor. So what's proved of every Flight
// holds after any mix of checks, exclusions, restorations and changes of limits, with any readings
// at all, and whichever of them are lost. A glitch that's ridden out counts as a batch that was
// lost whole, so "the last report" and "a gap" below go by that.
type Flight {
  monitor: Monitor,
  history: List<Sample>,  // Every batch, including those that are still to come.
  time: Size = 0,         // The next batch.
  since: Since = from_setup,
  // What the last report called identifiable, unless limits have changed since.
  promised: SensorSet = SensorSet {},

  // The batch after the last report that had suspects.
  quiet_since: Size = 0,

  // The batch after the last one that had a gap, or after the last change of limits.
  full_since: Size = 0,

  // The batch after the last fault that no one sensor explained.
  blame_since: ProofOnly<Size> = proof_only(0),
}
  claim is_complete(@monitor.sensors, @history)
    and @blame_since <= @quiet_since <= @time <= @history.size
    and has_limits(@monitor.sensors, @history, @full_since, @time)
  claim every id: SensorId { @since[id] <= @time }
  claim @promised.is_empty() or not @monitor.could_relapse()
  claim is_suspicion_founded(@monitor, @history, @since, @time)

  // Each kind of evidence is no more than the errors of its batches add up to, lost or not.
  claim @past().justifies(@monitor, @monitor.sensors)

  // So is what a change of limits starts from, under the last batch's limits.
  claim if @monitor.has_new_limits { @past().justifies_checkpoint(@monitor) }

  // It's at least what their readings since the last gap or change add up to.
  claim @past().is_counted_by(@monitor, @full_since)

spec fn Flight.past(self) -> Past {
  Past {
    history: @history,
    since: @since,
    blame_since: @blame_since,
    quiet_since: @quiet_since,
    time: @time,
  }
}

fn Flight.new(
  sensors: [Sensor],
  min_volume: MinVolume,
  tolerance: Tolerance,
  history: [Sample],
) -> Flight fails SetupError {
  proved require is_complete(sensors, history)

  Flight { monitor: Monitor.new(sensors, min_volume, tolerance), history }
}

internal fn Flight.exclude(edit self, id: SensorId) {
  require id < @monitor.sensor_count()

  spec start = self
  @monitor.exclude(id)
  proof excluding_keeps_replays(start, @monitor)
}

internal fn Flight.restore(edit self, id: SensorId) {
  require id < @monitor.sensor_count()

  // The equations that have this sensor lose their evidence, and their replays start again.
  spec start = self
  if not @monitor.in_use.has(id) { @since[id] = @time }
  @monitor.restore(id)
  proof if not start.monitor.in_use.has(id) { restoring_keeps_replays(start, @monitor, @since, id) }
}

internal fn Flight.set_limits(edit self, id: SensorId, noise: u32, drift: DriftLimit?)
    fails SetupError {
  require id < @monitor.sensor_count()

  spec start = old self
  claim @time == start.time and @history == start.history
  claim @monitor.in_use == start.monitor.in_use and @monitor.removed == start.monitor.removed
  claim @monitor.min_volume == start.monitor.min_volume
  claim @monitor.sensors.size == start.monitor.sensors.size
    and every other, now in @monitor.sensors {
      was = start.monitor.sensors[other]
      now == if succeeds and other == id { Sensor { ..was, noise, drift } } else { was }
    }

  earlier = @monitor.sensors[id]
  @monitor.set_limits(id, noise, drift)
  if @monitor.sensors[id] == earlier { return }
  proof new_limits_keep_replays(start, @monitor)

  // The promises to catch a fault start afresh.
  @promised = SensorSet {}
  @full_since = @time
}

// Whether there's a next batch, and the monitor has been given its limits.
spec fn Flight.is_ready(self) -> Bool { has_limits(@monitor.sensors, @history, @time, @time + 1) }

// Gives the monitor the next batch's limits.
fn Flight.get_ready(edit self) fails SetupError {
  proved require @time < @history.size

  spec start = old self
  claim if succeeds { @is_ready() }
  claim @time == start.time and @history == start.history
  claim @monitor.in_use == start.monitor.in_use and @monitor.removed == start.monitor.removed
  claim @monitor.min_volume == start.monitor.min_volume

  sensors = copy @history[@time].sensors
  for id, declared in sensors {
    invariant every done in 0..id { @monitor.sensors[done] == sensors[done] }

    @set_limits(id, declared.noise, declared.drift)
  }
}

inline fn Flight.check(edit self) -> Report {
  proved require @is_ready()

  missing = @history[@time].missing
  spec (start, batch) = (self, pad(@history[@time].readings))
  spec is_unexplained = @monitor.finds_unexplained(batch, missing)
  proof full_batch_excludes_nobody(@monitor, missing)
  report = @monitor.check(@history[@time].readings, missing)
  proof checking_keeps_replays(
    start,
    Check { before: start.monitor, batch, missing, report },
    @monitor,
  )
  proof if report.rode_out { lost_batch_brings_no_relapse(start.monitor, @monitor, batch) }
  proof suspicion_stays_founded(start, @monitor)
  proof limits_go_on(@monitor.sensors, @history, @full_since, @time)

  @time += 1
  if not report.rode_out { @promised = report.identifiable }
  if not report.suspects.is_empty() and not report.rode_out { @quiet_since = @time }
  if not report.missing.is_empty() or report.rode_out { @full_since = @time }
  @blame_since = proof_only(if is_unexplained { @time } else { @blame_since })
  report
}

// Gives the monitor a glitch that it rides out, in place of the next batch. Sensors are good or not
// by the history's readings, so such a glitch costs none of them what's proved of good sensors.
internal fn Flight.ride_out(edit self, glitch: [i32], missing: SensorSet) {
  require glitch.size == @monitor.sensor_count()
  require SensorSet.first(glitch.size).has_all(missing)
  proved require @is_ready() and @monitor.rides_out(pad(glitch), missing)

  claim @monitor.in_use == old @monitor.in_use and @monitor.removed == old @monitor.removed

  spec (start, batch) = (self, pad(glitch))
  report = @monitor.check(glitch, missing)
  proof checking_keeps_replays(
    start,
    Check { before: start.monitor, batch, missing, report },
    @monitor,
  )
  proof lost_batch_brings_no_relapse(start.monitor, @monitor, batch)
  proof were_good_before(@monitor.in_use, @history, @since, @time)

  @time += 1
  @full_since = @time
}

// Whether the next batch has a reading from each sensor in use.
spec fn Flight.is_next_full(self) -> Bool {
  @is_ready() and not @monitor.has_gap(@history[@time].missing)
}

// Whether it also isn't a glitch that will be ridden out, so that all of it counts as evidence.
spec fn Flight.is_next_counted(self) -> Bool {
  @is_next_full() and not @monitor.rides_out(pad(@history[@time].readings), @history[@time].missing)
}

// Whether these sensors are in use, and have been good ever since they came into use, up to `end`.
spec fn Flight.are_good_throughout(self, good: SensorSet, end: Int) -> Bool {
  @monitor.in_use.has_all(good) and are_good_since(good, @history, @since, 0, end)
}

// The same, but forgiving whatever they did up to the last fault that no one sensor explained.
spec fn Flight.are_good_since_unexplained(self, good: SensorSet, end: Int) -> Bool {
  @monitor.in_use.has_all(good) and are_good_since(good, @history, @since, @blame_since, end)
}

// Whether the other sensors in use are good up to `end`. What they did up to the last fault that no
// one sensor explained is forgiven once that fault's evidence is gone.
spec fn Flight.are_others_lastingly_good(self, id: SensorId, end: Int) -> Bool {
  others = @monitor.in_use.difference(SensorSet.only(id))
  @are_good_throughout(others, end)
    or (@are_good_since_unexplained(others, end)
      and not @monitor.dossier.since_unexplained.is_apart)
}

// For the next batch, it's also forgiven if the last report promised to identify this one's fault.
spec fn Flight.are_others_good(self, id: SensorId, end: Int) -> Bool {
  others = @monitor.in_use.difference(SensorSet.only(id))
  @are_others_lastingly_good(id, end)
    or (@are_good_since_unexplained(others, end) and @promised.has(id))
}

// Whether the last report called this sensor identifiable, and the others in use are good up to
// `end`, whatever they did up to the last report that had suspects.
spec fn Flight.is_promised(self, id: SensorId, end: Int) -> Bool {
  others = @monitor.in_use.difference(SensorSet.only(id))
  @promised.has(id) and are_good_since(others, @history, @since, @quiet_since, end)
}

// A run of one sensor's errors that lean one way, starting at the batch `from`.
data Drift { id: SensorId, is_up: Bool, from: Size }

spec fn signed(is_up: Bool, n: Int) -> Int {
  if is_up { n } else { -n }
}

// How far the errors in history[from..to] add up to more than `rate` counts for each batch.
spec fn Drift.surplus(self, history: [Sample], rate: Int, from: Int, to: Int) -> Int {
  signed(@is_up, run_error(@id, history, from, to)) - (to - from) * rate * whole_count
}

// Whether every stretch of the drift that ends at `end` averages at least `rate`.
spec fn Drift.keeps_up(self, history: [Sample], rate: Int, end: Int) -> Bool {
  @from < end and every later in @from..end { @surplus(history, rate, later, end) >= 0 }
}

// Whether the drift's total up to `end` is more than the equation's other sensors could hide.
spec fn Drift.outlasts(
  self,
  equation: Equation,
  sensors: [Sensor],
  history: [Sample],
  end: Int,
) -> Bool {
  length = end - @from
  @id < sensors.size
    and outweighs(
      signed(@is_up, run_error(@id, history, @from, end)),
      equation.weight_of(@id),
      (length * equation.bias_limit + equation.wander_limit) * whole_count,
      run_limit(sensors[@id], length),
    )
}

spec fn run_limit(declared: Sensor, length: Int) -> Int {
  (length * declared.drift_limit().bias + declared.drift_limit().wander) * whole_count
}

// Whether these sensors have been in use since the drift began, and up to the end of the next batch
// it has had no gap or change of limits, and has kept up this rate for long enough to outlast their
// wander.
spec fn Flight.has_lasted(self, drift: Drift, among: SensorSet, rate: Int) -> Bool {
  @monitor.in_use.has_all(among)
    and @full_since <= drift.from
    and @is_next_counted()
    and (every id: SensorId { not among.has(id) or @since[id] <= drift.from })
    and drift.keeps_up(@history, rate, @time + 1)
    and every equation in @monitor.equations {
      if equation.exposes(among, drift.id) {
        drift.outlasts(equation, @monitor.sensors, @history, @time + 1)
      }
    }
}

// Whether a total this large is more than wander could hide in any equation that exposes the
// sensor. It's to the sensors' wander what an outlook's error is to their noise.
spec fn Monitor.is_allowance(self, id: SensorId, total: Int) -> Bool {
  total > 0 and id < @sensors.size and every equation in @equations {
    if equation.exposes(@in_use, id) {
      outweighs(
        total,
        equation.weight_of(id),
        equation.wander_limit,
        @sensors[id].drift_limit().wander,
      )
    }
  }
}
