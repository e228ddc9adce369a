// Compares the monitor with a slow model that has drift limits. The model keeps no evidence. It
// keeps every reading, and looks back through them for a run that good sensors couldn't give.
import parity { DriftLimit, Sensor, SensorSet, Tolerance, one }
import ./helpers/agreement { min_volume, without }
import ./helpers/verdict {
  Verdict, after_gap, expect_report, suspects_of_several, with_earlier_suspects,
}
import ./helpers/world { World, between, drift_of, volume }

// A weighted sum of some sensors' readings in which the motion cancels.
data Comparison {
  weights: List<(Int, i128)>,  // Each sensor that takes part, and its weight.
  exposed: List<Int>,          // Those that are compared with three that span all three axes.
}

fn Comparison.ids(self) -> List<Int> { @weights.map(((id, _)) => id) }

fn Comparison.total(self, value_of: fn(Int) -> Int) -> i128 {
  @weights.sum(((id, weight)) => weight * value_of(id))
}

// The most that the total can be, if each sensor's value is within its limit.
fn Comparison.most(self, limit_of: fn(Int) -> Int) -> i128 {
  @weights.sum(((id, weight)) => weight.abs() * limit_of(id))
}

// Eliminates x, y and z from four sensors' readings, by Bareiss's method. Each row has a direction,
// and then the weights that gave it. Returns none if the four are in a plane.
fn compare(sensors: [Sensor], group: [Int]) -> Comparison? {
  var rows = List<[i128; 7]>(), divisor: i128 = 1
  for at, id in group {
    d = sensors[id].direction
    rows.push([d.x, d.y, d.z, 0, 0, 0, 0])
    rows[at][3 + at] = 1
  }

  for axis in 0..3 {
    pivot = rows.remove(try rows.find_where(row => row[axis] != 0))
    for edit row in rows {
      factor = row[axis]
      for k in 0..7 {
        row[k] = (row[k] * pivot[axis] - pivot[k] * factor) / divisor
      }
    }

    divisor = pivot[axis]
  }

  weights = List.filled_by(4, at => (group[at], rows[0][3 + at]))
  Comparison {
    weights: weights.filter(((_, weight)) => weight != 0),
    exposed: group.filter(id => {
      d = without(group, [id]).map(other => sensors[other].direction)
      volume(d[0], d[1], d[2]) * F64(one) >= F64(min_volume)
    }),
  }
}

data Model {
  sensors: List<Sensor>,
  comparisons: List<Comparison>,
  in_use: List<Int>,
  removed: List<Int> = [],
  suspected: List<Int> = [],  // The sensors that are under suspicion.
  history: List<List<i32>> = [],
  missing: List<SensorSet> = [],    // For each batch, the readings that were lost.
  limits: List<List<Sensor>> = [],  // For each batch, those that were in force.
  doubtful: List<Int> = [],         // The batches that had a gap, and an error beyond the noise.
  in_use_since: List<Int>,          // For each sensor, the batch at which it last came into use.
  blame_since: Int = 0,             // The batch after the last fault that no one sensor explained.
  quiet_since: Int = 0,             // The batch after the last one that had suspects.
  tolerance: Tolerance,
  ridden_out: List<Int> = [],  // The glitches that were ridden out.
  strikes: List<Int>,
  times_healthy: List<Int>,  // For each sensor, since its count last started.
}

fn Model.new(sensors: [Sensor], tolerance: Tolerance) -> Model {
  ids = List.filled_by(sensors.size, id => id)
  groups = List.filled_by(1 << sensors.size, bits => ids.filter(id => (bits >> id) & 1 == 1))
  comparisons = groups.filter(group => group.size == 4).filter_map(group => compare(sensors, group))
  zeros = List.filled(sensors.size, 0)
  Model {
    sensors,
    comparisons,
    in_use: ids,
    in_use_since: zeros,
    tolerance,
    strikes: zeros,
    times_healthy: zeros,
  }
}

fn Model.exclude(edit self, id: Int) {
  if @in_use.has(id) { @suspected = [] }
  @in_use = without(@in_use, [id])
}

fn Model.restore(edit self, id: Int) {
  if @in_use.has(id) { return }
  @in_use = (@in_use + [id]).sorted()
  @removed = without(@removed, [id])
  @in_use_since[id] = @history.size
  @strikes[id] = 0
  @times_healthy[id] = 0
}

fn Model.set_limits(edit self, id: Int, sensor: Sensor) { @sensors[id] = sensor }

fn Model.drift(self, id: Int) -> DriftLimit { drift_of(@sensors[id]) }

// The most by which a run of batches exceeds the biases, upward if the sign is 1 or downward if
// it's -1. The run ends with the last batch, and starts no earlier than `since`. A batch
// that lacks one of the readings, was ridden out or is to be ignored counts as far against the run
// as the noise allows. So does whatever a sensor's wander lost from one batch to the next.
fn Model.worst_run(
  self,
  comparison: Comparison,
  since: Int,
  sign: Int,
  ignored: [Int] = [],
) -> i128 {
  start = max(since, comparison.ids().map(id => @in_use_since[id]).max() else 0)
  var excess: i128 = 0, worst: i128 = 0, ceiling = i128(1) << 120
  for from in reverse start..@history.size {
    is_lost = ignored.has(from)
      or @ridden_out.has(from)
      or comparison.weights.any(((id, _)) => @missing[from].has(id))
    limits = @limits[from]

    // Whatever came up to an earlier batch that was counted is worth at most twice its wander.
    if not is_lost and from < @history.size - 1 {
      ceiling = min(ceiling, excess + 2 * comparison.most(id => drift_of(limits[id]).wander))
      if ceiling <= worst { break }
    }

    total = if is_lost {
      -comparison.most(id => limits[id].noise)
    } else {
      sign * comparison.total(id => @history[from][id])
    }

    excess += total - comparison.most(id => drift_of(limits[id]).bias)
    worst = max(worst, min(excess, ceiling))
    if from > 0 {
      excess -= comparison.most(id => {
        max(drift_of(@limits[from - 1][id]).wander - drift_of(limits[id]).wander, 0)
      })
    }
  }

  worst
}

fn Model.wander(self, comparison: Comparison) -> i128 { comparison.most(id => @drift(id).wander) }

fn Model.is_beyond_noise(self, comparison: Comparison) -> Bool {
  last = comparison.total(id => @history[@history.size - 1][id])
  last.abs() > comparison.most(id => @sensors[id].noise)
}

fn Model.is_beyond_limits(self, comparison: Comparison, since: Int, ignored: [Int]) -> Bool {
  @is_beyond_noise(comparison)
    or [1, -1].any(sign => @worst_run(comparison, since, sign, ignored) > @wander(comparison))
}

// Whether a reported fault still counts in this comparison, and one noisy batch could fail it.
fn Model.could_relapse(self, comparison: Comparison) -> Bool {
  wander = @wander(comparison)
  whole = [1, -1].map(sign => min(@worst_run(comparison, 0, sign), 2 * wander))
  later = [1, -1].map(sign => min(@worst_run(comparison, @quiet_since, sign), 2 * wander))
  step = comparison.most(id => Int(@sensors[id].noise) - @drift(id).bias)
  whole != later and whole.any(excess => excess + step > wander)
}

// The sensors that were read and are in some failed comparison, in all of them, or exposed in a
// passed one.
data Pattern { in_some: List<Int>, in_all: List<Int>, agreeing: List<Int> }

fn Pattern.culprit(self) -> Int? {
  [only] = @in_all else return none
  if @in_some.is_empty() or @agreeing.has(only) { none } else { only }
}

fn Pattern.clears(self, id: Int) -> Bool {
  @in_some.is_empty() or @agreeing.has(id) or @in_all.any(other => other != id)
}

// The sensors in use that have a reading in the last batch.
fn Model.read(self) -> List<Int> { without(@in_use, @missing[@missing.size - 1].list()) }

fn Model.usable(self) -> List<Comparison> {
  ids = @read()
  @comparisons.filter(comparison => comparison.ids().all(id => ids.has(id)))
}

fn Model.pattern(self, since: Int, ignored: [Int] = []) -> Pattern {
  var failed = List<List<Int>>(), agreeing = List<Int>()
  for comparison in @usable() {
    if @is_beyond_limits(comparison, since, ignored) {
      failed.push(comparison.ids())
    } else {
      agreeing.extend(comparison.exposed)
    }
  }

  Pattern {
    in_some: @read().filter(id => failed.any(ids => ids.has(id))),
    in_all: @read().filter(id => failed.all(ids => ids.has(id))),
    agreeing,
  }
}

// This follows the rules in README.md and NOTES.md.
fn Model.check(edit self, batch: [i32], missing: SensorSet) -> Verdict {
  @history.push(batch)
  @missing.push(missing)
  @limits.push(@sensors)
  verdict = @ride_out(batch) else @conclude(batch)
  for id in verdict.in_use {
    @times_healthy[id] = if verdict.suspects.has(id) { 0 } else { @times_healthy[id] + 1 }
    if @times_healthy[id] == @tolerance.calm {
      @strikes[id] = max(@strikes[id] - 1, 0)
      @times_healthy[id] = 0
    }
  }

  verdict
}

// Returns none unless the last batch is a glitch whose own suspects can each take a strike.
fn Model.ride_out(edit self, batch: [i32]) -> Verdict? {
  if not @usable().any(comparison => @is_beyond_noise(comparison)) { return none }
  own = @pattern(since: @history.size - 1)
  has_explanation = not own.in_all.is_empty()
  suspects = if has_explanation {
    copy own.in_all
  } else {
    suspects_of_several(@sensors, batch, @read(), own.in_some, without(own.in_some, own.agreeing))
  }

  if not suspects.all(id => @strikes[id] < @tolerance.strikes) { return none }
  for id in suspects { @strikes[id] += 1 }
  @ridden_out.push(@history.size - 1)
  is_singled_out = own.culprit() is not none
  Verdict { in_use: @read(), suspects, has_explanation, is_singled_out, rode_out: true }
}

// The verdict on a batch that isn't ridden out.
fn Model.conclude(edit self, batch: [i32]) -> Verdict {
  var verdict = @judge(batch)
  if @read() != @in_use { verdict = after_gap(verdict, @sensors, @suspected) }
  @suspected = without(@suspected, @read()) + verdict.suspects
  if not verdict.suspects.is_empty() { @quiet_since = @history.size }
  verdict
}

// Judges the last batch with all of the evidence.
fn Model.judge(edit self, batch: [i32]) -> Verdict {
  if @read() != @in_use and @usable().any(comparison => @is_beyond_noise(comparison)) {
    @doubtful.push(@history.size - 1)
  }

  whole = @pattern(since: 0)
  if whole.in_some.is_empty() {
    return Verdict { in_use: @read(), suspects: [], has_explanation: true }
  }

  if whole.in_all.is_empty() {
    @blame_since = @history.size
    alone = without(whole.in_some, whole.agreeing)
    var suspects = suspects_of_several(@sensors, batch, @read(), whole.in_some, alone)
    left = @usable().filter(comparison => {
      not comparison.ids().any(id => suspects.has(id)) and @is_beyond_limits(comparison, 0, [])
    })

    if not left.is_empty() {
      in_all = @read().filter(id => left.all(comparison => comparison.ids().has(id)))
      suspects = with_earlier_suspects(@sensors, @read(), suspects, @suspected, in_all)
    }

    return Verdict { in_use: @read(), suspects, has_explanation: false }
  }

  later = @pattern(since: @blame_since)
  var suspects = if later.in_some.is_empty() { copy whole.in_some } else { copy later.in_all }
  is_singled_out = later.culprit() is not none
  if later.culprit() is some(only)
      and @read() == @in_use
      and not @pattern(@blame_since, ignored: @doubtful).clears(only) {
    @exclude(only)
    @removed = (@removed + [only]).sorted()
    suspects = []
  }

  Verdict { in_use: @read(), suspects, has_explanation: true, is_singled_out }
}

// The sensors whose large error would fail comparisons that have no other sensor in common.
fn Model.identifiable(self) -> List<Int> {
  usable = @usable()
  if @read() != @in_use or usable.any(comparison => @could_relapse(comparison)) { return [] }
  @in_use.filter(id => {
    telling = usable.filter(comparison => comparison.exposed.has(id)).map(each => each.ids())
    not telling.is_empty() and @in_use.filter(other => telling.all(ids => ids.has(other))) == [id]
  })
}

// About one batch in `gap_period` may lack readings.
fn run_against_model(
  seed: u64,
  gap_period: Int? = none,
  is_tolerant: Bool = false,
  has_changes: Bool = false,
) {
  var world = World.new(seed)
  tolerance = if is_tolerant { world.tolerate() } else { Tolerance { strikes: 0, calm: 1 } }
  var model = Model.new(world.sensors, tolerance), offsets = List.filled(world.sensors.size, i32(0))
  for _ in 0..120 {
    var batch = world.slow_batch()
    id = world.pick_sensor()
    match world.rng.below(100) {
      0..=3 => offsets[id] = world.fault(5)
      4..=7 => offsets.fill(0)
      8..=9 => for _ in 0..between(edit world.rng, 1, 3) {
        batch[world.pick_sensor()] += world.fault(11)
      }
      10 => {
        world.monitor.exclude(id)
        model.exclude(id)
      }
      11..=30 => {
        world.monitor.restore(id)
        model.restore(id)
      }
      31..=50 if has_changes => for _ in 0..between(edit world.rng, 1, 3) {
        changed = world.pick_sensor()
        world.change_limits(changed)
        model.set_limits(changed, world.sensors[changed])
      }
      else => {}
    }

    for at, offset in offsets { batch[at] += offset }
    has_gap = gap_period is some(period) and world.rng.below(period) == 0
    missing = if has_gap { world.lose_some() } else { SensorSet {} }
    report = world.check_without(batch, missing)
    expect_report(report, world, batch, model.check(batch, missing))
    expect report.missing.list() == without(model.in_use, model.read())
    expect report.removed.list() == model.removed
    expect report.identifiable.list()
      == if report.suspects.is_empty() { model.identifiable() } else { [] }
    expect List.filled_by(batch.size, at => Int(world.monitor.strikes(at))) == model.strikes
  }
}

test "each report is what the model concludes, while evidence builds and fades" (seed: u64) {
  run_against_model(seed)
}

test "each report is what the model concludes, whichever readings are lost" (seed: u64) {
  run_against_model(seed, gap_period: 1 + Int(seed % 5))
}

test "each report and strike is what the model concludes, with a tolerance" (seed: u64) {
  run_against_model(seed, gap_period: 1 + Int(seed % 20), is_tolerant: true)
}

test "each report and strike is what the model concludes, while limits change" (
  seed: u64,
  is_tolerant: Bool,
) {
  set_time_limit(120s)
  run_against_model(
    seed,
    gap_period: 1 + Int(seed % 20),
    is_tolerant: is_tolerant,
    has_changes: true,
  )
}

test "a small fault gives no motion if the sensors in use are in a plane" {
  run_against_model(66_958_529_101)
}
