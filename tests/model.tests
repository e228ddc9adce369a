// Compares the monitor with a slow model that has no parity equations. The model asks directly
// whether any motion puts some sensors' readings within their noise, by Fourier-Motzkin
// elimination.
import big { Integer }
import parity { Report, Monitor, Sensor, SensorSet, Tolerance, Vector, one }
import ./helpers/world { World, between, determinant, floats, volume }

pub const min_volume = 10_485  // The default.

// Says that row[0] * x + row[1] * y + row[2] * z <= row[3].
type Row = [i128; 4]

fn eliminate(rows: [Row], axis: Int) -> List<Row> {
  var kept = rows.filter(row => row[axis] == 0)
  for upper in rows.filter(row => row[axis] > 0) {
    for lower in rows.filter(row => row[axis] < 0) {
      var row: Row = [0; 4]
      for k in 0..4 { row[k] = upper[k] * -lower[axis] + lower[k] * upper[axis] }
      kept.push(row)
    }
  }

  kept
}

// Whether the first row allows z less room than the second, in the direction that both limit.
fn is_tighter(a: Row, b: Row) -> Bool {
  product(a[3], b[2].abs()).compare(product(b[3], a[2].abs())) < 0
}

fn product(a: i128, b: i128) -> Integer { Integer.from_i128(a).mul(Integer.from_i128(b)) }

fn tightest(rows: [Row]) -> Row? {
  var best = try rows.first()
  for row in rows {
    if is_tighter(row, best) { best = row }
  }

  best
}

fn agree(sensors: [Sensor], batch: [i32], ids: [Int]) -> Bool {
  var rows = List<Row>()
  for id in ids {
    d = sensors[id].direction
    for sign in [i128(1), -1] {
      rows.push([sign * d.x, sign * d.y, sign * d.z, sign * batch[id] + sensors[id].noise])
    }
  }

  rows = eliminate(eliminate(rows, 0), 1)
  if rows.any(row => row[2] == 0 and row[3] < 0) { return false }
  upper = tightest(rows.filter(row => row[2] > 0)) else return true
  lower = tightest(rows.filter(row => row[2] < 0)) else return true
  product(upper[3], -lower[2]).add(product(lower[3], upper[2])).sign() >= 0
}

fn spanning_triples(
  sensors: [Sensor],
  ids: [Int],
  least: F64 = F64(min_volume),
) -> List<List<Int>> {
  var triples = List<List<Int>>()
  for a in ids {
    for b in ids.filter(id => id > a) {
      for c in ids.filter(id => id > b) {
        enclosed = volume(sensors[a].direction, sensors[b].direction, sensors[c].direction)
        if enclosed * F64(one) >= least { triples.push([a, b, c]) }
      }
    }
  }

  triples
}

// Solves the weighted normal equations by Cramer's rule.
fn is_least_squares(motion: Vector, sensors: [Sensor], batch: [i32], ids: [Int]) -> Bool {
  var normal = [[0.0; 3]; 3], moments = [0.0; 3]
  for id in ids {
    d = floats(sensors[id].direction)
    weight = 1.0 / F64(max(sensors[id].noise, 1)).powi(2)
    for row in 0..3 {
      moments[row] += weight * d[row] * F64(batch[id])
      for column in 0..3 { normal[row][column] += weight * d[row] * d[column] }
    }
  }

  whole = determinant(normal[0], normal[1], normal[2])
  gaps = [
    F64(motion.x) - determinant(moments, normal[1], normal[2]) / whole,
    F64(motion.y) - determinant(normal[0], moments, normal[2]) / whole,
    F64(motion.z) - determinant(normal[0], normal[1], moments) / whole,
  ]

  gaps.all(gap => gap.abs() <= 0.51)
}

pub fn spans(sensors: [Sensor], ids: [Int]) -> Bool {
  not spanning_triples(sensors, ids).is_empty()
}

pub fn without(ids: [Int], left_out: [Int]) -> List<Int> { ids.filter(id => not left_out.has(id)) }

// The groups of these sensors that one can be compared with. Each comes from three that enclose at
// least this volume. Of those three, any that the comparison gives no weight needn't be among
// these.
fn peers(sensors: [Sensor], ids: [Int], id: Int, least: F64 = F64(min_volume)) -> List<List<Int>> {
  others = without(SensorSet.first(sensors.size).list(), [id])
  groups = spanning_triples(sensors, others, least).map(three => {
    three.filter(other => is_off_plane(sensors, without(three, [other]) + [id]))
  })

  groups.filter(group => group.all(other => ids.has(other)))
}

fn agrees_with_three(sensors: [Sensor], batch: [i32], in_use: [Int], id: Int) -> Bool {
  peers(sensors, in_use, id).any(group => agree(sensors, batch, group + [id]))
}

// Any three that aren't exactly in a plane can contradict a sensor.
fn disagrees_with_three(sensors: [Sensor], batch: [i32], in_use: [Int], id: Int) -> Bool {
  peers(sensors, in_use, id, least: 1e-7).any(group => not agree(sensors, batch, group + [id]))
}

// Whether these sensors agree, or would without one that still agrees with three others.
fn nearly_agree(sensors: [Sensor], batch: [i32], ids: [Int]) -> Bool {
  agree(sensors, batch, ids) or ids.any(id => {
    agree(sensors, batch, without(ids, [id])) and agrees_with_three(sensors, batch, ids, id)
  })
}

fn is_off_plane(sensors: [Sensor], three: [Int]) -> Bool {
  not spanning_triples(sensors, three, least: 1e-7).is_empty()
}

// The suspects of a fault that no one sensor explains. Of the sensors that are implicated, those
// that are alone agree with no three others.
pub fn suspects_of_several(
  sensors: [Sensor],
  batch: [i32],
  in_use: [Int],
  implicated: [Int],
  alone: [Int],
) -> List<Int> {
  is_enough = not alone.is_empty() and nearly_agree(sensors, batch, without(in_use, alone))
  if is_enough { copy alone } else { copy implicated }
}

// Adds to those suspects each sensor under suspicion that's among the explanations of what they
// leave unexplained, unless the rest then wouldn't span all three axes.
pub fn with_earlier_suspects(
  sensors: [Sensor],
  read: [Int],
  suspects: [Int],
  suspected: [Int],
  explanations: [Int],
) -> List<Int> {
  more = read.filter(id => suspects.has(id) or (suspected.has(id) and explanations.has(id)))
  if spans(sensors, without(read, more)) { more } else { copy suspects }
}

// What a model makes of a batch. A fault has an explanation if one sensor could be its cause.
pub data Verdict {
  in_use: List<Int>,  // This leaves out the sensors whose readings are missing.
  suspects: List<Int>,
  has_explanation: Bool,
  is_singled_out: Bool = false,  // Whether the suspect would be removed, but for lost readings.
  rode_out: Bool = false,
  is_unverified: Bool = false,  // Whether a gap leaves a sensor under suspicion unchecked.
}

// The verdict on a batch with a gap that isn't ridden out, given who was under suspicion.
pub fn after_gap(verdict: Verdict, sensors: [Sensor], suspected: [Int]) -> Verdict {
  read = verdict.in_use
  kept = read.filter(id => suspected.has(id) and not spans(sensors, without(read, [id])))
  suspects = read.filter(id => verdict.suspects.has(id) or kept.has(id))
  Verdict { ..verdict, suspects, is_unverified: not kept.is_empty() }
}

// Checks the report's statuses, and that it has the motion that they call for.
pub fn expect_report(report: Report, world: World, batch: [i32], verdict: Verdict) {
  Verdict { in_use, suspects, has_explanation, is_singled_out, rode_out, is_unverified } = verdict
  sensors = world.sensors
  expect report.rode_out == rode_out
  expect report.healthy.union(report.suspects).list() == in_use
  expect report.suspects.list() == suspects
  cleared = without(in_use, suspects)
  do_cleared_span = spans(sensors, cleared)
  var reduced = copy world.monitor
  for id in report.missing.list() { reduced.exclude(id) }
  is_small = has_explanation
    and not is_singled_out
    and not is_unverified
    and not suspects.is_empty()
    and spans(sensors, in_use)
    and suspects.all(id => reduced.outlook(id) is :identifiable(_))
  match report.motion {
    :checked(motion) | :unchecked(motion) => {
      expect suspects.is_empty() and do_cleared_span
      expect is_least_squares(motion, sensors, batch, in_use)
      can_lose_any = in_use.all(id => spans(sensors, without(in_use, [id])))
      expect (report.motion is :checked(_)) == can_lose_any
    }
    :degraded(motion) => {
      expect not suspects.is_empty() and (do_cleared_span or is_small)
      expect is_least_squares(
        motion,
        sensors,
        batch,
        if do_cleared_span { cleared } else { in_use },
      )
    }
    :unavailable => expect not do_cleared_span and not is_small
  }
}

fn run_against_model(seed: u64, has_gaps: Bool, rides_out_all: Bool = false) {
  var world = World.new(seed, may_limit_drift: false)
  sensors = copy world.sensors
  if rides_out_all {
    world.monitor = Monitor.new(sensors, tolerance: Tolerance { strikes: u32.max_value(), calm: 1 })
  }

  var in_use = List.filled_by(sensors.size, id => id), suspected = List<Int>()
  for _ in 0..6 {
    var batch = world.slow_batch()
    for _ in 0..between(edit world.rng, 0, 2) {
      bad = world.pick_sensor()
      batch[bad] += world.fault(11)
    }

    // Two more faults of the same size often cancel in some equation.
    if world.rng.below(4) == 0 {
      common = world.fault(11)
      for _ in 0..2 { batch[world.pick_sensor()] += common }
    }

    missing = if has_gaps { world.lose_some() } else { SensorSet {} }
    report = world.check_without(batch, missing)
    lost = in_use.filter(id => missing.has(id))
    expect report.missing.list() == lost

    in_use = without(in_use, lost)
    var suspects = List<Int>(), has_explanation = true, is_singled_out = false
    if not agree(sensors, batch, in_use) {
      suspects = in_use.filter(id => agree(sensors, batch, without(in_use, [id])))
      has_explanation = not suspects.is_empty()
      if not has_explanation {
        implicated = in_use.filter(id => disagrees_with_three(sensors, batch, in_use, id))
        alone = implicated.filter(id => not agrees_with_three(sensors, batch, in_use, id))
        suspects = suspects_of_several(sensors, batch, in_use, implicated, alone)
        rest = without(in_use, suspects)
        if not agree(sensors, batch, rest) {
          explanations = rest.filter(id => agree(sensors, batch, without(rest, [id])))
          suspects = with_earlier_suspects(sensors, in_use, suspects, suspected, explanations)
        }
      } else if suspects.size == 1 and not agrees_with_three(sensors, batch, in_use, suspects[0]) {
        is_singled_out = true
      }
    }

    rode_out = rides_out_all and not suspects.is_empty()
    if is_singled_out and lost.is_empty() and not rode_out {
      in_use = without(in_use, suspects)
      suspects.clear()
      suspected.clear()
    }

    var verdict = Verdict { in_use, suspects, has_explanation, is_singled_out, rode_out }
    if not rode_out {
      if not lost.is_empty() { verdict = after_gap(verdict, sensors, suspected) }
      suspected = without(suspected, in_use) + verdict.suspects
    }

    expect_report(report, world, batch, verdict)
    in_use = (in_use + lost).sorted()
  }
}

test "each report is what the model concludes" (seed: u64) {
  run_against_model(seed, each(false, true))
}

test "the report of a glitch that's ridden out is what the model concludes" (seed: u64) {
  run_against_model(seed, each(false, true), rides_out_all: true)
}

test "parallel sensors that disagree are suspects even if those that were read are in a plane" {
  run_against_model(5_625_976_513_616_414_042, has_gaps: true)
}

// Gives the monitor glitches until the model finds one that no one sensor explains. Returns the
// sensors that are in use just before it, or none if the assembly doesn't seem to allow one.
fn confuse(edit world: World) -> SensorSet? {
  var in_use = SensorSet.first(world.sensors.size)
  for _ in 0..8 {
    var batch = world.good_batch()
    for id in 0..batch.size { batch[id] -= i32(world.ideal(id)) }
    for _ in 0..between(edit world.rng, 2, 4) { batch[world.pick_sensor()] += world.fault(14) }
    report = world.monitor.check(batch)
    ids = in_use.list()
    if ids.all(id => not agree(world.sensors, batch, without(ids, [id]))) { return in_use }
    in_use = in_use.difference(report.removed)
  }

  none
}

test "after a fault that no one sensor explains, good readings remove nobody" (seed: u64) {
  var world = World.new(seed)
  in_use = confuse(edit world) else return
  for _ in 0..200 {
    expect world.monitor.check(world.good_batch()).removed.intersection(in_use).is_empty()
  }
}

test "after a fault that no one sensor explains, one bad sensor gets no other removed" (seed: u64) {
  var world = World.new(seed)
  in_use = confuse(edit world) else return
  (bad, offset) = (world.pick_sensor(), world.fault(7))
  var good = in_use.difference(SensorSet.only(bad))
  for _ in 0..200 {
    // The caller may take a sensor out of use or put one back, too.
    id = world.pick_sensor()
    match world.rng.below(60) {
      0 => world.monitor.exclude(id)
      1..=6 => {
        world.monitor.restore(id)
        if id != bad { good = good.union(SensorSet.only(id)) }
      }
      else => {}
    }

    var batch = world.good_batch()
    batch[bad] += offset
    expect world.monitor.check(batch).removed.intersection(good).is_empty()
  }
}

// Runs good batches, and tries what each report promises.
fn expect_promises_kept(edit world: World) {
  for _ in 0..200 {
    report = world.monitor.check(world.good_batch())

    // This tries a failure in the next batch, without making it part of the run.
    var fork = copy world
    bad = world.pick_sensor()
    if not report.identifiable.has(bad) { continue }
    :identifiable(size) = fork.monitor.outlook(bad) else panic("the report and the outlook differ")
    var batch = fork.good_batch()
    batch[bad] = i32(fork.ideal(bad) + size.error)
    expect fork.monitor.check(batch).status(bad) == :removed
  }
}

test "after a fault that no one sensor explains, an identifiable error is identified" (seed: u64) {
  var world = World.new(seed)
  if confuse(edit world) is none { return }
  expect_promises_kept(edit world)
}

test "after any faults that had suspects, an identifiable error is identified" (seed: u64) {
  var world = World.new(seed)
  var offsets = List.filled(world.sensors.size, i32(0))
  for _ in 0..between(edit world.rng, 1, 3) { offsets[world.pick_sensor()] = world.fault(4) }

  // The faults end with a batch that has suspects, though not always the first.
  for _ in 0..200 {
    var batch = world.good_batch()
    for id, offset in offsets { batch[id] += offset }
    if world.monitor.check(batch).suspects.is_empty() or world.rng.below(2) == 0 { continue }
    expect_promises_kept(edit world)
    return
  }
}

test "after a fault that no one sensor explains, a drift is still identified" (seed: u64) {
  var world = World.new(seed)
  if confuse(edit world) is none { return }
  bad = world.pick_sensor()
  :identifiable(size) = world.monitor.outlook(bad) else return

  // Older evidence is only sure to fade if there's a bias, and the others don't use it all up.
  if world.sensors.any(sensor => sensor.drift is some(limit) and limit.bias == 0) { return }
  var batch = List.filled(world.sensors.size, i32(0))
  batch[bad] = i32(size.drift)
  for _ in 0..20_000 {
    if world.monitor.check(batch).status(bad) == :removed { return }
  }

  panic("the drift wasn't identified")
}

test "after a fault that no one sensor explains, lost readings get no good one removed" (
  seed: u64,
) {
  var world = World.new(seed)
  in_use = confuse(edit world) else return
  (bad, offset) = (world.pick_sensor(), each(0, world.fault(7)))
  good = if offset == 0 { in_use } else { in_use.difference(SensorSet.only(bad)) }
  for _ in 0..200 {
    var batch = world.good_batch()
    batch[bad] += offset
    expect world.check_without(batch, world.lose_some()).removed.intersection(good).is_empty()
  }
}
