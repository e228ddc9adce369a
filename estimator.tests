import ./tests/helpers/layouts { pairs, six, with_noise, with_noises, x_axis, y_axis, z_axis }
import ./sensor { one }

fn fit(directions: [Direction], chosen: [Int]) -> Estimator? {
  Estimator.fit(with_noise(directions, 1), SensorSet.of(chosen), one / 100)
}

test "parallel sensors are averaged, and one that isn't chosen is ignored" {
  estimator = fit(pairs, [0, 1, 2, 4, 5]) else panic("these span")
  motion = estimator.motion([10, 20, -7, i32.max_value(), -100, -104, 0, 0])
  expect motion == Vector { x: 15, y: -7, z: -102 }
}

test "any three faces of a dodecahedron span space, and no two do" {
  for bits in 0..64 {
    chosen = SensorSet { bits: u8(bits) }
    expect spans(with_noise(six, 1), chosen, one / 100) == (chosen.count() >= 3)
  }
}

test "sensors in a plane, or nearly in one, give no motion" {
  expect fit(pairs, [0, 1, 2, 3]) is none
  expect fit([x_axis, y_axis, Direction { x: one, y: 0, z: one / 100 - 1 }], [0, 1, 2]) is none
  expect fit([x_axis, y_axis, Direction { x: one, y: 0, z: one / 100 }], [0, 1, 2]) is not none
}

test "ideal readings give back the exact motion" (
  directions: [Direction; 8],
  chosen: SensorSet,
  motion: [i8; 3],
) {
  estimator = Estimator.fit(with_noise(directions, 0), chosen, 16) else return
  var batch: Batch = [0; max_sensors]
  for id, d in directions {
    batch[id] = i32(d.x * motion[0] + d.y * motion[1] + d.z * motion[2])
  }

  expected = Vector { x: Int(motion[0]) * one, y: Int(motion[1]) * one, z: Int(motion[2]) * one }
  expect estimator.motion(batch) == expected
}

test "the flattest set that's allowed takes the largest readings" {
  directions = [x_axis, y_axis, Direction { x: one, y: one, z: 16 }]
  estimator =
    Estimator.fit(with_noise(directions, 0), SensorSet.first(3), 16) else panic("it spans")
  (low, high) = (i32.min_value(), i32.max_value())
  expect estimator.motion([low, low, high, 0, 0, 0, 0, 0]).z == (Int(high) - 2 * Int(low)) << 16
}

test "a noise of 0 counts as 1" {
  sensors = with_noises([x_axis, x_axis, x_axis, y_axis, z_axis], [0, 1, 2, 0, 0])
  estimator = Estimator.fit(sensors, SensorSet.first(5), 16) else panic("these span")
  expect estimator.motion([900, 1800, 9000, 0, 0, 0, 0, 0]).x == (4 * 900 + 4 * 1800 + 9000) / 9
}

test "equal noises give the same gains whatever they are, and whatever the others' are" (
  directions: [Direction; 8],
  chosen: SensorSet,
  noise: u32,
  others: [u32; 8],
) {
  noises = List.filled_by(8, id => if chosen.has(id) { noise } else { others[id] })
  expect Estimator.fit(with_noises(directions, noises), chosen, 16)
    == Estimator.fit(with_noise(directions, 1), chosen, 16)
}

// Three fine sensors are all but in a plane, and only a coarse one sees z well.
fn thin(coarse: u32) -> List<Sensor> {
  directions = [x_axis, Direction { x: 0, y: one / 16, z: 0 }, Direction { x: 1, y: one, z: 1 }]
  with_noises(directions + [z_axis], [1, 1, 1, coarse])
}

test "weights that would magnify a reading by 2^23 or more give way to equal ones" {
  all = SensorSet.first(4)
  equal = Estimator.fit(thin(1), all, one / 100)
  expect equal is not none and Estimator.fit(thin(u32.max_value()), all, one / 100) == equal

  // This is just within reach, and magnifies sensor 1 almost that much.
  weighted = Estimator.fit(thin(16_000_000), all, one / 100) else panic("these span")
  expect -(1 << 23) < weighted.motion([0, 1, 0, 0, 0, 0, 0, 0]).z < -7_500_000
}

// A weighted fit is the mean of the motions that each three sensors give, where each counts by the
// square of its volume over its noises. This returns that mean along an axis, as a fraction.
fn mean_of_triples(sensors: [Sensor], batch: Batch, axis: Int) -> (Integer, Integer) {
  var total = Integer.from_int(0), whole = Integer.from_int(0)
  unit = [x_axis, y_axis, z_axis][axis]
  for bits in 0..1 << sensors.size {
    three = SensorSet { bits: u8(bits) }
    [a, b, c] = three.list() else continue
    (p, q, r) = (sensors[a].direction, sensors[b].direction, sensors[c].direction)
    var share = Integer.from_int(volume(p, q, r))
    for id, sensor in sensors {
      if not three.has(id) {
        share = share.mul(Integer.from_int(max(sensor.noise, 1)).pow(2))
      }
    }

    by_cramer = i128(volume(unit, q, r)) * batch[a]
      + i128(volume(p, unit, r)) * batch[b]
      + i128(volume(p, q, unit)) * batch[c]
    total = total.add(share.mul(Integer.from_i128(by_cramer)))
    whole = whole.add(share.mul_int(volume(p, q, r)))
  }

  (total, whole)
}

// Whether the weighted fit magnifies some reading by 2^23 or more.
fn is_out_of_reach(sensors: [Sensor]) -> Bool {
  for id in 0..sensors.size {
    var batch: Batch = [0; max_sensors]
    batch[id] = 1
    for axis in 0..3 {
      (total, whole) = mean_of_triples(sensors, batch, axis)
      if total.abs().compare(whole.shl(23)) >= 0 { return true }
    }
  }

  false
}

test "with any noises, a motion is the exact weighted fit to the nearest count" (
  directions: [Direction; 8],
  noises: [u32; 8],
  spares: u8,
  batch: Batch,
) {
  used = directions[..3 + spares % 6]
  var sensors = with_noises(used, noises)
  estimator = Estimator.fit(sensors, SensorSet.first(sensors.size), 16) else return
  if is_out_of_reach(sensors) { sensors = with_noise(used, 1) }
  motion = estimator.motion(batch)
  for axis, found in [motion.x, motion.y, motion.z] {
    // That's half a count, and 1/128 for rounding the gains.
    (total, whole) = mean_of_triples(sensors, batch, axis)
    expect whole.mul_int(found).sub(total).abs().mul_int(128).compare(whole.mul_int(65)) <= 0
  }
}
