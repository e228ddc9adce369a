import ./layouts { pairs, six, with_noise, x_axis, y_axis }
import ./sensor { one }

fn fit(directions: [Direction], chosen: [Int]) -> Estimator? {
  Estimator.fit(with_noise(directions, 1), SensorSet.of(chosen), one / 100)
}

test "parallel sensors are averaged, and one that isn't chosen is ignored" {
  estimator = fit(pairs, [0, 1, 2, 4, 5]) else panic("these span")
  motion = estimator.motion([10, 20, -7, i32.max_value(), -100, -104, 0, 0])
  expect motion == Vector { x: 15, y: -7, z: -102 }
}

test "any three faces of a dodecahedron span space, and no two do" {
  for bits in 0..64 {
    chosen = SensorSet { bits: u8(bits) }
    expect spans(with_noise(six, 1), chosen, one / 100) == (chosen.count() >= 3)
  }
}

test "sensors in a plane, or nearly in one, give no motion" {
  expect fit(pairs, [0, 1, 2, 3]) is none
  expect fit([x_axis, y_axis, Direction { x: one, y: 0, z: one / 100 - 1 }], [0, 1, 2]) is none
  expect fit([x_axis, y_axis, Direction { x: one, y: 0, z: one / 100 }], [0, 1, 2]) is not none
}

test "ideal readings give back the exact motion" (
  directions: [Direction; 8],
  chosen: SensorSet,
  motion: [i8; 3],
) {
  estimator = Estimator.fit(with_noise(directions, 0), chosen, 16) else return
  var batch: Batch = [0; max_sensors]
  for id, d in directions {
    batch[id] = i32(d.x * motion[0] + d.y * motion[1] + d.z * motion[2])
  }

  expected = Vector { x: Int(motion[0]) * one, y: Int(motion[1]) * one, z: Int(motion[2]) * one }
  expect estimator.motion(batch) == expected
}

test "the flattest set that's allowed takes the largest readings" {
  directions = [x_axis, y_axis, Direction { x: one, y: one, z: 16 }]
  estimator =
    Estimator.fit(with_noise(directions, 0), SensorSet.first(3), 16) else panic("it spans")
  (low, high) = (i32.min_value(), i32.max_value())
  expect estimator.motion([low, low, high, 0, 0, 0, 0, 0]).z == (Int(high) - 2 * Int(low)) << 16
}
