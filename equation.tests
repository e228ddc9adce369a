import ./tests/helpers/layouts { pairs, six, with_noise, x_axis, y_axis }
import ./sensor { Direction, one, unit_volume }

fn derive(directions: [Direction], noise: u32) -> List<Equation> {
  derive_equations(with_noise(directions, noise), one / 100)
}

test "six skewed sensors give an equation for every four of them" {
  equations = derive(six, 1)
  expect equations.size == 15 and equations.all(equation => equation.involved.count() == 4)
}

test "parallel sensors are simply compared with each other" {
  equation = derive(pairs, 5)[0]
  expect equation.involved == SensorSet.of([0, 1])
  expect equation.residual([30, 23, 99, 99, 99, 99, 0, 0]).abs() == i128(unit_volume) * 7
  expect equation.noise_limit == i128(unit_volume) * 10
}

test "sensors in one plane give no equation" {
  expect derive([x_axis, x_axis, y_axis, y_axis], 1).is_empty()
}

test "the motion cancels exactly, for any directions" (
  directions: [Direction; 5],
  motion: [i8; 3],
) {
  // The motion is a multiple of `one`, so that ideal readings are whole numbers.
  var batch: Batch = [0; max_sensors]
  for id, d in directions {
    batch[id] = i32(d.x * motion[0] + d.y * motion[1] + d.z * motion[2])
  }

  expect derive(directions, 0).all(equation => equation.residual(batch) == 0)
}

test "the largest weights and readings don't overflow" {
  corners = [
    Direction { x: one, y: one, z: one },
    Direction { x: one, y: -one, z: -one },
    Direction { x: -one, y: one, z: -one },
    Direction { x: -one, y: -one, z: one },
  ]

  equation = derive(corners, u32.max_value())[0]
  expect equation.residual([i32.min_value(); max_sensors]).abs() == i128(1) << 95
}
