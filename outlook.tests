import ./equation { derive_equations }
import ./tests/helpers/layouts { pairs, six, with_noise, x_axis, y_axis, z_axis }
import ./sensor { Direction, one }

fn outlook(directions: [Direction], in_use: SensorSet, id: SensorId) -> Outlook {
  sensors = with_noise(directions, 100)
  outlook_for(sensors, derive_equations(sensors, one / 100), in_use, id)
}

test "five or six skewed sensors identify a failure, four detect one, and three do neither" {
  in_use = SensorSet { bits: u8(each(0..64)) }
  for id in 0..6 {
    found = outlook(six, in_use, id)
    match if in_use.has(id) { in_use.count() } else { 0 } {
      5 | 6 => expect found is :identifiable(_)
      4 => expect found is :detectable(_)
      else => expect found is :unchecked
    }
  }
}

test "a dodecahedron's weights are in the golden ratio" {
  // A sensor with the smaller weight needs 2 * (2 + 2 * 1.618) - 1 times the noise.
  expect outlook(six, SensorSet.first(6), 0) is :identifiable(size) and size.error == 948
}

test "two parallel sensors only detect a failure, and three identify it" {
  // With one sensor off by 100, the other has to be off by 301 to differ from it by over 200.
  expect outlook(pairs, SensorSet.first(6), 2) is :detectable(size) and size.error == 301

  triple = [x_axis, x_axis, x_axis, y_axis, z_axis]
  expect outlook(triple, SensorSet.first(5), 1) is :identifiable(_)
  expect outlook(triple, SensorSet.first(5), 3) is :unchecked
}

test "a sensor that the others barely see is unchecked" {
  tilted = Direction { x: 741_455, y: 741_455, z: 50 }
  expect outlook([x_axis, y_axis, z_axis, tilted], SensorSet.first(4), 2) is :unchecked
}
