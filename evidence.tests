import ./equation { derive_equations }
import ./tests/helpers/layouts { pairs, with_drift }
import ./sensor { DriftLimit, one, unit_volume }

// Compares two parallel sensors. Their difference may be 20 once, and 2 a batch plus 100 in a run.
fn comparison() -> Equation {
  derive_equations(with_drift(pairs, 10, DriftLimit { bias: 1, wander: 50 }), one / 100)[0]
}

// Which batches find the equation broken, given the sensors' difference in each.
fn broken_at(differences: [Int]) -> List<Int> {
  equation = comparison()
  var evidence = Evidence {}, found = List<Int>()
  for at, difference in differences {
    if evidence.add(equation, i128(unit_volume) * difference) { found.push(at) }
  }

  found
}

test "one batch breaks an equation only if it's beyond the noise" {
  expect broken_at([20, -20, 21, -21, 0]) == [2, 3]
}

test "a run breaks an equation just when it passes the bias and the wander" {
  sign = each(1, -1)
  expect broken_at(List.filled(1000, 2 * sign)).is_empty()
  expect broken_at(List.filled(102, 3 * sign)) == [100, 101]
}

test "a lost residual sets each side back by the noise and the bias, and no further than 0" {
  var evidence = Evidence { rise: i128(unit_volume) * 100, fall: i128(unit_volume) * 21 }
  evidence.set_back(comparison())
  expect evidence == Evidence { rise: i128(unit_volume) * 78, fall: 0 }
}

test "a quiet time earns no credit against a later drift" {
  expect broken_at(List.filled(1000, 0) + List.filled(101, 3)) == [1100]
}

test "a fault is forgotten as soon after a long time as after a short one" {
  length = each(20, 5000)
  expect broken_at(List.filled(length, 15) + List.filled(100, 0)).last() == length + 48
}
