import ./tests/helpers/layouts { six, with_noise }

data Blame { named: List<Int>, is_singled_out: Bool = false, is_unexplained: Bool = false }

// Whom the evidence blames among six skewed sensors, given which of their equations are broken.
fn blame(is_broken: fn(SensorSet) -> Bool) -> Blame {
  all = SensorSet.first(6)
  equations = derive_equations(with_noise(six, 1), one / 100)
  var findings = Findings.new(all)
  for equation in equations { findings.add(equation, is_broken(equation.involved)) }

  Blame {
    named: find_named(equations, all, findings, findings, [0; max_sensors]).list(),
    is_singled_out: findings.singles_out(),
    is_unexplained: findings.is_unexplained(),
  }
}

test "nobody is blamed while every equation holds" {
  expect blame(_ => false) == Blame { named: [] }
}

test "a sensor that breaks all of its equations is the culprit" {
  id = each(0..6)
  expect blame(involved => involved.has(id)) == Blame { named: [id], is_singled_out: true }
}

test "two sensors that are in every broken equation stay unresolved" {
  pair = SensorSet.of([1, 4])
  expect blame(involved => involved.has_all(pair)) == Blame { named: [1, 4] }
}

test "the only explanation isn't the culprit while it agrees with three other sensors" {
  agreeing = SensorSet.of([2, 3, 4, 5])
  expect blame(involved => involved.has(2) and involved != agreeing) == Blame { named: [2] }
}

test "two large faults have no one explanation, but the other four sensors agree" {
  found = blame(involved => involved.has(0) or involved.has(1))
  expect found == Blame { named: [0, 1], is_unexplained: true }
}

test "when two pairs explain the faults equally well, every sensor is a suspect" {
  holding = [SensorSet.of([0, 1, 2, 3]), SensorSet.of([2, 3, 4, 5])]
  found = blame(involved => not holding.has(involved))
  expect found == Blame { named: [0, 1, 2, 3, 4, 5], is_unexplained: true }
}
