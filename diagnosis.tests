import ./equation { derive_equations }
import ./tests/helpers/layouts { six, with_noise }
import ./sensor { one }

// Diagnoses six skewed sensors, given which of their equations are broken.
fn diagnose(is_broken: fn(SensorSet) -> Bool) -> Diagnosis {
  var findings = Findings.new(SensorSet.first(6))
  for equation in derive_equations(with_noise(six, 1), one / 100) {
    findings.add(equation, is_broken(equation.involved))
  }

  findings.diagnosis()
}

test "nobody is blamed while every equation holds" { expect diagnose(_ => false) == :consistent }

test "a sensor that breaks all of its equations is the culprit" {
  id = each(0..6)
  expect diagnose(involved => involved.has(id)) == :culprit(SensorSet.only(id))
}

test "two sensors that are in every broken equation stay unresolved" {
  pair = SensorSet.of([1, 4])
  expect diagnose(involved => involved.has_all(pair)) == :unresolved(pair)
}

test "the only explanation isn't the culprit while it agrees with three other sensors" {
  agreeing = SensorSet.of([2, 3, 4, 5])
  found = diagnose(involved => involved.has(2) and involved != agreeing)
  expect found == :unresolved(SensorSet.only(2))
}

test "two large faults have no one explanation, but the other four sensors agree" {
  found = diagnose(involved => involved.has(0) or involved.has(1))
  expect found == :several_faults(SensorSet.of([0, 1]))
}

test "when two pairs explain the faults equally well, every sensor is a suspect" {
  holding = [SensorSet.of([0, 1, 2, 3]), SensorSet.of([2, 3, 4, 5])]
  expect diagnose(involved => not holding.has(involved)) == :several_faults(SensorSet.first(6))
}
