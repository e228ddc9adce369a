test "a set holds the sensors that it was made from" {
  set = SensorSet.of([7, 0, 3, 3])
  expect set.list() == [0, 3, 7] and set.count() == 3
  expect "{set}" == "[0, 3, 7]"
  expect SensorSet.first(0).is_empty()
  expect SensorSet.first(3).list() == [0, 1, 2] and SensorSet.first(8).count() == 8
}

test "the operations agree with those of lists" (a: SensorSet, b: SensorSet) {
  expect a.union(b).list() == (a.list() + b.difference(a).list()).sorted()
  expect a.intersection(b).list() == a.list().filter(id => b.list().has(id))
  expect a.difference(b).list() == a.list().filter(id => not b.list().has(id))
  expect a.has_all(b) == b.list().all(id => a.list().has(id))
}
