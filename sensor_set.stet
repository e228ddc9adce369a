// Sets of sensors, one bit for each.

// The most sensors that a monitor takes. It plans ahead for every subset of them, so each further
// sensor would double its memory.
pub const max_sensors = 8

// A sensor's position in the list that the monitor was made from.
pub type SensorId = Int where 0 <= it < max_sensors
pub type SensorCount = Int where 0 <= it <= max_sensors

pub data SensorSet { bits: u8 = 0 }

pub fn SensorSet.only(id: SensorId) -> SensorSet {
  claim every other: SensorId { result.has(other) == (other == id) }

  SensorSet { bits: u8(1) << id }
}

pub fn SensorSet.of(ids: [Int]) -> SensorSet {
  require every id in ids { 0 <= id < max_sensors }

  var set = SensorSet {}
  for id in ids { set = set.union(SensorSet.only(id)) }
  set
}

// The sensors from 0 up to count - 1.
pub fn SensorSet.first(count: SensorCount) -> SensorSet { SensorSet { bits: u8((1 << count) - 1) } }

pub fn SensorSet.has(self, id: SensorId) -> Bool { (@bits >> id) & 1 == 1 }

pub fn SensorSet.has_all(self, other: SensorSet) -> Bool {
  claim result == every id: SensorId { not other.has(id) or @has(id) }

  other.bits & ~@bits == 0
}

pub fn SensorSet.is_empty(self) -> Bool {
  claim result == every id: SensorId { not @has(id) }

  @bits == 0
}

pub spec fn SensorSet.is_only(self, id: SensorId) -> Bool {
  every other: SensorId { @has(other) == (other == id) }
}

pub fn SensorSet.count(self) -> Int { @bits.count_ones() }

pub fn SensorSet.union(self, other: SensorSet) -> SensorSet {
  claim every id: SensorId { result.has(id) == (@has(id) or other.has(id)) }

  SensorSet { bits: @bits | other.bits }
}

pub fn SensorSet.intersection(self, other: SensorSet) -> SensorSet {
  claim every id: SensorId { result.has(id) == (@has(id) and other.has(id)) }

  SensorSet { bits: @bits & other.bits }
}

pub fn SensorSet.difference(self, other: SensorSet) -> SensorSet {
  claim every id: SensorId { result.has(id) == (@has(id) and not other.has(id)) }

  SensorSet { bits: @bits & ~other.bits }
}

// The members in rising order. Unlike the methods above, this allocates.
pub fn SensorSet.list(self) -> List<SensorId> {
  var ids = List<SensorId>()
  for id in 0..max_sensors {
    if @has(id) { ids.push(id) }
  }

  ids
}

pub proof fn sets_are_equal(a: SensorSet, b: SensorSet) {
  require every id: SensorId { a.has(id) == b.has(id) }
  claim a == b
}

SensorSet is Shown {
  fn text(self) -> Text { "{@list()}" }
}
