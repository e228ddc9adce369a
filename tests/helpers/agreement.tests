// Asks directly, with no parity equations, whether some sensors span all three axes, and whether
// any motion puts their readings within their noise. That's done by Fourier-Motzkin elimination.
import big { Integer }
import parity { Sensor, SensorSet, one }
import ./world { volume }

pub const min_volume = 10_485  // The default.

// Says that row[0] * x + row[1] * y + row[2] * z <= row[3].
type Row = [i128; 4]

fn eliminate(rows: [Row], axis: Int) -> List<Row> {
  var kept = rows.filter(row => row[axis] == 0)
  for upper in rows.filter(row => row[axis] > 0) {
    for lower in rows.filter(row => row[axis] < 0) {
      var row: Row = [0; 4]
      for k in 0..4 { row[k] = upper[k] * -lower[axis] + lower[k] * upper[axis] }
      kept.push(row)
    }
  }

  kept
}

// Whether the first row allows z less room than the second, in the direction that both limit.
fn is_tighter(a: Row, b: Row) -> Bool {
  product(a[3], b[2].abs()).compare(product(b[3], a[2].abs())) < 0
}

fn product(a: i128, b: i128) -> Integer { Integer.from_i128(a).mul(Integer.from_i128(b)) }

fn tightest(rows: [Row]) -> Row? {
  var best = try rows.first()
  for row in rows {
    if is_tighter(row, best) { best = row }
  }

  best
}

pub fn agree(sensors: [Sensor], batch: [i32], ids: [Int]) -> Bool {
  var rows = List<Row>()
  for id in ids {
    d = sensors[id].direction
    for sign in [i128(1), -1] {
      rows.push([sign * d.x, sign * d.y, sign * d.z, sign * batch[id] + sensors[id].noise])
    }
  }

  rows = eliminate(eliminate(rows, 0), 1)
  if rows.any(row => row[2] == 0 and row[3] < 0) { return false }
  upper = tightest(rows.filter(row => row[2] > 0)) else return true
  lower = tightest(rows.filter(row => row[2] < 0)) else return true
  product(upper[3], -lower[2]).add(product(lower[3], upper[2])).sign() >= 0
}

fn spanning_triples(
  sensors: [Sensor],
  ids: [Int],
  least: F64 = F64(min_volume),
) -> List<List<Int>> {
  var triples = List<List<Int>>()
  for a in ids {
    for b in ids.filter(id => id > a) {
      for c in ids.filter(id => id > b) {
        enclosed = volume(sensors[a].direction, sensors[b].direction, sensors[c].direction)
        if enclosed * F64(one) >= least { triples.push([a, b, c]) }
      }
    }
  }

  triples
}

pub fn spans(sensors: [Sensor], ids: [Int]) -> Bool {
  not spanning_triples(sensors, ids).is_empty()
}

pub fn without(ids: [Int], left_out: [Int]) -> List<Int> { ids.filter(id => not left_out.has(id)) }

// The groups of these sensors that one can be compared with. Each comes from three that enclose at
// least this volume. Of those three, any that the comparison gives no weight needn't be among
// these.
fn peers(sensors: [Sensor], ids: [Int], id: Int, least: F64 = F64(min_volume)) -> List<List<Int>> {
  others = without(SensorSet.first(sensors.size).list(), [id])
  groups = spanning_triples(sensors, others, least).map(three => {
    three.filter(other => is_off_plane(sensors, without(three, [other]) + [id]))
  })

  groups.filter(group => group.all(other => ids.has(other)))
}

pub fn agrees_with_three(sensors: [Sensor], batch: [i32], in_use: [Int], id: Int) -> Bool {
  peers(sensors, in_use, id).any(group => agree(sensors, batch, group + [id]))
}

// Any three that aren't exactly in a plane can contradict a sensor.
pub fn disagrees_with_three(sensors: [Sensor], batch: [i32], in_use: [Int], id: Int) -> Bool {
  peers(sensors, in_use, id, least: 1e-7).any(group => not agree(sensors, batch, group + [id]))
}

// Whether these sensors agree, or would without one that still agrees with three others.
pub fn nearly_agree(sensors: [Sensor], batch: [i32], ids: [Int]) -> Bool {
  agree(sensors, batch, ids) or ids.any(id => {
    agree(sensors, batch, without(ids, [id])) and agrees_with_three(sensors, batch, ids, id)
  })
}

fn is_off_plane(sensors: [Sensor], three: [Int]) -> Bool {
  not spanning_triples(sensors, three, least: 1e-7).is_empty()
}
