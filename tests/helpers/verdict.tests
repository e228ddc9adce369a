// What the two slow models share: the rules for some suspects, and the report that a verdict calls
// for.
import parity { Report, Sensor, Vector }
import ./agreement { nearly_agree, spans, without }
import ./world { World, determinant, floats }

// The suspects of a fault that no one sensor explains. Of the sensors that are implicated, those
// that are alone agree with no three others.
pub fn suspects_of_several(
  sensors: [Sensor],
  batch: [i32],
  in_use: [Int],
  implicated: [Int],
  alone: [Int],
) -> List<Int> {
  is_enough = not alone.is_empty() and nearly_agree(sensors, batch, without(in_use, alone))
  if is_enough { copy alone } else { copy implicated }
}

// Adds to those suspects each sensor under suspicion that's among the explanations of what they
// leave unexplained, unless the rest then wouldn't span all three axes.
pub fn with_earlier_suspects(
  sensors: [Sensor],
  read: [Int],
  suspects: [Int],
  suspected: [Int],
  explanations: [Int],
) -> List<Int> {
  more = read.filter(id => suspects.has(id) or (suspected.has(id) and explanations.has(id)))
  if spans(sensors, without(read, more)) { more } else { copy suspects }
}

// What a model makes of a batch. A fault has an explanation if one sensor could be its cause.
pub data Verdict {
  in_use: List<Int>,  // This leaves out the sensors whose readings are missing.
  suspects: List<Int>,
  has_explanation: Bool,
  is_singled_out: Bool = false,  // Whether the suspect would be removed, but for lost readings.
  rode_out: Bool = false,
  is_unverified: Bool = false,  // Whether a gap leaves a sensor under suspicion unchecked.
}

// The verdict on a batch with a gap that isn't ridden out, given who was under suspicion.
pub fn after_gap(verdict: Verdict, sensors: [Sensor], suspected: [Int]) -> Verdict {
  read = verdict.in_use
  kept = read.filter(id => suspected.has(id) and not spans(sensors, without(read, [id])))
  suspects = read.filter(id => verdict.suspects.has(id) or kept.has(id))
  Verdict { ..verdict, suspects, is_unverified: not kept.is_empty() }
}

// Checks the report's statuses, and that it has the motion that they call for.
pub fn expect_report(report: Report, world: World, batch: [i32], verdict: Verdict) {
  Verdict { in_use, suspects, has_explanation, is_singled_out, rode_out, is_unverified } = verdict
  sensors = world.sensors
  expect report.rode_out == rode_out
  expect report.healthy.union(report.suspects).list() == in_use
  expect report.suspects.list() == suspects
  cleared = without(in_use, suspects)
  do_cleared_span = spans(sensors, cleared)
  var reduced = copy world.monitor
  for id in report.missing.list() { reduced.exclude(id) }
  is_small = has_explanation
    and not is_singled_out
    and not is_unverified
    and not suspects.is_empty()
    and spans(sensors, in_use)
    and suspects.all(id => reduced.outlook(id) is :identifiable(_))
  match report.motion {
    :checked(motion) | :unchecked(motion) => {
      expect suspects.is_empty() and do_cleared_span
      expect is_least_squares(motion, sensors, batch, in_use)
      can_lose_any = in_use.all(id => spans(sensors, without(in_use, [id])))
      expect (report.motion is :checked(_)) == can_lose_any
    }
    :degraded(motion) => {
      expect not suspects.is_empty() and (do_cleared_span or is_small)
      expect is_least_squares(
        motion,
        sensors,
        batch,
        if do_cleared_span { cleared } else { in_use },
      )
    }
    :unavailable => expect not do_cleared_span and not is_small
  }
}

// Solves the weighted normal equations by Cramer's rule.
fn is_least_squares(motion: Vector, sensors: [Sensor], batch: [i32], ids: [Int]) -> Bool {
  var normal = [[0.0; 3]; 3], moments = [0.0; 3]
  for id in ids {
    d = floats(sensors[id].direction)
    weight = 1.0 / F64(max(sensors[id].noise, 1)).powi(2)
    for row in 0..3 {
      moments[row] += weight * d[row] * F64(batch[id])
      for column in 0..3 { normal[row][column] += weight * d[row] * d[column] }
    }
  }

  whole = determinant(normal[0], normal[1], normal[2])
  gaps = [
    F64(motion.x) - determinant(moments, normal[1], normal[2]) / whole,
    F64(motion.y) - determinant(normal[0], moments, normal[2]) / whole,
    F64(motion.z) - determinant(normal[0], normal[1], moments) / whole,
  ]

  gaps.all(gap => gap.abs() <= 0.51)
}
