// Compares the monitor with a slow model that has no parity equations. The model asks directly
// whether any motion puts some sensors' readings within their noise.
import parity { Monitor, SensorSet, Tolerance }
import ./helpers/agreement { agree, agrees_with_three, disagrees_with_three, without }
import ./helpers/verdict {
  Verdict, after_gap, expect_report, suspects_of_several, with_earlier_suspects,
}
import ./helpers/world { World, between }

fn run_against_model(seed: u64, has_gaps: Bool, rides_out_all: Bool = false) {
  var world = World.new(seed, may_limit_drift: false)
  sensors = copy world.sensors
  if rides_out_all {
    world.monitor = Monitor.new(sensors, tolerance: Tolerance { strikes: u32.max_value(), calm: 1 })
  }

  var in_use = List.filled_by(sensors.size, id => id), suspected = List<Int>()
  for _ in 0..6 {
    var batch = world.slow_batch()
    for _ in 0..between(edit world.rng, 0, 2) {
      bad = world.pick_sensor()
      batch[bad] += world.fault(11)
    }

    // Two more faults of the same size often cancel in some equation.
    if world.rng.below(4) == 0 {
      common = world.fault(11)
      for _ in 0..2 { batch[world.pick_sensor()] += common }
    }

    missing = if has_gaps { world.lose_some() } else { SensorSet {} }
    report = world.check_without(batch, missing)
    lost = in_use.filter(id => missing.has(id))
    expect report.missing.list() == lost

    in_use = without(in_use, lost)
    var suspects = List<Int>(), has_explanation = true, is_singled_out = false
    if not agree(sensors, batch, in_use) {
      suspects = in_use.filter(id => agree(sensors, batch, without(in_use, [id])))
      has_explanation = not suspects.is_empty()
      if not has_explanation {
        implicated = in_use.filter(id => disagrees_with_three(sensors, batch, in_use, id))
        alone = implicated.filter(id => not agrees_with_three(sensors, batch, in_use, id))
        suspects = suspects_of_several(sensors, batch, in_use, implicated, alone)
        rest = without(in_use, suspects)
        if not agree(sensors, batch, rest) {
          explanations = rest.filter(id => agree(sensors, batch, without(rest, [id])))
          suspects = with_earlier_suspects(sensors, in_use, suspects, suspected, explanations)
        }
      } else if suspects.size == 1 and not agrees_with_three(sensors, batch, in_use, suspects[0]) {
        is_singled_out = true
      }
    }

    rode_out = rides_out_all and not suspects.is_empty()
    if is_singled_out and lost.is_empty() and not rode_out {
      in_use = without(in_use, suspects)
      suspects.clear()
      suspected.clear()
    }

    var verdict = Verdict { in_use, suspects, has_explanation, is_singled_out, rode_out }
    if not rode_out {
      if not lost.is_empty() { verdict = after_gap(verdict, sensors, suspected) }
      suspected = without(suspected, in_use) + verdict.suspects
    }

    expect_report(report, world, batch, verdict)
    in_use = (in_use + lost).sorted()
  }
}

test "each report is what the model concludes" (seed: u64) {
  run_against_model(seed, each(false, true))
}

test "the report of a glitch that's ridden out is what the model concludes" (seed: u64) {
  run_against_model(seed, each(false, true), rides_out_all: true)
}

test "parallel sensors that disagree are suspects even if those that were read are in a plane" {
  run_against_model(5_625_976_513_616_414_042, has_gaps: true)
}
