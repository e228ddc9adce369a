// Sums up which equations a batch has broken, as what that shows about each sensor.
import ./equation { Batch, Equation, max_equations }
import ./sensor_set { SensorId, SensorSet, max_sensors }

// What the equations have shown about one batch.
pub data Findings {
  implicated: SensorSet,   // In some broken equation.
  explaining: SensorSet,   // In every broken equation, so that its fault alone would explain them.
  vouched_for: SensorSet,  // Exposed in an equation that holds.
}

// Whether each equation is broken, at its position.
pub type Breaks = [Bool; max_equations]

pub fn Findings.new(in_use: SensorSet) -> Findings {
  Findings { implicated: SensorSet {}, explaining: in_use, vouched_for: SensorSet {} }
}

pub fn Findings.add(edit self, equation: Equation, is_broken: Bool) {
  if is_broken {
    @implicated = @implicated.union(equation.involved)
    @explaining = @explaining.intersection(equation.involved)
  } else {
    @vouched_for = @vouched_for.union(equation.exposed)
  }
}

// What the batch shows about the chosen sensors, with no earlier evidence.
pub fn Findings.of_batch_alone(equations: [Equation], chosen: SensorSet, batch: Batch) -> Findings {
  claim are_findings_alone(equations, chosen, batch, result)

  var findings = Findings.new(chosen)
  for at, equation in equations {
    invariant are_findings_alone(equations[..at], chosen, batch, findings)

    if not chosen.has_all(equation.involved) { continue }
    findings.add(equation, equation.residual(batch).abs() > equation.noise_limit)
  }

  findings
}

// What the equations among the chosen sensors have shown.
pub fn Findings.among(equations: [Equation], chosen: SensorSet, breaks: Breaks) -> Findings {
  require equations.size <= max_equations

  claim are_findings_among(equations, chosen, breaks, result)

  var findings = Findings.new(chosen)
  for at, equation in equations {
    if chosen.has_all(equation.involved) { findings.add(equation, breaks[at]) }
  }

  findings
}

pub fn Findings.sees_fault(self) -> Bool { not @implicated.is_empty() }

// Whether there's a fault that no one sensor explains.
pub fn Findings.is_unexplained(self) -> Bool { @sees_fault() and @explaining.is_empty() }

// Whether one sensor is to blame. Being the only explanation isn't enough, since small faults in
// two sensors can look like one in a third. That third sensor still agrees with the other good
// ones, so an equation vouches for it.
pub fn Findings.singles_out(self) -> Bool {
  claim result
    == (@sees_fault()
      and any id in 0..max_sensors { @explaining.is_only(id) and not @vouched_for.has(id) })

  @sees_fault() and @explaining.count() == 1 and not @vouched_for.has_all(@explaining)
}

// Whether there's no fault, an equation vouches for the culprit, or another sensor would explain
// it.
pub fn Findings.clears(self, culprit: SensorSet) -> Bool {
  not @sees_fault() or @vouched_for.has_all(culprit) or not culprit.has_all(@explaining)
}

// Whether the chosen sensors agree in this batch, but for at most a small fault in one of them.
pub fn are_close(equations: [Equation], chosen: SensorSet, batch: Batch) -> Bool {
  proved require every equation in equations {
    not equation.involved.is_empty() and equation.is_well_formed()
  }

  claim result == nearly_agree(equations, chosen, batch)

  findings = Findings.of_batch_alone(equations, chosen, batch)
  not findings.sees_fault() or not findings.explaining.intersection(findings.vouched_for).is_empty()
}

// The claims above are written in terms of these definitions.

// Whether this batch alone breaks an equation that has only the chosen sensors.
pub spec fn contradicts(equation: Equation, chosen: SensorSet, batch: Batch) -> Bool {
  chosen.has_all(equation.involved) and equation.residual(batch).abs() > equation.noise_limit
}

// Whether these are the findings that the batch gives among the chosen sensors, by the noise alone.
pub spec fn are_findings_alone(
  equations: [Equation],
  chosen: SensorSet,
  batch: Batch,
  findings: Findings,
) -> Bool {
  every id: SensorId {
    findings.implicated.has(id) == (any equation in equations {
      contradicts(equation, chosen, batch) and equation.involved.has(id)
    })
      and findings.explaining.has(id)
        == (chosen.has(id) and every equation in equations {
          if contradicts(equation, chosen, batch) { equation.involved.has(id) }
        })
      and findings.vouched_for.has(id) == any equation in equations {
        equation.exposes(chosen, id) and not contradicts(equation, chosen, batch)
      }
  }
}

// Whether the findings have the sensors that are in some and in all of the broken equations among
// the chosen sensors.
pub spec fn are_findings_among(
  equations: [Equation],
  chosen: SensorSet,
  breaks: Breaks,
  findings: Findings,
) -> Bool {
  equations.size <= max_equations and every id: SensorId {
    findings.implicated.has(id) == (any at, equation in equations {
      breaks[at] and chosen.has_all(equation.involved) and equation.involved.has(id)
    })
      and findings.explaining.has(id)
        == (chosen.has(id) and every at, equation in equations {
          if breaks[at] and chosen.has_all(equation.involved) { equation.involved.has(id) }
        })
  }
}

// Whether the chosen sensors' readings agree, or else would without one that still agrees with
// three of the others. That one is then off by less than its outlook's error.
pub spec fn nearly_agree(equations: [Equation], chosen: SensorSet, batch: Batch) -> Bool {
  opaque

  (every equation in equations { not contradicts(equation, chosen, batch) })
    or any id in 0..max_sensors { is_small_fault(equations, chosen, id, batch) }
}

pub spec fn is_small_fault(
  equations: [Equation],
  chosen: SensorSet,
  id: SensorId,
  batch: Batch,
) -> Bool {
  (every equation in equations {
    if contradicts(equation, chosen, batch) { equation.involved.has(id) }
  })
    and any equation in equations {
      equation.exposes(chosen, id) and not contradicts(equation, chosen, batch)
    }
}
