// The steps of the proofs about limits that change.
part of parity

// Only an equation's limits depend on anything but its sensors' directions.
proof fn equation_still_fits(was: Equation, now: Equation, before: [Sensor], after: [Sensor]) {
  require was.is_parity_of(before), was.is_well_formed(), point_alike(before, after)
  require now.has_sum_of(was), now.has_limits_of(after)
  claim now.is_parity_of(after) and now.is_well_formed()
}

proof fn equations_still_fit(monitor: Monitor, sensors: [Sensor], equations: [Equation]) {
  require point_alike(monitor.sensors, sensors), every declared in sensors { is_allowed(declared) }
  require equations.size == monitor.equations.size,
    every at, equation in equations {
      equation.has_sum_of(monitor.equations[at]) and equation.has_limits_of(sensors)
    }

  claim every at, equation in equations {
    equation.is_parity_of(sensors)
      and equation.is_well_formed()
      and equation.noise_limit <= equation.bias_limit + equation.wander_limit
  } by {
    equation_still_fits(monitor.equations[at], equation, monitor.sensors, sensors)
    noise_is_within_drift(equation, sensors)
  }

  claim has_every_group(equations, sensors, monitor.min_volume)
}
