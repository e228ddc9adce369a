// Treats extra, differently angled sensors as a repair code: it identifies one that drifts, and
// rebuilds the motion from the rest.
//
// Make a Monitor from each sensor's direction and limits, and give it each batch of readings. All
// of its arithmetic is on integers, and only `Monitor.new` and `Monitor.set_limits` allocate.

pub module

// A check adds its batch to the evidence, diagnoses it, and then acts on that and reports it.
part dossier
part diagnosis
part report

// These are only for claims and proofs.
part ledger
part promises
part flight
part proved
part proofs/agreement
part proofs/catching
part proofs/checking
part proofs/diagnosing
part proofs/flying
part proofs/glitches
part proofs/lemmas
part proofs/limits
part proofs/replay
part proofs/running
part proofs/safety
part proofs/suspicion
part proofs/twins

import ./equation {
  Batch, Equation, Group, Limit, Term, are_solid, derive_equations, has_every_group, has_group,
  lost_wander, max_equations, pad,
}
import ./estimator { has_solid_triple, others_have_no_effect }
import ./evidence { Evidence }
import ./findings {
  Breaks, Findings, are_close, are_findings_alone, are_findings_among, contradicts, is_small_fault,
  nearly_agree,
}
import ./outlook {
  breaks_all, drift_breaks, error_breaks, is_checked, is_identifiable, is_told_from,
  is_true_outlook, outlook_for, outweighs,
}
import ./plan { Plan, are_essential, is_essential, plan_subsets }
import ./sensor
import ./sensor_set { sets_are_equal }
import ./strikes { Standing, Tally, no_tolerance }

// The length of a unit direction.
pub const one = sensor.one
pub const max_sensors = sensor_set.max_sensors

pub type Component = sensor.Component
pub type Direction = sensor.Direction
pub type Sensor = sensor.Sensor
pub type DriftLimit = sensor.DriftLimit
pub type Wander = sensor.Wander
pub type MinVolume = sensor.MinVolume
pub type SensorId = sensor_set.SensorId
pub type SensorCount = sensor_set.SensorCount
pub type SensorSet = sensor_set.SensorSet
pub type Vector = estimator.Vector
pub type Outlook = outlook.Outlook
pub type FaultSize = outlook.FaultSize
pub type Tolerance = strikes.Tolerance
pub type Calm = strikes.Calm

pub type Motion =
  | checked(Vector)    // Every sensor in use was checked against others, and they agree.
  | unchecked(Vector)  // No fault shows, but too few sensors are left to check them all.
  | degraded(Vector)   // A fault is unresolved. It's left out, or is still too small to identify.
  | unavailable        // The sensors that can be trusted don't span all three axes.

pub type Status =
  | healthy   // In use, and not a suspect.
  | suspect   // In use, but it may be the cause of an unresolved fault.
  | missing   // In use, but its reading was missing from this batch.
  | removed   // Identified as faulty, and no longer used.
  | excluded  // Taken out of use by `Monitor.exclude`.

pub data Report {
  motion: Motion,
  healthy: SensorSet,
  suspects: SensorSet,
  missing: SensorSet,
  removed: SensorSet,
  excluded: SensorSet,

  // The sensors whose failure could be identified if it came next. This is empty while there are
  // suspects, or while noise could bring an old fault's suspects back in the next batch, since that
  // failure would be a second one at the same time. It's also empty if any sensor is missing.
  identifiable: SensorSet,

  // Whether the batch was a glitch that the tolerance let pass. The rest of the report is then of
  // that batch alone, and each suspect has been given a strike.
  rode_out: Bool = false,
}

// Returns none if the monitor has no such sensor.
pub fn Report.status(self, id: SensorId) -> Status? {
  if @healthy.has(id) { return :healthy }
  if @suspects.has(id) { return :suspect }
  if @missing.has(id) { return :missing }
  if @removed.has(id) { return :removed }
  if @excluded.has(id) { :excluded } else { none }
}

pub type SetupError = too_many_sensors | does_not_span | drift_limit_too_tight(SensorId)

SetupError is Shown {
  fn text(self) -> Text {
    match self {
      :too_many_sensors => "a monitor takes at most {max_sensors} sensors"
      :does_not_span => "no three sensors enclose min_volume, so they don't span all three axes"
      :drift_limit_too_tight(id) => "sensor {id}'s bias and wander add up to less than its noise"
    }
  }
}

// The limits and the evidence as the last batch left them, but for what has since been cleared by
// restoring a sensor.
data Checkpoint { sensors: List<Sensor>, dossier: Dossier }

pub type Monitor {
  sensors: List<Sensor>,
  min_volume: MinVolume,
  equations: List<Equation>,
  dossier: Dossier,
  plans: List<Plan>,  // One for each subset of the sensors, at the index of its bits.
  in_use: SensorSet,
  removed: SensorSet = SensorSet {},
  tally: Tally,

  // The sensors that a report has suspected, and that none has called healthy since. The report of
  // a glitch that's ridden out doesn't count.
  under_suspicion: SensorSet = SensorSet {},

  // Limits that no batch came under must cost no evidence, so each change of limits starts from
  // what the last batch left. That's only kept apart from the first change until the next batch.
  checkpoint: Checkpoint,
  has_new_limits: Bool = false,
}
  where sensors.size <= max_sensors,
    dossier.whole.size == equations.size,
    checkpoint.sensors.size == sensors.size,
    checkpoint.dossier.whole.size == equations.size
  claim @equations.size <= max_equations and has_every_group(@equations, @sensors, @min_volume)
  claim every equation in @equations {
    not equation.involved.is_empty() and equation.is_parity_of(@sensors)
  }
  claim every equation in @equations { equation.is_well_formed() }
  claim every equation in @equations {
    equation.noise_limit <= equation.bias_limit + equation.wander_limit
  }
  claim every declared in @sensors { is_allowed(declared) }
  claim @plans.size == 1 << @sensors.size and @in_use.bits < @plans.size
  claim @in_use.intersection(@removed).is_empty()
  claim @dossier.is_nested() and @checkpoint.dossier.is_nested()
  claim if @has_new_limits { @checkpoint.dossier.apart() == @dossier.apart() }
  claim every chosen: SensorSet {
    if chosen.bits < @plans.size {
      (@plans[chosen.bits].estimator is not none) == has_solid_triple(@sensors, chosen, @min_volume)
    }
  }
  claim every chosen: SensorSet {
    if chosen.bits < @plans.size and @plans[chosen.bits].estimator is some(estimator) {
      estimator.uses_only(chosen)
    }
  }
  claim every chosen: SensorSet {
    if chosen.bits < @plans.size {
      @plans[chosen.bits].has_outlooks(@sensors.size, @equations, chosen)
    }
  }
  claim every chosen: SensorSet {
    if chosen.bits < @plans.size {
      are_essential(@plans[chosen.bits].essential, @sensors, chosen, @min_volume)
    }
  }

// Three sensors span all three axes if their directions enclose at least `min_volume`, where three
// at right angles enclose `one`. The default lets them magnify noise by about 100 times.
// With a `tolerance`, the monitor acts on a jump only if it lasts or keeps coming back.
pub fn Monitor.new(
  sensors: [Sensor],
  min_volume: MinVolume = one / 100,
  tolerance: Tolerance = no_tolerance,
) -> Monitor fails SetupError {
  claim succeeds
    == (sensors.size <= max_sensors
      and has_solid_triple(sensors, SensorSet.first(sensors.size), min_volume)
      and every declared in sensors { is_allowed(declared) })

  // The sensors have a claim of their own, so that a caller's guards can use it.
  claim if succeeds { result.sensors == sensors }
  claim if succeeds { result.is_new(min_volume, tolerance) }

  if sensors.size > max_sensors { fail :too_many_sensors }
  all = SensorSet.first(sensors.size)
  if not estimator.spans(sensors, all, min_volume) { fail :does_not_span }

  // Such a sensor could be removed for a single reading that's within its noise limit.
  for id, declared in sensors {
    if declared.is_too_tight() { fail :drift_limit_too_tight(id) }
  }

  equations = derive_equations(sensors, min_volume)
  prove every equation in equations {
    equation.noise_limit <= equation.bias_limit + equation.wander_limit
  } by {
    noise_is_within_drift(equation, sensors)
  }

  plans = plan_subsets(sensors, equations, min_volume)
  dossier = Dossier.new(equations.size)
  Monitor {
    sensors,
    min_volume,
    equations,
    dossier,
    plans,
    in_use: all,
    tally: Tally.new(tolerance),
    checkpoint: Checkpoint { sensors, dossier },
  }
}

pub fn Monitor.sensor_count(self) -> Size { @sensors.size }

// Checks one batch, which has a reading from each sensor, all taken at the same time. A reading
// from a sensor that isn't in use is ignored. So is one that's `missing`, which can be any number.
pub fn Monitor.check(edit self, readings: [i32], missing: SensorSet = SensorSet {}) -> Report {
  require readings.size == @sensor_count(), SensorSet.first(@sensor_count()).has_all(missing)

  claim never panics
  claim never allocates
  claim terminates

  // promises.stet has each of these in full.
  spec call = Check { before: old self, batch: pad(readings), missing, report: result }
  claim call.gives_each_sensor_one_status(self)

  // A fault is reported just when an equation is broken, or a gap leaves a suspect unchecked.
  claim call.reports_just_the_faults(self)
  claim call.suspects_by_the_rules(self) and call.removes_by_the_rules(self)
  claim call.remembers_suspects(self) and call.starts_no_groundless_suspicion(self)

  // If two sensors explain the fault, both are suspects, and nobody is removed.
  claim call.leaves_ties_unsettled(self)

  // A glitch is ridden out just if its own suspects have room for a strike.
  claim call.rides_out_by_the_rules(self)

  // The motion is rightly labeled, and comes from sensors that span all three axes. However many
  // are faulty, those that it comes from are never far apart.
  claim call.withholds_motion_rightly(self) and call.fits_motion_rightly(self)
  claim call.fits_sensors_that_agree(self)
  claim call.says_what_is_identifiable(self)

  // Only the proofs of later batches need this.
  claim call.keeps_the_evidence(self) and call.changes_nothing_else(self)

  batch = pad(readings)
  glitch = @diagnose_glitch(batch, missing)
  rode_out = glitch is not none

  // For the evidence, all the readings of a glitch that's ridden out are lost.
  lost = if rode_out { @in_use } else { missing }
  proof lost_batch_shows_nothing(self, batch, @in_use)
  testimony = @add_evidence(batch, lost)
  diagnosis = glitch else @diagnose(testimony, batch, missing, proof_only(old self))
  @update_since_suspects(not rode_out and not diagnosis.suspects.is_empty(), batch, lost)
  @act_on(diagnosis, missing, rode_out)
  report = @report(diagnosis, batch, missing, rode_out)
  proof promises_are_kept(Check { before: old self, batch, missing, report }, self, diagnosis)
  report
}

// How many strikes this sensor holds.
pub fn Monitor.strikes(self, id: SensorId) -> u32 {
  require id < @sensor_count()

  @tally.standings[id].strikes
}

// What would happen if this sensor failed while the others in use stayed within their limits.
pub fn Monitor.outlook(self, id: SensorId) -> Outlook {
  require id < @sensor_count()

  claim never panics
  claim terminates
  claim is_true_outlook(result, @sensors[id], @equations, @in_use, id)

  outlook_for(@sensors, @equations, @in_use, id)
}

// Stops using a sensor for a reason that the monitor can't see, such as a failed self-test or a
// lasting silence. That ends every suspicion, since this sensor may have been the cause. It does
// nothing to a sensor that's out of use, so one that has been removed stays removed.
pub fn Monitor.exclude(edit self, id: SensorId) {
  require id < @sensor_count()

  claim identical(self, Monitor { ..old self, in_use: @in_use, under_suspicion: @under_suspicion })
  claim if (old @in_use).has(id) { @under_suspicion.is_empty() } else { identical(self, old self) }
  claim every other: SensorId {
    @in_use.has(other) == ((old @in_use).has(other) and other != id)
  }

  if not @in_use.has(id) { return }
  @in_use = @in_use.difference(SensorSet.only(id))
  @under_suspicion = SensorSet {}
}

// Puts a removed or excluded sensor back in use, and forgets its strikes and the evidence that
// involved it. It does nothing to a sensor that's in use.
pub fn Monitor.restore(edit self, id: SensorId) {
  require id < @sensor_count()

  claim if (old @in_use).has(id) { identical(self, old self) }
  claim identical(self, Monitor {
    ..old self,
    in_use: @in_use,
    removed: @removed,
    tally: @tally,
    dossier: @dossier,
    checkpoint: @checkpoint,
  })

  claim every other: SensorId {
    @in_use.has(other) == ((old @in_use).has(other) or other == id)
      and @removed.has(other) == ((old @removed).has(other) and other != id)
  }

  // Its strikes and its count are cleared, and nobody else's are.
  claim @tally.tolerance == old @tally.tolerance and every other: SensorId {
    @tally.standings[other]
      == if other == id and not (old @in_use).has(id) {
        Standing {}
      } else {
        (old @tally).standings[other]
      }
  }

  // The evidence of equations that leave it out is kept, so no other sensor's fault is forgotten.
  // The rest is cleared, and a later change of limits can't bring it back.
  claim if not (old @in_use).has(id) {
    @dossier.is_cleared_from(old @dossier, @equations, id)
      and @checkpoint.dossier.is_cleared_from(old @checkpoint.dossier, @equations, id)
      and @checkpoint.sensors == old @checkpoint.sensors
  }

  if @in_use.has(id) { return }
  @in_use = @in_use.union(SensorSet.only(id))
  @removed = @removed.difference(SensorSet.only(id))
  @tally.clear(id)
  for at, equation in @equations {
    if not equation.involved.has(id) { continue }
    @dossier.clear(at)
    @checkpoint.dossier.clear(at)
  }
}

// Gives a sensor new limits, which cover its readings from the next batch on. The sensors in use
// and their strikes stay as they are. So does the evidence, but for as much as a wander that's
// narrower than in the last batch takes off its limit. This takes about as long as setup, and
// refuses the limits that setup would.
pub fn Monitor.set_limits(edit self, id: SensorId, noise: u32, drift: DriftLimit?)
    fails SetupError {
  require id < @sensor_count()

  // It refuses just what setup would. Neither that nor the same limits change anything.
  spec declared = Sensor { direction: (old @sensors)[id].direction, noise, drift }
  claim if is_allowed(declared) { succeeds } else { fails :drift_limit_too_tight(id) }
  claim if fails or declared == (old @sensors)[id] { identical(self, old self) }

  // The size has a claim of its own, so that a caller's guards can use it.
  claim @sensors.size == old @sensors.size
  claim every other, now in @sensors {
    now == if succeeds and other == id { declared } else { (old @sensors)[other] }
  }

  // The sensors in use and their strikes stay as they are.
  claim identical(self, Monitor {
    ..old self,
    sensors: @sensors,
    equations: @equations,
    plans: @plans,
    dossier: @dossier,
    checkpoint: @checkpoint,
    has_new_limits: @has_new_limits,
  })

  // The evidence is what the last batch left, but for what a wander that's narrower than that
  // batch's takes. So it doesn't depend on any limits that came in between.
  spec start = (old self).rewound()
  spec was = (old self).last_batch().sensors
  claim @last_batch() == (old self).last_batch() and @dossier.apart() == (old @dossier).apart()
  claim if succeeds and declared != (old @sensors)[id] {
    every kind: Kind { start.ledger(kind).carries_to(@ledger(kind), was, @sensors) }
  }

  var sensors = copy @sensors
  sensors[id] = Sensor { ..sensors[id], noise, drift }
  if sensors[id].is_too_tight() { fail :drift_limit_too_tight(id) }
  if sensors == @sensors { return }

  equations = @equations.map(equation => equation.with_limits(sensors))
  proof equations_still_fit(self, sensors, equations)
  last = @last_batch()
  narrowings = equations.map(equation => equation.narrowing(last.sensors, sensors))
  self = Monitor {
    ..self,
    sensors,
    equations,
    plans: plan_subsets(sensors, equations, @min_volume),
    dossier: last.dossier.carried_over(narrowings),
    checkpoint: last,
    has_new_limits: true,
  }
}

fn Monitor.last_batch(self) -> Checkpoint {
  if @has_new_limits { @checkpoint } else { Checkpoint { sensors: @sensors, dossier: @dossier } }
}

// The sensors in use that have a reading.
fn Monitor.present(self, missing: SensorSet) -> SensorSet { @in_use.difference(missing) }
