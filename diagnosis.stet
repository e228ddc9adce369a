// Matches the pattern of broken equations to a culprit.
import ./equation { Equation, max_equations }
import ./sensor_set { SensorId, SensorSet, max_sensors }

// What the equations have shown about one batch.
pub data Findings {
  implicated: SensorSet,   // In some broken equation.
  explaining: SensorSet,   // In every broken equation, so that its fault alone would explain them.
  vouched_for: SensorSet,  // Exposed in an equation that holds.
}

// Whether each equation is broken, at its position.
pub type Breaks = [Bool; max_equations]

pub type Diagnosis =
  | consistent
  | culprit(SensorSet)         // Just this one sensor is to blame.
  | spared(SensorSet)          // The same, but lost readings or a tolerance keep it in use.
  | unresolved(SensorSet)      // A fault in any one of these would explain the readings.
  | several_faults(SensorSet)  // No one sensor explains the readings, and these are suspected.
  | unverified(SensorSet)      // These are suspected, and lost readings leave one unchecked.

pub spec fn Diagnosis.named(self) -> SensorSet {
  match self {
    :consistent => SensorSet {}
    :culprit(named)
      | :spared(named)
      | :unresolved(named)
      | :several_faults(named)
      | :unverified(named) => named
  }
}

pub spec fn Diagnosis.suspects(self) -> SensorSet {
  if self is :culprit(_) { SensorSet {} } else { @named() }
}

pub fn Findings.new(in_use: SensorSet) -> Findings {
  Findings { implicated: SensorSet {}, explaining: in_use, vouched_for: SensorSet {} }
}

pub fn Findings.add(edit self, equation: Equation, is_broken: Bool) {
  if is_broken {
    @implicated = @implicated.union(equation.involved)
    @explaining = @explaining.intersection(equation.involved)
  } else {
    @vouched_for = @vouched_for.union(equation.exposed)
  }
}

// Whether there's no fault, an equation vouches for the culprit, or another sensor would explain
// it.
pub fn Findings.clears(self, culprit: SensorSet) -> Bool {
  @implicated.is_empty() or @vouched_for.has_all(culprit) or not culprit.has_all(@explaining)
}

pub fn Findings.diagnosis(self) -> Diagnosis {
  claim (result is :consistent) == @implicated.is_empty()
  claim match result {
    :consistent => true
    :culprit(culprit) => culprit == @explaining
      and every id: SensorId { not (culprit.has(id) and @vouched_for.has(id)) }
    :spared(_) | :unverified(_) => false
    :unresolved(suspects) => suspects == @explaining and not suspects.is_empty()
    :several_faults(suspects) =>
      @explaining.is_empty() and @implicated.has_all(suspects) and not suspects.is_empty()
  }

  claim if result is :several_faults(suspects) {
    suspects
      == if @vouched_for.has_all(@implicated) {
        @implicated
      } else {
        @implicated.difference(@vouched_for)
      }
  }

  // A sensor that's the only explanation isn't left unresolved, unless an equation vouches for it.
  claim if result is :unresolved(suspects) {
    every id: SensorId {
      if suspects.has(id) {
        @vouched_for.has(id) or any other in 0..max_sensors { other != id and suspects.has(other) }
      }
    }
  }

  claim if result is :culprit(culprit) {
    every a: SensorId {
      every b: SensorId {
        if culprit.has(a) and culprit.has(b) { a == b }
      }
    }
  }

  if @implicated.is_empty() { return :consistent }
  if @explaining.is_empty() {
    // If every sensor agrees with some others, two faults may be canceling, so that clears nobody.
    alone = @implicated.difference(@vouched_for)
    return :several_faults(if alone.is_empty() { @implicated } else { alone })
  }

  // Being the only explanation isn't enough, since small faults in two sensors can look like one in
  // a third. That third sensor still agrees with the other good ones, so an equation vouches for
  // it.
  if @explaining.count() == 1 and not @vouched_for.has_all(@explaining) {
    :culprit(@explaining)
  } else {
    :unresolved(@explaining)
  }
}
