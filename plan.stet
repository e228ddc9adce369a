// All that depends only on which sensors are in use. It's worked out beforehand for every subset,
// so that the batch that removes a sensor takes no longer than any other.
import ./equation { Equation }
import ./estimator { Estimator, has_solid_triple, spans }
import ./outlook { is_checked, is_identifiable, outlook_for }
import ./sensor { MinVolume, Sensor }
import ./sensor_set { SensorId, SensorSet, max_sensors }

pub data Plan {
  estimator: Estimator?,  // This is none unless the sensors span all three axes.
  identifiable: SensorSet,
  unchecked: SensorSet,
  essential: SensorSet = SensorSet {},  // Those without which the others don't span all three axes.
}

// Returns a plan for each subset of the sensors, at the index of its bits.
pub fn plan_subsets(sensors: [Sensor], equations: [Equation], min_volume: MinVolume) -> List<Plan> {
  require sensors.size <= max_sensors
  proved require every equation in equations { equation.is_well_formed() }

  List.filled_by(1 << sensors.size, bits => {
    Plan.new(sensors, equations, SensorSet { bits: u8(bits) }, min_volume)
  })
}

fn Plan.new(
  sensors: [Sensor],
  equations: [Equation],
  in_use: SensorSet,
  min_volume: MinVolume,
) -> Plan {
  require sensors.size <= max_sensors
  proved require every equation in equations { equation.is_well_formed() }

  claim result.has_outlooks(sensors.size, equations, in_use)
  claim (result.estimator is not none) == has_solid_triple(sensors, in_use, min_volume)
  claim if result.estimator is some(estimator) { estimator.uses_only(in_use) }
  claim are_essential(result.essential, sensors, in_use, min_volume)

  var identifiable = SensorSet {}, unchecked = SensorSet {}
  for id in 0..sensors.size {
    invariant Plan { estimator: none, identifiable, unchecked }.has_outlooks(id, equations, in_use)

    if not in_use.has(id) { continue }
    match outlook_for(sensors, equations, in_use, id) {
      :identifiable(_) => identifiable = identifiable.union(SensorSet.only(id))
      :detectable(_) => {}
      :unchecked => unchecked = unchecked.union(SensorSet.only(id))
    }
  }

  Plan {
    estimator: Estimator.fit(sensors, in_use, min_volume),
    identifiable,
    unchecked,
    essential: find_essential(sensors, in_use, min_volume),
  }
}

fn find_essential(sensors: [Sensor], in_use: SensorSet, min_volume: MinVolume) -> SensorSet {
  require sensors.size <= max_sensors

  claim are_essential(result, sensors, in_use, min_volume)

  var essential = SensorSet {}
  for id in 0..max_sensors {
    invariant every other in 0..max_sensors {
      essential.has(other) == (other < id and is_essential(other, sensors, in_use, min_volume))
    }

    if in_use.has(id) and not spans(sensors, in_use.difference(SensorSet.only(id)), min_volume) {
      essential = essential.union(SensorSet.only(id))
    }
  }

  essential
}

// Whether the sensor is in use, and the others don't span all three axes.
pub spec fn is_essential(
  id: SensorId,
  sensors: [Sensor],
  in_use: SensorSet,
  min_volume: MinVolume,
) -> Bool {
  in_use.has(id)
    and not has_solid_triple(sensors, in_use.difference(SensorSet.only(id)), min_volume)
}

pub spec fn are_essential(
  essential: SensorSet,
  sensors: [Sensor],
  in_use: SensorSet,
  min_volume: MinVolume,
) -> Bool {
  opaque

  every id in 0..max_sensors {
    essential.has(id) == is_essential(id, sensors, in_use, min_volume)
  }
}

// Whether the sets hold just the sensors whose outlooks they stand for.
pub spec fn Plan.has_outlooks(self, count: Int, equations: [Equation], in_use: SensorSet) -> Bool {
  every id in 0..max_sensors {
    @identifiable.has(id)
        == (id < count and in_use.has(id) and is_identifiable(equations, in_use, id))
      and @unchecked.has(id)
        == (id < count and in_use.has(id) and not is_checked(equations, in_use, id))
  }
}
