// The steps of the proofs about sensors that are under suspicion.
part of parity

// Each of them is in every broken equation that the other suspects leave.
proof fn lasting_suspects_leave_no_fault(monitor: Monitor, batch: Batch, named: SensorSet) {
  spec lasting = monitor.lasting_suspects(batch)

  require not lasting.is_empty()
  require every id: SensorId {
    named.has(id)
      == (is_named(monitor.ledger(:whole), monitor.ledger(:since_unexplained), id, batch)
        or lasting.has(id))
  }

  claim nearly_agree(monitor.equations, monitor.in_use.difference(named), batch)

  rest = monitor.in_use.difference(monitor.ledger(:whole).named_sensors(batch, max_sensors))
  ledger = Ledger { ..monitor.ledger(:whole), in_use: rest }
  healthy = monitor.in_use.difference(named)
  prove every id: SensorId { not lasting.has(id) or ledger.explains(id, batch) }
  contradictions_break(ledger, healthy, batch)
  prove every equation in monitor.equations { not contradicts(equation, healthy, batch) }
}

proof fn rest_do_not_span(monitor: Monitor, missing: SensorSet, suspects: SensorSet) {
  spec (sensors, min_volume, present) =
    (monitor.sensors, monitor.min_volume, monitor.present(missing))

  require monitor.has_unverified(missing)
  require every id in 0..max_sensors { not monitor.is_unverified(id, missing) or suspects.has(id) }

  claim not has_solid_triple(sensors, present.difference(suspects), min_volume)

  prove every id in 0..max_sensors {
    if monitor.is_unverified(id, missing) {
      not has_solid_triple(sensors, present.difference(suspects), min_volume)
    }
  } by {
    more_sensors_still_span(
      sensors,
      present.difference(suspects),
      present.difference(SensorSet.only(id)),
      min_volume,
    )
  }
}

// Whether some sensor in use has been faulty, if anybody is under suspicion.
spec fn is_suspicion_founded(monitor: Monitor, history: [Sample], since: Since, time: Int) -> Bool {
  opaque

  monitor.under_suspicion.is_empty() or not are_good_since(monitor.in_use, history, since, 0, time)
}

proof fn were_good_before(good: SensorSet, history: [Sample], since: Since, time: Int) {
  require every id: SensorId { since[id] <= time }
  claim if are_good_since(good, history, since, 0, time + 1) {
    are_good_since(good, history, since, 0, time)
  }
}

// While all the sensors in use are good, neither the evidence nor an old suspicion names one.
proof fn good_sensors_raise_no_suspicion(flight: Flight) {
  require flight.is_ready()

  spec monitor = flight.monitor
  spec sample = flight.history[flight.time]
  claim if are_good_since(monitor.in_use, flight.history, flight.since, 0, flight.time + 1) {
    monitor.under_suspicion.is_empty()
      and not monitor.without(sample.missing).ledger(:whole).sees_fault(pad(sample.readings))
  }

  were_good_before(monitor.in_use, flight.history, flight.since, flight.time)
  good_equations_hold_in(flight, :whole, monitor.in_use)
  gap_shows_no_more(monitor, sample.missing, pad(sample.readings))
}

proof fn suspicion_stays_founded(flight: Flight, after: Monitor) {
  spec before = flight.monitor

  require flight.is_ready()
  require after.under_suspicion.is_empty() or after.in_use == before.in_use
  require after.under_suspicion.is_empty()
    or not before.under_suspicion.is_empty()
    or before.without(flight.history[flight.time].missing)
      .ledger(:whole)
      .sees_fault(pad(flight.history[flight.time].readings))

  claim is_suspicion_founded(after, flight.history, flight.since, flight.time + 1)

  good_sensors_raise_no_suspicion(flight)
}
