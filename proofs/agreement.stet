// The steps of the proof that the sensors which a motion is fitted to are never far apart.
part of parity

// A batch that's beyond the noise breaks an equation whatever its evidence is.
proof fn contradictions_break(ledger: Ledger, chosen: SensorSet, batch: Batch) {
  require ledger.evidence.size == ledger.equations.size, ledger.in_use.has_all(chosen)
  claim every at, equation in ledger.equations {
    if contradicts(equation, chosen, batch) { ledger.breaks(at, batch) }
  }
}

proof fn unnamed_nearly_agree(monitor: Monitor, batch: Batch, named: SensorSet) {
  spec (whole, since_unexplained) = (monitor.ledger(:whole), monitor.ledger(:since_unexplained))
  spec rest = monitor.in_use.difference(named)

  require every id: SensorId {
    named.has(id) == is_named(whole, since_unexplained, id, batch)
  }

  claim nearly_agree(monitor.equations, rest, batch)

  excerpt_shows_no_more(monitor, batch)
  contradictions_break(whole, rest, batch)
  contradictions_break(since_unexplained, rest, batch)
  alone = whole.lone_sensors(batch, max_sensors)
  if whole.is_unexplained(batch)
      and not alone.is_empty()
      and nearly_agree(monitor.equations, monitor.in_use.difference(alone), batch) {
    sets_are_equal(named, alone)
  } else {
    prove every equation in monitor.equations { not contradicts(equation, rest, batch) }
  }
}

proof fn unresolved_fault_is_small(monitor: Monitor, batch: Batch, suspects: SensorSet) {
  spec (whole, since_unexplained) = (monitor.ledger(:whole), monitor.ledger(:since_unexplained))

  require not whole.is_unexplained(batch),
    not suspects.is_empty(),
    monitor.are_identifiable(suspects)
  require every id: SensorId {
    suspects.has(id) == is_named(whole, since_unexplained, id, batch)
      and since_unexplained.clears(id, batch)
  }

  claim nearly_agree(monitor.equations, monitor.in_use, batch)

  contradictions_break(since_unexplained, monitor.in_use, batch)
  if since_unexplained.sees_fault(batch) {
    prove every id: SensorId {
      if suspects.has(id) { is_small_fault(monitor.equations, monitor.in_use, id, batch) }
    } by {
      suspect_is_vouched_for(since_unexplained, id, batch)
    }
  }
}

// If another sensor explains the fault too, an equation that tells the two apart holds.
proof fn suspect_is_vouched_for(ledger: Ledger, id: SensorId, batch: Batch) {
  require ledger.evidence.size == ledger.equations.size, ledger.sees_fault(batch)
  require ledger.clears(id, batch), is_identifiable(ledger.equations, ledger.in_use, id)
  claim ledger.vouches_for(id, batch)
}
