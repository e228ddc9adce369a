// The steps of the proofs about glitches that are ridden out.
part of parity

// A residual that's within the noise is within the drift limit too. So with no evidence, a batch
// breaks just the equations in which it's beyond the noise.
proof fn only_contradictions_break(monitor: Monitor, batch: Batch) {
  claim every at, equation in monitor.equations {
    monitor.without_evidence().ledger(:whole).breaks(at, batch)
      == contradicts(equation, monitor.in_use, batch)
  }
}

proof fn batch_alone_shows_no_more(monitor: Monitor, batch: Batch) {
  spec alone = monitor.without_evidence().ledger(:whole)
  claim alone.sees_fault(batch)
    == any equation in monitor.equations { contradicts(equation, monitor.in_use, batch) }
  claim if alone.sees_fault(batch) { monitor.ledger(:whole).sees_fault(batch) }
  claim every id: SensorId {
    if monitor.ledger(:whole).explains(id, batch) { alone.explains(id, batch) }
  }
}

proof fn lost_batch_shows_nothing(monitor: Monitor, batch: Batch, missing: SensorSet) {
  require missing.has_all(monitor.in_use)
  claim not monitor.without(missing).ledger(:whole).sees_fault(batch)
  claim not monitor.is_doubtful(batch, missing) and not monitor.rides_out(batch, missing)
}

// Setting evidence back brings none of it nearer to its limit, and sets none of it apart.
proof fn lost_batch_brings_no_relapse(before: Monitor, after: Monitor, batch: Batch) {
  require after.equations == before.equations, after.in_use == before.in_use
  require before.ledger(:whole).becomes(batch, before.in_use, after.dossier.whole)
  require before.ledger(:since_suspects)
    .becomes(batch, before.in_use, after.ledger(:since_suspects).evidence)
  require before.dossier.since_suspects.is_apart or not after.dossier.since_suspects.is_apart
  claim before.could_relapse() or not after.could_relapse()
}
