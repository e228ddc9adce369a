// The steps of the proof that a flight's evidence stays between what its readings and its errors
// add up to, whichever call is made.
part of parity

// The batches that a flight has had. Its fields are as in a Flight.
spec data Past { history: [Sample], since: Since, blame_since: Int, quiet_since: Int, time: Int }

// The first batch that this kind of evidence covers.
spec fn Past.floor(self, kind: Kind) -> Int {
  match kind {
    :whole => 0
    :since_unexplained | :firm => @blame_since
    :since_suspects => @quiet_since
  }
}

spec fn Past.justifies(self, monitor: Monitor, sensors: [Sensor]) -> Bool {
  every kind: Kind {
    monitor.ledger(kind).is_at_most_replay(sensors, @history, @since, @floor(kind), @time)
  }
}

spec fn Past.justifies_checkpoint(self, monitor: Monitor) -> Bool {
  opaque

  @justifies(monitor.rewound(), monitor.checkpoint.sensors)
}

spec fn Past.is_counted_by(self, monitor: Monitor, full_since: Int) -> Bool {
  every kind: Kind {
    monitor.ledger(kind).is_at_least_replay(@history, @since, max(@floor(kind), full_since), @time)
  }
}

proof fn excluding_keeps_replays(flight: Flight, after: Monitor) {
  spec (before, past) = (flight.monitor, flight.past())

  require identical(after, Monitor {
    ..before,
    in_use: after.in_use,
    under_suspicion: after.under_suspicion,
  })

  require before.in_use.has_all(after.in_use)

  claim past.justifies(after, after.sensors) and past.is_counted_by(after, flight.full_since)
  claim if after.has_new_limits { past.justifies_checkpoint(after) }

  Past { history, since, time, .. } = past
  prove every kind: Kind {
    after.ledger(kind).is_at_most_replay(after.sensors, history, since, past.floor(kind), time)
      and after.ledger(kind)
        .is_at_least_replay(history, since, max(past.floor(kind), flight.full_since), time)
  } by {
    (was, now, floor) = (before.ledger(kind), after.ledger(kind), past.floor(kind))
    replay_narrows(after.sensors, was, now, history, since, floor, time)
  }

  if after.has_new_limits {
    sensors = after.checkpoint.sensors
    prove every kind: Kind {
      after.rewound()
        .ledger(kind)
        .is_at_most_replay(sensors, history, since, past.floor(kind), time)
    } by {
      (was, now) = (before.rewound().ledger(kind), after.rewound().ledger(kind))
      replay_narrows(sensors, was, now, history, since, past.floor(kind), time)
    }
  }
}

proof fn restoring_keeps_replays(flight: Flight, after: Monitor, since: Since, id: SensorId) {
  spec before = flight.monitor

  require after.sensors == before.sensors, after.equations == before.equations
  require after.has_new_limits == before.has_new_limits,
    after.checkpoint.sensors == before.checkpoint.sensors
  require after.dossier.is_cleared_from(before.dossier, before.equations, id)
  require after.checkpoint.dossier.is_cleared_from(before.checkpoint.dossier, before.equations, id)
  require every other: SensorId {
    other == id or after.in_use.has(other) == before.in_use.has(other)
  }

  require every other: SensorId {
    since[other] == if other == id { flight.time } else { flight.since[other] }
  }

  spec next = Past { ..flight.past(), since }
  claim next.justifies(after, after.sensors) and next.is_counted_by(after, flight.full_since)
  claim if after.has_new_limits { next.justifies_checkpoint(after) }

  each_kind_restarts(flight, before, after, before.sensors, since, id)
  each_kind_restarts(
    flight,
    before.rewound(),
    after.rewound(),
    before.checkpoint.sensors,
    since,
    id,
  )
}

proof fn each_kind_restarts(
  flight: Flight,
  before: Monitor,
  after: Monitor,
  sensors: [Sensor],
  since: Since,
  id: SensorId,
) {
  require after.equations == before.equations,
    after.dossier.is_cleared_from(before.dossier, before.equations, id)
  require every other: SensorId {
    other == id or after.in_use.has(other) == before.in_use.has(other)
  }

  require every other: SensorId {
    since[other] == if other == id { flight.time } else { flight.since[other] }
  }

  spec past = flight.past()
  spec next = Past { ..past, since }
  claim if past.justifies(before, sensors) { next.justifies(after, sensors) } by {
    prove every kind: Kind {
      after.ledger(kind)
        .is_at_most_replay(sensors, past.history, since, past.floor(kind), past.time)
    } by {
      (was, now, floor) = (before.ledger(kind), after.ledger(kind), past.floor(kind))
      replay_restarts(sensors, was, now, id, past.history, past.since, since, floor, past.time)
    }
  }

  claim if past.is_counted_by(before, flight.full_since) {
    next.is_counted_by(after, flight.full_since)
  } by {
    prove every kind: Kind {
      floor = max(past.floor(kind), flight.full_since)
      after.ledger(kind).is_at_least_replay(past.history, since, floor, past.time)
    } by {
      (was, now) = (before.ledger(kind), after.ledger(kind))
      floor = max(past.floor(kind), flight.full_since)
      replay_restarts(sensors, was, now, id, past.history, past.since, since, floor, past.time)
    }
  }
}

proof fn new_limits_keep_replays(flight: Flight, after: Monitor) {
  spec (last, was, past) = (flight.monitor.rewound(), after.checkpoint.sensors, flight.past())

  require after.has_new_limits, after.checkpoint == flight.monitor.last_batch()
  require every kind: Kind {
    last.ledger(kind).carries_to(after.ledger(kind), was, after.sensors)
  }

  claim past.justifies(after, after.sensors) and past.justifies_checkpoint(after)
  claim past.is_counted_by(after, past.time)

  Past { history, since, time, .. } = past
  prove every kind: Kind {
    after.ledger(kind).is_at_most_replay(after.sensors, history, since, past.floor(kind), time)
      and after.rewound()
        .ledger(kind)
        .is_at_most_replay(was, history, since, past.floor(kind), time)
      and after.ledger(kind).is_at_least_replay(history, since, time, time)
  } by {
    (earlier, now) = (last.ledger(kind), after.ledger(kind))
    replay_carries(was, after.sensors, earlier, now, history, since, past.floor(kind), time)
    empty_replay_is_counted(now, history, since, time)
  }
}

// The batch is the flight's next, unless it's a glitch that's ridden out.
proof fn checking_keeps_replays(flight: Flight, call: Check, after: Monitor) {
  spec (before, batch, report) = (flight.monitor, call.batch, call.report)

  require flight.is_ready(), identical(call.before, before)
  require report.rode_out
    or (batch == pad(flight.history[flight.time].readings)
      and call.missing == flight.history[flight.time].missing)
  require call.rides_out_by_the_rules(after),
    call.keeps_the_evidence(after),
    call.changes_nothing_else(after)

  spec time = flight.time + 1
  spec has_suspects = not report.suspects.is_empty() and not report.rode_out
  spec is_full = not before.has_gap(call.missing) and not report.rode_out
  spec full_since = if is_full { flight.full_since } else { time }
  spec next = Past {
    ..flight.past(),
    blame_since: if before.finds_unexplained(batch, call.missing) {
      time
    } else {
      flight.blame_since
    },
    quiet_since: if has_suspects { time } else { flight.quiet_since },
    time,
  }

  claim next.justifies(after, before.sensors) and next.is_counted_by(after, full_since)

  (history, since) = (flight.history, flight.since)
  full_batch_excludes_nobody(before, call.missing)
  prove every kind: Kind {
    after.ledger(kind).is_at_most_replay(before.sensors, history, since, next.floor(kind), time)
      and after.ledger(kind)
        .is_at_least_replay(history, since, max(next.floor(kind), full_since), time)
  } by {
    (was, now, floor) = (before.ledger(kind), after.ledger(kind), next.floor(kind))
    empty_replay_is_counted(now, history, since, time)
    if floor == time {
      blank_is_at_most_replay(now, before.sensors, history, since, time)
    } else {
      lost = before.lost(batch, call.missing)
      uncounted = if kind == :firm { before.uncounted(batch, lost) } else { lost }
      stays_at_most_replay(before, was, now, batch, uncounted, history, since, floor, flight.time)
      if is_full {
        stays_at_least_replay(was, now, history, since, max(floor, full_since), flight.time)
      }
    }
  }
}
