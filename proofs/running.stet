// The steps of the laws about a run that starts with no firm evidence, as it does after setup or an
// unexplained fault. A removal has to follow from that evidence, and it takes nothing from
// glitches.
part of parity

// Checks each batch of the history under its own limits. But where a glitch would make a doubtful
// batch or be ridden out, the monitor gets that instead.
fn run_from_blank(edit monitor: Monitor, history: [Sample], glitches: [List<i32>], good: SensorSet)
    fails SetupError {
  proved require is_scene(monitor, good, history) and monitor.in_use.has_all(good)
  proved require monitor.ledger(:firm).is_blank() and not monitor.has_new_limits
  proved require glitches.size == history.size
    and every glitch in glitches { glitch.size == monitor.sensors.size }

  spec start = old monitor
  spec is_safe =
    is_all_but_one(start.in_use, good) or has_spare(start.sensors, good, start.min_volume)
  claim if is_safe { monitor.in_use.has_all(good) }
  claim if good == start.in_use { monitor.removed == start.removed }

  spec since = from_setup
  spec var floor = 0
  for time in 0..history.size {
    invariant 0 <= floor <= time
      and monitor.ledger(:firm).is_at_most_replay(monitor.sensors, history, since, floor, time)
    invariant point_alike(monitor.sensors, start.sensors) and monitor.min_volume == start.min_volume
    invariant start.in_use.has_all(monitor.in_use) and not monitor.has_new_limits
    invariant if is_safe { monitor.in_use.has_all(good) }

    adopt_limits(edit monitor, history, proof_only(floor), time)
    missing = history[time].missing
    is_glitch = monitor.is_doubtful(pad(glitches[time]), missing)
      or monitor.diagnose_glitch(pad(glitches[time]), missing) is not none
    readings = if is_glitch { glitches[time][..] } else { history[time].readings[..] }

    // The firm evidence clears each good sensor in this batch.
    spec (before, batch) = (monitor, pad(readings))
    proof spares_are_alike(start.sensors, monitor.sensors, good, start.min_volume)
    prove if good == start.in_use { is_all_but_one(monitor.in_use, good) and is_safe } by {
      prove good.union(SensorSet.only(0)).has_all(start.in_use)
    }

    proof good_in_part(start.sensors, good, history, since, floor, time)
    proof good_equations_hold(monitor, monitor.ledger(:firm), good, history, since, floor, time)
    proof good_are_cleared(monitor, monitor.ledger(:firm), good, batch)
    proof full_batch_excludes_nobody(monitor, missing)
    _ = monitor.check(readings, missing)
    proof if good == start.in_use { sets_are_equal(monitor.in_use, before.in_use) }

    // It's still no more than the history's errors add up to.
    spec is_unexplained = before.finds_unexplained(batch, missing)
    spec (was, now) = (before.ledger(:firm), monitor.ledger(:firm))
    proof if is_unexplained {
      blank_is_at_most_replay(now, monitor.sensors, history, since, time + 1)
    } else {
      uncounted = before.uncounted(batch, before.lost(batch, missing))
      stays_at_most_replay(before, was, now, batch, uncounted, history, since, floor, time)
    }

    spec floor = if is_unexplained { time + 1 } else { floor }
  }
}

// Gives the monitor the limits of this batch of the history.
fn adopt_limits(edit monitor: Monitor, history: [Sample], floor: ProofOnly<Int>, time: Int)
    fails SetupError {
  proved require is_complete(monitor.sensors, history) and 0 <= floor <= time < history.size
  proved require not monitor.has_new_limits
  proved require monitor.ledger(:firm)
    .is_at_most_replay(monitor.sensors, history, from_setup, floor, time)

  spec start = old monitor
  spec since = from_setup
  claim monitor.in_use == start.in_use and monitor.removed == start.removed
  claim monitor.min_volume == start.min_volume
  claim if succeeds {
    monitor.sensors == history[time].sensors
      and is_complete(monitor.sensors, history)
      and monitor.ledger(:firm).is_at_most_replay(monitor.sensors, history, since, floor, time)
  }

  for id, declared in history[time].sensors {
    invariant point_alike(monitor.sensors, start.sensors)
    invariant every done in 0..id { monitor.sensors[done] == history[time].sensors[done] }
    invariant monitor.last_batch() == start.last_batch()
    invariant monitor.rewound()
      .ledger(:firm)
      .is_at_most_replay(start.sensors, history, since, floor, time)
    invariant monitor.ledger(:firm).is_at_most_replay(monitor.sensors, history, since, floor, time)

    // Each change keeps the evidence within what the errors have spent.
    spec before = monitor
    monitor.set_limits(id, declared.noise, declared.drift)
    proof if monitor.sensors[id] != before.sensors[id] {
      (was, now) = (before.rewound().ledger(:firm), monitor.ledger(:firm))
      replay_carries(start.sensors, monitor.sensors, was, now, history, since, floor, time)
    }
  }
}
