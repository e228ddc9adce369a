// The laws that go beyond the claims of any one call. Each is the claims of a function that makes
// the real calls, and that only proofs use. flight.stet defines the sensors' true errors and the
// craft's true motion, and the steps of the proofs are in proofs/.
//
// 1. Good sensors are safe: check_good_sensors, run, run_after_unexplained_fault and
//    run_with_glitches.
// 2. Faults are caught: outlook_in_use, check_error, follow_jump, check_drift,
//    check_drift_among_faults and follow_drift.
// 3. Limits that no batch came under cost no evidence: change_limits.
// 4. Twins stay twins, whatever is ignored or ridden out: check_twins and ride_out_or_lose.
part of parity

// 1. Good sensors are safe.

spec fn are_good(sensors: [Sensor], good: SensorSet, history: [Sample]) -> Bool {
  every id: SensorId {
    if good.has(id) { id < sensors.size and is_good(id, history, 0, history.size) }
  }
}

spec fn is_scene(monitor: Monitor, good: SensorSet, history: [Sample]) -> Bool {
  is_complete(monitor.sensors, history) and are_good(monitor.sensors, good, history)
}

spec fn is_all_but_one(in_use: SensorSet, good: SensorSet) -> Bool {
  any bad: SensorId { good.union(SensorSet.only(bad)).has_all(in_use) }
}

// Whether the good sensors would span all three axes without any one of them.
spec fn has_spare(sensors: [Sensor], good: SensorSet, min_volume: MinVolume) -> Bool {
  opaque

  every id: SensorId {
    if good.has(id) {
      has_solid_triple(sensors, good.difference(SensorSet.only(id)), min_volume)
    }
  }
}

// Checks the next batch of any flight. It doesn't matter what a sensor read before it was last
// restored, which readings have been lost, or how the limits have changed.
internal fn Flight.check_good_sensors(edit self, good: SensorSet) -> Report {
  proved require @is_ready()

  spec start = old self
  spec in_use = start.monitor.in_use

  // If all the sensors in use are good, none is removed or suspected.
  claim if good == in_use and start.are_good_throughout(good, @time) {
    result.healthy == in_use.difference(start.history[start.time].missing)
      and result.suspects.is_empty()
      and result.removed == start.monitor.removed
  }

  // No good one is removed if there's at most one other in use, or the good ones have one to spare.
  claim if start.are_good_since_unexplained(good, @time)
      and (is_all_but_one(in_use, good)
        or has_spare(start.monitor.sensors, good, start.monitor.min_volume)) {
    @monitor.in_use.has_all(good) and result.removed.intersection(good).is_empty()
  }

  // These carry the proof of `run` from one batch to the next.
  claim @time == start.time + 1 and @history == start.history
  claim @monitor.sensors == start.monitor.sensors
    and @monitor.min_volume == start.monitor.min_volume
  claim in_use.has_all(@monitor.in_use) and result.removed == @monitor.removed
  claim if result.removed == start.monitor.removed { @monitor.in_use == in_use }

  proof good_sensors_raise_no_suspicion(self)
  proof good_sensors_are_kept(self, good)
  @check()
}

// Sets up a monitor, checks each batch of the history under its own limits, and returns the last
// report.
internal fn run(
  sensors: [Sensor],
  min_volume: MinVolume,
  tolerance: Tolerance,
  history: [Sample],
  good: SensorSet,
) -> Report? fails SetupError {
  proved require is_complete(sensors, history) and are_good(sensors, good, history)

  spec all = SensorSet.first(sensors.size)
  spec is_safe = is_all_but_one(all, good) or has_spare(sensors, good, min_volume)

  // If all the sensors are good, none is removed or suspected.
  claim if succeeds and result is some(report) and good == all {
    report.removed.is_empty() and report.suspects.is_empty()
  }

  // No good one is removed if there's just one other sensor, or the good ones have one to spare.
  claim if succeeds and result is some(report) and is_safe {
    report.removed.intersection(good).is_empty()
  }

  var flight = Flight.new(sensors, min_volume, tolerance, history), last: Report? = none
  for time in 0..history.size {
    invariant flight.time == time and flight.history == history
    invariant flight.monitor.min_volume == min_volume
    invariant all.has_all(flight.monitor.in_use)
    invariant if is_safe { flight.monitor.in_use.has_all(good) }
    invariant if good == all {
      flight.monitor.in_use == all and flight.monitor.removed.is_empty()
    }

    flight.get_ready()
    prove point_alike(history[time].sensors, sensors)
      and flight.monitor.sensors == history[time].sensors
    proof spares_are_alike(sensors, flight.monitor.sensors, good, min_volume)
    proof good_in_part(sensors, good, history, flight.since, 0, time)
    proof good_in_part(sensors, good, history, flight.since, flight.blame_since, time)
    last = flight.check_good_sensors(good)
  }

  last
}

// Checks a batch whose fault no one sensor explains and isn't ridden out, and then each batch of
// the history under its own limits. The monitor may have been through anything, and the good
// sensors need only be good in the history.
internal fn run_after_unexplained_fault(
  edit monitor: Monitor,
  first: [i32],
  first_missing: SensorSet,
  history: [Sample],
  good: SensorSet,
) fails SetupError {
  proved require first.size == monitor.sensors.size
    and SensorSet.first(first.size).has_all(first_missing)
  proved require monitor.finds_unexplained(pad(first), first_missing)
  proved require is_scene(monitor, good, history) and monitor.in_use.has_all(good)

  spec start = old monitor
  spec is_safe =
    is_all_but_one(start.in_use, good) or has_spare(start.sensors, good, start.min_volume)

  // If all the sensors in use are good from then on, nobody is removed.
  claim if good == start.in_use { monitor.removed == start.removed }

  // No good one is removed if there's just one other in use, or the good ones have one to spare.
  claim if is_safe {
    monitor.in_use.has_all(good) and monitor.removed.intersection(good).is_empty()
  }

  _ = monitor.check(first, first_missing)
  run_from_blank(
    edit monitor,
    history,
    glitches: history.map(sample => sample.readings),
    good: good,
  )
}

// Sets up a monitor, checks each batch of the history under its own limits, and returns the sensors
// that were removed. But where a glitch would make a doubtful batch or be ridden out, the monitor
// gets that instead. A glitch can be in any number of sensors, and the good ones need only be good
// in the history.
internal fn run_with_glitches(
  sensors: [Sensor],
  min_volume: MinVolume,
  tolerance: Tolerance,
  history: [Sample],
  glitches: [List<i32>],
  good: SensorSet,
) -> SensorSet fails SetupError {
  proved require is_complete(sensors, history) and are_good(sensors, good, history)
  proved require glitches.size == history.size
    and every glitch in glitches { glitch.size == sensors.size }

  spec all = SensorSet.first(sensors.size)
  spec is_safe = is_all_but_one(all, good) or has_spare(sensors, good, min_volume)

  // No good one is removed if there's at most one other sensor, or the good ones have one to spare.
  claim if succeeds and is_safe { result.intersection(good).is_empty() }

  var monitor = Monitor.new(sensors, min_volume, tolerance)
  run_from_blank(edit monitor, history, glitches, good)
  monitor.removed
}

// 2. Faults are caught.

// The laws below hold of whatever an outlook promises, so this one says that it promises enough.
internal fn outlook_in_use(monitor: Monitor, id: SensorId) -> Outlook {
  require id < monitor.sensor_count(), monitor.in_use.has(id)

  spec others = monitor.in_use.difference(SensorSet.only(id))
  spec do_others_span = has_solid_triple(monitor.sensors, others, monitor.min_volume)

  // A failure can be detected if the others span all three axes, and identified if they would
  // without any one of them.
  claim if do_others_span { result is :detectable(_) | :identifiable(_) }
  claim if do_others_span and has_spare(monitor.sensors, others, monitor.min_volume) {
    result is :identifiable(_)
  }

  proof if do_others_span {
    is_exposed_among_good(monitor, monitor.in_use, id)
    if has_spare(monitor.sensors, others, monitor.min_volume) { spare_tells_apart(monitor, id) }
  }

  monitor.outlook(id)
}

// Checks the next batch of any flight, in which one sensor may have a large error.
internal fn Flight.check_error(edit self, id: SensorId) -> Report {
  require id < @monitor.sensor_count()
  proved require @is_ready()

  spec start = old self
  spec outlook = start.monitor.outlook(id)
  spec size_of_error = error(id, start.history[start.time]).abs()

  // What a report calls identifiable has that outlook.
  claim if result.identifiable.has(id) { @monitor.outlook(id) is :identifiable(_) }

  // An error of the outlook's size is caught in the batch that has it, if that's a full one. If
  // the last report promised that, no fault that was reported earlier can get in the way. An
  // identifiable sensor is only a suspect if it has room for a strike, and is otherwise removed.
  claim if start.is_next_full()
      and (start.are_others_good(id, @time) or start.is_promised(id, @time)) {
    match outlook {
      :identifiable(size) if size_of_error >= size.error * whole_count => if start.monitor.has_room(
        id
      ) {
        result.suspects.has(id)
      } else {
        result.removed.has(id)
      }
      :detectable(size) if size_of_error >= size.error * whole_count =>
        result.suspects.has(id) or result.removed.has(id)
      else => true
    }
  }

  proof if @is_next_full()
      and (@are_others_good(id, @time + 1) or @is_promised(id, @time + 1))
      and outlook is :identifiable(size) | :detectable(size)
      and size_of_error >= size.error * whole_count {
    error_is_caught(self, id, outlook)
  }

  report = @check()
  proof identifiable_is_checked(@monitor.equations, @monitor.in_use, id)
  report
}

// Checks the batches of any flight up to `end`, or until the sensor is removed, and returns their
// motions. The last report called that sensor identifiable, and it has now jumped.
internal fn Flight.follow_jump(
  edit self,
  id: SensorId,
  size: FaultSize,
  end: Size,
) -> List<Motion> {
  require @time <= end <= @history.size, id < @monitor.sensor_count()
  proved require has_limits(@monitor.sensors, @history, @time, end)
  proved require @is_promised(id, end) and @monitor.outlook(id) == :identifiable(size)
  proved require every time in @time..end {
    not @monitor.has_gap(@history[time].missing)
      and error(id, @history[time]).abs() >= size.error * whole_count
  }

  spec start = old self
  spec others = start.monitor.in_use.difference(SensorSet.only(id))
  spec room = Int(start.monitor.tally.tolerance.strikes) - start.monitor.strikes(id)

  // It's removed in the batch after it runs out of room, so within `strikes` + 1.
  claim @time == min(start.time + room + 1, end) and result.size == @time - start.time
  claim @monitor.removed.has(id) or result.size <= room

  // Every motion, from the first, is that of all the others.
  claim every at, motion in result {
    start.monitor.is_motion_of(others, motion, pad(start.history[start.time + at].readings))
  }

  var motions = List<Motion>()
  while @time < end {
    invariant start.time <= @time <= end and motions.size == @time - start.time
    invariant @monitor.strikes(id) == start.monitor.strikes(id) + motions.size
    invariant @history == start.history and @monitor.in_use == start.monitor.in_use

    // A glitch that's ridden out doesn't undo what the last report promised.
    invariant @promised == start.promised
      and @since == start.since
      and @quiet_since == start.quiet_since

    prove @is_promised(id, @time + 1)
    report = @check_jump(id, size)
    motions.push(report.motion)
    if not report.rode_out { break }
  }

  motions
}

// Checks the next batch of any flight, in which one sensor may have been drifting.
internal fn Flight.check_drift(edit self, drift: Drift) -> Report {
  require drift.id < @monitor.sensor_count()
  proved require @is_ready()

  spec start = old self
  spec id = drift.id
  spec in_use = start.monitor.in_use
  spec outlook = start.monitor.outlook(id)

  // A drift that keeps up the outlook's size is caught in every batch once it has lasted.
  claim if start.are_others_good(id, @time) and start.blame_since <= drift.from {
    match outlook {
      :identifiable(size) if start.has_lasted(drift, in_use, size.drift) => result.removed.has(id)
      :detectable(size) if start.has_lasted(drift, in_use, size.drift) =>
        result.suspects.has(id) or result.removed.has(id)
      else => true
    }
  }

  proof if @are_others_good(id, @time + 1) and @blame_since <= drift.from {
    lasting_drift_is_caught(self, drift, outlook)
  }

  @check()
}

// The same, but any number of other sensors may be faulty too, and only the good ones have to be
// good, and only since the drift began.
internal fn Flight.check_drift_among_faults(edit self, drift: Drift, good: SensorSet) -> Report {
  require drift.id < @monitor.sensor_count()
  proved require @is_ready()

  spec start = old self
  spec among = good.union(SensorSet.only(drift.id))
  spec outlook = outlook_for(start.monitor.sensors, start.monitor.equations, among, drift.id)
  spec is_witnessed = are_good_since(good, start.history, start.since, drift.from, start.time + 1)

  // A drift that the good sensors alone would notice is reported for as long as it lasts.
  claim if is_witnessed
      and outlook is :identifiable(size) | :detectable(size)
      and start.has_lasted(drift, among, size.drift) {
    not result.suspects.is_empty() or result.removed != start.monitor.removed
  }

  proof if is_witnessed
      and outlook is :identifiable(size) | :detectable(size)
      and @has_lasted(drift, among, size.drift) {
    witnessed_drift_is_seen(self, drift, good, outlook)
  }

  @check()
}

// Checks the batches of any flight up to `end`, or until the drifting sensor is removed. It is
// removed if its errors add up to the outlook's drift for each batch and an allowance besides,
// however unevenly they come, so long as those batches are full, none is ridden out, and no
// limits change.
internal fn Flight.follow_drift(
  edit self,
  drift: Drift,
  size: FaultSize,
  allowance: Int,
  end: Size,
) {
  require drift.from == @time <= end <= @history.size, drift.id < @monitor.sensor_count()
  proved require has_limits(@monitor.sensors, @history, @time, end)
  proved require @monitor.outlook(drift.id) == :identifiable(size)
  proved require every time in @time..end { not @monitor.has_gap(@history[time].missing) }
  proved require @are_others_lastingly_good(drift.id, end)
    and @monitor.is_allowance(drift.id, allowance)
  proved require drift.surplus(@history, size.drift, @time, end) >= allowance * whole_count

  claim @time <= end
  claim @monitor.removed.has(drift.id) or (@time < end and not @is_next_counted())

  spec start = old self
  while @time < end {
    // So the batch that first reaches the allowance ends a stretch that has kept up the rate.
    invariant every earlier in drift.from..=@time {
      drift.surplus(start.history, size.drift, drift.from, earlier) < allowance * whole_count
    }

    invariant @since == start.since
      and @blame_since == start.blame_since
      and @full_since == start.full_since

    next = @history[@time]
    if @monitor.diagnose_glitch(pad(next.readings), next.missing) is not none { return }

    spec before = self
    proof others_stay_good(start, self, drift.id, end)
    proof first_surplus_has_lasted(self, drift, size, allowance)
    proof lasting_drift_is_caught(self, drift, :identifiable(size))
    proof lone_fault_spares_others(self, drift.id)
    proof unfold Flight.check
    _ = @check()
    if @monitor.removed.has(drift.id) { return }
    proof sets_are_equal(@monitor.in_use, before.monitor.in_use)
  }
}

// 3. Limits that no batch came under cost no evidence.

data Change { id: SensorId, noise: u32, drift: DriftLimit? }

// Tries any changes of limits between two batches. Each kind of evidence then goes by the limits of
// the last batch and those that are now in force, and by none that came in between.
internal fn change_limits(edit monitor: Monitor, changes: [Change]) {
  require every change in changes { change.id < monitor.sensor_count() }
  proved require not monitor.has_new_limits

  spec start = old monitor
  claim start.carries_to(monitor)

  for change in changes {
    // Every change starts from the same checkpoint, so none builds on the one before it.
    invariant monitor.sensors.size == start.sensors.size
      and monitor.last_batch() == start.last_batch()
    invariant start.carries_to(monitor)

    spec before = monitor
    monitor.set_limits(change.id, change.noise, change.drift) catch _ { continue }
    proof if monitor.sensors[change.id] != before.sensors[change.id] {
      carrying_skips_changes(start, before, monitor)
    }
  }
}

spec fn Monitor.carries_to(self, next: Monitor) -> Bool {
  every kind: Kind {
    @ledger(kind).carries_to(next.ledger(kind), @sensors, next.sensors)
  }
}

// 4. Twins stay twins.

// Whether two monitors differ only in their tallies, their checkpoints and the evidence of
// equations that are out of use. A check drops the checkpoint, and restoring a sensor clears that
// evidence before it's used again.
spec fn are_twins(a: Monitor, b: Monitor) -> Bool {
  a.sensors == b.sensors
    and a.min_volume == b.min_volume
    and a.equations == b.equations
    and a.plans == b.plans
    and a.in_use == b.in_use
    and a.removed == b.removed
    and a.under_suspicion == b.under_suspicion
    and every kind: Kind { a.ledger(kind).is_like(b.ledger(kind)) }
}

spec fn Ledger.is_like(self, other: Ledger) -> Bool {
  @equations == other.equations
    and @in_use == other.in_use
    and @evidence.size == @equations.size
    and other.evidence.size == @equations.size
    and every at, equation in @equations {
      if @in_use.has_all(equation.involved) { @evidence[at] == other.evidence[at] }
    }
}

spec fn agree_on(chosen: SensorSet, a: Batch, b: Batch) -> Bool {
  every id in 0..max_sensors { not chosen.has(id) or a[id] == b[id] }
}

// What a sensor that's missing or out of use reads has no effect on this report, or on a later one.
// Nor has the tally, except on whether a glitch is ridden out.
internal fn check_twins(
  edit a: Monitor,
  edit b: Monitor,
  of_a: [i32],
  of_b: [i32],
  missing: SensorSet,
) -> (Report, Report) {
  proved require are_twins(a, b) and of_a.size == a.sensors.size and of_b.size == b.sensors.size
  proved require SensorSet.first(a.sensors.size).has_all(missing)
  proved require agree_on(a.present(missing), pad(of_a), pad(of_b))
  proved require a.tally == b.tally
    or a.rides_out(pad(of_a), missing) == b.rides_out(pad(of_b), missing)

  claim result.0 == result.1 and are_twins(a, b)
  claim if old a.tally == old b.tally { a.tally == b.tally }

  spec (was_a, was_b) = (a, b)
  proof twins_ride_out_alike(a, b, pad(of_a), pad(of_b), missing)
  (first, second) = (a.check(of_a, missing), b.check(of_b, missing))
  spec call_a = Check { before: was_a, batch: pad(of_a), missing, report: first }
  spec call_b = Check { before: was_b, batch: pad(of_b), missing, report: second }
  proof twins_blame_alike(call_a, call_b, a, b)
  proof twins_stay_twins(call_a, call_b, a, b)
  proof twins_report_alike(call_a, call_b, a, b)
  (first, second)
}

// A glitch that's ridden out leaves no mark but on the tally. The monitor is still the twin of one
// that lost that whole batch, so by check_twins it goes on in the same way.
internal fn ride_out_or_lose(edit a: Monitor, edit b: Monitor, glitch: [i32], missing: SensorSet) {
  proved require are_twins(a, b) and glitch.size == a.sensors.size
  proved require SensorSet.first(glitch.size).has_all(missing) and a.rides_out(pad(glitch), missing)

  claim are_twins(a, b)

  spec (was_a, was_b, batch) = (a, b, pad(glitch))
  all = SensorSet.first(glitch.size)
  proof lost_batch_shows_nothing(b, batch, all)
  prove every equation in a.equations { not equation.involved.is_empty() }
  _ = a.check(glitch, missing)
  lost = b.check(glitch, all)
  proof sets_are_equal(b.in_use, was_b.in_use)
  prove lost.healthy.is_empty() and lost.suspects.is_empty()
  proof sets_are_equal(b.under_suspicion, was_b.under_suspicion)
  prove every kind: Kind { a.ledger(kind).is_like(b.ledger(kind)) } by {
    (from_a, from_b) = (was_a.ledger(kind), was_b.ledger(kind))
    lost_batches_are_alike(from_a, from_b, a.ledger(kind), b.ledger(kind), batch, all)
  }
}
