// Counts the glitches that each sensor has been suspected of, and forgives them in time.
import ./sensor_set { SensorId, SensorSet, max_sensors }

pub data Tolerance {
  strikes: u32,  // The most that a sensor may hold. With 0, no glitch is ridden out.
  calm: Calm,    // A sensor loses a strike each time that it has been healthy in this many reports.
}

pub type Calm = u32 where it >= 1

pub const no_tolerance = Tolerance { strikes: 0, calm: 1 }

pub data Standing {
  strikes: u32 = 0,
  calm_reports: u32 = 0,  // Toward losing the next strike. It's 0 if there's none to lose.
}

pub type Tally {
  pub readonly tolerance: Tolerance,
  pub readonly standings: [Standing; max_sensors],
}
  claim every id in 0..max_sensors {
    Standing { strikes, calm_reports } = @standings[id]
    strikes <= @tolerance.strikes
      and calm_reports < @tolerance.calm
      and (strikes > 0 or calm_reports == 0)
  }

pub fn Tally.new(tolerance: Tolerance) -> Tally {
  claim result.tolerance == tolerance
  claim every id: SensorId { result.standings[id] == Standing {} }

  Tally { tolerance, standings: [Standing {}; max_sensors] }
}

// Whether each of these sensors can take another strike.
pub fn Tally.has_room_for(self, suspects: SensorSet) -> Bool {
  claim result == every id in 0..max_sensors {
    if suspects.has(id) { @standings[id].strikes < @tolerance.strikes }
  }

  for id in 0..max_sensors {
    if suspects.has(id) and @standings[id].strikes >= @tolerance.strikes { return false }
  }

  true
}

// Takes note of one report. A sensor that's in neither set is missing or out of use.
pub fn Tally.record(edit self, healthy: SensorSet, suspects: SensorSet, rode_out: Bool) {
  proved require not rode_out or @has_room_for(suspects)

  claim @follows(old self, healthy, suspects, rode_out)

  // This only saves time, since nobody holds a strike.
  if @tolerance.strikes == 0 { return }
  for id in 0..max_sensors {
    Standing { strikes, calm_reports } = @standings[id]
    if suspects.has(id) {
      @standings[id] = Standing { strikes: if rode_out { strikes + 1 } else { strikes } }
    } else if healthy.has(id) and strikes > 0 {
      @standings[id] = if calm_reports + 1 == @tolerance.calm {
        Standing { strikes: strikes - 1 }
      } else {
        Standing { strikes, calm_reports: calm_reports + 1 }
      }
    }
  }
}

pub fn Tally.clear(edit self, id: SensorId) {
  claim @tolerance == old @tolerance
  claim every other: SensorId {
    @standings[other] == if other == id { Standing {} } else { (old @standings)[other] }
  }

  @standings[id] = Standing {}
}

// Whether this is what one more report makes of the earlier tally, by README.md and NOTES.md.
pub spec fn Tally.follows(
  self,
  earlier: Tally,
  healthy: SensorSet,
  suspects: SensorSet,
  rode_out: Bool,
) -> Bool {
  @tolerance == earlier.tolerance and every id in 0..max_sensors {
    (was, now) = (earlier.standings[id], @standings[id])
    if suspects.has(id) {
      now.strikes == was.strikes + (if rode_out { 1 } else { 0 }) and now.calm_reports == 0
    } else if not healthy.has(id) or was.strikes == 0 {
      now == was
    } else if was.calm_reports + 1 < @tolerance.calm {
      now.strikes == was.strikes and now.calm_reports == was.calm_reports + 1
    } else {
      now.strikes == was.strikes - 1 and now.calm_reports == 0
    }
  }
}
