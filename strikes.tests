const first = SensorSet { bits: 1 }
const nobody = SensorSet {}

// The strikes that sensor 0 holds after each report. In a report it gets a strike (x), is a suspect
// without one (s), is healthy (h), or is missing (-).
fn strikes_after(tolerance: Tolerance, reports: Str) -> Text {
  var tally = Tally.new(tolerance), held = ""
  for report in reports.bytes {
    suspects = if report is 'x' | 's' { first } else { nobody }
    tally.record(if report == 'h' { first } else { nobody }, suspects, rode_out: report == 'x')
    held.add_int(tally.standings[0].strikes)
  }

  held
}

const three = Tolerance { strikes: 3, calm: 3 }

test "a sensor loses one strike for each calm, and earns no credit while it has none" {
  expect strikes_after(three, "xxhhhhhhhhxhhh") == "12221110001110"
  expect strikes_after(Tolerance { strikes: 3, calm: 1 }, "xxhhh") == "12100"
}

test "the count starts again when a sensor is a suspect, with or without a strike" {
  expect strikes_after(three, "xhhshhh") == "1111110"
  expect strikes_after(three, "xhhxhhh") == "1112221"
}

test "the count pauses while a sensor is neither healthy nor a suspect" {
  expect strikes_after(three, "xhh----h") == "11111110"
}

test "there's room for a strike only if every suspect has some" {
  var tally = Tally.new(Tolerance { strikes: 1, calm: 5 })
  tally.record(nobody, SensorSet.of([7]), rode_out: true)
  expect tally.has_room_for(SensorSet.first(7)) and not tally.has_room_for(SensorSet.of([0, 7]))
  expect not Tally.new(no_tolerance).has_room_for(first)

  tally.clear(7)
  expect tally.has_room_for(SensorSet.first(8))
}

test "the largest tolerance is counted to its end" {
  most = u32.max_value()
  var tally = Tally {
    tolerance: Tolerance { strikes: most, calm: most },
    standings: [Standing { strikes: most - 1, calm_reports: most - 1 }; max_sensors],
  }

  tally.record(SensorSet.only(1), first, rode_out: true)
  expect tally.standings[0] == Standing { strikes: most } and not tally.has_room_for(first)
  expect tally.standings[1] == Standing { strikes: most - 2 }
}
