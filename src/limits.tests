// Pins the answers that README.md gives as limits, so that a change to one of them is noticed.
import ./reading { Methane, Reading }
import ./streets { Street }
import ./helpers/high_street { clean_passes, passes_after_a_puff, two_streets }
import ./helpers/logs { drive, later, passes, reading_at }
import ./helpers/replays { surveyed }
import ./helpers/reports { Report, findings_of }
import ./helpers/samples { at, origin }

fn puff_at_500(east: Int) -> Methane {
  if east == 500 { 3500 } else { 2000 }
}

fn with_wind(rows: [Reading], from: F64, speed: F64 = 3.0) -> List<Reading> {
  rows.map(row => Reading { ..row, wind_from: from, wind_speed: speed })
}

test "gas in a row with a wild fix isn't counted, and leaves its side clear" {
  var log = clean_passes(1)
  log[160] = Reading { ..log[160], place: at(500, 300).on_globe(origin), methane: 50_000 }
  report = Report.of(surveyed(log))
  expect report.findings() == [
    "No peaks were found.",
    "Skipped 1 row. Line 162: its time or place is far from the rows around it.",
  ]
  expect report.streets()[0] == "High Street 995 0 995"
}

test "passes through a high background count as clean" {
  log = passes(3, (pass, east) => if pass == 1 { puff_at_500(east) } else { 6000 })
  report = Report.of(surveyed(log))
  expect report.findings() is ["1 vehicle 1 2 +1.50", high]
    and high.starts_with("High background: 6.00 ppm")
  expect report.streets()[0] == "High Street 0 995 995"
}

test "a main can be written off from the next street" {
  corners = [(-300, 0), (1300, 0), (1300, 70), (-300, 70), (1300, 70)]
  log = drive(corners, (leg, east) => if leg == 1 { puff_at_500(east) } else { 2000 })
  expect findings_of(log[..321] + with_wind(log[321..], 180.0)) == ["1 vehicle 1 2 +1.50"]
}

test "a peak in a calm isn't cleared from its own street" {
  log = passes_after_a_puff(3)
  in_turn = with_wind(log[..321], 0.0, 0.1) + log[321..641] + with_wind(log[641..], 180.0)
  expect findings_of(in_turn) == ["1 suspect 1 0 +1.50"]
}

test "waiting doesn't end a pass, so the van has to go further before it turns" {
  (turn, area) = each((630, "1 suspect 1 0 +1.50"), (750, "1 confirmed 2 0 +1.50"))
  log = drive([(-300, 0), (turn, 0), (-300, 0)], (_, east) => puff_at_500(east))
  stop = (turn + 300) / 5
  waiting = List.filled_by(120, count => reading_at(500ms * (stop + count), turn, 2000))
  expect findings_of(log[..stop] + waiting + later(log[stop..], 1m)) == [area]
}

test "a street that's in the map twice is counted twice" {
  var map = two_streets()
  map.streets.push(Street.new("High Street", [at(995, 0), at(0, 0)]))
  expect Report.of(surveyed(clean_passes(1), map: map)).streets()
    == ["High Street 1990 0 1990", "Not reached: 1 street, 990 m.", "Clear: 40% of 4970 m."]
}
