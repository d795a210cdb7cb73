// Pins the answers that README.md gives as limits, so that a change to one of them is noticed.
import ./geojson { feature_collection }
import ./reading { Methane, Reading }
import ./streets { Street }
import ./helpers/high_street { clean_passes, passes_after_a_puff, passes_with_puffs, two_streets }
import ./helpers/logs { csv_row, drive, east_to, later, passes, reading_at }
import ./helpers/replays { areas_over, surveyed, surveyed_csv }
import ./helpers/reports { Report, findings_of }
import ./helpers/samples { at, origin }

fn puff_at_500(east: Int) -> Methane {
  if east == 500 { 3500 } else { 2000 }
}

fn with_wind(rows: [Reading], from: F64, speed: F64 = 3.0) -> List<Reading> {
  rows.map(row => Reading { ..row, wind_from: from, wind_speed: speed })
}

test "gas in a row with a wild fix isn't counted, and leaves its side clear" {
  var log = clean_passes(1)
  log[160] = Reading { ..log[160], place: at(500, 300).on_globe(origin), methane: 50_000 }
  report = Report.of(surveyed(log))
  expect report.findings() == [
    "No peaks were found.",
    "Skipped 1 row. Line 162: its time or place is far from the rows around it.",
  ]
  expect report.streets()[0] == "High Street 995 0 995"
}

test "passes through a high background count as clean" {
  log = passes(3, (pass, east) => if pass == 1 { puff_at_500(east) } else { 6000 })
  report = Report.of(surveyed(log))
  expect report.findings() is ["1 vehicle 1 2 +1.50", high]
    and high.starts_with("High background: 6.00 ppm")
  expect report.streets()[0] == "High Street 0 995 995"
}

test "a main can be written off from the next street" {
  corners = [(-300, 0), (1300, 0), (1300, 70), (-300, 70), (1300, 70)]
  log = drive(corners, (leg, east) => if leg == 1 { puff_at_500(east) } else { 2000 })
  expect findings_of(log[..321] + with_wind(log[321..], 180.0)) == ["1 vehicle 1 2 +1.50"]
}

test "a peak in a calm isn't cleared from its own street" {
  log = passes_after_a_puff(3)
  in_turn = with_wind(log[..321], 0.0, 0.1) + log[321..641] + with_wind(log[641..], 180.0)
  expect findings_of(in_turn) == ["1 suspect 1 0 +1.50"]
}

test "waiting doesn't end a pass, so the van has to go further before it turns" {
  (turn, area) = each((630, "1 suspect 1 0 +1.50"), (750, "1 confirmed 2 0 +1.50"))
  log = drive([(-300, 0), (turn, 0), (-300, 0)], (_, east) => puff_at_500(east))
  stop = (turn + 300) / 5
  waiting = List.filled_by(120, count => reading_at(500ms * (stop + count), turn, 2000))
  expect findings_of(log[..stop] + waiting + later(log[stop..], 1m)) == [area]
}

test "a street that's in the map twice is counted twice" {
  var map = two_streets()
  map.streets.push(Street.new("High Street", [at(995, 0), at(0, 0)]))
  expect Report.of(surveyed(clean_passes(1), map: map)).streets()
    == ["High Street 1990 0 1990", "Not reached: 1 street, 990 m.", "Clear: 40% of 4970 m."]
}

test "the file has no warning of gas that couldn't be placed" {
  var rows = clean_passes(2).map(row => csv_row(row))
  rows[480] = csv_row(Reading { ..reading_at(240s, 500, 50_000), wind_speed: 999.0 })
  app = surveyed_csv(rows, map: two_streets())
  expect app.survey.unplaced_gas?.highest == 50_000
  expect feature_collection(app) == feature_collection(surveyed(clean_passes(2)))
}

test "a break in the log can join two days into one pass" {
  log = passes_with_puffs(1)
  expect findings_of(log[..181] + later(log[130..], 24h)) == ["1 suspect 1 0 +1.50"]
}

test "the plume that a survey starts in is lost if the log has a gap as the van pulls away" {
  (has_gap, finding) = each((false, "1 suspect 1 0 +0.90"), (true, "No peaks were found."))
  parked = List.filled_by(120, count => reading_at(500ms * count, 500, 2900))
  away = drive([(500, 0), (1300, 0)], (_, east) => {
    if east <= 510 { 2900 } else if has_gap and east < 570 { none } else { 2000 }
  })

  expect findings_of(parked + later(away, 1m)) == [finding]
}

test "a GPS that holds its last fix misplaces gas" {
  var log = passes(1, (_, east) => if east == 650 { 50_000 } else { 2000 })
  for edit row in log[80..200] { row.place = at(100, 0).on_globe(origin) }
  expect areas_over(surveyed(log), 100, 30) == ["suspect 1 0 +48.00"]
}

test "a leak is missed just after the background falls" {
  log = passes(1, (_, east) => if east < 300 { 2500 } else if east == 500 { 2600 } else { 2000 })
  expect findings_of(log) == ["No peaks were found."]
}

test "parking in a plume overnight can lose its peak" {
  evening = drive([(-300, 0), (500, 0)], (_, east) => if east >= 495 { 2500 } else { 2000 })
  morning = drive([(500, 0), (1300, 0)], (_, _) => 2300)
  expect findings_of(evening + later(morning, 14h)) == ["No peaks were found."]
}

test "parking while the air gets cleaner can make a peak" {
  parked = List.filled_by(7200, second => reading_at(1s * second, 0, 2300 - second / 24))
  expect findings_of(parked + later(east_to(1000, _ => 2000), 2h)) is [area]
    and area.starts_with("1 suspect 1 0")
}
