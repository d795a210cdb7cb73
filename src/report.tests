import ./reading { Methane, Reading }
import ./survey { Survey }
import ./helpers/high_street { passes_after_a_puff }
import ./helpers/logs { east_to, parked_log, passes, reading_at }
import ./helpers/replays { app_after }
import ./helpers/reports { findings_of }
import ./helpers/samples { at }
import ./helpers/van { Van }

type Second = Int where 0 <= it <= 60
type Meters = Int where 0 <= it <= 500
type Speed = Int where 0 <= it <= 15
type Upsets = List<Upset> where it.size <= 3

// From `start`, for this many seconds, the logger is off or else the GPS is thrown.
data Upset { start: Second, seconds: Second, throw: Meters? }

test "all the gas in a log is in the report, as a peak or else as a warning" (
  upsets: Upsets,
  speed: Speed,
  puff: Second,
  seconds_after: Second,
) {
  var van = Van { ..Van.new(), survey: Survey.new(none, each(3s, 10m)) }
  van.drive_to(0)
  for second in 0..=puff + seconds_after {
    upset = upsets.first_where(each => each.start <= second < each.start + each.seconds)
    van.is_logging = upset is none or upset?.throw is not none
    van.gps_error = at(0, upset?.throw else 0)
    van.east += speed
    van.breathe(if second == puff { 30_000 } else { 2000 })
  }

  var app = App { survey: van.survey, streets: [] }
  app.finish()
  report = summary(app)
  told = ["+28.00", "30.00 ppm"].count(text => report.contains(text))
  expect told == if van.log.contains(",30\n") { 1 } else { 0 }
}

// Returns the line for a background that got to this level at the row's time and place.
fn high_line(level: Methane, row: Reading) -> Text {
  "High background: {ppm(level)} ppm at {clock_time(row.time)}, "
    + "{row.place.latitude.to_fixed(5)}, {row.place.longitude.to_fixed(5)}. It may be a leak."
}

test "long plumes that are taken for the background are reported, each within its own 600 m" {
  log = east_to(5000, east => match east {
    1000..=1600 => 10_000
    3000..=3600 => 6000
    else => 2000
  })

  lines = findings_of(log)
  expect lines.size == 3 and lines[0] == "No peaks were found."
  expect log[100..161].any(row => lines[1] == high_line(10_000, row))
  expect log[300..361].any(row => lines[2] == high_line(6000, row))
}

test "gas that a survey starts in is reported, whether the van stays or drives off" {
  (log, level) = each(
    (parked_log(600, 40_000), "40.00"),
    (east_to(3000, east => if east <= 200 { 10_000 } else { 2000 }), "10.00"),
  )
  expect findings_of(log) == [
    "No peaks were found.",
    "High background: {level} ppm at 00:00:00Z, 51.50000, -0.10000. It may be a leak.",
  ]
}

test "a district is high from 3 ppm, and its leaks are still found" {
  air: Methane = each(2990, 3000, 4500)
  leak: Methane = air + 2000
  log = passes(2, (_, east) => if east is 1000 | 2000 { leak } else { air }, 10, 1s, (0, 3000))

  areas: List<Text> = ["1 confirmed 2 0 +2.00", "2 confirmed 2 0 +2.00"]
  high = "High background: {ppm(air)} ppm at 00:00:00Z, 51.50000, -0.10000. It may be a leak."
  expect findings_of(log) == if air == 2990 { areas } else { areas + [high] }
}

// These are on either side of each threshold.
table Level  | methane: Methane {
  clean      | 2000
  under_end  | 2799
  at_end     | 2800
  under_high | 2999
  high       | 3000
  under_gas  | 3299
  gas        | 3300
  rich       | 40_000
}

// What happens to the track before a leg of a log.
table Join | wait: Duration | meters: Int {
  unbroken | 0s             | 0
  gap      | 6s             | 0
  night    | 10h            | 500
  throw    | 0s             | 300
  back     | 0s             | -300
  far_away | 0s             | 60_000
}

type Rows = Int where 2 <= it <= 70

data Leg { join: Join, rows: Rows, speed: Speed, level: Level }

type Legs = List<Leg> where it.size <= 3

fn log_of(legs: [Leg]) -> List<Reading> {
  var log = List<Reading>(), elapsed = 0s, east = 0
  for leg in legs {
    (elapsed, east) = (elapsed + leg.join.wait, east + leg.join.meters)
    for _ in 0..leg.rows {
      log.push(reading_at(elapsed, east, leg.level.methane))
      (elapsed, east) = (elapsed + 1s, east + leg.speed)
    }
  }

  log
}

test "no survey that used a reading of 3.3 ppm reads as an all-clear" (
  before: Legs,
  leg: Leg,
  after: Legs,
) {
  log = log_of(before + [Leg { ..leg, level: each(Level.gas, Level.rich) }] + after)
  expect findings_of(log, each(0s, 3s, 10m)).any(line => {
    line[0].is_digit() or line.starts_with("High background") or line.starts_with("Couldn't place")
  })
}

test "a high stretch ends only under 2.8 ppm, and is placed where its highest air was taken in" {
  dip: Methane = each(2799, 2800)
  log = east_to(3300, step: 11, air: east => match east {
    0..=1099 => 3000
    1100..=2199 => dip
    else => 3050
  })

  // Row 230 is the 31st with 3.05 ppm, so it tips the median of 61.
  delay = each(0, 3)
  last = high_line(3050, log[230 - delay])
  expected: List<Text> = if dip == 2799 { [high_line(3000, log[0]), last] } else { [last] }
  expect findings_of(log, 1s * delay)[1..] == expected
}

test "with no background, every unplaced reading of 3.3 ppm is gas" {
  expect findings_of(parked_log(5, 3299), 10m) == ["No peaks were found."]
  expect findings_of(parked_log(5, 3300), 10m) == [
    "No peaks were found.",
    "Couldn't place 5 readings with gas. The most was 3.30 ppm, at 00:00:00Z.",
  ]
}

test "a survey that starts afresh far away keeps the gas that it had met" {
  parked = Leg { join: :unbroken, rows: 2, speed: 0, level: :clean }
  far_away = Leg { ..parked, join: :far_away }
  unplaced = "Couldn't place 2 readings with gas. The most was 40.00 ppm"

  log = log_of([Leg { ..parked, level: :rich }, far_away])
  expect findings_of(log)[1..] == [high_line(40_000, log[0])]
  expect findings_of(log, 3s)[1..] == ["{unplaced}, at 00:00:00Z."]

  in_doubt = log_of([parked, Leg { ..parked, join: :throw, level: :rich }, far_away])
  expect findings_of(in_doubt)[1..] == ["{unplaced}, at 00:00:02Z."]
}

test "the marked areas are named straight after the table, in order of number" {
  (chosen, line) = each(
    (List.filled(1, 3), "Marked by the crew: area 3."),
    ([10, 1, 4], "Marked by the crew: areas 1, 4, 10."),
  )
  var app = app_after(east_to(3300, east => {
    if east > 0 and east % 300 == 0 { 6000 } else { 4000 }
  }))

  expect not summary(app).contains("Marked")
  for number in chosen {
    app.selected = number
    app.toggle_mark()
  }

  expect summary(app).lines()[11..] is [marks, high]
    and marks == line
    and high.starts_with("High background")
}

// README.md gives these two as limits.
test "an analyzer that's stuck reads as clean air, and rows over 5 s apart are all skipped" {
  expect findings_of(passes_after_a_puff(3)) == ["1 vehicle 1 2 +1.50"]

  expect findings_of(east_to(1320, _ => 2000, interval: 5s)) == ["No peaks were found."]
  expect findings_of(east_to(1320, _ => 2000, interval: 5001ms)) == [
    "No readings were used.",
    "Skipped 132 rows. Line 133: its time or place is far from the rows around it.",
  ]
}
