// Damages the rows that have a leak's gas in them, and leaves their methane readable.
import system { FakeDisk }
import ./app { App }
import ./geometry { Place }
import ./high_street { passes, two_streets }
import ./logfile { LogFile }
import ./reading { Methane, Reading, header }
import ./trips { csv_row, final_report }
import ./tube { Delay }

with Fs, Disk = FakeDisk.new()

fn app_of(rows: [Text], delay: Delay = 0s) -> App {
  Fs.files["van.csv"] = copy "{header}\n{rows.join("\n")}\n".bytes
  var app = App.new(two_streets(), delay), log = LogFile.new()
  while log.read_more("van.csv") {}
  for row in log.rows { app.add_row(row) }
  app
}

// Returns the report's lines before those about the streets.
fn report_of(rows: [Text]) -> List<Text> {
  lines = final_report(app_of(rows))
  copy lines[..lines.find_where(line => line.starts_with("street")) else lines.size]
}

type Damage = no_wind | no_fix

fn damaged(row: Reading, damage: Damage) -> Text {
  csv_row(match damage {
    :no_wind => Reading { ..row, wind_speed: 999.0 }
    :no_fix => Reading { ..row, place: Place { latitude: 0.0, longitude: 0.0 } }
  })
}

// Returns passes from 09:30, each with one of these readings at 500 m.
fn passes_with(readings: [Methane], step: Int) -> List<Reading> {
  passes(readings.size, (pass, east) => if east == 500 { readings[pass - 1] } else { 2000 }, step)
    .map(row => Reading { ..row, time: row.time + 9h + 30m })
}

// The van does 8 m/s, and the rows at 500 m on the last two passes are damaged.
fn three_passes(readings: [Methane], damage: Damage) -> List<Text> {
  log = passes_with(readings, 4)
  var rows = log.map(row => csv_row(row))
  for index in [600, 1000] { rows[index] = damaged(log[index], damage) }
  rows
}

test "a leak isn't written off because its rows have no wind or no position" {
  (damage, reason) = each((Damage.no_wind, "wind"), (Damage.no_fix, "position"))
  skipped = "Skipped 2 rows. Line 1002: it has no valid {reason}."
  expect report_of(three_passes([50_000, 40_000, 30_000], damage)) == [
    "1 suspect 1 0 +48.00",
    skipped,
    "Couldn't place 2 readings with gas. The most was 40.00 ppm, at 09:35:00Z.",
  ]
  expect report_of(three_passes([50_000, 2000, 2000], damage)) == ["1 vehicle 1 2 +48.00", skipped]
}

test "gas in a skipped row makes no peak, and is counted once however often the log repeats" {
  log = passes_with([50_000], 5)
  var rows = log.map(row => csv_row(row))
  rows[160] = damaged(log[160], :no_wind)
  unplaced = "Couldn't place 1 reading with gas. The most was 50.00 ppm, at 09:31:20Z."
  expect report_of(rows)
    == ["No peaks were found.", "Skipped 1 row. Line 162: it has no valid wind.", unplaced]
  expect report_of(rows + rows).last() == unplaced

  // No row is used between the two.
  expect report_of(rows[..161] + rows[..161]).last() == unplaced
}
