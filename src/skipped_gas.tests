// Damages the rows that have a leak's gas in them, and leaves their methane readable.
import ./geometry { Place }
import ./reading { Methane, Reading }
import ./helpers/high_street { two_streets }
import ./helpers/logs { csv_row, later, passes }
import ./helpers/replays { surveyed_csv }
import ./helpers/reports { Report }

fn findings_of_csv(rows: [Text]) -> List<Text> {
  Report.of(surveyed_csv(rows, map: two_streets())).findings()
}

// Those that `are_counted` have a valid time, and no valid wind or position.
table Damage    | are_counted: Bool {
  no_wind       | true
  no_bearing    | true
  no_fix        | true
  off_the_globe | true
  wild_fix      | false
  old_time      | false
  no_time       | false
}

fn damaged(row: Reading, damage: Damage) -> Text {
  csv_row(match damage {
    :no_wind => Reading { ..row, wind_speed: 999.0 }
    :no_fix => Reading { ..row, place: Place { latitude: 0.0, longitude: 0.0 } }
    :no_bearing => Reading { ..row, wind_from: -1.0 }
    :off_the_globe => Reading { ..row, place: Place { ..row.place, latitude: 91.0 } }
    :wild_fix => Reading { ..row, place: Place { ..row.place, latitude: 52.0 } }
    :old_time => Reading { ..row, time: row.time - 1h }
    :no_time => return "?{csv_row(row)}"
  })
}

// Returns passes from 09:30, each with one of these readings at 500 m.
fn passes_with(readings: [Methane], step: Int) -> List<Reading> {
  log = passes(
    readings.size,
    (pass, east) => if east == 500 { readings[pass - 1] } else { 2000 },
    step,
  )
  later(log, 9h + 30m)
}

// The van does 8 m/s, and the rows at 500 m on the last two passes are damaged.
fn three_passes(readings: [Methane], damage: Damage) -> List<Text> {
  log = passes_with(readings, 4)
  var rows = log.map(row => csv_row(row))
  for index in [600, 1000] { rows[index] = damaged(log[index], damage) }
  rows
}

test "a leak isn't written off because its rows have no wind or no position" {
  (damage, reason) = each((Damage.no_wind, "wind"), (Damage.no_fix, "position"))
  skipped = "Skipped 2 rows. Line 1002: it has no valid {reason}."
  expect findings_of_csv(three_passes([50_000, 40_000, 30_000], damage)) == [
    "1 suspect 1 0 +48.00",
    skipped,
    "Couldn't place 2 readings with gas. The most was 40.00 ppm, at 09:35:00Z.",
  ]
  expect findings_of_csv(three_passes([50_000, 2000, 2000], damage))
    == ["1 vehicle 1 2 +48.00", skipped]
}

test "gas in a skipped row makes no peak, and is counted once however often the log repeats" {
  log = passes_with([50_000], 5)
  var rows = log.map(row => csv_row(row))
  rows[160] = damaged(log[160], :no_wind)
  unplaced = "Couldn't place 1 reading with gas. The most was 50.00 ppm, at 09:31:20Z."
  expect findings_of_csv(rows)
    == ["No peaks were found.", "Skipped 1 row. Line 162: it has no valid wind.", unplaced]
  expect findings_of_csv(rows + rows).last() == unplaced

  // No row is used between the two.
  expect findings_of_csv(rows[..161] + rows[..161]).last() == unplaced
}

table Pace | step: Int {
  slow     | 2
  usual    | 4
  quick    | 5
}

type Seconds = Int where 0 <= it <= 2
type Offset = Int where -6 <= it <= 6
type Gas = Int where 2200 <= it <= 60_000

// A pass has gas this many rows after the one at 500 m, and that row is damaged.
data Miss { offset: Offset, gas: Gas, damage: Damage }

test "gas in a skipped row never passes for clean air, and makes no peak or side" (
  pace: Pace,
  misses: (Miss, Miss),
  delay: Seconds,
) {
  log = passes_with([50_000, 2000, 2000], pace.step)
  var with_gas = log.map(row => csv_row(row)), without = copy with_gas
  for count, miss in [misses.0, misses.1] {
    index = (2400 + 1600 * count) / pace.step + miss.offset
    with_gas[index] = damaged(Reading { ..log[index], methane: miss.gas }, miss.damage)
    without[index] = damaged(log[index], miss.damage)
  }

  app = surveyed_csv(with_gas, 1s * delay, two_streets())
  plain = surveyed_csv(without, 1s * delay, two_streets())
  expect app.area(1).outcomes() == [:peak, :unclear, :unclear]
  expect app.survey.evidence.peaks == plain.survey.evidence.peaks and app.sides == plain.sides
  expect app.skipped == plain.skipped and app.skipped?.count == 2

  counted = [misses.0, misses.1].filter(miss => miss.damage.are_counted).map(miss => miss.gas)
  expect (app.survey.unplaced_gas?.readings.size else 0) == counted.size
  expect app.survey.unplaced_gas.map(gas => Int(gas.highest)) == counted.max().map(gas => Int(gas))
  expect plain.survey.unplaced_gas is none
}

test "gas that's skipped just after the first row from a gap spoils the pass that follows" {
  // The log resumes at 585 m on the second pass, out of reach, and then loses its rows down to 555
  // m.
  log = passes_with([50_000, 2000], 5)
  lost = log[464..470].map(row => damaged(Reading { ..row, methane: 9000 }, :no_wind))
  rows = log.map(row => csv_row(row))
  expect surveyed_csv(rows[..400] + rows[463..464] + lost + rows[470..]).area(1).outcomes()
    == [:peak, :unclear]
}
