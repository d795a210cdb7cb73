// Logs of trips back and forth along one street, at any speed and rate of logging.
import time
import ../app { App }
import ../logfile { Row }
import ../reading { Methane, Reading }
import ../report { summary }
import ../streets { StreetMap }
import ../tube { Delay }
import ./samples { at, origin }

// The street runs east from 0 m, and there's a row every `step` meters and every `interval`.
pub data Trip { length: Int = 1320, passes: Int = 1, step: Int = 10, interval: Duration = 1s }

// Returns a reading from this long after midnight, in a north wind.
pub fn reading_at(elapsed: Duration, east: Int, methane: Methane) -> Reading {
  Reading {
    time: Moment.epoch() + elapsed,
    place: at(east, 0).on_globe(origin),
    wind_from: 0.0,
    wind_speed: 3.0,
    methane,
  }
}

// Returns a reading as the logger writes it, with the usual columns.
pub fn csv_row(row: Reading) -> Text {
  "{time.format(row.time)},{row.place.latitude},{row.place.longitude},"
    + "{row.wind_from},{row.wind_speed},{F64(row.methane) / 1000.0}"
}

// `air` takes the pass, from 1, and the meters east. It returns none to leave that row out.
pub fn Trip.log(self, air: fn(Int, Int) -> Methane?) -> List<Reading> {
  steps = @length / @step
  var readings = List<Reading>()
  for count in 0..steps * @passes {
    pass = count / steps + 1
    east = @step * if pass % 2 == 1 { count % steps } else { steps - count % steps }
    if air(pass, east) is some(methane) {
      readings.push(reading_at(@interval * count, east, methane))
    }
  }

  readings
}

pub fn parked_log(seconds: Int, methane: Methane) -> List<Reading> {
  List.filled_by(seconds, second => reading_at(1s * second, 0, methane))
}

// Returns the state after these rows of a live log, whose header is line 1.
pub fn app_after(log: [Reading], delay: Delay = 0s, map: StreetMap = StreetMap {}) -> App {
  var app = App.new(map, delay)
  for index, reading in log {
    app.add_row(Row { line: index + 2, content: :reading(reading) })
  }

  app
}

// Returns the report's lines, with no heading, and with each area only as far as its ppm.
pub fn report_of(log: [Reading], delay: Delay = 0s) -> List<Text> {
  final_report(app_after(log, delay))
}

pub fn final_report(take app: App) -> List<Text> {
  app.finish()
  summary(app).lines().filter(line => not line.starts_with("area")).map(line => {
    if line[0].is_digit() { line.words().list().first_items(5).join(" ") } else { "{line}" }
  })
}
