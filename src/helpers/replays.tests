// Runs a whole log through the program, with no terminal.
import system { FakeDisk }
import ../app { App }
import ../logfile { LogFile, Row }
import ../reading { Reading, header }
import ../report { ppm }
import ../streets { StreetMap }
import ../tube { Delay }
import ./high_street { two_streets }
import ./samples { at }

// Returns the state after these rows of a live log, whose header is line 1.
pub fn app_after(log: [Reading], delay: Delay = 0s, map: StreetMap = StreetMap {}) -> App {
  var app = App.new(map, delay)
  for index, reading in log {
    app.add_row(Row { line: index + 2, content: :reading(reading) })
  }

  app
}

// Returns the state at the end of a replay of this log.
pub fn surveyed(log: [Reading], delay: Delay = 0s, map: StreetMap = two_streets()) -> App {
  finished(app_after(log, delay, map))
}

// Returns the state at the end of a replay of a file that has these rows under the usual header.
pub fn surveyed_csv(rows: [Text], delay: Delay = 0s, map: StreetMap = StreetMap {}) -> App {
  var disk = FakeDisk.new(), log = LogFile.new()
  disk.files["van.csv"] = copy "{header}\n{rows.join("\n")}\n".bytes
  with Fs, Disk = take disk {
    while log.read_more("van.csv") {}
  }

  var app = App.new(map, delay)
  for row in log.rows { app.add_row(row) }
  finished(app)
}

fn finished(take app: App) -> App {
  app.finish()
  app.update_advice_and_coverage()
  app
}

// Returns the status, peaks, clean passes and ppm of each area that has a spot among its likely
// ground.
pub fn areas_over(app: App, east: Int, north: Int) -> List<Text> {
  areas = app.survey.evidence.areas
  areas.filter(area => area.footprint.likely.has(at(east, north).cell())).map(area => {
    "{area.status().name} {area.peak_passes()} {area.clean_passes()} +{ppm(area.strongest)}"
  })
}
