// Draws presses of v into a survey, and compares it with the same readings' without them.
import json
import ./app { App }
import ./area { Area, Status }
import ./geojson { feature_collection }
import ./logfile { Row }
import ./helpers/high_street { two_streets }
import ./helpers/logs { passes }
import ./helpers/replays { surveyed }
import ./helpers/reports { Report }

type Pass = Int where 1 <= it <= 4

// The last two are near enough to share an area.
table Spot | east: Int {
  early    | 100
  middle   | 500
  late     | 900
  beside   | 920
}

// The navigator chooses an area and presses v, this many quarters of the way along a pass.
data Press { pass: Pass, quarters: Quarters, choice: u8 }

type Quarters = Int where 0 <= it < 4
type Puffs = List<(Pass, Spot)> where it.size <= 6
type Presses = List<Press> where it.size <= 8

fn Press.row(self) -> Int { 320 * (@pass - 1) + 80 * (@quarters + 1) }

// `called` has the areas that v was pressed on an odd number of times.
fn is_marked(measured: Area, called: Set<Int>) -> Bool {
  called.has(measured.number) and measured.peak_passes() == 1
}

fn check_outputs(app: App, unmarked: App, called: Set<Int>) {
  areas = unmarked.survey.evidence.areas
  marked = areas.filter(area => is_marked(area, called)).map(area => area.number)
  report = Report.of(app)
  features =
    json.parse(feature_collection(app)).at("features").list(each => each.at("properties").json())
  for area in areas {
    status = if marked.has(area.number) { Status.vehicle } else { area.status() }
    row = report.area_row(area.number)
    expect row[1] == status.name and row[2..] == Report.of(unmarked).area_row(area.number)[2..]
    expect features.first_where(each => each.contains("\"area\":{area.number},")) is some(saved)
      and saved.contains("\"status\":\"{status.name}\"")
      and saved.contains("marked") == marked.has(area.number)
  }

  named = report.lines.filter(line => line.starts_with("Marked by the crew")).flat_map(line => {
    line.words().filter_map(word => word.trim_chars(ascii_set(",.")).to_int())
  })

  expect named == marked
  expect not (app.advice is some(advice) and marked.has(advice.area))
}

test "marks change only statuses, are always named, and leave no trace once they're off" (
  first: Spot,
  puffs: Puffs,
  presses: Presses,
) {
  log = passes(4, (pass, east) => {
    has_puff = (pass == 1 and east == first.east)
      or puffs.any(((on, spot)) => on == pass and spot.east == east)
    if has_puff { 3500 } else { 2000 }
  })

  var app = App.new(two_streets(), 0s), called = Set<Int>()
  for index, reading in log {
    app.add_row(Row { line: index + 2, content: :reading(reading) })
    for press in presses {
      count = app.survey.evidence.areas.size
      if press.row() != index or count == 0 { continue }

      number = 1 + press.choice % count
      app.selected = number
      app.toggle_mark()
      if called.has(number) { called.swap_remove(number) } else { called.add(number) }
    }
  }

  app.finish()
  app.update_advice_and_coverage()
  unmarked = surveyed(log)
  check_outputs(app, unmarked, called)

  for number in called {
    app.selected = number
    app.toggle_mark()
  }

  app.selected = none
  expect app == unmarked
}
