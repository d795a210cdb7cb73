// Passes along High Street, which has Back Lane 200 m to its north, for tests of the sides.
import ../app { App }
import ../reading { Methane, Reading }
import ../report { ppm }
import ../streets { Street, StreetMap }
import ../tube { Delay }
import ./logs { app_after, reading_at }
import ./samples { at, origin }

pub fn two_streets() -> StreetMap {
  StreetMap {
    origin,
    streets: [
      Street.new("High Street", [at(0, 0), at(995, 0)]),
      Street.new("Back Lane", [at(0, 200), at(495, 200)]),
    ],
  }
}

// Returns passes between 300 m west and 1,300 m east, in a north wind. `air` takes the pass,
// from 1, and the meters east. It returns none to leave that row out.
pub fn passes(
  count: Int,
  air: fn(Int, Int) -> Methane?,
  step: Int = 5,
  interval: Duration = 500ms,
) -> List<Reading> {
  steps = 1600 / step
  var log = List<Reading>()
  for row in 0..=steps * count {
    pass = max(row.ceil_div(steps), 1)
    along = row - (pass - 1) * steps
    east = -300 + step * if pass % 2 == 1 { along } else { steps - along }
    if air(pass, east) is some(methane) { log.push(reading_at(interval * row, east, methane)) }
  }

  log
}

pub fn clean_passes(count: Int) -> List<Reading> { passes(count, (_, _) => 2000) }

// The first pass has one reading of 3.5 ppm, at 500 m.
pub fn passes_after_a_puff(count: Int) -> List<Reading> {
  passes(count, (pass, east) => if pass == 1 and east == 500 { 3500 } else { 2000 })
}

pub fn pass_with_a_gap() -> List<Reading> {
  passes(1, (_, east) => if 400 < east < 600 { none } else { 2000 })
}

pub fn pass_in_a_calm() -> List<Reading> {
  clean_passes(1).map(row => Reading { ..row, wind_speed: 0.1 })
}

// The wind is from the south from the turn on.
pub fn passes_in_both_winds() -> List<Reading> {
  log = clean_passes(2)
  log[..320] + log[320..].map(row => Reading { ..row, wind_from: 180.0 })
}

// Returns the state at the end of a replay of this log.
pub fn surveyed(log: [Reading], delay: Delay = 0s, map: StreetMap = two_streets()) -> App {
  var app = app_after(log, delay, map)
  app.finish()
  app.update_advice()
  app
}

// Returns a drive at 10 m/s between these corners, each due north, south, east or west of the last.
// `air` takes the leg, from 1, and the meters east.
pub fn drive(corners: [(Int, Int)], air: fn(Int, Int) -> Methane) -> List<Reading> {
  var log = List<Reading>(), (east, north) = corners[0]
  for leg in 1..corners.size {
    (to_east, to_north) = corners[leg]
    while (east, north) != (to_east, to_north) {
      row = reading_at(500ms * log.size, east, air(leg, east))
      log.push(Reading { ..row, place: at(east, north).on_globe(origin) })
      east += (to_east - east).clamp(-5, 5)
      north += (to_north - north).clamp(-5, 5)
    }
  }

  log
}

// Returns the status, peaks, clean passes and ppm of each area that has a spot among its likely
// ground.
pub fn areas_over(app: App, east: Int, north: Int) -> List<Text> {
  areas = app.survey.evidence.areas
  areas.filter(area => area.footprint.likely.has(at(east, north).cell())).map(area => {
    "{area.status().name} {area.peak_passes()} {area.clean_passes()} +{ppm(area.strongest)}"
  })
}
