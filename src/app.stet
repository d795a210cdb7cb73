// The state of the screen, and what the navigator can do to it. There are no ports here.
import ./advice { Advice, advise }
import ./area { Area }
import ./camera { Camera, Viewport }
import ./geometry { Bounds, Point }
import ./logfile { Row }
import ./playback { Playback }
import ./reading { Fault }
import ./streets { Street, StreetMap, nearest_name }
import ./survey { Survey }
import ./tube { Delay }

// How many rows of the log couldn't be used, and what was wrong with the last of them.
pub data Skipped { count: Int, line: Int, fault: Fault }

pub data App {
  survey: Survey,
  streets: List<Street>,
  // This is none for a live log.
  playback: Playback? = none,
  advice: Advice? = none,
  camera: Camera = Camera {},
  // The number of the area that the navigator has chosen.
  selected: Int? = none,
  skipped: Skipped? = none,
  // Why the log can't be read just now.
  trouble: Text? = none,
  // How long it is since the log last had a new row.
  silence: Duration = 0s,
}

pub fn App.new(take map: StreetMap, delay: Delay) -> App {
  App { survey: Survey.new(map.origin, delay), streets: map.streets }
}

pub fn App.add_row(edit self, row: Row) {
  @silence = 0s
  match row.content {
    :reading(reading) => @survey.add(reading) catch fault { @skip(row.line, fault) }
    :damaged(fault) => @skip(row.line, fault)
  }
}

// Returns true if it's time for this row, which the caller then has to add.
pub fn App.accepts(edit self, row: Row) -> Bool {
  edit playback = @playback else return true
  :reading(reading) = row.content else return true
  playback.play_if_due(reading.time)
}

fn App.skip(edit self, line: Int, fault: Fault) {
  @skipped = Skipped { count: (@skipped?.count else 0) + 1, line, fault }
}

// This searches the streets, so it's done once for a batch of readings.
pub fn App.update_advice(edit self) {
  van = @survey.van() else return
  @advice = advise(@survey.evidence.areas, @streets, van)
}

pub fn App.area(self, number: Int) -> read Area { @survey.evidence.areas[number - 1] }

// Returns the areas' numbers as they're listed: the most certain leaks first.
pub fn App.ranking(self) -> List<Int> {
  @survey.evidence.areas.map(area => (Int(area.status()), area.number)).sorted().map(key => key.1)
}

// Moves the selection down the list, or up for a negative step, and shows that area on the map.
pub fn App.select_next(edit self, step: Int) {
  numbers = @ranking()
  if numbers.is_empty() { return }

  current = numbers.find_where(number => number == @selected) else if step > 0 { -1 } else { 0 }
  number = numbers[(current + step).floor_mod(numbers.size)]
  @selected = number
  @camera.focus = :spot(@area(number).footprint.center)
}

pub fn App.viewport(self, columns: Int, rows: Int) -> Viewport {
  center = match @camera.focus {
    :everything => return Viewport.fitting(@surveyed_ground(), columns, rows)
    :van => @van_position()
    :spot(point) => point
  }

  Viewport { center, zoom: @camera.zoom, columns, rows }
}

// Before the first reading, the map shows its origin.
fn App.van_position(self) -> Point { @survey.van()?.position else Point { east: 0.0, north: 0.0 } }

fn App.surveyed_ground(self) -> Bounds {
  var bounds = Bounds.around(@van_position(), 0.0)
  for stride in @survey.trail {
    if stride.is_joined { bounds.include(stride.end) }
  }

  for area in @survey.evidence.areas { bounds.include(area.footprint.center) }
  bounds
}

pub fn App.street_near(self, point: Point) -> Text { nearest_name(@streets, point) else "" }
