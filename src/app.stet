// The state of the screen, and what the navigator can do to it. There are no ports here.
import ./advice { Advice, Route, advise }
import ./area { Area }
import ./camera { Camera, Viewport }
import ./coverage { Coverage }
import ./geometry { Bounds, Point }
import ./logfile { Row }
import ./playback { Playback }
import ./reading { Reading }
import ./sides { Sides, State }
import ./sieve { Sieve }
import ./skipped { Fault, SkippedRow }
import ./streets { Street, StreetMap, nearest_name }
import ./survey { Survey }
import ./tube { Delay }

// How many rows of the log couldn't be used, and what was wrong with the last of them.
pub data SkipTally { count: Int, line: Int, fault: Fault }

// What the navigator can do only in the demo.
pub data DemoControls {
  leaks: List<Point>,
  shows_leaks: Bool = false,
  is_van_stopped: Bool = false,
}

pub data App {
  survey: Survey,
  sieve: Sieve = Sieve.new(),
  streets: List<Street>,
  sides: Sides = Sides.new([]),
  // This is none for a live log.
  playback: Playback? = none,
  demo: DemoControls? = none,
  advice: Advice? = none,
  // This is none without a street map. Like the advice, it's brought up to date after each batch.
  coverage: Coverage? = none,
  camera: Camera = Camera {},
  shows_help: Bool = false,
  shows_sides: Bool = false,
  // The number of the area that the navigator has chosen.
  selected: Int? = none,
  skipped: SkipTally? = none,
  // The first line that had a header which couldn't be read.
  bad_header_line: Int? = none,
  // Why the survey is behind its log just now.
  trouble: Text? = none,
  // How long it is since the log last had a reading that could be used.
  silence: Duration = 0s,
}

pub fn App.new(take map: StreetMap, delay: Delay) -> App {
  var app = App { survey: Survey.new(map.origin, delay), streets: map.streets }
  app.lay_out_sides()
  app
}

fn App.lay_out_sides(edit self) {
  @sides = Sides.new(@streets)
  @update_coverage()
}

fn App.update_coverage(edit self) {
  @coverage = if @sides.is_empty() {
    none
  } else {
    Coverage.of(@sides.verges.all, @side_states(), @survey.van())
  }
}

// Returns true if it's time for a reading, which the caller then has to add.
pub fn App.is_due(edit self, time: Moment) -> Bool {
  edit playback = @playback else return true
  playback.play_if_due(time)
}

pub fn App.add_reading(edit self, reading: Reading) {
  before = @survey.origin
  @survey.add(reading)
  if before is some(from) and @survey.origin is some(to) and from != to {
    @streets = @streets.map(street => street.moved(from, to))
    @lay_out_sides()
  }

  @apply_findings()
  @silence = 0s
}

fn App.apply_findings(edit self) {
  // The sides change no area.
  claim identical(@survey.evidence, old @survey.evidence)

  for finding in @survey.take_findings() { @sides.add(finding) }
}

spec fn App.rows_skipped(self) -> Int { @skipped?.count else 0 }

pub fn App.add_row(edit self, row: Row) {
  // A damaged or repeated row adds no evidence, and is counted for the crew.
  claim if row.content is :skipped(_)
      or (row.content is :reading(reading) and not (old @sieve).is_new(reading)) {
    identical(@survey.evidence, old @survey.evidence)
      and identical(@sides, old @sides)
      and @rows_skipped() == (old self).rows_skipped() + 1
  }

  // Nor is gas passed over in silence because its row has no wind or no position.
  claim if row.content is :skipped(damaged)
      and damaged.fault is :no_fix | :bad_wind
      and damaged.time is some(time)
      and (old @sieve).is_later(time)
      and damaged.methane is some(methane)
      and methane >= 3300 {
    @survey.unplaced_gas is not none or @survey.evidence.is_high()
  }

  for settled in @sieve.add(row) { @add_settled(settled) }
}

fn App.add_settled(edit self, row: Row) {
  claim if row.content is :skipped(damaged) {
    identical(@survey.evidence, old @survey.evidence)
      and identical(@sides, old @sides)
      and @rows_skipped() == (old self).rows_skipped() + 1
      and @skipped is some(last)
      and last.line == row.line
      and last.fault == damaged.fault
  }

  match row.content {
    :reading(reading) => @add_reading(reading) catch fault { @skip(row.line, SkippedRow { fault }) }
    :skipped(damaged) => @skip(row.line, damaged)
  }
}

// Settles all that's in doubt, once there are no more rows.
pub fn App.finish(edit self) {
  for settled in @sieve.finish() { @add_settled(settled) }
  @survey.finish()
  @apply_findings()
}

fn App.skip(edit self, line: Int, row: SkippedRow) {
  @survey.note_skipped_row(row, @sieve.last_time())
  if row.fault is :bad_header and @bad_header_line is none { @bad_header_line = line }
  @skipped = SkipTally { count: (@skipped?.count else 0) + 1, line, fault: row.fault }
}

// These search the streets, so this is done once for a batch of readings.
pub fn App.update_advice_and_coverage(edit self) {
  van = @survey.van() else return
  @advice = advise(@survey.evidence.areas, @streets, van)
  @update_coverage()
}

pub fn App.advised_route(self) -> Route? {
  if @advice?.plan is some(:drive(route)) { route } else { none }
}

pub fn App.side_states(self) -> List<State> { @sides.states(@survey.evidence.areas) }

pub fn App.area(self, number: Int) -> read Area { @survey.evidence.areas[number - 1] }

// Returns the areas' numbers as they're listed: the most certain leaks first.
pub fn App.ranking(self) -> List<Int> {
  @survey.evidence.areas.map(area => (Int(area.status()), area.number)).sorted().map(key => key.1)
}

// Moves the selection down the list, or up for a negative step, and shows that area on the map.
pub fn App.select_next(edit self, step: Int) {
  numbers = @ranking()
  if numbers.is_empty() { return }

  current = numbers.find_where(number => number == @selected) else if step > 0 { -1 } else { 0 }
  number = numbers[(current + step).floor_mod(numbers.size)]
  @selected = number
  @camera.focus = :spot(@area(number).footprint.center)
}

// Marks the chosen area as a vehicle, or takes its mark off.
pub fn App.toggle_mark(edit self) {
  // It changes nothing that the van measured.
  claim @survey.evidence.areas.size == old @survey.evidence.areas.size
  claim every index, before in old @survey.evidence.areas {
    if @selected == index + 1 {
      @survey.evidence.areas[index].is_toggled_from(before)
    } else {
      identical(@survey.evidence.areas[index], before)
    }
  }

  claim @selected == old @selected and identical(@sides, old @sides)
  claim if @selected is none { identical(self, old self) }

  number = @selected else return
  @survey.toggle_mark(number)
  @update_advice_and_coverage()
}

pub fn App.viewport(self, columns: Int, rows: Int) -> Viewport {
  center = match @camera.focus {
    :everything => return Viewport.fitting(@surveyed_ground(), columns, rows)
    :van => @van_position()
    :spot(point) => point
  }

  Viewport { center, zoom: @camera.zoom, columns, rows }
}

// Before the first reading, the map shows its origin.
fn App.van_position(self) -> Point { @survey.van()?.position else Point { east: 0.0, north: 0.0 } }

fn App.surveyed_ground(self) -> Bounds {
  var bounds = Bounds.around(@van_position(), 0.0)
  for stride in @survey.trail {
    if stride.is_joined { bounds.include(stride.end) }
  }

  for area in @survey.evidence.areas { bounds.include(area.footprint.center) }
  bounds
}

pub fn App.street_near(self, point: Point) -> Text { nearest_name(@streets, point) else "" }
