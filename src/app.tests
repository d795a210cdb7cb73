// Draws damaged and repeated rows into a log, and compares its survey with the sound log's.
import time
import ./area { Outcome }
import ./geometry { Place }
import ./reading { header }
import ./report { place_of }
import ./helpers/replays { surveyed_csv }
import ./helpers/samples { at, origin }
import ./helpers/van { Van }

type Spacing = Int where 2 <= it <= 60
type Length = Int where 1 <= it <= 120
type Burst = Int where 1 <= it <= 8
type Column = Int where 0 <= it < 6
type Passes = List<Bool> where it.size <= 3

table Garbage  | text: Str {
  nothing      | ""
  word         | "ERR"
  not_a_number | "nan"
  negative     | "-999"
  open_quote   | "\"2"
}

// A wild row is well formed, but is far in time or place from the rows around it.
table Wild | seconds: Int  | degrees: F64 {
  soon     | 10            | 0.0
  next_day | 86_400        | 0.0
  far_off  | 9_000_000_000 | 0.0
  long_ago | -86_400       | 0.0
  nearby   | 0             | 0.003
  abroad   | 0             | -46.0
}

type Damage = cell(Column, Garbage) | cut_before(Column) | wild(Wild) | header

// Returns the rows of a drive that meets gas, and then passes again with gas or without.
fn sound_rows(passes: [Bool]) -> List<Text> {
  var van = Van.new()
  van.drive_to(250, [at(0, 35)])
  for has_gas in passes {
    van.drive_to(-van.east, if has_gas { [at(0, 35)] } else { [] })
  }

  van.log.lines()[1..].map(line => "{line}")
}

// The row's methane is made a peak's, so that it shows if the row is believed.
fn damaged(row: Str, damage: Damage, ppm: Str = "9") -> Text {
  var cells = row.split(',').map(cell => "{cell}")
  cells[5] = "{ppm}"
  match damage {
    :cell(column, garbage) => cells[column] = "{garbage.text}"
    :cut_before(column) => cells.truncate(max(column, 1))
    :header => return "{header}"
    :wild(wild) => {
      cells[0] = time.format((time.parse(cells[0]) else panic("it's sound")) + 1s * wild.seconds)
      cells[1] = "{(cells[1].to_float() else panic("it's sound")) + wild.degrees}"
    }
  }

  cells.join(",")
}

fn App.skipped_count(self) -> Int { @skipped?.count else 0 }

fn App.passes(self) -> List<List<Outcome>> { @survey.evidence.areas.map(area => area.outcomes()) }

test "repeated stretches of a log change nothing, and are all counted" (
  passes: Passes,
  repeats: List<(Spacing, Length)>,
  has_delay: Bool,
) {
  // With no delay, a single row can be placed.
  delay = if has_delay { 3s } else { 0s }
  sound = sound_rows(passes)
  var rows = List<Text>(), done = 0
  for (spacing, length) in repeats {
    rows.extend(sound[done..].first_items(spacing))
    done = min(done + spacing, sound.size)
    rows.extend(sound[..done].last_items(length))
  }

  rows.extend(sound[done..])
  app = surveyed_csv(rows, delay)
  expected = surveyed_csv(sound, delay).survey
  expect app.survey.evidence == expected.evidence and app.survey.trail == expected.trail
  expect app.skipped_count() == rows.size - sound.size
}

test "damaged rows among the sound ones add no evidence, and are all counted" (
  passes: Passes,
  extras: List<(Spacing, Damage)>,
  has_delay: Bool,
) {
  delay = if has_delay { 3s } else { 0s }
  sound = sound_rows(passes)

  // Gas in a row with no position or no wind spoils a pass, but a whiff there doesn't.
  (ppm, may_spoil) = each(("2.19", false), ("9", true))
  var rows = List<Text>(), done = 0
  for (spacing, damage) in extras {
    if done + spacing >= sound.size { break }
    rows.extend(sound[done..done + spacing])
    done += spacing
    rows.push(damaged(sound[done], damage, if damage is :cell(1..=4, _) { ppm } else { "9" }))
  }

  rows.extend(sound[done..])
  (app, expected) = (surveyed_csv(rows, delay), surveyed_csv(sound, delay))
  (evidence, sound_evidence) = (app.survey.evidence, expected.survey.evidence)
  expect may_spoil or evidence == sound_evidence
  expect evidence.peaks == sound_evidence.peaks and app.survey.trail == expected.survey.trail
  expect app.passes().map(area => area.size) == expected.passes().map(area => area.size)
  sound_outcomes = expected.passes().flat_map(area => area)
  for index, outcome in app.passes().flat_map(area => area) {
    expect outcome == sound_outcomes[index]
      or (outcome, sound_outcomes[index]) == (:unclear, :clean)
  }

  expect app.skipped_count() == rows.size - sound.size
}

test "rows that are lost to damage never make a pass clean, or add a pass" (
  passes: Passes,
  losses: List<(Spacing, Burst, Damage)>,
) {
  sound = sound_rows(passes)
  var rows = copy sound, next = 0, lost = 0
  for (spacing, burst, damage) in losses {
    next += spacing
    if next + burst + 2 > sound.size { break }

    // Two wild rows that agree would be a track of their own.
    for _ in 0..if damage is :wild(_) { 1 } else { burst } {
      rows[next] = damaged(sound[next], damage)
      (next, lost) = (next + 1, lost + 1)
    }
  }

  app = surveyed_csv(rows, 3s)
  expect app.skipped_count() == lost

  // The first pass has gas as well.
  expect app.survey.evidence.areas.all(area => {
    area.clean_passes() <= passes.count(has_gas => not has_gas)
      and area.peak_passes() <= 1 + passes.count(has_gas => has_gas)
  })
}

test "a leak isn't written off because its plume's rows are damaged" {
  rows = sound_rows([true, true])
  damage = each(Damage.cell(5, :not_a_number), Damage.wild(:long_ago))
  first_pass = sound_rows([]).size
  spoiled = rows[first_pass..].map(row => {
    if row.ends_with(",3") { damaged(row, damage) } else { "{row}" }
  })

  expect surveyed_csv(rows[..first_pass] + spoiled, 3s).passes() == [[:peak, :unclear, :unclear]]
}

test "a wild first or last row is skipped, and doesn't set the map's origin" {
  sound = sound_rows([true])
  wild = Damage.wild(each(Wild.all))
  app = surveyed_csv([damaged(sound[0], wild)] + sound + [damaged(sound[sound.size - 1], wild)], 0s)
  expect app.survey.evidence == surveyed_csv(sound, 0s).survey.evidence and app.skipped_count() == 2
}

test "a drive that's logged in scraps isn't taken for a throw when it turns back" {
  var rows = sound_rows([true, true])
  for index in 0..95 {
    if index % 16 >= 7 and index % 16 < 15 { rows[index] = "ERR" }
  }

  evidence = surveyed_csv(rows, 3s).survey.evidence
  expect evidence.areas.size == 1 and evidence.areas[0].status() == :confirmed
}

// Returns a drive that meets a leak, turns round at `turn` meters and meets it again.
fn rows_with_turn(turn: Int) -> List<Text> {
  var van = Van.new()
  for end in [turn, -400] { van.drive_to(end, [at(0, 35)]) }
  van.log.lines()[1..].map(line => "{line}")
}

// A GPS that has just been switched on may give the place where it was last used.
fn cold_start(place: Place, seconds: Int) -> List<Text> {
  List.filled_by(seconds, count => {
    "{time.format(Moment.from_seconds(count - seconds))},{place.latitude},{place.longitude},0,3,2"
  })
}

// Returns a map of the van's street, which begins with a lane at `first`.
fn map_from(first: Place) -> StreetMap {
  ends = [at(-600, 0), at(600, 0)].map(end => end.on_globe(origin))
  street = Street.new("High Street", ends.map(end => end.on_map(first)))
  StreetMap { origin: first, streets: [Street.new("Far Lane", [at(0, 0)]), street] }
}

test "a first fix or a street that's far away doesn't make a quick turn a second pass" {
  far = Place { latitude: 24.8, longitude: 121.0 }
  (first_rows, map) = each((cold_start(far, 3), StreetMap {}), (List<Text>(), map_from(far)))
  expect surveyed_csv(first_rows + rows_with_turn(110), 3s, map).passes() == [[:peak]]
}

test "nor does a first fix that's far away in high air" {
  rows = cold_start(Place { latitude: 24.8, longitude: 121.0 }, each(2, 10)) + rows_with_turn(110)
  ten_times_as_much = rows.map(row => "{row}0")
  expect surveyed_csv(ten_times_as_much, 3s).passes() == [[:peak]]
}

type Latitude = Int where -90 <= it <= 90
type Longitude = Int where -180 <= it <= 180

test "the results are the same wherever the GPS or the street map starts" (
  latitude: Latitude,
  longitude: Longitude,
  cold_seconds: Spacing?,
  map_latitude: Latitude,
) {
  first_rows =
    cold_start(Place { latitude: F64(latitude), longitude: F64(longitude) }, cold_seconds else 0)
  map = map_from(Place { latitude: F64(map_latitude), longitude: 0.0 })
  rows = rows_with_turn(each(110, 250))
  (app, expected) = (surveyed_csv(first_rows + rows, 3s, map), surveyed_csv(rows, 3s))
  expect app.passes() == expected.passes()

  // The two grids of cells needn't line up.
  (area, sound) = (app.area(1), expected.area(1))
  expect place_of(app, area).on_map(place_of(expected, sound)).length() < 8.0
  expect (area.footprint.radius() - sound.footprint.radius()).abs() < 8.0
  expect app.street_near(area.footprint.center) == "High Street"
}
