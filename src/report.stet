// Puts the results into words, for the screen and for the table that's printed at the end.
import time
import unicode
import ./app { App, SkipTally }
import ./area { Area, Outcome }
import ./coverage { Tally, by_street, whole_meters }
import ./geometry { Place, cell_size }
import ./stretches { BackgroundLevel }
import ./survey { UnplacedGas }
import ./tube { max_spacing }

pub fn ppm(ppb: Int) -> Text { (F64(ppb) / 1000.0).to_fixed(2) }

pub fn clock_time(moment: Moment) -> Text {
  now = time.time_of_day(moment)
  "{now.hour.zero_pad(2)}:{now.minute.zero_pad(2)}:{now.second.zero_pad(2)}Z"
}

pub table outcome_glyph(outcome: Outcome) -> Str {
  :peak         => "●"
  :clean        => "○"
  :not_downwind => "·"
  :unclear      => "?"
  :sparse       => "?"
}

// Returns a glyph for each pass, oldest first.
pub fn pass_glyphs(area: Area) -> List<Text> {
  var glyphs = area.outcomes().map(outcome => "{outcome_glyph(outcome)}")
  if area.has_peaked_on_this_pass() { glyphs.push(outcome_glyph(:peak)) }
  glyphs
}

pub fn place_of(app: App, area: Area) -> Place {
  area.footprint.center.on_globe(app.survey.origin else panic("an area comes from a reading"))
}

// Returns the meters that the likely ground goes from the area's center, to the edge of its cells.
pub fn spread(area: Area) -> Text { (area.footprint.radius() + cell_size / 2.0).to_fixed(0) }

fn skipped_rows(skipped: SkipTally) -> Text {
  "Skipped {skipped.count.with_noun("row", "rows")}. Line {skipped.line}: {skipped.fault.message}."
}

fn bad_header(line: Int) -> Text {
  "Can't read the header at line {line}. Mend the log there, and start again."
}

fn clock_jump(line: Int) -> Text {
  "The clock jumped ahead at line {line}. Mend the log there, and start again."
}

fn unplaced_readings(gas: UnplacedGas) -> Text {
  "Couldn't place {gas.readings.size.with_noun("reading", "readings")} with gas. "
    + "The most was {ppm(gas.highest)} ppm, at {clock_time(gas.time)}."
}

fn spoiled_passes(count: Int) -> Text {
  "Readings over {max_spacing} m apart spoiled {count.with_noun("pass", "passes")}. "
    + "Drive slower, or log more often."
}

pub fn high_stretch(top: BackgroundLevel) -> Text {
  "High background: {ppm(top.level)} ppm at {clock_time(top.time)}, "
    + "{top.place.latitude.to_fixed(5)}, {top.place.longitude.to_fixed(5)}. It may be a leak."
}

// Returns a line for each way in which the areas leave out some of the log.
pub fn omissions(app: App) -> List<Text> {
  var lines = List<Text>()
  if app.skipped is some(skipped) { lines.push(skipped_rows(skipped)) }
  if app.bad_header_line is some(line) { lines.push(bad_header(line)) }
  if app.sieve.jump_line() is some(line) { lines.push(clock_jump(line)) }
  if app.survey.unplaced_gas is some(gas) { lines.push(unplaced_readings(gas)) }

  sparse = app.survey.evidence.areas.sum(area => area.sparse_passes())
  if sparse > 0 { lines.push(spoiled_passes(sparse)) }
  lines
}

// Returns the line that says which vehicles rest on the crew's word.
fn crew_marks(areas: [Area]) -> Text? {
  numbers = areas.filter_map(area => if area.is_marked() { "{area.number}" } else { none })
  if numbers.is_empty() { return none }

  noun = if numbers.size == 1 { "area" } else { "areas" }
  "Marked by the crew: {noun} {numbers.join(", ")}."
}

pub fn summary(app: App) -> Text {
  var rows: List<List<Text>> = [
    ["area", "status", "peaks", "clean", "ppm", "latitude", "longitude", "within", "near"],
  ]
  for number in app.ranking() {
    area = app.area(number)
    place = place_of(app, area)
    rows.push([
      "{number}",
      area.status().name,
      "{area.peak_passes()}",
      "{area.clean_passes()}",
      "+{ppm(area.strongest)}",
      place.latitude.to_fixed(5),
      place.longitude.to_fixed(5),
      "{spread(area)} m",
      app.street_near(area.footprint.center),
    ])
  }

  var text = if rows.size > 1 {
    unicode.format_table(rows, [])
  } else if app.survey.latest is none {
    "No readings were used.\n"
  } else {
    "No peaks were found.\n"
  }

  if crew_marks(app.survey.evidence.areas) is some(line) { text.add("{line}\n") }
  for top in app.survey.stretches.tops { text.add("{high_stretch(top)}\n") }
  for line in omissions(app) { text.add("{line}\n") }
  if app.trouble is some(trouble) { text.add("{trouble}\n") }
  if not app.sides.is_empty() { text.add(street_table(app)) }
  text
}

fn street_table(app: App) -> Text {
  (verges, states) = (app.sides.verges.all, app.side_states())
  var rows: List<List<Text>> = [["street", "clear", "gas", "open"]], unreached = List<Tally>()
  for (name, tally) in by_street(app.streets, verges, states) {
    if tally.is_reached() {
      rows.push(
        [name] + [tally.clear, tally.gas, tally.open].map(length => "{whole_meters(length)}")
      )
    } else {
      unreached.push(tally)
    }
  }

  var text = if rows.size > 1 { unicode.format_table(rows, []) } else { "" }
  if not unreached.is_empty() {
    meters = whole_meters(unreached.sum(tally => tally.open))
    text.add("Not reached: {unreached.size.with_noun("street", "streets")}, {meters} m.\n")
  }

  all = Tally.of(verges, states)
  text + "Clear: {all.percent_clear()}% of {whole_meters(all.total())} m.\n"
}
