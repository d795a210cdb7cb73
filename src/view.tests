// A Session runs the view with no terminal.
import json
import ./app { DemoControls }
import ./geojson { feature_collection }
import ./logfile { Row }
import ./playback { Playback }
import ./queues { Route, leak_a, leak_b }
import ./reading { Methane, Reading }
import ./report { summary }
import ./skipped { Fault, SkippedRow }
import ./streets { Street, StreetMap }
import ./helpers/high_street {
  clean_passes, pass_in_a_calm, pass_with_a_gap, passes_after_a_puff, passes_in_both_winds,
  two_streets,
}
import ./helpers/logs { east_to, parked_log, passes, reading_at }
import ./helpers/replays { app_after, surveyed }
import ./helpers/reports { Report }
import ./helpers/samples { at, origin }
import ./helpers/van { Van, van_with_two_areas }

const up = "\x1b[A"
const down = "\x1b[B"

fn app_for(van: Van) -> App {
  map = StreetMap { origin, streets: [Street.new("High Street", [at(-600, 0), at(600, 0)])] }
  var app = App { ..App.new(map, 0s), survey: van.survey }
  app.update_advice_and_coverage()
  app
}

fn skipped_row(line: Int, fault: Fault) -> Row {
  Row { line, content: :skipped(SkippedRow { fault }) }
}

// Returns the text on the screen after these keys are typed.
fn screen_after(edit app: App, keys: Str, size: (Int, Int) = (80, 24)) -> Text {
  var session = ui.Session.new(size)
  session.send_keys(keys)
  session.render((edit provider) => with ui.View = edit provider { show(edit app) }).text()
}

test "the screen has the instruments, the areas and the street to drive again" {
  var app = app_for(van_with_two_areas())
  screen = screen_after(edit app, "")
  expect screen.contains("CH4 2.00 ppm  background 2.00  wind ↓ from N 3.0 m/s")
  expect screen.contains("!1    confirmed    ●●") and screen.contains("?2    suspect      ●○")
  expect screen.contains("Area 2: drive High Street again.")
}

test "a leak is listed while the van is still in the queue" {
  var route = Route {}
  route.queue(700, 1000)
  var app = App { survey: route.follow([leak_a, leak_b]), streets: [] }
  expect screen_after(edit app, "").contains("?1    suspect      ●")
}

test "the arrows choose an area, and wrap round" {
  var app = app_for(van_with_two_areas())
  expect screen_after(edit app, down).contains("Passes: 2 peak, 0 clean")
  expect screen_after(edit app, up).contains("Passes: 1 peak, 1 clean")
  expect screen_after(edit app, "").contains("Near High Street")
}

test "a long list turns to the page with the selection" {
  var van = Van.new()
  van.drive_to(4000, List.filled_by(30, index => at(121 * index, 35)))
  var app = app_for(van)
  screen = screen_after(edit app, up)
  expect screen.contains("?30   suspect") and screen.contains("to 30 of 30")
}

test "a damaged row and a silent log are pointed out" {
  var app = app_for(van_with_two_areas())
  app.add_row(skipped_row(7, :no_fix))
  expect screen_after(edit app, "").contains("Skipped 1 row. Line 7: it has no valid position.")
  app.silence = 6s
  expect screen_after(edit app, "").contains("No new readings for 6 s.")
}

test "there's a screen before the first reading" {
  var app = app_for(Van.new())
  expect screen_after(edit app, down).contains("Waiting for the first reading")
}

// Returns the row and the column at which some text first appears in the map's panel.
fn find_on_map(screen: Str, text: Str) -> (Int, Int)? {
  for row, line in screen.lines() {
    (panel, _) = line.cut_text("││")
    (before, after) = panel.cut_text(text)
    if panel.starts_with("│") and after is not none { return (row, before.char_count()) }
  }

  none
}

test "in a north wind, the map has the areas above the street, and the van on it" {
  var app = app_for(van_with_two_areas())
  screen = screen_after(edit app, "o", (160, 40))
  expect find_on_map(screen, "!1") is some(leak)
    and find_on_map(screen, "?2") is some(suspect)
    and find_on_map(screen, "←") is some(van)
    and leak.0 < van.0
    and leak.1 < suspect.1
  expect find_on_map(screen, "High Street") is not none
}

test "choosing an area shows it, darker for its second peak, and f goes back to the van" {
  var app = app_for(van_with_two_areas())
  expect find_on_map(screen_after(edit app, ""), "!1") is none
  chosen = screen_after(edit app, down)
  expect find_on_map(chosen, "[!1]") is not none and find_on_map(chosen, "▓") is not none
  expect find_on_map(screen_after(edit app, "f"), "!1") is none
}

test "on a crowded map, the selected area's label is whole" {
  var van = Van.new()
  van.drive_to(4000, List.filled_by(30, index => at(121 * index, 35)))
  var app = app_for(van)
  expect find_on_map(screen_after(edit app, down.repeat(15) + "o"), "[?15]") is not none
}

test "the map pans and zooms" {
  var app = app_for(van_with_two_areas())
  expect find_on_map(screen_after(edit app, "ddddd"), "!1") is not none
  expect screen_after(edit app, "").contains("┤ 50 m")
    and screen_after(edit app, "+").contains("┤ 30 m")
}

test "the help fits a small terminal, and the key that closes it does nothing else" {
  var app = app_for(van_with_two_areas())
  screen = screen_after(edit app, "?")
  expect screen.contains("v vehicle") and screen.contains("o overview") and not screen.contains("…")
  expect not screen_after(edit app, down).contains("v vehicle") and app.selected is none
}

type Side = Int where 0 <= it <= 120

test "any keys work on a screen of any size" (choices: List<u8>, columns: Side, rows: Side) {
  var app = app_for(van_with_two_areas())
  keys = [up, down, "w", "a", "s", "d", "+", "-", "f", "o", "c", "v", "?"]
  typed = choices.first_items(12).map(choice => keys[choice % keys.size]).join("")
  _ = screen_after(edit app, typed, (columns, rows / 2))
}

test "rows that are being skipped are pointed out, though they leave the log silent" {
  var app = app_for(van_with_two_areas())
  app.add_row(skipped_row(7, :bad_wind))
  app.silence = 6s
  expect screen_after(edit app, "").contains("Skipped 1 row. Line 7: it has no valid wind.")
}

test "no warning hides the skipped rows" (has_trouble: Bool, is_silent: Bool, is_unplaced: Bool) {
  var van = van_with_two_areas()
  if is_unplaced { van.gps_error = at(0, 300) }
  van.breathe(2000)

  var app = app_for(van)
  app.add_row(skipped_row(7, :out_of_order))
  if has_trouble { app.trouble = "Stalled" }
  if is_silent { app.silence = 6s }
  screen = screen_after(edit app, "")
  expect screen.contains("Skipped 1 row. Line 7: its time isn't after the rows before it.")
  expect ["Stalled", "No new readings", "aren't being placed"].any(text => screen.contains(text))
    == (has_trouble or is_silent or is_unplaced)
}

test "a van that's parked in gas is told so, beside the other warnings" {
  var app = app_after(parked_log(each(2, 600), 40_000))
  app.add_row(skipped_row(7, :no_fix))
  app.silence = 6s
  screen = screen_after(edit app, "")
  expect screen.contains(
    "High background: 40.00 ppm at 00:00:00Z, 51.50000, -0.10000. It may be a leak."
  )
  expect screen.contains("Skipped 1 row.") and screen.contains("No new readings for 6 s.")
}

test "the screen has the latest high stretch, from the moment that it begins" {
  log = east_to(4500, step: 30, air: east => match east {
    0..=100 => 10_000
    2000..=3200 => 6000
    else => 2000
  })

  var app = app_after([]), latest = 0
  for reading in log {
    app.add_reading(reading)
    if app.survey.evidence.background?.level is some(level) and level >= 3000 { latest = level }
    screen = screen_after(edit app, "")
    expect screen.count("High background") == 1
      and screen.contains("High background: {ppm(latest)} ppm")
  }

  expect latest == 6000 and app.survey.evidence.background?.level == 2000
}

fn sparse_passes(air: fn(Int, Int) -> Methane?) -> List<Reading> {
  passes(3, air, step: 22, interval: 2s, ends: (0, 1320))
}

test "the passes that were spoiled by their spacing are counted, for each area" {
  var app = app_after(sparse_passes((pass, east) => {
    if pass == 1 and east is 440 | 880 { 3500 } else { 2000 }
  }))

  screen = screen_after(edit app, "")
  expect screen.contains("?1    suspect      ●??") and screen.contains("?2    suspect      ●??")
  expect screen.contains(
    "Readings over 15 m apart spoiled 4 passes. Drive slower, or log more often."
  )
}

fn app_with_every_warning() -> App {
  var log = sparse_passes((pass, east) => if pass == 1 and east == 660 { 6000 } else { 4000 })
  for elapsed in [24h, 24h + 2s, 1h] { log.push(reading_at(elapsed, 1320, 4000)) }
  var app = app_after(log, 2s, two_streets())
  app.add_row(skipped_row(186, :bad_header))
  app.silence = 6s
  app
}

test "a small screen has room for every warning at once, and for the areas" {
  var app = app_with_every_warning()
  screen = screen_after(edit app, "")
  expect screen.contains(
    each(
      "?1    suspect",
      "Clear 0%.",
      "High background: 4.00 ppm",
      "No new readings for 6 s.",
      "Skipped 2 rows. Line 186:",
      "Can't read the header at line 186. Mend the log there, and start again.",
      "The clock jumped ahead at line 183. Mend the log there, and start again.",
      "Couldn't place 1 reading with gas.",
      "spoiled 2 passes.",
      "q quit",
    )
  )
}

test "the line under the advice has the share that's clear, and the side to clear next" {
  (log, line) = each(
    (clean_passes(1), "Clear 33%. Next: Back Lane, N side, 840 m W."),
    (passes_in_both_winds(), "Clear 66%. Next: Back Lane, S side, 360 m NE."),
    (pass_in_a_calm(), "Clear 0%. Nothing more to clear in this wind."),
    (pass_with_a_gap(), "Clear 27%. Next: High Street, N side, 710 m W."),
    (List<Reading>(), "Clear 0%."),
  )
  var app = surveyed(log)
  lines = screen_after(edit app, "").lines().map(row => "{row.trim()}")
  expect lines[21..23] == ["No suspect areas. Carry on with the survey.", line]
}

test "without a street map, the screen says nothing of sides" {
  var app = surveyed(clean_passes(1), map: StreetMap {})
  screen = screen_after(edit app, "o")
  expect not screen.contains("Clear") and not screen.contains("sides")
  expect screen_after(edit app, "c") == screen and not screen_after(edit app, "?").contains("sides")
}

test "c shows and hides the sides, and the small overview has each state and the next side" {
  var app =
    surveyed(passes(2, (pass, east) => if pass == 2 and 400 <= east <= 500 { 2140 } else { 2000 }))
  hidden = screen_after(edit app, "o")
  expect hidden.contains("c sides") and find_on_map(hidden, "+") is none

  rows = screen_after(edit app, "c").lines()[7..11].map(row => "{row.cut_text("││").0.trim()}")
  expect rows == [
    "│            (@)ooooooooo",
    "│             ooooooooooo",
    "│       ←⠤⠤⠤⠤⠤++++++++###++++++++++⠤⠤⠤⠤⠤⠤",
    "│             ooooooooooooooooooooo",
  ]
  expect screen_after(edit app, "c") == hidden
}

test "the help explains the sides and v, and fits a small terminal even in the demo" {
  var app = App { ..surveyed([]), playback: Playback.new(), demo: DemoControls { leaks: [] } }
  lines = screen_after(edit app, "?").lines().map(line => "{line}")
  expect lines.any(
    line => line.contains("+ clear  # gas  o open, still to do  % partly clear  (@) next")
  )
  expect lines[1].contains("! confirmed") and lines[22].contains("t show the true leaks")
  expect lines[20].contains("v mark the chosen area as a vehicle") and lines[23].contains("╰───")
  expect not lines[..23].any(line => line.contains("…"))
}

test "a peak's dot hides no side" {
  // This zoom has the dot in a row of sides, and the area's label in the next.
  var app = surveyed(passes_after_a_puff(3))
  expect find_on_map(screen_after(edit app, down + "---"), "•") is not none
  expect find_on_map(screen_after(edit app, "c"), "•") is none
}

// Returns each area in the file, with its status and any `marked`.
fn areas_saved(app: App) -> List<Text> {
  var areas = List<Text>()
  for feature in json.parse(feature_collection(app)).at("features").items() {
    values = feature.at("properties")
    if values.at("kind").text() != "area" { continue }

    marked = if values.json().contains("marked") { " {values.at("marked").json()}" } else { "" }
    areas.push("{values.at("area").int()} {values.at("status").text()}{marked}")
  }

  areas
}

test "v makes the chosen area a vehicle at once, on the screen, in the report and in the file" {
  var app = surveyed(passes_after_a_puff(1))
  expect screen_after(edit app, down).contains("Area 1: drive High Street again.")
  screen = screen_after(edit app, "v")
  expect screen.contains(
    each(
      "No suspect areas. Carry on with the survey.",
      "Marked by the crew",
      "v1    vehicle",
      "[v1]",
    )
  )
  expect Report.of(app).lines[1..5] == [
    "1 vehicle 1 0 +1.50 51.50027 -0.09278 38 m High Street",
    "Marked by the crew: area 1.",
    "street clear gas open",
    "High Street 985 10 995",
  ]
  expect areas_saved(app) == ["1 vehicle true"]
}

test "a second v leaves no trace, and one with no area chosen or in the help does nothing" {
  (before, keys) = each((down, "vv"), ("", "v"), (down, "?v"))
  var app = surveyed(passes_after_a_puff(1))
  (report, file) = (summary(app), feature_collection(app))
  screen = screen_after(edit app, before)
  expect screen_after(edit app, keys) == screen
    and screen.contains("Area 1: drive High Street again.")
  expect summary(app) == report and feature_collection(app) == file
  expect Report.of(app).lines.has("High Street 965 30 995") and areas_saved(app) == ["1 suspect"]
}

fn app_with_two_puffs() -> App {
  surveyed(passes(1, (_, east) => if east is 300 | 700 { 3500 } else { 2000 }))
}

test "a marked area stays chosen, and the advice moves on to the next suspect" {
  var app = app_with_two_puffs()
  expect screen_after(edit app, up).contains("Area 2: drive High Street again.")
  screen = screen_after(edit app, "v")
  expect screen.contains("[v2]") and screen.contains("Area 1: drive High Street again.")

  _ = screen_after(edit app, down + "v")
  expect Report.of(app).lines[1..4] is [first, second, "Marked by the crew: areas 1, 2."]
    and first.starts_with("1 vehicle")
    and second.starts_with("2 vehicle")
}

test "a marked area is listed with the vehicles, under the suspects" {
  var app = app_with_two_puffs()
  rows = screen_after(edit app, down + "v").lines().map(row => "{row}")
  expect rows[2].contains("?2    suspect") and rows[3].contains("v1    vehicle")
  expect Report.of(app).lines[1..4] is [first, second, "Marked by the crew: area 1."]
    and first.starts_with("2 suspect")
    and second.starts_with("1 vehicle")
  expect areas_saved(app) == ["2 suspect", "1 vehicle true"]
}

test "v can't write off a confirmed leak, and the details say why" {
  var app = app_for(van_with_two_areas())
  (report, file) = (summary(app), feature_collection(app))
  before = screen_after(edit app, down)
  screen = screen_after(edit app, "v")
  expect screen.contains("!1    confirmed") and not screen.contains("Marked")
  expect screen.contains("Can't mark: it peaked again")
  expect summary(app) == report and feature_collection(app) == file
  expect screen_after(edit app, "v") == before
}

test "a mark is shown on a small screen that has every warning" {
  var app = app_with_every_warning()
  screen = screen_after(edit app, down + "v")
  expect screen.contains("v1    vehicle") and screen.contains("Marked by the crew")
}

// Marks a whiff at 500 m while the log waits at 530 m, and then drives the rest of these passes.
fn app_after_a_marked_whiff(at_540: Methane, later: [Methane] = []) -> App {
  log = passes(1 + later.size, (pass, east) => match (pass, east) {
    (1, 500) => 2400
    (1, 540) => at_540
    (_, 520) if pass > 1 => later[pass - 2]
    else => 2000
  })

  var app = app_after(log[..167], map: two_streets())
  expect screen_after(edit app, down + "v").contains("Marked by the crew")
  for reading in log[167..] { app.add_reading(reading) }
  app.update_advice_and_coverage()
  app
}

test "a mark on a whiff lapses at stronger gas, until v is pressed again" {
  var app = app_after_a_marked_whiff(50_000)
  screen = screen_after(edit app, "")
  expect Report.of(app).lines[1].starts_with("1 suspect 1 0 +48.00")
  expect screen.contains("Mark lapsed: stronger gas") and not screen.contains("Marked")
  expect screen.contains("Area 1: drive High Street again.")
  expect not summary(app).contains("Marked") and areas_saved(app) == ["1 suspect"]

  marked = screen_after(edit app, "v")
  expect marked.contains("Marked by the crew") and not marked.contains("lapsed")
  expect areas_saved(app) == ["1 vehicle true"]
}

test "a mark outlasts an equal or a weaker peak on its pass" {
  var app = app_after_a_marked_whiff(each(2400, 2300))
  expect app.survey.evidence.peaks.size == 2 and areas_saved(app) == ["1 vehicle true"]
  expect screen_after(edit app, "").contains("Marked by the crew")
}

test "the message about a second pass comes before that about stronger gas, and v clears both" {
  var app = app_after_a_marked_whiff(each(2400, 50_000), [each(2300, 60_000)])
  screen = screen_after(edit app, "")
  expect screen.contains("Can't mark: it peaked again") and not screen.contains("lapsed")

  cleared = screen_after(edit app, "v")
  expect not cleared.contains("Can't mark") and not cleared.contains("lapsed")
  expect areas_saved(app) == ["1 confirmed"]
}
