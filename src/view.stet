// What the screen shows, and what each key does.
import extra/term_ui as ui
import extra/tui { Run, Style }
import ./app { App }
import ./area_list
import ./camera { Viewport }
import ./chart
import ./geometry { Point }
import ./help
import ./palette { advised, alarm, muted }
import ./report { clock_time, high_stretch, omissions, ppm }
import ./street_view
import ./wind { Wind }

// A live log that's quiet for this long has probably stopped.
const max_silence = 5s

// This runs again after every key or timer, so change the state only inside a handler.
pub fn show(edit app: App) {
  ui.row(() => {
    show_instruments(app)
    ui.spacer()
    ui.label(app.playback.map(playback => playback.describe()) else "live", style: advised)
  })

  ui.row(height: :fill, () => {
    ui.panel(map_title(app), width: :fill, height: :fill, () => ui.with_size((columns, rows) => {
      viewport = app.viewport(columns, rows)
      ui.canvas((edit frame) => street_view.draw(edit frame, app, viewport))
      handle_map_keys(edit app, viewport)
    }))

    area_list.show(app)
  })

  ui.canvas(height: :fixed(3), (edit frame) => chart.draw(edit frame, app.survey.bars))
  show_advice(app)
  show_coverage(app)
  if app.survey.stretches.tops.last() is some(top) { ui.label(high_stretch(top), style: alarm) }
  if warning(app) is some(text) { ui.label(text, style: alarm) }
  for line in omissions(app) { ui.label(line, style: alarm) }
  handle_keys(edit app)
  help.show_key_line(app)
  if app.shows_help { help.show_dialog(edit app) }
}

fn map_title(app: App) -> Text {
  match app.camera.focus {
    :van => "Map, following the van"
    :everything => "Map of the whole survey"
    :spot(_) => "Map, held (f follows the van)"
  }
}

const pan_keys: [(Char, F64); 4] = [('w', 0.0), ('d', 90.0), ('s', 180.0), ('a', 270.0)]
const zoom_keys: [(Char, Int); 3] = [('+', -1), ('=', -1), ('-', 1)]

// A pan or a zoom starts from what's on the screen, which may have been fitted to the survey.
fn handle_map_keys(edit app: App, viewport: Viewport) {
  for (key, bearing) in pan_keys {
    if ui.is_pressed(:char(key)) { app.camera.pan(viewport, Point.toward(bearing)) }
  }

  for (key, step) in zoom_keys {
    if ui.is_pressed(:char(key)) { app.camera.zoom_by(viewport, step) }
  }

  if ui.is_pressed(:char('f')) { app.camera.focus = :van }
  if ui.is_pressed(:char('o')) { app.camera.focus = :everything }
}

fn handle_keys(edit app: App) {
  if ui.is_pressed(:down) { app.select_next(1) }
  if ui.is_pressed(:up) { app.select_next(-1) }
  if ui.is_pressed(:char('v')) { app.toggle_mark() }
  if edit app.playback is some(playback) and not playback.has_ended {
    if ui.is_pressed(:char(' ')) { playback.is_paused = not playback.is_paused }
    if ui.is_pressed(:right) { playback.shift(1) }
    if ui.is_pressed(:left) { playback.shift(-1) }
  }

  if edit app.demo is some(demo) {
    if ui.is_pressed(:char('x')) { demo.is_van_stopped = not demo.is_van_stopped }
    if ui.is_pressed(:char('t')) { demo.shows_leaks = not demo.shows_leaks }
  }

  if ui.is_pressed(:char('c')) { app.shows_sides = not app.shows_sides }
  if ui.is_pressed(:char('?')) { app.shows_help = true }
  if ui.is_pressed(:char('q')) { ui.quit() }
}

fn show_instruments(app: App) {
  latest = app.survey.latest else return ui.label("Waiting for the first reading", style: muted)
  evidence = app.survey.evidence

  var runs: List<Run> = [
    Run { text: "{clock_time(latest.time)}  " },
    Run {
      text: "CH4 {ppm(latest.methane)} ppm",
      style: if evidence.detector.is_in_plume() {
        Style { ..alarm, reverse: true }
      } else {
        Style { bold: true }
      },
    },
  ]
  if evidence.background is some(background) {
    runs.push(Run { text: "  background {ppm(background.level)}" })
  }

  if app.survey.van() is some(van) { runs.push(Run { text: "  {describe(van.wind)}" }) }
  ui.styled_text(runs, wraps: false)
}

fn describe(wind: Wind) -> Text {
  :blowing(breeze) = wind else return "wind calm or swirling"
  arrow = breeze.upwind.times(-1.0).compass().arrow
  "wind {arrow} from {breeze.upwind.compass().letters} {breeze.speed.to_fixed(1)} m/s"
}

fn show_advice(app: App) {
  if app.advice is some(advice) {
    ui.text(advice.sentence(), style: advised)
  } else {
    ui.label("No suspect areas. Carry on with the survey.", style: muted)
  }
}

fn show_coverage(app: App) {
  coverage = app.coverage else return
  share = "Clear {coverage.percent_clear}%."
  if coverage.next is some(next) {
    ui.text("{share} {next.sentence(app.streets)}", style: advised)
  } else if app.survey.van() is none {
    ui.label(share, style: muted)
  } else {
    ui.label("{share} Nothing more to clear in this wind.", style: muted)
  }
}

// Returns the most urgent thing that's wrong with the readings just now.
fn warning(app: App) -> Text? {
  if app.trouble is some(trouble) { return trouble }
  if app.playback is none and app.silence >= max_silence {
    return "No new readings for {app.silence.seconds()} s."
  }

  if app.survey.is_unplaced {
    return "Readings aren't being placed: waiting for an unbroken GPS track."
  }

  none
}
