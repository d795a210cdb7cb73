// The keys and the map's legend.
import extra/term_ui as ui
import extra/tui { Run, Style }
import ./app { App }
import ./area { Outcome, Status }
import ./palette { advised, muted, status_color, status_glyph }
import ./report { outcome_glyph }
import ./side_glyphs { Look, next_glyph }

const key_style = Style { bold: true }

const map_keys: [(Str, Str); 5] = [
  ("↑↓", "area"),
  ("wasd", "pan"),
  ("+-", "zoom"),
  ("f", "follow"),
  ("o", "overview"),
]

const mark_keys: [(Str, Str); 1] = [
  ("v", "mark the chosen area as a vehicle, or take the mark off"),
]

const side_keys: [(Str, Str); 1] = [("c", "sides")]
const playback_keys: [(Str, Str); 2] = [("space", "pause"), ("←→", "speed")]
const demo_keys: [(Str, Str); 2] = [("x", "stop or start the van"), ("t", "show the true leaks")]

table status_meaning(status: Status) -> Str {
  :confirmed    => "peaks on two or more passes, and fewer clean"
  :intermittent => "peaks on two or more passes, but more clean"
  :suspect      => "needs another pass"
  :vehicle      => "one peak, then two clean passes or a mark"
}

table outcome_meaning(outcome: Outcome) -> Str {
  :peak         => "a pass with a peak"
  :clean        => "a clean pass downwind, which weakens the area"
  :not_downwind => "a pass that wasn't downwind, which says nothing"
  :unclear      => "a pass with a whiff or a gap, which says nothing"
  :sparse       => "a pass with readings too far apart, which says nothing"
}

fn show_keys(keys: [(Str, Str)]) {
  var runs = List<Run>()
  for (key, action) in keys {
    runs.push(Run { text: key, style: key_style })
    runs.push(Run { text: " {action}  ", style: muted })
  }

  ui.styled_text(runs, wraps: false)
}

// Shows as many of the keys as fit on one row of a small terminal.
pub fn show_key_line(app: App) {
  var keys: List<(Str, Str)> = [("?", "help"), ("q", "quit")]
  if not app.sides.is_empty() { keys.extend(side_keys) }
  if app.playback is not none { keys.extend(playback_keys) }
  keys.extend(map_keys)
  show_keys(keys)
}

fn explain_sides() {
  ui.separator()
  ui.label("c shows or hides the streets' sides, as last smelled downwind:")
  runs = Look.all.flat_map(look => [
    Run { text: look.glyph, style: look.style },
    Run { text: " {look.meaning}  " },
  ])
  ui.styled_text(
    runs + [Run { text: next_glyph, style: advised }, Run { text: " next" }],
    wraps: false,
  )
}

pub fn show_dialog(edit app: App) {
  ui.dialog("help", "Help (any key closes it)", width: :fixed(68), () => {
    for status in Status.all {
      name = "{status_glyph(status)} {status.name}".pad_end(16)
      ui.label(name + status_meaning(status), style: Style { color: status_color(status) })
    }

    ui.separator()
    for outcome in Outcome.all {
      ui.label("{outcome_glyph(outcome)} {outcome_meaning(outcome)}")
    }

    ui.separator()
    ui.label("• a peak, where its air entered the tube")
    ui.label("░▒▓█ ground upwind of peaks, darker for each pass that agrees")
    ui.label("Green streets have been driven. Cyan is the one to drive again.")
    if not app.sides.is_empty() { explain_sides() }

    ui.separator()
    show_keys(map_keys)
    show_keys(mark_keys)
    if app.playback is not none { show_keys(playback_keys) }
    if app.demo is not none { show_keys(demo_keys) }

    ui.intercept_keys(event => {
      // Ctrl-C and Ctrl-Z go on to do their usual jobs.
      if event is not :key(_, :plain) { return false }
      app.shows_help = false
      true
    })
  })
}
