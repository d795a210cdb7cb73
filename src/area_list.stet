// The list of source areas, with the details of the one that's selected.
import extra/term_ui as ui
import extra/tui { Frame, Style }
import ./app { App }
import ./area { Area }
import ./palette { alarm, muted, status_color, status_glyph }
import ./report { pass_glyphs, place_of, ppm, spread }

const max_glyphs = 9

pub fn show(app: App) {
  ui.panel("Areas", width: :fixed(31), height: :fill, () => {
    if app.survey.evidence.areas.is_empty() { return ui.text("No peaks yet.", style: muted) }

    ui.canvas((edit frame) => draw_rows(edit frame, app))
    if app.selected is some(number) {
      ui.separator()
      show_details(app, app.area(number))
    }
  })
}

// Draws the page of the list that has the selection. If there are several, the last row says so.
fn draw_rows(edit frame: Frame, app: App) {
  numbers = app.ranking()
  page_size = max(if numbers.size > frame.rows { frame.rows - 1 } else { frame.rows }, 1)
  position = numbers.find_where(number => number == app.selected) else 0
  first = position / page_size * page_size
  page = numbers[first..].first_items(page_size)

  for row, number in page {
    area = app.area(number)
    status = area.status()
    style = Style { color: status_color(status), reverse: number == app.selected }
    name = "{status_glyph(status)}{number}".pad_end(5) + " " + status.name.pad_end(13)
    frame.put(0, row, name + pass_glyphs(area).last_items(max_glyphs).join(""), style)
  }

  if page.size < numbers.size {
    frame.put(0, page_size, "{first + 1} to {first + page.size} of {numbers.size}", muted)
  }
}

fn show_details(app: App, area: Area) {
  place = place_of(app, area)
  street = app.street_near(area.footprint.center)
  if not street.is_empty() { ui.label("Near {street}", style: Style { bold: true }) }
  ui.label("{place.latitude.to_fixed(5)}, {place.longitude.to_fixed(5)}")
  ui.label("+{ppm(area.strongest)} ppm, within {spread(area)} m")
  ui.label("Passes: {area.peak_passes()} peak, {area.clean_passes()} clean")
  if area.is_marked() {
    ui.label("Marked by the crew")
  } else if area.is_overruled() {
    ui.label("Can't mark: it peaked again", style: alarm)
  } else if area.crew_word is :lapsed {
    ui.label("Mark lapsed: stronger gas", style: alarm)
  }
}
