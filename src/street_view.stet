// Draws the map: streets, the van's trail, wedges, sides, source areas and names, each over the one
// before.
import extra/tui { Frame, Style, display_width }
import ./app { App }
import ./area { Area }
import ./camera { Viewport, dots_across }
import ./geometry { Bounds, Point }
import ./palette { advised, muted, status_color, status_glyph }
import ./peaks { Peak }
import ./side_glyphs { looks_in, next_glyph, nudge }
import ./sketch { Sketch }
import ./streets { Street }
import ./wind { reach }

const street_style = Style { color: :numbered(242) }
const trail_style = Style { color: :green }
const wedge_style = Style { color: :yellow, bold: true }
const true_leak_style = Style { color: :white, background: :magenta, bold: true }
const van_style = Style { bold: true, reverse: true }

// A new peak's wedge is outlined for this long.
const wedge_time = 45s

// The street to drive again is lit for this many meters round the best spot.
const lit_distance = 70.0

// Beyond this many meters to a dot, street names would only hide the streets.
const max_naming_scale = 10.0

// `taken` has the columns and rows that a street's name mustn't cover.
type Picture { frame: Frame, viewport: Viewport, taken: Set<(Int, Int)> = Set() }

pub fn draw(edit frame: Frame, app: App, viewport: Viewport) {
  var picture = Picture { frame: Frame.new((viewport.columns, viewport.rows)), viewport }

  // The most certain areas come last, to be on top.
  for number in app.ranking().reversed() { picture.shade(app.area(number)) }
  lines(app, viewport).paint(edit picture.frame)
  for peak in app.survey.evidence.peaks { picture.put_at(peak.wedge.apex, "•", wedge_style) }
  if app.shows_sides { picture.draw_sides(app) }
  picture.label_areas(app)
  if app.demo is some(demo) and demo.shows_leaks {
    for leak in demo.leaks { picture.put_at(leak, "✕", true_leak_style) }
  }

  if app.survey.van() is some(van) { picture.put_at(van.position, van_glyph(app), van_style) }

  picture.add_scale()
  picture.name_streets(app)
  frame.put_frame(0, 0, picture.frame)
}

fn lines(app: App, viewport: Viewport) -> Sketch {
  var sketch = Sketch.new(viewport)
  for street in app.streets {
    for (start, end) in street.pieces_in(viewport.bounds()) {
      sketch.line(start, end, street_style)
    }
  }

  trail = app.survey.trail
  for index in 1..trail.size {
    if trail[index].is_joined {
      sketch.line(trail[index - 1].end, trail[index].end, trail_style)
    }
  }

  if app.advised_route() is some(route) {
    window = Bounds.around(route.spot, lit_distance)
    for street in app.streets {
      if street.name != route.street { continue }
      for (start, end) in street.pieces_in(window) { sketch.line(start, end, advised) }
    }
  }

  if newest_peak(app) is some(peak) {
    corners = peak.wedge.outline()
    for index in 1..corners.size { sketch.line(corners[index - 1], corners[index], wedge_style) }
  }

  sketch
}

fn newest_peak(app: App) -> Peak? {
  if app.survey.evidence.peak_so_far() is some(forming) { return forming }
  last = try app.survey.evidence.peaks.last()
  if (try app.survey.latest).time - last.time < wedge_time { last } else { none }
}

// Returns an arrow for the way that the van last moved.
fn van_glyph(app: App) -> Str {
  [before, last] = app.survey.trail.last_items(2) else return "V"
  if last.is_joined { last.end.minus(before.end).compass().arrow } else { "V" }
}

// Peaks darken an area's likely ground, and clean passes lighten it.
fn Picture.shade(edit self, area: Area) {
  // Each wedge touched the likely ground when it was cast.
  extent = Bounds.around(area.footprint.center, area.footprint.radius() + 2.0 * reach)
  if not extent.overlaps(@viewport.bounds()) { return }

  (left, bottom) = @viewport.character(extent.low)
  (right, top) = @viewport.character(extent.high)
  likely = Set.of(area.footprint.likely)
  color = status_color(area.status())
  for row in max(top, 0)..min(bottom + 1, @viewport.rows) {
    for column in max(left, 0)..min(right + 1, @viewport.columns) {
      cell = @viewport.ground_at(column, row).cell()
      votes = area.footprint.votes.get(cell) else continue
      strength = if likely.has(cell) { votes - area.clean_passes() } else { 0 }
      @put(column, row, shade_glyph(strength), Style { color, dim: strength <= 0 })
    }
  }
}

fn shade_glyph(strength: Int) -> Str {
  if strength >= 3 { "█" } else if strength == 2 { "▓" } else if strength == 1 { "▒" } else { "░" }
}

fn Picture.draw_sides(edit self, app: App) {
  coverage = app.coverage else return
  for index, shown in looks_in(@viewport, app.sides.verges.all, coverage.states) {
    look = shown else continue
    @put(index % @viewport.columns, index / @viewport.columns, look.glyph, look.style)
  }

  if coverage.next is some(next) {
    style = Style { ..advised, reverse: true }
    @put_at(next.point.plus(nudge(next.verge, @viewport)), next_glyph, style)
  }
}

// Labels that overlapped would read as one wrong number, so an area with no room shows only its
// glyph. The selected area has the first choice, and then the most certain.
fn Picture.label_areas(edit self, app: App) {
  var labeled = Set<(Int, Int)>()
  for number in app.ranking().sorted_by(each => each != app.selected) {
    area = app.area(number)
    if not @viewport.shows(area.footprint.center) { continue }

    glyph = status_glyph(area.status())
    label = if number == app.selected { "[{glyph}{number}]" } else { "{glyph}{number}" }
    style = Style { color: status_color(area.status()), bold: true, reverse: true }
    (middle, row) = @viewport.character(area.footprint.center)
    for text in [label[..], glyph] {
      column = middle - (text.size - 1) / 2
      spots = List.filled_by(text.size, offset => (column + offset, row))
      if spots.any(spot => labeled.has(spot)) { continue }

      @put(column, row, text, style)
      labeled.extend(spots)
      break
    }
  }
}

fn Picture.put_at(edit self, point: Point, text: Str, style: Style) {
  if not @viewport.shows(point) { return }
  (column, row) = @viewport.character(point)
  @put(column - (display_width(text) - 1) / 2, row, text, style)
}

fn Picture.put(edit self, column: Int, row: Int, text: Str, style: Style) {
  @frame.put(column, row, text, style)
  for offset in 0..display_width(text) { @taken.add((column + offset, row)) }
}

fn Picture.add_scale(edit self) {
  width = 10
  meters = @viewport.meters_per_dot() * F64(width * dots_across)
  @put(0, @viewport.rows - 1, "├{"─".repeat(width - 1)}┤ {meters} m ", muted)
}

// Names each street once, if there's room. The street to drive again has the first choice.
fn Picture.name_streets(edit self, app: App) {
  if @viewport.meters_per_dot() > max_naming_scale { return }

  advised_name = app.advised_route()?.street else ""
  var named = Set<Text>()
  for is_advised in [true, false] {
    for street in app.streets {
      if (street.name == advised_name) != is_advised or street.name.is_empty() { continue }
      if not street.bounds.overlaps(@viewport.bounds()) or named.has(street.name) { continue }
      if @name_street(street, if is_advised { advised } else { muted }) { named.add(street.name) }
    }
  }
}

// Returns false if there's no free place for the name.
fn Picture.name_street(edit self, street: Street, style: Style) -> Bool {
  width = display_width(street.name)
  for (start, end) in street.pieces_in(@viewport.bounds()) {
    for fraction in [0.5, 0.35, 0.65, 0.2, 0.8] {
      (middle, row) = @viewport.character(start.part_way_to(end, fraction))
      column = middle - width / 2
      if @is_free(column - 1, row, width + 2) {
        @put(column, row, street.name, style)
        return true
      }
    }
  }

  false
}

fn Picture.is_free(self, column: Int, row: Int, width: Int) -> Bool {
  if column < 0 or column + width > @viewport.columns or not (0 <= row < @viewport.rows) {
    return false
  }

  for offset in 0..width {
    if @taken.has((column + offset, row)) { return false }
  }

  true
}
