// Draws lines on the map in braille dots, which are finer than characters.
import extra/tui { Frame, Style }
import ./camera { Viewport, dots_across, dots_down }
import ./geometry { Point, points_along }

const blank_braille: u32 = 0x2800

// The bit for each dot of a braille character, by row and then column.
const dot_bits: [[u8; 2]; 4] = [[0x01, 0x08], [0x02, 0x10], [0x04, 0x20], [0x40, 0x80]]

// A character has one style, which is that of the last dot drawn in it.
data Dots { bits: u8 = 0, style: Style = Style {} }

pub type Sketch { viewport: Viewport, characters: List<Dots> }

pub fn Sketch.new(viewport: Viewport) -> Sketch {
  Sketch { viewport, characters: List.filled(viewport.columns * viewport.rows, Dots {}) }
}

pub fn Sketch.line(edit self, start: Point, end: Point, style: Style) {
  (first, last) = @viewport.bounds().clip(start, end) else return
  for point in points_along(first, last, @viewport.meters_per_dot()) { @dot(point, style) }
}

fn Sketch.dot(edit self, point: Point, style: Style) {
  (column, row) = @viewport.character(point)
  if not (0 <= column < @viewport.columns and 0 <= row < @viewport.rows) { return }

  (x, y) = @viewport.dot(point)
  edit dots = @characters[row * @viewport.columns + column]
  dots.bits |= dot_bits[y.floor_mod(dots_down)][x.floor_mod(dots_across)]
  dots.style = style
}

// Leaves the frame as it is wherever there are no dots.
pub fn Sketch.paint(self, edit frame: Frame) {
  for index, dots in @characters {
    if dots.bits == 0 { continue }
    glyph = Char.of(blank_braille + u32(dots.bits)) else panic("braille has all 256 patterns")
    frame.put(index % @viewport.columns, index / @viewport.columns, "{glyph}", dots.style)
  }
}
