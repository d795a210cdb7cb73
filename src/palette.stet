// The colors that the map and the lists share. Every status has a glyph too, for a screen without
// color.
import extra/tui { Color, Style }
import ./area { Status }

pub const muted = Style { dim: true }
pub const advised = Style { color: :cyan, bold: true }
pub const alarm = Style { color: :red, bold: true }

pub table status_color(status: Status) -> Color {
  :confirmed    => :red
  :intermittent => :magenta
  :suspect      => :yellow
  :vehicle      => :blue
}

pub table status_glyph(status: Status) -> Str {
  :confirmed    => "!"
  :intermittent => "~"
  :suspect      => "?"
  :vehicle      => "v"
}
