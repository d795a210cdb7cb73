// How the sides look on the map. Each look has a glyph of its own, for a screen without color.
import extra/tui { Style }
import ./camera { Viewport, dots_across, dots_down }
import ./geometry { Point, points_along }
import ./palette { alarm }
import ./sides { State, each_span }
import ./verges { Verge, setback }

pub table Look | glyph: Str | style: Style                        | meaning: Str {
  clear        | "+"        | Style { color: :green, bold: true } | "clear"
  gas          | "#"        | alarm                               | "gas"
  open         | "o"        | Style {}                            | "open, still to do"
  mixed        | "%"        | Style { color: :yellow }            | "partly clear"
}

// The van's arrow or an area's label may cover some of this.
pub const next_glyph = "(@)"

// Returns a character's look once it has another side in it. Gas is never hidden, and a character
// is clear only if all of its sides are.
table with_side(look: Look?, state: State) -> Look {
  some(:gas)           | _      => :gas
  _                    | :gas   => :gas
  none or some(:clear) | :clear => :clear
  none or some(:open)  | :open  => :open
  _                    | _      => :mixed
}

// Returns the step from a verge to where it's drawn. On a wide map, a street's two sides would
// share characters, so they're moved apart until no character can touch both.
pub fn nudge(verge: Verge, viewport: Viewport) -> Point {
  dots = F64(dots_across) * verge.outward.east.abs() + F64(dots_down) * verge.outward.north.abs()
  verge.outward.times(max(dots * viewport.meters_per_dot() / 2.0 - setback, 0.0))
}

// Returns the look of each character, row by row.
pub fn looks_in(viewport: Viewport, verges: [Verge], states: [State]) -> List<Look?> {
  var looks = List<Look?>.filled(viewport.columns * viewport.rows, none)
  window = viewport.bounds()
  for verge in verges {
    step = nudge(verge, viewport)

    // A city's overview has hundreds of thousands of verges that are shorter than a dot.
    if verge.start.distance_to(verge.end) < viewport.meters_per_dot() {
      edit look = looks[index_of(verge.start.plus(step), viewport) else continue]
      each_span(verge, states, span => { look = with_side(look, span.state) })
      continue
    }

    each_span(verge, states, span => {
      (start, end) = (verge.point_at(F64(span.from)), verge.point_at(F64(span.to)))
      (first, last) = window.clip(start.plus(step), end.plus(step)) else return
      for point in points_along(first, last, viewport.meters_per_dot()) {
        edit look = looks[index_of(point, viewport) else continue]
        look = with_side(look, span.state)
      }
    })
  }

  looks
}

// Returns none for a point that's off the screen.
fn index_of(point: Point, viewport: Viewport) -> Int? {
  (column, row) = viewport.character(point)
  if not (0 <= column < viewport.columns and 0 <= row < viewport.rows) { return none }
  row * viewport.columns + column
}
