// Which part of the ground the map shows.
import ./geometry { Bounds, Point }

// A character is two dots wide and four high, which makes a dot about square.
pub const dots_across = 2
pub const dots_down = 4

// The meters to a dot at each zoom.
const scales = [0.5, 1.0, 1.5, 2.5, 4.0, 6.0, 10.0, 16.0, 25.0, 50.0, 100.0, 250.0]

pub type Zoom = Int where 0 <= it < scales.size

// One press of a key moves the map by this many dots.
const pan_dots = 16.0

pub type Focus = van | everything | spot(Point)

pub data Camera { focus: Focus = :van, zoom: Zoom = 3 }

// Zooms out for a positive step, as far as there are scales.
pub fn Camera.zoom_by(edit self, shown: Viewport, step: Int) {
  if @focus is :everything { @focus = :spot(shown.center) }
  @zoom = (shown.zoom + step).clamp(0, scales.size - 1)
}

pub fn Camera.pan(edit self, shown: Viewport, direction: Point) {
  @focus = :spot(shown.center.plus(direction.times(pan_dots * shown.meters_per_dot())))
  @zoom = shown.zoom
}

// The ground that fits in a frame of this many characters.
pub data Viewport { center: Point, zoom: Zoom, columns: Int, rows: Int }

// Returns the closest view that has all of `bounds` in it, or else the widest.
pub fn Viewport.fitting(bounds: Bounds, columns: Int, rows: Int) -> Viewport {
  var viewport = Viewport { center: bounds.center(), zoom: 0, columns, rows }
  while viewport.zoom < scales.size - 1
      and not (viewport.shows(bounds.low) and viewport.shows(bounds.high)) {
    viewport.zoom += 1
  }

  viewport
}

pub fn Viewport.meters_per_dot(self) -> F64 { scales[@zoom] }

pub fn Viewport.bounds(self) -> Bounds {
  corner = Point { east: F64(@columns * dots_across), north: F64(@rows * dots_down) }.times(
    @meters_per_dot() / 2.0
  )
  Bounds { low: @center.minus(corner), high: @center.plus(corner) }
}

pub fn Viewport.shows(self, point: Point) -> Bool { @bounds().overlaps(Bounds.around(point, 0.0)) }

// Returns a point's dot, counted right and down from the top left. It may be outside the frame.
pub fn Viewport.dot(self, point: Point) -> (Int, Int) {
  offset = point.minus(@center).times(1.0 / @meters_per_dot())
  (
    offset.east.floor().to_int_clamped(-far_dots, far_dots) + @columns * dots_across / 2,
    (-offset.north).floor().to_int_clamped(-far_dots, far_dots) + @rows * dots_down / 2,
  )
}

// Any dot that's this far from the center is off the screen.
const far_dots = 1 << 30

// Returns the ground at the middle of a character.
pub fn Viewport.ground_at(self, column: Int, row: Int) -> Point {
  x = column * dots_across + dots_across / 2 - @columns * dots_across / 2
  y = row * dots_down + dots_down / 2 - @rows * dots_down / 2
  @center.plus(Point { east: F64(x), north: F64(-y) }.times(@meters_per_dot()))
}

// Returns the column and the row of a point's character.
pub fn Viewport.character(self, point: Point) -> (Int, Int) {
  (x, y) = @dot(point)
  (x.floor_div(dots_across), y.floor_div(dots_down))
}
