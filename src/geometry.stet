// Places on the globe, and the flat map in meters on which the survey works.
import math { pi }

const meters_per_degree = 6_371_000.0 * pi / 180.0

// A position on the map, or the step from one position to another, in meters.
pub data Point { east: F64, north: F64 }

// Returns a step of one meter along a compass bearing, in degrees clockwise from north.
pub fn Point.toward(bearing: F64) -> Point {
  Point { east: bearing.to_radians().sin(), north: bearing.to_radians().cos() }
}

pub fn Point.plus(self, step: Point) -> Point {
  Point { east: @east + step.east, north: @north + step.north }
}

pub fn Point.minus(self, other: Point) -> Point {
  Point { east: @east - other.east, north: @north - other.north }
}

pub fn Point.times(self, factor: F64) -> Point {
  Point { east: @east * factor, north: @north * factor }
}

pub fn Point.dot(self, other: Point) -> F64 { @east * other.east + @north * other.north }

pub fn Point.cross(self, other: Point) -> F64 { @east * other.north - @north * other.east }

pub fn Point.length(self) -> F64 { @dot(self).sqrt() }

pub fn Point.distance_to(self, other: Point) -> F64 { @minus(other).length() }

pub fn Point.bearing(self) -> F64 { @east.atan2(@north).to_degrees().floor_mod(360.0) }

pub fn Point.part_way_to(self, end: Point, fraction: F64) -> Point {
  @plus(end.minus(self).times(fraction))
}

pub table Compass | letters: Str | arrow: Str {
  north           | "N"          | "↑"
  north_east      | "NE"         | "↗"
  east            | "E"          | "→"
  south_east      | "SE"         | "↘"
  south           | "S"          | "↓"
  south_west      | "SW"         | "↙"
  west            | "W"          | "←"
  north_west      | "NW"         | "↖"
}

pub fn Point.compass(self) -> Compass {
  eighths = (@bearing() / 45.0).round().to_int() else panic("a bearing is a finite number")
  Compass.all[eighths.floor_mod(8)]
}

// A latitude and a longitude, in degrees.
pub data Place { latitude: F64, longitude: F64 }

pub fn Place.checked(latitude: F64, longitude: F64) -> Place? {
  if latitude.abs() <= 90.0 and longitude.abs() <= 180.0 {
    Place { latitude, longitude }
  } else {
    none
  }
}

// Returns where this is on a map whose zero is at `origin`. The earth is flat enough over a city.
pub fn Place.on_map(self, origin: Place) -> Point {
  Point {
    east: wrap_longitude(@longitude - origin.longitude) * origin.meters_per_degree_east(),
    north: (@latitude - origin.latitude) * meters_per_degree,
  }
}

pub fn Point.on_globe(self, origin: Place) -> Place {
  Place {
    latitude: origin.latitude + @north / meters_per_degree,
    longitude: wrap_longitude(origin.longitude + @east / origin.meters_per_degree_east()),
  }
}

fn Place.meters_per_degree_east(self) -> F64 { meters_per_degree * @latitude.to_radians().cos() }

fn wrap_longitude(degrees: F64) -> F64 { (degrees + 180.0).floor_mod(360.0) - 180.0 }

// The side of a cell, in meters.
pub const cell_size = 5.0

// One square of the grid that source areas are made of.
pub data Cell { column: Int, row: Int }

pub fn Point.cell(self) -> Cell { Cell { column: cell_index(@east), row: cell_index(@north) } }

fn cell_index(meters: F64) -> Int {
  (meters / cell_size).round().to_int() else panic("every point of the map is on the earth")
}

pub fn Cell.center(self) -> Point {
  Point { east: F64(@column) * cell_size, north: F64(@row) * cell_size }
}

// A rectangle with its sides to north, south, east and west.
pub data Bounds { low: Point, high: Point }

pub fn Bounds.around(center: Point, margin: F64) -> Bounds {
  corner = Point { east: margin, north: margin }
  Bounds { low: center.minus(corner), high: center.plus(corner) }
}

pub fn Bounds.include(edit self, point: Point) {
  @low = Point { east: min(@low.east, point.east), north: min(@low.north, point.north) }
  @high = Point { east: max(@high.east, point.east), north: max(@high.north, point.north) }
}

pub fn Bounds.overlaps(self, other: Bounds) -> Bool {
  @low.east <= other.high.east
    and other.low.east <= @high.east
    and @low.north <= other.high.north
    and other.low.north <= @high.north
}

pub fn Bounds.center(self) -> Point { @low.part_way_to(@high, 0.5) }

// Returns the part of a straight line that's inside the rectangle.
pub fn Bounds.clip(self, start: Point, end: Point) -> (Point, Point)? {
  (east_in, east_out) = try crossing(start.east, end.east, @low.east, @high.east)
  (north_in, north_out) = try crossing(start.north, end.north, @low.north, @high.north)
  (enters, leaves) = (max(east_in, north_in), min(east_out, north_out))
  if enters > leaves { return none }
  (start.part_way_to(end, enters), start.part_way_to(end, leaves))
}

// Returns the fractions of the way from `start` to `end` between which a value is within a range.
fn crossing(start: F64, end: F64, low: F64, high: F64) -> (F64, F64)? {
  if start == end {
    return if low <= start <= high { (0.0, 1.0) } else { none }
  }

  (at_low, at_high) = ((low - start) / (end - start), (high - start) / (end - start))
  (max(min(at_low, at_high), 0.0), min(max(at_low, at_high), 1.0))
}

// Returns points from `start` to `end`, both included, that are at most `spacing` apart.
pub fn points_along(start: Point, end: Point, spacing: F64) -> List<Point> {
  steps =
    (start.distance_to(end) / spacing).floor().to_int() else panic("a line has a finite length")
  List.filled_by(steps + 2, step => start.part_way_to(end, F64(step) / F64(steps + 1)))
}
