// The street map, and reading it from GeoJSON.
import json
import printf
import ./geometry { Bounds, Place, Point, points_along }

// One stretch of a street. A street that's in several stretches has the same name in each.
pub data Street { name: Text, points: List<Point>, bounds: Bounds }

pub fn Street.new(name: Str, take points: List<Point>) -> Street {
  require not points.is_empty()

  var bounds = Bounds.around(points[0], 0.0)
  for point in points { bounds.include(point) }
  Street { name, points, bounds }
}

pub fn Street.label(self) -> Str {
  if @name.is_empty() { "(unnamed)" } else { @name }
}

// Takes a street that's on a map whose zero is at `from`, and returns it on one whose zero is at
// `to`.
pub fn Street.moved(self, from: Place, to: Place) -> Street {
  Street.new(@name, @points.map(point => point.on_globe(from).on_map(to)))
}

// Returns the parts of the street that are inside `window`, as straight pieces.
pub fn Street.pieces_in(self, window: Bounds) -> List<(Point, Point)> {
  var pieces = List<(Point, Point)>()
  if not @bounds.overlaps(window) { return pieces }

  for index in 1..@points.size {
    if window.clip(@points[index - 1], @points[index]) is some(piece) { pieces.push(piece) }
  }

  pieces
}

// A place isn't named after a street that's further from it than this many meters.
const naming_distance = 100.0

pub fn nearest_name(streets: [Street], point: Point) -> Text? {
  window = Bounds.around(point, naming_distance)
  var name: Text? = none, nearest = naming_distance
  for street in streets {
    if street.name.is_empty() { continue }
    for (start, end) in street.pieces_in(window) {
      for spot in points_along(start, end, 5.0) {
        distance = spot.distance_to(point)
        if distance < nearest { (name, nearest) = (street.name, distance) }
      }
    }
  }

  name
}

// A map with no streets has no origin.
pub data StreetMap { origin: Place? = none, streets: List<Street> = [] }

pub type MapError = no_streets | bad_position(feature: Int)

MapError is Shown {
  fn text(self) -> LogLine {
    match self {
      :no_streets => "it has no LineString or MultiLineString features"
      :bad_position(feature) => "feature {feature} has a position that isn't [longitude, latitude]"
    }
  }
}

// Reads the lines of a FeatureCollection, and leaves out its points and polygons.
pub fn StreetMap.from_geojson(bytes: [u8]) -> StreetMap {
  document = json.parse(bytes)
  var map = StreetMap {}, number = 0
  for feature in document.at("features").items() {
    number += 1
    name = printf.replace_control_chars(feature.at("properties").at("name").as_text() else "")
    coordinates = feature.at("geometry").at("coordinates")
    lines: List<List<List<F64>>> = match feature.at("geometry").at("type").as_text() else "" {
      "LineString" => [coordinates.decode<List<List<F64>>>()]
      "MultiLineString" => coordinates.decode<List<List<List<F64>>>>()
      else => []
    }

    for line in lines {
      map.add(
        name,
        line.map(position => place_of(position) else fail MapError.bad_position(number)),
      )
    }
  }

  if map.streets.is_empty() { fail MapError.no_streets }
  map
}

fn place_of(position: [F64]) -> Place? {
  [longitude, latitude, ..] = position else return none
  Place.checked(latitude, longitude)
}

fn StreetMap.add(edit self, name: Str, places: [Place]) {
  first = places.first() else return
  origin = @origin else first
  @origin = origin
  @streets.push(Street.new(name, places.map(place => place.on_map(origin))))
}
