type Bearing = Int where 0 <= it < 360
type Meters = Int where -80 <= it <= 80

type Veer = Int where -30 <= it <= 30
type Knots = Int where 2 <= it <= 200

const van = Point { east: 12.0, north: -7.0 }

// Returns the wind after one measurement a second from each of these bearings.
fn wind_after(bearings: [F64], speed: F64 = 3.0) -> Wind {
  var vane = Vane.new(), latest = Wind.calm
  for second, bearing in bearings {
    latest = vane.add(Moment.from_seconds(second), bearing, speed)
  }

  latest
}

fn from_van(east: Int, north: Int) -> Point {
  van.plus(Point { east: F64(east), north: F64(north) })
}

// Returns the degrees between a bearing and the direction of an offset, by angles alone.
fn degrees_off(bearing: Int, east: Int, north: Int) -> F64 {
  ((F64(east).atan2(F64(north)).to_degrees() - F64(bearing) + 180.0).floor_mod(360.0) - 180.0).abs()
}

test "winds on either side of north average to north" {
  expect wind_after([350.0, 10.0]) is :blowing(breeze)
    and breeze.upwind.compass() == :north
    and breeze.swing.is_near(10.0, 0.1)
}

test "a wind that has shifted is forgotten after 20 seconds" {
  expect wind_after(List.filled(30, 0.0) + List.filled(20, 90.0)) is :blowing(breeze)
    and breeze.upwind.bearing().is_near(90.0, 0.001)
}

test "a faint or swirling wind is calm" {
  expect wind_after([90.0], 0.4) is :calm and wind_after([90.0], 0.0) is :calm
  expect wind_after([0.0, 90.0, 0.0, 90.0]) is :calm
}

test "a north wind's wedge lies to the north" {
  wedge = Wedge { apex: van, wind: wind_after([0.0]) }
  expect wedge.covers(from_van(0, 59)) and wedge.covers(from_van(10, 50)) and wedge.covers(van)
  expect not [(0, 61), (0, -10), (20, 50)].any(
    ((east, north)) => wedge.covers(from_van(east, north))
  )
}

test "a shifting wind widens the wedge, and a calm makes it a circle" {
  expect Wedge { apex: van, wind: wind_after([345.0, 15.0]) }.covers(from_van(20, 50))
  circle = Wedge { apex: van, wind: :calm }
  expect circle.covers(from_van(0, -29)) and circle.covers(from_van(29, 0))
  expect not circle.covers(from_van(0, 31))
}

test "a wedge's cells are all that it covers" (bearing: Bearing, east: Meters, north: Meters) {
  wedge = Wedge { apex: van, wind: wind_after([F64(bearing)]) }
  cell = from_van(east, north).cell()
  expect wedge.cells().has(cell) == wedge.covers(cell.center())
}

test "air is carried only from the side that the wind comes from" (bearing: Bearing) {
  steady = wind_after([F64(bearing)])
  for east in -70..=70 by 7 {
    for north in -70..=70 by 7 {
      distance = F64(east).hypot(F64(north))
      off = degrees_off(bearing, east, north)
      is_carried = steady.carries(from_van(east, north), van)
      if off > 90.1 or distance > 60.1 or (distance > 30.0 and off > 25.0) { expect not is_carried }
      if 0.0 < distance < 59.9 and off < 14.0 { expect is_carried }
    }
  }
}

test "a wedge takes in a near source that's a little off its axis" {
  expect Wedge { apex: van, wind: wind_after([0.0]) }.covers(from_van(9, 12))
}

test "clean air vouches for no ground that a peak wouldn't point to" (bearing: Bearing) {
  wedge = Wedge { apex: van, wind: wind_after([F64(bearing)]) }
  for east in -60..=60 by 3 {
    for north in -60..=60 by 3 {
      if wedge.wind.carries(from_van(east, north), van) {
        expect wedge.covers(from_van(east, north))
      }
    }
  }
}

test "a calm carries nothing" (east: Meters, north: Meters) {
  expect not Wind.calm.carries(from_van(east, north), van)
}

// The claims of `carries` are in meters only if `upwind` is one meter long.
test "the wind's direction is a step of one meter, among the bearings that were measured" (
  bearing: Bearing,
  first: (Veer, Knots),
  later: List<(Veer, Knots)>,
) {
  var vane = Vane.new(), latest = Wind.calm
  for second, (veer, knots) in [first] + later {
    latest = vane.add(Moment.from_seconds(second), F64(bearing + veer), 0.514 * F64(knots))
  }

  expect latest is :blowing(breeze)
    and breeze.upwind.east.hypot(breeze.upwind.north).is_near(1.0, 1e-12)
    and breeze.upwind.distance_to(Point.toward(F64(bearing))) < 0.52
}
