import ./helpers/samples { at }

type Meters = Int where -30_000 <= it <= 30_000

test "a thousandth of a degree is 111 m to the north, and half of that to the east at 60°" {
  origin = Place { latitude: 60.0, longitude: 10.0 }
  point = Place { latitude: 60.001, longitude: 10.001 }.on_map(origin)
  expect point.north.is_near(111.2, 0.1) and point.east.is_near(55.6, 0.1)
}

test "a point comes back from the globe, even across the date line" (east: Meters, north: Meters) {
  origin = Place { latitude: -16.8, longitude: each(179.999, -180.0, 0.0) }
  point = Point { east: F64(east), north: F64(north) }
  expect point.on_globe(origin).on_map(origin).distance_to(point) < 0.001
}

test "bearings go clockwise from north" {
  expect Point.toward(90.0).distance_to(Point { east: 1.0, north: 0.0 }) < 1e-9
  expect [0.0, 44.0, 180.0, 270.0, 359.0].map(bearing => Point.toward(bearing).compass())
    == [:north, :north_east, :south, :west, :north]
}

test "a place that isn't on the earth is refused" {
  expect Place.checked(90.1, 0.0) is none and Place.checked(0.0, -180.1) is none
  expect Place.checked(F64.nan(), 0.0) is none and Place.checked(-90.0, 180.0) is not none
}

expect Point { east: -7.4, north: 7.6 }.cell().center() == Point { east: -5.0, north: 10.0 }

test "a line is clipped to a rectangle" {
  square = Bounds.around(at(0, 0), 10.0)
  expect square.clip(at(-40, 5), at(40, 5)) == (at(-10, 5), at(10, 5))
  expect square.clip(at(0, 0), at(20, -20)) == (at(0, 0), at(10, -10))
  expect square.clip(at(3, 3), at(3, 3)) == (at(3, 3), at(3, 3))
  expect square.clip(at(-40, 11), at(40, 11)) is none and square.clip(at(0, 30), at(30, 0)) is none
  expect square.clip(at(20, 0), at(30, 0)) is none
}

expect points_along(at(0, 0), at(0, 8), 5.0) == [at(0, 0), at(0, 4), at(0, 8)]
