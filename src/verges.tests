import ./helpers/samples { at }

fn sides_of(verges: Verges) -> List<Side> {
  verges.all.flat_map(verge => List.filled_by(verge.count, piece => verge.side(piece)))
}

test "a straight part is cut into the fewest equal pieces of at most 10 m" {
  (meters, count, length) =
    each((3, 1, 3_000_000), (10, 1, 10_000_000), (11, 2, 5_500_000), (995, 100, 9_950_000))
  verges = Verges.new([Street.new("", [at(0, 0), at(meters, 0)])])
  expect verges.all.map(verge => (verge.count, verge.piece_length))
    == List.filled(2, (count, length))
}

test "the sides are 15 m left and right of each piece's middle, and go round corners" {
  verges = Verges.new([Street.new("", [at(0, 0), at(20, 0), at(20, 0), at(20, -8)])])
  sides = sides_of(verges)
  expect sides.map(side => side.point)
    == [at(5, 15), at(15, 15), at(35, -4), at(5, -15), at(15, -15), at(5, -4)]
  expect sides.map(side => side.number) == [0, 1, 2, 3, 4, 5] and verges.side_count == 6
  expect verges.all.map(verge => verge.is_joined) == [false, true, false, true]
}

test "a line with no length has no sides" {
  lines = [Street.new("", [at(3, 4)]), Street.new("", [at(3, 4), at(3, 4)])]
  expect Verges.new(lines).all.is_empty()
}

type Meters = Int where -300 <= it <= 300
type Radius = Int where 0 <= it <= 150
type Corners = List<(Meters, Meters)> where 1 <= it.size <= 5

test "every side near a point is found" (corners: Corners, radius: Radius) {
  verges = Verges.new([Street.new("", corners.map(((east, north)) => at(east, north)))])
  sides = sides_of(verges)
  for east in -330..330 by 47 {
    for north in -330..330 by 53 {
      center = at(east, north)
      found = verges.sides_near(center, F64(radius))
      expect found.all(side => side == sides[side.number])
      expect sides.all(side => side.point.distance_to(center) > F64(radius) or found.has(side))
    }
  }
}
