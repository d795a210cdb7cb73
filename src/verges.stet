// Where the sides of the streets are. A side is a point beside a short piece of a street, and a
// verge is all the sides on one hand of a straight part.
import ./geometry { Point, points_along }
import ./streets { Street }

// A side is this many meters from the middle of its piece.
pub const setback = 15.0

// Lengths are whole numbers, so that their sums are exact, and all of a map is 100% of it.
pub type Micrometers = Int

pub const meter: Micrometers = 1_000_000
const max_piece = 10 * meter

// The verges are found by the square blocks that they go through, which are this many meters wide.
const block_size = 100.0

// A verge is listed in the blocks of points along it that are at most this many meters apart.
const listing_step = 20.0

pub data Verge {
  // Its street's position among the map's lines.
  line: Int,
  // Whether it carries on from the verge before it, on the same hand of the same line.
  is_joined: Bool,
  start: Point,
  end: Point,
  // A step of one meter away from the street.
  outward: Point,
  // Its sides have `count` numbers in a row, from `first`.
  first: Int,
  count: Int,
  piece_length: Micrometers,
}

pub data Side { number: Int, point: Point }

// Returns the point that's this many pieces from the start.
pub fn Verge.point_at(self, pieces: F64) -> Point { @start.part_way_to(@end, pieces / F64(@count)) }

pub fn Verge.side(self, piece: Int) -> Side {
  Side { number: @first + piece, point: @point_at(F64(piece) + 0.5) }
}

// Returns the piece that's nearest to the spot `meters` further along the verge than `point` is.
pub fn Verge.piece_beside(self, point: Point, meters: F64 = 0.0) -> Int {
  step = @end.minus(@start)
  fraction = (point.minus(@start).dot(step) + meters * step.length()) / step.dot(step)
  (fraction * F64(@count)).floor().to_int_clamped(0, @count - 1)
}

pub type Verges {
  // Each line's left verges in order, and then its right ones.
  pub readonly all: List<Verge> = [],
  pub readonly side_count: Int = 0,
  // Positions in `all`.
  by_block: Map<(Int, Int), List<Int>> = Map(),
}

pub fn Verges.new(streets: [Street]) -> Verges {
  var verges = Verges {}
  for line, street in streets {
    for turn in [-1.0, 1.0] { verges.add_hand(line, street.points, turn) }
  }

  verges
}

// `turn` is -1 for the line's left, and 1 for its right.
fn Verges.add_hand(edit self, line: Int, points: [Point], turn: F64) {
  first_of_hand = @side_count
  for index in 1..points.size {
    (from, to) = (points[index - 1], points[index])
    step = to.minus(from)
    length = (step.length() * F64(meter)).round().to_int() else panic("a line has a finite length")
    if length == 0 { continue }

    count = length.ceil_div(max_piece)
    outward = Point { east: step.north, north: -step.east }.times(turn / step.length())
    @add(Verge {
      line,
      is_joined: @side_count > first_of_hand,
      start: from.plus(outward.times(setback)),
      end: to.plus(outward.times(setback)),
      outward,
      first: @side_count,
      count,
      piece_length: length.ceil_div(count),
    })
  }
}

fn Verges.add(edit self, verge: Verge) {
  for point in points_along(verge.start, verge.end, listing_step) {
    edit listed = @by_block.get_or_insert((block_of(point.east), block_of(point.north)), [])
    if listed.last() != @all.size { listed.push(@all.size) }
  }

  @all.push(verge)
  @side_count += verge.count
}

fn block_of(meters: F64) -> Int {
  (meters / block_size).floor().to_int() else panic("every point of the map is on the earth")
}

// Returns every side that's within `meters` of `center`. It may repeat some, and have others too.
pub fn Verges.sides_near(self, center: Point, meters: F64) -> List<Side> {
  margin = meters + listing_step / 2.0
  var sides = List<Side>()
  for column in block_of(center.east - margin)..=block_of(center.east + margin) {
    for row in block_of(center.north - margin)..=block_of(center.north + margin) {
      listed = @by_block.get((column, row)) else continue
      for index in listed {
        verge = @all[index]
        if center.minus(verge.start).dot(verge.outward).abs() > margin { continue }

        for piece in verge.piece_beside(center, -meters)..=verge.piece_beside(center, meters) {
          sides.push(verge.side(piece))
        }
      }
    }
  }

  sides
}
