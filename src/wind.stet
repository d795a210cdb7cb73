// The recent wind, and which ground it carries air from.
import ./geometry { Cell, Point, cell_size }

// How far from its source a plume can still be picked up, in meters.
pub const reach = 60.0

// The wind is averaged over about the time that air takes to come that far.
const averaging_time = 20s

// A wind that's slower than this, in m/s, or that swings by more than this many degrees, doesn't
// say where the air came from.
const min_speed = 0.5
const max_swing = 40.0

// A wedge opens by this many degrees to each side in a steady wind, and by its swing as well.
const min_opening = 15.0

// A wedge takes in this many meters all round the van, for the error of the GPS and a main that's
// under the street. With no wind to go by, it's just a wider circle.
const near_radius = 8.0
const calm_radius = 30.0

// A wedge's sides are moved out by this many meters, since the strongest sample is seldom on the
// plume's very axis. Without that, it would miss sources that are close to the street.
const edge_margin = 6.0

// The strip that clean air vouches for is narrower than any wedge, since it's worse to write off a
// leak than to drive a street again. This is half its width at the van, and what that gains a
// meter.
const strip_half_width = 4.0
const strip_slope = 0.25

// `upwind` is a step of one meter into the wind, and `swing` is the standard deviation of its
// direction, in degrees.
pub data Breeze { upwind: Point, speed: F64, swing: F64 }

pub type Wind = calm | blowing(Breeze)

// `toward_source` points into the wind, and its length is the speed.
data Gust { time: Moment, toward_source: Point }

pub type Vane { gusts: Deque<Gust> = Deque() }

pub fn Vane.new() -> Vane { Vane {} }

// Adds a measurement, and returns the wind over the last while. Averaging steps and not angles
// makes 350° and 10° a north wind.
pub fn Vane.add(edit self, time: Moment, from_bearing: F64, speed: F64) -> Wind {
  @gusts.retain(gust => gust.time <= time and time - gust.time < averaging_time)
  @gusts.push_back(Gust { time, toward_source: Point.toward(from_bearing).times(speed) })

  var total = Point { east: 0.0, north: 0.0 }, total_speed = 0.0
  for gust in @gusts {
    total = total.plus(gust.toward_source)
    total_speed += gust.toward_source.length()
  }

  mean_speed = total.length() / F64(@gusts.size)
  if mean_speed < min_speed { return :calm }

  // Rounding can take the steadiness of a constant wind just past 1.
  steadiness = min(total.length() / total_speed, 1.0)
  swing = (-2.0 * steadiness.ln()).abs().sqrt().to_degrees()
  if swing > max_swing { return :calm }
  :blowing(Breeze { upwind: total.times(1.0 / total.length()), speed: mean_speed, swing })
}

// The meters that a source is into the wind from the van, and to one side of that line.
spec fn meters_upwind(breeze: Breeze, source: Point, van: Point) -> F64 {
  (source.east - van.east) * breeze.upwind.east + (source.north - van.north) * breeze.upwind.north
}

spec fn meters_aside(breeze: Breeze, source: Point, van: Point) -> F64 {
  (
    (source.east - van.east) * breeze.upwind.north - (source.north - van.north) * breeze.upwind.east
  ).abs()
}

spec fn meters_apart(source: Point, van: Point) -> F64 {
  (east, north) = (source.east - van.east, source.north - van.north)
  (east * east + north * north).sqrt()
}

// Says whether gas from `source` would have been carried to a van at `van`.
pub fn Wind.carries(self, source: Point, van: Point) -> Bool {
  // Gas is carried along a narrow strip for 60 m, and never in a calm or against the wind.
  claim result
    == (self is :blowing(wind)
      and meters_upwind(wind, source, van) > 0.0
      and meters_aside(wind, source, van) <= 4.0 + 0.25 * meters_upwind(wind, source, van)
      and meters_apart(source, van) <= 60.0)

  // From 20 m out, a van that's 25° off the wind vouches for nothing. 0.46 is under tan 25°.
  claim if result
      and self is :blowing(wind)
      and 20.0 <= meters_upwind(wind, source, van) <= 1000.0 {
    meters_aside(wind, source, van) <= 0.46 * meters_upwind(wind, source, van)
  }

  :blowing(breeze) = self else return false
  offset = source.minus(van)
  along = offset.dot(breeze.upwind)
  along > 0.0
    and offset.cross(breeze.upwind).abs() <= strip_half_width + strip_slope * along
    and offset.length() <= reach
}

// The ground that a peak at `apex` may have come from.
pub data Wedge { apex: Point, wind: Wind }

fn Breeze.opening(self) -> F64 { min_opening + @swing }

// Returns how far a wedge goes to each side, this many meters into the wind.
fn Breeze.half_width(self, along: F64) -> F64 {
  edge_margin + along * @opening().to_radians().tan()
}

pub fn Wedge.covers(self, point: Point) -> Bool {
  offset = point.minus(@apex)
  distance = offset.length()
  match @wind {
    :calm => distance <= calm_radius
    :blowing(breeze) => {
      if distance <= near_radius { return true }

      along = offset.dot(breeze.upwind)
      along > 0.0
        and distance <= reach
        and offset.cross(breeze.upwind).abs() <= breeze.half_width(along)
    }
  }
}

// Returns the corners of a polygon that follows the wedge's edge.
pub fn Wedge.outline(self) -> List<Point> {
  :blowing(breeze) = @wind else return @arc(0.0, 360.0, calm_radius)
  arc = @arc(breeze.upwind.bearing() - breeze.opening(), 2.0 * breeze.opening(), reach)
  [@apex] + arc + [@apex]
}

fn Wedge.arc(self, first_bearing: F64, degrees: F64, radius: F64) -> List<Point> {
  steps = 16
  List.filled_by(steps + 1, step => {
    @apex.plus(Point.toward(first_bearing + degrees * F64(step) / F64(steps)).times(radius))
  })
}

pub fn Wedge.cells(self) -> List<Cell> {
  middle = @apex.cell()
  span = (reach / cell_size).ceil().to_int() else panic("the reach is a few cells")
  var covered = List<Cell>()
  for row in middle.row - span..=middle.row + span {
    for column in middle.column - span..=middle.column + span {
      cell = Cell { column, row }
      if @covers(cell.center()) { covered.push(cell) }
    }
  }

  covered
}
