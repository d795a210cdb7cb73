// The ground that an area's wedges have covered, and the part of it where the source most likely
// is.
import ./geometry { Bounds, Cell, Point }
import ./tube { Leap }
import ./wind { Wedge, Wind }

pub type Footprint {
  // On how many passes each cell was inside a wedge.
  pub readonly votes: Map<Cell, Int>,
  // The cells with more than half as many votes as the best. That's where the wedges cross, but one
  // odd wedge among several doesn't rule a cell out.
  pub readonly likely: List<Cell>,
  pub readonly bounds: Bounds,
  // The likely cell that's nearest to the middle of them all.
  pub readonly center: Point,
}
  // Any pass would sweep three quarters of no ground at all.
  claim not @likely.is_empty()

// A cell has a vote for each time that it's listed.
pub fn Footprint.new(cells: [Cell]) -> Footprint {
  require not cells.is_empty()

  with_votes(Map(), cells)
}

// Gives each of these cells one more vote.
pub fn Footprint.add(edit self, cells: [Cell]) { self = with_votes(@votes, cells) }

fn with_votes(take votes: Map<Cell, Int>, cells: [Cell]) -> Footprint {
  for cell in cells { votes.increment(cell) }
  most = votes.values().max() else panic("a footprint has cells")
  likely = votes.keys().filter(cell => votes[cell] > most / 2)

  var bounds = Bounds.around(likely[0].center(), 0.0), total = Point { east: 0.0, north: 0.0 }
  for cell in likely {
    bounds.include(cell.center())
    total = total.plus(cell.center())
  }

  middle = total.times(1.0 / F64(likely.size))
  nearest =
    likely.min_by(cell => cell.center().distance_to(middle)) else panic("the best cell is likely")
  center = nearest.center()
  Footprint { votes, likely, bounds, center }
}

// Says whether any likely cell is within `meters` of a point.
pub fn Footprint.is_within(self, meters: F64, point: Point) -> Bool {
  @bounds.overlaps(Bounds.around(point, meters))
    and @likely.any(cell => cell.center().distance_to(point) <= meters)
}

// Says whether any likely cell is in a wedge.
pub fn Footprint.meets(self, wedge: Wedge) -> Bool {
  @likely.any(cell => wedge.covers(cell.center()))
}

// Returns how far the likely cells go from the center, in meters.
pub fn Footprint.radius(self) -> F64 {
  @likely.map(cell => cell.center().distance_to(@center)).max() else panic("some cell is likely")
}

// Returns the likely cells that a van at `position` is downwind of.
pub fn Footprint.upwind_of(self, position: Point, wind: Wind) -> List<Cell> {
  @likely.filter(cell => wind.carries(cell.center(), position))
}

pub fn Footprint.is_upwind_of_either_end(self, leap: Leap) -> Bool {
  [leap.from, leap.to].any(end => not @upwind_of(end.position, end.wind).is_empty())
}

// Says whether these cells take in at least three quarters of the likely ones.
pub fn Footprint.is_mostly_in(self, cells: Set<Cell>) -> Bool {
  4 * @likely.count(cell => cells.has(cell)) >= 3 * @likely.size
}
