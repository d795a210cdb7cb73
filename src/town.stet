// The demo's made-up town, and a driver who covers its streets and takes the navigator's advice.
import ./geometry { Place, Point }
import ./streets { Street, StreetMap }

pub const origin = Place { latitude: 42.35, longitude: -71.08 }

// Each street from south to north, and each avenue from west to east, with its meters from the
// origin.
const cross_streets: [(Str, F64); 4] = [
  ("Canal St", 0.0),
  ("Mill St", 150.0),
  ("Chapel St", 290.0),
  ("Orchard St", 450.0),
]

const avenues: [(Str, F64); 5] = [
  ("Ash Ave", 0.0),
  ("Birch Ave", 160.0),
  ("Cedar Ave", 340.0),
  ("Elm Ave", 490.0),
  ("Fir Ave", 670.0),
]

// The driver gives up on advice for a block that's had this many more passes than some other.
const max_extra_passes = 4

data Junction { avenue: Int, street: Int }

fn Junction.point(self) -> Point {
  Point { east: avenues[@avenue].1, north: cross_streets[@street].1 }
}

fn Junction.neighbors(self) -> List<Junction> {
  [(1, 0), (0, 1), (-1, 0), (0, -1)]
    .map(((east, north)) => Junction { avenue: @avenue + east, street: @street + north })
    .filter(next => 0 <= next.avenue < avenues.size and 0 <= next.street < cross_streets.size)
}

// One block of a street, in one direction.
data Leg { start: Junction, end: Junction }

fn Leg.reversed(self) -> Leg { Leg { start: @end, end: @start } }

fn Leg.length(self) -> F64 { @start.point().distance_to(@end.point()) }

fn Leg.passes_through(self, point: Point) -> Bool {
  @start.point().distance_to(point) + point.distance_to(@end.point()) < @length() + 0.01
}

// The driver makes no U-turns, so coming back means going round the block.
fn Leg.onward(self) -> List<Leg> {
  @end.neighbors().filter(next => next != @start).map(next => Leg { start: @end, end: next })
}

fn all_legs() -> List<Leg> {
  var legs = List<Leg>()
  for avenue in 0..avenues.size {
    for street in 0..cross_streets.size {
      start = Junction { avenue, street }
      for end in start.neighbors() { legs.push(Leg { start, end }) }
    }
  }

  legs
}

pub fn street_map() -> StreetMap {
  var lines = List<Street>()
  for street, (name, _) in cross_streets {
    lines.push(
      Street.new(name, List.filled_by(avenues.size, avenue => Junction { avenue, street }.point()))
    )
  }

  for avenue, (name, _) in avenues {
    lines.push(
      Street.new(
        name,
        List.filled_by(cross_streets.size, street => Junction { avenue, street }.point()),
      )
    )
  }

  StreetMap { origin, streets: lines }
}

// Returns the two ends of each block.
pub fn blocks() -> List<(Point, Point)> {
  all_legs()
    .filter(leg => leg.start.avenue + leg.start.street < leg.end.avenue + leg.end.street)
    .map(leg => (leg.start.point(), leg.end.point()))
}

pub type Driver {
  leg: Leg,
  meters_along: F64 = 0.0,
  // How often each block has been driven, in either direction.
  passes: Map<Leg, Int>,
}

pub fn Driver.new() -> Driver {
  Driver {
    leg: Leg { start: Junction { avenue: 0, street: 1 }, end: Junction { avenue: 1, street: 1 } },
    passes: Map.of(all_legs(), leg => (leg, 0)),
  }
}

pub fn Driver.position(self) -> Point {
  @leg.start.point().part_way_to(@leg.end.point(), @meters_along / @leg.length())
}

// Drives on, toward `goal` if there is one, and otherwise toward a block that's been driven least.
pub fn Driver.drive(edit self, meters: F64, goal: Point?) {
  @meters_along += meters
  while @meters_along >= @leg.length() {
    @meters_along -= @leg.length()
    for leg in [@leg, @leg.reversed()] { @passes.increment(leg) }
    @leg = @next_leg(goal)
  }
}

fn Driver.next_leg(self, goal: Point?) -> Leg {
  fewest = @passes.values().min() else panic("the town has blocks")
  advised = @first_leg_toward(leg => {
    goal is some(spot) and leg.passes_through(spot) and @passes[leg] < fewest + max_extra_passes
  })

  advised
    else @first_leg_toward(leg => @passes[leg] == fewest)
    else panic("every block can be reached")
}

// Returns the first leg of a shortest way to a leg that's wanted.
fn Driver.first_leg_toward(self, is_wanted: fn(Leg) -> Bool) -> Leg? {
  var frontier = Deque.of(@leg.onward().map(leg => (leg, leg))), seen = Set<Leg>()
  while frontier.pop_front() is some((first, leg)) {
    if is_wanted(leg) { return first }
    if not seen.add(leg) { continue }
    for next in leg.onward() { frontier.push_back((first, next)) }
  }

  none
}
