// A city's GPS, for tests: it wanders, and now and then a reflection throws it far off.
import random { Rng }
import ../geometry { Point }

// The wander's standard deviation along each axis, in meters, so it often goes twice as far.
type Spread = Int where 5 <= it <= 8

// About how many seconds the wander takes to forget where it was.
type Memory = Int where 1 <= it <= 300

// A throw takes this many seconds to get out, and as many to get back.
type Ramp = Int where 1 <= it <= 3

type Meters = Int where 0 <= it <= 500
type Stay = Int where 0 <= it <= 12

// There's a throw every minute or two, of up to `farthest` meters.
pub data City {
  seed: u32,
  spread: Spread,
  memory: Memory,
  farthest: Meters,
  ramp: Ramp,
  stay: Stay,
}

pub type Gps {
  city: City,
  rng: Rng,
  wander: Point = Point { east: 0.0, north: 0.0 },
  // What reflections will add to the coming fixes.
  throws: Deque<Point> = Deque(),
  pub readonly is_thrown: Bool = false,
}

pub fn Gps.new(city: City) -> Gps { Gps { city, rng: random.new(city.seed) } }

// Returns the error of the next second's fix.
pub fn Gps.next_error(edit self) -> Point {
  kept = (-1.0 / F64(@city.memory)).exp()
  fresh = Point { east: @rng.normal(), north: @rng.normal() }
  @wander = @wander.times(kept).plus(fresh.times(F64(@city.spread) * (1.0 - kept * kept).sqrt()))
  if @throws.is_empty() { @plan_throw() }
  throw = @throws.pop_front() else panic("a throw was planned")
  @is_thrown = throw.length() > 0.0
  @wander.plus(throw)
}

fn Gps.plan_throw(edit self) {
  offset = Point.toward(360.0 * @rng.float()).times(F64(@city.farthest) * @rng.float())
  for _ in 0..@rng.between(30, 120) { @throws.push_back(offset.times(0.0)) }
  length = 2 * @city.ramp + @city.stay
  for second in 1..length {
    share = min(min(second, length - second), @city.ramp)
    @throws.push_back(offset.times(F64(share) / F64(@city.ramp)))
  }
}
