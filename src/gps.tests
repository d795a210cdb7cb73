// A city's GPS, for tests: it wanders, and now and then a reflection throws it far off.
import random { Rng }
import ./geometry { Point }

// The wander's standard deviation along each axis, in meters, so it often goes twice as far.
type Spread = Int where 5 <= it <= 8

// About how many seconds the wander takes to forget where it was.
type Memory = Int where 1 <= it <= 300

pub data City { seed: u32, spread: Spread, memory: Memory }

pub type Gps { city: City, rng: Rng, wander: Point = Point { east: 0.0, north: 0.0 } }

pub fn Gps.new(city: City) -> Gps { Gps { city, rng: random.new(city.seed) } }

// Returns the error of the next second's fix.
pub fn Gps.next_error(edit self) -> Point {
  kept = (-1.0 / F64(@city.memory)).exp()
  fresh = Point { east: @rng.normal(), north: @rng.normal() }
  @wander = @wander.times(kept).plus(fresh.times(F64(@city.spread) * (1.0 - kept * kept).sqrt()))
  @wander
}
