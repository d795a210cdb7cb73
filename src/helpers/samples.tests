// Points on the map, and samples for the tests of the modules after the tube.
import ../geometry { Place, Point }
import ../reading { Methane }
import ../tube { Progress, Sample }
import ../wind { Breeze, Wind }

// The zero of the tests' maps.
pub const origin = Place { latitude: 51.5, longitude: -0.1 }

pub fn at(east: Int, north: Int) -> Point { Point { east: F64(east), north: F64(north) } }

pub fn wind_from(bearing: Int) -> Wind {
  :blowing(Breeze { upwind: Point.toward(F64(bearing)), speed: 3.0, swing: 5.0 })
}

// Returns a sample from `second` seconds into a drive east at 10 m/s, in a north wind.
pub fn sample_at(second: Int, methane: Methane, progress: Progress = :moved_on) -> Sample {
  Sample {
    time: Moment.from_seconds(second),
    position: at(10 * second, 0),
    wind: wind_from(0),
    methane,
    progress,
  }
}
