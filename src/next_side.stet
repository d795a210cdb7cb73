// Which side of a street to clear next, in the wind that's blowing now.
import ./geometry { Point }
import ./sides { State, each_span }
import ./streets { Street }
import ./tube { Fix }
import ./verges { Verge, meter }

// A shorter run of open sides isn't worth the drive.
const min_run = 50 * meter

// This is the cosine of 60°.
const min_facing = 0.5

// Distances or cosines that are this close differ only by rounding.
const rounding = 1e-7

// `offset` is the step from the van to the side.
pub data NextSide { verge: Verge, point: Point, offset: Point }

// Returns the nearest side that's in a long enough run of open sides which face the wind.
pub fn next_side(verges: [Verge], states: [State], van: Fix) -> NextSide? {
  :blowing(breeze) = van.wind else return none

  var best: NextSide? = none, best_in_run: NextSide? = none, run_length = 0
  for verge in verges {
    faces_wind = verge.outward.dot(breeze.upwind) >= min_facing - rounding
    if not (faces_wind and verge.is_joined) { (best_in_run, run_length) = (none, 0) }
    if not faces_wind { continue }

    each_span(verge, states, span => {
      if span.state is not :open {
        (best_in_run, run_length) = (none, 0)
        return
      }

      point = verge.side(verge.piece_beside(van.position).clamp(span.from, span.to - 1)).point
      nearest = nearer(best_in_run, NextSide { verge, point, offset: point.minus(van.position) })
      best_in_run = nearest
      run_length += span.length
      if run_length >= min_run { best = nearer(best, nearest) }
    })
  }

  best
}

// The earlier wins a tie.
fn nearer(earlier: NextSide?, later: NextSide) -> NextSide {
  kept = earlier else return later
  if later.offset.length() < kept.offset.length() - rounding { later } else { kept }
}

pub fn NextSide.sentence(self, streets: [Street]) -> Text {
  meters = (@offset.length() / 10.0).round() * 10.0
  "Next: {streets[@verge.line].label()}, {@verge.outward.compass().letters} side, "
    + "{meters.to_fixed(0)} m {@offset.compass().letters}."
}
