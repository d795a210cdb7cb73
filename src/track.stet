// Where the van has driven, and when. Each area counts its own passes, so it takes the track to say
// whether a pass of one area was also a pass of another.
import ./area { Pass, clear_distance }
import ./footprint { Footprint }
import ./geometry { Point }
import ./tube { Sample }

data Waypoint { time: Moment, position: Point }

pub type Track {
  // Each place that the van has moved on to, oldest first.
  waypoints: List<Waypoint> = [],
  // The time of the latest sample.
  pub readonly now: Moment = Moment.epoch(),
}

pub fn Track.new() -> Track { Track {} }

pub fn Track.add(edit self, sample: Sample) {
  @now = sample.time
  if sample.progress is :moved_on {
    @waypoints.push(Waypoint { time: sample.time, position: sample.position })
  }
}

// Returns when the van first drove clear of some ground, once a pass was over.
pub fn Track.time_clear(self, ground: Footprint, pass: Pass) -> Moment? {
  end = try pass.end
  since = @waypoints[@waypoints.partition_point(waypoint => waypoint.time < end)..]
  since.first_where(waypoint => not ground.is_within(clear_distance, waypoint.position))?.time
}

// Says whether the van was clear of some ground between two passes, which may be of any areas.
pub fn Track.separates(self, ground: Footprint, one: Pass, other: Pass) -> Bool {
  (first, second) = if one.start <= other.start { (one, other) } else { (other, one) }
  @time_clear(ground, first) is some(time) and time <= second.start
}
