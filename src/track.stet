// Where the van has driven, and when. Each area counts its own passes, so it takes the track to say
// whether a pass of one area was also a pass of another.
import ./area { clear_distance }
import ./footprint { Footprint }
import ./geometry { Point }
import ./tube { Sample }

// The time that a pass took. It has no end while it's under way.
pub data Period { start: Moment, end: Moment? }

pub fn Period.time_to(self, time: Moment) -> Duration {
  if @end is some(end) and end < time { time - end } else { max(@start - time, 0s) }
}

data Waypoint { time: Moment, position: Point }

pub type Track {
  // Each place that the van has moved on to, oldest first.
  waypoints: List<Waypoint> = [],
  // The time of the latest sample.
  pub readonly now: Moment = Moment.epoch(),
}

pub fn Track.new() -> Track { Track {} }

pub fn Track.add(edit self, sample: Sample) {
  @now = sample.time
  if sample.progress is :moved_on {
    @waypoints.push(Waypoint { time: sample.time, position: sample.position })
  }
}

// Returns when the van first drove clear of some ground, once a period was over.
pub fn Track.time_clear(self, ground: Footprint, period: Period) -> Moment? {
  end = try period.end
  since = @waypoints[@waypoints.partition_point(waypoint => waypoint.time < end)..]
  since.first_where(waypoint => not ground.is_within(clear_distance, waypoint.position))?.time
}

// Says whether two periods were separate passes of some ground, with the van clear of it between.
pub fn Track.separates(self, ground: Footprint, one: Period, other: Period) -> Bool {
  (first, second) = if one.start <= other.start { (one, other) } else { (other, one) }
  @time_clear(ground, first) is some(time) and time <= second.start
}
