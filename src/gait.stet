// Says whether the van's latest strides look like driving, or like a GPS that's astray.
import ./geometry { Point }
import ./tube { Sample, stride }

// A van is rolling while its strides come this often, and is crawling until they're this far apart.
const max_rolling_wait = 3s
const max_crawling_wait = 15s

// A stride that's this many meters longer than the one before it is a lurch, and one that differs
// by as much in any direction is a swerve.
const max_gain = 15.0

// A GPS error doesn't roll smoothly one way for this long, and for this many straight strides.
const time_to_steady = 8s
const strides_to_steady = 7

// A stride is straight if the cosine of its turn is at least this, which is about 35°.
const min_straightness = 0.82

// The pace is `broken` by a lurch, a turn back or a break in the track.
pub type Pace = halted | broken | onward | steady

// Strides that have each rolled on smoothly from the one before, and how many of them were
// straight.
data Run { start: Moment, end: Moment, straight: Int = 0 }

fn Run.is_steady(self) -> Bool {
  @end - @start >= time_to_steady and @straight >= strides_to_steady
}

pub type Gait {
  stride_end: Point,
  stride_time: Moment,
  // The last stride, unless the van has halted since.
  heading: Point? = none,
  run: Run? = none,
  // The time of the last swerve or break.
  pub readonly last_swerve: Moment,
}

pub fn Gait.new(first: Sample) -> Gait {
  Gait { stride_end: first.position, stride_time: first.time, last_swerve: first.time }
}

pub spec fn Gait.is_steady(self) -> Bool {
  @run is some(run) and run.end - run.start >= 8s and run.straight >= 7
}

pub fn Gait.add(edit self, sample: Sample) -> Pace {
  claim (result is :steady) == @is_steady()

  if sample.progress is :same_spot {
    waited = sample.time - @stride_time
    if waited > max_rolling_wait { @run = none }
    if waited > max_crawling_wait {
      @heading = none
      return :halted
    }
  } else if not @add_stride(sample) {
    return :broken
  }

  if @run is some(run) and run.is_steady() { :steady } else { :onward }
}

// Returns whether the stride carries on smoothly from the one before it.
fn Gait.add_stride(edit self, sample: Sample) -> Bool {
  step = sample.position.minus(@stride_end)
  is_joined = sample.progress is :moved_on
  is_smooth = is_joined
    and step.length() <= (@heading?.length() else stride) + max_gain
    and (@heading?.dot(step) else 0.0) >= 0.0
  is_straight =
    @heading is some(last) and last.dot(step) >= min_straightness * last.length() * step.length()

  is_swerve = @heading is some(last) and step.distance_to(last) > max_gain
  if is_swerve or not is_smooth { @last_swerve = sample.time }

  (@stride_end, @stride_time) = (sample.position, sample.time)
  @heading = if is_joined { step } else { none }
  @run = if is_smooth and @run is some(run) {
    Run { ..run, end: sample.time, straight: run.straight + if is_straight { 1 } else { 0 } }
  } else {
    Run { start: sample.time, end: sample.time }
  }

  is_smooth
}
