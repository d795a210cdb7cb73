// Says whether the van's latest strides look like driving, or like a GPS that's astray.
import ./geometry { Point }
import ./tube { Sample, stride }

// A van is rolling while its strides come this often, and is crawling until they're this far apart.
const max_rolling_wait = 3s
const max_crawling_wait = 15s

// A stride that's this many meters longer than the one before it is a lurch.
const max_gain = 15.0

// A GPS error doesn't roll smoothly one way for this long.
const time_to_steady = 8s

// The pace is `broken` by a lurch, a turn back or a break in the track.
pub type Pace = halted | broken | onward | steady

pub type Gait {
  stride_end: Point,
  stride_time: Moment,
  // The last stride, unless the van has halted since.
  heading: Point? = none,
  rolling_since: Moment? = none,
}

pub fn Gait.new(first: Sample) -> Gait {
  Gait { stride_end: first.position, stride_time: first.time }
}

pub fn Gait.add(edit self, sample: Sample) -> Pace {
  if sample.progress is :same_spot {
    waited = sample.time - @stride_time
    if waited > max_rolling_wait { @rolling_since = none }
    if waited > max_crawling_wait {
      @heading = none
      return :halted
    }
  } else if not @add_stride(sample) {
    return :broken
  }

  if @rolling_since is some(start) and sample.time - start >= time_to_steady {
    :steady
  } else {
    :onward
  }
}

// Returns whether the stride carries on smoothly from the one before it.
fn Gait.add_stride(edit self, sample: Sample) -> Bool {
  step = sample.position.minus(@stride_end)
  is_joined = sample.progress is :moved_on
  is_smooth = is_joined
    and step.length() <= (@heading?.length() else stride) + max_gain
    and (@heading?.dot(step) else 0.0) >= 0.0

  (@stride_end, @stride_time) = (sample.position, sample.time)
  @heading = if is_joined { step } else { none }
  if not is_smooth or @rolling_since is none { @rolling_since = sample.time }
  is_smooth
}
