// Picks out peaks: one for each plume that the van meets, however long it stays there.
import ./background { Background }
import ./geometry { Point }
import ./tube { Sample }
import ./wind { Wedge }

// A plume is patchy, so it's only over once the van has moved on this many times without a whiff.
const strides_to_end = 2

// A move in a queue is several strides long, so one is enough when the last whiff is this many
// meters off. That's further than a GPS wanders, and leaves room to spare in 80 m of clean air.
const distance_to_end = 65.0

// `excess` is the most methane that there was over the background, in ppb.
pub data Peak { time: Moment, wedge: Wedge, excess: Int }

data Plume { strongest: Sample, last_whiff: Point, clear_strides: Int = 0 }

pub type Detector {
  plume: Plume? = none,
  // The strongest sample from before the background settled, which may yet turn out to be a peak.
  early_top: Sample? = none,
}

pub fn Detector.new() -> Detector { Detector {} }

pub fn Detector.is_in_plume(self) -> Bool { @plume is not none }

// Returns the wedge that the plume's peak will have, unless the van meets stronger air in it.
pub fn Detector.wedge_so_far(self) -> Wedge? { wedge_of((try @plume).strongest) }

fn wedge_of(sample: Sample) -> Wedge { Wedge { apex: sample.position, wind: sample.wind } }

// The strongest sample of the plume that the van is in.
pub spec fn Detector.top(self) -> Sample? { @plume?.strongest }

// The peak is at the sample's own place and time, with its wind.
pub spec fn Peak.is_at(self, sample: Sample) -> Bool {
  @time == sample.time
    and identical(@wedge.apex, sample.position)
    and identical(@wedge.wind, sample.wind)
}

// The van has moved on since its last whiff of that plume.
pub spec fn Detector.has_driven_out(self) -> Bool {
  @plume is some(plume) and plume.clear_strides > 0
}

// Says whether the van is too far on for this sample's air to be part of the plume.
pub fn Detector.is_past_plume(self, sample: Sample) -> Bool {
  // That's never so of a van that has stood still since it last had gas.
  claim if result { @has_driven_out() }

  plume = @plume else return false

  // Either of these may be a fix that was thrown.
  whiffs = [plume.last_whiff, plume.strongest.position]
  plume.clear_strides > 0
    and whiffs.all(whiff => sample.position.distance_to(whiff) > distance_to_end)
}

// Returns a peak when the van has left its plume behind.
pub fn Detector.add(edit self, sample: Sample, background: Background) -> Peak? {
  // Only driving on ends a plume, so standing in one can't make a second peak.
  claim if sample.progress is not :moved_on {
    result is none and (@is_in_plume() or not (old self).is_in_plume())
  }

  claim result is none or (old self).is_in_plume()
  claim if @has_driven_out() {
    sample.methane * 100 < background.level * 105
      and (sample.progress is :moved_on or (old self).has_driven_out())
  }

  // Air that's 10% over the background is always part of a plume.
  claim if sample.methane * 100 >= background.level * 110 {
    @top() is some(top) and top.methane >= sample.methane
  }

  // A plume keeps its strongest sample until it ends, and then it's a peak at that sample, unless
  // the background has caught up.
  claim if (old self).top() is some(before) {
    if @top() is some(top) {
      result is none
        and identical(
          top,
          if sample.methane > before.methane
              and background.judge(sample.methane) is :peak | :raised {
            sample
          } else {
            before
          },
        )
    } else {
      identical(result, (old self).peak_so_far(background))
    }
  }

  @review_early_air(sample, background)
  air = background.judge(sample.methane)
  edit plume = @plume else {
    if air is :peak {
      @plume = Plume { strongest: sample, last_whiff: sample.position }
    }

    return none
  }

  if air is :peak | :raised {
    (plume.clear_strides, plume.last_whiff) = (0, sample.position)
    if sample.methane > plume.strongest.methane { plume.strongest = sample }
    return none
  }

  if sample.progress is not :moved_on or background.is_falling { return none }
  plume.clear_strides += 1
  if plume.clear_strides < strides_to_end { none } else { @finish(background) }
}

// A survey that starts in a plume takes it for the background, until it has met cleaner air.
fn Detector.review_early_air(edit self, sample: Sample, background: Background) {
  if @early_top is some(top) and background.judge(top.methane) is :peak and @plume is none {
    @plume = Plume { strongest: top, last_whiff: top.position }
  }

  if background.is_settled() {
    @early_top = none
  } else if sample.methane > (@early_top?.methane else 0) {
    @early_top = sample
  }
}

// Returns the peak of the plume that the van is still in. There's none if the background has since
// caught up with it, which shows that it was a change in the district's air.
pub fn Detector.peak_so_far(self, background: Background) -> Peak? {
  claim (result is not none)
    == (@top() is some(sample) and sample.methane * 100 >= background.level * 110)
  claim if result is some(peak) {
    @top() is some(sample)
      and peak.is_at(sample)
      and peak.excess == sample.methane - background.level
  }

  top = (try @plume).strongest
  if background.judge(top.methane) is not :peak { return none }
  Peak { time: top.time, wedge: wedge_of(top), excess: top.methane - background.level }
}

// Ends the plume where it is, as at the end of the log.
pub fn Detector.finish(edit self, background: Background) -> Peak? {
  peak = @peak_so_far(background)
  self = Detector.new()
  peak
}
