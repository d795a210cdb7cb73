// The methane that the district's air has anyway, and how a sample compares with it.
import ./reading { Methane }
import ./tube { Sample }

// The level is the median of this many samples. They're spaced by distance and not by time, so
// they cover about 600 m of street, of which a plume is a small part however slowly it's crossed.
const window_size = 61

// Until it has this many, the level may be that of a plume that the survey started in.
const settled_size = 9

// A parked van adds a sample of clean air this often, to follow the drift of the day.
const parked_interval = 30s

// After a break this long, the old level says nothing about the air.
const max_break = 30m

const peak_percent = 10
const raised_percent = 5

// Air is `unknown` if it can't be called clean because the level is in doubt.
pub type Air = peak | raised | clean | unknown

pub type Background {
  pub readonly level: Methane,
  // Whether the last stride lowered a level that's still in doubt, as on the way out of a plume.
  pub readonly is_falling: Bool = false,
  // Whether the van has met a peak since it last moved on.
  pub readonly has_peak_here: Bool = false,
  window: Deque<Methane>,
  last_added: Moment,
  last_seen: Moment,
}

pub fn Background.new(first: Sample) -> Background {
  Background {
    level: first.methane,
    window: Deque.of([first.methane]),
    last_added: first.time,
    last_seen: first.time,
  }
}

// Returns the least methane that's a peak over this background.
pub fn peak_level(background: Methane) -> Int { (background * (100 + peak_percent)).ceil_div(100) }

pub fn Background.is_settled(self) -> Bool { @window.size >= settled_size }

pub fn Background.judge(self, methane: Methane) -> Air {
  claim (result is :peak) == (methane * 100 >= @level * 110)
  claim (result is :clean) == (@is_settled() and @level * 90 < methane * 100 < @level * 105)

  if methane >= peak_level(@level) { return :peak }
  if methane * 100 >= @level * (100 + raised_percent) { return :raised }
  is_far_below = methane * 100 <= @level * (100 - peak_percent)
  if is_far_below or not @is_settled() { :unknown } else { :clean }
}

pub fn Background.add(edit self, sample: Sample) {
  // Standing in a plume doesn't move the level, even across a break in the log.
  claim if sample.progress is :same_spot | :resumed and sample.methane * 100 >= old @level * 105 {
    @level == old @level
  }

  // Nor do its lulls, unless the log was off for half an hour.
  claim if old @has_peak_here
      and (sample.progress is :same_spot
        or (sample.progress is :resumed and sample.time - old @last_seen <= 30m)) {
    @level == old @level and @has_peak_here
  }

  claim if sample.progress is not :relocated and sample.methane * 100 >= old @level * 110 {
    @has_peak_here
  }

  air = @judge(sample.methane)
  @has_peak_here = air is :peak or (@has_peak_here and sample.progress.is_standing)
  is_standing_in_gas = sample.progress.is_standing and air is :peak | :raised
  if sample.progress.is_after_break
      and sample.time - @last_seen > max_break
      and not is_standing_in_gas {
    self = Background.new(sample)
    return
  }

  @last_seen = sample.time
  is_drift = air is :clean and not @has_peak_here and sample.time - @last_added >= parked_interval
  if sample.progress is not :moved_on and not is_drift { return }

  @last_added = sample.time

  // The ground within a long move gets the cleaner of its two ends, since a narrow plume at one end
  // mustn't count for all of it.
  between = min(sample.methane, @window[@window.size - 1])
  for _ in 0..sample.extra_strides { @push(between) }
  @push(sample.methane)
}

fn Background.push(edit self, latest: Methane) {
  @is_falling = not @is_settled() and latest < @level
  @window.push_back(latest)
  if @window.size > window_size { @window.pop_front() }

  @level = @window.map(methane => methane).sorted()[level_rank(@window.size)]
}

// Returns how many of a window's samples are under the level. That's half of a full window, but one
// plume can fill most of a short one.
fn level_rank(size: Int) -> Int {
  if size < settled_size { 0 } else { max((size - 1) / 4, size - 1 - window_size / 2) }
}
