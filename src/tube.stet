// Shifts each methane reading back to where and when its air entered the sampling tube.
import ./geometry { Point }
import ./reading { Methane, Reading }
import ./skipped { Fault, Hole, SkippedAir }
import ./wind { Vane, Wind }

// How long air takes from the inlet to the analyzer.
pub type Delay = Duration where 0s <= it

// The van's path isn't guessed across a longer gap in the log.
const max_gap = 5s

// A fix that's further from the last one than this speed (m/s) and error (m) allow is a GPS jump.
const max_speed = 40.0
pub const gps_error = 15.0

// The GPS says that the van has moved on once it's this many meters from where it last did. A
// city's can say so of a parked van, so motion.stet has the last word.
pub const stride = 10.0

// A plume could lie unseen between readings that were taken in more than this many meters apart.
pub const max_spacing = 15.0

// The track picks up again in one of two ways, and some air was missed in both.
pub table Progress | is_standing: Bool | is_after_break: Bool {
  same_spot        | true              | false
  moved_on         | false             | false
  // The van may be where it was, as after a jump, which is no way to travel.
  resumed          | true              | true
  // The van got here while the log was silent.
  relocated        | false             | true
}

// Air at the inlet: where and when it was taken in, the wind then, and the methane it turned out to
// hold.
pub data Sample {
  time: Moment,
  position: Point,
  wind: Wind,
  methane: Methane,
  progress: Progress,
  // The track has swerved so lately that this may be a fix that was thrown.
  is_shaky: Bool = false,
  // The rows that were skipped since the last sample may have hidden a plume.
  is_after_hole: Bool = false,
  // The leap that led here, as the log has it. It stays so if the sample's position is corrected.
  leap: Leap? = none,
  // The strides that this move stands for besides its own, which were made while the van was taken
  // to be standing.
  extra_strides: Int = 0,
}

pub data Fix { time: Moment, position: Point, wind: Wind }

spec fn Fix.is_at(self, sample: Sample) -> Bool {
  identical(@position, sample.position) and identical(@wind, sample.wind)
}

// Where two successive readings were taken in, if that was too far apart.
pub data Leap { from: Fix, to: Fix }

pub type Tube {
  pub readonly delay: Delay,
  vane: Vane = Vane.new(),
  // The unbroken path, from just before the air that's now at the analyzer went in.
  path: Deque<Fix> = Deque(),
  last_stride: Point? = none,
  // Whether the log has been silent since the last sample.
  has_gap: Bool = true,
  // The rows that have been skipped since then.
  hole: Hole = Hole.new(),
  last_inlet: Fix? = none,
  shortest_interval: Duration = max_gap,
}

pub fn Tube.new(delay: Delay) -> Tube { Tube { delay } }

// Returns where the van is now, which is ahead of the last sample.
pub fn Tube.van(self) -> Fix? { @path.last() }

pub fn Tube.note_skipped_row(edit self, air: SkippedAir) { @hole.add(air) }

// Takes a reading that was logged at `position`. Returns none if its air went in while the van's
// path is unknown.
pub fn Tube.add(edit self, reading: Reading, position: Point) -> Sample? {
  // A sample has a leap just when it was taken in over 15 m from the one before.
  claim if succeeds and result is some(sample) and old @last_inlet is some(last) {
    if sample.position.distance_to(last.position) > 15.0 {
      sample.leap is some(leap) and identical(leap.from, last) and leap.to.is_at(sample)
    } else {
      sample.leap is none
    }
  }

  claim if succeeds and result is some(sample) {
    @last_inlet is some(inlet) and inlet.is_at(sample)
  } else {
    identical(@last_inlet, old @last_inlet)
  }

  if @van() is some(last) and reading.time <= last.time { fail Fault.out_of_order }

  wind = @vane.add(reading.time, reading.wind_from, reading.wind_speed)
  @extend_path(Fix { time: reading.time, position, wind })

  inlet = try @rewind_to(reading.time - @delay)
  progress = @track_progress(inlet.position)
  leap = @leap_to(inlet)
  Sample {
    time: inlet.time,
    position: inlet.position,
    wind: inlet.wind,
    methane: reading.methane,
    progress,
    is_after_hole: @close_hole(inlet, progress),
    leap,
  }
}

fn Tube.extend_path(edit self, fix: Fix) {
  if @path.last() is some(last) {
    (elapsed, meters) = (fix.time - last.time, fix.position.distance_to(last.position))
    if not is_unbroken(elapsed, meters) {
      if is_reachable(elapsed, meters) { @has_gap = true }
      @path.clear()
      @last_stride = none
    }
  }

  @path.push_back(fix)
}

// Says whether two fixes that are this far apart, in time and on the ground, are part of one path.
pub fn is_unbroken(elapsed: Duration, meters: F64) -> Bool {
  0s < elapsed <= max_gap and is_reachable(elapsed, meters)
}

fn is_reachable(elapsed: Duration, meters: F64) -> Bool {
  meters <= gps_error + max_speed * elapsed.float_seconds()
}

// Returns the van's fix at `time`, and forgets the path before it.
fn Tube.rewind_to(edit self, time: Moment) -> Fix? {
  while @path.size > 1 and @path[1].time <= time { @path.pop_front() }

  before = @path[0]
  if time < before.time { return none }
  after = @path.get(1) else return before
  fraction = (time - before.time).float_seconds() / (after.time - before.time).float_seconds()
  Fix { time, position: before.position.part_way_to(after.position, fraction), wind: before.wind }
}

fn Tube.track_progress(edit self, position: Point) -> Progress {
  if @last_stride is some(last) and position.distance_to(last) < stride { return :same_spot }
  progress: Progress = if @last_stride is not none {
    :moved_on
  } else if @has_gap {
    :relocated
  } else {
    :resumed
  }

  (@last_stride, @has_gap) = (position, false)
  progress
}

fn Tube.leap_to(self, inlet: Fix) -> Leap? {
  last = try @last_inlet
  if inlet.position.distance_to(last.position) > max_spacing {
    Leap { from: last, to: inlet }
  } else {
    none
  }
}

// Moves on to the next inlet, and returns whether the rows that were skipped on the way spoil a
// pass. A reading is late if it took over half as long again as the quickest one did.
fn Tube.close_hole(edit self, inlet: Fix, progress: Progress) -> Bool {
  hole = @hole
  @hole.restart(progress.is_after_break)

  last = replace(edit @last_inlet, inlet) else return false
  interval = inlet.time - last.time
  @shortest_interval = min(@shortest_interval, interval)
  is_late = interval * 2 > @shortest_interval * 3
  hole.spoils_passes(is_late, inlet.position.distance_to(last.position))
}
