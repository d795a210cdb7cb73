// All that's known from the readings so far. There are no ports here, so a log and the demo go
// through the same code.
import ./background { peak_level }
import ./evidence { Evidence }
import ./geometry { Place, Point }
import ./motion { Motion }
import ./reading { Methane, Reading }
import ./sides { Finding, finding_of }
import ./skipped { SkippedRow }
import ./stretches { BackgroundLevel, Stretches, high_level }
import ./tube { Delay, Fix, Sample, Tube }

// The chart keeps a bar for each of this many seconds, which is wider than any terminal.
const max_bars = 1000

// The map's scale is true only near its zero. Within this many meters, it's out by about 1% at
// most, except in the far north or south.
const max_start_distance = 50_000.0

// One stride of the van's path. `is_joined` is false after a gap in the log.
pub data Stride { end: Point, is_joined: Bool }

// The most methane in one second, and the background then.
pub data Bar { second: Int, methane: Methane, background: Methane? }

// The readings that were high enough for a peak, but whose air has no place on the map. `time` is
// when the highest was logged. They're a set, since a row that's skipped may come twice.
pub data UnplacedGas { readings: Set<(Moment, Methane)>, highest: Methane, time: Moment }

pub type Survey {
  // The zero of the map. It's the street map's, unless there's none or the van starts far from it.
  pub readonly origin: Place?,
  tube: Tube,
  motion: Motion? = none,
  pub readonly evidence: Evidence = Evidence.new(),
  pub readonly stretches: Stretches = Stretches.new(),
  pub readonly latest: Reading? = none,
  pub readonly trail: List<Stride> = [],
  pub readonly bars: Deque<Bar> = Deque(),
  // Whether the latest reading's air went in while the van's path was unknown, or not believed.
  pub readonly is_unplaced: Bool = false,
  pub readonly unplaced_gas: UnplacedGas? = none,
  // These are handed on, and the sides are kept elsewhere, so that they can't change an area.
  findings: List<Finding> = [],
}

pub fn Survey.new(origin: Place?, delay: Delay) -> Survey {
  Survey { origin, tube: Tube.new(delay) }
}

pub fn Survey.van(self) -> Fix? { @tube.van() }

// Returns the findings since the last call, oldest first.
pub fn Survey.take_findings(edit self) -> List<Finding> { replace(edit @findings, []) }

// Fails, and changes nothing, if the reading is out of order.
pub fn Survey.add(edit self, reading: Reading) {
  if @starts_afresh_at(reading) { @start_afresh() }

  origin = @origin else reading.place
  placed = @tube.add(reading, reading.place.on_map(origin))
  (@origin, @latest, @is_unplaced) = (origin, reading, placed is none)

  if placed is some(sample) {
    var motion = @motion.take() else Motion.new(sample)
    @add_samples(motion.add(sample))
    @is_unplaced = motion.is_thrown()
    @motion = motion
    @note_dropped()
  } else {
    @note_unplaced(reading.time, reading.methane)
  }

  @chart(reading)
}

// A street map may begin in another region, and a GPS may start where it was last used. So the zero
// follows the van until it has driven or met a plume.
fn Survey.starts_afresh_at(self, reading: Reading) -> Bool {
  @origin is some(origin)
    and reading.place.on_map(origin).length() > max_start_distance
    and not (@latest is some(last) and reading.time <= last.time)
    and not @trail.any(stride => stride.is_joined)
    and @evidence.peaks.is_empty()
    and not @evidence.detector.is_in_plume()
}

// Forgets the map, but not the gas that the crew has to be told of.
fn Survey.start_afresh(edit self) {
  if edit @motion is some(motion) { motion.drop_held() }
  @note_dropped()
  self = Survey {
    ..Survey.new(none, @tube.delay),
    stretches: @stretches,
    unplaced_gas: @unplaced_gas,
  }
}

// `last_used` is the time of the last row that wasn't skipped.
pub fn Survey.note_skipped_row(edit self, row: SkippedRow, last_used: Moment?) {
  air = row.air(last_used, methane => @is_gas(methane))
  @tube.note_skipped_row(air)
  if air is :counted_gas(time, methane) { @note_unplaced(time, methane) }
}

pub fn Survey.toggle_mark(edit self, number: Int) { @evidence.toggle_mark(number) }

pub fn Survey.finish(edit self) {
  if edit @motion is some(motion) { @add_samples(motion.finish()) }
  @note_dropped()
  @evidence.finish()
}

fn Survey.note_dropped(edit self) {
  edit motion = @motion else return
  for sample in motion.take_dropped() { @note_unplaced(sample.time + @tube.delay, sample.methane) }
}

fn Survey.note_unplaced(edit self, time: Moment, methane: Methane) {
  claim if methane >= 3300 { @unplaced_gas is not none or @evidence.is_high() }

  if not @is_gas(methane) { return }

  var gas = @unplaced_gas.take() else UnplacedGas { readings: Set(), highest: methane, time }
  gas.readings.add((time, methane))
  if methane > gas.highest { (gas.highest, gas.time) = (methane, time) }
  @unplaced_gas = gas
}

fn Survey.is_gas(self, methane: Methane) -> Bool {
  methane >= peak_level(@evidence.background?.level else @stand_in_level())
}

// If no air has been placed, the cleanest on the chart stands in for the background. No high
// stretch tells the crew of that level, so it's never taken to be above where one would begin.
fn Survey.stand_in_level(self) -> Methane {
  cleanest = @bars.map(bar => bar.methane).min() else return high_level
  min(cleanest, high_level)
}

fn Survey.add_samples(edit self, samples: [Sample]) {
  for sample in samples {
    @evidence.add(sample)
    @note_background(sample)
    @note_finding(sample)
    if sample.progress is not :same_spot {
      @trail.push(Stride { end: sample.position, is_joined: sample.progress is :moved_on })
    }
  }
}

fn Survey.note_background(edit self, sample: Sample) {
  claim if @evidence.is_high() { not @stretches.tops.is_empty() }

  level = @evidence.background?.level else panic("any sample starts a background")
  place = sample.position.on_globe(@origin else panic("a sample comes from a reading"))
  @stretches.add(BackgroundLevel { level, time: sample.time, place })
}

fn Survey.note_finding(edit self, sample: Sample) {
  background = @evidence.background else panic("any sample starts a background")
  if finding_of(sample, background, @stretches.is_open) is some(finding) { @findings.push(finding) }
}

fn Survey.chart(edit self, reading: Reading) {
  second = reading.time.seconds()
  if edit @bars.last() is some(bar) and bar.second == second {
    bar.methane = max(bar.methane, reading.methane)
    return
  }

  @bars.push_back(Bar { second, methane: reading.methane, background: @evidence.background?.level })
  if @bars.size > max_bars { @bars.pop_front() }
}
