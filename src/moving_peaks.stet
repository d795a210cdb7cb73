// Moving a peak from an area that has narrowed away from it to one with ground in its wedge.
part of area

// A peak that has left its area. It takes the start and the end of its `pass` with it. It
// `is_in_doubt` if the pass that's now under way can no longer be a clean one of its ground.
pub data MovingPeak { peak: Peak, pass: Pass, is_in_doubt: Bool }

pub spec fn Area.has_no_clean_pass_under_way(self) -> Bool {
  not @is_being_passed() or @is_unclear() or @has_peaked_on_this_pass()
}

// The area has gained no clean pass or mark, and if a pass is under way, that won't be clean.
pub spec fn Area.is_no_weaker_than(self, before: Area) -> Bool {
  @clean_passes() <= before.clean_passes()
    and (@crew_word == before.crew_word or (before.crew_word is :vehicle and @crew_word is :lapsed))
    and (@crew_word is not :vehicle or @strongest <= before.strongest)
    and (before.has_left() or not @has_left())
    and (@is_being_passed() or not before.is_being_passed())
    and @has_no_clean_pass_under_way()
    and every cell: Cell { not @has_swept(cell) or before.has_swept(cell) }
}

pub spec fn Area.is_unweakened(self) -> Bool {
  @clean_passes() == 0
    and @crew_word is :nothing
    and not @has_left()
    and @has_no_clean_pass_under_way()
    and every cell: Cell { not @has_swept(cell) }
}

// It takes a second pass to narrow an area.
pub fn Area.has_peaks_to_move(self) -> Bool {
  @peak_passes() >= 2 and @peaks().any(peak => not @footprint.meets(peak.wedge))
}

// Gives up the peaks that have none of the likely ground in their wedges, with their ppm and any
// pass that has no other peak. They had no vote in the likely ground, so that stays as it is.
pub fn Area.give_up_peaks(edit self) -> List<MovingPeak> {
  proved require @has_no_clean_pass_under_way()
  claim identical(self, old self) or @is_no_weaker_than(old self)

  var leaving = List<MovingPeak>()
  if not @has_peaks_to_move() { return leaving }

  for pass in @passes {
    for peak in pass.peaks.filter(peak => not @footprint.meets(peak.wedge)) {
      is_in_doubt = @under_way() is some(current) and current.doubts(peak.wedge)
      leaving.push(MovingPeak {
        peak,
        pass: Pass { start: pass.start, end: pass.end },
        is_in_doubt,
      })
    }
  }

  for edit pass in @passes { pass.keep_peaks_on(@footprint) }
  @recount()
  leaving
}

// A pass that's left with no peak still had gas, so it isn't clean.
fn Pass.keep_peaks_on(edit self, ground: Footprint) {
  claim identical(self, Pass { ..old self, peaks: @peaks, voted: @voted, is_spoiled: @is_spoiled })
  claim @is_spoiled == (old @is_spoiled or ((old self).has_peak() and not @has_peak()))
  claim (old self).has_peak() or not @has_peak()

  if @peaks.all(peak => ground.meets(peak.wedge)) { return }

  @peaks.retain(peak => ground.meets(peak.wedge))
  if not @has_peak() { @is_spoiled = true }

  @voted = Set()
  for peak in @peaks { _ = vote(edit @voted, peak) }
}

fn Pass.doubts(self, wedge: Wedge) -> Bool {
  @is_spoiled or @is_sparse or @fouled.any(cell => wedge.covers(cell.center()))
}

pub fn Area.for_moving_peak(number: Int, moving: MovingPeak, track: Track) -> Area {
  // A peak takes no clean pass or mark with it.
  claim result.is_unweakened()

  footprint = Footprint.new(moving.peak.wedge.cells())
  var pass = moving.pass_of(footprint, track)
  _ = pass.take_in(moving.peak)

  var area = Area { number, footprint, strongest: moving.peak.excess, passes: [pass] }
  area.spoil_pass_under_way(moving, track.now)
  area
}

// Counts a moving peak for the pass that it was met on, which this area may have counted already.
pub fn Area.take_in(edit self, moving: MovingPeak, track: Track) {
  claim @is_no_weaker_than(old self)

  index = @find_pass(moving, track) else @insert_pass(moving.pass_of(@footprint, track))
  @footprint.add(@passes[index].take_in(moving.peak))
  @set_strongest(max(@strongest, moving.peak.excess))
  @spoil_pass_under_way(moving, track.now)
  if @peak_passes() < 2 { @review_clean_passes() }
}

// Returns the position of the pass that a moving peak was met on. One pass of a long area can take
// in several of a short one, so that's the nearest in time.
fn Area.find_pass(self, moving: MovingPeak, track: Track) -> Int? {
  List
    .filled_by(@passes.size, index => index)
    .filter(index => not track.separates(@footprint, @passes[index], moving.pass))
    .min_by(index => @passes[index].time_to(moving.peak.time))
}

fn Pass.time_to(self, time: Moment) -> Duration {
  if @end is some(end) and end < time { time - end } else { max(@start - time, 0s) }
}

// Returns the peak's pass as one of other ground. It's still under way if the van hasn't been clear
// of that ground since.
fn MovingPeak.pass_of(self, ground: Footprint, track: Track) -> Pass {
  Pass { start: @pass.start, end: track.time_clear(ground, @pass) }
}

// Adds a pass that's none of those that the area has, and returns its position.
fn Area.insert_pass(edit self, take pass: Pass) -> Int {
  index = if pass.end is none {
    @passes.size
  } else {
    @finished().partition_point(other => other.start < pass.start)
  }

  @passes.insert(index, pass)
  index
}

// Stretches the pass to when the peak was met, and returns the cells that gain a vote.
fn Pass.take_in(edit self, peak: Peak) -> List<Cell> {
  @start = min(@start, peak.time)
  if @end is some(end) { @end = max(end, peak.time) }
  @add_peak(peak)
}

// A pass that's under way hasn't been watching the ground that a moving peak brings. If that ground
// is in doubt, the doubt comes too, as a pass that's spoiled from its start.
fn Area.spoil_pass_under_way(edit self, moving: MovingPeak, now: Moment) {
  if not @is_being_passed() and moving.is_in_doubt { @passes.push(Pass { start: now }) }
  if edit @under_way() is some(pass) { pass.is_spoiled = true }
}

// The area has grown, and a clean pass mustn't write off ground that it wasn't downwind of.
fn Area.review_clean_passes(edit self) {
  claim @clean_passes() <= (old self).clean_passes()

  for edit pass in @passes {
    if pass.outcome() == :clean { pass.has_swept_enough = @footprint.is_mostly_in(pass.swept) }
  }
}

// Works out the ground and the ppm afresh, from the peaks that the area has now.
fn Area.recount(edit self) {
  @footprint = Footprint.new(@passes.flat_map(pass => pass.voted.keys()))
  @set_strongest(@peaks().map(peak => peak.excess).max() else panic("likely ground has a peak"))
}
