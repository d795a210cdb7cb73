// Moving a peak from an area that has narrowed away from it to one with ground in its wedge.
part of area

// A peak that has left its area, and the pass that it was met on. It `is_in_doubt` if the pass
// that's now under way can no longer be a clean one of its ground.
pub data MovingPeak { peak: Peak, period: Period, is_in_doubt: Bool }

// The area has gained no clean pass or mark, and if a pass is under way, that won't be clean.
pub spec fn Area.is_no_weaker_than(self, before: Area) -> Bool {
  @clean_passes() <= before.clean_passes()
    and (@crew_word == before.crew_word or (before.crew_word is :vehicle and @crew_word is :lapsed))
    and (@crew_word is not :vehicle or @strongest <= before.strongest)
    and (before.has_left() or not @has_left())
    and (if @visit is none {
      before.visit is none
    } else {
      @is_unclear() or @has_peaked_on_this_pass()
    })
    and every cell: Cell { not @has_swept(cell) or before.has_swept(cell) }
}

pub spec fn Area.is_unweakened(self) -> Bool {
  @clean_passes() == 0
    and @crew_word is :nothing
    and not @has_left()
    and (@visit is none or @is_unclear() or @has_peaked_on_this_pass())
    and every cell: Cell { not @has_swept(cell) }
}

// It takes a second pass to narrow an area.
pub fn Area.has_peaks_to_move(self) -> Bool {
  @peak_passes() >= 2 and @peaks().any(peak => not @footprint.meets(peak.wedge))
}

// Gives up the peaks that have none of the likely ground in their wedges, with their ppm and any
// pass that has no other peak. They had no vote in the likely ground, so that stays as it is.
pub fn Area.give_up_peaks(edit self) -> List<MovingPeak> {
  claim identical(self, old self) or @is_no_weaker_than(old self)

  var leaving = List<MovingPeak>()
  if not @has_peaks_to_move() { return leaving }

  periods = @periods()
  for index, peaks in @peaks_by_pass() {
    for peak in peaks.filter(peak => not @footprint.meets(peak.wedge)) {
      is_in_doubt = @visit is some(visit) and visit.doubts(peak.wedge)
      leaving.push(MovingPeak { peak, period: periods[index], is_in_doubt })
    }
  }

  for edit pass in @finished {
    pass.peaks.retain(peak => @footprint.meets(peak.wedge))
    if pass.outcome is :peak and pass.peaks.is_empty() { pass.outcome = :unclear }
  }

  if edit @visit is some(visit) {
    visit.peaks.retain(peak => @footprint.meets(peak.wedge))
    if not visit.has_peak() { visit.has_missed_air = true }
  }

  @recount()
  leaving
}

fn Visit.doubts(self, wedge: Wedge) -> Bool {
  @has_missed_air or @is_sparse or @fouled.any(cell => wedge.covers(cell.center()))
}

pub fn Area.for_moving_peak(number: Int, moving: MovingPeak, track: Track) -> Area {
  // A peak takes no clean pass or mark with it.
  claim result.is_unweakened()

  var area = Area { ..Area.new(number, moving.peak), visit: none }
  area.keep(moving, area.insert_pass(moving.period, track), track.now)
  area
}

// Counts a moving peak for the pass that it was met on, which this area may have counted already.
pub fn Area.take_in(edit self, moving: MovingPeak, track: Track) {
  claim @is_no_weaker_than(old self)

  index = @find_pass(moving, track) else @insert_pass(moving.period, track)
  @footprint.add(new_votes(moving.peak, @peaks_by_pass()[index]))
  @set_strongest(max(@strongest, moving.peak.excess))
  @keep(moving, index, track.now)
  if @peak_passes() < 2 { @review_clean_passes() }
}

// Puts a moving peak with the peaks of the pass that's at this position.
fn Area.keep(edit self, moving: MovingPeak, index: Int, now: Moment) {
  peak = moving.peak
  if edit @finished.get(index) is some(pass) {
    (pass.start, pass.end) = (min(pass.start, peak.time), max(pass.end, peak.time))
    pass.outcome = :peak
    pass.peaks.push(peak)
  } else {
    edit visit = @visit else panic("the last pass is the one that's under way")
    visit.start = min(visit.start, peak.time)
    visit.peaks.push(peak)
  }

  // A pass that's under way hasn't been watching the ground that the moving peak brings.
  if @visit is none and moving.is_in_doubt { @visit = Visit { start: now } }
  if edit @visit is some(visit) { visit.has_missed_air = true }
}

// The area has grown, and a clean pass mustn't write off ground that it wasn't downwind of.
fn Area.review_clean_passes(edit self) {
  claim @clean_passes() <= (old self).clean_passes()

  for edit pass in @finished {
    if pass.outcome is :clean and not @footprint.is_mostly_in(pass.swept) {
      pass.outcome = :not_downwind
    }
  }
}

// Returns the position of the pass that a moving peak was met on. One pass of a long area can take
// in several of a short one, so that's the nearest in time.
fn Area.find_pass(self, moving: MovingPeak, track: Track) -> Int? {
  periods = @periods()
  List
    .filled_by(periods.size, index => index)
    .filter(index => not track.separates(@footprint, periods[index], moving.period))
    .min_by(index => periods[index].time_to(moving.peak.time))
}

// Adds a pass that's none of those that the area has, and returns its position. It's still under
// way if the van hasn't been clear of this area since.
fn Area.insert_pass(edit self, period: Period, track: Track) -> Int {
  end = track.time_clear(@footprint, period) else {
    @visit = Visit { start: period.start }
    return @finished.size
  }

  index = @finished.partition_point(pass => pass.start < period.start)
  @finished.insert(index, Pass { start: period.start, end, outcome: :unclear })
  index
}

// Works out the ground and the ppm afresh, from the peaks that the area has now.
fn Area.recount(edit self) {
  @footprint = Footprint.of_passes(@peaks_by_pass()
    .map(peaks => { Set.of(peaks.flat_map(peak => peak.wedge.cells())) }))

  @set_strongest(@peaks().map(peak => peak.excess).max() else panic("likely ground has a peak"))
}

pub fn Area.peaks(self) -> List<Peak> { @peaks_by_pass().flat_map(peaks => peaks) }

// These two list the finished passes, and then any that's under way.
fn Area.peaks_by_pass(self) -> List<List<Peak>> {
  var lists = @finished.map(pass => pass.peaks)
  if @visit is some(visit) { lists.push(visit.peaks) }
  lists
}

fn Area.periods(self) -> List<Period> {
  var periods = @finished.map(pass => Period { start: pass.start, end: pass.end })
  if @visit is some(visit) { periods.push(Period { start: visit.start, end: none }) }
  periods
}
