// Turns samples of air into peaks, and peaks into source areas.
import ./area { Area }
import ./background { Background }
import ./geometry { Bounds, Cell }
import ./peaks { Detector, Peak }
import ./track { Track }
import ./tube { Sample }
import ./wind { Wedge, reach }

pub type Evidence {
  pub readonly background: Background? = none,
  pub readonly detector: Detector = Detector.new(),
  pub readonly peaks: List<Peak> = [],
  // In the order that they were found. An area is never removed.
  pub readonly areas: List<Area> = [],
  track: Track = Track.new(),
  // How often a new peak has made older ones move, by narrowing their area away from them. It's
  // for the claims, and isn't ProofOnly because the tests compare whole surveys.
  peak_moves: Int = 0,
}

pub fn Evidence.new() -> Evidence { Evidence {} }

spec fn has_same_passes(area: Area, before: Area) -> Bool {
  identical(area.finished(), before.finished())
    and area.has_peaked_on_this_pass() == before.has_peaked_on_this_pass()
}

spec fn follows_from(area: Area, before: Area) -> Bool {
  area.peak_passes() == before.peak_passes()
    or (area.peak_passes() == before.peak_passes() + 1 and not before.has_peaked_on_this_pass())
}

spec fn covers_no_more(area: Area, before: Area) -> Bool {
  area.crew_word is not :vehicle or area.strongest <= before.strongest
}

spec fn has_stayed_clear(area: Area, sample: Sample) -> Bool {
  area.clear_since() is some(since) and sample.time - since >= 20s
}

spec fn drives_clear(area: Area, before: Area, sample: Sample) -> Bool {
  (not sample.is_shaky or has_stayed_clear(before, sample))
    and not area.footprint.is_within(80.0, sample.position)
}

// The sample's methane is near a background that has settled.
spec fn is_clean(sample: Sample, background: Background?) -> Bool {
  background is some(known)
    and known.is_settled()
    and known.level * 90 < sample.methane * 100 < known.level * 105
}

spec fn vouches_for(cell: Cell, sample: Sample, background: Background?) -> Bool {
  is_clean(sample, background) and sample.wind.carries(cell.center(), sample.position)
}

// The area's pass has missed some air, or has had air from the area that wasn't clean.
spec fn is_spoiled(area: Area, sample: Sample, background: Background?) -> Bool {
  area.is_unclear()
    or (area.is_being_passed()
      and (sample.progress is :resumed | :relocated
        or sample.is_after_hole
        or (not is_clean(sample, background)
          and area.footprint.likely.any(
            cell => sample.wind.carries(cell.center(), sample.position)
          ))))
}

// The area's pass has had readings downwind of it that were too far apart.
spec fn has_leaped(area: Area, sample: Sample) -> Bool {
  area.is_sparse() or area.is_leaped_by(sample)
}

// There's an area, or the van is in a plume that has had 3.3 ppm.
spec fn Evidence.holds_gas(self) -> Bool {
  not @areas.is_empty() or (@detector.top() is some(top) and top.methane >= 3300)
}

pub spec fn Evidence.is_high(self) -> Bool { @background is some(known) and known.level >= 3000 }

spec fn Evidence.has_moved_peaks(self, earlier: Evidence) -> Bool {
  @peak_moves != earlier.peak_moves
}

pub fn Evidence.add(edit self, sample: Sample) {
  // While the van stands still, there's no new peak, area or pass, whatever the air and the wind
  // do. Only a plume that it drove out of earlier may turn out to be behind it.
  claim if sample.progress is :same_spot | :resumed and not (old @detector).is_past_plume(sample) {
    @peaks.size == old @peaks.size
      and @areas.size == old @areas.size
      and every index in 0..@areas.size { has_same_passes(@areas[index], old @areas[index]) }
  }

  // Once it has had gas where it stands, it's not out of that plume until it moves on.
  claim if @detector.has_driven_out() {
    @background is some(known)
      and sample.methane * 100 < known.level * 105
      and (sample.progress is :moved_on or (old @detector).has_driven_out())
  }

  // Nor does the plume that it stands in lift the background.
  claim if sample.progress is :same_spot | :resumed
      and old @background is some(before)
      and sample.methane * 100 >= before.level * 105 {
    @background?.level == before.level
  }

  claim if sample.progress is :same_spot
      and old @background is some(before)
      and before.has_peak_here {
    @background is some(after) and after.level == before.level and after.has_peak_here
  }

  // Air that's 10% over the background is in a plume, and a plume that the van drives out of is
  // credited.
  claim @background is some(known)
    and if sample.methane * 100 >= known.level * 110 {
      @detector.top() is some(top) and top.methane >= sample.methane
    }

  claim if sample.progress is :moved_on
      and not (old @detector).is_past_plume(sample)
      and not @detector.is_in_plume()
      and @background is some(known)
      and (old @detector).peak_so_far(known) is some(peak) {
    identical(@peaks, old @peaks + [peak])
  }

  // So is one that's far behind, or that the log broke off in, and it isn't merged with the next.
  claim if (sample.progress is :relocated or (old @detector).is_past_plume(sample))
      and (old self).peak_so_far() is some(peak) {
    identical(@peaks, old @peaks + [peak])
  }

  // Only a high background can hide 3.3 ppm, and the crew is told of that.
  claim if sample.methane >= 3300 or ((old self).holds_gas() and old @background is not none) {
    @holds_gas() or @is_high() or (old self).is_high()
  }

  // No area is lost, and one that has peaked on this pass can't gain from another peak, unless
  // older peaks move and take their passes with them.
  claim @areas.size >= old @areas.size
  claim @has_moved_peaks(old self)
    or every index, before in old @areas { follows_from(@areas[index], before) }
  claim @has_moved_peaks(old self)
    or every index in old @areas.size..@areas.size { @areas[index].peak_passes() == 1 }

  // They move only when a new peak goes to an area that has had a pass with a peak before. So one
  // pass confirms nothing that way either.
  claim if @has_moved_peaks(old self) {
    @peaks.size > old @peaks.size and (old @areas).any(area => area.has_peaked_before())
  }

  // No sample speaks for the crew, or takes back what they said, except that a mark lapses when its
  // area's ppm rises.
  claim every index, before in old @areas {
    @areas[index].keeps_word_of(before)
      or (@has_moved_peaks(old self)
        and before.crew_word is :vehicle
        and @areas[index].crew_word is :lapsed)
  }

  claim every index in old @areas.size..@areas.size { @areas[index].crew_word is :nothing }

  // While the crew's word stands, their area's ppm never rises, so a mark covers no stronger gas
  // than they saw.
  claim every index, before in old @areas { covers_no_more(@areas[index], before) }

  // It takes a new peak to make an area or to strengthen one, and it takes a plume to make a peak.
  claim if @peaks.size == old @peaks.size {
    @areas.size == old @areas.size
      and every index, before in old @areas { @areas[index].peak_passes() == before.peak_passes() }
  } else {
    @peaks.size == old @peaks.size + 1 and (old @detector).is_in_plume()
  }

  // A pass ends only when the van drives on, 80 m from the area. If its track has just swerved, it
  // must have been clear for 20 s. A pass that had to wait for a plume has been so at an earlier
  // sample.
  claim @has_moved_peaks(old self) or every index, before in old @areas {
    identical(@areas[index].finished(), before.finished())
      or (sample.progress is :moved_on
        and (before.has_left() or drives_clear(@areas[index], before, sample)))
  }

  claim every index, before in old @areas {
    if @areas[index].has_left() and not before.has_left() and not @has_moved_peaks(old self) {
      sample.progress is :moved_on and drives_clear(@areas[index], before, sample)
    }
  }

  claim every index in old @areas.size..@areas.size {
    not @areas[index].has_left() or not @areas[index].footprint.is_within(80.0, sample.position)
  }

  // Ground is swept only by a sample of clean air that the wind brought from it, and only until the
  // pass ends.
  claim every index, before in old @areas {
    every cell: Cell {
      if @areas[index].has_swept(cell) {
        (@has_moved_peaks(old self) or identical(@areas[index].finished(), before.finished()))
          and (before.has_swept(cell) or vouches_for(cell, sample, @background))
      }
    }
  }

  // An area is weakened only by an unspoiled pass with no peak, which swept three quarters of its
  // likely ground.
  claim every index, before in old @areas {
    @areas[index].clean_passes() == before.clean_passes()
      or (@has_moved_peaks(old self) and @areas[index].clean_passes() < before.clean_passes())
      or (@areas[index].clean_passes() == before.clean_passes() + 1
        and not before.has_peaked_on_this_pass()
        and not is_spoiled(before, sample, @background)
        and not has_leaped(before, sample)
        and 4 * before.footprint.likely.count(cell => {
          before.has_swept(cell) or vouches_for(cell, sample, @background)
        }) >= 3 * before.footprint.likely.size)
  }

  claim every index in old @areas.size..@areas.size {
    @areas[index].clean_passes() == 0 and every cell: Cell {
      not @areas[index].has_swept(cell) or vouches_for(cell, sample, @background)
    }
  }

  // A pass that's spoiled stays so until it peaks or ends.
  claim every index, before in old @areas {
    if is_spoiled(before, sample, @background) and @areas[index].is_being_passed() {
      @areas[index].is_unclear() or @areas[index].has_peaked_on_this_pass()
    }
  }

  claim every index, before in old @areas {
    if has_leaped(before, sample) and @areas[index].is_being_passed() {
      @areas[index].is_sparse()
        or @areas[index].has_peaked_on_this_pass()
        or (before.has_left() and @areas[index].is_unclear())
        or (@has_moved_peaks(old self)
          and (@areas[index].is_unclear() or not before.is_being_passed()))
    }
  }

  // Any gas here is another plume's, and the old one is judged by the background that it was in.
  if sample.progress is :relocated or @detector.is_past_plume(sample) { @finish() }

  var background = @background.take() else Background.new(sample)
  background.add(sample)

  @track.add(sample)
  observe_all(edit @areas, sample, background)
  if @detector.add(sample, background) is some(peak) { @add_peak(peak) }
  @end_passes(sample)
  @background = background
}

// Ends the passes that the van has left. If it's in a plume, the area that the peak would go to has
// to wait, or that peak would count as another pass.
fn Evidence.end_passes(edit self, sample: Sample) {
  // Most samples and most areas have nothing to do here.
  if sample.progress is not :moved_on { return }

  waiting = if @detector.wedge_so_far() is some(wedge) { best_match(@areas, wedge) } else { none }
  for index, edit area in @areas {
    if not area.is_being_passed() { continue }

    area.note_leaving(sample)
    if index != waiting { area.end_pass_if_left(sample) }
  }
}

fn observe_all(edit areas: List<Area>, sample: Sample, background: Background) {
  claim areas.size == old areas.size
  claim every index, before in old areas { has_observed(areas[index], before, sample, background) }

  air = background.judge(sample.methane)
  for edit area in areas { area.observe(sample, air) }
}

spec fn has_observed(area: Area, before: Area, sample: Sample, background: Background) -> Bool {
  has_same_passes(area, before)
    and identical(area.footprint, before.footprint)
    and area.crew_word == before.crew_word
    and area.strongest == before.strongest
    and area.has_left() == before.has_left()
    and (before.is_being_passed()
      or not area.is_being_passed()
      or area.footprint.is_within(80.0, sample.position))
    and (not has_stayed_clear(area, sample) or has_stayed_clear(before, sample))
    and (area.is_unclear() or not is_spoiled(before, sample, background))
    and (area.is_sparse() or not area.is_being_passed() or not has_leaped(before, sample))
    and every cell: Cell {
      not area.has_swept(cell) or before.has_swept(cell) or vouches_for(cell, sample, background)
    }
}

pub fn Evidence.toggle_mark(edit self, number: Int) { @areas[number - 1].toggle_mark() }

// Returns the peak of the plume that the van is in now, which no area has been given yet.
pub fn Evidence.peak_so_far(self) -> Peak? { @detector.peak_so_far(try @background) }

// Credits the plume that's still open, as when the survey ends or its log breaks off.
pub fn Evidence.finish(edit self) {
  // The plume is credited once, to some area, and nothing else changes.
  claim @peak_so_far() is none and (@background is none or not @detector.is_in_plume())
  claim if (old self).peak_so_far() is some(peak) {
    identical(@peaks, old @peaks + [peak]) and @has_credited(old self)
  } else {
    identical(@peaks, old @peaks)
      and identical(@areas, old @areas)
      and @peak_moves == old @peak_moves
  }

  claim every index, before in old @areas { covers_no_more(@areas[index], before) }
  claim if (old self).holds_gas() and @background is not none {
    not @areas.is_empty() or @is_high()
  }

  background = @background else return
  if @detector.finish(background) is some(peak) { @add_peak(peak) }
}

// A peak has gone to some area. That ends no pass, so it can't weaken an area, or count one pass
// twice. Nor does it weaken any if older peaks have had to move.
spec fn Evidence.has_credited(self, earlier: Evidence) -> Bool {
  if @peak_moves == earlier.peak_moves {
    @areas.any(area => area.has_peaked_on_this_pass())
      and earlier.areas.size <= @areas.size <= earlier.areas.size + 1
      and every index, before in earlier.areas { may_have_peaked(@areas[index], before) }
      and every index in earlier.areas.size..@areas.size { is_new(@areas[index]) }
  } else {
    @peak_moves > earlier.peak_moves
      and earlier.areas.any(area => area.has_peaked_before())
      and may_have_moved_peaks(@areas, earlier.areas)
  }
}

spec fn may_have_moved_peaks(areas: [Area], earlier: [Area]) -> Bool {
  areas.size >= earlier.size
    and every index, before in earlier {
      identical(areas[index], before) or areas[index].is_no_weaker_than(before)
    }
    and every index in earlier.size..areas.size { areas[index].is_unweakened() }
}

// The area is as it was, or has been given a peak, which counts for the pass that's under way.
spec fn may_have_peaked(area: Area, before: Area) -> Bool {
  identical(area, before)
    or (identical(area.finished(), before.finished())
      and area.has_peaked_on_this_pass()
      and area.clear_since() == before.clear_since()
      and not area.has_left()
      and area.keeps_word_of(before)
      and every cell: Cell { area.has_swept(cell) == before.has_swept(cell) })
}

spec fn is_new(area: Area) -> Bool {
  area.finished().is_empty()
    and not area.has_left()
    and area.crew_word is :nothing
    and area.has_peaked_on_this_pass()
    and every cell: Cell { not area.has_swept(cell) }
}

fn Evidence.add_peak(edit self, peak: Peak) {
  claim identical(@peaks, old @peaks + [peak]) and @has_credited(old self)

  @peaks.push(peak)
  if best_match(@areas, peak.wedge) is some(index) {
    @areas[index].add_peak(peak)
    if @areas[index].has_peaks_to_move() {
      @peak_moves += 1
      move_peaks(edit @areas, index, @track)
    }
  } else {
    @areas.push(Area.new(@areas.size + 1, peak))
  }
}

// Finds other areas for the peaks that one has narrowed away from. Those may narrow in their turn.
// That has an end, since an area narrows only as its best cell gains a vote, and that never falls.
fn move_peaks(edit areas: List<Area>, narrowed: Int, track: Track) {
  proved require 0 <= narrowed < areas.size and areas[narrowed].has_peaked_on_this_pass()
  claim may_have_moved_peaks(areas, old areas)

  var leaving = Deque.of(areas[narrowed].give_up_peaks())
  while leaving.pop_front() is some(moving) {
    if best_match(areas, moving.peak.wedge) is some(index) {
      areas[index].take_in(moving, track)
      for next in areas[index].give_up_peaks() { leaving.push_back(next) }
    } else {
      areas.push(Area.for_moving_peak(areas.size + 1, moving, track))
    }
  }
}

// Returns the position of the area that best explains a wedge. That's the one with the largest
// share of its likely ground in the wedge, weighted by how often it has peaked, so that a known
// leak's plume doesn't confirm a vehicle's area beside it.
fn best_match(areas: [Area], wedge: Wedge) -> Int? {
  surroundings = Bounds.around(wedge.apex, reach)
  var best: Int? = none, best_score = 0.0
  for index, area in areas {
    if not area.footprint.bounds.overlaps(surroundings) { continue }

    likely = area.footprint.likely
    covered = likely.count(cell => wedge.covers(cell.center()))

    // Dividing last keeps rounding from taking a tie away from the older area.
    score = F64(covered * area.peak_passes()) / F64(likely.size)
    if score > best_score { (best, best_score) = (index, score) }
  }

  best
}
