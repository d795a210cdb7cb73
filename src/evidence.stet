// Turns samples of air into peaks, and peaks into source areas.
part evidence_rules

import ./area { Area }
import ./background { Background }
import ./geometry { Bounds, Cell }
import ./peaks { Detector, Peak }
import ./track { Track }
import ./tube { Sample }
import ./wind { Wedge, reach }

pub type Evidence {
  pub readonly background: Background? = none,
  pub readonly detector: Detector = Detector.new(),
  pub readonly peaks: List<Peak> = [],
  // In the order that they were found. An area is never removed.
  pub readonly areas: List<Area> = [],
  track: Track = Track.new(),
  // How often a new peak has made older ones move, by narrowing their area away from them. It's
  // for the claims, and isn't ProofOnly because the tests compare whole surveys.
  peak_moves: Int = 0,
}

pub fn Evidence.new() -> Evidence { Evidence {} }

// evidence_rules.stet spells out each claim. The rules' numbers are those in NOTES.md.
pub fn Evidence.add(edit self, sample: Sample) {
  // Standing in a plume is one observation (rule 2), and doesn't lift the background (5).
  claim standing_adds_no_peak(self, old self, sample)
  claim only_moving_leaves_a_plume(self, old self, sample)
  claim standing_keeps_the_background(self, old self, sample)

  // Each plume is a peak (6), and strong gas is never an all-clear (7).
  claim gas_is_in_a_plume(self, sample)
  claim a_plume_that_ends_is_a_peak(self, old self, sample)
  claim a_plume_left_behind_is_a_peak(self, old self, sample)
  claim strong_gas_is_kept(self, old self, sample)

  // No area is lost, and only a peak makes or strengthens one (1).
  claim @areas.size >= old @areas.size and only_a_peak_adds(self, old self)
  claim every area in @areas[old @areas.size..] { starts_afresh(area, sample, @background) }

  // Only a clean pass downwind weakens an area (3, 8), and no mark covers stronger gas (12).
  claim every index, before in old @areas {
    only_a_clean_pass_weakens(@areas[index], before, sample, @background)
      and only_clean_air_sweeps(@areas[index], before, sample, @background)
      and stays_spoiled(@areas[index], before, sample, @background)
      and no_mark_is_made_or_stretched(@areas[index], before)
  }

  // It takes separate passes to confirm an area (1). Peaks that move take their passes with them,
  // so how those are counted is only tested.
  claim if @has_moved_peaks(old self) {
    has_cause_to_move_peaks(self, old self)
  } else {
    each_pass_counts_once(self, old self) and every index, before in old @areas {
      ends_only_when_clear(@areas[index], before, sample)
        and takes_nothing_back(@areas[index], before, sample)
    }
  }

  // Any gas here is another plume's, and the old one is judged by the background that it was in.
  if sample.progress is :relocated or @detector.is_past_plume(sample) { @finish() }

  var background = @background.take() else Background.new(sample)
  background.add(sample)

  @track.add(sample)
  observe_all(edit @areas, sample, background)
  if @detector.add(sample, background) is some(peak) { @add_peak(peak) }
  @end_passes(sample)
  @background = background
}

// Ends the passes that the van has left. If it's in a plume, the area that the peak would go to has
// to wait, or that peak would count as another pass.
fn Evidence.end_passes(edit self, sample: Sample) {
  claim identical(self, Evidence { ..old self, areas: @areas }) and @areas.size == old @areas.size
  claim every index, before in old @areas { may_have_left(@areas[index], before, sample) }

  // Most samples and most areas have nothing to do here.
  if sample.progress is not :moved_on { return }

  waiting = if @detector.wedge_so_far() is some(wedge) { best_match(@areas, wedge) } else { none }
  for index, edit area in @areas {
    invariant every at, before in old @areas {
      if at < index {
        may_have_left(@areas[at], before, sample)
      } else {
        identical(@areas[at], before)
      }
    }

    if not area.is_being_passed() { continue }

    area.note_leaving(sample)
    if index != waiting { area.end_pass_if_left(sample) }
  }
}

fn observe_all(edit areas: List<Area>, sample: Sample, background: Background) {
  claim areas.size == old areas.size
  claim every index, before in old areas { has_observed(areas[index], before, sample, background) }

  air = background.judge(sample.methane)
  for edit area in areas { area.observe(sample, air) }
}

pub fn Evidence.toggle_mark(edit self, number: Int) { @areas[number - 1].toggle_mark() }

// Returns the peak of the plume that the van is in now, which no area has been given yet.
pub fn Evidence.peak_so_far(self) -> Peak? { @detector.peak_so_far(try @background) }

// Credits the plume that's still open, as when the survey ends or its log breaks off.
pub fn Evidence.finish(edit self) {
  // The plume is credited once, to some area. That may make older peaks move or a mark lapse, but
  // it weakens no area.
  claim @peak_so_far() is none and (@background is none or not @detector.is_in_plume())
  claim if (old self).peak_so_far() is some(peak) {
    identical(@peaks, old @peaks + [peak]) and @has_credited(old self)
  } else {
    identical(@peaks, old @peaks)
      and identical(@areas, old @areas)
      and @peak_moves == old @peak_moves
  }

  claim if (old self).holds_gas() and @background is not none {
    not @areas.is_empty() or @is_high()
  }

  background = @background else return
  if @detector.finish(background) is some(peak) { @add_peak(peak) }
}

fn Evidence.add_peak(edit self, peak: Peak) {
  claim identical(@peaks, old @peaks + [peak]) and @has_credited(old self)

  @peaks.push(peak)
  if best_match(@areas, peak.wedge) is some(index) {
    @areas[index].add_peak(peak)
    if @areas[index].has_peaks_to_move() {
      @peak_moves += 1
      move_peaks(edit @areas, index, @track)
    }
  } else {
    @areas.push(Area.new(@areas.size + 1, peak))
  }
}

// Finds other areas for the peaks that one has narrowed away from. Those may narrow in their turn.
// That has an end, since an area narrows only as its best cell gains a vote, and that never falls.
fn move_peaks(edit areas: List<Area>, narrowed: Int, track: Track) {
  proved require 0 <= narrowed < areas.size and areas[narrowed].has_peaked_on_this_pass()
  claim may_have_moved_peaks(areas, old areas)

  var leaving = Deque.of(areas[narrowed].give_up_peaks())
  while leaving.pop_front() is some(moving) {
    if best_match(areas, moving.peak.wedge) is some(index) {
      areas[index].take_in(moving, track)
      for next in areas[index].give_up_peaks() { leaving.push_back(next) }
    } else {
      areas.push(Area.for_moving_peak(areas.size + 1, moving, track))
    }
  }
}

// Returns the position of the area that best explains a wedge. That's the one with the largest
// share of its likely ground in the wedge, weighted by how often it has peaked, so that a known
// leak's plume doesn't confirm a vehicle's area beside it.
fn best_match(areas: [Area], wedge: Wedge) -> Int? {
  surroundings = Bounds.around(wedge.apex, reach)
  var best: Int? = none, best_score = 0.0
  for index, area in areas {
    if not area.footprint.bounds.overlaps(surroundings) { continue }

    likely = area.footprint.likely
    covered = likely.count(cell => wedge.covers(cell.center()))

    // Dividing last keeps rounding from taking a tie away from the older area.
    score = F64(covered * area.peak_passes()) / F64(likely.size)
    if score > best_score { (best, best_score) = (index, score) }
  }

  best
}
