// Spells out the claims of evidence.stet, in the order that it makes them. Nothing here runs, and
// none of it is to be shared with the code that it checks.
//
// `now` is the evidence after a sample, and `earlier` is the evidence before it. `area` and
// `before` are one area at those two times.
part of evidence

// Standing still

// While the van stands still, there's no new peak, whatever the air and the wind do. Only a plume
// that it drove out of earlier may turn out to be behind it. There's then no new area or pass
// either, since those take a peak (`only_a_peak_adds`) or a move (`ends_only_when_clear`).
spec fn standing_adds_no_peak(now: Evidence, earlier: Evidence, sample: Sample) -> Bool {
  is_standing = sample.progress is :same_spot | :resumed
  not is_standing or earlier.detector.is_past_plume(sample) or now.peaks.size == earlier.peaks.size
}

// Once the van has had gas where it stands, it's not out of that plume until it moves on.
spec fn only_moving_leaves_a_plume(now: Evidence, earlier: Evidence, sample: Sample) -> Bool {
  not now.detector.has_driven_out()
    or (now.background is some(known)
      and sample.methane * 100 < known.level * 105
      and (sample.progress is :moved_on or earlier.detector.has_driven_out()))
}

// Neither the gas that the van stands in nor the lulls after a peak there move the background.
spec fn standing_keeps_the_background(now: Evidence, earlier: Evidence, sample: Sample) -> Bool {
  before = earlier.background else return true
  is_in_gas =
    sample.progress is :same_spot | :resumed and sample.methane * 100 >= before.level * 105
  is_after_peak = sample.progress is :same_spot and before.has_peak_here
  (not is_in_gas or now.background?.level == before.level)
    and (not is_after_peak
      or (now.background is some(after) and after.level == before.level and after.has_peak_here))
}

// Plumes

// Air that's 10% over the background is in a plume.
spec fn gas_is_in_a_plume(now: Evidence, sample: Sample) -> Bool {
  now.background is some(known)
    and (sample.methane * 100 < known.level * 110
      or (now.detector.top() is some(top) and top.methane >= sample.methane))
}

// A plume that the van drives out of is a peak.
spec fn a_plume_that_ends_is_a_peak(now: Evidence, earlier: Evidence, sample: Sample) -> Bool {
  if sample.progress is :moved_on
      and not earlier.detector.is_past_plume(sample)
      and not now.detector.is_in_plume()
      and now.background is some(known)
      and earlier.detector.peak_so_far(known) is some(peak) {
    identical(now.peaks, earlier.peaks + [peak])
  } else {
    true
  }
}

// So is one that's far behind, or that the log broke off in, and it isn't merged with the next.
spec fn a_plume_left_behind_is_a_peak(now: Evidence, earlier: Evidence, sample: Sample) -> Bool {
  if (sample.progress is :relocated or earlier.detector.is_past_plume(sample))
      and earlier.peak_so_far() is some(peak) {
    identical(now.peaks, earlier.peaks + [peak])
  } else {
    true
  }
}

// Only a high background can hide 3.3 ppm, and the crew is told of that.
spec fn strong_gas_is_kept(now: Evidence, earlier: Evidence, sample: Sample) -> Bool {
  has_had_gas = sample.methane >= 3300 or (earlier.holds_gas() and earlier.background is not none)
  not has_had_gas or now.holds_gas() or now.is_high() or earlier.is_high()
}

// There's an area, or the van is in a plume that has had 3.3 ppm.
spec fn Evidence.holds_gas(self) -> Bool {
  not @areas.is_empty() or (@detector.top() is some(top) and top.methane >= 3300)
}

pub spec fn Evidence.is_high(self) -> Bool { @background is some(known) and known.level >= 3000 }

// Areas

// It takes a new peak to make an area or to strengthen one, and it takes a plume to make a peak.
spec fn only_a_peak_adds(now: Evidence, earlier: Evidence) -> Bool {
  if now.peaks.size == earlier.peaks.size {
    now.areas.size == earlier.areas.size and every index, before in earlier.areas {
      now.areas[index].peak_passes() == before.peak_passes()
    }
  } else {
    now.peaks.size == earlier.peaks.size + 1 and earlier.detector.is_in_plume()
  }
}

// A new area has no mark and no clean pass, and has swept only what this sample vouches for. The
// van hasn't left it unless it's 80 m off.
spec fn starts_afresh(area: Area, sample: Sample, background: Background?) -> Bool {
  area.crew_word is :nothing
    and area.clean_passes() == 0
    and (not area.has_left() or not area.footprint.is_within(80.0, sample.position))
    and every cell: Cell {
      not area.has_swept(cell) or vouches_for(cell, sample, background)
    }
}

// Clean passes

// An area is weakened only by an unspoiled pass with no peak, which swept three quarters of its
// likely ground.
spec fn only_a_clean_pass_weakens(
  area: Area,
  before: Area,
  sample: Sample,
  background: Background?,
) -> Bool {
  area.clean_passes() <= before.clean_passes()
    or (area.clean_passes() == before.clean_passes() + 1
      and not before.has_peaked_on_this_pass()
      and not is_spoiled(before, sample, background)
      and not has_leaped(before, sample)
      and 4 * before.footprint.likely.count(cell => {
        before.has_swept(cell) or vouches_for(cell, sample, background)
      }) >= 3 * before.footprint.likely.size)
}

// Ground is swept only by a sample of clean air that the wind brought from it.
spec fn only_clean_air_sweeps(
  area: Area,
  before: Area,
  sample: Sample,
  background: Background?,
) -> Bool {
  every cell: Cell {
    not area.has_swept(cell) or before.has_swept(cell) or vouches_for(cell, sample, background)
  }
}

// A pass that's spoiled, or that has leaped, can't be clean again before it peaks or ends.
spec fn stays_spoiled(area: Area, before: Area, sample: Sample, background: Background?) -> Bool {
  not area.is_being_passed()
    or area.has_peaked_on_this_pass()
    or area.is_unclear()
    or (not is_spoiled(before, sample, background)
      and (not has_leaped(before, sample) or area.is_sparse() or not before.is_being_passed()))
}

// The area's pass has missed some air, or has had air from the area that wasn't clean.
spec fn is_spoiled(area: Area, sample: Sample, background: Background?) -> Bool {
  area.is_unclear()
    or (area.is_being_passed()
      and (sample.progress is :resumed | :relocated
        or sample.is_after_hole
        or (not is_clean(sample, background)
          and area.footprint.likely.any(
            cell => sample.wind.carries(cell.center(), sample.position)
          ))))
}

// The area's pass has had readings downwind of it that were too far apart.
spec fn has_leaped(area: Area, sample: Sample) -> Bool {
  area.is_sparse() or area.is_leaped_by(sample)
}

spec fn vouches_for(cell: Cell, sample: Sample, background: Background?) -> Bool {
  is_clean(sample, background) and sample.wind.carries(cell.center(), sample.position)
}

// The sample's methane is near a background that has settled.
spec fn is_clean(sample: Sample, background: Background?) -> Bool {
  background is some(known)
    and known.is_settled()
    and known.level * 90 < sample.methane * 100 < known.level * 105
}

// The crew's marks

// No sample speaks for the crew, and a mark can only lapse. While it stands, its area's ppm never
// rises, so it covers no stronger gas than they saw.
spec fn no_mark_is_made_or_stretched(area: Area, before: Area) -> Bool {
  (area.crew_word == before.crew_word
      or (before.crew_word is :vehicle and area.crew_word is :lapsed))
    and (area.crew_word is not :vehicle or area.strongest <= before.strongest)
}

// When older peaks move

spec fn Evidence.has_moved_peaks(self, earlier: Evidence) -> Bool {
  @peak_moves != earlier.peak_moves
}

// They move only at a new peak, once some area has finished a pass with a peak. So one pass
// confirms nothing that way.
spec fn has_cause_to_move_peaks(now: Evidence, earlier: Evidence) -> Bool {
  now.peaks.size > earlier.peaks.size and earlier.areas.any(area => area.has_peaked_before())
}

// When they don't

// An area that has peaked on this pass can't gain from another peak, and a new one has one pass.
spec fn each_pass_counts_once(now: Evidence, earlier: Evidence) -> Bool {
  every index, area in now.areas {
    if earlier.areas.get(index) is some(before) {
      area.peak_passes() == before.peak_passes()
        or (area.peak_passes() == before.peak_passes() + 1 and not before.has_peaked_on_this_pass())
    } else {
      area.peak_passes() == 1
    }
  }
}

// The van leaves an area only by driving clear of it, and a pass ends only as it moves on after
// that. What a pass has swept doesn't outlast it.
spec fn ends_only_when_clear(area: Area, before: Area, sample: Sample) -> Bool {
  has_ended = not identical(area.finished(), before.finished())
  is_leaving = area.has_left() and not before.has_left()
  (not (has_ended or is_leaving)
      or (sample.progress is :moved_on
        and (before.has_left() or drives_clear(area, before, sample))))
    and (not has_ended or every cell: Cell { not area.has_swept(cell) })
}

// The van is 80 m from the area. If its track has just swerved, it has been clear for 20 s.
spec fn drives_clear(area: Area, before: Area, sample: Sample) -> Bool {
  (not sample.is_shaky or has_stayed_clear(before, sample))
    and not area.footprint.is_within(80.0, sample.position)
}

spec fn has_stayed_clear(area: Area, sample: Sample) -> Bool {
  area.clear_since() is some(since) and sample.time - since >= 20s
}

// No clean pass is lost, and a mark lapses only if its area's ppm rises. A pass that has leaped
// stays sparse until it peaks or ends, though a spoiled one may then begin at once.
spec fn takes_nothing_back(area: Area, before: Area, sample: Sample) -> Bool {
  area.clean_passes() >= before.clean_passes()
    and area.keeps_word_of(before)
    and (not (has_leaped(before, sample) and area.is_being_passed())
      or area.is_sparse()
      or area.has_peaked_on_this_pass()
      or (before.has_left() and area.is_unclear()))
}

// What the steps of `Evidence.add` promise, which the rules above are proved from

// The area has noted the sample, which changes nothing but the pass that's under way.
spec fn has_observed(area: Area, before: Area, sample: Sample, background: Background) -> Bool {
  identical(area.finished(), before.finished())
    and area.has_peaked_on_this_pass() == before.has_peaked_on_this_pass()
    and area.peak_passes() == before.peak_passes()
    and area.clean_passes() == before.clean_passes()
    and identical(area.footprint, before.footprint)
    and area.crew_word == before.crew_word
    and area.strongest == before.strongest
    and area.has_left() == before.has_left()
    and (before.is_being_passed()
      or not area.is_being_passed()
      or area.footprint.is_within(80.0, sample.position))
    and (not has_stayed_clear(area, sample) or has_stayed_clear(before, sample))
    and (area.is_unclear() or not is_spoiled(before, sample, background))
    and (area.is_sparse() or not area.is_being_passed() or not has_leaped(before, sample))
    and only_clean_air_sweeps(area, before, sample, background)
}

// The area is as it was, or the van has left it. Its pass is then either waiting or over.
spec fn may_have_left(area: Area, before: Area, sample: Sample) -> Bool {
  identical(area, before)
    or (identical(area.footprint, before.footprint)
      and area.crew_word == before.crew_word
      and area.strongest == before.strongest
      and sample.progress is :moved_on
      and before.is_being_passed()
      and (before.has_left() or drives_clear(area, before, sample))
      and area.peak_passes() == before.peak_passes()
      and (is_waiting(area, before) or has_ended_pass(area, before)))
}

spec fn is_waiting(area: Area, before: Area) -> Bool {
  identical(area.finished(), before.finished())
    and area.is_being_passed()
    and area.clean_passes() == before.clean_passes()
    and area.has_peaked_on_this_pass() == before.has_peaked_on_this_pass()
    and area.is_unclear() == before.is_unclear()
    and area.is_sparse() == before.is_sparse()
    and every cell: Cell { area.has_swept(cell) == before.has_swept(cell) }
}

spec fn has_ended_pass(area: Area, before: Area) -> Bool {
  not area.has_left()
    and (not area.is_being_passed() or (before.has_left() and area.is_unclear()))
    and every cell: Cell { not area.has_swept(cell) }
    and (area.clean_passes() == before.clean_passes()
      or (area.clean_passes() == before.clean_passes() + 1
        and not before.has_peaked_on_this_pass()
        and not before.is_unclear()
        and not before.is_sparse()
        and 4 * before.footprint.likely.count(cell => before.has_swept(cell))
          >= 3 * before.footprint.likely.size))
}

// A peak has gone to some area. That ends no pass, so it can't weaken an area, or count one pass
// twice. Nor does it weaken any if older peaks have had to move.
spec fn Evidence.has_credited(self, earlier: Evidence) -> Bool {
  if @peak_moves == earlier.peak_moves {
    @areas.any(area => area.has_peaked_on_this_pass())
      and earlier.areas.size <= @areas.size <= earlier.areas.size + 1
      and every index, before in earlier.areas { may_have_peaked(@areas[index], before) }
      and every index in earlier.areas.size..@areas.size { is_new(@areas[index]) }
  } else {
    @peak_moves > earlier.peak_moves
      and earlier.areas.any(area => area.has_peaked_before())
      and may_have_moved_peaks(@areas, earlier.areas)
  }
}

spec fn may_have_moved_peaks(areas: [Area], earlier: [Area]) -> Bool {
  areas.size >= earlier.size
    and every index, before in earlier {
      identical(areas[index], before) or areas[index].is_no_weaker_than(before)
    }
    and every index in earlier.size..areas.size { areas[index].is_unweakened() }
}

// The area is as it was, or has been given a peak, which counts for the pass that's under way.
spec fn may_have_peaked(area: Area, before: Area) -> Bool {
  identical(area, before)
    or (identical(area.finished(), before.finished())
      and area.clean_passes() == before.clean_passes()
      and area.has_peaked_on_this_pass()
      and area.clear_since() == before.clear_since()
      and not area.has_left()
      and area.keeps_word_of(before)
      and every cell: Cell { area.has_swept(cell) == before.has_swept(cell) })
}

spec fn is_new(area: Area) -> Bool {
  area.finished().is_empty()
    and not area.has_left()
    and area.crew_word is :nothing
    and area.has_peaked_on_this_pass()
    and every cell: Cell { not area.has_swept(cell) }
}
