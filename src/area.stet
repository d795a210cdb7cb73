// A place that gas may be coming from, and what each pass of the van has said about it.
part pass, moving_peaks

import ./background { Air }
import ./footprint { Footprint }
import ./geometry { Cell }
import ./peaks { Peak }
import ./track { Track }
import ./tube { Sample }
import ./wind { Wedge, reach }

// The screen lists areas in this order.
pub type Status = confirmed | intermittent | suspect | vehicle

pub fn status_after(peak_passes: Int, clean_passes: Int) -> Status {
  if peak_passes < 2 {
    return if clean_passes < 2 { :suspect } else { :vehicle }
  }

  if peak_passes > clean_passes { return :confirmed }

  // A tie is worth another pass.
  if peak_passes == clean_passes { :suspect } else { :intermittent }
}

// Whether the crew says that a vehicle made an area. Their word has `lapsed` if it has since had
// stronger gas than they spoke of.
pub type CrewWord = nothing | vehicle | lapsed

pub type Area {
  pub readonly number: Int,
  pub readonly footprint: Footprint,
  // The largest excess of any of its peaks, in ppb.
  pub readonly strongest: Int,
  // Oldest first. Only the last can be under way.
  pub readonly passes: List<Pass>,
  // `is_marked` says whether it stands.
  pub readonly crew_word: CrewWord = :nothing,
}

pub fn Area.new(number: Int, peak: Peak) -> Area {
  claim result.finished().is_empty() and result.has_peaked_on_this_pass()
  claim result.crew_word is :nothing
  claim every cell: Cell { not result.has_swept(cell) }

  var pass = Pass { start: peak.time }
  footprint = Footprint.new(pass.add_peak(peak))
  Area { number, footprint, strongest: peak.excess, passes: [pass] }
}

fn Area.under_way(self) -> edit Pass? {
  if @passes.last() is some(last) and last.end is none { @passes[@passes.size - 1] } else { none }
}

pub fn Area.is_being_passed(self) -> Bool { @under_way() is not none }

pub fn Area.finished(self) -> [Pass] {
  if @is_being_passed() { @passes[..@passes.size - 1] } else { @passes[..] }
}

pub fn Area.has_peaked_on_this_pass(self) -> Bool { @under_way() is some(pass) and pass.has_peak() }

// Returns what each finished pass came to.
pub fn Area.outcomes(self) -> List<Outcome> { @finished().filter_map(pass => pass.outcome()) }

pub fn Area.peak_passes(self) -> Int { @passes.count(pass => pass.has_peak()) }

pub fn Area.clean_passes(self) -> Int { @passes.count(pass => pass.outcome() == :clean) }

pub fn Area.sparse_passes(self) -> Int { @passes.count(pass => pass.outcome() == :sparse) }

pub fn Area.peaks(self) -> List<Peak> { @passes.flat_map(pass => pass.peaks) }

// A bus doesn't explain gas on two passes, so a second one overrules the crew.
pub fn Area.is_overruled(self) -> Bool { @crew_word is not :nothing and @peak_passes() >= 2 }

pub fn Area.is_marked(self) -> Bool { @crew_word is :vehicle and not @is_overruled() }

pub fn Area.toggle_mark(edit self) {
  @crew_word = if @is_marked() or @is_overruled() { :nothing } else { :vehicle }
}

// The area is as it was in every way, except that the crew's word is reversed. One that lapsed is
// given again, unless gas on two passes has overruled it too.
pub spec fn Area.is_toggled_from(self, before: Area) -> Bool {
  identical(self, Area { ..before, crew_word: @crew_word })
    and @crew_word == match before.crew_word {
      :nothing => :vehicle
      :vehicle => :nothing
      :lapsed => if before.peak_passes() < 2 { :vehicle } else { :nothing }
    }
}

// The crew's word is as it was, unless it was a mark and the area's ppm has risen.
pub spec fn Area.keeps_word_of(self, before: Area) -> Bool {
  @crew_word
    == if before.crew_word is :vehicle and @strongest > before.strongest {
      :lapsed
    } else {
      before.crew_word
    }
}

// Every change to the ppm goes through here, so that no mark covers gas that the crew hasn't seen.
fn Area.set_strongest(edit self, excess: Int) {
  if excess > @strongest and @crew_word is :vehicle { @crew_word = :lapsed }
  @strongest = excess
}

pub fn Area.status(self) -> Status {
  claim (result is :confirmed) == (@peak_passes() >= 2 and @peak_passes() > @clean_passes())

  // No crew is sent to dig on the word of the pass that's under way.
  claim if result is :confirmed { @finished().any(pass => pass.has_peak()) }

  // Gas that was met twice is never written off. Other gas takes two checks, or the crew's word.
  claim (result is :vehicle)
    == (@peak_passes() <= 1 and (@clean_passes() >= 2 or @crew_word is :vehicle))

  // A marked area is a vehicle, and any other's status rests on its passes alone.
  claim if @is_marked() {
    result is :vehicle
  } else {
    result == status_after(@peak_passes(), @clean_passes())
  }

  // Nobody is told that a leak was a bus unless two passes say so, or they're told who said it.
  claim if result is :vehicle and not @is_marked() {
    @finished().count(pass => pass.outcome() == :clean) >= 2
  }

  if @is_marked() { :vehicle } else { status_after(@peak_passes(), @clean_passes()) }
}

pub spec fn Area.has_swept(self, cell: Cell) -> Bool {
  @under_way() is some(pass) and pass.swept.has(cell)
}

pub spec fn Area.is_unclear(self) -> Bool { @under_way() is some(pass) and pass.is_unclear() }

pub spec fn Area.has_left(self) -> Bool { @under_way()?.left_at is not none }

pub spec fn Area.is_sparse(self) -> Bool { @under_way() is some(pass) and pass.is_sparse }

// The sample came after a leap that began or ended downwind of some of the area's likely ground.
pub spec fn Area.is_leaped_by(self, sample: Sample) -> Bool {
  sample.leap is some(leap) and @footprint.likely.any(cell => {
    leap.from.wind.carries(cell.center(), leap.from.position)
      or leap.to.wind.carries(cell.center(), leap.to.position)
  })
}

pub spec fn Area.clear_since(self) -> Moment? {
  if @under_way() is some(pass) { pass.clear_since } else { none }
}

pub spec fn Area.has_peaked_before(self) -> Bool { @finished().count(pass => pass.has_peak()) > 0 }

pub fn Area.add_peak(edit self, peak: Peak) {
  // However many peaks a pass has, it counts once.
  claim identical(@finished(), (old self).finished()) and @has_peaked_on_this_pass()
  claim every cell: Cell { @has_swept(cell) == (old self).has_swept(cell) }
  claim @clear_since() == (old self).clear_since() and @keeps_word_of(old self)

  if not @is_being_passed() { @passes.push(Pass { start: peak.time }) }
  edit pass = @passes[@passes.size - 1]
  @footprint.add(pass.add_peak(peak))

  // The plume was this area's own, so the pass has gone on through it.
  pass.left_at = none
  @set_strongest(max(@strongest, peak.excess))
}

// Notes what a sample says about the area, if the van is passing it.
pub fn Area.observe(edit self, sample: Sample, air: Air) {
  claim identical(@finished(), (old self).finished())
    and @has_peaked_on_this_pass() == (old self).has_peaked_on_this_pass()

  // Ground is swept only by clean air that the wind brought from it.
  claim every cell: Cell {
    if @has_swept(cell) and not (old self).has_swept(cell) {
      air is :clean and sample.wind.carries(cell.center(), sample.position)
    }
  }

  // Air that was missed, or that came from the area and wasn't clean, spoils the pass for good.
  claim if (old self).is_unclear() { @is_unclear() }
  claim if @is_being_passed()
      and (sample.progress is :resumed | :relocated or sample.is_after_hole) {
    @is_unclear()
  }

  claim if @is_being_passed()
      and air is not :clean
      and @footprint.likely.any(cell => sample.wind.carries(cell.center(), sample.position)) {
    @is_unclear()
  }

  // So does a leap downwind of it.
  claim @is_sparse() == ((old self).is_sparse() or (@is_being_passed() and @is_leaped_by(sample)))

  // Time that's spent near the area, or in a break, doesn't count toward staying clear of it.
  claim if @clear_since() is some(since) {
    not sample.progress.is_after_break
      and not @footprint.is_within(80.0, sample.position)
      and (since == sample.time or (old self).clear_since() == since)
  }

  claim identical(@footprint, old @footprint)

  // A pass can't end at the sample that it begins with.
  claim if not (old self).is_being_passed() and @is_being_passed() {
    @footprint.is_within(80.0, sample.position)
  }

  is_near = @footprint.is_within(clear_distance, sample.position)
  if is_near and not @is_being_passed() and @footprint.is_within(reach, sample.position) {
    @passes.push(Pass { start: sample.time })
  }

  edit pass = @under_way() else return

  if sample.progress.is_after_break or is_near {
    pass.clear_since = none
  } else if pass.clear_since is none {
    pass.clear_since = sample.time
  }

  // The air that was missed may have held a peak.
  if sample.progress.is_after_break or sample.is_after_hole { pass.is_spoiled = true }

  downwind_of = @footprint.upwind_of(sample.position, sample.wind)
  if air is :clean { pass.swept.extend(downwind_of) } else { pass.fouled.extend(downwind_of) }

  if sample.leap is some(leap) and @footprint.is_upwind_of_either_end(leap) {
    pass.is_sparse = true
  }
}

// Notes when the van has driven clear of the area, which is when the pass under way is to end.
pub fn Area.note_leaving(edit self, sample: Sample) {
  claim if (old self).under_way() is some(open)
      and sample.progress is :moved_on
      and open.left_at is none
      and not (old @footprint).is_within(80.0, sample.position)
      and ((open.clear_since is some(since) and sample.time - since >= 20s)
        or (not sample.is_shaky
          and not (open.has_peak() and (old @footprint).is_within(130.0, sample.position)))) {
    identical(self, Area {
      ..old self,
      passes: (old self).finished() + [Pass { ..open, left_at: sample.time }],
    })
  } else {
    identical(self, old self)
  }

  edit pass = @under_way() else return
  if sample.progress is not :moved_on { return }
  if pass.left_at is none and pass.is_clear_of(@footprint, sample) { pass.left_at = sample.time }
}

// Ends the pass that's under way, if the van has left it.
pub fn Area.end_pass_if_left(edit self, sample: Sample) {
  claim if (old self).has_left() and sample.progress is :moved_on {
    @finished().size == (old self).finished().size + 1
      and (not @is_being_passed()
        or identical(@under_way(), Pass { start: sample.time, is_spoiled: true }))
  } else {
    identical(self, old self)
  }

  claim @peak_passes() == (old self).peak_passes() and identical(@footprint, old @footprint)

  // A pass weakens the area only if it had no peak, and swept three quarters of the likely ground.
  claim @clean_passes() == (old self).clean_passes()
    or (@clean_passes() == (old self).clean_passes() + 1
      and (old self).under_way() is some(ended)
      and not ended.has_peak()
      and not ended.is_unclear()
      and not ended.is_sparse
      and 4 * @footprint.likely.count(cell => (old self).has_swept(cell))
        >= 3 * @footprint.likely.size)

  edit pass = @under_way() else return
  if sample.progress is not :moved_on { return }
  if pass.left_at is none { return }

  pass.end = pass.left_at
  pass.has_swept_enough = @footprint.is_mostly_in(pass.swept)

  // If the van came back while that pass waited, the start of the next went unwatched.
  if @footprint.is_within(clear_distance, sample.position) {
    @passes.push(Pass { start: sample.time, is_spoiled: true })
  }
}
