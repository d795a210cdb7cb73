// Keeps the stretches in which the background itself was high. Gas that lasts long enough is taken
// for the background, and makes no peak.
import ./geometry { Place }
import ./reading { Methane }

// A stretch begins at this background, and lasts until it's under the other, so that a level which
// hovers at either makes just one.
pub const high_level = 3000
const end_level = 2800

// A level of the background, and when and where the air that brought it there was taken in.
pub data Mark { level: Methane, time: Moment, place: Place }

pub type Stretches {
  // Where each stretch first got to its highest, oldest first.
  pub readonly tops: List<Mark> = [],
  // Whether the last of them is still going on.
  pub readonly is_open: Bool = false,
}
  claim if @is_open { not @tops.is_empty() }
  claim every top in @tops { top.level >= 3000 }

pub fn Stretches.new() -> Stretches { Stretches {} }

pub fn Stretches.add(edit self, mark: Mark) {
  // A stretch begins at 3 ppm, and ends under 2.8 ppm.
  claim @is_open == (mark.level >= 3000 or (old @is_open and mark.level >= 2800))
  claim @tops.size == old @tops.size + if @is_open and not old @is_open { 1 } else { 0 }

  // A high background is never understated, and no stretch changes except to go higher.
  claim if mark.level >= 3000 { @tops.last() is some(latest) and latest.level >= mark.level }
  claim every index in old @tops.size..@tops.size { identical(@tops[index], mark) }
  claim every index, before in old @tops {
    identical(@tops[index], before)
      or (index == @tops.size - 1 and mark.level > before.level and identical(@tops[index], mark))
  }

  if @is_open {
    edit top = @tops[@tops.size - 1]
    if mark.level > top.level { top = mark }
    @is_open = mark.level >= end_level
  } else if mark.level >= high_level {
    @tops.push(mark)
    @is_open = true
  }
}
