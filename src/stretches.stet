// Keeps the stretches in which the background itself was high. Gas that lasts long enough is taken
// for the background, and makes no peak.
import ./geometry { Place }
import ./reading { Methane }

// A stretch begins at this background, and lasts until it's under the other, so that a level which
// hovers at either makes just one.
pub const high_level = 3000
const end_level = 2800

// A level of the background, and when and where the air that brought it there was taken in.
pub data BackgroundLevel { level: Methane, time: Moment, place: Place }

pub type Stretches {
  // Where each stretch first got to its highest, oldest first.
  pub readonly tops: List<BackgroundLevel> = [],
  // Whether the last of them is still going on.
  pub readonly is_open: Bool = false,
}
  claim if @is_open { not @tops.is_empty() }
  claim every top in @tops { top.level >= 3000 }

pub fn Stretches.new() -> Stretches { Stretches {} }

pub fn Stretches.add(edit self, now: BackgroundLevel) {
  // A stretch begins at 3 ppm, and ends under 2.8 ppm.
  claim @is_open == (now.level >= 3000 or (old @is_open and now.level >= 2800))
  claim @tops.size == old @tops.size + if @is_open and not old @is_open { 1 } else { 0 }

  // A high background is never understated, and no stretch changes except to go higher.
  claim if now.level >= 3000 { @tops.last() is some(latest) and latest.level >= now.level }
  claim every index in old @tops.size..@tops.size { identical(@tops[index], now) }
  claim every index, before in old @tops {
    identical(@tops[index], before)
      or (index == @tops.size - 1 and now.level > before.level and identical(@tops[index], now))
  }

  if @is_open {
    edit top = @tops[@tops.size - 1]
    if now.level > top.level { top = now }
    @is_open = now.level >= end_level
  } else if now.level >= high_level {
    @tops.push(now)
    @is_open = true
  }
}
