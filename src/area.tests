import ./tube { Fix, Leap, Progress }
import ./wind { Wedge, Wind }
import ./helpers/samples { at, sample_at, wind_from }

// The van drives east along a street, and the area lies to the north of it.
fn peak_at(east: Int, bearing: Int = 0) -> Peak {
  Peak {
    time: Moment.epoch(),
    wedge: Wedge { apex: at(east, 0), wind: wind_from(bearing) },
    excess: 500,
  }
}

fn Area.end_pass_if_clear(edit self, sample: Sample) {
  @note_leaving(sample)
  @end_pass_if_left(sample)
}

fn Area.sample(
  edit self,
  east: Int,
  wind: Wind,
  air: Air = :clean,
  progress: Progress = :moved_on,
) {
  sample = Sample { ..sample_at(0, 2000, progress), position: at(east, 0), wind }
  @observe(sample, air)
  @end_pass_if_clear(sample)
}

fn Area.drive(edit self, first: Int, last: Int, wind: Wind) {
  for east in first..=last by 10 { @sample(east, wind) }
}

// Returns an area that peaked once, on a pass that's over.
fn suspect() -> Area {
  var area = Area.new(1, peak_at(0))
  area.drive(0, 200, wind_from(0))
  area
}

test "more peaks on the same pass confirm nothing, and don't vote twice" {
  var area = Area.new(1, peak_at(0))
  area.drive(0, 80, wind_from(0))
  area.add_peak(peak_at(10))
  expect area.status() == :suspect and area.peak_passes() == 1
  expect area.footprint.votes.all((_, count) => count == 1)
}

test "a peak on a second pass confirms the area, and narrows it" {
  var area = suspect()
  area.add_peak(peak_at(30, 315))
  expect area.status() == :confirmed and area.footprint.center.distance_to(at(0, 30)) < 10.0
  expect area.footprint.likely.size < suspect().footprint.likely.size
}

test "two clean passes downwind put it down to a vehicle, until it peaks again" {
  var area = suspect()
  area.drive(-200, 200, wind_from(0))
  expect area.status() == :suspect
  area.drive(-200, 200, wind_from(15))
  expect area.status() == :vehicle and area.outcomes() == [:peak, :clean, :clean]

  area.add_peak(peak_at(0))
  expect area.status() == :suspect
  area.drive(0, 200, wind_from(0))
  area.add_peak(peak_at(0))
  expect area.status() == :confirmed
}

test "a clean pass upwind, across the wind or in a calm says nothing" {
  var area = suspect()
  area.drive(-200, 200, each(wind_from(180), wind_from(90), wind_from(270), Wind.calm))
  expect area.outcomes() == [:peak, :not_downwind]
}

test "a pass that's downwind of only half of it says nothing" {
  var area = suspect()
  area.drive(-200, -20, wind_from(0))
  area.drive(-10, 200, wind_from(180))
  expect area.outcomes() == [:peak, :not_downwind]
}

test "a pass with a whiff or a gap in it isn't clean" {
  (east, air, progress) = each(
    (0, Air.raised, Progress.moved_on),
    (0, Air.unknown, Progress.moved_on),
    (0, Air.clean, Progress.resumed),
    (0, Air.clean, Progress.relocated),
    (150, Air.clean, Progress.resumed),
  )
  var area = suspect()
  area.drive(-200, 0, wind_from(0))
  area.sample(east, wind_from(0), air, progress)
  area.drive(east, 200, wind_from(0))
  expect area.outcomes() == [:peak, :unclear]
}

test "a GPS jump or a gap doesn't end a pass" {
  var area = Area.new(1, peak_at(0))
  area.sample(500, wind_from(0), progress: each(Progress.resumed, Progress.relocated))
  area.sample(500, wind_from(0), progress: :same_spot)
  area.add_peak(peak_at(0))
  expect area.peak_passes() == 1
}

test "an area that peaked twice is never put down to a vehicle" {
  expect [1, 2, 3, 50].map(clean => status_after(2, clean))
    == [:confirmed, :suspect, :intermittent, :intermittent]
}

test "a pass with a peak ends after twenty seconds at 80 m, or at once at 130 m" {
  (second, north, has_ended) =
    each((19, -100, false), (20, -100, true), (1, -140, true), (99, -80, false))
  var area = Area.new(1, peak_at(0))
  area.observe(Sample { ..sample_at(0, 2000), position: at(0, north) }, :clean)
  area.end_pass_if_clear(Sample { ..sample_at(second, 2000), position: at(0, north) })
  expect (area.outcomes() == [:peak]) == has_ended
}

test "a swerving van has to stay clear for twenty seconds, and a return or a break restarts them" {
  (north, progress, end) = each(
    (-200, Progress.moved_on, 120),
    (-50, Progress.moved_on, 131),
    (-200, Progress.relocated, 131),
  )
  var area = Area.new(1, peak_at(0))
  for second in 100..=end {
    expect area.finished().is_empty()
    sample = Sample {
      ..sample_at(second, 2000, if second == 110 { progress } else { :moved_on }),
      position: at(0, if second == 110 { north } else { -200 }),
      is_shaky: true,
    }

    area.observe(sample, :clean)
    area.end_pass_if_clear(sample)
  }

  expect area.outcomes() == [:peak]
}

test "a leap spoils a pass that's otherwise clean, if either end was downwind in its own wind" {
  (before, after, air, outcome) = each(
    (wind_from(0), Wind.calm, Air.clean, Outcome.sparse),
    (Wind.calm, wind_from(0), Air.clean, Outcome.sparse),
    (Wind.calm, Wind.calm, Air.clean, Outcome.clean),
    (Wind.calm, wind_from(0), Air.raised, Outcome.unclear),
  )
  sample = Sample { ..sample_at(2, 2000), wind: after }
  leap = Leap {
    from: Fix { time: Moment.epoch(), position: at(0, 0), wind: before },
    to: Fix { time: sample.time, position: sample.position, wind: after },
  }

  var area = suspect()
  area.observe(Sample { ..sample, leap }, air)
  area.drive(-50, 200, wind_from(0))
  expect area.outcomes() == [:peak, outcome]
}

test "a mark makes a vehicle at once, and passes are still counted" {
  var area = suspect()
  area.toggle_mark()
  expect area.status() == :vehicle and area.is_marked()

  for _ in 0..2 { area.drive(-200, 200, wind_from(0)) }
  expect area.is_marked() and area.outcomes() == [:peak, :clean, :clean]
  area.toggle_mark()
  expect area.status() == :vehicle and not area.is_marked()
}

test "a mark outlasts another peak on its own pass" {
  var area = Area.new(1, peak_at(0))
  area.toggle_mark()
  area.add_peak(peak_at(10))
  expect area.status() == :vehicle and area.is_marked()
}

test "no mark writes off an area that peaks on two passes, whichever came first" {
  (clean, status) = each((0, Status.confirmed), (2, Status.suspect), (3, Status.intermittent))
  is_mark_first = each(true, false)
  var area = suspect()
  if is_mark_first { area.toggle_mark() }
  for _ in 0..clean { area.drive(-200, 200, wind_from(0)) }
  area.add_peak(peak_at(0))
  if not is_mark_first { area.toggle_mark() }
  expect area.status() == status and not area.is_marked()
}

// The moving peak's own area may have lain to one side, so that its pass ended with the van still
// here.
test "a moving peak from another area's pass is a second pass only if the van was clear between" {
  (south, passes) = each((0, 1), (80, 1), (100, 2))
  var track = Track.new()
  for second, place in [at(-30, 0), at(0, -south), at(0, 0)] {
    track.add(Sample { ..sample_at(second, 2000), position: place })
  }

  var area = Area.new(1, Peak { ..peak_at(0), time: Moment.from_seconds(2) })
  pass = Pass { start: Moment.epoch(), end: Moment.from_seconds(1) }
  area.take_in(MovingPeak { peak: peak_at(-30), pass, is_in_doubt: false }, track)
  expect area.peaks().size == 2 and area.peak_passes() == passes
}

test "a stronger peak that moves to a marked area ends the mark, and an equal one doesn't" {
  (excess, word) = each((500, CrewWord.vehicle), (501, CrewWord.lapsed))
  var area = Area.new(1, peak_at(0))
  area.toggle_mark()
  peak = Peak { ..peak_at(30), excess }
  pass = Pass { start: peak.time, end: none }
  area.take_in(MovingPeak { peak, pass, is_in_doubt: false }, Track.new())
  expect area.peak_passes() == 1 and area.crew_word == word
}
