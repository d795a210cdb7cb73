import ./geometry { Place }

type Tenths = Int where 0 <= it <= 100
type Wander = Int where -3 <= it <= 3

// Logs a reading at `second`, when the van is `east` meters along a street.
fn Tube.log(edit self, second: Int, east: Int, wind_from: F64 = 0.0) -> Sample? {
  place = Place { latitude: 1.0, longitude: 1.0 }
  row = Reading {
    time: Moment.from_seconds(second),
    place,
    wind_from,
    wind_speed: 3.0,
    methane: 2000,
  }

  @add(row, Point { east: F64(east), north: 0.0 })
}

test "air is placed where the van was one delay earlier" (tenths: Tenths) {
  var tube = Tube.new(100ms * tenths)
  for second in 0..20 {
    placed = tube.log(second, 12 * second)
    expect (placed is none) == (second * 10 < tenths)
    if placed is some(sample) {
      expect sample.position.east.is_near(12.0 * F64(second) - 1.2 * F64(tenths), 1e-9)
      expect sample.time == Moment.from_seconds(second) - 100ms * tenths
    }
  }
}

test "the shift follows the path of a van that has stopped, and not its speed now" {
  var tube = Tube.new(3s)
  for second, east in [0, 10, 20, 30, 30] { _ = tube.log(second, east) }
  expect tube.log(5, 30)?.position.east == 20.0
}

test "a sample has the wind from when its air went in" {
  var tube = Tube.new(3s)
  for second in 0..3 {
    _ = tube.log(second, 0, if second == 0 { 90.0 } else { 180.0 })
  }

  expect tube.log(3, 0, 180.0)?.wind is some(:blowing(breeze)) and breeze.upwind.compass() == :east
}

test "nothing is placed across a gap or a jump" {
  (second, east, progress) =
    each((8, 30, Progress.relocated), (3, 500, Progress.resumed), (8, 500, Progress.resumed))
  var tube = Tube.new(2s)
  for early in 0..3 { _ = tube.log(early, 10 * early) }
  expect tube.log(second, east) is none and tube.log(second + 1, east) is none
  expect tube.log(second + 2, east) is some(sample)
    and sample.position.east == F64(east)
    and sample.progress == progress
}

test "a parked van never moves on, however its GPS wanders" (wanders: List<Wander>) {
  var tube = Tube.new(2s)
  for second, east in wanders { expect tube.log(second, east)?.progress != :moved_on }
}

test "a crawling van moves on every ten meters" {
  var tube = Tube.new(0s)
  for second in 0..35 {
    expect (tube.log(second, second)?.progress == :moved_on) == [10, 20, 30].has(second)
  }
}

test "a repeated or earlier row is refused" {
  var tube = Tube.new(0s)
  _ = tube.log(10, 0)
  expect tube.log(10, 0) fails :out_of_order
  _ = tube.log(11, 0)
  expect tube.log(each(3, 10, 11), 0) fails :out_of_order
}

test "a skipped row leaves a hole only if the van drove over ten meters without a reading" {
  (second, east, is_hole) = each((3, 22, true), (3, 20, false), (2, 22, false))
  var tube = Tube.new(0s)
  for early in 0..2 { _ = tube.log(early, 11 * early) }
  tube.note_skipped_row(:no_gas_seen)
  expect tube.log(second, east)?.is_after_hole == is_hole
  expect tube.log(second + 2, east + 22)?.is_after_hole == false
}

test "a leap is over 15 m at the inlet, however the van has moved since" {
  var tube = Tube.new(2s), leaps = List<(F64, F64)>()
  for second, east in [0, 15, 31, 31, 31, 60] {
    if tube.log(second, east)?.leap is some(leap) {
      leaps.push((leap.from.position.east, leap.to.position.east))
    }
  }

  expect leaps == [(15.0, 31.0)]
}
