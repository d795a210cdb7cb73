import random
import ./area { Status }
import ./helpers/gps { City, Gps }
import ./helpers/samples { at }
import ./helpers/van { Van }

const leak = at(0, 35)

type Whiff = Int where 2000 <= it <= 4000
type Percent = Int where 0 <= it <= 100
type Speed = Int where 1 <= it <= 15
type Step = Int where 0 <= it <= 15
type Bearing = Int where 0 <= it < 360

// Any wind from the south has the van upwind of all that's north of the street.
type Southerly = Int where 100 <= it <= 260

fn Van.statuses(self) -> List<Status> { @survey.evidence.areas.map(area => area.status()) }

test "passes in both directions and in different winds close in on a leak" {
  var van = Van.new()
  van.drive_to(400, [leak])
  expect van.statuses() == [:suspect]

  van.wind_from = 320
  van.drive_to(-400, [leak])
  expect van.statuses() == [:confirmed]
  expect van.survey.evidence.areas[0].footprint.center.distance_to(leak) < 12.0
}

test "a peak is put in the same place whichever way the van was going" {
  var van = Van.new()
  van.drive_to(400, [leak])
  van.drive_to(-400, [leak])
  expect van.survey.evidence.peaks.map(peak => peak.wedge.apex.east.abs() < 7.0) == [true, true]
}

test "two leaks on one street are two areas" {
  var van = Van.new()
  for end in [400, -400] { van.drive_to(end, [leak, at(70, 35)]) }
  expect van.statuses() == [:confirmed, :confirmed]
}

test "a puff that isn't there on two more passes was a vehicle" {
  var van = Van.new()
  van.drive_to(400, [leak])
  van.drive_to(-400)
  expect van.statuses() == [:suspect]
  van.drive_to(400)
  expect van.statuses() == [:vehicle]
}

test "clean passes on the upwind side weaken nothing" (first: Southerly, second: Southerly) {
  var van = Van.new()
  van.drive_to(400, [leak])
  for (end, bearing) in [(-400, first), (400, second)] {
    van.wind_from = bearing
    van.drive_to(end)
  }

  expect van.survey.evidence.areas[0].outcomes() == [:peak, :not_downwind, :not_downwind]
}

test "standing in a plume is one observation, however it and the wind shift" (
  spells: List<(Whiff, Bearing)>,
) {
  var van = Van.new()
  van.drive_to(0)
  van.breathe(3000)
  for (methane, bearing) in spells {
    van.wind_from = bearing
    for _ in 0..5 { van.breathe(methane) }
  }

  van.drive_to(400)
  expect van.survey.evidence.peaks.size == 1 and van.statuses() == [:suspect]
}

test "one drive down a street confirms nothing, whatever it meets" (
  stretches: List<(Step, Bool, Bearing)>,
) {
  var van = Van.new()
  van.drive_to(0)
  for (step, has_gas, bearing) in stretches {
    van.wind_from = bearing
    for second in 0..5 {
      van.east += step
      van.breathe(if has_gas and second == 0 { 3000 } else { 2000 })
    }
  }

  van.survey.finish()
  expect van.statuses().all(status => status == :suspect)
}

test "shuffling back and forth through a plume is one pass" {
  var van = Van.new()
  for end in [60, -60, 60, -60, 400] { van.drive_to(end, [leak]) }
  expect van.survey.evidence.peaks.size == 5 and van.statuses() == [:suspect]
}

test "a plume that trails far down the street doesn't count as a second pass" {
  var van = Van.new()
  van.drive_to(0)
  for methane in [3000, 2000, 2000, 2000, 4000] + List.filled(20, 2300) {
    van.east += 11
    van.breathe(methane)
  }

  van.drive_to(600)
  expect van.survey.evidence.peaks.size == 2 and not van.statuses().has(:confirmed)
}

test "a plume that the survey ends in is still reported" {
  var van = Van.new()
  van.drive_to(0)
  for _ in 0..10 { van.breathe(3000) }
  expect van.statuses().is_empty() and van.survey.evidence.peak_so_far() is not none
  van.survey.finish()
  expect van.statuses() == [:suspect]
}

// Stops in a plume and stands there for half an hour, while the plume comes and goes.
fn stand_in_plume(city: City, percent_in_plume: Int) -> Van {
  var van = Van.new(), gps = Gps.new(city), weather = random.stream(city.seed, 1)
  van.drive_to(0)
  for spell in 0..180 {
    van.wind_from = (van.wind_from + weather.between(-15, 15)).floor_mod(360)
    has_gas = spell == 0 or weather.below(100) < percent_in_plume
    methane = if has_gas { weather.between(2500, 3500) } else { 2000 }
    for _ in 0..10 {
      van.gps_error = gps.next_error()
      van.breathe(methane)
    }
  }

  van
}

test "half an hour in a plume is one observation, with a city's GPS" (
  city: City,
  percent_in_plume: Percent,
) {
  var van = stand_in_plume(city, percent_in_plume)
  expect van.survey.evidence.background?.level == 2000

  van.gps_error = at(0, 0)
  van.drive_to(400)
  expect van.survey.evidence.peaks is [peak] and peak.wedge.apex.length() <= 45.0
  expect van.survey.evidence.areas is [area] and area.outcomes() == [:peak]
}

// A wander straight ahead as the van stops looks like more of the drive, which may end that plume.
test "a stop adds at most one peak to the one that the van met on arriving" (city: City) {
  var van = Van.new(), gps = Gps.new(city)
  van.drive_to(0)
  van.breathe(3000)
  arrival = Moment.from_seconds(van.second)
  for second in 0..300 {
    van.gps_error = gps.next_error()
    van.breathe(if second % 30 == 29 { 4000 } else { 2000 })
  }

  van.gps_error = at(0, 0)
  van.drive_to(400)
  expect van.survey.evidence.peaks.count(peak => peak.time > arrival) == 1
  expect van.statuses() == [:suspect]
}

// Stands for this long in air with this much methane, with the GPS this far off.
fn Van.stand(edit self, seconds: Int, methane: Methane, gps_error: Point = at(0, 0)) {
  @gps_error = gps_error
  for _ in 0..seconds { @breathe(methane) }
  @gps_error = at(0, 0)
}

test "a parked van that's thrown onto another area doesn't confirm it" {
  var van = Van.new()
  van.drive_to(300, [leak])
  van.stand(60, 3000)
  van.stand(each(1, 4, 15), 5000, at(-300, 0))
  if each(true, false) {
    van.stand(60, 3000)
    van.drive_to(700)
  }

  van.survey.finish()
  expect van.statuses() == [:suspect, :suspect]
  expect van.survey.evidence.peaks[1].wedge.apex.distance_to(at(300, 0)) < 1.0
}

test "a jump that lasts for minutes doesn't split a stop" {
  var van = Van.new()
  van.drive_to(0)
  van.stand(60, 3000)
  van.stand(300, 2000, at(0, 300))
  van.stand(60, 3000)
  van.drive_to(400)
  expect van.survey.evidence.peaks.size == 1 and van.survey.evidence.areas[0].outcomes() == [:peak]
}

test "a throw in the middle of a drive doesn't make it two passes" {
  var van = Van.new()
  van.drive_to(-25)
  van.stand(1, 3000)
  for second in 0..each(1, 5, 12, 18) + 12 {
    van.east += 3
    van.stand(1, 2000, if second < 12 { at(0, 0) } else { at(0, -300) })
  }

  van.wind_from = 300
  van.stand(30, 3000)
  van.drive_to(400)
  expect not van.statuses().has(:confirmed)
  expect van.survey.trail.all(stride => stride.end.north.abs() < 1.0)
}

test "plumes on either side of a throw are two peaks" {
  var van = Van.new()
  van.drive_to(0)
  van.stand(4, 3000)
  van.gps_error = at(0, -300)
  van.drive_to(150)
  expect van.survey.is_unplaced

  van.stand(4, 4000)
  van.drive_to(600)
  expect van.survey.evidence.peaks.map(peak => peak.excess) == [1000, 2000]
  expect not van.survey.is_unplaced
}

test "clean air from a thrown fix doesn't weaken an area" {
  var van = Van.new()
  van.drive_to(400, [leak])
  van.drive_to(50)
  van.stand(60, 2000)
  for east in [-45, -55, -65, -50] { van.stand(3, 2000, at(east, 0)) }
  van.stand(60, 2000)
  van.drive_to(400)
  expect van.survey.evidence.areas[0].outcomes() == [:peak, :unclear]
}

test "a throw just as the van stops doesn't split the stop" {
  var van = Van.new()
  van.drive_to(-6)
  van.stand(each(1..6), 3000)
  van.stand(15, 2000, each(at(45, 0), at(0, 45), at(-45, 0), at(200, 0)))
  van.stand(60, 3000)
  van.drive_to(400)
  expect van.survey.evidence.peaks.size == 1 and van.statuses() == [:suspect]
}

// Says whether one long drive through many plumes confirms an area. A peak that's met during a
// throw may be put on an area behind the van, so there are none. README.md has that limit.
fn one_drive_confirms(city: City, speed: Int) -> Bool {
  var van = Van.new(), gps = Gps.new(city), weather = random.stream(city.seed, 1)
  van.drive_to(0)
  for _ in 0..600 {
    van.east += speed
    van.wind_from = (van.wind_from + weather.between(-10, 10)).floor_mod(360)
    van.gps_error = gps.next_error()
    van.breathe(if weather.below(100) < speed and not gps.is_thrown { 3000 } else { 2000 })
  }

  van.survey.finish()
  van.statuses().has(:confirmed)
}

test "a city's GPS doesn't split one drive into two passes" (city: City, speed: Speed) {
  expect not one_drive_confirms(city, speed)
}

test "a GPS that slides aside and back doesn't end a pass" {
  expect not one_drive_confirms(
    City { seed: 24, spread: 5, memory: 19, farthest: 25, ramp: 3, stay: 0 },
    4,
  )
}

test "a throw that's too gentle to be a jump doesn't end a pass" {
  var van = Van.new()
  van.drive_to(-11)
  for second, north in [0, 0, 0, 0, 0, -40, -80, -120, -120, -120, -80, -40, 0, 0] {
    van.east += 6
    van.stand(1, if second == 1 { 3000 } else { 2000 }, at(0, north))
  }

  van.drive_to(-200, [leak])
  van.drive_to(-600)
  expect van.survey.evidence.peaks.size == 2 and van.survey.evidence.areas[0].outcomes() == [:peak]
}
