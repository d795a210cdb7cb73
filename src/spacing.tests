// Passes whose readings are too far apart to show that there was no plume between them.
import ./geometry { Point }
import ./reading { Methane, Reading }
import ./helpers/logs { passes, reading_at }
import ./helpers/replays { app_after }
import ./helpers/reports { findings_of }
import ./helpers/samples { at, origin, wind_from }

const spoiled: List<Text> = [
  "1 suspect 1 0 +1.50",
  "Readings over 15 m apart spoiled 2 passes. Drive slower, or log more often.",
]

const written_off: List<Text> = ["1 vehicle 1 2 +1.50"]

const ends = (0, 1320)

// There's a puff in the first row from 660 m on.
fn air_with_puff(east: Int, step: Int) -> Methane {
  if 660 <= east < 660 + step { 3500 } else { 2000 }
}

// Returns a pass with that puff, and two clean ones that have no row at `absent`.
fn three_passes(step: Int, interval: Duration, absent: Int? = none) -> List<Reading> {
  passes(3, step: step, interval: interval, ends: ends, air: (pass, east) => {
    if pass == 1 { air_with_puff(east, step) } else if east == absent { none } else { 2000 }
  })
}

test "a puff is put down to a vehicle only by rows that are within 15 m" {
  (step, interval, expected) = each((22, 2s, spoiled), (16, 1s, spoiled), (14, 1s, written_off))
  expect findings_of(three_passes(step, interval)) == expected
}

test "peaks count however far apart the rows are" {
  log = passes(2, (_, east) => air_with_puff(east, 22), 22, 2s, ends)
  expect findings_of(log) == ["1 confirmed 2 0 +1.50"]
}

test "an absent row spoils a pass only where it's downwind of the area" {
  (absent, expected) = each((660, spoiled), (990, written_off))
  expect findings_of(three_passes(11, 1s, absent)) == expected
}

// The drawn street's meters are a hair short, so that rounding can't take 15 of them over 15 m.
fn spot(east: Int) -> Point { at(east, 0).times(0.99999) }

type Step = Int where 5 <= it <= 30
type Street = Int where 580 <= it <= 740
type Absences = List<Street> where it.size <= 3
type Width = Int where 16 <= it <= 30
type Slant = Int where -60 <= it <= 60
type Seconds = Int where 0 <= it <= 4

// A pass lacks the row for the first air from each of these places on.
data Pass { step: Step, absent: Absences }

// Returns the van's meters east at each second, on the way back from 1,320 m. It goes on until it
// has been clear of the area for 20 s, so that the pass is sure to end.
fn Pass.track(self) -> List<Int> { List.filled_by(1800 / @step, count => 1320 - @step * count) }

fn Pass.has_row_for(self, east: Int) -> Bool {
  not @absent.any(place => place <= east < place + @step)
}

// Drives out through a puff at 660 m, and makes this pass on the way back.
fn Pass.log(self, bearing: Int, delay: Int, air: fn(Int) -> Methane) -> List<Reading> {
  out = List.filled_by(120, count => 11 * count)
  var logged = List<Methane?>.filled(delay, 2000), log = List<Reading>()
  for east in out { logged.push(air_with_puff(east, 11)) }
  for east in @track() {
    logged.push(if @has_row_for(east) { air(east) } else { none })
  }

  for second, east in out + @track() {
    methane = logged[second] else continue
    log.push(Reading {
      ..reading_at(1s * second, east, methane),
      place: spot(east).on_globe(origin),
      wind_from: F64(bearing),
    })
  }

  log
}

test "no pass weakens a leak whose plume is over 15 m wide" (
  pass: Pass,
  width: Width,
  delay: Seconds,
) {
  west = 660 - width / 2
  log = pass.log(0, delay, east => if west <= east <= west + width { 3500 } else { 2000 })
  expect app_after(log, 1s * delay).area(1).clean_passes() == 0
}

test "a pass in clean air is spoiled just when a step of over 15 m has an end downwind" (
  pass: Pass,
  slant: Slant,
  delay: Seconds,
) {
  bearing = slant.floor_mod(360)
  log = pass.log(bearing, delay, _ => 2000)
  footprint = app_after(log, 1s * delay).area(1).footprint

  rows = pass.track().filter(east => pass.has_row_for(east))
  upwind = rows.map(east => footprint.upwind_of(spot(east), wind_from(bearing)))
  has_long_step = any index in 0..rows.size - 1 {
    rows[index] - rows[index + 1] > 15 and not (upwind[index] + upwind[index + 1]).is_empty()
  }

  expected: List<Text> = if not footprint.is_mostly_in(Set.of(upwind.flat_map(cells => cells))) {
    ["1 suspect 1 0 +1.50"]
  } else if has_long_step {
    [
      "1 suspect 1 0 +1.50",
      "Readings over 15 m apart spoiled 1 pass. Drive slower, or log more often.",
    ]
  } else {
    ["1 suspect 1 1 +1.50"]
  }

  expect findings_of(log, 1s * delay) == expected
}
