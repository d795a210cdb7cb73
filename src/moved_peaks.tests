// Narrows areas that were made of a row of peaks, and looks for the peaks that they leave out.
import random
import ./app { App }
import ./area { Area }
import ./evidence { Evidence }
import ./geometry { Point }
import ./peaks { Peak }
import ./reading { Methane, Reading }
import ./report { summary }
import ./tube { Sample }
import ./wind { Breeze }
import ./helpers/high_street { two_streets }
import ./helpers/logs { drive, passes }
import ./helpers/replays { app_after, areas_over, surveyed }
import ./helpers/samples { at, sample_at, wind_from }

test "the far end of a row stays on the list when the near end peaks again" {
  log = drive([(-300, 0), (1300, 0), (1300, 300), (300, 300), (300, -300)], (leg, east) => {
    match (leg, east) {
      (1, 300 | 360 | 420 | 480 | 540) => 3500
      (1, 600) => 50_000
      else => 2000
    }
  })

  // Row 640 is where the van crosses High Street.
  var rows = log.map(row => Reading { ..row, wind_from: 90.0 })
  rows[640].methane = 3500
  app = surveyed(rows)
  expect areas_over(app, 330, 0) == ["confirmed 2 0 +1.50"]
  for east in 600..=655 by 5 { expect areas_over(app, east, 0) == ["suspect 1 0 +48.00"] }
  expect app.survey.evidence.areas.size == 2
}

// The first pass has a row of puffs from 500 to 620 m, and the others have them at these places.
fn after_a_row(later: [List<Int>]) -> App {
  surveyed(passes(1 + later.size, (pass, east) => {
    has_puff = if pass == 1 { east is 500 | 540 | 580 | 620 } else { later[pass - 2].has(east) }
    if has_puff { 3500 } else { 2000 }
  }))
}

test "both ends of a row are confirmed if both peak again, and neither can be written off" {
  expect after_a_row([]).survey.evidence.areas is [row] and row.status() == :suspect

  var app = after_a_row([[620, 500]])
  for number in app.ranking() {
    app.selected = number
    app.toggle_mark()
  }

  east = each(500, 620)
  expect areas_over(app, east, 30) == ["confirmed 2 0 +1.50"]
  expect not summary(app).contains("Marked")
  expect areas_over(after_a_row([[620, 500], [], []]), east, 30) == ["suspect 2 2 +1.50"]
}

test "a peak that moves takes no clean pass or mark with it" {
  log = passes(4, (pass, east) => match (pass, east) {
    (1, 500 | 540 | 580) | (4, 500) => 3500
    (1, 620) => 50_000
    else => 2000
  })

  var app = app_after(log[..960], map: two_streets())
  app.selected = 1
  app.toggle_mark()
  expect areas_over(app, 620, 30) == ["vehicle 1 2 +48.00"]

  for reading in log[960..] { app.add_reading(reading) }
  expect areas_over(app, 500, 30) == ["suspect 2 2 +1.50"]
  expect areas_over(app, 620, 30) == ["suspect 1 0 +48.00"]
}

test "an area no longer counts a pass whose only peak has left it" {
  app = surveyed(passes(7, (pass, east) => match (pass, east) {
    (1, 560) => 9000
    (2 | 3, 530) | (4..=7, 500) => 3500
    else => 2000
  }))

  expect app.area(1).outcomes()[..2] == [:unclear, :peak]
  expect areas_over(app, 500, 30) == ["confirmed 6 0 +1.50"]
  expect areas_over(app, 560, 30) == ["suspect 1 1 +7.00"]
}

test "peaks that move together confirm nothing if they were one pass, wherever the van turned" {
  // The van turns round at the end of the row, so it's back at 500 m on the same pass.
  log = drive([(-300, 0), (720, 0), (-300, 0), (1300, 0)], (leg, east) => match (leg, east) {
    (1, 500 | 540 | 580 | 620 | 660 | 700) | (2, 500) | (3, 700) => 3500
    else => 2000
  })

  app = surveyed(log)
  expect areas_over(app, 700, 30) == ["confirmed 2 0 +1.50"]
  expect areas_over(app, 500, 30) == ["suspect 1 0 +1.50"]
}

test "the pass that moves a peak is a clean one of its ground only if it had no whiff from there" {
  whiff: Methane = each(2000, 2150)
  log = drive([(1300, 0), (-300, 0), (640, 0), (-300, 0)], (leg, east) => match (leg, east) {
    (1, 500 | 540 | 580 | 620) | (2, 620) => 3500
    (2, 500) => whiff
    else => 2000
  })

  expect areas_over(surveyed(log), 500, 30)
    == ["suspect 1 {if whiff == 2000 { 1 } else { 0 }} +1.50"]
}

test "a vehicle's clean passes don't write off the ground of a peak that joins it" {
  // The peak at 500 m leaves the row on the second pass, and that at 540 m on the sixth.
  later: List<List<Int>> = [[580], [580], [620], [620], [620]]
  expect areas_over(after_a_row(later[..4]), 500, 30) == ["vehicle 1 4 +1.50"]
  expect areas_over(after_a_row(later), 540, 30) == ["suspect 1 1 +1.50"]
}

type Start = Int where 0 <= it <= 20
type Gap = Int where 3 <= it <= 12
type Eighths = Int where 0 <= it < 8
type Swing = Int where 0 <= it <= 40
type Puffs = List<(Gap, Methane)> where it.size <= 7

// One pass along a street, in its own wind. Its start and the gaps between its puffs are in tens of
// meters.
data Drive { wind_from: Eighths, swing: Swing, start: Start, puffs: Puffs }

type Drives = List<Drive> where it.size <= 7

// A drive goes back or forth between 700 m west and 1,400 m east, so it's one pass of any area.
const seconds_per_drive = 210

fn Drive.samples(self, index: Int) -> List<Sample> {
  var puffs = Map<Int, Methane>(), spot = 10 * @start
  for (gap, methane) in @puffs {
    spot += 10 * gap
    puffs[spot] = max(methane, 2500)
  }

  breeze = Breeze { upwind: Point.toward(45.0 * F64(@wind_from)), speed: 3.0, swing: F64(@swing) }
  List.filled_by(seconds_per_drive, second => {
    east = if index % 2 == 0 { 10 * second - 700 } else { 1400 - 10 * second }
    Sample {
      ..sample_at(index * seconds_per_drive + second, puffs.get(east) else 2000),
      position: at(east, 0),
      wind: :blowing(breeze),
    }
  })
}

fn drives_of(peaks: [Peak]) -> Set<Int> {
  Set.of(peaks.map(peak => peak.time.seconds() / seconds_per_drive))
}

fn points_at(peak: Peak, area: Area) -> Bool {
  area.footprint.likely.any(cell => peak.wedge.covers(cell.center()))
}

fn check_areas(evidence: Evidence) {
  // No peak is off the list, or listed as less than it was.
  for peak in evidence.peaks {
    expect evidence.areas.any(area => points_at(peak, area) and area.strongest >= peak.excess)
  }

  // No area has another place's ppm or passes, so one pass confirms nothing.
  for area in evidence.areas {
    near = evidence.peaks.filter(peak => points_at(peak, area))
    expect near.any(peak => peak.excess == area.strongest)
    expect area.peak_passes() <= drives_of(near).size
  }

  // An area counts each drive that its peaks were met on, once.
  for area in evidence.areas { expect area.peak_passes() == drives_of(area.peaks()).size }
  check_peaks_are_kept(evidence)
}

// Each peak is kept by just one area, which has ground in its wedge and counts its ppm.
fn check_peaks_are_kept(evidence: Evidence) {
  kept = evidence.areas.flat_map(area => area.peaks())
  expect kept.sorted_by(peak => peak.time) == evidence.peaks
  for area in evidence.areas {
    expect area.peaks().all(peak => points_at(peak, area))
    expect area.peaks().map(peak => peak.excess).max() == area.strongest
  }
}

test "each peak counts toward ground in its own wedge, however the areas narrow" (drives: Drives) {
  var evidence = Evidence.new()
  for index, each in drives {
    peaked_twice = evidence.areas.filter(area => area.peak_passes() >= 2).map(area => area.number)
    for sample in each.samples(index) { evidence.add(sample) }
    expect peaked_twice.all(number => evidence.areas[number - 1].peak_passes() >= 2)
    check_areas(evidence)
  }
}

type Ends = List<Start> where it.size <= 12

test "no peak is lost or kept twice, wherever the van turns" (ends: Ends, seed: u32, odds: Gap) {
  var rng = random.new(seed), evidence = Evidence.new(), east = -700, second = 0
  for end in ends.map(end => 30 * end) + [1400] {
    wind = wind_from(rng.below(360))
    while east != end {
      has_puff = 0 <= east <= 600 and rng.below(odds) == 0
      methane = if has_puff { rng.between(2500, 9000) } else { 2000 }
      evidence.add(Sample { ..sample_at(second, methane), position: at(east, 0), wind })
      (east, second) = (east + (end - east).clamp(-10, 10), second + 1)
    }
  }

  check_peaks_are_kept(evidence)
  for area in evidence.areas {
    expect area.peak_passes() <= ends.size + 1
    expect area.finished().all(pass => (pass.outcome() == :peak) == (pass.peaks.size > 0))
    expect area.finished()
      .flat_map(pass => [pass.start, pass.end else panic("it's over")])
      .is_sorted()
  }
}
