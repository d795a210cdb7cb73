// Drives down a street of plumes, each of which has to come out as a peak at its own place, and go
// to the right area.
import ./reading { Methane }
import ./wind { Wedge }
import ./helpers/logs { passes }
import ./helpers/reports { findings_of }
import ./helpers/samples { at, sample_at, wind_from }
import ./helpers/van { Van }

type Speed = Int where 2 <= it <= 15
type HalfWidth = Int where 8 <= it <= 20
type Excess = Int where 300 <= it <= 5000
type Offset = Int where -20 <= it <= 20
type Wait = Int where 0 <= it <= 60
type Unlogged = Int where 70 <= it <= 170

// Plumes are this many meters apart, so a break may end inside the next one.
const spacing = 150

// The logger goes off for this many meters, and for this long as well as the time that they take.
data Break { meters: Unlogged, pause: Pause }

table Pause | seconds: Int {
  moment    | 6
  minutes   | 120
  hour      | 3600
}

// At `offset` from a plume's middle, the van waits, and then its log may break off.
data Plume { half_width: HalfWidth, excess: Excess, offset: Offset, wait: Wait, cut: Break? }

type Plumes = List<Plume> where it.size <= 8

// One second of the drive.
data Breath { east: Int, methane: Methane, is_logged: Bool }

fn nearest_plume(east: Int) -> Int { (east + spacing / 2).floor_div(spacing) }

fn methane_at(plumes: [Plume], east: Int) -> Methane {
  index = nearest_plume(east)
  plume = plumes.get(index) else return 2000
  2000 + plume.excess * max(plume.half_width - (east - index * spacing).abs(), 0) / plume.half_width
}

fn breaths_along(plumes: [Plume], speed: Int) -> List<Breath> {
  var breaths = List<Breath>(), logs_from = -600, next = 0, is_afresh = false
  for step in 0..(1000 + spacing * plumes.size) / speed {
    east = -600 + speed * step
    here = Breath { east, methane: methane_at(plumes, east), is_logged: east >= logs_from }
    breaths.push(here)
    if plumes.get(next) is some(plume) and east >= spacing * next + plume.offset {
      next += 1
      breaths.grow_by(plume.wait, here)

      // After an hour the background starts afresh, and can't be known from one plume's air alone.
      if is_afresh {
        is_afresh = false
      } else if plume.cut is some(cut) {
        is_afresh = cut.pause is :hour
        breaths.grow_by(cut.pause.seconds, Breath { ..here, is_logged: false })
        logs_from = max(logs_from, east + cut.meters)
      }
    }
  }

  breaths
}

// Returns where each plume was strongest, and by how much. Air can be known only if the logger ran
// for all of its three seconds in the tube.
fn plumes_met(breaths: [Breath]) -> List<(Int, Int)> {
  var known = List<Breath>()
  for second in 0..breaths.size - 3 {
    if breaths[second..second + 4].all(breath => breath.is_logged) { known.push(breaths[second]) }
  }

  known
    .filter(breath => breath.methane >= 2200)
    .chunks_by(breath => nearest_plume(breath.east))
    .filter_map(
      plume => plume.min_by(breath => -breath.methane).map(top => (top.east, top.methane - 2000))
    )
}

fn peaks_found(breaths: [Breath]) -> List<(Int, Int)> {
  var van = Van.new()
  for breath in breaths {
    (van.east, van.is_logging) = (breath.east, breath.is_logged)
    van.breathe(breath.methane)
  }

  van.survey.finish()
  van.survey.evidence.peaks.map(peak => {
    (peak.wedge.apex.east.round().to_int() else panic("it's on the street"), peak.excess)
  })
}

test "each plume that the van met is a peak at its own place" (plumes: Plumes, speed: Speed) {
  breaths = breaths_along(plumes, speed)
  expect peaks_found(breaths) == plumes_met(breaths)
}

test "a log that breaks off in one plume and resumes in another has both" {
  whole = Plume { half_width: 20, excess: 900, offset: 0, wait: 5, cut: none }
  cut = Plume { ..whole, excess: 500, cut: Break { meters: 150, pause: :moment } }
  expect peaks_found(breaths_along([cut, whole], 10)) == [(0, 500), (150, 900)]
}

test "a log that breaks off and resumes at one spot in a plume has one peak" {
  standing = List.filled(30, Breath { east: 0, methane: 3000, is_logged: true })
  off = List.filled(each(6, 300, 3600), Breath { east: 0, methane: 3000, is_logged: false })
  arrival = breaths_along([], 10).filter(breath => breath.east < 0)
  expect peaks_found(arrival + standing + off + standing) == [(0, 1000)]
}

test "a plume is found with two strides of background, if the log then breaks off again" {
  lunch = Plume {
    half_width: 8,
    excess: 300,
    offset: 0,
    wait: 0,
    cut: Break { meters: 127, pause: :hour },
  }

  breaths = breaths_along([lunch, Plume { ..lunch, half_width: 11, cut: none }], 2)
  cut_again = breaths.map(breath => Breath {
    ..breath,
    is_logged: breath.is_logged and not (156 < breath.east < 230),
  })

  expect peaks_found(cut_again) == [(150, 300)]
}

test "plumes are kept apart while a crawling van's background settles" {
  plume = Plume { half_width: 8, excess: 300, offset: 0, wait: 11, cut: none }
  lunch = Plume { ..plume, wait: 0, cut: Break { meters: 103, pause: :hour } }
  expect peaks_found(breaths_along([lunch, plume, plume], 2)) == [(150, 300), (300, 300)]
}

test "plumes are kept apart on a crawl with halts" {
  first = Plume { half_width: 8, excess: 300, offset: 13, wait: 11, cut: none }
  second = Plume { ..first, offset: -8, wait: 16 }
  expect peaks_found(breaths_along([first, second], 2)) == [(0, 300), (150, 300)]
}

// Returns the findings of passes that each have puffs at these places.
fn findings_of_puffs(puffs: [List<Int>]) -> List<Text> {
  findings_of(passes(puffs.size, (pass, east) => if puffs[pass - 1].has(east) {
    3500
  } else {
    2000
  }))
}

test "a peak between two areas confirms the one with more of its ground in the wedge" {
  expect findings_of_puffs([[500, 550], [530]]) == ["2 confirmed 2 0 +1.50", "1 suspect 1 0 +1.50"]
}

test "a known leak's plume doesn't keep a vehicle's area suspect" {
  expect findings_of_puffs([[500, 555], [500], [500], [530]])
    == ["1 confirmed 4 0 +1.50", "2 vehicle 1 2 +1.50"]
}

fn peak_at(east: Int) -> Peak {
  Peak { time: Moment.epoch(), wedge: Wedge { apex: at(east, 0), wind: wind_from(0) }, excess: 500 }
}

fn area_at(east: Int, peak_passes: Int) -> Area {
  var area = Area.new(1, peak_at(east))
  for _ in 1..peak_passes {
    area.note_leaving(sample_at(100, 2000))
    area.end_pass_if_left(sample_at(100, 2000))
    area.add_peak(peak_at(east))
  }

  area
}

// The wedge has 12 of the older area's 80 cells, and 4 of the other's 80.
test "the older area wins a tie" {
  expect best_match([area_at(-32, 1), area_at(40, 3)], peak_at(0).wedge) == 0
}

test "a peak goes to the larger share times passes, by exact arithmetic, or else to the older" {
  peak = peak_at(0)
  areas = List.filled_by(75, count => area_at(4 * (count / 5), 1 + count % 5))
  weights = areas.map(area => {
    area.peak_passes() * area.footprint.likely.count(cell => peak.wedge.covers(cell.center()))
  })

  for first, older in areas {
    for second, newer in areas {
      lead =
        weights[first] * newer.footprint.likely.size - weights[second] * older.footprint.likely.size
      expected: Int? = if lead < 0 { 1 } else if weights[first] > 0 { 0 } else { none }
      expect best_match([older, newer], peak.wedge) == expected
    }
  }
}
