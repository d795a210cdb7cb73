// Compares the sides with a slow, plain model, on drawn maps and drives.
import ./app { App }
import ./background { Background }
import ./geometry { Point }
import ./motion { Motion }
import ./reading { Methane, Reading }
import ./sides { State }
import ./streets { Street, StreetMap }
import ./tube { Delay, Sample, Tube }
import ./wind { Breeze }
import ./helpers/replays { surveyed }
import ./helpers/samples { at, origin }

// `hand` numbers the left and the right of each line.
data PlainSide { hand: Int, point: Point, bearing: F64, meters: F64, state: State = :open }

fn plain_sides(streets: [Street]) -> List<PlainSide> {
  var sides = List<PlainSide>()
  for hand in 0..2 * streets.size {
    points = streets[hand / 2].points
    for index in 1..points.size {
      (from, to) = (points[index - 1], points[index])
      var count = 0
      while F64(count) * 10.0 < from.distance_to(to) - 1e-7 { count += 1 }

      bearing = to.minus(from).bearing() + if hand % 2 == 0 { -90.0 } else { 90.0 }
      for piece in 0..count {
        middle = from.part_way_to(to, (F64(piece) + 0.5) / F64(count))
        point = middle.plus(Point.toward(bearing).times(15.0))
        sides.push(PlainSide { hand, point, bearing, meters: from.distance_to(to) / F64(count) })
      }
    }
  }

  sides
}

// Placing the readings isn't a part of the model.
fn placed(log: [Reading], delay: Delay) -> List<Sample> {
  var tube = Tube.new(delay), samples = List<Sample>()
  for row in log {
    if tube.add(row, row.place.on_map(origin)) is some(sample) { samples.push(sample) }
  }

  var motion = Motion.new(samples.first() else return [])
  samples.flat_map(sample => motion.add(sample)) + motion.finish()
}

fn judge_all(edit sides: List<PlainSide>, samples: [Sample], app: App, marks: [Bool]) {
  var background = Background.new(samples.first() else return), is_high = false
  for sample in samples {
    background.add(sample)
    level = background.level
    is_high = level >= if is_high { 2800 } else { 3000 }
    for edit side in sides {
      if not sample.wind.carries(side.point, sample.position) { continue }
      if is_high or sample.methane * 100 >= level * 105 {
        side.state = :gas
      } else if background.is_settled()
          and sample.methane * 10 > level * 9
          and sample.leap is none {
        side.state = :clear
      }
    }
  }

  for edit side in sides {
    for index, area in app.survey.evidence.areas {
      is_vehicle =
        area.peak_passes() == 1 and (area.clean_passes() >= 2 or marks.get(index) == true)
      if not is_vehicle and area.footprint.likely.has(side.point.cell()) { side.state = :gas }
    }
  }
}

fn PlainSide.is_wanted(self, breeze: Breeze) -> Bool {
  degrees_off = ((@bearing - breeze.upwind.bearing() + 180.0).floor_mod(360.0) - 180.0).abs()
  @state == :open and degrees_off <= 60.00001
}

// Returns the meters from the van to the nearest side that's worth clearing.
fn meters_to_next(sides: [PlainSide], app: App) -> F64? {
  van = try app.survey.van()
  :blowing(breeze) = van.wind else return none
  var distances = List<F64>()
  for run in sides.chunks_by(side => (side.hand, side.is_wanted(breeze))) {
    if run[0].is_wanted(breeze) and run.sum(side => side.meters) >= 49.999999 {
      distances.extend(run.map(side => side.point.distance_to(van.position)))
    }
  }

  distances.min()
}

type Meters = Int where -150 <= it <= 150
type Bearing = Int where 0 <= it < 360
type Step = Int where 2 <= it <= 18
type Corners = List<(Meters, Meters)> where 1 <= it.size <= 4
type Lines = List<Corners> where it.size <= 3
type Legs = List<Leg> where it.size <= 6

table Air | methane: Methane {
  clean   | 2000
  usual   | 2010
  low     | 1700
  raised  | 2140
  peak    | 2600
  high    | 4500
}

// The van drives straight to `end`, with a row each second. `middle` is the air of the middle
// third.
data Leg { end: (Meters, Meters), step: Step, wind_from: Bearing, middle: Air, is_after_gap: Bool }

fn log_of(legs: [Leg], first_air: Methane) -> List<Reading> {
  var log = List<Reading>(), start = at(-300, 0), time = Moment.epoch()
  for leg in legs {
    if leg.is_after_gap { time += 10s }
    end = at(leg.end.0, leg.end.1)
    rows = 2 + (start.distance_to(end) / F64(leg.step)).to_int_clamped(0, 1000)
    for row in 0..rows {
      time += 1s
      log.push(Reading {
        time,
        place: start.part_way_to(end, F64(row) / F64(rows)).on_globe(origin),
        wind_from: F64(leg.wind_from),
        wind_speed: 3.0,
        methane: if 3 * row / rows == 1 {
          leg.middle.methane
        } else if log.size < 40 {
          first_air
        } else {
          2000
        },
      })
    }

    start = end
  }

  log
}

fn map_of(lines: [Corners]) -> StreetMap {
  // The offset keeps the sides off the edges of the cells, where rounding would decide.
  offset = Point { east: 0.123, north: 0.456 }
  streets = lines.map(corners => {
    Street.new("", corners.map(((east, north)) => at(east, north).plus(offset)))
  })

  StreetMap { origin, streets }
}

test "every side, the share and the next side are as in a plain model, and no area changes" (
  lines: Lines,
  first: Leg,
  legs: Legs,
  has_delay: Bool,
  marks: List<Bool>,
) {
  ring: Corners = [(-120, 0), (120, 10), (0, 90), (-10, -120)]
  (map, log) = (map_of(lines + [ring]), log_of([first] + legs, each(2000, 3100)))
  delay = if has_delay { 3s } else { 0s }
  var app = surveyed(log, delay, map)
  expect app.survey.evidence == surveyed(log, delay, StreetMap { origin }).survey.evidence

  for index, is_marked in marks.first_items(app.survey.evidence.areas.size) {
    app.selected = index + 1
    if is_marked { app.toggle_mark() }
  }

  var sides = plain_sides(map.streets)
  judge_all(edit sides, placed(log, delay), app, marks)
  coverage = app.coverage else panic("the map has sides")
  expect coverage.states == sides.map(side => side.state)

  clear = sides.filter(side => side.state == :clear).sum(side => side.meters)
  share = 100.0 * clear / sides.sum(side => side.meters)
  expect share - 1.0001 < F64(coverage.percent_clear) < share + 0.0001

  if meters_to_next(sides, app) is some(meters) {
    expect coverage.next is some(next) and (next.offset.length() - meters).abs() < 0.0001
  } else {
    expect coverage.next is none
  }
}
