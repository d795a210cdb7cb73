// Drives round a block, past a leak in the middle of its north side. The wind is from the north,
// and the tube has no delay.
import ./area { Outcome }
import ./geometry { Point }
import ./reading { Reading }
import ./survey { Survey }
import ./helpers/samples { at, origin }

type Width = Int where 150 <= it <= 300
type Depth = Int where 120 <= it <= 300
type Speed = Int where 5 <= it <= 14
type CornerSpeed = Int where 3 <= it <= 8
type Tenths = Int where 1 <= it <= 20

// The van brakes for each corner, and its log has a row every `interval` tenths of a second.
data Lap { width: Width, depth: Depth, speed: Speed, corner_speed: CornerSpeed, interval: Tenths }

// Returns where the van is at each tenth of a second. It gains or loses 1.5 m/s each second.
fn Lap.track(self, corners: [Point]) -> List<Point> {
  var track = List<Point>()
  for index in 1..corners.size {
    (start, end) = (corners[index - 1], corners[index])
    length = start.distance_to(end)
    var meters = 0.0
    while meters < length {
      track.push(start.part_way_to(end, meters / length))
      from_corner = min(meters, length - meters)
      meters += 0.1 * min(F64(@speed), (F64(@corner_speed).powi(2) + 3.0 * from_corner).sqrt())
    }
  }

  track
}

// Meets the leak, and then goes round to it once for each of `has_gas`. Returns each area's passes.
fn Lap.passes(self, has_gas: [Bool]) -> List<List<Outcome>> {
  (east, south) = (@width / 2, -@depth)
  round = [at(east, 0), at(east, south), at(-east, south), at(-east, 0)]
  track = @track([at(-600, 0)] + has_gas.flat_map(_ => round) + [at(600, 0)])
  leaking = [true] + has_gas

  var survey = Survey.new(origin, 0s), lap = 0
  for tenth, place in track {
    if place == at(-east, south) { lap += 1 }
    if tenth % @interval != 0 { continue }
    survey.add(Reading {
      time: Moment.from_ms(100 * tenth),
      place: place.on_globe(origin),
      wind_from: 0.0,
      wind_speed: 3.0,
      methane: if leaking[lap] and place.length() <= 15.0 { 3500 } else { 2000 },
    })
  }

  survey.evidence.areas.map(area => area.outcomes())
}

test "going round the block makes a second pass" {
  lap = Lap { width: 150, depth: 150, speed: 13, corner_speed: 6, interval: 10 }
  expect lap.passes([true]) == [[:peak, :peak]]
}

type Laps = List<Bool> where it.size <= 3

test "each lap of any block is one pass, at any speed and rate of logging" (
  lap: Lap,
  has_gas: Laps,
) {
  expect lap.passes(has_gas) is [passes]
    and passes.map(outcome => outcome == :peak) == [true] + has_gas
}
