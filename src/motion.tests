import ./geometry { Place }
import ./reading { Reading }
import ./tube { Tube }
import ./helpers/gps { City, Gps }
import ./helpers/samples { at }

type Speed = Int where 1 <= it <= 35
type Rate = Int where 1 <= it <= 10

// The tube's samples, and what was made of them.
data Trip { proposed: List<Sample>, settled: List<Sample> }

// Logs these fixes, `interval` apart.
fn trip(fixes: [Point], interval: Duration = 1s) -> Trip {
  var tube = Tube.new(0s), proposed = List<Sample>()
  for count, fix in fixes {
    row = Reading {
      time: Moment.epoch() + interval * count,
      place: Place { latitude: 1.0, longitude: 1.0 },
      wind_from: 0.0,
      wind_speed: 3.0,
      methane: 2000,
    }

    if tube.add(row, fix) is some(sample) { proposed.push(sample) }
  }

  var motion = Motion.new(proposed[0]), settled = List<Sample>()
  for sample in proposed { settled.extend(motion.add(sample)) }

  // The first sample has no track before it to be judged by. Shakiness is tested in survey.tests.
  Trip {
    proposed: proposed[1..],
    settled: settled[1..].map(sample => Sample { ..sample, is_shaky: false }),
  }
}

// Returns the second of each stride that was believed.
fn Trip.strides(self) -> List<Int> {
  @settled.filter(sample => sample.progress is :moved_on).map(sample => sample.time.seconds())
}

fn parked(east: Int, seconds: Int, edit gps: Gps) -> List<Point> {
  List.filled_by(seconds, _ => at(east, 0).plus(gps.next_error()))
}

fn driving(start: Int, speed: Int, seconds: Int) -> List<Point> {
  List.filled_by(seconds, second => at(start + speed * (second + 1), 0))
}

test "a van that's parked for half an hour in a city never moves on" (city: City) {
  var gps = Gps.new(city)
  stop = trip(parked(0, 1800, edit gps) + [at(0, 0)])
  expect stop.settled.all(sample => sample.progress.is_standing)

  // Only a fix that was thrown is dropped, and none is left waiting.
  seconds = Set.of(stop.settled.map(sample => sample.time.seconds()))
  expect stop.proposed.all(sample => {
    sample.position.length() > 20.0 or seconds.has(sample.time.seconds())
  })
}

test "a drive keeps every stride, at any speed and rate of logging" (speed: Speed, rate: Rate) {
  fixes = List.filled_by(150 * rate, count => at(speed * count, 0).times(1.0 / F64(rate)))
  drive = trip(fixes, 1s / rate)
  expect drive.settled == drive.proposed[..drive.settled.size]

  // Only a crawl is ever behind.
  expect drive.proposed.size - drive.settled.size <= if speed < 4 { 65 * rate } else { 0 }
}

test "a log with a row every five seconds keeps every stride" {
  drive = trip(driving(0, 55, 20), 5s)
  expect drive.settled == drive.proposed
}

test "pulling away is believed after eight seconds, from the edge of the spot" {
  stop = List.filled(60, at(0, 0))
  expect trip(stop + driving(0, 11, 8)).strides().is_empty()
  expect trip(stop + driving(0, 11, 9)).strides() == [63, 64, 65, 66, 67, 68]
}

test "turning back keeps every stride" {
  drive = trip(driving(0, 11, 20) + driving(220, -11, 20))
  expect drive.settled == drive.proposed
}

test "a move that's too short to be steady is believed after twenty seconds" {
  fixes = List.filled(60, at(0, 0)) + driving(0, 14, 5)
  expect trip(fixes + List.filled(17, at(70, 0))).strides().is_empty()
  expect trip(fixes + List.filled(18, at(70, 0))).strides() == [62]
}

// The moment of stopping is blurred, since a wander straight ahead looks like more of the drive.
test "a van that moves up 70 m stands still again there" (city: City) {
  var gps = Gps.new(city)
  move = trip(List.filled(60, at(0, 0)) + driving(0, 14, 5) + parked(70, 600, edit gps))
  expect move.strides().all(second => 62 <= second < 90)
}

test "wander that runs on into a throw isn't a steady drive" {
  var gps = Gps.new(
    each(
      City { seed: 0, spread: 5, memory: 1, farthest: 37, ramp: 3, stay: 11 },
      City { seed: 2000, spread: 5, memory: 1, farthest: 66, ramp: 3, stay: 4 },
      City { seed: 8_000_000, spread: 8, memory: 3, farthest: 81, ramp: 2, stay: 10 },
    )
  )
  expect trip(parked(0, 1800, edit gps)).strides().is_empty()
}

test "a van's spot is where it stopped, and not where it left the last one" {
  var gps =
    Gps.new(City { seed: 2_190_658_389, spread: 8, memory: 78, farthest: 0, ramp: 1, stay: 0 })
  move = trip(List.filled(60, at(0, 0)) + driving(0, 14, 5) + parked(70, 600, edit gps))
  expect move.strides() == [62]
}
