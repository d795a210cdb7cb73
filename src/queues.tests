// Drives through stop-and-go traffic. A route is the van's place at each second, in meters along a
// street that runs east. The wind is from the north, and the tube has no delay.
import ./area { Status }
import ./drives
import ./geometry { Point }
import ./reading { Methane, Reading }
import ./survey { Survey }

// The methane is this high for `reach` meters each way.
pub data Leak { east: F64, methane: Methane, reach: F64 = 8.0 }

pub const leak_a = Leak { east: 800.0, methane: 3500 }
pub const leak_b = Leak { east: 1200.0, methane: 3000 }

pub data Route { places: List<F64> = [0.0] }

fn Route.end(self) -> F64 { @places[@places.size - 1] }

fn Route.go(edit self, goal: F64, speed: F64 = 5.0) {
  while @end() != goal { @places.push(goal.clamp(@end() - speed, @end() + speed)) }
}

fn Route.wait(edit self, seconds: Int) { @places.grow_by(seconds, @end()) }

// Waits for 20 s at `first`, at `last` and at every `hop` meters between them.
pub fn Route.queue(edit self, first: Int, last: Int, hop: Int = 30) {
  for count in 0..=(last - first) / hop {
    @go(F64(first + count * hop))
    @wait(20)
  }
}

fn methane_at(leaks: [Leak], east: F64) -> Methane {
  leaks.first_where(leak => (east - leak.east).abs() <= leak.reach)?.methane else 2000
}

fn Survey.breathe(edit self, fix: Point, methane: Methane) {
  @add(Reading {
    time: (@latest?.time else Moment.epoch()) + 1s,
    place: fix.on_globe(drives.origin),
    wind_from: 0.0,
    wind_speed: 3.0,
    methane,
  })
}

// Returns the survey as it stands at the end of the route, with an exact GPS.
pub fn Route.follow(self, leaks: [Leak]) -> Survey {
  var survey = Survey.new(drives.origin, 0s)
  for east in @places {
    survey.breathe(Point { east, north: 0.0 }, methane_at(leaks, east))
  }

  survey
}

// Says whether each leak has one area north of it, with this status and one peak on each pass.
fn finds(route: Route, leaks: [Leak], status: Status, passes: Int) -> Bool {
  var survey = route.follow(leaks)
  survey.finish()
  (areas, peaks) = (survey.evidence.areas, survey.evidence.peaks)
  areas.size == leaks.size and peaks.size == leaks.size * passes and leaks.all(leak => {
    areas.any(area => {
      area.status() == status
        and area.peak_passes() == passes
        and area.strongest == leak.methane - 2000
        and area.footprint.center.north > 0.0
        and (area.footprint.center.east - leak.east).abs() <= 20.0
    })
  })
}

test "two leaks in a queue are two suspects, and the way back confirms them" {
  var route = Route {}
  route.queue(700, 1300)
  route.go(1800.0)
  expect finds(route, [leak_a, leak_b], :suspect, 1)

  route.queue(1300, 700, -30)
  route.go(0.0)
  expect finds(route, [leak_a, leak_b], :confirmed, 2)
}

test "turning round in a queue makes a second pass" {
  var route = Route {}
  route.queue(700, 1060)
  route.queue(1030, 700, -30)
  route.go(0.0)
  expect finds(route, [leak_a], :confirmed, 2)
}

test "leaks that are 120 m apart in a queue are two suspects" {
  var route = Route {}
  route.queue(700, 1300, 50)
  route.go(1800.0)
  expect finds(route, [leak_a, Leak { ..leak_b, east: 920.0 }], :suspect, 1)
}

test "a steady crawl finds both leaks" {
  var route = Route {}
  route.go(700.0)
  route.go(1300.0, 0.5)
  route.go(1800.0)
  expect finds(route, [leak_a, leak_b], :suspect, 1)
}

test "shuffling and waiting inside a plume is one peak" {
  var route = Route {}
  for _ in 0..20 { route.queue(790, 810, 20) }
  route.queue(790, 790)
  route.go(1800.0)
  expect finds(route, [Leak { ..leak_a, reach: 15.0 }], :suspect, 1)
}
