// Drives through stop-and-go traffic. A route is the van's place at each second, in meters along a
// street that runs east. The wind is from the north, and the tube has no delay.
import random
import ./area { Status }
import ./geometry { Point }
import ./reading { Methane, Reading }
import ./survey { Survey }
import ./helpers/gps { City, Gps }
import ./helpers/samples { at, origin, wind_from }

// The methane is this high for `reach` meters each way.
pub data Leak { east: F64, methane: Methane, reach: F64 = 8.0 }

pub const leak_a = Leak { east: 800.0, methane: 3500 }
pub const leak_b = Leak { east: 1200.0, methane: 3000 }

pub data Route { places: List<F64> = [0.0] }

fn Route.end(self) -> F64 { @places[@places.size - 1] }

fn Route.go(edit self, goal: F64, speed: F64 = 5.0) {
  while @end() != goal { @places.push(goal.clamp(@end() - speed, @end() + speed)) }
}

fn Route.wait(edit self, seconds: Int) { @places.grow_by(seconds, @end()) }

// Waits for 20 s at `first`, at `last` and at every `hop` meters between them.
pub fn Route.queue(edit self, first: Int, last: Int, hop: Int = 30) {
  for count in 0..=(last - first) / hop {
    @go(F64(first + count * hop))
    @wait(20)
  }
}

fn methane_at(leaks: [Leak], east: F64) -> Methane {
  leaks.first_where(leak => (east - leak.east).abs() <= leak.reach)?.methane else 2000
}

fn Survey.breathe(edit self, fix: Point, methane: Methane, after: Duration = 1s) {
  @add(Reading {
    time: (@latest?.time else Moment.epoch()) + after,
    place: fix.on_globe(samples.origin),
    wind_from: 0.0,
    wind_speed: 3.0,
    methane,
  })
}

// Returns the survey as it stands at the end of the route, with an exact GPS.
pub fn Route.follow(self, leaks: [Leak]) -> Survey {
  var survey = Survey.new(origin, 0s)
  for east in @places {
    survey.breathe(Point { east, north: 0.0 }, methane_at(leaks, east))
  }

  survey
}

// Says whether each leak has one area north of it, with this status and one peak on each pass.
fn finds(route: Route, leaks: [Leak], status: Status, passes: Int) -> Bool {
  var survey = route.follow(leaks)
  survey.finish()
  (areas, peaks) = (survey.evidence.areas, survey.evidence.peaks)
  areas.size == leaks.size and peaks.size == leaks.size * passes and leaks.all(leak => {
    areas.any(area => {
      area.status() == status
        and area.peak_passes() == passes
        and area.strongest == leak.methane - 2000
        and area.footprint.center.north > 0.0
        and (area.footprint.center.east - leak.east).abs() <= 20.0
    })
  })
}

test "two leaks in a queue are two suspects, and the way back confirms them" {
  var route = Route {}
  route.queue(700, 1300)
  route.go(1800.0)
  expect finds(route, [leak_a, leak_b], :suspect, 1)

  route.queue(1300, 700, -30)
  route.go(0.0)
  expect finds(route, [leak_a, leak_b], :confirmed, 2)
}

test "turning round in a queue makes a second pass" {
  var route = Route {}
  route.queue(700, 1060)
  route.queue(1030, 700, -30)
  route.go(0.0)
  expect finds(route, [leak_a], :confirmed, 2)
}

test "leaks that are 120 m apart in a queue are two suspects" {
  var route = Route {}
  route.queue(700, 1300, 50)
  route.go(1800.0)
  expect finds(route, [leak_a, Leak { ..leak_b, east: 920.0 }], :suspect, 1)
}

test "a steady crawl finds both leaks" {
  var route = Route {}
  route.go(700.0)
  route.go(1300.0, 0.5)
  route.go(1800.0)
  expect finds(route, [leak_a, leak_b], :suspect, 1)
}

test "shuffling and waiting inside a plume is one peak" {
  var route = Route {}
  for _ in 0..20 { route.queue(790, 810, 20) }
  route.queue(790, 790)
  route.go(1800.0)
  expect finds(route, [Leak { ..leak_a, reach: 15.0 }], :suspect, 1)
}

test "a peak is put where the van was, if its fixes wander across the edge of its spot" {
  var route = Route {}
  route.queue(700, 700)
  route.wait(100)
  for east in [738.0, 742.0, 738.0, 1000.0] { route.go(east) }
  expect finds(route, [Leak { ..leak_a, east: 749.0 }], :suspect, 1)
}

fn Survey.stand(edit self, fix: Point, seconds: Int, methane: Methane = 2000) {
  for _ in 0..seconds { @breathe(fix, methane) }
}

test "a break in the track at the edge of a spot doesn't lose the move" {
  var route = Route {}
  route.queue(800, 800)
  route.wait(100)
  route.go(835.0)
  var survey = route.follow([leak_a])
  if each(true, false) {
    survey.breathe(at(845, 0), 2000, after: 10s)
  } else {
    survey.stand(at(840, 300), 5)
  }

  for east in [845, 880] { survey.stand(at(east, 0), 120) }
  survey.stand(at(890, 0), 30, 3000)
  survey.finish()
  expect survey.evidence.peaks.map(peak => peak.excess) == [1500, 1000]
}

test "a throw from the edge of a spot doesn't split a stop" {
  var route = Route {}
  route.go(700.0, 14.0)
  route.queue(700, 735, 35)
  route.wait(300)
  route.go(758.0)
  var survey = route.follow([])
  survey.stand(at(758, 0), 60, 3000)
  survey.stand(at(758, 50), 17)
  survey.stand(at(762, 0), 60)
  survey.stand(at(762, 0), 60, 3000)
  survey.finish()
  expect survey.evidence.peaks.size == 1
}

test "a survey that ends just after a lurch from one plume to the next has both" {
  var route = Route {}
  route.go(795.0, 5.0)
  route.places.extend([804.0, 829.5])
  route.go(895.0, 15.0)
  expect finds(route, [leak_a, Leak { ..leak_b, east: 897.0 }], :suspect, 1)
}

test "a survey that ends in a throw doesn't split the stop" {
  var route = Route {}
  route.queue(800, 800)
  var survey = route.follow([leak_a])
  for north in [30, 60, 90] { survey.stand(at(800, north), 1) }
  survey.stand(at(800, 90), 5, 3000)
  survey.finish()
  expect survey.evidence.peaks.size == 1
}

// Queues past leak A to 1,060 m and back. The GPS slips along the street at the end of each wait.
fn turn_confirms(hop: Int, slip: Int) -> Bool {
  var route = Route {}
  for count in -(360 / hop)..=360 / hop {
    stop = 1060 - hop * count.abs()
    route.queue(stop, stop)
    route.places.extend([F64(stop + slip), F64(stop)])
    route.wait(2)
  }

  route.go(0.0)
  route.follow([leak_a]).evidence.areas.any(area => area.status() == :confirmed)
}

test "turning round in a queue makes a second pass, though the GPS slips at each stop" {
  expect turn_confirms(30, each(20, -20))
}

test "a survey that ends just after a dash from one plume to the next has both" {
  var route = Route {}
  route.queue(805, 805)
  route.go(895.0, 15.0)
  expect finds(route, [leak_a, Leak { ..leak_b, east: 897.0 }], :suspect, 1)
}

type Hop = Int where 4 <= it <= 130
type Wait = Int where 0 <= it <= 120
type Wander = Int where 0 <= it <= 2
type Memory = Int where 1 <= it <= 300
type Reach = Int where 8 <= it <= 25
type Gap = Int where 80 <= it <= 150
type Offset = Int where 0 <= it <= 150
type Period = Int where 9 <= it <= 60
type Slip = Int where -20 <= it <= 20
type ShortHop = Int where 10 <= it <= 50
type Percent = Int where 0 <= it <= 100

table Gear | speed: F64 {
  inching  | 0.2
  crawling | 0.5
  walking  | 1.5
  slow     | 3.0
  town     | 5.0
  brisk    | 9.0
  dash     | 15.0
}

data Move { meters: Hop, gear: Gear, wait: Wait }
type Moves = List<Move> where 1 <= it.size <= 4

// The van makes these moves over and over, and its GPS wanders by `wander` meters along each axis.
data Traffic { moves: Moves, wander: Wander, memory: Memory, seed: u32 }

fn Route.creep(edit self, goal: F64, moves: [Move]) {
  while @end() != goal {
    for move in moves {
      @go(goal.clamp(@end() - F64(move.meters), @end() + F64(move.meters)), move.gear.speed)
      @wait(move.wait)
    }
  }
}

// Returns what the GPS makes of each place on a route.
fn Traffic.fixes(self, route: Route) -> List<Point> {
  var gps = Gps.new(City { seed: @seed, spread: 5, memory: @memory, farthest: 0, ramp: 1, stay: 0 })
  route.places.map(east => {
    Point { east, north: 0.0 }.plus(gps.next_error().times(F64(@wander) / 5.0))
  })
}

fn Traffic.survey(self, route: Route, air: fn(F64) -> Methane) -> Survey {
  var survey = Survey.new(origin, 0s)
  for second, fix in @fixes(route) { survey.breathe(fix, air(route.places[second])) }
  survey
}

// Returns a route that has driven up to a queue, which starts `offset` meters before leak A.
fn approach(offset: Int) -> Route {
  var route = Route {}
  route.go(leak_a.east - F64(offset), 10.0)
  route
}

test "in any traffic, each plume is a peak, and is listed 30 s after the van is 100 m past it" (
  traffic: Traffic,
  offset: Offset,
  reach: Reach,
  gap: Gap,
) {
  strengths: List<Methane> = [3000, 3500, 2500]
  leaks = List.filled_by(3, index => Leak {
    east: leak_a.east + F64(index * (2 * reach + gap)),
    methane: strengths[index],
    reach: F64(reach),
  })

  var route = approach(offset), survey = Survey.new(origin, 0s)
  route.creep(leaks[2].east + F64(reach) + 100.0, traffic.moves)
  route.wait(30)
  for second, fix in traffic.fixes(route) {
    survey.breathe(fix, methane_at(leaks, route.places[second]))
    earlier = route.places[max(second - 30, 0)]
    due = leaks.count(leak => earlier >= leak.east + leak.reach + 100.0)
    expect survey.evidence.peaks.size >= due
  }

  survey.finish()
  expect survey.evidence.peaks.map(peak => peak.excess) == [1000, 1500, 500]
  expect survey.evidence.areas.all(area => area.peak_passes() == 1)
  for index, peak in survey.evidence.peaks {
    expect (peak.wedge.apex.east - leaks[index].east).abs() <= F64(reach + 5 * traffic.wander + 1)
  }
}

test "in any traffic, a survey that ends in a second plume has both" (
  traffic: Traffic,
  offset: Offset,
  gap: Gap,
) {
  leaks = [leak_a, Leak { ..leak_b, east: leak_a.east + 16.0 + F64(gap) }]
  var route = approach(offset)
  route.creep(leaks[1].east, traffic.moves)
  first_whiff = route.places.find_where(east => east > leaks[1].east - 8.0) else panic("it's met")
  route.places.truncate(first_whiff + 1)
  var survey = traffic.survey(route, east => methane_at(leaks, east))
  survey.finish()
  expect survey.evidence.peaks.map(peak => peak.excess) == [1500, 1000]
}

// A break hides at most 14 m. The air of a longer one can't be counted on to be clean.
test "in any traffic, plumes are kept apart though the log keeps breaking off between them" (
  traffic: Traffic,
  offset: Offset,
  period: Period,
) {
  leaks = [leak_a, Leak { ..leak_b, east: leak_a.east + 110.0 }]
  var route = approach(offset), survey = Survey.new(origin, 0s), silence = 1s
  route.creep(leaks[1].east + 150.0, traffic.moves)
  for second, fix in traffic.fixes(route) {
    east = route.places[second]
    is_between = leaks[0].east + 8.0 < east < leaks[1].east - 8.0
    break_start = second - second % period
    if is_between
        and second < break_start + 6
        and route.places[break_start + 6] - route.places[break_start - 1] <= 14.0 {
      silence += 1s
    } else {
      survey.breathe(fix, methane_at(leaks, east), after: replace(edit silence, 1s))
    }
  }

  survey.finish()
  expect survey.evidence.peaks.map(peak => peak.excess) == [1500, 1000]
}

test "in any traffic, turning round 250 m past a leak makes a second pass" (
  traffic: Traffic,
  offset: Offset,
) {
  var route = approach(offset)
  route.creep(leak_a.east + 250.0, traffic.moves)
  route.wait(20)
  route.creep(leak_a.east - 100.0, traffic.moves)
  var survey = traffic.survey(route, east => methane_at([leak_a], east))
  survey.finish()
  expect survey.evidence.peaks.size == 2
  expect survey.evidence.areas is [area] and area.status() == :confirmed
}

test "no slip at a queue's stops holds a pass open" (hop: ShortHop, slip: Slip) {
  expect turn_confirms(hop, slip)
}

// Says whether a pass in clean air counts, unless it has a step of over 15 m downwind of the area.
fn judges_clean_air(traffic: Traffic) -> Bool {
  var route = approach(0)
  route.go(leak_a.east + 300.0, 10.0)
  first_pass = route.places.size
  route.creep(leak_a.east - 100.0, traffic.moves)
  route.go(0.0, 11.0)

  var survey = Survey.new(origin, 0s), track = List<Point>()
  for second, fix in traffic.fixes(route) {
    survey.breathe(fix, methane_at(if second < first_pass { [leak_a] } else { [] }, fix.east))
    track.push(survey.van()?.position else panic("it has had a reading"))
  }

  area = survey.evidence.areas[0]
  is_downwind = track.map(fix => not area.footprint.upwind_of(fix, wind_from(0)).is_empty())
  has_long_step = any second in first_pass..track.size {
    track[second].distance_to(track[second - 1]) > 15.0
      and (is_downwind[second] or is_downwind[second - 1])
  }

  // A fast van may step over some of the area's ground.
  area.outcomes() == [:peak, if has_long_step { :sparse } else { :clean }]
    or area.outcomes() == [:peak, :not_downwind]
}

test "in any traffic, a pass in clean air misses none of it" (traffic: Traffic) {
  expect judges_clean_air(traffic)
}

test "a long step spoils a pass, though it ends at a spot's edge and its air is placed further back" {
  dash = Move { meters: 16, gear: :dash, wait: 16 }
  moves: Moves = [dash, dash, Move { meters: 15, gear: :slow, wait: 7 }]
  expect judges_clean_air(Traffic { moves, wander: 2, memory: 5, seed: 5 })
}

// That takes 31 strides, and a van at 15 m/s may make one of nearly 25 m.
test "in any traffic, the background follows the van into another district" (traffic: Traffic) {
  var route = approach(0)
  route.creep(leak_a.east + 800.0, traffic.moves)
  route.wait(30)
  survey = traffic.survey(route, east => if east > leak_a.east { 2400 } else { 2000 })
  expect survey.evidence.background?.level == 2400
}

// Queues for `offset` meters, and then stands for half an hour in a plume that comes and goes.
fn queue_and_park(moves: [Move], offset: Int, city: City, percent_in_plume: Int) -> Survey {
  var route = approach(offset), survey = Survey.new(origin, 0s)
  var gps = Gps.new(city), weather = random.stream(city.seed, 1)
  route.creep(leak_a.east, moves)
  route.wait(30)
  for east in route.places {
    survey.breathe(Point { east, north: 0.0 }.plus(gps.next_error()), 2000)
  }

  for spell in 0..180 {
    methane: Methane = if spell == 0 or weather.below(100) < percent_in_plume { 3000 } else { 2000 }
    for _ in 0..10 {
      survey.breathe(Point { east: leak_a.east, north: 0.0 }.plus(gps.next_error()), methane)
    }
  }

  survey.finish()
  survey
}

// A long search can find a throw that splits the stop. README.md has that limit.
test "half an hour in a plume is one observation, after any traffic and with a city's GPS" (
  moves: Moves,
  offset: Offset,
  city: City,
  percent_in_plume: Percent,
) {
  evidence = queue_and_park(moves, offset, city, percent_in_plume).evidence
  expect evidence.peaks.size == 1 and evidence.background?.level == 2000
}
