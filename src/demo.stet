// Makes up a van's readings in the demo's town, with hidden leaks, gas-powered buses and a shifting
// wind. It shares no rule with the survey, so it's also a fair test of that.
import math { tau }
import random { Rng }
import ./geometry { Point }
import ./reading { Methane, Reading }
import ./town { Driver, blocks, origin }

const step = 500ms
const tube_steps = 8
pub const tube_delay = step * tube_steps

const leak_count = 4
const van_speed = 8.0
const start_time = Moment.from_seconds(1_799_400_600)

// The van meets a bus about this often, and is in its exhaust for this many steps.
const bus_interval = 10m
const exhaust_steps = 4

// `strength` is in ppb times m³/s.
pub data Leak { position: Point, strength: F64 }

pub type Demo {
  pub readonly leaks: List<Leak>,
  rng: Rng,
  driver: Driver = Driver.new(),
  steps: Int = 0,
  prevailing_wind: F64,
  // How many degrees the wind is off its slow course, just now.
  gust: F64 = 0.0,
  exhaust_left: Int = 0,
  // The ppb of the air that's on its way to the analyzer.
  in_tube: Deque<F64> = Deque(),
}

pub fn Demo.new(seed: Int) -> Demo {
  var rng = random.new(seed)
  leaks = rng.sample(blocks(), leak_count).map(((start, end)) => {
    on_street = start.part_way_to(end, 0.25 + 0.5 * rng.float())
    aside = Point.toward(360.0 * rng.float()).times(4.0 + 14.0 * rng.float())
    Leak { position: on_street.plus(aside), strength: 60_000.0 + 140_000.0 * rng.float() }
  })

  prevailing_wind = 360.0 * rng.float()
  Demo { leaks, rng, prevailing_wind }
}

pub fn Demo.next_time(self) -> Moment { start_time + step * @steps }

pub fn Demo.next_reading(edit self, goal: Point?, is_stopped: Bool) -> Reading {
  time = @next_time()
  @steps += 1
  if not is_stopped { @driver.drive(van_speed * step.float_seconds(), goal) }

  @gust = 0.97 * @gust + 2.0 * @rng.normal()
  wind_from = @prevailing_wind + 70.0 * @cycle(31m) + 25.0 * @cycle(7m) + @gust
  wind_speed = 2.8 + 1.0 * @cycle(13m)
  measured = @through_tube(@inlet_air(wind_from, wind_speed))
  gps_error = Point { east: @rng.normal(), north: @rng.normal() }.times(0.7)

  Reading {
    time,
    place: @driver.position().plus(gps_error).on_globe(origin),
    wind_from: (wind_from + 6.0 * @rng.normal()).floor_mod(360.0),
    wind_speed: wind_speed * (0.85 + 0.3 * @rng.float()),
    methane: Methane.of(measured.round().to_int() else panic("the air is finite"))
      else panic("the town's air is fit to breathe"),
  }
}

// Swings between -1 and 1, once in each period.
fn Demo.cycle(self, period: Duration) -> F64 {
  (tau * (step * @steps).float_seconds() / period.float_seconds()).sin()
}

fn Demo.inlet_air(edit self, wind_from: F64, wind_speed: F64) -> F64 {
  position = @driver.position()
  var ppb = 2050.0 + 90.0 * @cycle(50m) + 0.12 * position.east

  patchiness = (0.4 * @rng.normal()).exp()
  for leak in @leaks {
    ppb += patchiness * leak.plume_at(position, wind_from, wind_speed)
  }

  if @rng.chance(step.float_seconds() / bus_interval.float_seconds()) {
    @exhaust_left = exhaust_steps
  }

  if @exhaust_left > 0 {
    @exhaust_left -= 1
    ppb += 700.0 * patchiness
  }

  ppb
}

// A Gaussian plume, which widens and thins as it goes downwind.
fn Leak.plume_at(self, point: Point, wind_from: F64, wind_speed: F64) -> F64 {
  offset = point.minus(@position)
  downwind = Point.toward(wind_from + 180.0)
  along = offset.dot(downwind)
  width = 3.0 + 0.2 * max(along, 0.0)
  off_axis = offset.cross(downwind).hypot(min(along, 0.0))
  @strength / (wind_speed * width * width) * (-0.5 * (off_axis / width).powi(2)).exp()
}

// Returns what the analyzer shows as this air goes in. The tube starts full of the first air.
fn Demo.through_tube(edit self, ppb: F64) -> F64 {
  while @in_tube.size <= tube_steps { @in_tube.push_back(ppb) }
  (@in_tube.pop_front() else panic("the tube is full")) + 6.0 * @rng.normal()
}
