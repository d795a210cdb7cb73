// A van with a sampling tube, which a test steers a second at a time while it watches the survey.
import ../geometry { Point }
import ../reading { Methane, Reading, header }
import ../survey { Survey }
import ./logs { csv_row }
import ./samples { at, origin }

// The tube takes this many seconds, and there's one reading a second.
const delay = 3

// The street runs east through the origin. `in_tube` is the air that hasn't been measured yet.
pub data Van {
  survey: Survey,
  east: Int = -600,
  second: Int = 0,
  wind_from: Int = 0,
  is_logging: Bool = true,
  gps_error: Point = at(0, 0),
  in_tube: Deque<Methane>,
  // What its logger has written.
  log: Text = "{header}\n",
}

pub fn Van.new() -> Van {
  Van {
    survey: Survey.new(origin, 1s * delay),
    in_tube: Deque.of(List<Methane>.filled(delay, 2000)),
  }
}

// Spends a second taking in air with this much methane.
pub fn Van.breathe(edit self, methane: Methane) {
  @in_tube.push_back(methane)
  @second += 1
  logged = Reading {
    time: Moment.from_seconds(@second),
    place: at(@east, 0).plus(@gps_error).on_globe(origin),
    wind_from: F64(@wind_from),
    wind_speed: 3.0,
    methane: @in_tube.pop_front() else panic("the tube is full"),
  }

  if not @is_logging { return }
  @survey.add(logged)
  @log.add("{csv_row(logged)}\n")
}

// Drives at 11 m/s through the plumes of these sources, which spread by 10° each way.
pub fn Van.drive_to(edit self, east: Int, sources: [Point] = []) {
  while @east != east {
    @east += (east - @east).clamp(-11, 11)
    is_in_plume = sources.any(source => {
      offset = source.minus(at(@east, 0))
      off = (offset.bearing() - F64(@wind_from) + 180.0).floor_mod(360.0) - 180.0
      offset.length() < 55.0 and off.abs() < 10.0
    })

    @breathe(if is_in_plume { 3000 } else { 2000 })
  }
}

// Returns a van that has confirmed a leak at 0 m, and has met one peak at 200 m.
pub fn van_with_two_areas() -> Van {
  var van = Van.new()
  van.drive_to(400, [at(0, 35), at(200, 35)])
  van.drive_to(-200, [at(0, 35)])
  van
}
