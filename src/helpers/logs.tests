// Makes whole logs, as lists of readings. They start at midnight, and the wind is from the north.
import time
import ../reading { Methane, Reading, header }
import ./samples { at, origin }

pub fn reading_at(elapsed: Duration, east: Int, methane: Methane) -> Reading {
  Reading {
    time: Moment.epoch() + elapsed,
    place: at(east, 0).on_globe(origin),
    wind_from: 0.0,
    wind_speed: 3.0,
    methane,
  }
}

// Returns a drive between these corners, each due north, south, east or west of the last. There's a
// row every `step` meters and every `interval`, and a corner's row is in the leg that ends there.
// `air` takes the leg, from 1, and the meters east. It returns none to leave that row out.
pub fn drive(
  corners: [(Int, Int)],
  air: fn(Int, Int) -> Methane?,
  step: Int = 5,
  interval: Duration = 500ms,
) -> List<Reading> {
  var (east, north) = corners[0], stops = List.filled(1, (1, east, north))
  for leg in 1..corners.size {
    (to_east, to_north) = corners[leg]
    while (east, north) != (to_east, to_north) {
      east += (to_east - east).clamp(-step, step)
      north += (to_north - north).clamp(-step, step)
      stops.push((leg, east, north))
    }
  }

  var log = List<Reading>()
  for count, (leg, stop_east, stop_north) in stops {
    methane = air(leg, stop_east) else continue
    row = reading_at(interval * count, stop_east, methane)
    log.push(Reading { ..row, place: at(stop_east, stop_north).on_globe(origin) })
  }

  log
}

// Returns a `drive` back and forth between two `ends`, in meters east, with a leg for each pass.
// The van turns at its last whole step.
pub fn passes(
  count: Int,
  air: fn(Int, Int) -> Methane?,
  step: Int = 5,
  interval: Duration = 500ms,
  ends: (Int, Int) = (-300, 1300),
) -> List<Reading> {
  (start, end) = ends
  turn = end - (end - start) % step
  corners = List.filled_by(count + 1, index => (if index % 2 == 0 { start } else { turn }, 0))
  drive(corners, air, step, interval)
}

// Returns a `drive` straight from 0 m, whose last row is a step short of `end`.
pub fn east_to(
  end: Int,
  air: fn(Int) -> Methane,
  step: Int = 10,
  interval: Duration = 1s,
) -> List<Reading> {
  drive([(0, 0), (end - step, 0)], (_, east) => air(east), step, interval)
}

pub fn parked_log(seconds: Int, methane: Methane) -> List<Reading> {
  List.filled_by(seconds, second => reading_at(1s * second, 0, methane))
}

pub fn later(rows: [Reading], shift: Duration) -> List<Reading> {
  rows.map(row => Reading { ..row, time: row.time + shift })
}

// Returns a reading as the logger writes it, with the usual columns.
pub fn csv_row(row: Reading) -> Text {
  "{time.format(row.time)},{row.place.latitude},{row.place.longitude},"
    + "{row.wind_from},{row.wind_speed},{F64(row.methane) / 1000.0}"
}

// Returns a log's file, with its header.
pub fn csv_of(log: [Reading]) -> Text { "{header}\n" + log.map(row => "{csv_row(row)}\n").join("") }
