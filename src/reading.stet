// One row of the van's log, and reading it from CSV.
import csv
import time
import ./geometry { Place }
import ./skipped { Fault, SkippedRow }

// Methane in parts per billion. Outdoor air has nearly 2 ppm, so under 1 ppm is a faulty analyzer,
// which mustn't pass for clean air. The top is pure methane.
pub type Methane = Int where 1000 <= it <= 1_000_000_000

// What the instruments showed at one time. The methane is that of older air, which has been through
// the tube. `wind_from` is a bearing in degrees, and `wind_speed` is in m/s.
pub data Reading { time: Moment, place: Place, wind_from: F64, wind_speed: F64, methane: Methane }

pub type Content = reading(Reading) | skipped(SkippedRow)

// No wind on record is faster, in m/s. Loggers write values such as 999 for "unknown".
const max_wind_speed = 120.0

pub const column_names = ["time", "latitude", "longitude", "wind_from", "wind_speed", "methane"]

pub const header = column_names.join(",")

// The names in a log's header. They may come in any order, among others.
pub type Columns { pub readonly names: List<Text> }

pub data MissingColumn { name: Text }

pub fn Columns.new(take names: List<Text>) -> Columns {
  for name in column_names {
    if not names.has(name) { fail MissingColumn { name } }
  }

  Columns { names }
}

pub fn Columns.fits(self, line: [u8]) -> Bool { @cells(line) is not none }

pub fn Columns.parse(self, line: [u8]) -> Reading {
  cells = @cells(line) else fail Fault.not_csv
  moment = @moment(cells) else fail Fault.bad_time
  place = @place(cells) else fail Fault.no_fix
  wind_from = @number(cells, "wind_from") else fail Fault.bad_wind
  wind_speed = @number(cells, "wind_speed") else fail Fault.bad_wind
  if not (0.0 <= wind_from <= 360.0 and 0.0 <= wind_speed <= max_wind_speed) { fail Fault.bad_wind }

  methane = @methane(cells) else fail Fault.bad_methane
  Reading { time: moment, place, wind_from, wind_speed, methane }
}

pub fn Columns.read(self, line: [u8]) -> Content {
  reading = @parse(line) catch fault { return :skipped(@salvage(line, fault)) }
  :reading(reading)
}

fn Columns.salvage(self, line: [u8], fault: Fault) -> SkippedRow {
  cells = @cells(line) else return SkippedRow { fault }
  SkippedRow { fault, time: @moment(cells), methane: @methane(cells) }
}

fn Columns.cells(self, line: [u8]) -> List<Text>? {
  cells = try split_cells(line)
  if cells.size == @names.size { cells } else { none }
}

fn Columns.moment(self, cells: [Text]) -> Moment? { time.parse(cells[@position("time")].trim()) }

fn Columns.place(self, cells: [Text]) -> Place? {
  latitude = try @number(cells, "latitude")
  longitude = try @number(cells, "longitude")

  // A GPS with no fix reports zeros.
  if latitude == 0.0 and longitude == 0.0 { none } else { Place.checked(latitude, longitude) }
}

fn Columns.methane(self, cells: [Text]) -> Methane? {
  ppm = try @number(cells, "methane")
  Methane.of(try (ppm * 1000.0).round().to_int())
}

fn Columns.number(self, cells: [Text], name: Str) -> F64? {
  cells[@position(name)].trim().to_float()
}

fn Columns.position(self, name: Str) -> Int {
  @names.find_where(each => each == name) else panic("the header was checked for every column")
}

// Bytes that aren't UTF-8 can only spoil the cell that they're in, which may be an unused one.
pub fn split_cells(line: [u8]) -> List<Text>? {
  rows = csv.rows(line.utf8_lossy(), ',') catch _ { return none }
  if rows is [cells] { cells } else { none }
}
