// One row of the van's log, and reading it from CSV.
import csv
import time
import ./geometry { Place }
import ./skipped { Fault, SkippedRow }

// Methane in parts per billion. Outdoor air has nearly 2 ppm, so under 1 ppm is a faulty analyzer,
// which mustn't pass for clean air. The top is pure methane.
pub type Methane = Int where 1000 <= it <= 1_000_000_000

// What the instruments showed at one time. The methane is that of older air, which has been through
// the tube. `wind_from` is a bearing in degrees, and `wind_speed` is in m/s.
pub data Reading { time: Moment, place: Place, wind_from: F64, wind_speed: F64, methane: Methane }

pub type Content = reading(Reading) | skipped(SkippedRow)

// No wind on record is faster, in m/s. Loggers write values such as 999 for "unknown".
const max_wind_speed = 120.0

const column_names = ["time", "latitude", "longitude", "wind_from", "wind_speed", "methane"]

// The letters that a time or a number can have, as in 1e3 and nan.
const value_letters = ascii_set("tzena")

pub const header = column_names.join(",")

// The names in a log's first line. They may come in any order, among others.
pub type Columns { names: List<Text> }

pub data MissingColumn { name: Text }

pub fn Columns.from_header(line: [u8]) -> Columns {
  cells = split_cells(line) else fail MissingColumn { name: column_names[0] }
  names = cells.map(cell => cell.trim().lower_ascii())
  for name in column_names {
    if not names.has(name) { fail MissingColumn { name } }
  }

  Columns { names }
}

// Says whether a line that isn't a sound row is a header, though it may be a damaged one.
pub fn is_header(line: [u8]) -> Bool {
  cells = split_cells(line).map(cells => cells.map(cell => plain(cell))) else rough_cells(line)
  column_names.count(name => cells.any(cell => cell == name)) >= 2
}

// Returns the columns of a header in the middle of a log, unless it lacks one or begins with a row.
pub fn Columns.from_later_header(line: [u8]) -> Columns? {
  columns = Columns.from_header(line) catch _ { return none }
  first = columns.names.find_where(name => is_column_name(name)) else panic("it has every column")
  has_row = columns.names[..first].any(
    cell => time.parse(cell.upper_ascii()) is not none or cell.to_float() is not none
  )
  if has_row { none } else { columns }
}

// Says whether a line is these columns' header, after any part of one of their rows.
pub fn Columns.is_repeated_in(self, line: [u8]) -> Bool {
  own = rough_cells(@names.join(",")).join(",")
  text = rough_cells(line).join(",")

  // An unused first column goes by any name, since it may have had a torn row run into it too.
  if not is_column_name(@names[0]) { return text.ends_with(own[own.find_or_end(',')..]) }

  row = text.strip_suffix(own) else return false
  cells = row.trim_suffix(",").split(',').list()
  last = cells[cells.size - 1]

  // A word that runs into the header, or on from a number, is part of another, as in gps_time or
  // 2id.
  is_free_text = not (@names.get(cells.size - 1) is some(name) and is_column_name(name))
  is_whole_word = row.ends_with(",") and last.get(0)?.is_letter() == true
  is_free_text
    or is_whole_word
    or last.bytes.all(byte => not byte.is_letter() or value_letters.has(byte))
}

pub fn Columns.width(self) -> Int { @names.size }

pub fn Columns.fits(self, line: [u8]) -> Bool { @cells(line) is not none }

pub fn Columns.parse(self, line: [u8]) -> Reading {
  cells = @cells(line) else fail Fault.not_csv
  moment = @moment(cells) else fail Fault.bad_time
  place = @place(cells) else fail Fault.no_fix
  wind_from = @number(cells, "wind_from") else fail Fault.bad_wind
  wind_speed = @number(cells, "wind_speed") else fail Fault.bad_wind
  if not (0.0 <= wind_from <= 360.0 and 0.0 <= wind_speed <= max_wind_speed) { fail Fault.bad_wind }

  methane = @methane(cells) else fail Fault.bad_methane
  Reading { time: moment, place, wind_from, wind_speed, methane }
}

pub fn Columns.read(self, line: [u8]) -> Content {
  reading = @parse(line) catch fault { return :skipped(@salvage(line, fault)) }
  :reading(reading)
}

fn Columns.salvage(self, line: [u8], fault: Fault) -> SkippedRow {
  cells = @cells(line) else return SkippedRow { fault }
  SkippedRow { fault, time: @moment(cells), methane: @methane(cells) }
}

fn Columns.cells(self, line: [u8]) -> List<Text>? {
  cells = try split_cells(line)
  if cells.size == @names.size { cells } else { none }
}

fn Columns.moment(self, cells: [Text]) -> Moment? { time.parse(cells[@position("time")].trim()) }

fn Columns.place(self, cells: [Text]) -> Place? {
  latitude = try @number(cells, "latitude")
  longitude = try @number(cells, "longitude")

  // A GPS with no fix reports zeros.
  if latitude == 0.0 and longitude == 0.0 { none } else { Place.checked(latitude, longitude) }
}

fn Columns.methane(self, cells: [Text]) -> Methane? {
  ppm = try @number(cells, "methane")
  Methane.of(try (ppm * 1000.0).round().to_int())
}

fn Columns.number(self, cells: [Text], name: Str) -> F64? {
  cells[@position(name)].trim().to_float()
}

fn Columns.position(self, name: Str) -> Int {
  @names.find_where(each => each == name) else panic("the header was checked for every column")
}

// Bytes that aren't UTF-8 can only spoil the cell that they're in, which may be an unused one.
fn split_cells(line: [u8]) -> List<Text>? {
  rows = csv.rows(line.utf8_lossy(), ',') catch _ { return none }
  if rows is [cells] { cells } else { none }
}

// Splits a line at every comma, since a torn row may have left a quote open.
fn rough_cells(line: [u8]) -> List<Text> { line.utf8_lossy().split(',').map(cell => plain(cell)) }

// A log that's joined to another brings its byte-order mark with it.
fn plain(cell: Str) -> Text {
  cell.replace("\"", "").replace("\u{feff}", "").trim().lower_ascii()
}

fn is_column_name(name: Str) -> Bool { column_names.any(each => each == name) }
