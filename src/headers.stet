// Which columns each line of a log is read by. Logs can be joined, and a logger that restarts may
// leave a torn row in front of its new header, so any line that isn't a sound row may be a header.
// Its rows must never be read by the columns before it. `Layout.after_header` has the rule.
import time
import ./reading { Columns, Content, MissingColumn, column_names, split_cells }
import ./skipped { SkippedRow }

pub type Layout =
  | awaited
  | known(Columns)
  // The last header was either a torn row and the one in use, or else one with more columns in
  // front. The first row that's sound by the one, or as wide as the other, says which.
  | in_doubt(in_use: Columns, wider: Columns)
  // The last header couldn't be read, so every row is skipped until there's one that can.
  | unknown

// Reads the log's next line. Returns none for its first header, and fails if that lacks a column.
pub fn Layout.read(edit self, line: [u8]) -> Content? {
  if self is :awaited {
    self = :known(columns_of(line))
    return none
  }

  if self is :in_doubt(_, wider) and wider.fits(line) { self = :known(wider) }

  content = @in_use()?.read(line) else Content.skipped(SkippedRow { fault: :no_header })
  :skipped(row) = content else {
    if self is :in_doubt(in_use, _) { self = :known(in_use) }
    return content
  }

  cells = Cells.of(line)
  if not cells.is_header() { return content }

  // A later header counts as a skipped row too.
  self = @after_header(cells)
  if self is :unknown { :skipped(SkippedRow { ..row, fault: :bad_header }) } else { content }
}

fn Layout.in_use(self) -> read Columns? {
  if self is :known(columns) | :in_doubt(columns, _) { columns } else { none }
}

// The header in use may have any part of a row in front of it. Any other has to be a whole line,
// with every column.
fn Layout.after_header(self, header: Cells) -> Layout {
  found = header.later_columns()
  if @in_use() is some(in_use) and header.repeats(in_use) {
    if found is some(wider) and wider.names.size > in_use.names.size {
      return :in_doubt(in_use, wider)
    }

    return :known(in_use)
  }

  if found is some(columns) { :known(columns) } else { :unknown }
}

// Reads a log's first line.
pub fn columns_of(line: [u8]) -> Columns { Cells.of(line).columns() }

// The cells of a line that may be a header, trimmed and in lower case.
data Cells { names: List<Text>, is_csv: Bool }

fn Cells.of(line: [u8]) -> Cells {
  csv_cells = split_cells(line)
  is_csv = csv_cells is not none

  // A torn row may have left a quote open, so a line that isn't CSV is cut at every comma.
  cells = csv_cells else line.utf8_lossy().split(',').map(cell => "{cell}")
  Cells { names: cells.map(cell => cell.trim().lower_ascii()), is_csv }
}

// It takes two of the columns' names, so that a header counts as one even if it's damaged.
fn Cells.is_header(self) -> Bool {
  names = @names.map(name => bare(name))
  column_names.count(column => names.any(name => name == column)) >= 2
}

fn Cells.columns(self) -> Columns {
  if not @is_csv { fail MissingColumn { name: column_names[0] } }
  Columns.new(@names)
}

// Returns none for a header that lacks a column, or that begins with a row's time or numbers.
fn Cells.later_columns(self) -> Columns? {
  columns = @columns() catch _ { return none }
  first = @names.find_where(name => is_column(name)) else panic("it has every column")
  if @names[..first].any(name => is_time_or_number(name)) { none } else { columns }
}

// Says whether the line is these columns' header, after any part of one of their rows.
fn Cells.repeats(self, columns: Columns) -> Bool {
  (line, header) = (bare_line(@names), bare_line(columns.names))
  if is_column(columns.names[0]) {
    return line.strip_suffix(header) is some(front) and may_be_torn_row(front, columns)
  }

  // An unused first column goes by any name, since a torn row may have run into that one too.
  line.ends_with(header[header.find_or_end(',')..])
}

// Says whether the text in front of a header may be the start of a row. If not, it's the start of
// another header, as "gps_" or "id," would be. Only the cell that it ends in can tell them apart.
fn may_be_torn_row(front: Str, columns: Columns) -> Bool {
  cells = front.trim_suffix(",").split(',').list()
  index = cells.size - 1
  cell = cells[index]

  // A column that the program doesn't use may hold anything.
  if not (columns.names.get(index) is some(name) and is_column(name)) { return true }

  // A logger may put a word such as ERR in any other, but that's only believed of a whole cell.
  is_whole_word = front.ends_with(",") and cell.get(0)?.is_letter() == true
  is_whole_word or has_only_letters_of_values(cell)
}

// These show each letter that a time or a number can have.
const values_with_letters = ["2027-01-08t09:30:00z", "1e3", "nan"]

fn has_only_letters_of_values(cell: Str) -> Bool {
  cell.bytes.all(
    byte => not byte.is_letter() or values_with_letters.any(value => value.bytes.has(byte))
  )
}

fn is_time_or_number(cell: Str) -> Bool {
  time.parse(cell.upper_ascii()) is not none or cell.to_float() is not none
}

fn is_column(name: Str) -> Bool { column_names.any(column => column == name) }

// Drops what a joint can leave in a cell: a torn row's quote, or the next log's byte-order mark.
// Every skipped row's cells come here, so those with neither take a quick way out.
fn bare(name: Str) -> Text {
  if name.is_ascii() and not name.has('"') { return name.trim() }
  name.replace("\"", "").replace("\u{feff}", "").trim()
}

// Spells a line the same whichever way it was cut up, even if a quoted name has a comma in it.
fn bare_line(names: [Text]) -> Text { names.join(",").split(',').map(name => bare(name)).join(",") }
