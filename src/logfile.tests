import random
import system { FakeDisk }
import ./headers { columns_of }
import ./reading { MissingColumn, Reading, header }
import ./skipped { Fault }

with Fs, Disk = FakeDisk.new()

type Cut = Int where 0 <= it <= 130

fn row(second: Int, ppm: Str) -> Text { "2027-01-08T09:30:{second.zero_pad(2)}Z,51,1,0,3,{ppm}" }

// Puts this text in the file, and returns the line and the ppb, or else -1, of each new row.
fn LogFile.read_now(edit self, text: Str) -> List<(Int, Int)> {
  Fs.files["van.csv"] = copy text.bytes
  while @read_more("van.csv") {}
  replace(edit @rows, Deque()).map(each => {
    (each.line, if each.content is :reading(found) { Int(found.methane) } else { -1 })
  })
}

test "the rows are the same wherever the logger pauses" (cut: Cut) {
  text = "{header}\r\n{row(0, "2.5")}\r\n\n{row(1, "?")}\n{row(2, "21.25")}\n"
  var log = LogFile.new()
  expect log.read_now(text.first_bytes(cut)) + log.read_now(text)
    == [(2, 2500), (4, -1), (5, 21_250)]
}

test "a log of many pieces is read to its end" {
  var log = LogFile.new()
  rows = log.read_now("{header}\n" + "{row(0, "2")}\n".repeat(5000))
  expect rows == List.filled_by(5000, index => (index + 2, 2000))
}

test "a last line with no ending waits until the log is known to be complete" {
  var log = LogFile.new()
  text = "{header}\n{row(0, "2")}"
  expect log.read_now(text).is_empty()
  log.finish()
  expect log.read_now(text) == [(2, 2000)]
}

test "a log that starts again is read from its top" {
  var log = LogFile.new()
  _ = log.read_now("{header}\n{row(0, "2")}\n{row(1, "2")}\n")
  expect log.read_now("{header}\n{row(9, "3")}\n") == [(2, 3000)]
}

test "a wrong header is refused until it's mended" {
  var log = LogFile.new()
  for _ in 0..2 {
    expect log.read_now("time\n{row(0, "2")}\n") fails MissingColumn { name: "latitude" }
  }

  expect log.read_now("{header}\n{row(0, "2")}\n") == [(2, 2000)]
}

test "a log that's replaced by a longer one is read from its top" {
  var log = LogFile.new()
  _ = log.read_now("{header}\n{row(0, "2")}\n")
  expect log.read_now("{header}\n{row(8, "3")}\n{row(9, "4")}\n") == [(2, 3000), (3, 4000)]
}

type RowCount = Int where 0 <= it <= 9
type Drives = List<RowCount> where it.size <= 6

test "each log that takes the file's name is read whole, whatever its length" (drives: Drives) {
  var log = LogFile.new(), second = 0
  for count in drives {
    rows = List.filled_by(count, index => "{row(second + index, "{2 + index}")}\n")
    second += count
    expect log.read_now("{header}\n{rows.join("")}")
      == List.filled_by(count, index => (2 + index, 1000 * (2 + index)))
  }
}

test "rows after a second header are read by its columns" {
  var log = LogFile.new()
  swapped = "time,latitude,longitude,wind_from,methane,wind_speed"
  expect log.read_now("{header}\n{row(0, "2")}\n{swapped}\n2027-01-08T09:30:01Z,51,1,0,9,3\n")
    == [(2, 2000), (3, -1), (4, 9000)]
}

type Seeds = List<u32> where it.size <= 4

test "logs that are joined give the same readings, whatever each one's columns" (seeds: Seeds) {
  var text = "", expected = List<Reading>()
  for second, seed in seeds {
    line = row(second, "2.5")
    expected.push(columns_of(header).parse(line))

    var rng = random.new(seed)
    names = header.split(',').list()
    var cells = List.filled_by(names.size, index => (names[index], line.split(',').list()[index]))
    cells.grow_by(rng.below(3), ("other", "7"))
    rng.shuffle(edit cells)
    text.add("{cells.map(cell => cell.0).join(",")}\n{cells.map(cell => cell.1).join(",")}\n")
  }

  Fs.files["van.csv"] = copy text.bytes
  var log = LogFile.new()
  while log.read_more("van.csv") {}
  expect log.rows.filter_map(each => if each.content is :reading(found) { found } else { none })
    == expected
}

// A log's columns are shuffled by `seed`, or are those of the log before. Its header may call one
// by another name, and may follow a row of that log which is torn after so many bytes.
data Part { seed: u32?, misnamed: Misnamed?, tear: Tear? }

type Misnamed = Int where 0 <= it < 6
type Tear = Int where 1 <= it <= 50
type Parts = List<Part> where it.size <= 4

// Any of these numbers would be valid in another's column.
const values: Map<Text, Text> = Map.of_pairs([
  ("time", "2027-01-08T09:30:00Z"),
  ("latitude", "51"),
  ("longitude", "1.5"),
  ("wind_from", "7"),
  ("wind_speed", "3"),
  ("methane", "2.5"),
  ("van", "north"),
])

fn fault_of(row: Row) -> Fault? {
  if row.content is :skipped(skipped) { skipped.fault } else { none }
}

fn row_under(names: [Text]) -> Text { names.map(name => values[name]).join(",") }

fn names_of(seed: u32) -> List<Text> {
  var rng = random.new(seed), names = values.keys()
  names.truncate(6 + rng.below(2))
  rng.shuffle(edit names)
  names
}

test "a row is read by its own header's columns or not at all, however logs are joined" (
  first: u32,
  parts: Parts,
) {
  var names = names_of(first), is_read = true, log = LogFile.new()
  right = Content.reading(columns_of(names.join(",")).parse(row_under(names)))
  log.add_bytes("{names.join(",")}\n")
  for part in parts {
    before = copy names
    if part.seed is some(seed) { names = names_of(seed) }
    wrong = part.misnamed.map(index => values.keys()[index])
    line = names.map(name => if name == wrong { "{name}_2" } else { "{name}" }).join(",")
    torn = row_under(before).first_bytes(part.tear else 0)
    log.add_bytes("{torn}{line}\n{row_under(names)}\n")

    must_be_read = wrong is none and (part.tear is none or (is_read and names == before))
    content = log.rows.last()?.content else panic("a row was added")
    is_read = content is :reading(_)
    expect if is_read { content == right and wrong is none } else { not must_be_read }

    // The line to mend is always named.
    if wrong is not none { expect fault_of(log.rows[log.rows.size - 2]) == :bad_header }
  }

  expect log.rows.size == 2 * parts.size
}

// Returns any fault of a line that follows the usual header, and of a row of 2 ppm after that.
fn after_line(line: Str, next: Str = row(1, "2")) -> List<Fault?> {
  var log = LogFile.new()
  log.add_bytes("{header}\n{line}\n{next}\n")
  log.rows.map(each => fault_of(each))
}

test "the header in use costs only its line, wherever a row is torn and however they're written" {
  whole = each(
    row(0, "2.5"),
    `"2027-01-08T09:30:00Z","-51.5","1e-3",0,3,2`,
    "{row(0, "2")}\r",
    "2027-01-08T09:30:00Z,51,1,NaN,NaN,2",
  )
  again =
    each(header, header.upper_ascii(), "\u{feff}{header}", "\"{header.replace(",", "\",\"")}\"")
  expect after_line(whole.first_bytes(each(0..45)) + again) is [some(fault), none]
    and fault != :bad_header
}

test "so it does if a torn row had run into its first column's name too" {
  expect after_line("4id,{header}", "7,2027-id,{header}\n7,{row(1, "2")}") is [_, _, none]
}

test "so it does after a cell with a word for a value" {
  expect after_line("2027-01-08T09:30:00Z,51,1,ERR,{header}") is [some(:not_csv), none]
}

test "a header that only ends like the one in use is another header" {
  expect after_line(each("gps_", "id,gps_", "{row(0, "2")}id,") + header)
    is [some(:bad_header), some(:no_header)]

  first = each("id", "", "t", "co2")
  expect after_line("{first},{header}", "7,20\n7,{row(1, "2")}") is [_, some(_), none]
}

test "a header that begins with a row can't be read, even if it has every column" {
  swapped = "time,latitude,longitude,wind_from,methane,wind_speed"
  expect after_line("2027-01-08T09:30:00Z,{swapped}") is [some(:bad_header), some(:no_header)]
}

test "it takes two of the columns' names, as cells, to make a header" {
  line = each("time", "time,time", "time,lat,lon", row(0, `2,"time,methane,latitude"`))
  expect after_line(line) is [some(:not_csv), none]
  expect after_line("Methane, TIME") is [some(:bad_header), some(:no_header)]
}
