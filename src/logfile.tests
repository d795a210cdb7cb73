import random
import system { FakeDisk }
import ./reading { MissingColumn, header }

with Fs, Disk = FakeDisk.new()

type Cut = Int where 0 <= it <= 130

fn row(second: Int, ppm: Str) -> Text { "2027-01-08T09:30:{second.zero_pad(2)}Z,51,1,0,3,{ppm}" }

// Puts this text in the file, and returns the line and the ppb, or else -1, of each new row.
fn LogFile.read_now(edit self, text: Str) -> List<(Int, Int)> {
  Fs.files["van.csv"] = copy text.bytes
  while @read_more("van.csv") {}
  replace(edit @rows, Deque()).map(each => {
    (each.line, if each.content is :reading(found) { Int(found.methane) } else { -1 })
  })
}

test "the rows are the same wherever the logger pauses" (cut: Cut) {
  text = "{header}\r\n{row(0, "2.5")}\r\n\n{row(1, "?")}\n{row(2, "21.25")}\n"
  var log = LogFile.new()
  expect log.read_now(text.first_bytes(cut)) + log.read_now(text)
    == [(2, 2500), (4, -1), (5, 21_250)]
}

test "a log of many pieces is read to its end" {
  var log = LogFile.new()
  rows = log.read_now("{header}\n" + "{row(0, "2")}\n".repeat(5000))
  expect rows == List.filled_by(5000, index => (index + 2, 2000))
}

test "a last line with no ending waits until the log is known to be complete" {
  var log = LogFile.new()
  text = "{header}\n{row(0, "2")}"
  expect log.read_now(text).is_empty()
  log.finish()
  expect log.read_now(text) == [(2, 2000)]
}

test "a log that starts again is read from its top" {
  var log = LogFile.new()
  _ = log.read_now("{header}\n{row(0, "2")}\n{row(1, "2")}\n")
  expect log.read_now("{header}\n{row(9, "3")}\n") == [(2, 3000)]
}

test "a wrong header is refused until it's mended" {
  var log = LogFile.new()
  for _ in 0..2 {
    expect log.read_now("time\n{row(0, "2")}\n") fails MissingColumn { name: "latitude" }
  }

  expect log.read_now("{header}\n{row(0, "2")}\n") == [(2, 2000)]
}

test "a log that's replaced by a longer one is read from its top" {
  var log = LogFile.new()
  _ = log.read_now("{header}\n{row(0, "2")}\n")
  expect log.read_now("{header}\n{row(8, "3")}\n{row(9, "4")}\n") == [(2, 3000), (3, 4000)]
}

type RowCount = Int where 0 <= it <= 9
type Drives = List<RowCount> where it.size <= 6

test "each log that takes the file's name is read whole, whatever its length" (drives: Drives) {
  var log = LogFile.new(), second = 0
  for count in drives {
    rows = List.filled_by(count, index => "{row(second + index, "{2 + index}")}\n")
    second += count
    expect log.read_now("{header}\n{rows.join("")}")
      == List.filled_by(count, index => (2 + index, 1000 * (2 + index)))
  }
}

test "rows after a second header are read by its columns" {
  var log = LogFile.new()
  swapped = "time,latitude,longitude,wind_from,methane,wind_speed"
  expect log.read_now("{header}\n{row(0, "2")}\n{swapped}\n2027-01-08T09:30:01Z,51,1,0,9,3\n")
    == [(2, 2000), (3, -1), (4, 9000)]
}

type Seeds = List<u32> where it.size <= 4

test "logs that are joined give the same readings, whatever each one's columns" (seeds: Seeds) {
  var text = "", expected = List<Reading>()
  for second, seed in seeds {
    line = row(second, "2.5")
    expected.push(Columns.from_header(header).parse(line))

    var rng = random.new(seed)
    names = header.split(',').list()
    var cells = List.filled_by(names.size, index => (names[index], line.split(',').list()[index]))
    cells.grow_by(rng.below(3), ("other", "7"))
    rng.shuffle(edit cells)
    text.add("{cells.map(cell => cell.0).join(",")}\n{cells.map(cell => cell.1).join(",")}\n")
  }

  Fs.files["van.csv"] = copy text.bytes
  var log = LogFile.new()
  while log.read_more("van.csv") {}
  expect log.rows.filter_map(each => if each.content is :reading(found) { found } else { none })
    == expected
}
