// Reads the van's log a piece at a time, while the logger may still be writing it.
import io
import ./headers { Layout }
import ./reading { Content }

const chunk_bytes = 64 << 10

// A log is known by this many of the bytes last read from it, which take in a row's time.
const known_bytes = 4 << 10

pub data Row { line: Int, content: Content }

pub type LogFile {
  offset: Int = 0,
  // The bytes just before the offset.
  last_read: List<u8> = [],
  lines_read: Int = 0,
  layout: Layout = :awaited,
  // The logger may be partway through a row, whose last number would then be cut short.
  unfinished: List<u8> = [],
  pub rows: Deque<Row> = Deque(),
}

pub fn LogFile.new() -> LogFile { LogFile {} }

// Adds the next piece of the file to `rows`, and returns false if there's no more for now. If the
// header is wrong, this fails each time that it's called.
pub fn LogFile.read_more(edit self, path: Path) -> Bool {
  file = io.open(path)

  // A file that no longer has what was read is a new log under the same name.
  if file.read_exact(@offset - @last_read.size, @last_read.size) != @last_read {
    self = LogFile { rows: @rows }
  }

  var chunk = List.filled(chunk_bytes, u8(0))
  count = file.read_at(@offset, edit chunk)
  @add_bytes(chunk[..count]) catch missing {
    self = LogFile { rows: @rows }
    fail missing
  }

  @offset += count
  @last_read = copy concat([@last_read, chunk[..count]]).last_items(known_bytes)
  count > 0
}

// Takes a last line that has no line ending, for a log that's known to be complete.
pub fn LogFile.finish(edit self) {
  if not @unfinished.is_empty() { @add_bytes("\n") }
}

fn LogFile.add_bytes(edit self, bytes: [u8]) {
  var start = 0
  while bytes[start..].find('\n') is some(length) {
    line = concat([replace(edit @unfinished, []), bytes[start..start + length]])
    @add_line(line.trim())
    start += length + 1
  }

  @unfinished.extend(bytes[start..])
}

fn LogFile.add_line(edit self, line: [u8]) {
  @lines_read += 1
  if line.is_empty() { return }

  content = @layout.read(line) else return
  @rows.push_back(Row { line: @lines_read, content })
}
