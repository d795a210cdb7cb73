// Catches rows that are well formed but can't be right: repeats, and those with a wild time or
// place.
import ./logfile { Row }
import ./reading { Fault, Reading }
import ./tube { is_unbroken }

data Waiting { line: Int, reading: Reading }

pub type Sieve {
  last_passed: Reading? = none,
  // A row that doesn't carry on from that one. The next reading shows whether it starts a new
  // track.
  waiting: Waiting? = none,
}

pub fn Sieve.new() -> Sieve { Sieve {} }

// Returns the rows that are now settled. Those that didn't pass are marked as damaged.
pub fn Sieve.add(edit self, row: Row) -> List<Row> {
  :reading(reading) = row.content else return [row]
  if @last_passed is some(last) and reading.time <= last.time {
    return [refused(row.line, :out_of_order)]
  }

  if @waiting is some(first) and follows(reading, first.reading) {
    (@last_passed, @waiting) = (reading, none)
    return [Row { line: first.line, content: :reading(first.reading) }, row]
  }

  var settled = @finish()
  if @last_passed is some(last) and follows(reading, last) {
    @last_passed = reading
    settled.push(row)
  } else {
    @waiting = Waiting { line: row.line, reading }
  }

  settled
}

// Gives up on the row that's waiting, if there is one.
pub fn Sieve.finish(edit self) -> List<Row> {
  lone = @waiting.take() else return []
  [refused(lone.line, :stray)]
}

fn refused(line: Int, fault: Fault) -> Row { Row { line, content: :damaged(fault) } }

fn follows(reading: Reading, before: Reading) -> Bool {
  is_unbroken(reading.time - before.time, reading.place.on_map(before.place).length())
}
