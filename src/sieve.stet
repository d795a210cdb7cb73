// Catches rows that are well formed but can't be right: repeats, and those with a wild time or
// place.
import ./logfile { Row }
import ./reading { Reading }
import ./skipped { Fault, SkippedRow }
import ./tube { is_unbroken }

// A longer gap between rows is a jump of the clock, if a later row's time is inside it.
const max_pause = 1m

data Waiting { line: Int, reading: Reading }

// The times of two successive rows that passed, and the line of the later one.
data Gap { start: Moment, end: Moment, line: Int }

pub type Sieve {
  last_passed: Reading? = none,
  // A row that doesn't carry on from that one. The next reading shows whether it starts a new
  // track.
  waiting: Waiting? = none,
  // Oldest first.
  long_gaps: List<Gap> = [],
  first_jump: Gap? = none,
}
  claim if @waiting is some(row) and @last_passed is some(last) { row.reading.time > last.time }

pub fn Sieve.new() -> Sieve { Sieve {} }

// Returns the first line at which the clock is known to have jumped ahead.
pub fn Sieve.jump_line(self) -> Int? { @first_jump?.line }

pub fn Sieve.last_time(self) -> Moment? { @last_passed?.time }

pub spec fn Sieve.is_new(self, reading: Reading) -> Bool {
  not (@last_passed is some(last) and reading.time <= last.time)
}

// Says whether a time is after that of the last row that passed.
pub fn Sieve.is_later(self, time: Moment) -> Bool {
  not (@last_passed is some(last) and time <= last.time)
}

spec fn Sieve.rows_waiting(self) -> Int {
  if @waiting is none { 0 } else { 1 }
}

// Returns the rows that are now settled. Those that didn't pass come out as skipped.
pub fn Sieve.add(edit self, row: Row) -> List<Row> {
  // No row vanishes, and one that's already skipped comes out as it went in.
  claim result.size + @rows_waiting() == 1 + (old self).rows_waiting()
  claim if row.content is :skipped(_) { identical(result, [row]) and identical(self, old self) }

  claim if row.content is :reading(repeat) and not (old self).is_new(repeat) {
    result is [only] and only.content is :skipped(_)
  }

  // Each reading that passes is later than all that passed before it, so none passes twice.
  claim every settled in result {
    if settled.content is :reading(passed) { (old self).is_new(passed) and not @is_new(passed) }
  }

  claim if result is [a, b] and a.content is :reading(earlier) and b.content is :reading(later) {
    earlier.time < later.time
  }

  claim result.size <= 2
  claim if old @last_passed is some(before) { not @is_new(before) }

  // A reading that carries on from the last one always passes.
  claim if row.content is :reading(next)
      and old @last_passed is some(before)
      and follows(next, before) {
    identical(result.last(), row)
  }

  :reading(reading) = row.content else return [row]
  if not @is_later(reading.time) {
    @note_late(reading.time)
    return [refused(row.line, reading, :out_of_order)]
  }

  if @waiting is some(first) and follows(reading, first.reading) {
    if @last_passed is some(last) and first.reading.time - last.time > max_pause {
      @long_gaps.push(Gap { start: last.time, end: first.reading.time, line: first.line })
    }

    (@last_passed, @waiting) = (reading, none)
    return [Row { line: first.line, content: :reading(first.reading) }, row]
  }

  var settled = @finish()
  if @last_passed is some(last) and follows(reading, last) {
    @last_passed = reading
    settled.push(row)
  } else {
    @waiting = Waiting { line: row.line, reading }
  }

  settled
}

// Notes the jump that a row which was skipped for its time has shown up, if there is one.
fn Sieve.note_late(edit self, time: Moment) {
  gap = @long_gaps.get(@long_gaps.partition_point(gap => gap.end <= time)) else return
  is_first = not (@first_jump is some(known) and known.end <= gap.end)
  if gap.start < time and is_first { @first_jump = gap }
}

// Gives up on the row that's waiting, if there is one.
pub fn Sieve.finish(edit self) -> List<Row> {
  lone = @waiting.take() else return []
  [refused(lone.line, lone.reading, :wild)]
}

fn refused(line: Int, reading: Reading, fault: Fault) -> Row {
  Row {
    line,
    content: :skipped(SkippedRow { fault, time: reading.time, methane: reading.methane }),
  }
}

fn follows(reading: Reading, before: Reading) -> Bool {
  is_unbroken(reading.time - before.time, reading.place.on_map(before.place).length())
}
