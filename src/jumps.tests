// Logs whose clock jumps ahead and comes back.
import ./reading { Reading }
import ./helpers/logs { east_to, later, reading_at }
import ./helpers/reports { findings_of }

fn sound_log() -> List<Reading> {
  east_to(1320, east => if east == 660 { 3500 } else { 2000 })
}

test "the line where the clock jumped ahead is named" {
  log = sound_log()
  expect findings_of(log[..20] + later(log[20..22], 24h * 365) + log[22..]) == [
    "No peaks were found.",
    "Skipped 110 rows. Line 133: its time isn't after the rows before it.",
    "The clock jumped ahead at line 22. Mend the log there, and start again.",
  ]
}

test "a night's break or a copy of the log isn't a jump of the clock" {
  log = sound_log()[..20] + later(sound_log()[20..], each(0s, 14h))
  expect findings_of(log) == ["1 suspect 1 0 +1.50"]
  expect findings_of(log + log) == [
    "1 suspect 1 0 +1.50",
    "Skipped 132 rows. Line 265: its time isn't after the rows before it.",
  ]
}

type Shift = Int where -130 <= it <= 130

// Returns the line to name for rows at these seconds, none of which is a lone one.
fn first_jump(seconds: [Int]) -> Int? {
  var used = List<Int>(), skipped = List<Int>()
  for index, second in seconds {
    if seconds[..index].all(earlier => earlier < second) {
      used.push(index)
    } else {
      skipped.push(second)
    }
  }

  for count in 1..used.size {
    (start, end) = (seconds[used[count - 1]], seconds[used[count]])
    if end - start > 60 and skipped.any(second => start < second < end) { return used[count] + 2 }
  }

  none
}

fn jump_warnings(seconds: [Int]) -> List<Text> {
  findings_of(seconds.map(second => reading_at(1s * second, 0, 2000)))
    .filter(line => line.contains("clock"))
}

fn warning_at(line: Int) -> Text {
  "The clock jumped ahead at line {line}. Mend the log there, and start again."
}

test "however the clock shifts, the first jump that cost a row is named" (shifts: List<Shift>) {
  var seconds: List<Int> = [0, 1]
  for shift in shifts {
    start = seconds[seconds.size - 1] + shift
    seconds.extend([start, start + 1])
  }

  expected: List<Text> = if first_jump(seconds) is some(line) { [warning_at(line)] } else { [] }
  expect jump_warnings(seconds) == expected
}

test "a jump is over a minute, and the skipped row's time is strictly inside it" {
  expect jump_warnings([0, 1, 61, 62, 30]).is_empty()
  expect jump_warnings([0, 1, 62, 63, 1, 62]).is_empty()
  expect jump_warnings([0, 1, 62, 63, each(2, 61)]) == [warning_at(4)]
}

test "a lone row in a break isn't a jump of the clock" {
  expect jump_warnings([0, 1, 100, 200, 201]).is_empty()
}

test "of two jumps, the one that's earlier in the log is named" {
  (first, second) = each((50, 150), (150, 50))
  expect jump_warnings([0, 1, 100, 101, 200, 201, first, second]) == [warning_at(4)]
}
