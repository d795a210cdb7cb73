// Logs whose clock jumps ahead and comes back.
import ./reading { Reading }
import ./trips { Trip, report_of }

fn sound_log() -> List<Reading> {
  Trip {}.log((_, east) => if east == 660 { 3500 } else { 2000 })
}

fn later(rows: [Reading], shift: Duration) -> List<Reading> {
  rows.map(row => Reading { ..row, time: row.time + shift })
}

test "the line where the clock jumped ahead is named" {
  log = sound_log()
  expect report_of(log[..20] + later(log[20..22], 24h * 365) + log[22..]) == [
    "No peaks were found.",
    "Skipped 110 rows. Line 133: its time isn't after the rows before it.",
    "The clock jumped ahead at line 22. Mend the log there, and start again.",
  ]
}

test "a night's break or a copy of the log isn't a jump of the clock" {
  log = sound_log()[..20] + later(sound_log()[20..], each(0s, 14h))
  expect report_of(log) == ["1 suspect 1 0 +1.50"]
  expect report_of(log + log) == [
    "1 suspect 1 0 +1.50",
    "Skipped 132 rows. Line 265: its time isn't after the rows before it.",
  ]
}
