// The map of High Street, with Back Lane 200 m to its north, and the usual passes along it.
import ../reading { Reading }
import ../streets { Street, StreetMap }
import ./logs { passes }
import ./samples { at, origin }

pub fn two_streets() -> StreetMap {
  StreetMap {
    origin,
    streets: [
      Street.new("High Street", [at(0, 0), at(995, 0)]),
      Street.new("Back Lane", [at(0, 200), at(495, 200)]),
    ],
  }
}

pub fn clean_passes(count: Int) -> List<Reading> { passes(count, (_, _) => 2000) }

// Each pass has one reading of 3.5 ppm, at 500 m.
pub fn passes_with_puffs(count: Int) -> List<Reading> {
  passes(count, (_, east) => if east == 500 { 3500 } else { 2000 })
}

// Only the first pass has that puff.
pub fn passes_after_a_puff(count: Int) -> List<Reading> {
  passes(count, (pass, east) => if pass == 1 and east == 500 { 3500 } else { 2000 })
}

pub fn pass_with_a_gap() -> List<Reading> {
  passes(1, (_, east) => if 400 < east < 600 { none } else { 2000 })
}

pub fn pass_in_a_calm() -> List<Reading> {
  clean_passes(1).map(row => Reading { ..row, wind_speed: 0.1 })
}

// The wind is from the south from the turn on.
pub fn passes_in_both_winds() -> List<Reading> {
  log = clean_passes(2)
  log[..320] + log[320..].map(row => Reading { ..row, wind_from: 180.0 })
}
