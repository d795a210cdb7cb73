// What a skipped row means for the survey. It never makes a peak or changes a side, but it may have
// held gas, which mustn't pass for clean air:
//
//   Its methane      Is it counted   It spoils the passes under way
//   `counted_gas`    yes             always
//   `uncounted_gas`  no              if the next reading is late
//   `no_gas_seen`    no              if that's late, and over a stride from the one before
import ./reading { Methane }
import ./tube { stride }

pub table Fault | message: Str {
  not_csv       | "it isn't a row of CSV with a cell for each column"
  bad_time      | "the time isn't like 2027-01-08T09:30:00Z"
  no_fix        | "it has no valid position"
  bad_wind      | "it has no valid wind"
  bad_methane   | "the methane isn't from 1 to 1,000,000 ppm"
  out_of_order  | "its time isn't after the rows before it"
  wild          | "its time or place is far from the rows around it"
  bad_header    | "it's a header that can't be read"
  no_header     | "the header before it can't be read"
}

// Why a row is skipped, and what can still be read of it.
pub data SkippedRow { fault: Fault, time: Moment? = none, methane: Methane? = none }

// Gas that's counted is reported as gas that couldn't be placed.
pub type SkippedAir = no_gas_seen | uncounted_gas | counted_gas(time: Moment, methane: Methane)

// Gas is counted only if its row is surely a new reading, which lacks just a wind or a position.
// Any other row may be a repeat or a logger's stutter. `last_used` is the last sound row's time.
pub fn SkippedRow.air(self, last_used: Moment?, is_gas: fn(Methane) -> Bool) -> SkippedAir {
  methane = @methane else return :no_gas_seen
  if not is_gas(methane) { return :no_gas_seen }

  time = @time else return :uncounted_gas
  is_new = not (last_used is some(last) and time <= last)
  if is_new and @fault is :no_fix | :bad_wind {
    :counted_gas(time, methane)
  } else {
    :uncounted_gas
  }
}

// What the rows held that were skipped between two samples.
pub type Hole { has_row: Bool = false, has_gas: Bool = false, has_counted_gas: Bool = false }

pub fn Hole.new() -> Hole { Hole {} }

pub fn Hole.add(edit self, air: SkippedAir) {
  @has_row = true
  if air is not :no_gas_seen { @has_gas = true }
  if air is :counted_gas(_, _) { @has_counted_gas = true }
}

// Takes the `meters` between the two samples. If the second `is_late`, a skipped row took a
// reading's place, which a repeated row doesn't.
pub fn Hole.spoils_passes(self, is_late: Bool, meters: F64) -> Bool {
  @has_counted_gas or (is_late and (@has_gas or (@has_row and meters > stride)))
}

// Starts the next hole, at a sample. The first row after a break waits in the sieve until a sound
// one follows it, so rows that were skipped between those two got here before it. Their counted gas
// may thus belong after that sample, and is kept for the next hole as well.
pub fn Hole.restart(edit self, is_after_break: Bool) {
  self = Hole { has_counted_gas: @has_counted_gas and is_after_break }
}
