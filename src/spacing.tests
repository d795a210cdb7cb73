// Passes whose readings are too far apart to show that there was no plume between them.
import ./reading { Methane, Reading }
import ./trips { Trip, report_of }

const spoiled: List<Text> = [
  "1 suspect 1 0 +1.50",
  "Readings over 15 m apart spoiled 2 passes. Drive slower, or log more often.",
]

const written_off: List<Text> = ["1 vehicle 1 2 +1.50"]

// The first pass has a puff in its first row from 660 m on.
fn Trip.air(self, pass: Int, east: Int) -> Methane {
  if pass == 1 and 660 <= east < 660 + @step { 3500 } else { 2000 }
}

// Returns a log whose later passes have no rows at these places.
fn Trip.log_without(self, absent: [Int]) -> List<Reading> {
  @log((pass, east) => if pass > 1 and absent.has(east) { none } else { @air(pass, east) })
}

test "a puff is put down to a vehicle only by rows that are within 15 m" {
  (step, interval, expected) = each((22, 2s, spoiled), (16, 1s, spoiled), (14, 1s, written_off))
  expect report_of(Trip { passes: 3, step, interval }.log_without([])) == expected
}

test "peaks count however far apart the rows are" {
  trip = Trip { passes: 2, step: 22, interval: 2s }
  expect report_of(trip.log((_, east) => trip.air(1, east))) == ["1 confirmed 2 0 +1.50"]
}

test "an absent row spoils a pass only where it's downwind of the area" {
  (absent, expected) = each((660, spoiled), (990, written_off))
  expect report_of(Trip { passes: 3, step: 11 }.log_without([absent])) == expected
}
