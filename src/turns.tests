// Turns the van round in a plume, past a leak that peaks on the way out and on the way back.
import ./app { App }
import ./high_street { areas_over, drive, surveyed }
import ./reading { Methane }

// The van turns at 750 m, and then makes some clean passes. `plume` is the air of the first two
// legs, where it isn't clean.
fn after_a_turn(clean_passes: Int, plume: fn(Int, Int) -> Methane?) -> App {
  corners = [(-300, 0), (750, 0), (-300, 0), (1300, 0), (-300, 0)]
  surveyed(drive(corners[..3 + clean_passes], (leg, east) => {
    if leg > 2 { 2000 } else if east == 500 { 3500 } else { plume(leg, east) else 2000 }
  }))
}

test "a turn in another leak's plume makes a second pass" {
  (clean_passes, leak, other) =
    each((0, "confirmed 2 0", "suspect 1 0"), (2, "suspect 2 2", "vehicle 1 2"))
  app = after_a_turn(clean_passes, (_, east) => match east {
    750 => 3000
    590..=749 => 2400
    else => none
  })

  expect areas_over(app, 500, 30) == ["{leak} +1.50"]
  expect areas_over(app, 750, 30) == ["{other} +1.00"]
}

test "a turn in the leak's own plume doesn't" {
  app = after_a_turn(0, (_, east) => if east > 500 { 2400 } else { none })

  // The plume is so long that the background has risen to 2.4 ppm.
  expect areas_over(app, 500, 30) == ["suspect 1 0 +1.10"] and app.survey.evidence.areas.size == 1
}

test "one unbroken plume is one peak, though the van gets clear in it" {
  log = drive([(-300, 0), (680, 0), (-300, 0)], (_, east) => match east {
    500 => 3500
    501..=680 => 2400
    else => 2000
  })

  app = surveyed(log)
  expect areas_over(app, 500, 30) == ["suspect 1 0 +1.50"] and app.survey.evidence.peaks.size == 1
}
