// Turns the van round in a plume, past a leak that peaks on the way out and on the way back.
import ./app { App }
import ./reading { Methane }
import ./helpers/logs { drive }
import ./helpers/replays { areas_over, surveyed }

// The van turns at 750 m, and then makes some clean passes. `plume` is the air of the first two
// legs, where it isn't clean.
fn after_a_turn(clean_passes: Int, plume: fn(Int, Int) -> Methane?) -> App {
  corners = [(-300, 0), (750, 0), (-300, 0), (1300, 0), (-300, 0)]
  surveyed(drive(corners[..3 + clean_passes], (leg, east) => {
    if leg > 2 { 2000 } else if east == 500 { 3500 } else { plume(leg, east) else 2000 }
  }))
}

test "a turn in another leak's plume makes a second pass" {
  (clean_passes, leak, other) =
    each((0, "confirmed 2 0", "suspect 1 0"), (2, "suspect 2 2", "vehicle 1 2"))
  app = after_a_turn(clean_passes, (_, east) => match east {
    750 => 3000
    590..=749 => 2400
    else => none
  })

  expect areas_over(app, 500, 30) == ["{leak} +1.50"]
  expect areas_over(app, 750, 30) == ["{other} +1.00"]
}

test "a turn in the leak's own plume doesn't" {
  app = after_a_turn(0, (_, east) => if east > 500 { 2400 } else { none })

  // The plume is so long that the background has risen to 2.4 ppm.
  expect areas_over(app, 500, 30) == ["suspect 1 0 +1.10"] and app.survey.evidence.areas.size == 1
}

test "one unbroken plume is one peak, though the van gets clear in it" {
  log = drive([(-300, 0), (680, 0), (-300, 0)], (_, east) => match east {
    500 => 3500
    501..=680 => 2400
    else => 2000
  })

  app = surveyed(log)
  expect areas_over(app, 500, 30) == ["suspect 1 0 +1.50"] and app.survey.evidence.peaks.size == 1
}

// These are in tens of meters east. The leak's wedge takes in those of plumes up to 540 m.
type Edge = Int where 54 <= it <= 62
type Top = Int where 56 <= it <= 80
type Turn = Int where 62 <= it <= 80

// The van enters the plume on its way out and leaves it on its way back, and is in it between.
data Plume { enters: Edge, leaves: Edge, top: Top, is_top_on_way_back: Bool }

fn Plume.air(self, leg: Int, east: Int, turn: Int) -> Methane {
  edge = 10 * if leg == 2 { @enters } else { @leaves }
  if leg == 1 or east < edge { return 2000 }

  is_top = (leg == 3) == @is_top_on_way_back and east == (10 * @top).clamp(edge, turn - 10)
  if is_top { 4000 } else { 2400 }
}

test "a plume whose peak goes elsewhere changes neither an area's passes nor when they end" (
  plume: Plume,
  turn: Turn,
  has_gas: (Bool, Bool),
) {
  // The first leg finds the leak, and the other two go out to the turn and back.
  corners = [(1300, 0), (-300, 0), (10 * turn + 10, 0), (-300, 0)]
  is_puff = [true, has_gas.0, has_gas.1]
  [with_plume, without] = [true, false].map(has_plume => {
    app = surveyed(drive(corners, (leg, east) => {
      if east == 500 and is_puff[leg - 1] { return 3500 }
      if has_plume { plume.air(leg, east, 10 * turn + 10) } else { 2000 }
    }))

    app.area(1).finished().map(pass => (pass.outcome() == :peak, pass.end))
  }) else panic("there are two")

  expect with_plume == without
}

test "a pass that waited for a plume whose peak went elsewhere spoils the next, if the van is back" {
  (edge, leak) = each((540, "suspect 1 1 +1.50"), (560, "vehicle 1 2 +1.50"))
  app = surveyed(drive([(1300, 0), (-300, 0), (680, 0), (-300, 0)], (leg, east) => {
    match (leg, east) {
      (1, 500) => 3500
      (2, _) if east >= edge => 2400
      (3, 585..=680) => 2400
      (3, 580) => 4000
      else => 2000
    }
  }))

  expect areas_over(app, 500, 30) == [leak]
  expect areas_over(app, 580, 30) == ["suspect 1 0 +2.00"]
}
