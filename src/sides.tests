import ./app { App }
import ./area { Status }
import ./geometry { Place }
import ./reading { Methane, Reading }
import ./streets { StreetMap }
import ./helpers/high_street { clean_passes, passes_after_a_puff, two_streets }
import ./helpers/logs { east_to, parked_log, passes }
import ./helpers/replays { app_after, surveyed }
import ./helpers/samples { origin }

// Returns the pieces of High Street whose north side has this state. Piece 50 is at 502 m.
fn north_sides(app: App, state: State) -> List<Int> {
  states = app.side_states()
  List.filled_by(100, piece => piece).filter(piece => states[piece] == state)
}

test "a pass clears only the side that it was downwind of" {
  states = surveyed(clean_passes(1)).side_states()
  expect states == List.filled(100, State.clear) + List.filled(200, State.open)
}

test "air is gas from 5% over the background, and says nothing from 10% under it" {
  (methane, first, second) = each(
    (Methane(1800), State.open, State.clear),
    (Methane(1801), State.clear, State.clear),
    (Methane(2099), State.clear, State.clear),
    (Methane(2100), State.gas, State.gas),
  )
  for (count, state) in [(1, first), (2, second)] {
    log = passes(count, (pass, east) => if pass == count and 480 <= east <= 520 {
      methane
    } else {
      2000
    })

    expect surveyed(log).side_states()[50] == state
  }
}

test "a reading clears sides only within 15 m of the one before, but gas counts at any spacing" {
  step = each(14, 16)
  app = surveyed(passes(1, (_, east) => if 490 <= east <= 510 { 2140 } else { 2000 }, step, 1s))
  expect north_sides(app, :gas).has(50) and north_sides(app, :clear).is_empty() == (step == 16)
}

test "nothing is cleared until the background has settled" {
  // It settles at the ninth row, at 88 m.
  states = surveyed(east_to(330, _ => 2000, step: 11)).side_states()
  expect states[..8].all(state => state == :open) and states[8..29].all(state => state == :clear)
}

test "a high stretch is gas until it ends, under 2.8 ppm" {
  (later, state) = each((Methane(2799), State.clear), (Methane(2800), State.gas))
  app = surveyed(passes(1, (_, east) => if east < 200 { 3000 } else { later }))
  expect app.side_states()[10] == :gas and app.side_states()[90] == state
}

test "an area's likely ground is gas, whatever air has come from it, until it's a vehicle's" {
  (count, status) = each((1, Status.suspect), (2, Status.suspect), (3, Status.vehicle))
  app = surveyed(passes_after_a_puff(count))
  gas: List<Int> = if status == :vehicle { [] } else { [49, 50, 51] }
  expect app.area(1).status() == status and north_sides(app, :gas) == gas
  expect north_sides(app, :clear).size == 100 - gas.size
}

test "a marked area leaves as gas only the side that its gas came from" {
  var app = surveyed(passes_after_a_puff(1))
  app.select_next(1)
  app.toggle_mark()

  // The puff came from pieces 49 and 50, and the next reading cleared the second.
  expect north_sides(app, :gas) == [49] and north_sides(app, :clear).size == 99
  expect app.coverage?.states == app.side_states() and app.advice is none

  app.toggle_mark()
  expect north_sides(app, :gas) == [49, 50, 51] and app.advice?.area == 1
}

test "a leak that has gone quiet stays gas" {
  app = surveyed(passes(5, (pass, east) => if pass <= 2 and east == 500 { 3500 } else { 2000 }))
  expect app.area(1).status() == :intermittent and north_sides(app, :gas) == [49, 50, 51]
}

test "gas that was still in doubt when the survey ended counts" {
  log = passes(2, (pass, east) => if pass == 1 { 2000 } else if east == 500 { 2140 } else { none })
  last = log[log.size - 1]
  app = surveyed(log + [Reading { ..last, time: last.time + 1s }])
  expect north_sides(app, :gas) == [49, 50]
}

test "the sides move with the streets when the survey starts afresh far from the map's zero" {
  far = Place { latitude: 24.8, longitude: 121.0 }
  map = StreetMap {
    origin: far,
    streets: two_streets().streets.map(street => street.moved(origin, far)),
  }

  expect north_sides(surveyed(clean_passes(1), map: map), :clear).size == 100
  expect north_sides(app_after(parked_log(2, 4500), map: map), :gas) == [0]
}
