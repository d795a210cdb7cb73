import ./app { App }
import ./area { Status }
import ./geometry { cell_size }
import ./town { street_map }

// Returns the survey after a drive of this long, with the driver taking its advice.
fn survey_for(edit demo: Demo, duration: Duration) -> App {
  var app = App.new(street_map(), tube_delay)
  for count in 0..duration / step {
    app.survey.add(demo.next_reading(app.advised_route()?.spot, false))
    if count % 10 == 0 { app.update_advice_and_coverage() }
  }

  app
}

// Says whether a leak is within the stated distance of an area that has this status.
fn App.has_area_over(self, leak: Leak, status: Status) -> Bool {
  @survey.evidence.areas.any(area => {
    area.status() == status
      and area.footprint.center.distance_to(leak.position) <= area.footprint.radius() + cell_size
  })
}

test "an hour's survey finds the leaks, and writes off buses but no leak" {
  set_time_limit(120s)
  var demo = Demo.new(each(0..8))
  app = survey_for(edit demo, 60m)
  expect demo.leaks.all(leak => app.has_area_over(leak, :confirmed))
  expect not demo.leaks.any(leak => app.has_area_over(leak, :vehicle))
  expect app.survey.evidence.areas.any(area => area.status() == :vehicle)
}

test "a van that stops in a plume for half an hour learns nothing more" {
  var demo = Demo.new(each(0..4)), app = App.new(street_map(), tube_delay)
  while not app.survey.evidence.detector.is_in_plume() {
    app.survey.add(demo.next_reading(none, false))
  }

  // The air that's already in the tube comes from a van that was still moving.
  for _ in 0..tube_steps { app.survey.add(demo.next_reading(none, true)) }
  before = app.survey.evidence.peaks.size
  for _ in 0..30m / step { app.survey.add(demo.next_reading(none, true)) }
  app.survey.finish()
  expect app.survey.evidence.peaks.size <= before + 1
  expect app.survey.evidence.areas.all(area => area.status() == :suspect)
}
