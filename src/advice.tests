import ./helpers/samples { at, wind_from }
import ./helpers/van { Van }

// Returns a van that has met one peak from the north on High Street, and has driven on to 400 m.
fn after_one_pass(sources: [Point] = [at(0, 35)]) -> Van {
  var van = Van.new()
  van.drive_to(400, sources)
  van
}

fn streets() -> List<Street> {
  [
    Street.new("High Street", [at(-600, 0), at(0, 0)]),
    Street.new("Back Lane", [at(-600, 62), at(600, 62)]),
    Street.new("", [at(35, -300), at(35, 300)]),
    Street.new("High Street", [at(0, 0), at(600, 0)]),
  ]
}

fn Van.advice(self, wind: Wind, map: [Street] = streets()) -> Text? {
  fix = Fix { time: Moment.epoch(), position: at(@east, 0), wind }
  advise(@survey.evidence.areas, map, fix).map(advice => advice.sentence())
}

test "the street to drive is the one that's downwind now" {
  van = after_one_pass()
  expect van.advice(wind_from(0)) == "Area 1: drive High Street again."
  expect van.advice(wind_from(180)) == "Area 1: drive Back Lane again."
  expect van.advice(wind_from(270)) == "Area 1: drive the marked street again."
}

test "it says when no street will settle it" {
  van = after_one_pass()
  expect van.advice(wind_from(90)) == "Area 1: try Back Lane, though it's only partly downwind."
  expect van.advice(wind_from(45), []) == "Area 1: pass it on its SW side, which is downwind."
  expect van.advice(:calm) == "Area 1: wait for a steady wind, and drive by again."
}

test "the nearest suspect comes first, unless only a further one can be settled" {
  van = after_one_pass([at(0, 35), at(220, 35)])
  expect van.advice(wind_from(0)) == "Area 2: drive High Street again."
  expect van.advice(wind_from(270)) == "Area 1: drive the marked street again."
}

test "a van that's still on the pass that peaked is told to leave first" {
  var van = Van.new()
  van.drive_to(80, [at(0, 35)])
  expect van.advice(wind_from(0)) == "Get well clear of area 1, then drive High Street again."
}

test "following the advice settles the area, leak or not" {
  var van = after_one_pass()
  sources = each(List<Point>(), [at(0, 35)])
  for end in [-400, 400] { van.drive_to(end, sources) }
  expect van.advice(wind_from(0)) is none
}
