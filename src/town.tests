import ./helpers/samples { at }

test "left alone, the driver covers every block, and never jumps" {
  var driver = Driver.new()
  for _ in 0..800 {
    before = driver.position()
    driver.drive(10.0, none)
    expect driver.position().distance_to(before) < 10.001
  }

  expect driver.passes.size == 2 * blocks().size and driver.passes.all((_, count) => count >= 1)
}

test "the driver goes to an advised spot, but not for ever" {
  goal = at(600, 450)
  var driver = Driver.new(), visits = List<Int>()
  for step in 0..1200 {
    driver.drive(10.0, goal)
    if driver.position().distance_to(goal) < 5.0 { visits.push(step) }
  }

  expect visits[0] < 110 and visits.size >= max_extra_passes
  expect driver.passes.all((_, count) => count >= 1)
}
