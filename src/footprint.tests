import ./samples { at }

// Returns a row of cells, from one column to another.
fn columns(first: Int, last: Int) -> List<Cell> {
  List.filled_by(last - first + 1, offset => Cell { column: first + offset, row: 0 })
}

test "a second wedge narrows the likely ground to where they cross" {
  var footprint = Footprint.new(columns(0, 10))
  expect footprint.center == at(25, 0) and footprint.radius() == 25.0

  footprint.add(columns(8, 20))
  expect footprint.likely == columns(8, 10) and footprint.center == at(45, 0)
}

test "one stray wedge of three doesn't rule ground out" {
  var footprint = Footprint.new(columns(0, 10))
  footprint.add(columns(4, 10))
  footprint.add(columns(10, 20))
  expect footprint.likely == columns(4, 10)
}

test "distance is measured to the nearest likely cell" {
  footprint = Footprint.new(columns(0, 10))
  expect footprint.is_within(50.0, at(80, 40)) and not footprint.is_within(50.0, at(81, 40))
}

test "most of it is three quarters" {
  footprint = Footprint.new(columns(1, 8))
  expect footprint.is_mostly_in(Set.of(columns(3, 8)))
  expect not footprint.is_mostly_in(Set.of(columns(4, 30)))
}
