import ./helpers/samples { at }

type Index = Int where -6 <= it <= 6
type Meters = Int where -120 <= it <= 120

// Returns a row of cells, from one column to another.
fn columns(first: Int, last: Int) -> List<Cell> {
  List.filled_by(last - first + 1, offset => Cell { column: first + offset, row: 0 })
}

test "a second wedge narrows the likely ground to where they cross" {
  var footprint = Footprint.new(columns(0, 10))
  expect footprint.center == at(25, 0) and footprint.radius() == 25.0

  footprint.add(columns(8, 20))
  expect footprint.likely == columns(8, 10) and footprint.center == at(45, 0)
}

test "one odd wedge of three doesn't rule ground out" {
  var footprint = Footprint.new(columns(0, 10))
  footprint.add(columns(4, 10))
  footprint.add(columns(10, 20))
  expect footprint.likely == columns(4, 10)
}

test "distance is measured to the nearest likely cell" {
  footprint = Footprint.new(columns(0, 10))
  expect footprint.is_within(50.0, at(80, 40)) and not footprint.is_within(50.0, at(81, 40))
}

test "most of it is three quarters" {
  footprint = Footprint.new(columns(1, 8))
  expect footprint.is_mostly_in(Set.of(columns(3, 8)))
  expect not footprint.is_mostly_in(Set.of(columns(4, 30)))
}

// The claims about ending a pass rely on this.
test "a footprint is within a distance exactly when one of its likely cells is" (
  first: (Index, Index),
  wedges: List<List<(Index, Index)>>,
  east: Meters,
  north: Meters,
) {
  var footprint = Footprint.new([Cell { column: first.0, row: first.1 }])
  for cells in wedges {
    footprint.add(cells.map(((column, row)) => Cell { column, row }))
  }

  expect footprint.is_within(80.0, at(east, north)) == footprint.likely.any(cell => {
    (5 * cell.column - east).pow(2) + (5 * cell.row - north).pow(2) <= 6400
  })
}
