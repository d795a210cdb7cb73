import ./geometry { Place }

// Returns the second of each row that passes, and the number that don't. A row is a second and a
// latitude.
fn sift(rows: [(Int, Int)]) -> (List<Int>, Int) {
  var sieve = Sieve.new(), settled = List<Row>()
  for line, (second, latitude) in rows {
    reading = Reading {
      time: Moment.from_seconds(second),
      place: Place { latitude: F64(latitude), longitude: 1.0 },
      wind_from: 0.0,
      wind_speed: 3.0,
      methane: 2000,
    }

    settled.extend(sieve.add(Row { line, content: :reading(reading) }))
  }

  settled.extend(sieve.finish())
  passed = settled.filter(row => row.content is :reading(_)).map(row => rows[row.line].0)
  (passed, settled.size - passed.size)
}

fn sift_times(seconds: [Int]) -> (List<Int>, Int) { sift(seconds.map(second => (second, 1))) }

test "one row from the far future doesn't shut out the rest" {
  expect sift_times([0, 1, 9_000_000_000, 3, 4]) == ([0, 1, 3, 4], 1)
}

test "no row is lost at a gap or a jump" {
  expect sift_times([0, 1, 900, 905]) == ([0, 1, 900, 905], 0)
  expect sift([(0, 1), (1, 1), (2, 2), (3, 2)]) == ([0, 1, 2, 3], 0)
}

test "a row that's repeated just after a gap passes once" {
  expect sift_times([0, 1, 900, 900, 901, 900]) == ([0, 1, 900, 901], 2)
}

test "rows that are too far apart to make a track don't pass, however often they're repeated" {
  expect sift_times([0, 6, 12, 0, 6, 12]) == ([], 6)
}
