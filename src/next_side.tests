import ./verges { Verges }
import ./wind { Wind }
import ./helpers/samples { at, wind_from }

// Returns the sentence for a van at the origin, when all but these sides are open.
fn next_among(streets: [Street], wind: Wind = wind_from(0), clear: [Int] = []) -> Text? {
  verges = Verges.new(streets)
  states = List.filled_by(verges.side_count, side => if clear.has(side) {
    State.clear
  } else {
    State.open
  })

  van = Fix { time: Moment.epoch(), position: at(0, 0), wind }
  next_side(verges.all, states, van).map(next => next.sentence(streets))
}

test "a side faces a wind that's within 60° of it, and none faces a calm" {
  street = Street.new("", [at(100, 0), at(200, 0)])
  for bearing in 0..360 {
    expected: Text? = match bearing {
      0..=60 | 300..=359 => "Next: (unnamed), N side, 110 m E."
      120..=240 => "Next: (unnamed), S side, 110 m E."
      else => none
    }

    expect next_among([street], wind_from(bearing)) == expected
  }

  expect next_among([street], :calm) is none
}

test "a run has to be 50 m long, along one line" {
  expect next_among([Street.new("A", [at(100, 0), at(149, 0)])]) is none
  expect next_among([Street.new("A", [at(100, 0), at(113, 0), at(113, 0), at(150, 0)])]) is not none
  halves = [Street.new("A", [at(100, 0), at(130, 0)]), Street.new("A", [at(130, 0), at(160, 0)])]
  expect next_among(halves) is none
}

test "a run goes round a bend, but not through a part that's out of the wind" {
  expect next_among([Street.new("A", [at(100, 0), at(130, 0), at(160, 20)])]) is not none
  expect next_among([Street.new("A", [at(100, 0), at(130, 0), at(130, 5), at(160, 5)])]) is none
}

test "a side that isn't open breaks a run" {
  street = Street.new("A", [at(100, 0), at(300, 0)])
  expect next_among([street], clear: [4]) == "Next: A, N side, 160 m E."
  expect next_among([street], clear: [5]) == "Next: A, N side, 110 m E."
}

test "the earlier line wins a tie" {
  (east, west) =
    (Street.new("E", [at(100, 0), at(233, 0)]), Street.new("W", [at(-233, 0), at(-100, 0)]))
  expect next_among([east, west]) == "Next: E, N side, 110 m E."
  expect next_among([west, east]) == "Next: W, N side, 110 m W."
}
