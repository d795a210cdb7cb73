import ./camera { Zoom }
import ./streets { Street }
import ./verges { Verges }
import ./helpers/samples { at }

type Meters = Int where -200 <= it <= 200

test "a straight street's two sides never share a character" (
  east: Meters,
  north: Meters,
  zoom: Zoom,
) {
  verges = Verges.new([Street.new("", [at(3, 7), at(east, north)])])
  half = verges.side_count / 2
  states = List.filled(half, State.clear) + List.filled(half, State.open)
  looks = looks_in(Viewport { center: at(0, 0), zoom, columns: 47, rows: 30 }, verges.all, states)
  expect not looks.has(Look.mixed)
  expect half == 0 or (looks.has(Look.clear) and looks.has(Look.open))
}

test "a character shows any gas in it, and is clear only if all its sides are" {
  states: List<State> = [each(State.all), each(State.all), each(State.all)]
  verges = Verges.new([Street.new("", [at(10, 100), at(40, 100)])])
  viewport = Viewport { center: at(0, 0), zoom: 10, columns: 4, rows: 4 }
  expected: Look = if states.has(:gas) {
    :gas
  } else if not states.has(:open) {
    :clear
  } else if states.has(:clear) {
    :mixed
  } else {
    :open
  }

  expect looks_in(viewport, verges.all, states + states).filter_map(look => look)
    == [expected, expected]
}
