import ./helpers/samples { at }

test "lines are drawn in dots, and clipped to the frame" {
  var sketch = Sketch.new(Viewport { center: at(0, 0), zoom: 1, columns: 4, rows: 2 })
  sketch.line(at(-9_000_000, 0), at(9_000_000, 0), Style {})
  sketch.line(at(0, 0), at(0, 50), Style {})
  sketch.line(at(50, 50), at(60, 60), Style {})

  var frame = Frame.new((4, 2))
  sketch.paint(edit frame)
  expect frame.text().lines() == ["  ⡇", "⠉⠉⠉⠉"]
}
