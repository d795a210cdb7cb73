import ./reading { Methane }

fn chart_of(levels: [Methane], size: (Int, Int)) -> Frame {
  var frame = Frame.new(size)
  draw(edit frame, Deque.of(levels.map(methane => Bar { second: 0, methane, background: 2000 })))
  frame
}

test "the newest bars are on the right, scaled to the highest of them" {
  expect chart_of([9000, 2000, 2000, 3500, 2700], (12, 2)).text().lines()
    == ["   3.50   █", "   1.90 ▁▁██"]
}

test "only a peak has the color of one" {
  runs = chart_of([2199, 2200], (10, 1)).runs()[0]
  expect runs.last_items(2).map(run => run.style) == [background_style, peak_style]
}

test "any levels fit any frame" (levels: List<Methane>) {
  _ = chart_of(levels, (each(0, 8, 30), each(0, 3)))
}
