import ./helpers/samples { at }

test "north is up, and the center is in the middle" {
  viewport = Viewport { center: at(100, 100), zoom: 1, columns: 40, rows: 10 }
  expect viewport.character(at(100, 100)) == (20, 5) and viewport.character(at(120, 108)) == (30, 3)
  expect viewport.ground_at(30, 3) == at(121, 106)
  expect viewport.bounds() == Bounds { low: at(60, 80), high: at(140, 120) }
}

test "a fitted view is the closest that shows everything" {
  bounds = Bounds { low: at(0, 0), high: at(100, 390) }
  expect Viewport.fitting(bounds, 40, 10).meters_per_dot() == 10.0
  expect Viewport.fitting(bounds, 0, 0).meters_per_dot() == 250.0
}

test "the zoom stops at its ends, and a pan is in step with it" {
  var camera = Camera {}
  closest = Viewport { center: at(0, 0), zoom: 0, columns: 40, rows: 10 }
  camera.zoom_by(closest, -1)
  expect camera == Camera { focus: :van, zoom: 0 }
  camera.pan(closest, at(1, 0))
  expect camera == Camera { focus: :spot(at(8, 0)), zoom: 0 }
}
