import ./fixtures { corners }

fn drawn(tool: Tool, pairs: [(Int, Int)]) -> Sketch {
  points = corners(pairs)
  var sketch = Sketch.start(tool, points[0])
  for point in points[1..] {
    sketch.move_held(point)
    sketch.add_point()
  }

  sketch
}

test "two corners make a rectangle, and an outline may be closed by hand" {
  expect drawn(:berth, [(0, 0), (9, 5)]).finish()
    == :shape(:berth(corners([(0, 0), (9, 0), (9, 5), (0, 5)])))
  expect drawn(:berth, [(0, 0), (9, 0), (9, 5), (0, 0)]).finish()
    == :shape(:berth(corners([(0, 0), (9, 0), (9, 5)])))
}

test "a shape with no size, or one that crosses itself, is refused" {
  expect drawn(each(Tool.all), [(3, 3), (3, 3)]).finish() fails Refusal { .. }
  expect drawn(:berth, [(0, 0), (9, 0)]).finish() fails Refusal { .. }
  expect drawn(:berth, [(0, 0), (9, 9), (9, 0), (0, 9)]).finish() fails Refusal { .. }
}

test "an earlier point can be moved or removed" {
  var sketch = drawn(:channel, [(0, 0), (5, 5), (9, 0)])
  sketch.hold_next(2)
  sketch.remove_point()
  sketch.move_held(Corner { east: 1, north: 1 })
  expect sketch.finish() == :shape(:channel(corners([(1, 1), (9, 0)])))
}
