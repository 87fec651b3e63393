const size = MapSize { width: 50, height: 40 }

fn harbor() -> Viewport {
  Viewport.new(Bounds { west: 1003.0, south: 2000.0, east: 1450.0, north: 2300.0 })
}

test "the cursor starts on round numbers, with the whole survey in sight" {
  expect harbor().cursor == Corner { east: 1230, north: 2150 }
  expect harbor().window(size).scale == 10
}

test "a step is one pixel at any zoom, and fitting brings back a cursor that has strayed" {
  var viewport = harbor()
  viewport.step(1, 0, size)
  viewport.zoom_in(size)
  viewport.step(0, -1, size)
  expect viewport.cursor == Corner { east: 1240, north: 2145 }
  viewport.fit()
  expect viewport.cursor.north == 2145 and viewport.window(size).scale == 10
  viewport.step(100, 0, size)
  viewport.fit()
  expect viewport.cursor == harbor().cursor
}

type Move = step(i8, i8) | zoom_in(u8) | zoom_out(u8) | fit

test "the cursor is always on the map" (moves: List<Move>, width: u8, height: u8) {
  var viewport = harbor()
  map = MapSize { width: Int(width) + 1, height: Int(height) + 1 }
  for move in moves {
    match move {
      :step(right, up) => viewport.step(right, up, map)
      :zoom_in(times) => for _ in 0..times { viewport.zoom_in(map) }
      :zoom_out(times) => for _ in 0..times { viewport.zoom_out(map) }
      :fit => viewport.fit()
    }

    (column, row) = viewport.window(map).pixel(viewport.cursor.point())
    expect 0 <= column < map.width and 0 <= row < map.height
  }
}

test "a cursor that's midway between two pixels is on the map" {
  var viewport = harbor()
  viewport.cursor = Corner { east: 1230, north: 2000 }
  expect viewport.window(MapSize { width: 2, height: 1 }).pixel(viewport.cursor.point()).1 == 0
}

test "a cursor that's sent to any pixel or half pixel is on the map, at any zoom" (
  halves: (i16, i16),
  zooms: u8,
  width: u8,
  height: u8,
) {
  var viewport = harbor()
  map = MapSize { width: Int(width) + 1, height: Int(height) + 1 }
  for _ in 0..zooms % 12 { viewport.zoom_in(map) }
  half = Meters.units(viewport.window(map).scale.units / 2)
  viewport.cursor.east += half * Int(halves.0)
  viewport.cursor.north += half * Int(halves.1)
  (column, row) = viewport.window(map).pixel(viewport.cursor.point())
  expect 0 <= column < map.width and 0 <= row < map.height
}

test "fitting shows the edge of a survey whose middle isn't on round numbers" {
  bounds = Bounds { west: 0.0, south: 49.0, east: 2000.0, north: 2049.0 }
  window = Viewport.new(bounds).window(MapSize { width: 160, height: 100 })
  expect window.pixel(Point { x: 1000.0, y: 2040.0 }).1 >= 0
}

test "fitting shows all of any survey, to within a pixel" (
  corner: (i16, i16),
  sides: (u16, u16),
  width: u8,
  height: u8,
) {
  (west, south) = (F64(corner.0), F64(corner.1))
  (east, north) = (west + F64(sides.0) + 1.0, south + F64(sides.1) + 1.0)
  map = MapSize { width: Int(width) + 1, height: Int(height) + 1 }
  window = Viewport.new(Bounds { west, south, east, north }).window(map)
  shown = Bounds.around([window.point(-1, -1), window.point(map.width, map.height)]).grown(1e-6)
  expect shown.has(Point { x: west, y: south }) and shown.has(Point { x: east, y: north })
}
