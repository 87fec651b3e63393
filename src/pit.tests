import ./fixtures { berth, channel }

fn depth_at(pit: Pit, x: F64, y: F64) -> Depth? { pit.level_at(Point { x, y })?.depth }

test "the sides rise from the floor's edge, and fan out at its corners" {
  pit = Pit.new(berth("B", (0, 0), (50, 20), 10, 3), top: 0)
  expect depth_at(pit, 25.0, 10.0) == 10 and depth_at(pit, 50.0, 20.0) == 10
  expect depth_at(pit, 25.0, 26.0) == 8
  expect depth_at(pit, 59.0, 32.0) == 5
  expect depth_at(pit, -29.7, 10.0) == 0.1
  expect depth_at(pit, -30.0, 10.0) is none
}

test "the sides go on above datum if there's ground there" {
  pit = Pit.new(channel("C", [(0, 0), (100, 0)], 20, 4, 2), top: -3)
  expect depth_at(pit, 50.0, 22.0) == -2 and depth_at(pit, 50.0, 25.0) is none
}

test "a deep cut's slope governs over a shallow floor, until it rises above it" {
  pits = [
    Pit.new(berth("Shallow", (0, 0), (50, 50), 8, 3), top: 0),
    Pit.new(berth("Deep", (50, 0), (100, 50), 12, 3), top: 0),
  ]
  expect governing(pits, Point { x: 47.0, y: 25.0 })
    == Ruling { pit: 1, level: Level { depth: 11, distance: 3000 } }
  expect governing(pits, Point { x: 38.0, y: 25.0 })?.pit == 0
  expect governing(pits, Point { x: 10.0, y: 25.0 })?.pit == 0
  expect governing(pits, Point { x: 500.0, y: 25.0 }) is none
}

test "any depth and slope can be spread" (depth: Depth, slope: Slope, top: Depth) {
  pit = Pit.new(berth("B", (0, 0), (1, 1), depth, slope), top)

  // Distances are in whole millimeters, so the side is clear at the first one from its reach on.
  expect pit.level_after((pit.reach * 1000.0).ceil().to_int_clamped()) is none
  expect pit.level_beyond(pit.reach) is none
  expect pit.level_beyond(0.0)?.depth == depth
}

test "ground that's higher somewhere else doesn't change a level" {
  // The side meets datum 100.4 mm out, and this spot's distance rounds to 100 mm.
  pit = Pit.new(berth("B", (0, 0), (50, 20), 10.04, 0.01), top: each(0, -3))
  expect depth_at(pit, 50.10045, 10.0) == 0.04
}
