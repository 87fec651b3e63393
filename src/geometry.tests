import random
import ./model

type Near = Int where -20 <= it <= 20

fn at(x: Int, y: Int) -> Point { Point { x: F64(x), y: F64(y) } }

fn points(pairs: [(Int, Int)]) -> List<Point> { pairs.map(((x, y)) => at(x, y)) }

fn distance(region: Region, x: Int, y: Int) -> F64 {
  region.distance_within(at(x, y), 1000.0) else panic("it's nearer than that")
}

fn square(west: Int, south: Int, size: Int) -> Region {
  Region.rectangle(Bounds.around([at(west, south), at(west + size, south + size)]))
}

test "a polygon's notch is outside it, whichever way it's drawn" {
  corners = points([(0, 0), (20, 0), (20, 10), (10, 10), (10, 20), (0, 20)])
  region = Region.polygon(if each(true, false) { corners } else { corners.reversed() })
  expect distance(region, 5, 10) == 0.0 and distance(region, 20, 5) == 0.0
  expect distance(region, 13, 15) == 3.0
  expect distance(region, -3, -4) == 5.0
  expect distance(region, -2, 10) == 2.0
  expect region.distance_within(at(-3, -4), 4.9) is none
}

test "a band has square ends and round bends" {
  region = Region.band(points([(0, 0), (100, 0), (100, 100)]), 20.0)
  expect distance(region, 0, 10) == 0.0 and distance(region, 50, -14) == 4.0
  expect distance(region, -3, 0) == 3.0 and distance(region, -3, 14) == 5.0
  expect distance(region, 109, -12) == 5.0
  expect distance(region, 85, 13) == 3.0
}

test "the ground near a line includes its ends" {
  region = Region.near_line(points([(0, 0), (30, 40)]), 2.0)
  expect distance(region, 33, 44) == 3.0 and distance(region, 19, 17) == 3.0
}

test "regions that cross or hold each other have no gap" {
  expect square(0, 0, 10).gap_to(square(13, 14, 10)) == 5.0
  expect square(0, 0, 10).gap_to(square(2, 2, 1)) == 0.0
  expect square(2, 2, 1).gap_to(square(0, 0, 10)) == 0.0
  expect square(0, 0, 10).gap_to(Region.near_line(points([(-5, 5), (15, 5)]), 0.1)) == 0.0
  expect square(0, 0, 10).gap_to(Region.near_line(points([(-5, 15), (15, 15)]), 2.0)) == 3.0
}

test "a gap is the least distance from any point of the line" (
  from: (Near, Near),
  to: (Near, Near),
) {
  (start, end) = (at(from.0, from.1), at(to.0, to.1))
  region = Region.polygon(points([(0, 0), (10, 2), (3, 3), (1, 9)]))
  var least = F64.infinity()
  for step in 0..=1000 {
    point = start.toward(end, F64(step) / 1000.0)
    least = min(least, region.distance_within(point, 1000.0) else panic("it's nearer than that"))
  }

  // The steps are under 6 cm long.
  gap = region.gap_to(Region.near_line([start, end], 0.0))
  expect least - 0.03 <= gap <= least + 1e-9
}

test "an outline may not cross, touch or fold back on itself" {
  expect is_simple_outline(points([(0, 0), (10, 0), (0, 10)]))
  expect is_simple_outline(points([(0, 0), (5, 0), (10, 0), (10, 10), (5, 2), (0, 10)]))
  expect not is_simple_outline(points([(0, 0), (10, 0)]))
  expect not is_simple_outline(points([(0, 0), (5, 0), (10, 0)]))
  expect not is_simple_outline(points([(0, 0), (10, 10), (10, 0), (0, 10)]))
  expect not is_simple_outline(points([(0, 0), (10, 0), (10, 10), (5, 0), (0, 10)]))
  expect not is_simple_outline(points([(0, 0), (10, 0), (10, 0), (0, 10)]))
}

test "a bend that's near an end doesn't round that end, or reach past it" {
  line = points(each([(0, 0), (5, 0), (100, 0)], [(0, 0), (5, 0), (105, 10)]))
  region = Region.band(if each(true, false) { line } else { line.reversed() }, 40.0)
  expect distance(region, -3, 0) == 3.0 and region.bounds.west == 0.0
  expect region.gap_to(square(-15, -5, 10)) == 5.0 and square(-15, -5, 10).gap_to(region) == 5.0
}

test "every bend of a band is round" {
  region = Region.band(points([(0, 0), (100, 0), (100, 100), (200, 100), (200, 0)]), 20.0)
  (x, y) = each((109, -12), (91, 112), (209, 112))
  expect distance(region, x, y) == 5.0
}

test "the distance to any floor or strip is the model's, whatever the limit" (seed: u64) {
  var rng = random.new(seed)
  (floor, quay) = (model.random_floor(edit rng), model.random_quay(edit rng, "Q"))
  for _ in 0..200 {
    point = model.random_point(edit rng)
    for (region, expected) in [
      (floor.region(), model.from_floor(floor, point)),
      (quay.strip(), model.from_strip(quay, point)),
    ] {
      limit = expected + if rng.chance(0.5) { 1e-6 } else { 1000.0 }
      expect region.distance_within(point, limit) is some(found) and found.is_near(expected, 1e-6)
      expect region.distance_within(point, expected - 1e-6) is none
    }
  }
}

test "the gap between any floor and strip is the least that the model finds along the face" (
  seed: u64,
) {
  var rng = random.new(seed)
  (floor, quay) = (model.random_floor(edit rng), model.random_quay(edit rng, "Q"))
  distances = model.walk(model.spots(quay.face), 0.1).map(point => model.from_floor(floor, point))
  least = max((distances.min() else panic("it has points")) - F64(quay.strip_width), 0.0)
  for gap in [floor.region().gap_to(quay.strip()), quay.strip().gap_to(floor.region())] {
    expect least - 0.05 <= gap <= least + 1e-6
  }
}

test "a floor's bounds are tight" (seed: u64) {
  var rng = random.new(seed)
  region = model.random_floor(edit rng).region()
  outer = region.bounds.grown(500.0)
  for beyond in [
    Bounds { ..outer, east: region.bounds.west - 1.0 },
    Bounds { ..outer, west: region.bounds.east + 1.0 },
    Bounds { ..outer, north: region.bounds.south - 1.0 },
    Bounds { ..outer, south: region.bounds.north + 1.0 },
  ] {
    expect region.gap_to(Region.rectangle(beyond)).is_near(1.0, 1e-6)
  }
}

test "the gap to a part of any strip is the least that the model finds in that part" (seed: u64) {
  var rng = random.new(seed)
  (floor, quay) = (model.random_floor(edit rng), model.random_quay(edit rng, "Q"))

  // The square is near the quay. It may be inside the strip, miss it, or hold a whole leg.
  (count, step) = (50, if rng.chance(0.5) { 0.05 } else { 0.5 })
  near = rng.choice(model.walk(model.spots(quay.face), 1.0)) else panic("it has points")
  width = F64(count) * step
  west = near.x + 3.0 - rng.float() * (width + 6.0)
  south = near.y + 3.0 - rng.float() * (width + 6.0)
  bounds = Bounds { west, south, east: west + width, north: south + width }

  slack = step * model.half_diagonal
  var least = F64.infinity(), most = F64.infinity()
  for column in 0..=count {
    for row in 0..=count {
      point = Point { x: west + F64(column) * step, y: south + F64(row) * step }
      outside = model.from_strip(quay, point)
      if outside <= slack { least = min(least, model.from_floor(floor, point) - slack) }
      if outside == 0.0 { most = min(most, model.from_floor(floor, point) + 1e-5) }
    }
  }

  expect least <= floor.region().gap_within(quay.strip(), bounds) <= most
}
