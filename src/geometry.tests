type Near = Int where -20 <= it <= 20

fn at(x: Int, y: Int) -> Point { Point { x: F64(x), y: F64(y) } }

fn points(pairs: [(Int, Int)]) -> List<Point> { pairs.map(((x, y)) => at(x, y)) }

fn distance(region: Region, x: Int, y: Int) -> F64 {
  region.distance_within(at(x, y), 1000.0) else panic("it's nearer than that")
}

fn square(west: Int, south: Int, size: Int) -> Region {
  Region.rectangle(Bounds.around([at(west, south), at(west + size, south + size)]))
}

test "a polygon's notch is outside it, whichever way it's drawn" {
  corners = points([(0, 0), (20, 0), (20, 10), (10, 10), (10, 20), (0, 20)])
  region = Region.polygon(if each(true, false) { corners } else { corners.reversed() })
  expect distance(region, 5, 10) == 0.0 and distance(region, 20, 5) == 0.0
  expect distance(region, 13, 15) == 3.0
  expect distance(region, -3, -4) == 5.0
  expect distance(region, -2, 10) == 2.0
  expect region.distance_within(at(-3, -4), 4.9) is none
}

test "a band has square ends and round bends" {
  region = Region.band(points([(0, 0), (100, 0), (100, 100)]), 20.0)
  expect distance(region, 0, 10) == 0.0 and distance(region, 50, -14) == 4.0
  expect distance(region, -3, 0) == 3.0 and distance(region, -3, 14) == 5.0
  expect distance(region, 109, -12) == 5.0
  expect distance(region, 85, 13) == 3.0
}

test "the ground near a line includes its ends" {
  region = Region.near_line(points([(0, 0), (30, 40)]), 2.0)
  expect distance(region, 33, 44) == 3.0 and distance(region, 19, 17) == 3.0
}

test "regions that cross or hold each other have no gap" {
  expect square(0, 0, 10).gap_to(square(13, 14, 10)) == 5.0
  expect square(0, 0, 10).gap_to(square(2, 2, 1)) == 0.0
  expect square(2, 2, 1).gap_to(square(0, 0, 10)) == 0.0
  expect square(0, 0, 10).gap_to(Region.near_line(points([(-5, 5), (15, 5)]), 0.1)) == 0.0
  expect square(0, 0, 10).gap_to(Region.near_line(points([(-5, 15), (15, 15)]), 2.0)) == 3.0
}

test "a gap is the least distance from any point of the line" (
  from: (Near, Near),
  to: (Near, Near),
) {
  (start, end) = (at(from.0, from.1), at(to.0, to.1))
  region = Region.polygon(points([(0, 0), (10, 2), (3, 3), (1, 9)]))
  var least = F64.infinity()
  for step in 0..=1000 {
    point = start.toward(end, F64(step) / 1000.0)
    least = min(least, region.distance_within(point, 1000.0) else panic("it's nearer than that"))
  }

  // The steps are under 6 cm long.
  gap = region.gap_to(Region.near_line([start, end], 0.0))
  expect least - 0.03 <= gap <= least + 1e-9
}

test "an outline may not cross, touch or fold back on itself" {
  expect is_simple_outline(points([(0, 0), (10, 0), (0, 10)]))
  expect is_simple_outline(points([(0, 0), (5, 0), (10, 0), (10, 10), (5, 2), (0, 10)]))
  expect not is_simple_outline(points([(0, 0), (10, 0)]))
  expect not is_simple_outline(points([(0, 0), (5, 0), (10, 0)]))
  expect not is_simple_outline(points([(0, 0), (10, 10), (10, 0), (0, 10)]))
  expect not is_simple_outline(points([(0, 0), (10, 0), (10, 10), (5, 0), (0, 10)]))
  expect not is_simple_outline(points([(0, 0), (10, 0), (10, 0), (0, 10)]))
}

test "a bend that's near an end doesn't round that end, or reach past it" {
  line = points(each([(0, 0), (5, 0), (100, 0)], [(0, 0), (5, 0), (105, 10)]))
  region = Region.band(if each(true, false) { line } else { line.reversed() }, 40.0)
  expect distance(region, -3, 0) == 3.0 and region.bounds.west == 0.0
  expect region.gap_to(square(-15, -5, 10)) == 5.0 and square(-15, -5, 10).gap_to(region) == 5.0
}
