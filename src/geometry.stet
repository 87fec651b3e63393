// Plane geometry, in meters. x runs east and y runs north.

const micrometer = 0.000001

pub data Point { x: F64, y: F64 }

// An upright rectangle, including its edges.
pub data Bounds { west: F64, south: F64, east: F64, north: F64 }

pub fn Point.distance_to(self, other: Point) -> F64 { length(other.x - @x, other.y - @y) }

// Returns the point that's this share of the way to `other`.
pub fn Point.toward(self, other: Point, share: F64) -> Point {
  Point { x: @x + (other.x - @x) * share, y: @y + (other.y - @y) * share }
}

fn length(x: F64, y: F64) -> F64 { (x * x + y * y).sqrt() }

pub fn Bounds.around(points: [Point]) -> Bounds {
  require not points.is_empty()

  var bounds = Bounds {
    west: points[0].x,
    south: points[0].y,
    east: points[0].x,
    north: points[0].y,
  }

  for point in points {
    bounds = bounds.joined(Bounds { west: point.x, south: point.y, east: point.x, north: point.y })
  }

  bounds
}

pub fn Bounds.joined(self, other: Bounds) -> Bounds {
  Bounds {
    west: min(@west, other.west),
    south: min(@south, other.south),
    east: max(@east, other.east),
    north: max(@north, other.north),
  }
}

pub fn Bounds.grown(self, margin: F64) -> Bounds {
  Bounds {
    west: @west - margin,
    south: @south - margin,
    east: @east + margin,
    north: @north + margin,
  }
}

pub fn Bounds.center(self) -> Point {
  Point { x: (@west + @east) / 2.0, y: (@south + @north) / 2.0 }
}

pub fn Bounds.diagonal(self) -> F64 { length(@east - @west, @north - @south) }

pub fn Bounds.has(self, point: Point) -> Bool {
  @west <= point.x <= @east and @south <= point.y <= @north
}

fn Bounds.meets(self, other: Bounds) -> Bool {
  @west <= other.east and other.west <= @east and @south <= other.north and other.south <= @north
}

fn Bounds.corners(self) -> List<Point> {
  [
    Point { x: @west, y: @south },
    Point { x: @east, y: @south },
    Point { x: @east, y: @north },
    Point { x: @west, y: @north },
  ]
}

// This is positive if the point is to the left of the line from `from` to `to`.
fn side(from: Point, to: Point, point: Point) -> F64 {
  (to.x - from.x) * (point.y - from.y) - (to.y - from.y) * (point.x - from.x)
}

fn distance_to_edge(point: Point, from: Point, to: Point) -> F64 {
  (run_x, run_y) = (to.x - from.x, to.y - from.y)
  (x, y) = (point.x - from.x, point.y - from.y)
  along = x * run_x + y * run_y
  squared = run_x * run_x + run_y * run_y
  if along <= 0.0 { return length(x, y) }
  if along >= squared { return point.distance_to(to) }
  (run_x * y - run_y * x).abs() / squared.sqrt()
}

fn edges_cross(a: Point, b: Point, c: Point, d: Point) -> Bool {
  side(a, b, c) * side(a, b, d) < 0.0 and side(c, d, a) * side(c, d, b) < 0.0
}

fn edge_gap(a: Point, b: Point, c: Point, d: Point) -> F64 {
  if edges_cross(a, b, c, d) { return 0.0 }
  min(
    min(distance_to_edge(a, c, d), distance_to_edge(b, c, d)),
    min(distance_to_edge(c, a, b), distance_to_edge(d, a, b)),
  )
}

fn nearest_on_edge(point: Point, from: Point, to: Point) -> Point {
  (run_x, run_y) = (to.x - from.x, to.y - from.y)
  along = (point.x - from.x) * run_x + (point.y - from.y) * run_y
  squared = run_x * run_x + run_y * run_y
  if along <= 0.0 { from } else if along >= squared { to } else { from.toward(to, along / squared) }
}

// Returns a point from `a` to `b` and one from `c` to `d`, which are as near each other as any.
fn nearest_pair(a: Point, b: Point, c: Point, d: Point) -> (Point, Point) {
  if edges_cross(a, b, c, d) {
    crossing = a.toward(b, side(c, d, a) / (side(c, d, a) - side(c, d, b)))
    return (crossing, nearest_on_edge(crossing, c, d))
  }

  pairs = [
    (a, nearest_on_edge(a, c, d)),
    (b, nearest_on_edge(b, c, d)),
    (nearest_on_edge(c, a, b), c),
    (nearest_on_edge(d, a, b), d),
  ]
  pairs.min_by(((mine, theirs)) => mine.distance_to(theirs)) else panic("there are four")
}

// Returns whether the corners enclose some ground, with no side that crosses or touches another.
pub fn is_simple_outline(corners: [Point]) -> Bool {
  touching = 0.0001
  count = corners.size
  if count < 3 { return false }
  for first in 0..count {
    (a, b, c) = (corners[first], corners[(first + 1) % count], corners[(first + 2) % count])

    // Neighbors share a corner, so they only go wrong by folding back on each other.
    if min(distance_to_edge(c, a, b), distance_to_edge(a, b, c)) < touching { return false }
    for second in first + 2..count {
      next = (second + 1) % count
      if next != first and edge_gap(a, b, corners[second], corners[next]) < touching {
        return false
      }
    }
  }

  true
}

// Returns an outline's area, divided by the greatest distance between two of its corners.
pub fn mean_width(corners: [Point]) -> F64 {
  var area = 0.0, span = 0.0
  for at in 1..corners.size {
    area += side(corners[0], corners[at - 1], corners[at]) / 2.0
    for earlier in corners[..at] { span = max(span, earlier.distance_to(corners[at])) }
  }

  area.abs() / span
}

// Three points in a row on a line. Its outside is the wedge of ground that's past the end of the
// first leg, and short of the start of the second.
data Bend { before: Point, at: Point, after: Point }

// This is positive if the point lies on the same side of the bend as the leg that leads to `end`.
fn Bend.along(self, end: Point, point: Point) -> F64 {
  (end.x - @at.x) * (point.x - @at.x) + (end.y - @at.y) * (point.y - @at.y)
}

fn Bend.has_outside(self, point: Point) -> Bool {
  @along(@before, point) <= 0.0 and @along(@after, point) <= 0.0
}

// Returns the part of an edge that's on the outside.
fn Bend.outer_part(self, edge: (Point, Point)) -> (Point, Point)? {
  var from = edge.0, to = edge.1
  for end in [@before, @after] {
    (first, last) = (@along(end, from), @along(end, to))
    if first > 0.0 and last > 0.0 { return none }
    if first > 0.0 { from = from.toward(to, first / (first - last)) }
    if last > 0.0 { to = to.toward(from, last / (last - first)) }
  }

  (from, to)
}

// All that's within `radius` of a polygon. One corner makes a disc, and two make a rounded bar.
// A piece with a bend only stands for that bend's outside. Anywhere else, the legs are as near.
type Piece { corners: List<Point>, radius: F64, bounds: Bounds, bend: Bend? = none }
  where corners.size >= 1

fn Piece.new(take corners: List<Point>, radius: F64) -> Piece {
  require not corners.is_empty()

  bounds = Bounds.around(corners).grown(radius)
  Piece { corners, radius, bounds }
}

// Rounds the outside of a bend. A whole disc would stick out past the end of a short leg.
fn Piece.fan(bend: Bend, radius: F64) -> Piece {
  at = bend.at
  var rim: List<Point> = [at]
  for (x, y) in [(radius, 0.0), (-radius, 0.0), (0.0, radius), (0.0, -radius)] {
    point = Point { x: at.x + x, y: at.y + y }
    if bend.has_outside(point) { rim.push(point) }
  }

  rim.append(square_end(at, bend.before, radius) + square_end(at, bend.after, radius))
  Piece { corners: [at], radius, bounds: Bounds.around(rim), bend }
}

// Returns the points to the left and the right of `end`, on a leg that leads from it to `other`.
fn square_end(end: Point, other: Point, half_width: F64) -> List<Point> {
  scale = half_width / end.distance_to(other)
  (x, y) = ((end.y - other.y) * scale, (other.x - end.x) * scale)
  [Point { x: end.x + x, y: end.y + y }, Point { x: end.x - x, y: end.y - y }]
}

// Returns the part of an edge that this piece has to be measured against.
fn Piece.facing_part(self, edge: (Point, Point)) -> (Point, Point)? {
  if @bend is some(bend) { bend.outer_part(edge) } else { edge }
}

// Returns the ends of the side that leads to this corner.
fn Piece.edge(self, corner: Size) -> (Point, Point) {
  (@corners[if corner == 0 { @corners.size - 1 } else { corner - 1 }], @corners[corner])
}

fn Piece.axis(self) -> (Point, Point) {
  [start, end] = @corners else panic("only a bar has an axis")
  (start, end)
}

// Counts the sides that a ray due east would cross.
fn Piece.encloses(self, point: Point) -> Bool {
  if @corners.size < 3 { return false }
  var is_inside = false
  for corner in 0..@corners.size {
    (from, to) = @edge(corner)
    if (from.y > point.y) != (to.y > point.y) and (side(from, to, point) > 0.0) == (to.y > from.y) {
      is_inside = not is_inside
    }
  }

  is_inside
}

fn Piece.distance_to(self, point: Point) -> F64 {
  if @bend is some(bend) and not bend.has_outside(point) { return F64.infinity() }
  if @encloses(point) { return 0.0 }
  var nearest = F64.infinity()
  for corner in 0..@corners.size {
    (from, to) = @edge(corner)
    nearest = min(nearest, distance_to_edge(point, from, to))
  }

  max(nearest - @radius, 0.0)
}

fn Piece.gap_to(self, other: Piece) -> F64 {
  if @encloses(other.corners[0]) or other.encloses(@corners[0]) { return 0.0 }
  var nearest = F64.infinity()
  for mine in 0..@corners.size {
    (a, b) = other.facing_part(@edge(mine)) else continue
    for theirs in 0..other.corners.size {
      (c, d) = @facing_part(other.edge(theirs)) else continue
      nearest = min(nearest, edge_gap(a, b, c, d))
    }
  }

  max(nearest - @radius - other.radius, 0.0)
}

// Returns a point between `from` and `to` that's in this bar, if any is.
fn Piece.crossing(self, from: Point, to: Point) -> Point? {
  (start, end) = @axis()
  (point, on_axis) = nearest_pair(from, to, start, end)
  if point.distance_to(on_axis) <= @radius { point } else { none }
}

// Returns the last point that's in this bar, on the way from one that is to `end`.
fn Piece.last_inside(self, start: Point, end: Point) -> Point {
  (from, to) = @axis()
  if distance_to_edge(end, from, to) <= @radius { return end }
  var inside = start, outside = end
  while inside.distance_to(outside) > micrometer {
    middle = inside.toward(outside, 0.5)
    if distance_to_edge(middle, from, to) <= @radius { inside = middle } else { outside = middle }
  }

  inside
}

// Returns the least gap between the bar and a side of this piece, of the sides that the bar comes
// nearest to at a point in the bounds.
fn Piece.gap_inside(self, bar: Piece, bounds: Bounds) -> F64 {
  if bounds.has(bar.corners[0]) and @encloses(bar.corners[0]) { return 0.0 }
  (start, end) = @facing_part(bar.axis()) else return F64.infinity()
  var nearest = F64.infinity()
  for corner in 0..@corners.size {
    (from, to) = @edge(corner)
    (mine, on_axis) = nearest_pair(from, to, start, end)
    apart = mine.distance_to(on_axis)
    theirs = if apart <= bar.radius { mine } else { on_axis.toward(mine, bar.radius / apart) }
    if bounds.has(theirs) { nearest = min(nearest, apart) }
  }

  max(nearest - @radius - bar.radius, 0.0)
}

// A patch of ground, made of pieces that may overlap.
pub type Region { pieces: List<Piece>, pub readonly bounds: Bounds }

fn Region.of(take pieces: List<Piece>) -> Region {
  require not pieces.is_empty()

  var bounds = pieces[0].bounds
  for piece in pieces { bounds = bounds.joined(piece.bounds) }
  Region { pieces, bounds }
}

pub fn Region.polygon(take corners: List<Point>) -> Region { Region.of([Piece.new(corners, 0.0)]) }

pub fn Region.rectangle(bounds: Bounds) -> Region { Region.polygon(bounds.corners()) }

// A band along a center line, with square ends and round bends. Neighboring points must differ.
pub fn Region.band(line: [Point], width: F64) -> Region {
  require line.size >= 2

  half = width / 2.0
  var pieces = List<Piece>()
  for end in 1..line.size {
    (from, to) = (line[end - 1], line[end])
    pieces.push(Piece.new(square_end(from, to, half) + square_end(to, from, half), 0.0))
    if end > 1 {
      pieces.push(Piece.fan(Bend { before: line[end - 2], at: from, after: to }, half))
    }
  }

  Region.of(pieces)
}

// All that's within `radius` of a line.
pub fn Region.near_line(line: [Point], radius: F64) -> Region {
  require line.size >= 2

  Region.of(List.filled_by(line.size - 1, at => Piece.new([line[at], line[at + 1]], radius)))
}

// Returns how far the point is from the region, which is 0 inside it, or none if that's more than
// `limit`. A tight limit makes this much faster.
pub fn Region.distance_within(self, point: Point, limit: F64) -> F64? {
  if not @bounds.grown(limit).has(point) { return none }
  var nearest = F64.infinity()
  for piece in @pieces {
    if piece.bounds.grown(min(limit, nearest)).has(point) {
      nearest = min(nearest, piece.distance_to(point))
    }
  }

  if nearest <= limit { nearest } else { none }
}

// Returns the shortest distance between the regions, which is 0 if they touch or overlap.
pub fn Region.gap_to(self, other: Region) -> F64 {
  var nearest = F64.infinity()
  for mine in @pieces {
    for theirs in other.pieces { nearest = min(nearest, mine.gap_to(theirs)) }
  }

  nearest
}

pub fn Region.meets(self, bounds: Bounds) -> Bool {
  box = Piece.new(bounds.corners(), 0.0)
  @pieces.any(piece => piece.bounds.meets(bounds) and piece.gap_to(box) == 0.0)
}

// Returns a point between `from` and `to` for each leg of this region that's entered on the way.
// The region has to be from `near_line`.
pub fn Region.crossings(self, from: Point, to: Point) -> List<Point> {
  @pieces.filter_map(bar => bar.crossing(from, to))
}

// Returns the shortest distance to the part of the strip that's in the bounds, which is infinite if
// no part is. The strip has to be from `near_line`.
//
// That distance ends either on an edge of the bounds, or inside them. If it's inside, the bounds
// make no difference, so it's where one of the strip's bars comes nearest to a side of this region.
pub fn Region.gap_within(self, strip: Region, bounds: Bounds) -> F64 {
  box = Piece.new(bounds.corners(), 0.0)
  var nearest = F64.infinity()
  for bar in strip.pieces {
    if bar.gap_to(box) > 0.0 { continue }
    for piece in @pieces { nearest = min(nearest, piece.gap_inside(bar, bounds)) }
    for corner in 0..box.corners.size {
      (from, to) = box.edge(corner)
      inside = bar.crossing(from, to) else continue
      part = Region.near_line([bar.last_inside(inside, from), bar.last_inside(inside, to)], 0.0)
      nearest = min(nearest, @gap_to(part))
    }
  }

  nearest
}
