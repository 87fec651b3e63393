// A slow, plain version of the rules, and random harbors to try it on. It's written from SPEC.md
// and NOTES.md, and shares none of the program's calculations, so keep it that way.
import math { tau }
import random { Rng }
import ./ascii_grid
import ./design { Berth, Channel, Corner, Cut, Design, Floor, Line, Outline, Quay }
import ./geometry { Point }
import ./survey { Survey }
import ./units { Meters, Ratio }

pub fn spots(corners: [Corner]) -> List<Point> {
  corners.map(corner => Point { x: F64(corner.east), y: F64(corner.north) })
}

pub fn apart(a: Point, b: Point) -> F64 { (a.x - b.x).hypot(a.y - b.y) }

// Returns how far the point is past the start of a leg, past its end, and to one side of it.
fn beside_leg(from: Point, to: Point, point: Point) -> (F64, F64, F64) {
  length = apart(from, to)
  (east, north) = ((to.x - from.x) / length, (to.y - from.y) / length)
  along = (point.x - from.x) * east + (point.y - from.y) * north
  (along, along - length, ((point.y - from.y) * east - (point.x - from.x) * north).abs())
}

// The distance to the nearest of a line's legs, if each is a rectangle of this half width.
fn from_legs(line: [Point], half: F64, point: Point) -> F64 {
  var least = F64.infinity()
  for end in 1..line.size {
    (past_start, past_end, aside) = beside_leg(line[end - 1], line[end], point)
    least = min(least, max(max(-past_start, past_end), 0.0).hypot(max(aside - half, 0.0)))
  }

  least
}

fn from_channel(line: [Point], half: F64, point: Point) -> F64 {
  var least = from_legs(line, half, point)
  for bend in 1..line.size - 1 {
    (_, past_end, _) = beside_leg(line[bend - 1], line[bend], point)
    (past_start, _, _) = beside_leg(line[bend], line[bend + 1], point)
    if past_end >= 0.0 and past_start <= 0.0 {
      least = min(least, max(apart(line[bend], point) - half, 0.0))
    }
  }

  least
}

// From inside an outline, the eye turns a full circle as it follows the sides.
fn from_berth(outline: [Point], point: Point) -> F64 {
  ring = outline + [outline[0]]
  var turned = 0.0
  for end in 1..ring.size {
    (a, b) = (ring[end - 1].x - point.x, ring[end - 1].y - point.y)
    (c, d) = (ring[end].x - point.x, ring[end].y - point.y)
    turned += (a * d - b * c).atan2(a * c + b * d)
  }

  if turned.abs() > tau / 2.0 { 0.0 } else { from_legs(ring, 0.0, point) }
}

pub fn from_floor(floor: Floor, point: Point) -> F64 {
  match floor {
    :channel(channel) => from_channel(spots(channel.center_line), F64(channel.width) / 2.0, point)
    :berth(berth) => from_berth(spots(berth.outline), point)
  }
}

// A berth's is its area, as the trapezoids under its sides, over its greatest span.
pub fn width(floor: Floor) -> F64 {
  outline = match floor {
    :channel(channel) => return F64(channel.width)
    :berth(berth) => spots(berth.outline)
  }

  var area = 0.0, span = 0.0
  for at, from in outline {
    to = outline[(at + 1) % outline.size]
    area += (to.x - from.x) * ((from.y + to.y) / 2.0 - outline[0].y)
    for other in outline { span = max(span, apart(from, other)) }
  }

  area.abs() / span
}

// A floor is rough if it's under five cells wide, and so is a channel that's under five long.
pub fn is_rough(floor: Floor, cell_size: F64) -> Bool {
  five_cells = 5.0 * cell_size - 1e-9
  if width(floor) < five_cells { return true }
  :channel(channel) = floor else return false
  line = spots(channel.center_line)
  var length = 0.0
  for end in 1..line.size { length += apart(line[end - 1], line[end]) }

  // These points are far from the origin, so each leg is only right to a few nanometers.
  length < five_cells - 1e-7
}

pub fn from_strip(quay: Quay, point: Point) -> F64 {
  max(from_legs(spots(quay.face), 0.0, point) - F64(quay.strip_width), 0.0)
}

// The slope rule, in meters and with no rounding.
pub fn depth_after(cut: Cut, distance: F64) -> F64 { F64(cut.depth) - distance / F64(cut.slope) }

pub fn depth_at(cut: Cut, point: Point) -> F64 { depth_after(cut, from_floor(cut.floor, point)) }

pub fn limit_of(cut: Cut) -> Cut {
  depth = Meters.units(cut.depth.units + cut.overdredge.units)
  Cut { name: cut.name, floor: cut.floor, depth, slope: cut.slope }
}

// The program rounds a distance and then a depth to the millimeter. On the steepest slope of a
// random cut, which is 1:0.5, that's off by no more than these meters.
pub const rounding = 0.0016

// No spot in a square is further from its center than this many of its sides.
pub const half_diagonal = 0.7072

// `rows` run from south to north, unlike the program's.
pub data Harbor { south_west: Point, cell_size: F64, rows: List<List<Meters?>>, design: Design }

pub fn Harbor.survey(self) -> Survey {
  var text = "ncols {@rows[0].size}\nnrows {@rows.size}\ncellsize {@cell_size}\n"
  text += "xllcorner {@south_west.x}\nyllcorner {@south_west.y}\n"
  for row in reverse @rows {
    text += "{row.map(bed => (bed else -9999).text()).join(" ")}\n"
  }

  ascii_grid.parse(text, :depths)
}

fn Harbor.cell_at(self, point: Point) -> (Int, Int) {
  (
    ((point.x - @south_west.x) / @cell_size).floor().to_int_clamped(),
    ((point.y - @south_west.y) / @cell_size).floor().to_int_clamped(),
  )
}

// Returns the middles of the cells from one corner cell to another, which may be off the grid.
fn Harbor.centers_between(self, first: (Int, Int), last: (Int, Int)) -> List<Point> {
  var centers = List<Point>()
  for row in first.1..=last.1 {
    for column in first.0..=last.0 {
      centers.push(Point {
        x: @south_west.x + (F64(column) + 0.5) * @cell_size,
        y: @south_west.y + (F64(row) + 0.5) * @cell_size,
      })
    }
  }

  centers
}

pub fn Harbor.centers(self) -> List<Point> {
  @centers_between((0, 0), (@rows[0].size - 1, @rows.size - 1))
}

// These take in every cell of the quay's strip, and more.
pub fn Harbor.centers_around(self, quay: Quay) -> List<Point> {
  face = spots(quay.face)
  margin = F64(quay.strip_width)
  var low = face[0], high = face[0]
  for point in face {
    low = Point { x: min(low.x, point.x - margin), y: min(low.y, point.y - margin) }
    high = Point { x: max(high.x, point.x + margin), y: max(high.y, point.y + margin) }
  }

  @centers_between(@cell_at(low), @cell_at(high))
}

pub fn Harbor.bed_at(self, point: Point) -> F64? {
  (column, row) = @cell_at(point)
  beds = try @rows.get(row)
  bed = try beds.get(column)
  F64(try bed)
}

// The depth of the highest of datum, the land height and the soundings.
pub fn Harbor.top(self) -> F64 {
  var top = 0.0 - F64(@design.land_height else 0)
  for row in @rows {
    for bed in row { top = min(top, F64(bed else continue)) }
  }

  top
}

// The deepest that any cut is at this spot.
pub fn Harbor.design_depth(self, point: Point) -> F64 {
  @design.cuts.map(cut => depth_at(cut, point)).max() else -F64.infinity()
}

// The deepest that any cut's limit is.
pub fn Harbor.limit_depth(self, point: Point) -> F64 {
  @design.cuts.map(cut => depth_at(cut, point) + F64(cut.overdredge)).max() else -F64.infinity()
}

// What's dug of this many meters of mud: all of it, or nothing if it's under the least thickness.
pub fn Harbor.worth_digging(self, mud: F64) -> F64 {
  if mud >= F64(@design.least_thickness) { mud } else { 0.0 }
}

// Whether the program's rounding could put this much mud on either side of the least thickness.
pub fn Harbor.is_borderline(self, mud: F64) -> Bool {
  @design.least_thickness > 0 and mud.is_near(F64(@design.least_thickness), rounding)
}

// The distance to the nearest floor. A floor counts even where it's above all the known ground.
pub fn Harbor.from_floors(self, point: Point) -> F64 {
  @design.cuts.map(cut => from_floor(cut.floor, point)).min() else F64.infinity()
}

// Returns points all along a line, no further apart than `step`.
pub fn walk(line: [Point], step: F64) -> List<Point> {
  var points: List<Point> = [line[0]]
  for end in 1..line.size {
    (from, to) = (line[end - 1], line[end])
    count = (apart(from, to) / step).ceil().to_int() else panic("a leg is short")
    for at in 1..=count {
      share = F64(at) / F64(count)
      points.push(Point {
        x: from.x + (to.x - from.x) * share,
        y: from.y + (to.y - from.y) * share,
      })
    }
  }

  points
}

// Random things lie in a square of this many meters, with its south-west corner at `origin`.
const side = 60
const origin = Corner { east: 402_000, north: -5_712_000 }

fn random_meters(edit rng: Rng, low: Int, high: Int) -> Meters {
  Meters.units(rng.between(1000 * low, 1000 * high))
}

fn random_corner(edit rng: Rng) -> Corner {
  Corner {
    east: origin.east + random_meters(edit rng, 0, side),
    north: origin.north + random_meters(edit rng, 0, side),
  }
}

// It may be outside the square.
pub fn random_point(edit rng: Rng) -> Point {
  Point {
    x: F64(origin.east) + (rng.float() * 2.0 - 0.5) * F64(side),
    y: F64(origin.north) + (rng.float() * 2.0 - 0.5) * F64(side),
  }
}

// Returns corners that are each within `stride` meters of the last, both ways. Like drawn ones,
// many are due east or north of it, so some legs run straight on or double back.
fn random_corners(edit rng: Rng, count: Size, stride: Int) -> List<Corner> {
  var corners: List<Corner> = [random_corner(edit rng)]
  while corners.size < count {
    var next = corners[corners.size - 1]
    if rng.chance(0.75) { next.east += random_meters(edit rng, -stride, stride) }
    if rng.chance(0.75) { next.north += random_meters(edit rng, -stride, stride) }
    corners.push(next)
  }

  corners
}

// It has one to six legs, which may be much shorter than a channel is wide.
pub fn random_line(edit rng: Rng) -> Line {
  (count, stride) = (rng.between(2, 7), if rng.chance(0.3) { 3 } else { 20 })
  loop {
    if Line.of(random_corners(edit rng, count, stride)) is some(line) { return line }
  }
}

fn random_outline(edit rng: Rng) -> Outline {
  count = rng.between(3, 7)
  loop {
    if Outline.of(random_corners(edit rng, count, 20)) is some(outline) { return outline }
  }
}

pub fn random_floor(edit rng: Rng) -> Floor {
  if rng.chance(0.4) { return :berth(Berth { outline: random_outline(edit rng) }) }
  :channel(Channel { center_line: random_line(edit rng), width: random_meters(edit rng, 1, 14) })
}

pub fn random_quay(edit rng: Rng, name: Str) -> Quay {
  Quay { name, face: random_line(edit rng), strip_width: Meters.units(rng.between(1, 5000)) }
}

fn random_cut(edit rng: Rng, name: Str, allowance_chance: F64) -> Cut {
  floor = random_floor(edit rng)
  Cut {
    name,
    floor,
    depth: random_meters(edit rng, -2, 10),
    slope: Ratio.units(rng.between(50, 300)),
    overdredge: if rng.chance(allowance_chance) { random_meters(edit rng, 0, 2) } else { 0 },
  }
}

// The grid isn't square, and may have land and gaps. Cuts and quays may run off it.
pub fn random_harbor(edit rng: Rng) -> Harbor {
  (columns, rows) = (rng.between(8, 20), rng.between(8, 20))
  (highest, gaps) = (rng.between(-3, 3), if rng.chance(0.5) { 0.1 } else { 0.0 })
  allowance_chance = if rng.chance(0.7) { 0.7 } else { 0.0 }
  Harbor {
    south_west: Point { x: F64(origin.east) - 3.25, y: F64(origin.north) + 1.5 },
    cell_size: F64(rng.between(5, 10)) / 2.0,
    rows: List.filled_by(rows, _ => List.filled_by(columns, _ => {
      if rng.chance(gaps) { none } else { random_meters(edit rng, highest, 8) }
    })),
    design: Design {
      cuts: List.filled_by(rng.between(1, 6), at => {
        random_cut(edit rng, "Cut {at}", allowance_chance)
      }),
      quays: List.filled_by(rng.between(1, 4), at => random_quay(edit rng, "Quay {at}")),
      land_height: if rng.chance(0.5) { random_meters(edit rng, 0, 6) } else { none },
      least_thickness: if rng.chance(0.5) { random_meters(edit rng, 0, 1) } else { 0 },
    },
  }
}

// Returns points in the strip, half of which are at its very edge.
pub fn probes(edit rng: Rng, wall: Quay) -> List<Point> {
  walk(spots(wall.face), 0.5).map(point => {
    (out, angle) = (F64(wall.strip_width) * min(2.0 * rng.float(), 1.0) - 0.0005, tau * rng.float())
    Point { x: point.x + out * angle.cos(), y: point.y + out * angle.sin() }
  })
}
