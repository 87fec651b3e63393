// The bed and the design along a line, which may bend.
import ./geometry { Point }
import ./project { Project }
import ./spot { Spot }

pub fn length(line: [Point]) -> F64 {
  var total = 0.0
  for end in 1..line.size { total += line[end - 1].distance_to(line[end]) }
  total
}

fn point_along(line: [Point], distance: F64) -> Point {
  var left = distance
  for end in 1..line.size {
    leg = line[end - 1].distance_to(line[end])
    if left < leg { return line[end - 1].toward(line[end], left / leg) }
    left -= leg
  }

  line[line.size - 1]
}

// Divides the line into equal stretches. A station is the spot at the middle of one.
fn stations(project: Project, line: [Point], count: Size) -> List<Spot> {
  stretch = length(line) / F64(count)
  List.filled_by(count, at => Spot.at(project, point_along(line, (F64(at) + 0.5) * stretch)))
}

// The stations to draw. One is moved along its stretch into each strip that the line enters, so
// that a narrow strip can't slip between two.
pub fn stations_to_show(project: Project, line: [Point], count: Size) -> List<Spot> {
  require count >= 1

  var shown = stations(project, line, count), passed = 0.0
  stretch = length(line) / F64(count)
  for end in 1..line.size {
    (from, to) = (line[end - 1], line[end])
    for point in project.layout.strips.flat_map(strip => strip.crossings(from, to)) {
      at = ((passed + from.distance_to(point)) / stretch).to_int_clamped(0, count - 1)
      if not shown[at].is_protected { shown[at] = Spot.at(project, point) }
    }

    passed += from.distance_to(to)
  }

  shown
}

// The area is measured in at least this many stretches, whatever the terminal's width.
const fine_count = 2000

const steps_per_cell = 10.0

// A very long stretch is divided in stages, so that just its parts near a cut are divided further.
const max_parts = 100

// Returns how many parts a stretch of this length has to be measured in. Near a cut they're a tenth
// of a cell. Off the grid, where a cut can be of any size, they grow with it.
fn parts_in(project: Project, middle: Point, stretch: F64) -> Size {
  grid = project.survey.grid
  finest = grid.cell_size / steps_per_cell
  if stretch <= finest { return 1 }

  is_off_grid = not grid.bounds().grown(stretch / 2.0).has(middle)
  var step = stretch
  for pit in project.layout.outermost() {
    reached = pit.floor.bounds.grown(pit.reach)
    if not reached.grown(stretch / 2.0).has(middle) { continue }
    step = min(step, if is_off_grid { reached.diagonal() / F64(fine_count) } else { finest })
  }

  (stretch / max(step, finest)).ceil().to_int_clamped(1, max_parts)
}

pub data Measures {
  // The square meters of required mud, and those of overdredge.
  required_area: F64 = 0.0,
  overdredge_area: F64 = 0.0,
  // The meters of the line that are in a cut or a limit, but unsurveyed.
  unsurveyed_length: F64 = 0.0,
}

pub fn measure(project: Project, line: [Point]) -> Measures {
  var found = Measures {}

  // Each part of the line has its start, its length and the number of stretches to divide it into.
  var waiting: List<(F64, F64, Size)> = [(0.0, length(line), fine_count)]
  while waiting.pop() is some((start, span, count)) {
    stretch = span / F64(count)
    for at in 0..count {
      middle = point_along(line, start + (F64(at) + 0.5) * stretch)
      parts = parts_in(project, middle, stretch)
      if parts > 1 {
        waiting.push((start + F64(at) * stretch, stretch, parts))
        continue
      }

      station = Spot.at(project, middle)
      found.required_area += F64(station.mud) / 1000.0 * stretch
      found.overdredge_area += F64(station.overdredge) / 1000.0 * stretch
      if station.is_unsurveyed_in_cut() { found.unsurveyed_length += stretch }
    }
  }

  found
}
