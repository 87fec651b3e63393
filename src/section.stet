// The bed and the design along a line, which may bend.
import ./geometry { Point }
import ./pit { Level, governing }
import ./project { Project }
import ./units { Depth }
import ./volumes { mud_above }

pub data Station { bed: Depth?, level: Level?, is_protected: Bool }

// In millimeters. Nothing is counted where the bed isn't known.
pub fn Station.mud(self) -> Int {
  if @bed is some(bed) and @level is some(level) { mud_above(level, bed) } else { 0 }
}

pub fn length(line: [Point]) -> F64 {
  var total = 0.0
  for end in 1..line.size { total += line[end - 1].distance_to(line[end]) }
  total
}

fn point_along(line: [Point], distance: F64) -> Point {
  var left = distance
  for end in 1..line.size {
    leg = line[end - 1].distance_to(line[end])
    if left < leg { return line[end - 1].toward(line[end], left / leg) }
    left -= leg
  }

  line[line.size - 1]
}

fn station_at(project: Project, point: Point) -> Station {
  Station {
    bed: project.survey.bed_at(point),
    level: governing(project.estimate.pits, point)?.level,
    is_protected: project.estimate.protects(point),
  }
}

// Divides the line into equal stretches, and looks at the middle of each.
fn stations(project: Project, line: [Point], count: Size) -> List<Station> {
  stretch = length(line) / F64(count)
  List.filled_by(count, at => station_at(project, point_along(line, (F64(at) + 0.5) * stretch)))
}

// The stations to draw. One is moved along its stretch into each strip that the line enters, so
// that a narrow strip can't slip between two.
pub fn stations_to_show(project: Project, line: [Point], count: Size) -> List<Station> {
  require count >= 1

  var shown = stations(project, line, count), passed = 0.0
  stretch = length(line) / F64(count)
  for end in 1..line.size {
    (from, to) = (line[end - 1], line[end])
    for point in project.estimate.strips.flat_map(strip => strip.crossings(from, to)) {
      at = ((passed + from.distance_to(point)) / stretch).to_int_clamped(0, count - 1)
      if not shown[at].is_protected { shown[at] = station_at(project, point) }
    }

    passed += from.distance_to(to)
  }

  shown
}

// The area is measured at this many stations, so that it doesn't depend on the terminal's width.
const fine_count = 2000

// Returns the square meters of mud in the section, and the meters of it that are in a cut but
// unsurveyed.
pub fn measure(project: Project, line: [Point]) -> (F64, F64) {
  fine = stations(project, line, fine_count)
  stretch = length(line) / F64(fine_count)
  unknown = fine.count(station => station.bed is none and station.level is not none)
  (F64(fine.sum(station => station.mud())) / 1000.0 * stretch, F64(unknown) * stretch)
}
