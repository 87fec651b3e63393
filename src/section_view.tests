import random
import ./design { Design, points }
import ./fixtures { berth_by_shore, corners, level_bed, quay, shore }
import ./model

fn drawing(project: Project, line: [Point], columns: Size) -> Text {
  var frame = Frame.new((axis_width + columns, 8))
  draw(edit frame, project, line, :glyphs)
  frame.text()
}

test "no section shows an undercut that isn't reported, or a strip that it passes by" (seed: u64) {
  var rng = random.new(seed)
  harbor = model.random_harbor(edit rng)
  wall = harbor.design.quays[0]
  project = Project.new(harbor.survey(), Design { cuts: harbor.design.cuts, quays: [wall] })

  // The line runs beside the quay, in its strip or just outside.
  (east, north) = (rng.float() * 12.0 - 6.0, rng.float() * 12.0 - 6.0)
  line = model.spots(wall.face).map(point => Point { x: point.x + east, y: point.y + north })
  shown = drawing(project, line, rng.between(1, 20))
  if shown.contains("!") {
    expect project.estimate.undercuts.any(found => found.intrusion.bite is not none)
  }

  if shown.contains("!") or shown.contains("/") {
    expect model.walk(line, 0.1).any(point => model.from_strip(wall, point) <= 0.05)
  }
}

type Northing = Int where 50 <= it <= 150

test "a section shows a strip that it crosses, however narrow" (north: Northing, columns: u8) {
  design = Design { quays: [quay("Q", [(0, north), (200, north)], 0.001)] }
  line = points(corners([(20, 40), (50, 40), (60, 150)]))
  expect drawing(Project.new(level_bed(), design), line, Int(columns) + 1).contains("/")
}

test "a side that's carried above datum into unsurveyed land is drawn" {
  project = Project.new(shore(), Design { ..berth_by_shore(), land_height: 3 })

  // It runs on for 9 m, and each column is a meter wide.
  shown = drawing(project, points(corners([(100, 20), (100, 180)])), 160)
  expect shown.lines()[0].count("?") == 9
}

test "any section marks just the columns where a cut reaches unsurveyed ground" (seed: u64) {
  var rng = random.new(seed)
  harbor = model.random_harbor(edit rng)
  project = Project.new(harbor.survey(), harbor.design)
  (line, columns) = (model.spots(model.random_line(edit rng)), rng.between(1, 40))
  rows = drawing(project, line, columns).lines()
  for at, station in section.stations_to_show(project, line, columns) {
    is_marked = rows.any(row => row.get(axis_width + at) == '?')
    expect is_marked == (station.bed is none and station.level is not none)
  }
}
