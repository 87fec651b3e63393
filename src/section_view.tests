import random
import ./design { Design, points }
import ./desk { Desk }
import ./fixtures {
  allowing, bed, berth, berth_by_shore, corners, level_bed, pocket_by_quay, quay, shore,
}
import ./model
import ./units { Meters }

fn drawing(project: Project, line: [Point], columns: Size) -> Text {
  var frame = Frame.new((axis_width + columns, 8))
  draw(edit frame, project, line, :glyphs)
  frame.text()
}

test "no section shows an undercut that isn't reported, or a strip that it passes by" (seed: u64) {
  var rng = random.new(seed)
  harbor = model.random_harbor(edit rng)
  wall = harbor.design.quays[0]
  project = Project.new(harbor.survey(), Design { cuts: harbor.design.cuts, quays: [wall] })

  // The line runs beside the quay, in its strip or just outside.
  (east, north) = (rng.float() * 12.0 - 6.0, rng.float() * 12.0 - 6.0)
  line = model.spots(wall.face).map(point => Point { x: point.x + east, y: point.y + north })
  shown = drawing(project, line, rng.between(1, 20))
  if shown.contains("!") {
    undercuts =
      fixtures.estimate_in(project).undercuts + fixtures.estimate_in(project).limit_undercuts
    expect undercuts.any(found => found.intrusion.bite is not none)
  }

  if shown.contains("!") or shown.contains("/") {
    expect model.walk(line, 0.1).any(point => model.from_strip(wall, point) <= 0.05)
  }
}

type Northing = Int where 50 <= it <= 150

test "a section shows a strip that it crosses, however narrow" (north: Northing, columns: u8) {
  design = Design { quays: [quay("Q", [(0, north), (200, north)], 0.001)] }
  line = points(corners([(20, 40), (50, 40), (60, 150)]))
  expect drawing(Project.new(level_bed(), design), line, Int(columns) + 1).contains("/")
}

test "a side that's carried above datum into unsurveyed land is drawn" {
  project = Project.new(shore(), Design { ..berth_by_shore(), land_height: 3 })

  // It runs on for 9 m, and each column is a meter wide.
  shown = drawing(project, points(corners([(100, 20), (100, 180)])), 160)
  expect shown.lines()[0].count("?") == 9
}

test "any section marks just the columns where a cut or a limit reaches unsurveyed ground" (
  seed: u64,
) {
  var rng = random.new(seed)
  harbor = model.random_harbor(edit rng)
  project = Project.new(harbor.survey(), harbor.design)
  (line, columns) = (model.spots(model.random_line(edit rng)), rng.between(1, 40))
  rows = drawing(project, line, columns).lines()
  for at, station in section.stations_to_show(project, line, columns) {
    is_marked = rows.any(row => row.get(axis_width + at) == '?')
    expect is_marked
      == (station.bed is none and (station.level() is not none or station.limit is not none))
  }
}

test "any section shows just the mud and the overdredge that each column has" (seed: u64) {
  var rng = random.new(seed)
  harbor = model.random_harbor(edit rng)
  project = Project.new(harbor.survey(), harbor.design)
  (line, columns) = (model.spots(model.random_line(edit rng)), rng.between(1, 40))
  rows = drawing(project, line, columns).lines()
  for at, station in section.stations_to_show(project, line, columns) {
    glyphs = rows.filter_map(row => row.get(axis_width + at))
    (has_mud, has_overdredge) = (station.mud > 0, station.overdredge > 0)
    expect glyphs.has('!') == (station.is_protected and (has_mud or has_overdredge))
    expect (glyphs.has('#') or glyphs.has(':')) == (has_mud and not station.is_protected)
    expect glyphs.has('+') == (has_overdredge and not station.is_protected)
  }
}

type Thickness = Int where 0 <= it <= 3000

test "however thin they are, required mud and the overdredge under it both show" (
  mud: Thickness,
  overdredge: Thickness,
) {
  depth = 5 + Meters.units(mud)
  cut = allowing(berth("B", (50, 50), (150, 150), depth, 3), Meters.units(overdredge))
  project = Project.new(fixtures.bed(200, 20, (_, _) => 5), Design { cuts: [cut] })
  line = points(corners([(90, 100), (110, 100)]))
  shown = drawing(project, line, 1)
  expect shown.contains("#") == (mud > 0) and shown.contains("+") == (overdredge > 0)

  // In color, each pixel is seen.
  [station] = section.stations_to_show(project, line, 1) else panic("one column")
  inks = List.filled_by(12, row => ink_at(station, 0.0, row, 1.25, :colors))
  expect inks.has(:floor) == (mud > 0) and inks.has(:overdredge) == (overdredge > 0)
  expect inks.count(ink => ink == :overdredge) <= max(overdredge.ceil_div(1250), 1)
}

test "a limit is marked as a cut is, in a strip and in unsurveyed land" {
  // Each column is half a meter wide, which is as far as the limit digs into the strip.
  line = points(corners([(100, 20), (100, 180)]))
  by_quay = Project.new(fixtures.open_water(), fixtures.allowance_by_quay(117))
  expect drawing(by_quay, line, 320).count("!") == 1

  // The limit runs on for 10.5 m.
  ashore =
    Project.new(shore(), Design { cuts: [fixtures.berth_b(overdredge: 0.5)], land_height: 3 })
  expect drawing(ashore, line, 320).lines()[0].count("?") == 21
}

type Skin = Int where 0 <= it <= 999

test "a floor whose mud is too thin to dig is marked as deep enough" (mud: Skin) {
  survey = fixtures.bed(200, 20, (_, _) => 10 - Meters.units(mud))
  project = Project.new(survey, fixtures.berth_with_least(1))
  shown = drawing(project, points(corners([(90, 75), (110, 75)])), 1)
  expect shown.count("_") == 1 and not shown.contains("#")
}

// On the whole screen, with the figures in its title

test "a section follows the cursor, stays as the design changes, and can be hidden" {
  var desk = Desk.new(pocket_by_quay())
  expect desk.press("Jx").contains("0.0 m long")
  screen = desk.press("K\r")
  expect screen.contains("Section A-B: 80.0 m long, 207.3 m² to dig")
  expect screen.contains("4.8 {"%".repeat(16)}{":".repeat(11)}{"#".repeat(37)}::::::::!\n")
  expect screen.contains("9.0 {"%".repeat(26)}:{"#".repeat(37)}:%%%%%%%%\n")
  expect screen.contains(
    "A                 ╵20 m             ╵40 m             ╵60 m             B"
  )
  expect desk.press("e\t6\r").contains("43.0 m² to dig")
  expect not desk.press("X").contains("Section")
}

test "a section beside a strip shows no undercut where there's none" {
  // The sides stop at y = 121, and the strip starts at 122.
  var desk = Desk.new(Design {
    cuts: [berth("Pocket", (50, 80), (150, 120), 9, 0.25)],
    quays: [quay("Pier", [(0, 132), (200, 132)], 10)],
  })

  screen = desk.press("g-200 119\rxg400 119\r\r")
  expect screen.contains("Section A-B: 600.0 m") and not screen.contains("!")
}

test "a section counts unsurveyed ground only as far as a side is carried" {
  var desk = Desk.on(shore(), berth_by_shore())
  expect desk.press("g100 20\rxg100 180\r\r").contains("112.0 m² to dig\n")
  expect desk.press("t3\r").contains("112.0 m² to dig, 9.0 m unsurveyed in a cut\n")
}

test "a section leaves out the thin edges of the sides" {
  var desk = Desk.on(fixtures.open_water(), fixtures.berth_with_least(0))
  expect desk.press("g100 20\rxg100 180\r\r").contains("112.0 m² to dig\n")

  // The mud now ends in an edge that's 1 m high, which falls somewhere in a step of 8 cm.
  screen = desk.press("i1\r")
  expect [108.8, 108.9, 109.0, 109.1, 109.2].any(area => {
    screen.contains("long, {area.to_fixed(1)} m² to dig\n")
  })
}

test "a section gives its overdredge apart, and all four of its figures can be read" {
  var desk = Desk.on(shore(), Design { cuts: [fixtures.berth_b(overdredge: 0.5)], land_height: 3 })
  expect desk.press("g100 20\rxg100 180\r\r").contains(
    "Section A-B: 160.0 m long, 112.0 m² to dig,\n31.7 m² of overdredge, 10.5 m unsurveyed in a cut\n"
  )
  expect desk.press("g100 20\rxg100 120\r\r")
    .contains("Section A-B: 100.0 m long, 112.0 m² to dig, 31.7 m² of overdredge\n")
}

test "the figures of the longest and deepest section aren't cut off" {
  far = 100_000_000
  cut = allowing(berth("B", (-far, -far), (far, far), 11_990, 1000), 10)
  var desk = Desk.on(bed(far, far / 10, (_, _) => -12_000), Design { cuts: [cut] })
  screen = desk.press("g-{far} -{far}\rxg{far} {far}\r\r")
  expect screen.contains("282842712.5 m long, ") and screen.contains(" m² to dig,\n")
  expect screen.contains(" m² of overdredge, ") and screen.contains(" m unsurveyed in a cut\n")
}
