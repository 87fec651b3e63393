import random
import extra/tui { Color }
import ./design { Design }
import ./desk { Desk }
import ./fixtures { bed, pocket_by_quay }
import ./model { Harbor, rounding }

// What the legend says should be here, or none if the spot is too near the edge of a cut to tell.
fn model_ink(harbor: Harbor, point: Point) -> Ink? {
  is_protected = harbor.design.quays.any(quay => model.from_strip(quay, point) == 0.0)
  (depth, limit) = (harbor.design_depth(point), harbor.limit_depth(point))
  ground = harbor.bed_at(point) else harbor.top()
  from_floors = harbor.from_floors(point)
  if depth.is_near(ground, rounding) or 0.0 < from_floors < rounding { return none }
  if limit.is_near(ground, rounding) { return none }
  if harbor.bed_at(point) is none {
    if limit > ground or from_floors == 0.0 { return :unknown_dig }
    return if is_protected { :strip } else { :unsurveyed }
  }

  if harbor.is_borderline(depth - ground) or harbor.is_borderline(limit - ground) { return none }
  is_dug = harbor.worth_digging(limit - ground) > 0.0
  if is_protected {
    return if is_dug { :undercut } else { :strip }
  }

  if harbor.worth_digging(depth - ground) > 0.0 { return :side }
  if is_dug { :overdredge } else { :water }
}

test "the map of any harbor shows its mud, overdredge, strips and what's unsurveyed" (seed: u64) {
  var rng = random.new(seed)
  harbor = model.random_harbor(edit rng)
  project = Project.new(harbor.survey(), harbor.design)
  for _ in 0..300 {
    point = model.random_point(edit rng)
    expected = model_ink(harbor, point) else continue

    // The model doesn't tell these kinds of ground apart.
    shown: Ink = match ground_pixel(project, point).ink {
      :floor => :side
      :land | :deep_enough => :water
      :blank => :unsurveyed
      other => other
    }

    expect shown == expected
  }
}

test "the map shows the floor, the sides, the gap in the survey and the undercut" {
  var desk = Desk.new(pocket_by_quay())
  screen = desk.press("")
  expect screen.contains(" ........::*#??######┴#########*::.......\n")
  expect screen.contains("=========") and screen.contains("//:!!!!!!")
}

test "the map tells land from water, and in color, shallow water from deep" {
  survey = bed(200, 2, (x, y) => if y >= 150 { -2 } else if x < 100 { 2 } else { 8 })
  var desk = Desk.on(survey, Design {})
  rows = desk.press("").lines()
  expect rows[3].words().first() == "^".repeat(40) and rows[15].words().first() == ".".repeat(40)

  runs = desk.frame(:colors).runs()
  (land, shallow, deep, off): (Color, Color, Color, Color) =
    (:numbered(107), :numbered(75), :numbered(18), :numbered(233))
  expect runs[3].first_items(3).map(run => run.style.color) == [off, land, off]
  expect runs[15].first_items(4).map(run => run.style.color) == [off, shallow, deep, off]
}

test "the map marks overdredge where there's no required mud" {
  design = Design { cuts: [fixtures.berth_b(overdredge: 0.5)] }
  var deep = Desk.on(fixtures.open_water(10.2), design)
  expect deep.press("").contains("*{"+".repeat(19)}*")

  var shallow = Desk.on(fixtures.open_water(), design)
  expect shallow.press("").contains("*{"#".repeat(19)}*")
}

test "a floor whose mud is too thin is deep enough, on the map and under the cursor" {
  var desk = Desk.on(fixtures.open_water(9.9), fixtures.berth_with_least(0.1))
  screen = desk.press("g100 75\r")
  expect screen.contains("*{"#".repeat(19)}*")
  expect screen.contains("bed 9.9  dig 0.1  design 10.0 (B)\n")

  thin = desk.press("i0.101\r")
  expect thin.contains("*{"_".repeat(19)}*") and not thin.contains("#")
  expect thin.contains("bed 9.9  design 10.0 (B)\n")
}

test "a limit's undercut is marked on the map, though it's smaller than a pixel" {
  var desk = Desk.on(fixtures.open_water(), fixtures.allowance_by_quay(117))
  expect desk.press("").count("!") == 1
}
