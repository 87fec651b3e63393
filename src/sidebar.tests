import random
import ./app { App }
import ./design { Design }
import ./desk { Desk }
import ./fixtures {
  allowing, bed, berth, five_berths, long_and_short_numbers, pocket_by_quay, quay, shore,
}
import ./model
import ./reading { squeezed }

fn pairs_warned_of(project: Project) -> Size {
  undercuts =
    fixtures.estimate_in(project).undercuts + fixtures.estimate_in(project).limit_undercuts
  Set.of(undercuts.map(found => (found.cut, found.quay))).size
}

// The summary

test "the sidebar has the total, the unsurveyed cells and the warning" {
  var desk = Desk.new(pocket_by_quay())
  screen = squeezed(desk.press(""))

  // The exact solid is 23,323 m³, less 400 that's unsurveyed. Cells of 2 m make it 1 more.
  expect screen.contains("Mud to dig 22,924 m³") and screen.contains("Unsurveyed 25 cells")
  expect screen.contains("9.0 m 1:3 spread 11.4 m") and screen.contains("Pocket undercuts Pier")
}

test "the sidebar counts all that's unsurveyed, and all the warnings" (seed: u64) {
  var rng = random.new(seed)
  harbor = model.random_harbor(edit rng)
  project = Project.new(harbor.survey(), harbor.design)
  var desk = Desk { app: App.new(project), session: ui.Session.new((40, 40)) }
  screen = squeezed(desk.press(""))
  cells = fixtures.estimate_in(project).tallies.sum(tally => tally.unsurveyed_cells)
    + fixtures.estimate_in(project).overdredge.sum(extra => extra.unsurveyed_cells)
  expect screen.contains("Unsurveyed {cells} cell")

  text = report.full(project.survey.value, project.design, fixtures.estimate_in(project))
  strays = text.count("runs off")
  expect screen.contains("Off the survey's edge {strays} cut") == (strays > 0)
  expect screen.contains("press t") == text.contains("no land height is set")

  rough = text.count("too narrow")
  expect screen.contains("Rough figures {rough} cut") == (rough > 0)

  warnings = pairs_warned_of(project)
  expect screen.contains(" {warnings} warning") == (warnings > 0)
}

test "the sidebar's unsurveyed cells and cuts off the edge take in the limits" {
  var desk = Desk.on(shore(), fixtures.allowance_by_quay(141))
  screen = squeezed(desk.press("t6.5\r"))
  expect screen.contains("Unsurveyed 800 cells") and screen.contains("Off the survey's edge 1 cut")
}

test "the sidebar has the overdredge and the allowance, and the status line has its thickness" {
  var desk = Desk.on(fixtures.open_water(), Design { cuts: [fixtures.berth_b(overdredge: 0.5)] })
  screen = squeezed(desk.press("g100 75\r"))
  expect screen.contains("Mud to dig 11,876 m³") and screen.contains("Overdredge 3,571 m³")
  expect screen.contains("allowance 0.5 m")
  expect screen.contains("bed 8.0 dig 2.0 overdredge 0.5 design 10.0 (B)")
  expect desk.press("g100 106.9\r").contains("bed 8.0  overdredge 0.2\n")
  expect desk.press("g100 107.5\r").contains("bed 8.0\n")
}

test "the sidebar and the report's page give the least thickness, unless it's 0" {
  var desk = Desk.on(fixtures.open_water(), fixtures.berth_with_least(0))
  expect not desk.press("").contains("thick")
  screen = squeezed(desk.press("i0.5\r"))
  expect screen.contains("Mud to dig 11,664 m³") and screen.contains("Least thickness 0.5 m")
  expect screen.contains("spread 4.2 m")
  expect desk.press("r").contains("Mud under 0.5 m thick isn't required.")
}

// The list

test "the sidebar and the status line give each of many cuts its own figures" {
  var desk = Desk { ..Desk.new(five_berths()), session: ui.Session.new((80, 40)) }
  screen = squeezed(desk.press(""))
  expect screen.contains("Mud to dig 1,500 m³")
  expect screen.contains("1 warning") and screen.contains("B4 undercuts Near")
  for at in 1..=5 {
    expect screen.contains("{at} B{at} {100 * at} ")
    expect desk.press("g{30 * at - 5} 25\r").contains("dig {at}.0  design {5 + at}.0 (B{at})")
  }
}

test "the sidebar says out for spread if a cut's numbers need the room" {
  var desk = Desk.on(fixtures.open_water(), long_and_short_numbers())
  screen = squeezed(desk.press(""))
  expect screen.contains("10.125 m 1:12.25 out 26.0 m")
    and screen.contains("9.0 m 1:2 spread 1.4 m")
}

test "a cut's row is bold and red if its limit undercuts a quay, and plain if nothing does" {
  overdredge: units.Allowance = each(0.5, 0)
  cut = fixtures.berth_b(overdredge)
  var desk = Desk.on(fixtures.open_water(), Design { cuts: [cut], quays: [fixtures.quay_q(117)] })
  screen = desk.press("\t")
  expect screen.lines().any(row => row.contains("= Q") and row.contains("strip 10 m"))

  style = if overdredge > 0 { Style { color: :red, bold: true } } else { Style {} }
  runs = desk.frame(:glyphs).runs().first_where(row => row.any(run => run.text.contains("1 B")))
    else panic("B has a row")
  for text in ["1 B", "11,876"] {
    expect runs.first_where(run => run.text.contains(text))?.style == style
  }
}

// The warnings

test "each warning is listed, and marked on the map though it's smaller than a pixel" {
  design = five_berths().adding(:quay(quay("Post", [(51, 21), (52, 21)], 0.1)))
  var desk = Desk { ..Desk.new(design), session: ui.Session.new((80, 40)) }
  screen = desk.press("")
  expect screen.contains("B2 undercuts Post") and screen.contains("B4 undercuts Near")

  // This deletes Near, which is wide enough to show by itself.
  expect desk.press("\x1b[Z\x1b[Zd").count("!") == 1
}

test "a cut and a quay are one warning, which says so if only the limit causes it" {
  var near = Desk.on(fixtures.open_water(), fixtures.allowance_by_quay(113))
  screen = near.press("")
  expect screen.contains("1 warning") and screen.count("B undercuts Q") == 1
  expect not screen.contains("With overdredge")

  var far = Desk.on(fixtures.open_water(), fixtures.allowance_by_quay(117))
  expect far.press("").contains("1 warning")
  expect far.press("").contains("With overdredge, B undercuts Q")
}

// B's limit undercuts Q, and A undercuts P.
fn two_berths_by_quays() -> Design {
  fixtures.allowance_by_quay(117)
    .adding(:cut(berth("A", (50, 20), (150, 30), 10, 3)))
    .adding(:quay(quay("P", [(20, 10), (180, 10)], 5)))
}

// Returns the rows at the foot of the sidebar, from the count of warnings on.
fn warnings_in(screen: Str) -> List<Text> {
  rows = screen.lines()[..22].map(row => {
    beside_map = row.char_list().split_off(min(80 - width, row.char_count()))
    "{beside_map.map(char => "{char}").join("").trim()}"
  })

  first = rows.find_where(row => row.contains("warning")) else panic("there's no warning")
  rows[first..].filter(row => not row.is_empty())
}

test "the sidebar lists the cuts' own warnings before their limits'" {
  var desk = Desk.on(fixtures.open_water(), two_berths_by_quays())
  expect warnings_in(desk.press(""))
    == ["2 warnings (r for details)", "A undercuts P", "With overdredge, B undercuts Q"]
}

test "a cut that may undercut a quay keeps its own warning, though its limit surely does" {
  survey = bed(200, 2, (_, y) => if y < 110 { 8 } else { none })
  var desk = Desk.on(survey, two_berths_by_quays())
  expect warnings_in(desk.press(""))
    == ["2 warnings (r for details)", "B may undercut Q", "A undercuts P"]
  expect desk.press("r").contains("  With overdredge, B undercuts Q: up to 0.167 m dug")
}

test "an undercut that's too thin to dig is still in the sidebar and marked on the map" {
  design = Design { ..fixtures.allowance_by_quay(117), least_thickness: 1 }
  var desk = Desk.on(fixtures.open_water(), design)
  screen = desk.press("")
  expect screen.contains("With overdredge, B undercuts Q") and screen.count("!") == 1
}

// Being short of rows

test "warnings don't crowd out the depth and slope that are being changed" {
  design = five_berths().adding(:quay(quay("Wide", [(0, 0), (200, 0)], 50)))
  var desk = Desk.new(design.adding(:cut(berth("Edge", (0, 90), (9, 99), 6, 1))))
  expect desk.press("xK\r]").contains("6.1 m 1:0.01")
}

test "all the notices at once don't hide the cut's numbers, or that there's an undercut" {
  design = five_berths().adding(:quay(quay("Wide", [(0, 0), (200, 0)], 50)))
  var desk = Desk.new(design.adding(:cut(berth("Edge", (0, 90), (9, 99), 6, 1))))
  screen = desk.press("xK\r\t\t\t")
  for notice in ["Off the survey's edge", "press t", "Rough figures"] {
    expect screen.contains(notice)
  }

  expect screen.contains("4 B4") and screen.contains("9.0 m 1:0.01")
  expect screen.contains("6 warnings") and screen.contains("B1 undercuts Wide")
}

test "all the notices at once don't hide the allowance, or that a limit undercuts" {
  design = fixtures.allowance_by_quay(117)
    .adding(:cut(allowing(berth("Edge", (0, 20), (9, 29), 6, 1), 0.25)))
    .adding(:quay(quay("Ashore", [(9, 190), (99, 190)], 1)))
  var desk = Desk.on(shore(), design)
  least = each("0", "0.101")
  screen = desk.press("i{least}\rxK\r\t")
  expect screen.contains("Least thickness        0.101 m") == (least != "0")
  for notice in ["Overdredge", "Off the survey's edge", "press t", "Rough figures"] {
    expect screen.contains(notice)
  }

  expect screen.contains("2 Edge") and screen.contains("6.0 m 1:1")
  expect screen.contains("allowance 0.25 m")
  expect screen.contains("1 warning") and screen.contains("With overdredge, B undercuts Q")
}

test "at 80 by 24 with a section, any harbor shows the selected cut's numbers" (seed: u64) {
  var rng = random.new(seed)
  harbor = model.random_harbor(edit rng)
  project = Project.new(harbor.survey(), harbor.design)
  selected = rng.below(harbor.design.cuts.size)
  app = App { ..App.new(project), selected, section: model.random_line(edit rng) }
  var desk = Desk { app, session: ui.Session.new((80, 24)) }
  (screen, cut) = (desk.press(""), harbor.design.cuts[selected])
  expect screen.contains("{selected + 1} {cut.name}")
  expect screen.contains("{units.depth_text(cut.depth)} m {units.slope_text(cut.slope)}")
  if harbor.design.cuts.any(other => other.overdredge != 0) {
    rows = screen.lines()
    first =
      rows.find_where(row => row.contains("{selected + 1} {cut.name}")) else panic("it's shown")
    expect rows[first + 2].contains(" allowance {units.depth_text(cut.overdredge)} m")
  } else {
    expect not screen.lower_ascii().contains("over") and not screen.contains("allowance")
  }

  expect screen.contains("Least thickness") == (harbor.design.least_thickness > 0)
  warnings = pairs_warned_of(project)
  expect screen.contains(" {warnings} warning") == (warnings > 0)
}
