import random
import ./ascii_grid
import ./design { Berth, Channel, Corner, Cut }
import ./fixtures {
  allowance_by_quay, allowing, bed, berth, berth_by_shore, berth_b, berth_with_least, channel,
  half_clear, level_bed, open_water, quay, shore,
}
import ./geometry { Point }
import ./model { Harbor }
import ./reading { figures_of, lines_under, row_of, squeezed }
import ./survey { Grid }

fn report_on(survey: Survey, design: Design) -> Text {
  full(survey, design, Estimate.of(survey, design))
}

fn report_with_land(survey: Survey, land_height: units.Height?) -> Text {
  report_on(survey, Design { ..berth_by_shore(), land_height })
}

// The whole report

test "the report has volumes by area, undercuts and unsurveyed cells" {
  survey = bed(200, 2, (x, y) => if 100 <= x < 110 and 20 <= y < 24 { none } else { 5 })
  design = Design {
    cuts: [
      berth("Pocket", (50, 80), (150, 120), 9, 3),
      channel("Approach", [(100, 0), (100, 80)], 20, 7.5, 2.5),
    ],
    quays: [
      quay("North quay", [(0, 140), (200, 140)], 11),
      quay("Pier", [(120, -5), (150, -5)], 2),
    ],
  }

  // The approach's floor is 4,000, less 100 unsurveyed and 200 under the pocket's slope.
  expect report_on(survey, design) == """
    Area       Depth  Slope   Floor  Sides   Total    Dug  Spread
                   m             m³     m³      m³     m²       m
    Pocket       9.0    1:3  16,000  7,073  23,073  7,600    11.4
    Approach     7.5  1:2.5   3,700  1,136   4,836  2,344     5.0
    All areas                19,700  8,209  27,909  9,944    11.4

    Protected strips
      Pocket undercuts North quay: up to 1 m dug in the strip near E 49.0 N 129.0.
      Approach may undercut Pier: its slope reaches unsurveyed ground in the strip.
      North quay: its strip isn't fully surveyed, and no land height is set.
      Pier: its strip isn't fully surveyed, and no land height is set.

    Unsurveyed, and not in the volumes
      Approach: 10 cells, 40 m²
      Approach: runs off the edge of the survey

    Grid read as depths: soundings from 5.0 to 5.0 m deep.

    """
}

test "an allowance adds a second table, and leaves the first as it was" {
  expect report_on(open_water(), Design { cuts: [berth_b(overdredge: 0.5)] }) == """
    Area       Depth  Slope   Floor  Sides   Total    Dug  Spread
                   m             m³     m³      m³     m²       m
    B           10.0    1:3  10,000  1,876  11,876  6,928     5.8
    All areas                10,000  1,876  11,876  6,928     5.8

    Overdredge
    Area       Allowance  Beneath  Elsewhere  Maximum  Spread
                       m       m³         m³       m³       m
    B                0.5    3,464        107   15,447     7.1
    All areas               3,464        107   15,447     7.1

    Protected strips
      None is drawn.

    Unsurveyed, and not in the volumes
      None.

    Grid read as depths: soundings from 8.0 to 8.0 m deep.

    """
}

test "an empty design has nothing to dig" {
  text = report_on(level_bed(), Design {})
  expect text.lines()[2].words().list() == ["All", "areas", "0", "0", "0", "0", "0.0"]
  expect text.contains("None is drawn.") and not text.contains("above datum")
}

fn start_of_warning(found: Undercut) -> Text {
  said = match found.intrusion.bite {
    some(bite) => "undercuts Quay {found.quay}: up to {F64(bite.mud) / 1000.0} m dug"
    none => "may undercut Quay {found.quay}: "
  }

  "Cut {found.cut} {said}"
}

test "any harbor's report has every warning and every unsurveyed cell" (seed: u64) {
  var rng = random.new(seed)
  harbor = model.random_harbor(edit rng)
  (survey, design) = (harbor.survey(), harbor.design)
  estimate = Estimate.of(survey, design)
  text = full(survey, design, estimate)
  warnings = estimate.undercuts.size + estimate.limit_undercuts.size
  expect text.count("undercut") == warnings
  expect text.contains("No cut enters one.") == (warnings == 0)
  for found in estimate.undercuts { expect text.contains("  {start_of_warning(found)}") }
  for found in estimate.limit_undercuts {
    expect text.contains("  With overdredge, {start_of_warning(found)}")
  }

  for at, extra in estimate.overdredge {
    cells = extra.unsurveyed_cells
    expect text.contains("  With overdredge, Cut {at}: {cells} more cell") == (cells > 0)
  }

  for at, tally in estimate.tallies {
    cells = tally.unsurveyed_cells
    expect text.contains("  Cut {at}: {cells} cell") == (cells > 0)
  }
}

// The table of required mud

test "the table adds up, though its figures are rounded" {
  // Each cut has 0.6 m³ on its floor, and no cell on its sides.
  cuts = [berth("A", (9, 9), (10, 10), 5.6, 0.1), berth("B", (19, 9), (20, 10), 5.6, 0.1)]
  text = report_on(level_bed(), Design { cuts })
  expect text.lines()[2..5].map(row => squeezed(row))
    == ["A 5.6 1:0.1 1 0 1 1 0.0", "B 5.6 1:0.1 1 0 1 1 0.0", "All areas 2 0 2 2 0.0"]
}

test "any harbor's table has each cut's own figures, and adds them up" (seed: u64) {
  var rng = random.new(seed)
  harbor = model.random_harbor(edit rng)
  (survey, design, area) = (harbor.survey(), harbor.design, harbor.cell_size * harbor.cell_size)
  estimate = Estimate.of(survey, design)
  text = full(survey, design, estimate)
  var all_floor = 0.0, all_sides = 0.0, all_dug = 0.0, furthest = 0.0
  for at, cut in design.cuts {
    tally = estimate.tallies[at]
    [floor, sides, total, dug, out] = figures_of(text, cut.name) else panic("five figures")
    expect floor.is_near(F64(tally.floor_mud) / 1000.0 * area, 0.5001)
    expect sides.is_near(F64(tally.slope_mud) / 1000.0 * area, 0.5001) and total == floor + sides
    expect dug.is_near(F64(tally.dug_cells) * area, 0.5)
    expect out.is_near(F64(tally.spread) / 1000.0, 0.0501)
    all_floor += floor
    all_sides += sides
    all_dug += F64(tally.dug_cells) * area
    furthest = max(furthest, out)
  }

  expect figures_of(text, "All areas")
    == [all_floor, all_sides, all_floor + all_sides, all_dug.round(), furthest]
}

test "the thin edge of a side isn't required" {
  expect figures_of(report_on(open_water(), berth_with_least(0.5)), "B")
    == [10_000.0, 1664.0, 11_664.0, 6264.0, 4.2]
  expect figures_of(report_on(open_water(), berth_with_least(0)), "B")[2] == 11_876.0
}

test "mud of exactly the least thickness counts in full" {
  expect figures_of(report_on(open_water(9.9), berth_with_least(0.1)), "B")[2..4] == [500.0, 5000.0]
  expect figures_of(report_on(open_water(9.9), berth_with_least(0.101)), "B") == [0.0; 5]
}

test "the least thickness is measured down to the cut that governs" {
  design = berth_with_least(0.1).adding(:cut(berth("A", (50, 50), (150, 100), 10.06, 3)))
  text = report_on(open_water(9.94), design)
  expect figures_of(text, "A")[2] == 600.0 and figures_of(text, "B")[2] == 0.0
}

test "the line after the first table gives the least thickness, if there is one" {
  (least, figure): (units.LeastThickness, Str) = each((0.5, "0.5"), (0.001, "0.001"), (1, "1"))
  allowance: units.Allowance = each(0, 0.3)
  lines = report_on(open_water(), berth_with_least(least, allowance)).lines()
  expect lines[3].starts_with("All areas")
  expect lines[4] == "Mud under {figure} m thick isn't required." and lines[5] == ""
  expect not report_on(open_water(), berth_with_least(0, allowance)).contains("thick")
}

// The table of overdredge

test "overdredge where nothing has to be dug is elsewhere" {
  (depth, row): (units.Depth, Str) =
    each((10.2, "0.5 0 1,500 1,500 0.0"), (10, "0.5 0 2,601 2,601 1.4"), (10.5, "0.5 0 0 0 0.0"))
  text = report_on(open_water(depth), Design { cuts: [berth_b(overdredge: 0.5)] })
  expect figures_of(text, "B")[2] == 0.0 and row_of(text, "B", :overdredge) == row
}

fn report_with_rival(overdredge: units.Allowance) -> Text {
  rival = allowing(berth("A", (50, 50), (150, 100), 9.8, 3), overdredge)
  report_on(open_water(), Design { cuts: [berth_b(overdredge: 0.5), rival] })
}

test "the deepest limit gets the overdredge, even beneath another cut's mud" {
  text = report_with_rival(1)
  expect figures_of(text, "B")[2] == 11_876.0 and figures_of(text, "A")[2] == 0.0
  expect row_of(text, "B", :overdredge) == "0.5 0 0 11,876 5.8"
  expect row_of(text, "A", :overdredge) == "1.0 5,542 310 5,852 7.6"
  expect row_of(text, "All areas", :overdredge) == "5,542 310 17,728 7.6"
}

test "of limits that tie, the first gets the overdredge" {
  text = report_with_rival(0.7)
  expect row_of(text, "B", :overdredge) == "0.5 3,464 107 15,447 7.1"
  expect row_of(text, "A", :overdredge) == "0.7 0 0 0 0.0"
}

test "a thin skin over a thick allowance goes with it, under Elsewhere" {
  text = report_on(half_clear(), berth_with_least(0.1, overdredge: 0.3))
  expect figures_of(text, "B") == [1250.0, 50.0, 1300.0, 2800.0, 1.0]
  expect row_of(text, "B", :overdredge) == "0.3 840 878 3,018 1.4"
}

test "overdredge is tested from the bed down to the limit, and not by its own thickness" {
  thin = report_on(open_water(10.25), berth_with_least(0.1, overdredge: 0.3))
  expect row_of(thin, "B", :overdredge) == "0.3 0 0 0 0.0"

  thick = report_on(open_water(9.8), berth_with_least(0.1, overdredge: 0.05))
  expect figures_of(thick, "B")[2] == 1000.0
  expect row_of(thick, "B", :overdredge) == "0.05 250 0 1,250 0.0"
}

test "any harbor with an allowance has a row of overdredge for each cut, and adds them up" (
  seed: u64,
) {
  var rng = random.new(seed)
  harbor = model.random_harbor(edit rng)
  (survey, design, area) = (harbor.survey(), harbor.design, harbor.cell_size * harbor.cell_size)
  estimate = Estimate.of(survey, design)
  text = full(survey, design, estimate)
  if design.cuts.all(cut => cut.overdredge == 0) {
    expect not text.lower_ascii().contains("overdredge")
    return
  }

  var all = [0.0; 4]
  for at, cut in design.cuts {
    (extra, required) = (estimate.overdredge[at], figures_of(text, cut.name))
    [allowance, beneath, elsewhere, maximum, out] =
      figures_of(text, cut.name, :overdredge) else panic("five figures")
    expect allowance == F64(cut.overdredge) and maximum == required[2] + beneath + elsewhere
    expect beneath.is_near(F64(extra.beneath) / 1000.0 * area, 0.5001)
    expect elsewhere.is_near(F64(extra.elsewhere) / 1000.0 * area, 0.5001)
    expect out.is_near(max(F64(extra.spread) / 1000.0, required[4]), 0.0501)
    all = [all[0] + beneath, all[1] + elsewhere, all[2] + maximum, max(all[3], out)]
  }

  expect figures_of(text, "All areas", :overdredge) == all
}

// Protected strips

test "a warning says if there may be more digging than it can measure" {
  survey = bed(200, 1, (x, y) => if x > 100 and y >= 125 { none } else { 5 })
  design = Design {
    cuts: [berth("B", (50, 80), (150, 120), 9, 3)],
    quays: [quay("Q", [(0, 140), (200, 140)], 11)],
  }

  expect report_on(survey, design).contains(
    "B undercuts Q: up to 1 m dug in the strip near E 49.5 N 129.5, and maybe more where it's unsurveyed."
  )
}

fn warnings_with_quay_at(north: Meters) -> List<Text> {
  lines_under(report_on(open_water(), allowance_by_quay(north)), "Protected strips")
}

test "a limit is checked against a strip just as a cut is, and gets its own line" {
  [only] = warnings_with_quay_at(117) else panic("one line")
  expect only.starts_with("With overdredge, B undercuts Q: up to 0.167 m dug in the strip near")
  expect warnings_with_quay_at(117.5) == ["No cut enters one."]

  [required, further] = warnings_with_quay_at(113) else panic("two lines")
  expect required.starts_with("B undercuts Q: up to 1 m dug")
  expect further.starts_with("With overdredge, B undercuts Q: up to 1.5 m dug")
}

test "a limit is named though it gets no mud, and a cut with no allowance has just one line" {
  design = allowance_by_quay(117).adding(:cut(berth("Deep", (50, 50), (150, 100), 12, 3)))
  text = report_on(open_water(), design)
  expect row_of(text, "B", :overdredge) == "0.5 0 0 0 0.0"
  expect lines_under(text, "Protected strips").map(line => "{line.cut(':').0}")
    == ["Deep undercuts Q", "With overdredge, B undercuts Q"]
}

test "a cut or a limit that enters a strip is named, though its mud there is too thin to dig" {
  north: Meters = each(115.5, 117)
  text = report_on(open_water(), Design { ..allowance_by_quay(north), least_thickness: 1 })
  expect text.contains("B undercuts Q: up to 0.167 m dug")
  expect lines_under(text, "Protected strips") == warnings_with_quay_at(north)
}

const no_land_height = "its strip isn't fully surveyed, and no land height is set."

test "a strip that wasn't sounded isn't cleared without a word" {
  text = report_with_land(shore(), none)
  expect figures_of(text, "B")[..2] == [10_000.0, 1876.0]
  expect text.ends_with("""
    Protected strips
      No cut enters one.
      Q: {no_land_height}

    Unsurveyed, and not in the volumes
      None.

    Grid read as depths: soundings from 8.0 to 8.0 m deep.

    """)
  expect not report_with_land(shore(land: -3), none).contains("land height")
  expect not report_with_land(shore(), 0).contains("land height")
}

test "no strip in any harbor has unsurveyed ground in silence, or is doubted without any" (
  seed: u64,
) {
  var rng = random.new(seed)
  harbor = model.random_harbor(edit rng)
  text = report_on(harbor.survey(), harbor.design)
  if harbor.design.land_height is not none {
    expect text.contains("at most {harbor.top().abs()} m above")
      and not text.contains(no_land_height)
    return
  }

  for wall in harbor.design.quays {
    if text.contains("{wall.name}: {no_land_height}") {
      expect harbor.centers_around(wall).any(center => {
        harbor.bed_at(center) is none
          and model.from_strip(wall, center) <= harbor.cell_size * model.half_diagonal
      })
    } else {
      expect model.probes(edit rng, wall).all(point => harbor.bed_at(point) is not none)
    }
  }
}

// Unsurveyed ground

test "a floor that dries doesn't pass as safe on unsurveyed ground" {
  // Only the water was sounded. The berth runs ashore, into the strip and off the grid.
  survey = bed(200, 5, (_, y) => if y >= 100 { none } else { 2 })
  design = Design {
    cuts: [berth("B", (50, 80), (250, 150), each(0, -1), 3)],
    quays: [quay("Q", [(0, 150), (200, 150)], 10)],
  }

  text = report_on(survey, design)
  expect text.contains("B may undercut Q")
  expect text.contains("B: 300 cells") and text.contains("B: runs off")
}

test "the unsurveyed ground that only a limit reaches is listed as more" {
  low = report_on(shore(), Design { ..allowance_by_quay(141), land_height: 0 })
  expect lines_under(low, "Protected strips")
    == ["With overdredge, B may undercut Q: its slope reaches unsurveyed ground in the strip."]
  expect lines_under(low, "Unsurveyed") == [
    "With overdredge, B: 56 more cells, 224 m²",
    "Unsurveyed ground is taken to be at most 0 m above datum.",
  ]

  high = report_on(shore(), Design { ..allowance_by_quay(141), land_height: 6.5 })
  expect lines_under(high, "Unsurveyed") == [
    "B: 768 cells, 3,072 m²",
    "With overdredge, B: 32 more cells, 128 m²",
    "With overdredge, B: runs off the edge of the survey",
    "Unsurveyed ground is taken to be at most 6.5 m above datum.",
  ]
}

test "the cuts' unsurveyed ground is listed in their order, and then their limits'" {
  cuts = [
    allowing(berth("West", (40, 50), (80, 110), 10, 3), 0.5),
    allowing(berth("East", (140, 50), (180, 110), 10, 3), 0.5),
  ]
  expect lines_under(report_on(shore(), Design { cuts }), "Unsurveyed") == [
    "West: 180 cells, 720 m²",
    "East: 179 cells, 716 m²",
    "East: runs off the edge of the survey",
    "With overdredge, West: 40 more cells, 160 m²",
    "With overdredge, East: 38 more cells, 152 m²",
  ]
}

test "the sides are carried up to the land's height, with the same volumes" {
  (low, just_in) = (report_with_land(shore(), 0.3), report_with_land(shore(), 0.4))
  expect low.contains("No cut enters one.")
    and low.ends_with(
      "volumes\n  None.\n  Unsurveyed ground is taken to be at most 0.3 m above datum.\n"
        + "\nGrid read as depths: soundings from 8.0 to 8.0 m deep.\n"
    )
  expect just_in.contains("B may undercut Q") and just_in.contains("B: 54 cells")

  high = report_with_land(shore(), 7)
  expect high.contains("B: 800 cells") and high.contains("B: runs off the edge")
  for text in [low, just_in, high] { expect figures_of(text, "B")[..2] == [10_000.0, 1876.0] }
}

test "the height that's reported is the highest of datum, the soundings and the land's" {
  knoll = bed(200, 2, (x, y) => if (x, y) == (0, 0) { -3 } else if y < 130 { 8 } else { none })
  text = report_with_land(knoll, 0.3)
  expect text.contains("B: 274 cells") and text.contains("at most 3 m above")
  expect report_with_land(shore(), 0).contains("at most 0 m above")
  expect not report_with_land(knoll, none).contains("at most")
}

test "a slope that could pass any edge of the grid is reported" {
  (x, y) = each((29, 95), (161, 95), (95, 29), (95, 161))
  text = report_on(level_bed(), Design { cuts: [berth("B", (x, y), (x + 10, y + 10), 10, 3)] })
  expect text.contains("B: runs off")
}

test "a slope that stops at the grid's edges isn't said to run off" {
  text = report_on(level_bed(), Design { cuts: [berth("B", (30, 30), (170, 170), 10, 3)] })
  expect not text.contains("runs off")
}

// The deepest that the cut is at the grid's edge, looking every 20 cm, or beyond it.
fn depth_off_grid(harbor: Harbor, cut: Cut) -> F64 {
  Point { x: west, y: south } = harbor.south_west
  east = west + F64(harbor.rows[0].size) * harbor.cell_size
  north = south + F64(harbor.rows.size) * harbor.cell_size
  first = match cut.floor {
    :channel(channel) => model.spots(channel.center_line)[0]
    :berth(berth) => model.spots(berth.outline)[0]
  }

  if not (west < first.x < east and south < first.y < north) { return F64(cut.depth) }
  edge = [(west, south), (east, south), (east, north), (west, north), (west, south)].map(
    ((x, y)) => Point { x, y }
  )
  model.walk(edge, 0.2).map(point => model.depth_at(cut, point)).max() else panic("it has points")
}

test "in any harbor, just the cuts and limits that could reach off the grid are said to" (
  seed: u64,
) {
  var rng = random.new(seed)
  harbor = model.random_harbor(edit rng)
  text = report_on(harbor.survey(), harbor.design)
  for cut in harbor.design.cuts {
    is_listed = text.contains("  {cut.name}: runs off")
    is_limit_listed = text.contains("  With overdredge, {cut.name}: runs off")
    expect not (is_listed and is_limit_listed)
    for (dug, is_said) in [(cut, is_listed), (model.limit_of(cut), is_listed or is_limit_listed)] {
      (depth, floor) = (depth_off_grid(harbor, dug), F64(dug.depth))
      if is_said {
        expect depth - min(harbor.top(), floor) > -0.1 / F64(cut.slope) - model.rounding
      } else {
        expect depth - harbor.top() < model.rounding and depth < floor
      }
    }
  }
}

// Rough figures

fn report_on_coarse_cells(take cuts: List<Cut>) -> Text {
  report_on(bed(200, 10, (_, _) => 5), Design { cuts })
}

const coarse_ending = "\nGrid read as depths: soundings from 5.0 to 5.0 m deep.\n"

fn trench(width: units.Width) -> Cut { channel("T", [(20, 100), (180, 100)], width, 8, 1) }

test "a channel that's under five cells wide is called rough" {
  expect figures_of(report_on_coarse_cells([trench(4)]), "T")[2] == 0.0
  expect report_on_coarse_cells([trench(each(4, 49.999))])
    .ends_with("\n\nRough figures\n  T: too narrow for 10 m cells\n{coarse_ending}")
  expect not report_on_coarse_cells([trench(50)]).contains("Rough figures")
}

test "a channel whose whole center line is under five cells long is called rough" {
  short: List<(Int, Int)> = each([(100, 98), (100, 102)], [(100, 70), (100, 100), (119, 100)])
  expect report_on_coarse_cells([channel("T", short, 160, 8, 1)])
    .ends_with("\n\nRough figures\n  T: too narrow for 10 m cells\n{coarse_ending}")

  bent = channel("T", [(100, 70), (100, 100), (120, 100)], 160, 8, 1)
  expect not report_on_coarse_cells([bent]).contains("Rough figures")
}

test "a berth is called rough by its area over its greatest span, in the design's order" {
  cuts = [
    trench(4),
    berth("Wide", (40, 40), (160, 130), 8, 1),
    berth("B", (40, 40), (160, 90), 8, 1),
  ]
  expect report_on_coarse_cells(cuts).ends_with(
    "Rough figures\n  T: too narrow for 10 m cells\n  B: too narrow for 10 m cells\n{coarse_ending}"
  )
}

test "in any harbor, just the cuts under five cells wide or long are called rough" (seed: u64) {
  var rng = random.new(seed)
  cell_size = F64(rng.between(1, 250)) / 100.0
  harbor = Harbor { ..model.random_harbor(edit rng), cell_size }
  narrow = harbor.design.cuts.filter(cut => model.is_rough(cut.floor, cell_size))
  text = report_on(harbor.survey(), harbor.design)
  expect text.contains("Rough figures") == not narrow.is_empty()
  expect text.lines().filter(line => line.contains("too narrow")).join("\n")
    == narrow.map(cut => "  {cut.name}: too narrow for {cell_size} m cells").join("\n")
}

type Span = Int where 1 <= it <= 100

test "wherever a rectangle lies on the cells, its volume is about right or it's called rough" (
  corner: (Span, Span),
  sides: (Span, Span),
) {
  cut = berth("B", corner, (corner.0 + sides.0, corner.1 + sides.1), 6, 0.01)
  text = report_on(bed(200, each(2, 5, 10), (_, _) => 5), Design { cuts: [cut] })

  // At five cells a side, a row more or less is a fifth, and that can happen both ways.
  share = figures_of(text, "B")[2] / F64(sides.0 * sides.1)
  expect text.contains("B: too narrow") or 0.8 * 0.8 <= share <= 1.2 * 1.2
}

test "a floor that's exactly five cells wide or long isn't rough, on any cells and anywhere" {
  (east, north): (Meters, Meters) = each((0, 0), (402_000.123, -99_000_000.007))
  for millimeters in 10..500 {
    unit = Meters.units(millimeters)

    // The triangle's area is 150 square units, and its longest side is 25 units.
    outline: design.Outline = [
      Corner { east, north },
      Corner { east: east + unit * 20, north },
      Corner { east, north: north + unit * 15 },
    ]
    center_line: design.Line = [
      Corner { east, north },
      Corner { east: east + unit * 3, north: north + unit * 4 },
      Corner { east: east + unit * 4, north: north + unit * 4 },
    ]
    cuts = [
      trench(unit * 6),
      Cut { name: "C", floor: :channel(Channel { center_line, width: 160 }), depth: 8, slope: 1 },
      Cut { name: "B", floor: :berth(Berth { outline }), depth: 8, slope: 1 },
    ]
    grid = Grid {
      columns: 1,
      rows: 1,
      west: 0.0,
      north: 0.0,
      cell_size: F64(12 * millimeters) / 10_000.0,
    }

    expect not report_on(Survey.new(grid, [5]), Design { cuts }).contains("Rough")
  }
}

// How the grid was read

test "a survey that looks upside down is doubted" {
  expect report_on(bed(20, 1, (_, _) => -5), Design {}).contains("--elevations")
}

// In millimeters. An unsurveyed cell is none.
type Cells = List<i16?> where 1 <= it.size <= 12

test "any report ends with how its grid was read, and never advises what was already done" (
  cells: Cells,
  counts_upward: Bool,
  seed: u64,
) {
  words =
    cells.map(cell => if cell is some(value) { "{Meters.units(Int(value))}" } else { "-9999" })
  grid = "ncols {cells.size}\nnrows 1\nxllcorner 0\nyllcorner 0\ncellsize 9\n{words.join(" ")}"
  survey = ascii_grid.parse(grid, if counts_upward { :elevations } else { :depths })
  var rng = random.new(seed)
  text = report_on(survey, model.random_harbor(edit rng).design)

  depths =
    cells.filter_map(cell => Meters.units(Int(try cell) * if counts_upward { -1 } else { 1 }))
  range = if depths.min() is some(least) and depths.max() is some(greatest) {
    "soundings from {depth_text(least)} to {depth_text(greatest)} m deep."
  } else {
    "no soundings."
  }

  way = if counts_upward { "elevations" } else { "depths" }
  expect text.ends_with("\n\nGrid read as {way}: {range}\n")

  is_doubted = 2 * depths.count(depth => depth < 0) > depths.size
  expect text.contains("it needs --elevations") == (is_doubted and not counts_upward)
  expect text.contains("leave out --elevations") == (is_doubted and counts_upward)
}
