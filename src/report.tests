import ./fixtures { bed, berth, channel, level_bed, quay }

fn report_on(survey: Survey, design: Design) -> Text {
  full(survey, design, Estimate.of(survey, design))
}

test "the report has volumes by area, undercuts and unsurveyed cells" {
  survey = bed(200, 2, (x, y) => if 100 <= x < 110 and 20 <= y < 24 { none } else { 5 })
  design = Design {
    cuts: [
      berth("Pocket", (50, 80), (150, 120), 9, 3),
      channel("Approach", [(100, 0), (100, 80)], 20, 7.5, 2.5),
    ],
    quays: [
      quay("North quay", [(0, 140), (200, 140)], 11),
      quay("Pier", [(120, -5), (150, -5)], 2),
    ],
  }

  // The approach's floor is 4,000, less 100 unsurveyed and 200 under the pocket's slope.
  expect report_on(survey, design) == """
    Area       Depth  Slope   Floor  Sides   Total    Dug  Spread
                   m             m³     m³      m³     m²       m
    Pocket       9.0    1:3  16,000  7,073  23,073  7,600    11.4
    Approach     7.5  1:2.5   3,700  1,136   4,836  2,344     5.0
    All areas                19,700  8,209  27,909  9,944    11.4

    Protected strips
      Pocket undercuts North quay: up to 1 m dug in the strip near E 45.0 N 129.0.
      Approach may undercut Pier: its slope reaches unsurveyed ground in the strip.

    Unsurveyed, and not in the volumes
      Approach: 10 cells, 40 m²
      Approach: runs off the edge of the survey

    """
}

test "an empty design has nothing to dig" {
  text = report_on(level_bed(), Design {})
  expect text.lines()[2].words().list() == ["All", "areas", "0", "0", "0", "0", "0.0"]
  expect text.contains("None is drawn.") and not text.contains("above datum")
}

test "a slope that could pass any edge of the grid is reported" {
  (x, y) = each((29, 95), (161, 95), (95, 29), (95, 161))
  text = report_on(level_bed(), Design { cuts: [berth("B", (x, y), (x + 10, y + 10), 10, 3)] })
  expect text.contains("B: runs off")
}

test "one that stops at the edges isn't" {
  text = report_on(level_bed(), Design { cuts: [berth("B", (30, 30), (170, 170), 10, 3)] })
  expect not text.contains("runs off")
}

test "a survey that looks upside down is doubted" {
  expect report_on(bed(20, 1, (_, _) => -5), Design {}).contains("--elevations")
}

test "the table adds up, though its figures are rounded" {
  // Each cut has 0.6 m³ on its floor, and no cell on its sides.
  cuts = [berth("A", (9, 9), (10, 10), 5.6, 0.1), berth("B", (19, 9), (20, 10), 5.6, 0.1)]
  text = report_on(level_bed(), Design { cuts })
  expect text.lines()[2..5].map(row => row.words().list().join(" "))
    == ["A 5.6 1:0.1 1 0 1 1 0.0", "B 5.6 1:0.1 1 0 1 1 0.0", "All areas 2 0 2 2 0.0"]
}
