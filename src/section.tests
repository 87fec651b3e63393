import ./design { Design, points }
import ./fixtures { bed, berth, channel, corners, level_bed, quay }

fn line(pairs: [(Int, Int)]) -> List<Point> { points(corners(pairs)) }

fn fairway() -> Design {
  Design {
    cuts: [channel("C", [(0, 100), (200, 100)], 40, 9, 3)],
    quays: [quay("Q", [(0, 143), (200, 143)], 0.5)],
  }
}

test "a channel's section is a trapezoid, which a skew stretches" {
  project = Project.new(level_bed(), fairway())
  trapezoid = (40.0 + 64.0) / 2.0 * 4.0
  expect measure(project, line([(50, 50), (50, 150)])).0.is_near(trapezoid, 0.05)
  expect measure(project, line([(50, 50), (150, 150)])).0.is_near(trapezoid * 2.0.sqrt(), 0.05)
  expect measure(project, line([(50, 50), (50, 100), (80, 100)])).0
    .is_near(trapezoid / 2.0 + 120.0, 0.05)
}

test "overlapping cuts are merged, and unsurveyed ground is measured apart" {
  survey = bed(200, 1, (_, y) => if 80 <= y < 85 { none } else { 5 })
  design = fairway().adding(:cut(berth("Slot", (40, 95), (60, 105), 10, 1)))
  (area, unknown) = measure(Project.new(survey, design), line([(50, 50), (50, 150)]))
  expect area.is_near(208.0 + 11.0 - 20.0, 0.05) and unknown.is_near(5.0, 0.05)
}

test "a strip that's narrower than a stretch is still seen" {
  seen = stations(Project.new(level_bed(), fairway()), line([(50, 50), (50, 150)]), 10)
  expect seen.find_where(station => station.is_protected) == 9
}
