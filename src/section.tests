import random
import ./design { Design, points }
import ./fixtures { bed, berth, channel, corners, level_bed, quay }
import ./model
import ./units { Meters }

fn line(pairs: [(Int, Int)]) -> List<Point> { points(corners(pairs)) }

fn fairway() -> Design {
  Design {
    cuts: [channel("C", [(0, 100), (200, 100)], 40, 9, 3)],
    quays: [quay("Q", [(0, 143), (200, 143)], 0.5)],
  }
}

test "a channel's section is a trapezoid, which a skew stretches" {
  project = Project.new(level_bed(), fairway())
  trapezoid = (40.0 + 64.0) / 2.0 * 4.0
  expect measure(project, line([(50, 50), (50, 150)])).required_area.is_near(trapezoid, 0.05)
  expect measure(project, line([(50, 50), (150, 150)])).required_area
    .is_near(trapezoid * 2.0.sqrt(), 0.05)
  expect measure(project, line([(50, 50), (50, 100), (80, 100)])).required_area
    .is_near(trapezoid / 2.0 + 120.0, 0.05)
}

test "overlapping cuts are merged, and unsurveyed ground is measured apart" {
  survey = bed(200, 1, (_, y) => if 80 <= y < 85 { none } else { 5 })
  design = fairway().adding(:cut(berth("Slot", (40, 95), (60, 105), 10, 1)))
  found = measure(Project.new(survey, design), line([(50, 50), (50, 150)]))
  expect found.required_area.is_near(208.0 + 11.0 - 20.0, 0.05)
    and found.unsurveyed_length.is_near(5.0, 0.05)
}

test "a strip that's narrower than a stretch is still seen" {
  seen = stations_to_show(Project.new(level_bed(), fairway()), line([(50, 50), (50, 150)]), 10)
  expect seen.find_where(station => station.is_protected) == 9
}

test "a narrow strip is seen in its own stretch, on whichever leg it's crossed" {
  there_and_back = line([(50, 50), (50, 150), (70, 150), (70, 70)])
  seen = stations_to_show(Project.new(level_bed(), fairway()), there_and_back, 20)
  for at, station in seen { expect station.is_protected == (at == 9 or at == 12) }
}

test "a section follows every leg of its line" {
  // It crosses the channel three times.
  zigzag = line([(20, 50), (20, 150), (60, 150), (60, 50), (100, 50), (100, 150)])
  expect length(zigzag) == 380.0
  expect measure(Project.new(level_bed(), fairway()), zigzag).required_area
    .is_near(3.0 * 208.0, 0.1)
}

// The model's way to go along a line: find the leg by the distances of all the bends.
fn model_point(bends: [Point], share: F64) -> Point {
  var marks: List<F64> = [0.0]
  for end in 1..bends.size {
    marks.push(marks[end - 1] + model.apart(bends[end - 1], bends[end]))
  }

  distance = share * marks[marks.size - 1]
  leg = marks.find_last_where(mark => mark <= distance) else panic("the first mark is 0")
  (from, to) = (bends[leg], bends[leg + 1])
  part = (distance - marks[leg]) / (marks[leg + 1] - marks[leg])
  Point { x: from.x + (to.x - from.x) * part, y: from.y + (to.y - from.y) * part }
}

test "any section of any harbor has the model's bed, design, limits and strips" (seed: u64) {
  var rng = random.new(seed)
  harbor = model.random_harbor(edit rng)
  (bends, count) = (model.spots(model.random_line(edit rng)), rng.between(1, 80))
  found = stations(Project.new(harbor.survey(), harbor.design), bends, count)
  expect found.size == count

  top = harbor.top()
  for at, station in found {
    point = model_point(bends, (F64(at) + 0.5) / F64(count))

    // A station on the line between two cells could be given either.
    expect [(1e-6, 1e-6), (1e-6, -1e-6), (-1e-6, 1e-6), (-1e-6, -1e-6)].any(((x, y)) => {
      harbor.bed_at(Point { x: point.x + x, y: point.y + y }) == station.bed.map(bed => F64(bed))
    })

    depth = station.level().map(level => F64(level.depth)) else top
    expect max(depth, top).is_near(max(harbor.design_depth(point), top), model.rounding)

    // Above all the known ground, only a floor has a level.
    if depth < top { expect harbor.from_floors(point) < model.rounding }
    if harbor.from_floors(point) == 0.0 { expect station.level() is not none }

    lowest = station.lowest().map(level => F64(level.depth)) else top
    expect max(lowest, top).is_near(max(harbor.limit_depth(point), top), model.rounding)
    if station.bed is some(ground) {
      (to_design, to_limit) =
        (harbor.design_depth(point) - F64(ground), harbor.limit_depth(point) - F64(ground))
      if not (harbor.is_borderline(to_design) or harbor.is_borderline(to_limit)) {
        required = harbor.worth_digging(to_design)
        further = harbor.worth_digging(to_limit) - required
        expect (F64(station.mud) / 1000.0).is_near(required, model.rounding)
        expect (F64(station.overdredge) / 1000.0).is_near(further, 2.0 * model.rounding)
      }
    }

    nearest = harbor.design.quays.map(wall => model.from_strip(wall, point)).min()
      else panic("a harbor has a quay")
    expect station.is_protected == (nearest == 0.0)
  }
}

test "a long section doesn't miss a narrow cut" {
  design = Design { cuts: [channel("T", [(20, 100), (180, 100)], 4, 8, 1)] }
  far = line([(100, 0), (100, each(200, 10_000, 20_000, 100_000_000))])
  expect measure(Project.new(level_bed(), design), far).required_area.is_near(21.0, 0.1)
}

type Ground = surveyed | unsurveyed | off_the_grid

test "a line of any length and slant measures a slot to within a step" (seed: u64) {
  var rng = random.new(seed)
  (ground, cell_size) = (each(Ground.all), each(2, 20))
  survey = bed(200, cell_size, (_, _) => if ground is :unsurveyed { none } else { 5 })
  north = rng.between(5, 195) + if ground is :off_the_grid { 5000 } else { 0 }
  width = Meters.units(rng.between(1, 5000))
  slot = channel("Slot", [(0, north), (200, north)], width, 8, 0.01)

  // The last leg crosses the slot, and runs on for 10 m to 10,000 km each way.
  slant = rng.float() * 2.0 - 1.0
  var bends = [-1.0, 1.0].map(way => {
    run = way * 10.0.pow(1.0 + 6.0 * rng.float())
    Point { x: 100.0 + run * slant.sin(), y: F64(north) + run * slant.cos() }
  })

  if rng.chance(0.5) { bends.insert(0, Point { ..bends[0], x: -500.0 }) }

  found = measure(Project.new(survey, Design { cuts: [slot] }), bends)
  step = min(F64(cell_size) / 10.0, length(bends) / 2000.0) + 0.002  // with the rounding
  if ground is :surveyed {
    expect (found.required_area / 3.0).is_near((F64(width) + 0.03) / slant.cos(), step)
      and found.unsurveyed_length == 0.0
  } else {
    expect found.unsurveyed_length.is_near((F64(width) + 0.16) / slant.cos(), step)
      and found.required_area == 0.0
  }
}

test "a cut that runs far off the grid is measured quickly, and still finely over the survey" {
  survey = bed(200, 1, (x, _) => if x == 77 { 5 } else { 8 })
  far = [(-90_000_000, 100), (90_000_000, 100)]
  project = Project.new(survey, Design { cuts: [channel("C", far, 4, 8, 1)] })
  found = measure(project, line(far))
  expect found.required_area.is_near(3.0, 0.3)
    and found.unsurveyed_length.is_near(180_000_000.0 - 200.0, 0.1)
}

test "overdredge is measured apart, even where a long line crosses nothing but a limit" {
  // The cut is a drying floor, which reaches nothing beside it. Its limit's sides spread 9 m.
  design = Design { cuts: [fixtures.allowing(channel("T", [(20, 100), (180, 100)], 4, -1, 1), 10)] }
  far = line([(181, 0), (181, each(200, 20_000, 100_000_000))])
  found = measure(Project.new(level_bed(), design), far)

  // The line is 1 m past the floor's end, so it cuts a box and a slice of a cone.
  slice = 4.0 * 15.0.sqrt() - (4.0 + 15.0.sqrt()).ln()
  expect found.required_area == 0.0
    and found.overdredge_area.is_near(4.0 * 3.0 + slice, 0.1)
    and found.unsurveyed_length == 0.0
}

test "in any section, an allowance leaves the area to dig, and adds what deepening would" (
  seed: u64,
) {
  var rng = random.new(seed)
  harbor = model.random_harbor(edit rng)
  (survey, design) = (harbor.survey(), harbor.design)
  bends = model.spots(model.random_line(edit rng))
  found = measure(Project.new(survey, design), bends)
  without = Design { ..design, cuts: design.cuts.map(cut => fixtures.allowing(cut, 0)) }
  expect measure(Project.new(survey, without), bends).required_area
    .is_near(found.required_area, 1e-6)

  deeper = Design { ..design, cuts: design.cuts.map(model.limit_of) }
  deepened = measure(Project.new(survey, deeper), bends)
  expect deepened.required_area.is_near(found.required_area + found.overdredge_area, 1e-6)
  expect deepened.unsurveyed_length == found.unsurveyed_length
}
