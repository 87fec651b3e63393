import random
import ./design { Quay }
import ./fixtures { bed, berth, channel, level_bed, quay }
import ./model { Harbor, rounding }
import ./undercut { Intrusion }
import ./units { Depth, Meters }
import ./geometry { Point }

test "mud above datum is counted, and so is an undercut in it" {
  design = Design {
    cuts: [berth("B", (50, 80), (150, 120), 1, 3)],
    quays: [quay("Q", [(0, 130), (200, 130)], 4)],
  }

  // The bank is 3 m above datum, so the sides spread 12 m, and pass datum after 3 m.
  estimate = Estimate.of(bed(200, 1, (_, _) => -3), design)
  expect estimate.tallies[0].floor_mud == 16_000_000 and estimate.tallies[0].spread > 11_500
  expect estimate.undercuts.map(undercut => undercut.intrusion.bite?.mud) == [2000]
}

test "each of many quays is checked" {
  quays = List.filled_by(5, at => quay("Q{at}", [(60 + 10 * at, 125), (65 + 10 * at, 125)], 1))
  design = Design { cuts: [berth("B", (50, 80), (150, 120), 9, 3)], quays }
  expect Estimate.of(level_bed(), design).undercuts.map(found => found.quay) == [0, 1, 2, 3, 4]
}

test "any leg of a channel can undercut any leg of a quay" {
  // Just the last leg of each comes near the other. The floor ends 9 m from the strip.
  line: List<(Int, Int)> = [(20, 20), (60, 20), (60, 60), (100, 60), (100, 120)]
  face: List<(Int, Int)> = [(10, 190), (190, 190), (190, 130), (130, 130), (70, 130)]
  design = Design {
    cuts: [channel("C", if each(true, false) { line } else { line.reversed() }, 10, 9, 3)],
    quays: [quay("Q", if each(true, false) { face } else { face.reversed() }, 1)],
  }

  expect Estimate.of(level_bed(), design).undercuts.map(found => found.intrusion.bite?.mud)
    == [1000]
}

test "the mud and the unsurveyed cells of any harbor are the model's" (seed: u64) {
  var rng = random.new(seed)
  harbor = model.random_harbor(edit rng)
  top = harbor.top()
  var least_mud = 0.0, most_mud = 0.0, least_blind = 0, most_blind = 0
  for center in harbor.centers() {
    wanted = harbor.design_depth(center)
    if harbor.bed_at(center) is some(ground) {
      least_mud += harbor.worth_digging(wanted - rounding - ground)
      most_mud += harbor.worth_digging(wanted + rounding - ground)
    } else {
      if wanted - rounding > top or harbor.from_floors(center) == 0.0 { least_blind += 1 }
      if wanted + rounding > top or harbor.from_floors(center) < rounding { most_blind += 1 }
    }
  }

  tallies = Estimate.of(harbor.survey(), harbor.design).tallies
  expect least_mud
    <= F64(tallies.sum(tally => tally.floor_mud + tally.slope_mud)) / 1000.0
    <= most_mud
  expect least_blind <= tallies.sum(tally => tally.unsurveyed_cells) <= most_blind
}

fn intrusion_among(undercuts: [Undercut], cut: Size, wall: Size) -> Intrusion {
  undercuts.first_where(found => found.cut == cut and found.quay == wall)?.intrusion
    else Intrusion {}
}

fn intrusion_between(estimate: Estimate, cut: Size, wall: Size) -> Intrusion {
  intrusion_among(estimate.undercuts, cut, wall)
}

// What's said of all that may be dug for a cut, which is the cut itself if it has no allowance.
fn intrusion_of_limit(estimate: Estimate, design: Design, cut: Size, wall: Size) -> Intrusion {
  if design.cuts[cut].overdredge == 0 { return intrusion_between(estimate, cut, wall) }
  intrusion_among(estimate.limit_undercuts, cut, wall)
}

test "no digging in any strip of any harbor goes unnamed or is understated" (seed: u64) {
  var rng = random.new(seed)
  harbor = model.random_harbor(edit rng)
  (estimate, top) = (Estimate.of(harbor.survey(), harbor.design), harbor.top())
  for quay_at, wall in harbor.design.quays {
    for point in model.probes(edit rng, wall) {
      for cut_at, cut in harbor.design.cuts {
        required = model.depth_at(cut, point) - rounding
        for (found, depth) in [
          (intrusion_between(estimate, cut_at, quay_at), required),
          (
            intrusion_of_limit(estimate, harbor.design, cut_at, quay_at),
            required + F64(cut.overdredge),
          ),
        ] {
          if harbor.bed_at(point) is some(ground) {
            expect depth - ground <= F64(found.bite?.mud else 0) / 1000.0
          } else {
            expect depth <= top or found.is_unsurveyed
          }
        }
      }
    }
  }
}

test "a floor on unsurveyed ground is always reported, at any depth and on any survey" (
  depth: Depth,
  slope: units.Slope,
  elsewhere: Depth?,
) {
  survey = bed(40, 10, (x, y) => if (x, y) == (10, 10) { none } else { elsewhere })
  design = Design {
    cuts: [berth("B", (-10, 10), (20, 20), depth, slope)],
    quays: [quay("Q", [(14, 15), (16, 15)], 1)],
  }

  estimate = Estimate.of(survey, design)
  expect estimate.tallies[0].unsurveyed_cells >= 1 and runs_off(survey, estimate.layout.pits[0])
  expect intrusion_between(estimate, 0, 0).is_unsurveyed
}

// Whether this cell, or the spot that it would cover off the grid, may hold some of the strip.
fn may_be_in_strip(harbor: Harbor, wall: Quay, center: Point) -> Bool {
  model.from_strip(wall, center) <= harbor.cell_size * model.half_diagonal
}

// The deepest that the cut could be in that cell.
fn deepest_in_cell(harbor: Harbor, cut: Cut, center: Point) -> F64 {
  distance = model.from_floor(cut.floor, center) - harbor.cell_size * model.half_diagonal
  model.depth_after(cut, max(distance, 0.0)) + rounding
}

test "no warning in any harbor is off by more than a cell" (seed: u64) {
  var rng = random.new(seed)
  harbor = model.random_harbor(edit rng)
  for found in Estimate.of(harbor.survey(), harbor.design).undercuts {
    (cut, wall) = (harbor.design.cuts[found.cut], harbor.design.quays[found.quay])
    if found.intrusion.bite is some(bite) {
      ground = harbor.bed_at(bite.at) else panic("a bite has a sounding")
      expect may_be_in_strip(harbor, wall, bite.at)
      expect 0.0 < F64(bite.mud) / 1000.0 <= deepest_in_cell(harbor, cut, bite.at) - ground
    }

    if found.intrusion.is_unsurveyed {
      expect harbor.centers_around(wall).any(center => {
        harbor.bed_at(center) is none
          and may_be_in_strip(harbor, wall, center)
          and deepest_in_cell(harbor, cut, center) > min(harbor.top(), F64(cut.depth))
      })
    }
  }
}

test "the digging that a warning gives is really in the strip" (seed: u64) {
  var rng = random.new(seed)
  harbor = model.random_harbor(edit rng)

  // Every spot in a cell is within `slack` of one of these samples.
  count = 40
  step = harbor.cell_size / F64(count)
  slack = step * model.half_diagonal
  offsets = List.filled_by(count, at => (F64(at) + 0.5) * step - harbor.cell_size / 2.0)
  for found in Estimate.of(harbor.survey(), harbor.design).undercuts {
    (cut, wall) = (harbor.design.cuts[found.cut], harbor.design.quays[found.quay])
    bite = found.intrusion.bite else continue
    ground = harbor.bed_at(bite.at) else panic("a bite has a sounding")
    least = ground + F64(bite.mud) / 1000.0 - slack / F64(cut.slope) - rounding
    expect offsets.any(east => offsets.any(north => {
      point = Point { x: bite.at.x + east, y: bite.at.y + north }
      model.from_strip(wall, point) <= slack and model.depth_at(cut, point) >= least
    }))
  }
}

test "raising any harbor's land changes no volume, and removes no warning or unsurveyed cell" (
  seed: u64,
) {
  var rng = random.new(seed)
  harbor = model.random_harbor(edit rng)
  (survey, design) = (harbor.survey(), harbor.design)
  raised = (design.land_height else 0) + Meters.units(rng.between(0, 5000))
  low = Estimate.of(survey, design)
  high = Estimate.of(survey, Design { ..design, land_height: each(raised, 12_000) })
  for at, tally in low.tallies {
    expect high.tallies[at]
      == Tally { ..tally, unsurveyed_cells: high.tallies[at].unsurveyed_cells }
    expect runs_off(survey, high.layout.pits[at]) or not runs_off(survey, low.layout.pits[at])
  }

  // A cell may pass from a dry floor to a side that's now carried under it, so these are totals.
  expect high.tallies.sum(tally => tally.unsurveyed_cells)
    >= low.tallies.sum(tally => tally.unsurveyed_cells)
  for found in low.undercuts {
    kept = intrusion_between(high, found.cut, found.quay)
    expect kept.bite == found.intrusion.bite
    expect kept.is_unsurveyed or not found.intrusion.is_unsurveyed
  }
}

test "in any harbor, a limit's warnings are those of a cut that's as deep" (seed: u64) {
  var rng = random.new(seed)
  harbor = model.random_harbor(edit rng)
  (survey, design) = (harbor.survey(), harbor.design)
  deeper = Estimate.of(survey, Design { ..design, cuts: design.cuts.map(model.limit_of) })
  expect Estimate.of(survey, design).limit_undercuts
    == deeper.undercuts.filter(found => design.cuts[found.cut].overdredge != 0)
}

fn all_unsurveyed_cells(estimate: Estimate) -> Int {
  estimate.tallies.sum(tally => tally.unsurveyed_cells)
    + estimate.overdredge.sum(extra => extra.unsurveyed_cells)
}

test "raising an allowance or the land changes no volume, and removes no warning or cell" (
  seed: u64,
) {
  var rng = random.new(seed)
  harbor = model.random_harbor(edit rng)
  (survey, design) = (harbor.survey(), harbor.design)
  (is_land, rise) = (each(true, false), Meters.units(rng.between(1, each(3, 8000))))
  var raised = copy design
  if is_land {
    raised.land_height = (design.land_height else 0) + rise
  } else {
    raised.cuts[rng.below(design.cuts.size)].overdredge += rise
  }

  (low, high) = (Estimate.of(survey, design), Estimate.of(survey, raised))
  if is_land {
    for at, extra in low.overdredge {
      expect high.overdredge[at]
        == Overdredge { ..extra, unsurveyed_cells: high.overdredge[at].unsurveyed_cells }
    }
  } else {
    expect high.tallies == low.tallies and high.undercuts == low.undercuts
  }

  expect all_unsurveyed_cells(high) >= all_unsurveyed_cells(low)
  for at, pit in low.layout.outermost() {
    expect runs_off(survey, high.layout.outermost()[at]) or not runs_off(survey, pit)
    for wall in 0..design.quays.size {
      found = intrusion_of_limit(low, design, at, wall)
      kept = intrusion_of_limit(high, raised, at, wall)
      expect (kept.bite?.mud else 0) >= (found.bite?.mud else 0)
      expect kept.is_unsurveyed or not found.is_unsurveyed
    }
  }
}

test "raising the least thickness adds no required mud, and changes no warning or unsurveyed cell" (
  seed: u64,
) {
  var rng = random.new(seed)
  harbor = model.random_harbor(edit rng)
  (survey, design) = (harbor.survey(), harbor.design)
  raised = Meters.units(rng.between(design.least_thickness.units, 1000))
  low = Estimate.of(survey, design)
  high = Estimate.of(survey, Design { ..design, least_thickness: each(raised, 1) })
  for at, tally in high.tallies {
    expect tally.floor_mud <= low.tallies[at].floor_mud
    expect tally.slope_mud <= low.tallies[at].slope_mud
    expect tally.unsurveyed_cells == low.tallies[at].unsurveyed_cells
  }

  expect all_unsurveyed_cells(high) == all_unsurveyed_cells(low)
  expect high.undercuts == low.undercuts and high.limit_undercuts == low.limit_undercuts
}
