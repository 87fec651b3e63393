import random
import ./design { Cut, Design }
import ./estimate { Estimate }
import ./fixtures { allowing, bed, berth }
import ./model { Harbor, rounding }

fn required_mud(estimate: Estimate) -> Int {
  estimate.tallies.sum(tally => tally.floor_mud + tally.slope_mud)
}

test "in any harbor, required mud plus overdredge is exactly the mud of deeper cuts" (seed: u64) {
  var rng = random.new(seed)
  harbor = model.random_harbor(edit rng)
  (survey, design) = (harbor.survey(), harbor.design)
  estimate = Estimate.of(survey, design)
  deeper = Estimate.of(survey, Design { ..design, cuts: design.cuts.map(model.limit_of) })
  expect required_mud(estimate) + estimate.overdredge.sum(extra => extra.beneath + extra.elsewhere)
    == required_mud(deeper)
  expect estimate.tallies.sum(tally => tally.unsurveyed_cells)
      + estimate.overdredge.sum(extra => extra.unsurveyed_cells)
    == deeper.tallies.sum(tally => tally.unsurveyed_cells)
}

test "no harbor's allowances change its required figures" (seed: u64) {
  var rng = random.new(seed)
  harbor = model.random_harbor(edit rng)
  (survey, design) = (harbor.survey(), harbor.design)
  without = Estimate.of(survey, Design { ..design, cuts: design.cuts.map(cut => allowing(cut, 0)) })
  expect Estimate.of(survey, design).tallies == without.tallies and without.overdredge.is_empty()
}

// The model's overdredge for one cut, in meters summed over cells. Rounding could give a cell to
// another cut or the other column, and what such cells hold is `doubtful`.
data Modeled { beneath: F64 = 0.0, elsewhere: F64 = 0.0, doubtful: F64 = 0.0, spread: F64 = 0.0 }

fn modeled(harbor: Harbor, cut: Cut) -> Modeled {
  var found = Modeled {}
  rivals = harbor.design.cuts.filter(other => other.name != cut.name).map(model.limit_of)
  for center in harbor.centers() {
    ground = harbor.bed_at(center) else continue
    (design, limit) = (harbor.design_depth(center), model.depth_at(model.limit_of(cut), center))
    rival = rivals.map(other => model.depth_at(other, center)).max() else -F64.infinity()
    (required, slack) = (harbor.worth_digging(design - ground), 2.0 * rounding)
    if limit < rival - slack { continue }
    if harbor.is_borderline(design - ground) or harbor.is_borderline(limit - ground) {
      found.doubtful += max(limit - ground, 0.0) + slack
      continue
    }

    mud = limit - ground - required
    if mud < -slack or 0.0 < limit - ground < F64(harbor.design.least_thickness) { continue }
    found.doubtful += slack
    if mud < slack or limit < rival + slack or design.is_near(ground, slack) {
      found.doubtful += mud.abs()
      continue
    }

    if required > 0.0 { found.beneath += mud } else { found.elsewhere += mud }
    found.spread = max(found.spread, model.from_floor(cut.floor, center))
  }

  found
}

test "each cut in any harbor gets the model's overdredge" (seed: u64) {
  var rng = random.new(seed)
  harbor = model.random_harbor(edit rng)
  for at, extra in Estimate.of(harbor.survey(), harbor.design).overdredge {
    expected = modeled(harbor, harbor.design.cuts[at])
    expect (F64(extra.beneath) / 1000.0).is_near(expected.beneath, expected.doubtful)
    expect (F64(extra.elsewhere) / 1000.0).is_near(expected.elsewhere, expected.doubtful)
    expect F64(extra.spread) / 1000.0 >= expected.spread - rounding
  }
}

test "a cut with no allowance gets no overdredge, even where it ties with a limit" {
  cuts = [berth("A", (0, 0), (10, 10), 9, 0.01), allowing(berth("B", (0, 0), (20, 10), 8, 0.01), 1)]
  design = Design { cuts: if each(true, false) { cuts } else { cuts.reversed() } }
  found = Estimate.of(bed(20, 10, (_, _) => 5), design).overdredge
  for at, cut in design.cuts {
    expect found[at] == Overdredge { beneath: cut.overdredge.units }
  }
}

test "a limit may be as deep as the deepest sea" {
  design = Design { cuts: [allowing(berth("B", (0, 0), (10, 10), 11_990, 1000), 10)] }
  expect Estimate.of(bed(10, 10, (_, _) => -12_000), design).overdredge
    == [Overdredge { beneath: 10_000 }]
}
