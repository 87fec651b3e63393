// All that follows from a design on a survey.
import ./design { Cut, Design }
import ./layout { Layout }
import ./overdredge { Overdredge, take_off_overdredge }
import ./pit { Pit }
import ./survey { Survey }
import ./undercut { Undercut, find_undercuts, has_unsurveyed_ground }
import ./volumes { Tally, take_off }

// The tallies are in the order of the design's cuts.
pub data Estimate {
  layout: Layout,
  tallies: List<Tally>,
  undercuts: List<Undercut>,
  // For each quay, whether its strip has unsurveyed ground while no land height is set.
  needs_land_height: List<Bool>,
  // For each cut, whether it's too narrow for the cells to measure it well.
  is_rough: List<Bool>,
  // The overdredge of each of the layout's limits.
  overdredge: List<Overdredge>,
  // The undercuts by the limits of the cuts that have an allowance.
  limit_undercuts: List<Undercut>,
}

const min_cells_across = 5.0

// A float's rounding would otherwise put 0.35 m just under five cells of 0.07 m.
const rounding_margin = 1e-12

fn is_too_narrow(survey: Survey, cut: Cut) -> Bool {
  cut.floor.width() / survey.grid.cell_size < min_cells_across - rounding_margin
}

pub fn Estimate.of(survey: Survey, design: Design) -> Estimate {
  claim identical(result.layout, Layout.of(survey, design))

  // The figures are those of all the pits and all the strips, on this survey.
  claim result.tallies == take_off(survey, result.layout.pits, design.least_thickness)
  claim identical(
    result.undercuts,
    find_undercuts(survey, result.layout.pits, result.layout.strips),
  )

  // Unless a land height is set, no strip with unsurveyed ground passes in silence.
  claim result.needs_land_height.size == design.quays.size
  claim every at, strip in result.layout.strips {
    result.needs_land_height[at]
      == (design.land_height is none and has_unsurveyed_ground(survey, strip))
  }

  // Every cut's width is checked.
  claim result.is_rough.size == design.cuts.size
  claim every at, cut in design.cuts { result.is_rough[at] == is_too_narrow(survey, cut) }

  // The overdredge is that of all the limits. Those with an allowance face every strip.
  claim result.overdredge
    == take_off_overdredge(survey, result.layout.pits, result.layout.limits, design.least_thickness)
  claim identical(
    result.limit_undercuts,
    find_undercuts(survey, result.layout.limits, result.layout.strips)
      .filter(found => design.cuts[found.cut].overdredge > 0),
  )

  layout = Layout.of(survey, design)
  (pits, strips, limits) = (layout.pits, layout.strips, layout.limits)
  tallies = take_off(survey, pits, design.least_thickness)
  undercuts = find_undercuts(survey, pits, strips)
  needs_land_height =
    strips.map(strip => design.land_height is none and has_unsurveyed_ground(survey, strip))
  is_rough = design.cuts.map(cut => is_too_narrow(survey, cut))
  overdredge = take_off_overdredge(survey, pits, limits, design.least_thickness)
  limit_undercuts =
    find_undercuts(survey, limits, strips).filter(found => design.cuts[found.cut].overdredge > 0)
  Estimate { layout, tallies, undercuts, needs_land_height, is_rough, overdredge, limit_undercuts }
}

// Returns whether the pit reaches past the grid, where there are no cells to count.
pub fn runs_off(survey: Survey, pit: Pit) -> Bool {
  (grid, floor) = (survey.grid.bounds(), pit.floor.bounds)
  margin = min(
    min(floor.west - grid.west, grid.east - floor.east),
    min(floor.south - grid.south, grid.north - floor.north),
  )
  pit.level_beyond(max(margin, 0.0)) is not none
}
