// All that follows from a design on a survey.
import ./design { Cut, Design }
import ./geometry { Point, Region }
import ./overdredge { Overdredge, take_off_overdredge }
import ./pit { Distance, Level, Pit, governing, sloped_depth }
import ./survey { Survey }
import ./undercut { Undercut, find_undercuts, has_unsurveyed_ground }
import ./units { Depth, Height }
import ./volumes { Tally, take_off }

// The pits and tallies are in the order of the design's cuts, and the strips in that of its quays.
pub data Estimate {
  // The depth of the highest ground that there may be, which every side is carried up to.
  top: Depth,
  pits: List<Pit>,
  strips: List<Region>,
  tallies: List<Tally>,
  undercuts: List<Undercut>,
  // For each quay, whether its strip has unsurveyed ground while no land height is set.
  needs_land_height: List<Bool>,
  // For each cut, whether it's too narrow for the cells to measure it well.
  is_rough: List<Bool>,
  // Each cut's limit and its overdredge. There are none unless some cut has an allowance.
  limits: List<Pit>,
  overdredge: List<Overdredge>,
  // The undercuts by the limits of the cuts that have an allowance.
  limit_undercuts: List<Undercut>,
}

// Whether the pit has the cut's depth at every distance where that's below this bed.
spec fn digs_up_to(pit: Pit, cut: Cut, bed: Depth) -> Bool {
  every distance: Distance {
    wanted = sloped_depth(cut.depth, cut.slope, distance)
    if wanted > bed.units { pit.level_after(distance)?.depth.units == wanted }
  }
}

fn highest_ground(survey: Survey, land_height: Height?) -> Depth {
  // It's as high as datum, every sounding and the land, and no higher than one of them.
  claim result <= survey.top
  claim if land_height is some(height) { result <= -height }
  claim result == survey.top or land_height == -result

  if land_height is some(height) { min(survey.top, -height) } else { survey.top }
}

const min_cells_across = 5.0

// The allowance is for a float's rounding, which would put 0.35 m just under five cells of 0.07 m.
fn is_too_narrow(survey: Survey, cut: Cut) -> Bool {
  cut.floor.width() / survey.grid.cell_size < min_cells_across - 1e-12
}

pub fn Estimate.of(survey: Survey, design: Design) -> Estimate {
  // No cut or quay is left out, or mixed up with another.
  claim result.pits.size == design.cuts.size and result.strips.size == design.quays.size
  claim every at, cut in design.cuts { result.pits[at].is_of(cut) }
  claim every at, quay in design.quays { identical(result.strips[at], quay.strip()) }

  // The figures are those of all the pits and all the strips, on this survey.
  claim result.tallies == take_off(survey, result.pits, design.least_thickness)
  claim identical(result.undercuts, find_undercuts(survey, result.pits, result.strips))

  // Where nobody has sounded, slopes are carried up to the highest ground that there may be.
  claim result.top == highest_ground(survey, design.land_height)
  claim every pit in result.pits { pit.top == result.top }

  // A slope never stops while it's still below some ground, even if that ground is above datum.
  claim every at, cut in design.cuts {
    every sounding in survey.soundings {
      if sounding is some(bed) { digs_up_to(result.pits[at], cut, bed) }
    }
  }

  // Nor does it stop below land that wasn't sounded.
  claim every at, cut in design.cuts {
    if design.land_height is some(height) { digs_up_to(result.pits[at], cut, -height) }
  }

  // Unless a land height is set, no strip with unsurveyed ground passes in silence.
  claim result.needs_land_height.size == design.quays.size
  claim every at, strip in result.strips {
    result.needs_land_height[at]
      == (design.land_height is none and has_unsurveyed_ground(survey, strip))
  }

  // Every cut's width is checked.
  claim result.is_rough.size == design.cuts.size
  claim every at, cut in design.cuts { result.is_rough[at] == is_too_narrow(survey, cut) }

  // If any cut has an allowance, every cut has its own limit, whose sides are carried as high.
  claim result.limits.size
    == if design.cuts.any(cut => cut.overdredge > 0) { design.cuts.size } else { 0 }
  claim every at, limit in result.limits {
    limit.is_of(design.cuts[at].limit()) and limit.top == result.top
  }

  // The overdredge is that of all the limits. Those with an allowance face every strip.
  claim result.overdredge
    == take_off_overdredge(survey, result.pits, result.limits, design.least_thickness)
  claim identical(
    result.limit_undercuts,
    find_undercuts(survey, result.limits, result.strips)
      .filter(found => design.cuts[found.cut].overdredge > 0),
  )

  top = highest_ground(survey, design.land_height)
  pits = design.cuts.map(cut => Pit.new(cut, top))
  strips = design.quays.map(quay => quay.strip())
  tallies = take_off(survey, pits, design.least_thickness)
  undercuts = find_undercuts(survey, pits, strips)
  needs_land_height =
    strips.map(strip => design.land_height is none and has_unsurveyed_ground(survey, strip))
  is_rough = design.cuts.map(cut => is_too_narrow(survey, cut))
  limits: List<Pit> = if design.has_allowance() {
    design.cuts.map(cut => Pit.new(cut.limit(), top))
  } else {
    []
  }

  overdredge = take_off_overdredge(survey, pits, limits, design.least_thickness)
  limit_undercuts =
    find_undercuts(survey, limits, strips).filter(found => design.cuts[found.cut].overdredge > 0)
  Estimate {
    top,
    pits,
    strips,
    tallies,
    undercuts,
    needs_land_height,
    is_rough,
    limits,
    overdredge,
    limit_undercuts,
  }
}

// For each cut, all that may be dug for it.
pub fn Estimate.outermost(self) -> [Pit] {
  if @limits.is_empty() { @pits } else { @limits }
}

// Returns the level of the deepest limit at this spot.
pub fn Estimate.limit_at(self, point: Point) -> Level? { governing(@limits, point)?.level }

pub fn Estimate.protects(self, point: Point) -> Bool {
  @strips.any(strip => strip.distance_within(point, 0.0) is not none)
}

// Returns whether the pit reaches past the grid, where there are no cells to count.
pub fn runs_off(survey: Survey, pit: Pit) -> Bool {
  (grid, floor) = (survey.grid.bounds(), pit.floor.bounds)
  margin = min(
    min(floor.west - grid.west, grid.east - floor.east),
    min(floor.south - grid.south, grid.north - floor.north),
  )
  pit.level_beyond(max(margin, 0.0)) is not none
}
