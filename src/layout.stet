// Where a design digs, and what it protects. It's quick to make, as it looks at no cell.
import ./design { Cut, Design }
import ./geometry { Point, Region }
import ./pit { Distance, Pit, sloped_depth }
import ./survey { Survey }
import ./units { Depth, Height }

// The pits are in the order of the design's cuts, and the strips in that of its quays.
pub data Layout {
  // The depth of the highest ground that there may be, which every side is carried up to.
  top: Depth,
  pits: List<Pit>,
  strips: List<Region>,
  // Each cut's limit. There are none unless some cut has an allowance.
  limits: List<Pit>,
}

// Whether the pit has the cut's depth at every distance where that's below this bed.
spec fn digs_up_to(pit: Pit, cut: Cut, bed: Depth) -> Bool {
  every distance: Distance {
    wanted = sloped_depth(cut.depth, cut.slope, distance)
    if wanted > bed.units { pit.level_after(distance)?.depth.units == wanted }
  }
}

pub fn highest_ground(survey: Survey, land_height: Height? = none) -> Depth {
  // It's as high as datum, every sounding and the land, and no higher than one of them.
  claim result <= 0
  claim every sounding in survey.soundings {
    if sounding is some(depth) { result <= depth }
  }

  claim if land_height is some(height) { result <= -height }
  claim result == 0
    or land_height == -result
    or any sounding in survey.soundings { sounding == result }

  land: Depth = -(land_height else 0)
  min(land, survey.depth_range?.least else land)
}

pub fn Layout.of(survey: Survey, design: Design) -> Layout {
  // No cut or quay is left out, or mixed up with another.
  claim result.pits.size == design.cuts.size and result.strips.size == design.quays.size
  claim every at, cut in design.cuts { result.pits[at].is_of(cut) }
  claim every at, quay in design.quays { identical(result.strips[at], quay.strip()) }

  // Where nobody has sounded, slopes are carried up to the highest ground that there may be.
  claim result.top == highest_ground(survey, design.land_height)
  claim every pit in result.pits { pit.top == result.top }

  // A slope never stops while it's still below some ground, even if that ground is above datum.
  claim every at, cut in design.cuts {
    every sounding in survey.soundings {
      if sounding is some(bed) { digs_up_to(result.pits[at], cut, bed) }
    }
  }

  // Nor does it stop below land that wasn't sounded.
  claim every at, cut in design.cuts {
    if design.land_height is some(height) { digs_up_to(result.pits[at], cut, -height) }
  }

  // If any cut has an allowance, every cut has its own limit, whose sides are carried as high.
  claim result.limits.size
    == if design.cuts.any(cut => cut.overdredge > 0) { design.cuts.size } else { 0 }
  claim every at, limit in result.limits {
    limit.is_of(design.cuts[at].limit()) and limit.top == result.top
  }

  top = highest_ground(survey, design.land_height)
  pits = design.cuts.map(cut => Pit.new(cut, top))
  strips = design.quays.map(quay => quay.strip())
  limits: List<Pit> = if design.has_allowance() {
    design.cuts.map(cut => Pit.new(cut.limit(), top))
  } else {
    []
  }

  Layout { top, pits, strips, limits }
}

// For each cut, all that may be dug for it.
pub fn Layout.outermost(self) -> [Pit] {
  if @limits.is_empty() { @pits } else { @limits }
}

pub fn Layout.protects(self, point: Point) -> Bool {
  @strips.any(strip => strip.distance_within(point, 0.0) is not none)
}
