// All that follows from a design on a survey.
import ./design { Design }
import ./geometry { Region }
import ./pit { Pit }
import ./survey { Survey }
import ./undercut { Undercut, find_undercuts }
import ./volumes { Tally, take_off }

// The pits and tallies are in the order of the design's cuts, and the strips in that of its quays.
pub data Estimate {
  pits: List<Pit>,
  strips: List<Region>,
  tallies: List<Tally>,
  undercuts: List<Undercut>,
}

pub fn Estimate.of(survey: Survey, design: Design) -> Estimate {
  pits = design.cuts.map(cut => Pit.new(cut, survey.top))
  strips = design.quays.map(quay => quay.strip())
  tallies = take_off(survey, pits)
  undercuts = find_undercuts(survey, pits, strips)
  Estimate { pits, strips, tallies, undercuts }
}

// Returns whether the pit reaches past the grid, where there are no cells to count.
pub fn runs_off(survey: Survey, pit: Pit) -> Bool {
  (grid, floor) = (survey.grid.bounds(), pit.floor.bounds)
  margin = min(
    min(floor.west - grid.west, grid.east - floor.east),
    min(floor.south - grid.south, grid.north - floor.north),
  )
  pit.level_beyond(max(margin, 0.0)) is not none
}
