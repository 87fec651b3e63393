// Adds up the further mud that lies between the cuts and their limits.
//
// As in volumes, each cell is judged at its center, and mud is in whole millimeters of thickness.
import ./pit { Distance, Level, Pit, governing }
import ./survey { Survey }
import ./units { Depth }
import ./volumes { mud_above }

// The cells where one limit is the deepest.
pub data Overdredge {
  // In the cells that have required mud, from any cut.
  beneath: Int = 0,
  elsewhere: Int = 0,
  // Just those that no cut reaches.
  unsurveyed_cells: Int = 0,
  // How far from its floor the furthest cell with overdredge is.
  spread: Distance = 0,
}

// Returns the millimeters of mud that are above the limit, but not above the design's level.
pub fn overdredge_between(level: Level?, limit: Level?, bed: Depth) -> Int {
  left = if level is some(design) { max(bed, design.depth) } else { bed }
  mud_above(limit else return 0, left)
}

fn Overdredge.add_cell(edit self, level: Level?, limit: Level, sounding: Depth?) {
  bed = sounding else {
    if level is none { @unsurveyed_cells += 1 }
    return
  }

  mud = overdredge_between(level, limit, bed)
  if mud == 0 { return }
  if level is some(design) and design.depth > bed { @beneath += mud } else { @elsewhere += mud }
  @spread = max(@spread, limit.distance)
}

// Returns the overdredge of each limit.
pub fn take_off_overdredge(survey: Survey, pits: [Pit], limits: [Pit]) -> List<Overdredge> {
  if limits.is_empty() { return [] }
  var tallies = List.filled(limits.size, Overdredge {})
  for cell, sounding in survey.soundings {
    center = survey.grid.center(cell)
    ruling = governing(limits, center) else continue
    tallies[ruling.pit].add_cell(governing(pits, center)?.level, ruling.level, sounding)
  }

  tallies
}
