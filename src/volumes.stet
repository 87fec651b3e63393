// Adds up the mud. Each cell is judged once, at its center, by the pit that governs there.
//
// Mud is kept as whole millimeters of thickness, summed over cells, so that adding it is exact.
import ./geometry { Point }
import ./pit { Distance, Level, Pit, governing }
import ./survey { Survey }
import ./units { Depth, LeastThickness }

// The cells that one pit governs.
pub data Tally {
  floor_mud: Int = 0,
  slope_mud: Int = 0,
  dug_cells: Int = 0,
  unsurveyed_cells: Int = 0,
  // How far from its floor the furthest dug cell is.
  spread: Distance = 0,
}

// Returns the millimeters of mud above the level, which is 0 if the bed is deep enough already.
pub fn mud_above(level: Level, bed: Depth) -> Int {
  claim result == max(level.depth.units - bed.units, 0)

  if level.depth > bed { level.depth.units - bed.units } else { 0 }
}

// The same, but mud that's thinner than `least` isn't worth digging.
pub fn mud_to_dig(level: Level, bed: Depth, least: LeastThickness) -> Int {
  // Mud counts in full or not at all, and it counts at exactly the least thickness.
  claim result
    == if level.depth.units - bed.units < least.units { 0 } else { mud_above(level, bed) }

  mud = mud_above(level, bed)
  if mud >= least.units { mud } else { 0 }
}

fn Tally.add_cell(edit self, level: Level, sounding: Depth?, least: LeastThickness) {
  bed = sounding else {
    @unsurveyed_cells += 1
    return
  }

  mud = mud_to_dig(level, bed, least)
  if mud == 0 { return }
  if level.distance == 0 { @floor_mud += mud } else { @slope_mud += mud }
  @dug_cells += 1
  @spread = max(@spread, level.distance)
}

// The most that any one of the pits would take from this spot if it were dug alone.
spec fn most_needed(pits: [Pit], point: Point, bed: Depth) -> Int {
  claim result >= 0
  claim every at in 0..pits.size {
    if pits[at].level_at(point) is some(level) { result >= level.depth.units - bed.units }
  }

  claim result == 0 or any at in 0..pits.size {
    pits[at].level_at(point) is some(level) and result == level.depth.units - bed.units
  }

  last = pits.last() else return 0
  others = most_needed(pits[..pits.size - 1], point, bed)
  level = last.level_at(point) else return others
  max(others, level.depth.units - bed.units)
}

pub spec fn mud_in(survey: Survey, pits: [Pit], least: LeastThickness, cell: Int) -> Int {
  if not (0 <= cell < survey.soundings.size) { return 0 }
  bed = survey.soundings[cell] else return 0
  mud = most_needed(pits, survey.grid.center(cell), bed)
  if mud < least.units { 0 } else { mud }
}

pub spec fn is_blind(survey: Survey, pits: [Pit], cell: Int) -> Bool {
  0 <= cell < survey.soundings.size
    and survey.soundings[cell] is none
    and any at in 0..pits.size { pits[at].level_at(survey.grid.center(cell)) is not none }
}

// The level in this cell, if this is the pit that governs there.
pub spec fn level_under(survey: Survey, pits: [Pit], pit: Int, cell: Int) -> Level? {
  if not (0 <= cell < survey.soundings.size) { return none }
  ruling = try governing(pits, survey.grid.center(cell))
  if ruling.pit == pit { ruling.level } else { none }
}

// What one cell owes to one pit's tally.
spec data Share { floor_mud: Int, slope_mud: Int, is_dug: Bool, is_unsurveyed: Bool, spread: Int }

spec fn share_of(survey: Survey, pits: [Pit], least: LeastThickness, pit: Int, cell: Int) -> Share {
  nothing = Share { floor_mud: 0, slope_mud: 0, is_dug: false, is_unsurveyed: false, spread: 0 }
  level = level_under(survey, pits, pit, cell) else return nothing
  bed = survey.soundings[cell] else return Share { ..nothing, is_unsurveyed: true }
  mud = level.depth.units - bed.units
  if mud <= 0 or mud < least.units { return nothing }
  if level.distance == 0 { return Share { ..nothing, is_dug: true, floor_mud: mud } }
  Share { ..nothing, is_dug: true, slope_mud: mud, spread: level.distance }
}

// Whether the tally holds just this pit's share of the first `count` cells.
spec fn Tally.is_share(
  self,
  survey: Survey,
  pits: [Pit],
  least: LeastThickness,
  pit: Int,
  count: Int,
) -> Bool {
  cells = range_list(0, count)
  @floor_mud == cells.sum(cell => share_of(survey, pits, least, pit, cell).floor_mud)
    and @slope_mud == cells.sum(cell => share_of(survey, pits, least, pit, cell).slope_mud)
    and @dug_cells == cells.count(cell => share_of(survey, pits, least, pit, cell).is_dug)
    and @unsurveyed_cells
      == cells.count(cell => share_of(survey, pits, least, pit, cell).is_unsurveyed)
    and (every cell in 0..count { share_of(survey, pits, least, pit, cell).spread <= @spread })
    and (@spread == 0
      or any cell in 0..count { share_of(survey, pits, least, pit, cell).spread == @spread })
}

// Returns a tally for each pit.
pub fn take_off(survey: Survey, pits: [Pit], least: LeastThickness) -> List<Tally> {
  spec cells = range_list(0, survey.soundings.size)
  claim result.size == pits.size

  // Each surveyed cell's mud is counted once, as deep as the most demanding pit needs it, unless
  // that's too thin.
  claim result.sum(tally => tally.floor_mud + tally.slope_mud)
    == cells.sum(cell => mud_in(survey, pits, least, cell))

  // No pit is ever credited for ground that's deep enough.
  claim every tally in result { tally.floor_mud >= 0 and tally.slope_mud >= 0 }

  // Each unsurveyed cell that a pit reaches is counted once, apart from the mud.
  claim result.sum(tally => tally.unsurveyed_cells)
    == cells.count(cell => is_blind(survey, pits, cell))

  // Each pit is credited with the cells that it governs, and spreads to the furthest that's dug.
  claim every pit, tally in result {
    tally.is_share(survey, pits, least, pit, survey.soundings.size)
  }

  var tallies = List.filled(pits.size, Tally {})
  for cell, sounding in survey.soundings {
    invariant tallies.sum(tally => tally.floor_mud + tally.slope_mud)
      == range_list(0, cell).sum(done => mud_in(survey, pits, least, done))
    invariant tallies.sum(tally => tally.unsurveyed_cells)
      == range_list(0, cell).count(done => is_blind(survey, pits, done))
    invariant every tally in tallies { tally.floor_mud >= 0 and tally.slope_mud >= 0 }
    invariant every pit, tally in tallies { tally.is_share(survey, pits, least, pit, cell) }

    ruling = governing(pits, survey.grid.center(cell)) else continue
    tallies[ruling.pit].add_cell(ruling.level, sounding, least)
  }

  tallies
}

// Raising the least thickness never adds required mud to any pit, or takes away an unsurveyed cell.
pub proof fn raising_the_least_adds_no_mud(
  survey: Survey,
  pits: [Pit],
  low: LeastThickness,
  high: LeastThickness,
  pit: Size,
) {
  require low <= high and pit < pits.size

  claim if take_off(survey, pits, low) returns before {
    if take_off(survey, pits, high) returns after {
      after[pit].floor_mud <= before[pit].floor_mud
        and after[pit].slope_mud <= before[pit].slope_mud
        and after[pit].unsurveyed_cells == before[pit].unsurveyed_cells
    }
  }

  shares_only_shrink(survey, pits, low, high, pit, survey.soundings.size)
}

proof fn shares_only_shrink(
  survey: Survey,
  pits: [Pit],
  low: LeastThickness,
  high: LeastThickness,
  pit: Int,
  count: Size,
) {
  require low <= high

  spec cells = range_list(0, count)

  claim cells.sum(cell => share_of(survey, pits, high, pit, cell).floor_mud)
    <= cells.sum(cell => share_of(survey, pits, low, pit, cell).floor_mud)
  claim cells.sum(cell => share_of(survey, pits, high, pit, cell).slope_mud)
    <= cells.sum(cell => share_of(survey, pits, low, pit, cell).slope_mud)
  claim cells.count(cell => share_of(survey, pits, high, pit, cell).is_unsurveyed)
    == cells.count(cell => share_of(survey, pits, low, pit, cell).is_unsurveyed)

  if count > 0 { shares_only_shrink(survey, pits, low, high, pit, count - 1) }
}
