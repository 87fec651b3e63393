// Adds up the further mud that lies between the cuts and their limits.
//
// As in volumes, each cell is judged at its center, and mud is in whole millimeters of thickness.
import ./pit { Distance, Level, Pit, governing }
import ./survey { Survey }
import ./units { Depth, LeastThickness }
import ./volumes { is_blind, level_under, mud_in, mud_to_dig }

// The cells where one limit is the deepest.
pub data Overdredge {
  // In the cells that have required mud, from any cut.
  beneath: Int = 0,
  elsewhere: Int = 0,
  // Just those that no cut reaches.
  unsurveyed_cells: Int = 0,
  // How far from its floor the furthest cell with overdredge is.
  spread: Distance = 0,
}

// Returns the millimeters of mud above the limit that aren't required, or 0 if all the mud above it
// is too thin. So a skin that's too thin to be required goes with the overdredge under it.
pub fn overdredge_between(level: Level?, limit: Level?, bed: Depth, least: LeastThickness) -> Int {
  // With the required mud, it's what the deeper of the two needs.
  spec required = if level is some(design) { mud_to_dig(design, bed, least) } else { 0 }
  claim required + result
    == max(required, if limit is some(deepest) { mud_to_dig(deepest, bed, least) } else { 0 })

  all = mud_to_dig(limit else return 0, bed, least)
  max(all - mud_to_dig(level else return all, bed, least), 0)
}

fn Overdredge.add_cell(
  edit self,
  level: Level?,
  limit: Level,
  sounding: Depth?,
  least: LeastThickness,
) {
  bed = sounding else {
    if level is none { @unsurveyed_cells += 1 }
    return
  }

  mud = overdredge_between(level, limit, bed, least)
  if mud == 0 { return }
  is_beneath = level is some(design) and mud_to_dig(design, bed, least) > 0
  if is_beneath { @beneath += mud } else { @elsewhere += mud }
  @spread = max(@spread, limit.distance)
}

// What the overdredge is taken off from, for the claims.
type Job { survey: read Survey, pits: [Pit], limits: [Pit], least: LeastThickness }

spec fn Job.required_mud_in(self, cell: Int) -> Int { mud_in(@survey, @pits, @least, cell) }

// How much more the limits would take from this cell than the pits do.
spec fn Job.further_mud_in(self, cell: Int) -> Int {
  max(mud_in(@survey, @limits, @least, cell) - @required_mud_in(cell), 0)
}

spec fn Job.is_newly_blind(self, cell: Int) -> Bool {
  is_blind(@survey, @limits, cell) and not is_blind(@survey, @pits, cell)
}

// What one cell owes to one limit's overdredge.
spec data Share { beneath: Int, elsewhere: Int, is_unsurveyed: Bool, spread: Int }

spec fn Job.share_of(self, limit: Int, cell: Int) -> Share {
  nothing = Share { beneath: 0, elsewhere: 0, is_unsurveyed: false, spread: 0 }
  level = level_under(@survey, @limits, limit, cell) else return nothing
  if @is_newly_blind(cell) { return Share { ..nothing, is_unsurveyed: true } }
  mud = @further_mud_in(cell)
  if mud == 0 { return nothing }
  if @required_mud_in(cell) > 0 {
    return Share { ..nothing, beneath: mud, spread: level.distance }
  }

  Share { ..nothing, elsewhere: mud, spread: level.distance }
}

// Whether it holds just this limit's share of the first `count` cells.
spec fn Overdredge.is_share(self, job: Job, limit: Int, count: Int) -> Bool {
  cells = range_list(0, count)
  @beneath == cells.sum(cell => job.share_of(limit, cell).beneath)
    and @elsewhere == cells.sum(cell => job.share_of(limit, cell).elsewhere)
    and @unsurveyed_cells == cells.count(cell => job.share_of(limit, cell).is_unsurveyed)
    and (every cell in 0..count { job.share_of(limit, cell).spread <= @spread })
    and (@spread == 0 or any cell in 0..count { job.share_of(limit, cell).spread == @spread })
}

proof fn one_more_cell(before: Overdredge, after: Overdredge, job: Job, limit: Int, cell: Size) {
  spec share = job.share_of(limit, cell)

  require before.is_share(job, limit, cell)
  require after.beneath == before.beneath + share.beneath
  require after.elsewhere == before.elsewhere + share.elsewhere
  require after.unsurveyed_cells
    == before.unsurveyed_cells + if share.is_unsurveyed { 1 } else { 0 }
  require after.spread == max(before.spread, share.spread)

  claim after.is_share(job, limit, cell + 1)

  prove range_list(0, cell + 1) == range_list(0, cell) + [cell]
  prove after.unsurveyed_cells
    == range_list(0, cell + 1).count(done => job.share_of(limit, done).is_unsurveyed)
}

// Returns the overdredge of each limit.
pub fn take_off_overdredge(
  survey: Survey,
  pits: [Pit],
  limits: [Pit],
  least: LeastThickness,
) -> List<Overdredge> {
  spec job = Job { survey, pits, limits, least }
  spec cells = range_list(0, survey.soundings.size)
  claim result.size == limits.size

  // No mud is counted both as required and as overdredge, or twice as overdredge, or left out.
  claim if not limits.is_empty() {
    result.sum(tally => tally.beneath + tally.elsewhere)
      == cells.sum(cell => job.further_mud_in(cell))
  }

  // Each unsurveyed cell that only limits reach is counted once.
  claim if not limits.is_empty() {
    result.sum(tally => tally.unsurveyed_cells) == cells.count(cell => job.is_newly_blind(cell))
  }

  // Each limit is credited with the cells where it's the deepest, in the right column.
  claim every limit, tally in result { tally.is_share(job, limit, survey.soundings.size) }

  if limits.is_empty() { return [] }
  var tallies = List.filled(limits.size, Overdredge {})
  for cell, sounding in survey.soundings {
    invariant tallies.sum(tally => tally.beneath + tally.elsewhere)
      == range_list(0, cell).sum(done => job.further_mud_in(done))
    invariant tallies.sum(tally => tally.unsurveyed_cells)
      == range_list(0, cell).count(done => job.is_newly_blind(done))
    invariant every limit, tally in tallies { tally.is_share(job, limit, cell) }

    center = survey.grid.center(cell)
    spec before = tallies
    if governing(limits, center) is some(ruling) {
      level = governing(pits, center)?.level

      // The governing levels need as much of this cell as any do.
      prove if sounding is some(bed) {
        mud_in(survey, limits, least, cell) == mud_to_dig(ruling.level, bed, least)
          and job.required_mud_in(cell)
            == if level is some(design) { mud_to_dig(design, bed, least) } else { 0 }
      }

      prove job.is_newly_blind(cell) == (sounding is none and level is none)
      tallies[ruling.pit].add_cell(level, ruling.level, sounding, least)
    }

    prove every limit, tally in tallies { tally.is_share(job, limit, cell + 1) } by {
      one_more_cell(before[limit], tally, job, limit, cell)
    }
  }

  tallies
}
