// Finds the cuts that dig inside a protected strip.
//
// A strip can be narrower than a cell, so it isn't enough to look at the cells' centers. Each cell
// that the strip touches is judged at the spot in its protected part that's nearest to the floor.
import ./geometry { Bounds, Point, Region }
import ./pit { Pit }
import ./survey { Block, Survey }
import ./volumes { mud_above }

// The thickest mud that comes out of a strip, in millimeters, and the middle of its cell.
pub data Bite { mud: Int, at: Point }

pub data Intrusion {
  bite: Bite? = none,
  // The slope reaches a part of the strip where the bed's depth isn't known.
  is_unsurveyed: Bool = false,
}

pub fn Intrusion.is_clear(self) -> Bool { @bite is none and not @is_unsurveyed }

// `cut` and `quay` are positions in the design's lists.
pub data Undercut { cut: Size, quay: Size, intrusion: Intrusion }

// Each pit is judged alone, so one that lies inside a deeper pit is named too. So is one whose mud
// is too thin to dig, as the least thickness plays no part here.
pub fn find_undercuts(survey: Survey, pits: [Pit], strips: [Region]) -> List<Undercut> {
  // A pair is named for any digging at all, or any unsurveyed ground, and for nothing else.
  claim every cut in 0..pits.size {
    every quay in 0..strips.size {
      checked = intrusion_of(survey, pits[cut], strips[quay])
      if checked.bite is not none or checked.is_unsurveyed {
        result.any(found => found.cut == cut and found.quay == quay)
      }
    }
  }

  claim every found in result {
    found.cut < pits.size
      and found.quay < strips.size
      and (found.intrusion.bite is not none or found.intrusion.is_unsurveyed)
  }

  // What's said of a pair is what the check found for that pair.
  claim every found in result {
    identical(found.intrusion, intrusion_of(survey, pits[found.cut], strips[found.quay]))
  }

  var undercuts = List<Undercut>()
  for cut, pit in pits {
    for quay, strip in strips {
      intrusion = intrusion_of(survey, pit, strip)
      if not intrusion.is_clear() { undercuts.push(Undercut { cut, quay, intrusion }) }
    }
  }

  undercuts
}

// A cell that only shares an edge with a strip, to within this many meters, isn't in it.
const hairline = 0.0001

fn enters(strip: Region, bounds: Bounds) -> Bool { strip.meets(bounds.grown(-hairline)) }

// Returns whether any of the strip is unsurveyed or off the grid, whether or not a cut reaches it.
pub fn has_unsurveyed_ground(survey: Survey, strip: Region) -> Bool {
  is_unsurveyed_in(survey, strip, survey.grid.block_over(strip.bounds))
}

fn is_unsurveyed_in(survey: Survey, strip: Region, block: Block) -> Bool {
  if survey.covers(block) or not enters(strip, survey.grid.bounds_of(block)) { return false }
  if not survey.grid.overlaps(block) or max(block.columns, block.rows) == 1 { return true }
  block.halves().any(half => is_unsurveyed_in(survey, strip, half))
}

// A block with sides up to this long is searched cell by cell.
const small_block = 8

type Search {
  survey: read Survey,
  pit: read Pit,
  strip: read Region,
  // No part of the strip is nearer to the floor than this.
  gap: F64,
  found: Intrusion = Intrusion {},
}

fn intrusion_of(survey: Survey, pit: Pit, strip: Region) -> Intrusion {
  var search = Search { survey, pit, strip, gap: pit.floor.gap_to(strip) }
  search.visit(survey.grid.block_over(strip.bounds))
  search.found
}

// Returns the deepest that the pit is in the protected part of this block.
fn Search.level_in(self, block: Block) -> pit.Level? {
  @pit.level_beyond(@pit.floor.gap_within(@strip, @survey.grid.bounds_of(block).grown(-hairline)))
}

// This is quicker than `level_in`, and never shallower.
fn Search.rough_level_in(self, block: Block) -> pit.Level? {
  bounds = @survey.grid.bounds_of(block)
  if not enters(@strip, bounds) { return none }
  @pit.level_beyond(max(@gap, @pit.floor.gap_to(Region.rectangle(bounds))))
}

// Halves the block until it's small, and leaves out the parts that can't add anything.
fn Search.visit(edit self, block: Block) {
  if not @survey.grid.overlaps(block) { return @visit_unsurveyed(block) }
  if @rough_level_in(block) is none { return }
  if max(block.columns, block.rows) <= small_block {
    for row in block.row..block.row + block.rows {
      for column in block.column..block.column + block.columns { @visit_cell(column, row) }
    }
  } else {
    for half in block.halves() { @visit(half) }
  }
}

// With no soundings to tell its cells apart, a block of any size is judged at once.
fn Search.visit_unsurveyed(edit self, block: Block) {
  if @found.is_unsurveyed or @rough_level_in(block) is none { return }
  @found.is_unsurveyed = @level_in(block) is not none
}

fn Search.visit_cell(edit self, column: Int, row: Int) {
  cell = Block { column, row, columns: 1, rows: 1 }
  bed = @survey.sounding(column, row) else return @visit_unsurveyed(cell)

  // Most cells are ruled out by a quick bound: no part of one is a whole side from its center.
  at = @survey.grid.bounds_of(cell).center()
  side = @survey.grid.cell_size
  distance = @pit.floor.distance_within(at, @pit.reach + side) else return
  thickest = @found.bite?.mud else 0
  if mud_above(@pit.level_beyond(max(@gap, distance - side)) else return, bed) <= thickest {
    return
  }

  mud = mud_above(@level_in(cell) else return, bed)
  if mud > thickest { @found.bite = Bite { mud, at } }
}
