// Turns an estimate's cells and millimeters into the amounts that a reader is given.
import ./estimate { Estimate }
import ./overdredge { Overdredge }
import ./pit { Distance }
import ./survey { Survey }
import ./volumes { Tally }

// The amounts for one cut, or for all of them. The volumes are whole cubic meters. Each cut's are
// rounded before they're added, so that the rows and columns of a table add up.
pub data Quantities {
  floor: F64,
  sides: F64,
  beneath: F64,
  elsewhere: F64,
  dug_cells: Int,
  // Those that a cut or its limit reaches.
  unsurveyed_cells: Int,
  // How far from a floor there's required mud, and how far there's that or overdredge.
  spread: Distance,
  outer_spread: Distance,
}

pub fn Quantities.of_all(survey: Survey, estimate: Estimate) -> Quantities {
  add_up(survey, estimate.tallies, estimate.overdredge)
}

pub fn Quantities.of_cut(survey: Survey, estimate: Estimate, cut: Size) -> Quantities {
  extra = if estimate.overdredge.is_empty() { Overdredge {} } else { estimate.overdredge[cut] }
  add_up(survey, [estimate.tallies[cut]], [extra])
}

fn add_up(survey: Survey, tallies: [Tally], extras: [Overdredge]) -> Quantities {
  spread = tallies.map(tally => tally.spread).max() else 0
  Quantities {
    floor: volume(survey, tallies.map(tally => tally.floor_mud)),
    sides: volume(survey, tallies.map(tally => tally.slope_mud)),
    beneath: volume(survey, extras.map(extra => extra.beneath)),
    elsewhere: volume(survey, extras.map(extra => extra.elsewhere)),
    dug_cells: tallies.sum(tally => tally.dug_cells),
    unsurveyed_cells: tallies.sum(tally => tally.unsurveyed_cells)
      + extras.sum(extra => extra.unsurveyed_cells),
    spread,
    outer_spread: max(spread, extras.map(extra => extra.spread).max() else 0),
  }
}

// Each cut's mud is millimeters of thickness, summed over cells.
fn volume(survey: Survey, mud_by_cut: [Int]) -> F64 {
  var total = 0.0
  for mud in mud_by_cut {
    total += (F64(mud) * survey.grid.cell_size.powi(2) / 1000.0).round()
  }

  total
}

pub fn Quantities.required(self) -> F64 { @floor + @sides }

pub fn Quantities.overdredge(self) -> F64 { @beneath + @elsewhere }

pub fn Quantities.maximum(self) -> F64 { @required() + @beneath + @elsewhere }
