// Small surveys and designs for the tests.
import ./design { Berth, Channel, Corner, Cut, Design, Quay }
import ./estimate { Estimate }
import ./project { Calculation, Project }
import ./survey { Grid, Survey }
import ./units { Allowance, Depth, LeastThickness, Meters, Slope, Width }

pub fn corners(pairs: [(Int, Int)]) -> List<Corner> {
  pairs.map(((east, north)) => Corner { east: Meters(east), north: Meters(north) })
}

// A rectangle between two opposite corners.
pub fn berth(name: Str, from: (Int, Int), to: (Int, Int), depth: Depth, slope: Slope) -> Cut {
  outline = corners([from, (to.0, from.1), to, (from.0, to.1)])
  Cut { name, floor: :berth(Berth { outline }), depth, slope }
}

pub fn channel(name: Str, line: [(Int, Int)], width: Width, depth: Depth, slope: Slope) -> Cut {
  Cut { name, floor: :channel(Channel { center_line: corners(line), width }), depth, slope }
}

pub fn allowing(cut: Cut, overdredge: Allowance) -> Cut { Cut { ..cut, overdredge } }

pub fn quay(name: Str, face: [(Int, Int)], strip_width: Width) -> Quay {
  Quay { name, face: corners(face), strip_width }
}

// A square survey with its south-west corner at the origin. `depth` is given the south-west corner
// of each cell.
pub fn bed(size: Size, cell_size: Size, depth: fn(Int, Int) -> Depth?) -> Survey {
  count = size / cell_size
  grid = Grid {
    columns: count,
    rows: count,
    west: 0.0,
    north: F64(size),
    cell_size: F64(cell_size),
  }

  Survey.new(grid, List.filled_by(count * count, at => {
    depth(at % count * cell_size, size - (at / count + 1) * cell_size)
  }))
}

// 200 m square and 5 m deep, in cells of 1 m.
pub fn level_bed() -> Survey { bed(200, 1, (_, _) => 5) }

// 200 m square, in cells of 2 m. It's 8 m deep south of y = 130, and the rest is land.
pub fn shore(land: Depth? = none) -> Survey {
  bed(200, 2, (_, y) => if y < 130 { 8 } else { land })
}

// 200 m square, in cells of 2 m.
pub fn open_water(depth: Depth = 8) -> Survey { bed(200, 2, (_, _) => depth) }

// The berth that most of the examples use.
pub fn berth_b(overdredge: Allowance = 0) -> Cut {
  allowing(berth("B", (50, 50), (150, 100), 10, 3), overdredge)
}

// It runs along the berth's north side, at this northing.
pub fn quay_q(north: Meters) -> Quay {
  Quay {
    name: "Q",
    face: [Corner { east: 20, north }, Corner { east: 180, north }],
    strip_width: 10,
  }
}

// The berth's sides pass datum at the shore, which is 1 m short of the strip.
pub fn berth_by_shore() -> Design { Design { cuts: [berth_b()], quays: [quay_q(141)] } }

pub fn allowance_by_quay(north: Meters) -> Design {
  Design { cuts: [berth_b(overdredge: 0.5)], quays: [quay_q(north)] }
}

pub fn berth_with_least(least_thickness: LeastThickness, overdredge: Allowance = 0) -> Design {
  Design { cuts: [berth_b(overdredge)], least_thickness }
}

// One berth, whose floor is 1,600 m².
pub fn dug_to(depth: Depth) -> Design {
  Design { cuts: [berth("B", (40, 40), (80, 80), depth, 3)] }
}

// 200 m square, in cells of 2 m. The berth has 0.05 m of mud west of x = 100, and 0.5 m east of it.
pub fn half_clear() -> Survey {
  bed(200, 2, (x, _) => if x < 100 { 9.95 } else { 9.5 })
}

pub fn calculation_for(project: Project) -> Frozen<Calculation> {
  Frozen.of(Calculation.of(project.survey, project.design))
}

pub fn estimate_in(project: Project) -> Estimate {
  project.estimate() else panic("its figures haven't been worked out")
}

pub fn pocket_by_quay() -> Design {
  Design {
    cuts: [berth("Pocket", (50, 80), (150, 120), 9, 3)],
    quays: [quay("Pier", [(0, 145), (200, 145)], 16)],
  }
}

// Five berths of 100 m² in a row, with 1 to 5 m of mud. The fourth is in the last of three strips.
pub fn five_berths() -> Design {
  Design {
    cuts: List.filled_by(5, at => {
      berth("B{at + 1}", (20 + 30 * at, 20), (30 + 30 * at, 30), Meters(6 + at), 0.01)
    }),
    quays: [
      quay("Far", [(0, 190), (200, 190)], 5),
      quay("Clear", [(0, 50), (200, 50)], 5),
      quay("Near", [(110, 32), (120, 32)], 3),
    ],
  }
}

pub fn long_and_short_numbers() -> Design {
  Design {
    cuts: [berth("B", (50, 50), (150, 100), 10.125, 12.25), berth("C", (50, 10), (150, 20), 9, 2)],
  }
}
