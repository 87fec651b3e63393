import random
import ./design { Cut, Quay }
import ./fixtures { bed, berth, channel, level_bed, quay, shore }
import ./layout { highest_ground }
import ./model
import ./units { Meters, Ratio }

fn intrusion(survey: Survey, cut: Cut, wall: Quay) -> Intrusion {
  intrusion_of(survey, Pit.new(cut, highest_ground(survey)), wall.strip())
}

// On the level bed its sides spread 12 m, so they come to the surface at y = 132.
fn pocket() -> Cut { berth("Pocket", (50, 80), (150, 120), 9, 3) }

fn north_quay(strip_width: units.Width) -> Quay { quay("Q", [(0, 140), (200, 140)], strip_width) }

test "a slope that stops at the strip's edge is clear, and one that goes past it isn't" {
  expect intrusion(level_bed(), pocket(), north_quay(8)).is_clear()
  expect intrusion(level_bed(), pocket(), north_quay(8.03)).bite?.mud == 10
  expect intrusion(level_bed(), pocket(), north_quay(11)).bite?.mud == 1000
  expect intrusion(level_bed(), pocket(), north_quay(30)).bite?.mud == 4000
}

test "a strip that lies between the cells' centers is still protected" {
  coarse = bed(200, 20, (_, _) => 5)
  expect intrusion(coarse, pocket(), quay("Q", [(0, 124), (200, 124)], 1)).bite?.mud == 3000
}

test "nothing is undercut where the bed is already deep enough" {
  survey = bed(200, 1, (_, y) => if y >= 125 { 9 } else { 5 })
  expect intrusion(survey, pocket(), north_quay(15)).is_clear()
}

test "unsurveyed ground in the strip doesn't pass as safe" {
  survey = bed(200, 1, (_, y) => if y >= 135 { none } else { 5 })
  expect intrusion(survey, pocket(), north_quay(5)) == Intrusion { is_unsurveyed: true }
}

test "ground off the grid doesn't pass as safe, however much of it there is" {
  far = berth("Far", (1000, 1000), (9_000_000, 9_000_000), 9, 3)
  wall = quay("Q", [(1000, 1000), (9_000_000, 9_000_000)], 1000)
  expect intrusion(level_bed(), far, wall) == Intrusion { is_unsurveyed: true }
  expect intrusion(level_bed(), pocket(), wall).is_clear()
}

test "a long near miss off the grid doesn't hold up the search" {
  // The sides reach 27 m, and the strip is 27.1 m away until its last leg.
  far = berth("Far", (1000, 0), (90_000_000, 10), 9, 3)
  wall = quay("Q", [(1000, 48), (90_000_000, 48), (90_000_000, 0)], 10.9)
  expect intrusion(level_bed(), far, wall) == Intrusion { is_unsurveyed: true }
}

test "ground off the grid is judged in good time, in any direction and at any length" {
  (east, north) = (each(-1, 0, 1), each(-1, 0, 1))
  if (east, north) == (0, 0) { return }
  (start, end) = (1000, each(2000, 900_000, 90_000_000))
  near = (start * east, start * north)
  far = (end * east, end * north)

  // The quay runs beside the channel, just out of its reach, and turns in to it at one end.
  beside = [near, far].map(((x, y)) => (x + 40 * north, y - 40 * east))
  face = if each(true, false) { [near] + beside } else { beside + [far] }
  wall = quay("Q", face, if east == 0 or north == 0 { 7.9 } else { 24.5 })
  cut = channel("C", [near, far], 10, 9, 3)
  expect intrusion(level_bed(), cut, wall) == Intrusion { is_unsurveyed: true }
  expect intrusion(level_bed(), cut, quay("Q", beside, wall.strip_width)).is_clear()
}

test "a cut inside a deeper one is named too" {
  cuts = [
    berth("Deep", (40, 60), (160, 125), 12, 3),
    pocket(),
    berth("Far", (9, 9), (20, 20), 6, 1),
  ]
  found = find_undercuts(level_bed(), cuts.map(cut => Pit.new(cut, 0)), [north_quay(11).strip()])
  expect found.map(undercut => undercut.cut) == [0, 1]
}

type Spot = Int where -5 <= it <= 45
type Small = Int where 1 <= it <= 8

data Leg { x: Spot, y: Spot, run: Small, rise: Spot, width: Small }

fn Leg.line(self) -> [(Int, Int); 2] { [(@x, @y), (@x + @run * 3, @rise)] }

test "whatever a close search of the strip finds is reported, and little more" (
  floor: Leg,
  face: Leg,
  depth: Small,
  slope: Small,
  depths: [Small?; 5],
) {
  survey = bed(40, 4, (x, y) => depths[(x + 2 * y) % 5].map(sounding => Meters(sounding)))
  cut = channel("C", floor.line(), Meters(floor.width), Meters(depth), Ratio(slope))
  wall = quay("Q", face.line(), Meters.units(face.width * 400))
  (hole, strip) = (Pit.new(cut, highest_ground(survey)), wall.strip())
  found = intrusion(survey, cut, wall)

  for column in -20..150 {
    for row in -20..100 {
      point = Point { x: F64(column) / 2.0 + 0.1, y: F64(row) / 2.0 + 0.1 }
      if strip.distance_within(point, 0.0) is none { continue }
      level = hole.level_at(point) else continue
      if survey.bed_at(point) is some(ground) {
        expect mud_above(level, ground) <= (found.bite?.mud else 0)
      } else {
        expect found.is_unsurveyed
      }
    }
  }

  // A reported cell touches the strip, and the cut digs in it. 2.83 is half of its diagonal.
  bite = found.bite else return
  expect strip.distance_within(bite.at, 2.83) is not none
  dug = F64(depth) - F64(survey.bed_at(bite.at) else panic("a bite has a sounding"))
  expect hole.floor.distance_within(bite.at, dug * F64(slope) + 2.83) is not none
}

test "a lone shoal or gap is found in any cell of a strip, though it's a millimeter thick" {
  // The strip is 20 or 21 cells long, so it's halved evenly and unevenly. It's all on the floor.
  (is_upright, end) = (each(true, false), each(23, 24))
  wall = quay("Q", if is_upright { [(5, 5), (5, end)] } else { [(5, 5), (end, 5)] }, 0.5)
  cut = berth("B", (0, 0), (30, 30), 9, 3)
  for along in 4..=end {
    for across in 4..=5 {
      cell = if is_upright { (across, along) } else { (along, across) }
      shoal = bed(30, 1, (x, y) => if (x, y) == cell { 8.999 } else { 9 })
      at = Point { x: F64(cell.0) + 0.5, y: F64(cell.1) + 0.5 }
      expect intrusion(shoal, cut, wall) == Intrusion { bite: Bite { mud: 1, at } }
      expect not has_unsurveyed_ground(shoal, wall.strip())

      gap = bed(30, 1, (x, y) => if (x, y) == cell { none } else { 9 })
      expect intrusion(gap, cut, wall) == Intrusion { is_unsurveyed: true }
      expect has_unsurveyed_ground(gap, wall.strip())
    }
  }
}

// Judges every cell around the strip, with none of the search's shortcuts. Returns the thickest
// mud, and whether any of the digging is unsurveyed.
fn plain_search(survey: Survey, hole: Pit, strip: Region) -> (Int, Bool) {
  search = Search { survey, pit: hole, strip, gap: hole.floor.gap_to(strip) }
  block = survey.grid.block_over(strip.bounds)
  var thickest = 0, is_unsurveyed = false
  for row in block.row - 1..=block.row + block.rows {
    for column in block.column - 1..=block.column + block.columns {
      level = search.level_in(Block { column, row, columns: 1, rows: 1 }) else continue
      match survey.sounding(column, row) {
        some(ground) => thickest = max(thickest, mud_above(level, ground))
        none => is_unsurveyed = true
      }
    }
  }

  (thickest, is_unsurveyed)
}

test "the search's shortcuts never change its answer" (seed: u64) {
  var rng = random.new(seed)
  harbor = model.random_harbor(edit rng)
  survey = harbor.survey()
  for cut in harbor.design.cuts {
    for wall in harbor.design.quays {
      found = intrusion(survey, cut, wall)
      expect (found.bite?.mud else 0, found.is_unsurveyed)
        == plain_search(survey, Pit.new(cut, highest_ground(survey)), wall.strip())
    }
  }
}

test "a slope that only clips a cell's corner is found" {
  // The cell's corner is 5 m from the floor's, and its center is 19 m. The sides spread 6 m.
  coarse = bed(200, 20, (x, y) => if (x, y) == (100, 100) { 5 } else { 20 })
  cut = berth("B", (50, 50), (97, 96), 11, 1)
  expect intrusion(coarse, cut, quay("Q", [(100, 100), (120, 120)], 1)).bite?.mud == 1000
}

test "a quay that comes close in deep water doesn't raise a warning somewhere else" {
  // The sides stop at y = 124, in cells that the strip enters at 124.5. Its second leg meets the
  // floor, but where there's nothing to dig.
  survey = bed(200, 5, (x, _) => if x >= 140 { 12 } else { 5 })
  wall = quay("Q", [(20, 135), (160, 135), (160, 60)], 10.5)
  expect intrusion(survey, berth("B", (50, 80), (150, 120), 9, 1), wall).is_clear()
  expect intrusion(survey, berth("B", (50, 80), (150, 120), 9.6, 1), wall).bite?.mud == 100
}

test "a strip that ends at the shore or the grid's edge is surveyed, but not a millimeter more" {
  (x, y) = each((100, 120), (100, 10), (10, 60), (190, 60))
  expect not has_unsurveyed_ground(shore(), quay("Q", [(100, 60), (x, y)], 10).strip())
  expect has_unsurveyed_ground(shore(), quay("Q", [(100, 60), (x, y)], 10.001).strip())
}

test "a strip of any size is seen to leave the grid in good time" {
  far = each(-90_000_000, 90_000_000)
  wall = quay("Q", [(each(100, 1000), 100), (far, far)], each(0.001, 100_000_000))
  expect has_unsurveyed_ground(level_bed(), wall.strip())
}
