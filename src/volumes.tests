import math { pi }
import ./design { Cut }
import ./fixtures { bed, berth, channel, level_bed }
import ./layout { highest_ground }
import ./units { Meters, Ratio }

fn tallies(survey: Survey, cuts: [Cut]) -> List<Tally> {
  take_off(survey, cuts.map(cut => Pit.new(cut, highest_ground(survey))), least: 0)
}

// In cubic meters, for cells of 1 m.
fn total(survey: Survey, cuts: [Cut]) -> F64 {
  F64(tallies(survey, cuts).sum(tally => tally.floor_mud + tally.slope_mud)) / 1000.0
}

test "a rectangle comes to a box, four wedges and a cone" {
  cut = each(
    berth("B", (50, 80), (150, 120), 9, 3),
    channel("C", [(50, 100), (150, 100)], 40, 9, 3),
    channel("Diagonal", [(60, 70), (140, 130)], 40, 9, 3),
  )
  (box, wedges, cone) = (100.0 * 40.0 * 4.0, 280.0 * 12.0 * 4.0 / 2.0, pi * 144.0 * 4.0 / 3.0)
  expect total(level_bed(), [cut]).is_near(box + wedges + cone, 5.0)
}

test "the floor and the slopes are told apart" {
  [tally] = tallies(level_bed(), [berth("B", (50, 80), (150, 120), 9, 3)]) else panic("one cut")
  expect tally.floor_mud == 16_000_000 and 11_500 <= tally.spread < 12_000
}

test "a cut that's drawn twice, or inside a deeper one, adds nothing" {
  deep = berth("Deep", (50, 80), (150, 120), 9, 3)
  alone = tallies(level_bed(), [deep])[0]
  expect tallies(level_bed(), [deep, deep]) == [alone, Tally {}]
  expect tallies(level_bed(), [berth("Shallow", (60, 90), (80, 110), 7, 3), deep])
    == [Tally {}, alone]
}

test "a deep hole doesn't offset the shoal beside it" {
  survey = bed(200, 1, (x, _) => if x < 100 { 30 } else { 8 })
  expect tallies(survey, [berth("B", (50, 80), (150, 120), 9, 3)])[0].floor_mud == 2_000_000
}

test "unsurveyed cells are counted, and have no mud" {
  survey = bed(200, 1, (x, y) => if 60 <= x < 70 and 90 <= y < 100 { none } else { 5 })
  tally = tallies(survey, [berth("B", (50, 80), (150, 120), 9, 3)])[0]
  expect tally.unsurveyed_cells == 100 and tally.floor_mud == 15_600_000
}

type Small = Int where 1 <= it <= 12

data Box { west: Small, south: Small, width: Small, height: Small, depth: Small, slope: Small }

// Written from the spec's words, for upright rectangles, which need none of the program's geometry.
fn model_depth(box: Box, x: F64, y: F64) -> F64 {
  across = max(max(F64(box.west) - x, x - F64(box.west + box.width)), 0.0)
  along = max(max(F64(box.south) - y, y - F64(box.south + box.height)), 0.0)
  F64(box.depth) - across.hypot(along) / F64(box.slope)
}

test "any rectangles on any bed match a plain model, in either order" (
  boxes: List<Box>,
  depths: [Small?; 7],
) {
  survey = bed(24, 1, (x, y) => depths[(x + 3 * y) % 7].map(depth => Meters(depth - 3)))
  var expected = 0.0
  for x in 0..24 {
    for y in 0..24 {
      ground = F64((depths[(x + 3 * y) % 7] else continue) - 3)
      wanted = boxes.map(box => model_depth(box, F64(x) + 0.5, F64(y) + 0.5)).max() else continue
      expected += max(wanted - ground, 0.0)
    }
  }

  cuts = boxes.map(box => {
    far = (box.west + box.width, box.south + box.height)
    berth("B", (box.west, box.south), far, Meters(box.depth), Ratio(box.slope))
  })

  // Rounding the distance and the depth can cost each cell a millimeter.
  expect total(survey, cuts).is_near(expected, 24.0 * 24.0 * 0.001)
  expect total(survey, cuts.reversed()) == total(survey, cuts)
}

test "each of many cuts gets its own mud" {
  cuts = List.filled_by(6, at => berth("B", (30 * at, 9), (30 * at + 10, 19), Meters(6 + at), 0.01))
  expect tallies(level_bed(), cuts).map(tally => tally.floor_mud / 100_000) == [1, 2, 3, 4, 5, 6]
}

test "a cut's spread is to its furthest dug cell, whichever side that's on" {
  // The sides spread 12 m into the shoal, and 3 m elsewhere.
  (west, south) = each((90, 110), (90, 70), (70, 90), (110, 90))
  survey = bed(200, 1, (x, y) => {
    if west <= x < west + 20 and south <= y < south + 20 { 5 } else { 8 }
  })

  expect tallies(survey, [berth("B", (90, 90), (110, 110), 9, 3)])[0].spread == 11_500
}
