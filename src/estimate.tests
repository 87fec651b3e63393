import ./fixtures { bed, berth, level_bed, quay }

test "mud above datum is counted, and so is an undercut in it" {
  design = Design {
    cuts: [berth("B", (50, 80), (150, 120), 1, 3)],
    quays: [quay("Q", [(0, 130), (200, 130)], 4)],
  }

  // The bank is 3 m above datum, so the sides spread 12 m, and pass datum after 3 m.
  estimate = Estimate.of(bed(200, 1, (_, _) => -3), design)
  expect estimate.tallies[0].floor_mud == 16_000_000 and estimate.tallies[0].spread > 11_500
  expect estimate.undercuts.map(undercut => undercut.intrusion.bite?.mud) == [2000]
}

test "each of many quays is checked" {
  quays = List.filled_by(5, at => quay("Q{at}", [(60 + 10 * at, 125), (65 + 10 * at, 125)], 1))
  design = Design { cuts: [berth("B", (50, 80), (150, 120), 9, 3)], quays }
  expect Estimate.of(level_bed(), design).undercuts.map(found => found.quay) == [0, 1, 2, 3, 4]
}
