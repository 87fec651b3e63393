import ./desk { Desk }
import ./fixtures { bed, pocket_by_quay }
import ./project { Project }

test "the status line says what's under the cursor" {
  var desk = Desk.new(pocket_by_quay())
  expect desk.press("").contains("E 100 N 100  step 5 m  bed 5.0  dig 4.0  design 9.0 (Pocket)")
  expect desk.press("j\x1b[1;2Dlll")
    .contains("E 65 N 95  step 5 m  unsurveyed  design 9.0 (Pocket)")
  expect desk.press("hhh+hhh")
    .contains("E 44 N 95  step 2 m  bed 5.0  dig 2.0  design 7.0 (Pocket)")
  expect not desk.press("hhhh").contains("design")
}

test "overdredge is given on a floor that's deep enough, and where no cut reaches" {
  design = Design { cuts: [fixtures.berth_b(overdredge: 0.5)] }
  var deep = Desk.on(fixtures.open_water(10.2), design)
  expect deep.press("g100 75\r").contains("bed 10.2  overdredge 0.3  design 10.0 (B)")

  var level_with_datum = Desk.on(fixtures.open_water(0), design)
  expect level_with_datum.press("g100 130.6\r").contains("bed 0.0  overdredge 0.3\n")
}

test "the status line says over for overdredge if it needs the room" {
  var desk = Desk.on(fixtures.open_water(), Design { cuts: [fixtures.berth_b(overdredge: 0.5)] })
  expect desk.press("g100.125 100.125\r").contains("dig 1.958  over 0.5  design 9.958 (B)")
}

test "the cursor and the map give a thin skin as part of the overdredge" {
  var desk = Desk.on(fixtures.half_clear(), fixtures.berth_with_least(0.1, overdredge: 0.3))
  screen = desk.press("g75 75\r")
  expect screen.contains("bed 9.95  overdredge 0.35  design 10.0 (B)\n")
  expect screen.contains("+++###")
}

test "a survey that looks upside down is doubted at the start" {
  var desk = Desk.new()
  desk.app = App.new(Project.new(bed(20, 1, (_, _) => -5), Design {}))
  expect desk.press("").contains("--elevations")
}
