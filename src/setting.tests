import random
import ./desk { Desk }
import ./estimate { Estimate }
import ./fixtures { bed, berth_by_shore, shore }
import ./model

test "a setting's box has its title and its keys, and the selected cut stays outlined" {
  (key, title) = each(("t", "Land height"), ("i", "Least thickness"))
  var desk = Desk.on(fixtures.open_water(), Design { cuts: [fixtures.berth_b()] })
  screen = desk.press(key)
  expect screen.contains(" {title} ") and screen.contains("*".repeat(21))
  expect screen.lines().last() == "Enter accept  Esc cancel"
}

// The land height

test "any land height in range can be typed" (height: units.Height) {
  var desk = Desk.on(bed(200, 20, (_, _) => 5), berth_by_shore())
  _ = desk.press("t{height}\r")
  expect desk.app.project.design.land_height == height
  expect desk.press("t").contains("│ {units.plain(height)} ")
}

test "a wrong land height is refused, and can be corrected" {
  var desk = Desk.on(shore(), berth_by_shore())
  expect desk.press("t{each("-1", "12001", "3.0001", "quay")}\r").count("The height must") == 1
  expect desk.app.project.design == berth_by_shore() and not desk.session.has_quit()
  expect not desk.press("\x153\r").contains("The height must")
  expect desk.app.project.design.land_height == 3
}

test "the land height can be cleared, undone and redone" {
  var desk = Desk.on(shore(), berth_by_shore())
  (unset, set) = (desk.press(""), desk.press("t3\r"))
  expect desk.app.project.design == Design { ..berth_by_shore(), land_height: 3 }
  expect desk.press("u") == unset and desk.press("U") == set
  expect desk.press(each("t\r", "t9\x1b")) == set
  expect desk.press(each("tnone\r", "t None \r")) == unset
  expect desk.app.project.design == berth_by_shore() and desk.press("u") == set
}

test "an undercut in land that wasn't sounded is named once the land's height is given" {
  var sounded = Desk.on(shore(land: -3), berth_by_shore())
  expect sounded.press("r").contains("B undercuts Q: up to 2.667 m dug in the strip")

  var desk = Desk.on(shore(), berth_by_shore())
  expect desk.press("t3\r").contains("B may undercut Q")
  page = desk.press("r")
  expect page.contains("B may undercut Q: its slope reaches unsurveyed ground in the strip.")
  expect page.contains("10,000  1,876") and page.contains("B: 274 cells, 1,096 m²")
  expect page.contains("Unsurveyed ground is taken to be at most 3 m above datum.")
}

test "in any harbor, giving the land's height names every cut that sounding the land would" (
  seed: u64,
) {
  var rng = random.new(seed)
  var sounded = model.random_harbor(edit rng)
  var water_only = copy sounded

  // The northern half is land, of any height up to the one that's typed.
  height = Meters.units(rng.between(0, 9000))
  sounded.design.land_height = height
  for row in sounded.rows.size / 2..sounded.rows.size {
    for column in 0..sounded.rows[row].size {
      sounded.rows[row][column] = Meters.units(-rng.between(0, height.units))
      water_only.rows[row][column] = none
    }
  }

  var desk = Desk.on(water_only.survey(), water_only.design)
  _ = desk.press("t{height}\r")
  named = fixtures.estimate_in(desk.app.project).undercuts.map(found => (found.cut, found.quay))
  for real in Estimate.of(sounded.survey(), sounded.design).undercuts {
    expect named.has((real.cut, real.quay))
  }
}

// The least thickness

test "any least thickness in range can be typed" (least_thickness: units.LeastThickness) {
  design = Design { ..berth_by_shore(), land_height: 3 }
  var desk = Desk.on(bed(200, 20, (_, _) => 5), design)
  _ = desk.press("i{least_thickness}\r")
  expect desk.app.project.design == Design { ..design, least_thickness }
  expect desk.press("i").contains("│ {units.plain(least_thickness)} ")
}

test "a wrong least thickness is refused, and can be corrected" {
  var desk = Desk.on(shore(), berth_by_shore())
  typed = each("-0.1", "1.001", "0.0001", "none", "quay")
  expect desk.press("i{typed}\r").count("The thickness must") == 1
  expect desk.app.project.design == berth_by_shore() and not desk.session.has_quit()
  expect not desk.press("\x151\r").contains("The thickness must")
  expect desk.app.project.design.least_thickness == 1
}

test "typing nothing keeps the least thickness, and so does canceling" {
  var desk = Desk.on(shore(), berth_by_shore())
  (unset, set) = (desk.press(""), desk.press("i0.5\r"))
  expect desk.press(each("i\r", "i  \r", "i0.9\x1b")) == set
  expect desk.app.project.design.least_thickness == 0.5
  expect desk.press(each("u", "i0\r")) == unset and desk.app.project.design == berth_by_shore()
}

test "the least thickness is kept as cuts come and go, and each step can be undone" {
  var desk = Desk.on(fixtures.open_water(), berth_by_shore())
  var earlier = List<Design>()
  for typed in ["i0.5\r", "cL\r\r", "]", "d"] {
    earlier.push(desk.app.project.design)
    _ = desk.press(typed)
    expect desk.app.project.design.least_thickness == 0.5
  }

  expect desk.app.project.design == Design { ..berth_by_shore(), least_thickness: 0.5 }
  for design in reverse earlier {
    _ = desk.press("u")
    expect desk.app.project.design == design
  }
}
