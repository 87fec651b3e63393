import random
import ./desk { Desk }
import ./fixtures { long_and_short_numbers, pocket_by_quay }
import ./model
import ./reading { squeezed }

test "a form that's accepted as it opens changes nothing" (seed: u64) {
  var rng = random.new(seed)
  design = model.random_harbor(edit rng).design
  for position in 0..design.item_count() {
    item = design.item(position) else panic("it has that many")
    expect Form.for_item(item).item() == item
  }
}

test "an untouched form changes nothing at the ends of the ranges" (
  depth: Depth,
  slope: Slope,
  width: Width,
) {
  item = Item.cut(fixtures.channel("C", [(0, 0), (9, 9)], width, depth, slope))
  expect Form.for_item(item).item() == item
}

test "any allowance can be typed, unless it takes the cut past 12,000 m" (
  depth: Depth,
  overdredge: Allowance,
) {
  cut = fixtures.berth("B", (0, 0), (9, 9), each(depth, 11_990, 11_999.6), 3)
  var form = Form.for_item(:cut(cut))
  form.entries[3].typed = "{overdredge}"
  if cut.depth.units + overdredge.units <= 12_000_000 {
    expect form.item() == :cut(fixtures.allowing(cut, overdredge))
  } else {
    expect form.item() fails Refusal { .. }
  }
}

// On the screen

test "a new cut is offered the last cut's depth and slope, and not the selected one's" {
  var desk = Desk.on(fixtures.open_water(), long_and_short_numbers())
  screen = desk.press("bLK\r")
  expect desk.app.selected == 0
  expect squeezed(screen).contains("Depth (m) 9.0 ")
  expect squeezed(screen).contains("Slope (1:n) 1:2 ")
  expect screen.lines().last()
    == "Type to replace a value  Tab next field  Enter accept  Esc cancel"
}

test "the allowance is a cut's last field, and a new cut is offered the last cut's" {
  var desk = Desk.new()
  _ = desk.press("bLK\r\rcH\r\t\t\t\t0.25\rbLJ\r\rcJ\r\r")
  expect desk.app.project.design.cuts.map(cut => cut.overdredge) == [0, 0.25, 0.25, 0.25]
  expect not desk.press("pL\r").contains("Overdredge (m)")
}

test "a wrong value in a form is refused, and can be corrected" {
  var desk = Desk.new(pocket_by_quay())
  (typed, complaint) = each(
    ("PIER", "has that name"),
    ("\tdeep", "The depth must"),
    ("\t12001", "The depth must"),
    ("\t\t0", "The slope must"),
    ("\t\t3:1", "The slope must"),
    ("\t\t\t-4", "The width must"),
  )
  expect desk.press("cL\r{typed}\r").contains(complaint)
  expect desk.app.project.design == pocket_by_quay()
  expect desk.press("\x15\r").contains("2 Channel 1")
}

test "a wrong allowance is refused, and can be corrected" {
  var desk = Desk.new(pocket_by_quay())
  (typed, complaint) = each(
    ("\t\t\t-0.1", "The overdredge must"),
    ("\t\t\t10.001", "The overdredge must"),
    ("\t\t\t0.0001", "The overdredge must"),
    ("\t11999.6\t\t0.5", "may not pass 12000"),
  )
  expect desk.press("e{typed}\r").contains(complaint)
  expect desk.app.project.design == pocket_by_quay()
  _ = desk.press("\x150.4\r")
  expect desk.app.project.design.cuts[0].overdredge == 0.4
}

test "a name that shows nothing is refused, but not a visible one with the same inside it" {
  blank = each(
    "\u{200b}",
    "\u{2060}",
    "\u{ad}",
    "\u{fe0f}",
    "\u{3164}",
    "\u{2800}",
    "\u{200b} \u{2800} \u{ad}",
  )
  var desk = Desk.new(pocket_by_quay())
  expect desk.press("{each("e", "\te")}{blank}\r").contains("The name must be visible text.")
  expect desk.app.project.design == pocket_by_quay()
  _ = desk.press("\x1beKai{blank}Süd\r")
  expect desk.app.project.design.find("Kai{blank}Süd") is not none
}
