import ./app
import ./design { Design }
import ./desk { Desk }
import ./fixtures { allowing, bed, berth, channel, pocket_by_quay }
import ./reading { squeezed }

// The report's page and the help

test "the report and the help open and close" {
  var desk = Desk.new(pocket_by_quay())
  expect desk.press("r").contains("Pocket: 25 cells, 100 m²")
  expect desk.press("\x1b?").contains("Move the cursor")
  expect desk.press("q").contains("Mud to dig") and not desk.session.has_quit()
}

test "a long name doesn't put the report's figures under the wrong headings" {
  var desk = Desk.new(pocket_by_quay())
  screen = desk.press("eContainer terminal approach channel\rr")
  expect screen.contains("Total    Dug  Spread")
}

type NameLength = Int where 1 <= it <= 100
type UsualWidth = Int where 80 <= it <= 140

test "the report's page has all of any name, and keeps each row of figures together" (
  length: NameLength,
  columns: UsualWidth,
) {
  letter = each("z", "港")
  design = Design { cuts: [berth(letter.repeat(length), (50, 130), (150, 170), 9, 3)] }
  var desk = Desk { ..Desk.new(design), session: ui.Session.new((columns, each(12, 24))) }
  screen = desk.press("r")
  expect screen.count(letter) == length
  rows = screen.lines().map(row => squeezed(row))
  expect rows.count(row => row.contains("Area Depth Slope Floor Sides Total Dug Spread")) == 1
  expect rows.count(row => row.contains("16,000 7,324 23,324 7,808 11.4")) == 2
}

test "the overdredge's table has all of any name, and keeps its figures together" (
  length: NameLength,
  columns: UsualWidth,
) {
  cut = design.Cut { ..fixtures.berth_b(overdredge: 0.5), name: "z".repeat(length) }
  var desk = Desk.on(fixtures.open_water(), Design { cuts: [cut] })
  desk.session = ui.Session.new((columns, 24))
  screen = desk.press("r")
  expect screen.count("z") == 2 * length
  rows = screen.lines().map(row => squeezed(row))
  expect rows.count(row => row.contains("Area Allowance Beneath Elsewhere Maximum Spread")) == 1
  expect rows.count(row => row.contains("3,464 107 15,447 7.1")) == 2
}

test "the help has the land height's key, and still fits with its legend at 80 by 24" {
  var desk = Desk.new()
  page = desk.press("?")
  expect page.contains("t                Set the land height") and page.contains("being drawn")
}

test "the help has the least thickness's key, and no line of it is cut or wrapped" {
  var desk = Desk.new()
  page = desk.press("?")
  expect page.contains("i                Set the least thickness")
  for line in keys.help.lines() { expect page.contains(line) }
}

test "the legend has the overdredge's mark, and no other ink looks like it" {
  var desk = Desk.new()
  expect desk.press("?").contains("++ overdredge")
  for ink in Ink.all.filter(other => other != :overdredge) {
    expect ink.glyph != Ink.overdredge.glyph
    expect not ink.shades.any(shade => Ink.overdredge.shades.has(shade))
  }
}

// While the figures are being worked out

test "until a change has its figures, the screen says so, and shows none of the earlier ones" {
  var desk =
    Desk.new(Design { ..pocket_by_quay(), cuts: [allowing(pocket_by_quay().cuts[0], 0.5)] })
  figures: List<Text> = ["m³", "m²", "22,924", "25 cells", "11.4", "warning", "undercuts"]
  before = desk.press("xK\r")
  expect figures.all(figure => before.contains(figure))

  screen = desk.press_in_haste(each("]", "<", "]]u", "t3\r", "i1\r", "\td"))
  expect not figures.any(figure => screen.contains(figure))
  expect screen.count("Working out the figures…") == 2 and screen.contains("1 Pocket")

  page = desk.press_in_haste("r")
  expect page.contains("Working out the figures…") and not page.contains("Total")
  expect desk.press("").contains("Total") and not desk.press("q").contains("…")
}

test "until the figures come, the map and the cut's own numbers follow each key" {
  var desk = Desk.new(pocket_by_quay())
  screen = desk.press_in_haste("]]")
  expect screen.contains("9.2 m 1:3") and screen.contains("dig 4.2  design 9.2 (Pocket)")
  expect screen.contains("#┴#") and not desk.press_in_haste("d").contains("#")
}

// Any keys

// The first of these draw whole shapes, so that the single keys have something to work on.
const strokes_to_try: List<Text> = [
  "bLK\r\r",
  "cH J\r\r",
  "pL\r\r",
  "xJ\r",
  "g99999999 -99999999\r",
  "\t12000\t1000\r",
  "e\t\t\t10\r",
  "t12000\r",
  "tnone\r",
  "t",
  "i1\r",
  "i",
  "h",
  "K",
  "L",
  "+",
  "-",
  "f",
  "g",
  "c",
  "b",
  "p",
  "x",
  "X",
  "e",
  "m",
  "d",
  "u",
  "U",
  "]",
  "<",
  "r",
  "?",
  " ",
  "\t",
  "\r",
  "\x7f",
  "\x1b",
  "\x1b[Z",
  "\x1b[6~",
  "7",
  "é",
]

type Choices = List<u8> where it.size <= 40
type Side = Int where 0 <= it <= 50

test "no keys break the screen at any size, and undo always leads back to the start" (
  choices: Choices,
  columns: Side,
  rows: Side,
) {
  var desk = Desk {
    app: App.new(Project.new(bed(200, 20, (_, _) => 5), pocket_by_quay())),
    session: ui.Session.new((columns, rows / 2)),
  }

  for choice in choices {
    _ = desk.press(strokes_to_try[choice % strokes_to_try.size])
    expect desk.app.selected < max(desk.app.project.design.item_count(), 1)
  }

  while desk.app.project.undo() {}
  expect desk.app.project.design == pocket_by_quay()
}
