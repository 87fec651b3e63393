import random
import ./desk { Desk }
import ./fixtures { allowing, berth, channel, five_berths, pocket_by_quay, quay }
import ./model

// Drawing

test "a berth, a channel and a quay can be drawn" {
  var desk = Desk.new()
  expect desk.press("HjjjjbLLkkkkkkkk").contains("ooooooooooooooooooooo")
  expect desk.press("\r").contains("Berth 1")
  _ = desk.press("Pocket\t9\r")
  _ = desk.press("cJ H\r\t\t1:2.5\t20\r")
  expect desk.press("KKpL\r\t45\r").contains("Pocket undercuts Quay 1")
  expect desk.app.project.design == Design {
    cuts: [
      berth("Pocket", (50, 80), (150, 120), 9, 3),
      channel("Channel 1", [(150, 120), (150, 70), (100, 70)], 20, 9, 2.5),
    ],
    quays: [quay("Quay 1", [(100, 170), (150, 170)], 45)],
  }
}

test "a sketch can be dropped, and isn't lost to a stray key" {
  var desk = Desk.new()
  expect desk.press("c\r").contains("some length")
  expect desk.press("Lbq").contains("oooooooooo┴") and not desk.session.has_quit()
  expect not desk.press("\x1b").contains("ooo")
  expect desk.press("cH\r\x1b").contains("┴oooooooooo") and desk.app.mode is :sketching(_)
  _ = desk.press("\x1b")
  expect desk.app.project.design == Design {} and desk.app.mode is :browsing
}

test "points can be given exactly, and each leg is measured" {
  var desk = Desk.new()
  expect desk.press("g12 north\r").contains("Type an easting")
  expect desk.press("\x1bg21, 33\rbg61 63\r").contains("leg 50.0 m (40 E, 30 N)")
  _ = desk.press("g\x1b\r\r")
  expect desk.app.project.design.cuts == [berth("Berth 1", (21, 33), (61, 63), 10, 3)]
  expect desk.press("g-0.125 99999999\r").contains("E -0.125 N 99999999")
}

test "fitting the map doesn't drag a point that's off the survey" {
  var desk = Desk.new()
  _ = desk.press("pg250 100\rf\r\r")
  expect desk.app.project.design.quays == [quay("Quay 1", [(100, 100), (250, 100)], 10)]
  expect desk.press("f").contains("E 100 N 100")
}

// Selecting and changing

test "Tab goes round the cuts and quays" {
  var desk = Desk.new(pocket_by_quay())
  expect not desk.press("\t").contains("=====") and desk.app.selected == 1
  expect desk.press("\t").contains("=====") and desk.app.selected == 0
  _ = desk.press("\x1b[Z")
  expect desk.app.selected == 1
}

test "a key changes only the item that's selected" {
  var desk = Desk.new(five_berths())
  var cuts = five_berths().cuts, quays = five_berths().quays
  _ = desk.press("\t\t\t]>\td\t\tmK\r\x1b[Zd")
  cuts[3] = berth("B4", (110, 20), (120, 30), 9.1, 0.51)
  _ = cuts.remove(4)
  quays[2] = quay("Near", [(110, 32), (120, 82)], 3)
  _ = quays.remove(1)
  expect desk.app.project.design == Design { cuts, quays }
}

test "a cut's numbers can be typed or nudged, and the figures follow" {
  var desk = Desk.new(pocket_by_quay())
  expect not desk.press("e\t8\r").contains("undercuts")
  expect desk.press("]]]>").contains("Pocket undercuts Pier")
  expect desk.app.project.design.cuts == [berth("Pocket", (50, 80), (150, 120), 8.3, 3.5)]
  expect desk.press("<<<<<<<").contains("no further")
    and desk.app.project.design.cuts[0].slope == 0.5
  expect desk.press("\t]").contains("A quay has no depth")
  expect desk.press("epocket\r").contains("has that name")
  _ = desk.press("\x15Mole\t3\r")
  expect desk.app.project.design.quays == [quay("Mole", [(0, 145), (200, 145)], 3)]
}

test "a cut can't be nudged so deep that its allowance passes 12,000 m" {
  var desk = Desk.new(Design { cuts: [allowing(berth("B", (0, 0), (9, 9), 11_999.4, 3), 0.5)] })
  expect not desk.press("]").contains("no further") and desk.press("]").contains("no further")
  expect desk.app.project.design.cuts[0].depth == 11_999.5
}

test "a shape's points can be moved, and it keeps its numbers" {
  var desk = Desk.new(pocket_by_quay())
  _ = desk.press("mJ\x1b")
  expect desk.app.project.design == pocket_by_quay()
  expect not desk.press("mjj\x1b[Zjj\r").contains("undercuts")
  expect desk.app.project.design.cuts == [berth("Pocket", (50, 80), (150, 110), 9, 3)]
}

test "an allowance is kept as its cut is deepened and moved, and each step can be undone" {
  plain = fixtures.berth_b()
  var desk = Desk.on(fixtures.open_water(), Design { cuts: [plain] })
  steps = [
    ("e\t\t\t0.5\r", allowing(plain, 0.5)),
    ("]", allowing(berth("B", (50, 50), (150, 100), 10.1, 3), 0.5)),
    ("mjj\x1b[Zjj\r", allowing(berth("B", (50, 50), (150, 90), 10.1, 3), 0.5)),
  ]
  for (typed, cut) in steps {
    _ = desk.press(typed)
    expect desk.app.project.design.cuts == [cut]
  }

  for cut in [steps[1].1, steps[0].1, plain] {
    _ = desk.press("u")
    expect desk.app.project.design.cuts == [cut]
  }
}

test "deleting can be undone and redone" {
  var desk = Desk.new(pocket_by_quay())
  expect desk.press("\td").contains("Deleted Pier")
  expect desk.press("dd").contains("Nothing is drawn yet.") and desk.app.project.design == Design {}
  expect desk.press("uuu").contains("nothing to undo")
    and desk.app.project.design == pocket_by_quay()
  expect not desk.press("U").contains("Pier")
}

type Choices = List<u8> where it.size <= 40

test "looking around never changes a shape, wherever its points are" (seed: u64, choices: Choices) {
  var rng = random.new(seed)
  harbor = model.random_harbor(edit rng)
  var app = App.new(Project.new(harbor.survey(), harbor.design))
  size = MapSize { width: 48, height: 44 }
  looks: List<Command> = [:fit, :zoom_in, :zoom_out, :cycle(1), :cycle(-1), :hide_section]
  for _ in 0..harbor.design.item_count() {
    app.run(:reshape, size)
    for choice in choices { app.run(looks[choice % looks.size], size) }
    app.run(:confirm, size)
    expect app.project.design == harbor.design and app.mode is :browsing
    app.run(:cycle(1), size)
  }
}
