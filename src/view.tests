// A Session runs the view with no terminal.
import ./design { Design }
import ./fixtures { bed, berth, quay }
import ./project { Project }

type Desk { app: App, session: ui.Session }

// The cursor starts at (100, 100), and its step is 5 m.
fn Desk.new(take design: Design = Design {}) -> Desk {
  survey = bed(200, 2, (x, y) => if 60 <= x < 70 and 90 <= y < 100 { none } else { 5 })
  Desk { app: App.new(Project.new(survey, design)), session: ui.Session.new((80, 24)) }
}

// Types the keys, and returns the screen.
fn Desk.press(edit self, keys: Str) -> Text {
  @session.send_keys(keys, uses_alt: false)
  edit app = @app
  @session
    .render((edit provider) => with ui.View = edit provider { show(edit app, :glyphs) })
    .text()
}

fn pocket_by_quay() -> Design {
  Design {
    cuts: [berth("Pocket", (50, 80), (150, 120), 9, 3)],
    quays: [quay("Pier", [(0, 145), (200, 145)], 16)],
  }
}

test "the map shows the floor, the sides, the gap in the survey and the undercut" {
  var desk = Desk.new(pocket_by_quay())
  screen = desk.press("")
  expect screen.contains(" ........::##??######┴##########::.......\n")
  expect screen.contains("=========") and screen.contains("//:!!!!!!")
}

test "the status line says what's under the cursor" {
  var desk = Desk.new(pocket_by_quay())
  expect desk.press("").contains("E 100 N 100  step 5 m  bed 5.0  dig 4.0  design 9.0 (Pocket)")
  expect desk.press("j\x1b[1;2Dlll")
    .contains("E 65 N 95  step 5 m  unsurveyed  design 9.0 (Pocket)")
  expect desk.press("hhh+hhh")
    .contains("E 44 N 95  step 2 m  bed 5.0  dig 2.0  design 7.0 (Pocket)")
  expect not desk.press("hhhh").contains("design")
}
