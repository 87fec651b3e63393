// Runs the whole screen with no terminal, for the tests.
import extra/term_ui as ui
import extra/tui { Frame }
import ./app { App }
import ./design { Design }
import ./fixtures { bed }
import ./picture { Look }
import ./project { Project }
import ./survey { Survey }
import ./view

pub data Desk { app: App, session: ui.Session }

// The cursor starts at (100, 100), and its step is 5 m.
pub fn Desk.new(take design: Design = Design {}) -> Desk {
  survey = bed(200, 2, (x, y) => if 60 <= x < 70 and 90 <= y < 100 { none } else { 5 })
  Desk.on(survey, design)
}

pub fn Desk.on(take survey: Survey, take design: Design) -> Desk {
  Desk { app: App.new(Project.new(survey, design)), session: ui.Session.new((80, 24)) }
}

// Types the keys, and returns the screen once it has its figures.
pub fn Desk.press(edit self, keys: Str) -> Text {
  screen = @press_in_haste(keys)
  if @app.project.estimate() is not none { return screen }
  @app.project.accept(fixtures.calculation_for(@app.project))
  @press_in_haste("")
}

pub fn Desk.press_in_haste(edit self, keys: Str) -> Text {
  @session.send_keys(keys, uses_alt: false)
  @frame(:glyphs).text()
}

pub fn Desk.frame(edit self, look: Look) -> Frame {
  edit app = @app
  @session.render((edit provider) => with ui.View = edit provider { view.show(edit app, look) })
}
