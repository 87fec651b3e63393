// Lays out the screen, and passes keys to the app.
import extra/term_ui as ui
import ./app { App }
import ./design
import ./dialogs
import ./keys
import ./picture { Ink, Look, Pixel }
import ./plan { Stroke }
import ./project { Project }
import ./report
import ./section_view
import ./sidebar
import ./sketch { Shape }
import ./status
import ./viewport { MapSize }

// This runs again after every key, so it changes the app only inside a handler.
pub fn show(edit app: App, look: Look) {
  match app.mode {
    :report => ui.with_size((columns, _) => {
      if show_page("Report", () => show_report(app.project, columns)) { app.mode = :browsing }
    })
    :help => if show_page("Help", () => show_help(look)) { app.mode = :browsing }
    :browsing | :sketching(_) | :filling(_) | :typing(_, _) =>
      ui.with_size((columns, rows) => show_desk(edit app, columns, rows, look))
  }
}

// Returns true when the user closes it.
fn show_page(title: Str, contents: fn()) -> Bool {
  ui.panel(title, height: :fill, padding: (1, 0), () => ui.scroll(title, contents))
  ui.label(keys.page_hints)
  ui.is_pressed(:escape) or ui.is_pressed(:char('q'))
}

// The columns that a page's border, padding and scroll bar take.
const page_margins = 5

fn show_report(project: Project, columns: Size) {
  estimate = project.estimate() else return ui.text(report.working)
  ui.text(report.full(project.survey.value, project.design, estimate, columns - page_margins))
}

fn show_help(look: Look) {
  ui.text("{keys.help}\n")
  for inks in Ink.all.chunks(3) {
    ui.row(
      () => for ink in inks {
        (glyph, style) = picture.character(Pixel { ink }, Pixel { ink }, look)
        ui.label(glyph.repeat(2), style: style, width: :fixed(3))
        ui.label(ink.meaning, width: :fixed(22))
      }
    )
  }
}

fn show_desk(edit app: App, columns: Size, rows: Size, look: Look) {
  line = app.section_line().map(corners => design.points(corners))
  section_rows = if line is none { 0 } else { rows * 3 / 8 }
  map_rows = max(rows - section_rows - 2, 1)
  size = MapSize { width: max(columns - sidebar.width, 1), height: 2 * map_rows }
  window = app.viewport.window(size)
  ui.row(height: :fixed(map_rows), () => {
    ui.canvas((edit frame) => {
      plan.draw(edit frame, app.project, window, strokes(app), look)
      if line is some(points) { plan.mark_ends(edit frame, window, points) }
      plan.mark_cursor(edit frame, window, app.viewport.cursor.point())
    })

    app.selected = sidebar.show(app.project, app.selected, map_rows)
  })

  if line is some(points) {
    section_view.show(app.project, points, columns, section_rows, look)
  }

  status.show(app, window.scale, columns)
  take_keys(edit app, size)
}

// The keys go to a dialog if one is open, and otherwise to the map.
fn take_keys(edit app: App, size: MapSize) {
  if dialogs.show(edit app) is some(answer) {
    return match answer {
      :open => {}
      :accepted => app.submit()
      :canceled => app.cancel()
    }
  }

  if app.mode is :browsing and ui.is_pressed(:char('q')) { ui.quit() }
  ui.intercept_keys(event => {
    app.run(keys.command_for(event) else return false, size)
    true
  })
}

fn strokes(app: App) -> List<Stroke> {
  line = app.section_line() else return shape_strokes(app)
  shape_strokes(app) + [Stroke { points: design.points(line), ink: :section }]
}

fn shape_strokes(app: App) -> List<Stroke> {
  match app.mode {
    :sketching(sketch) => [Stroke { points: design.points(sketch.path()), ink: :sketch }]
    :filling(form) => [Stroke { points: design.points(form.shape.path()), ink: :sketch }]
    :browsing | :typing(_, _) | :report | :help => {
      item = app.project.design.item(app.selected) else return []
      [Stroke { points: design.points(Shape.of(item).path()), ink: :selected }]
    }
  }
}
