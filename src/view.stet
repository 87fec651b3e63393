// Lays out the screen, and passes keys to the app.
import extra/term_ui as ui
import extra/tui { Style }
import ./app { App }
import ./design
import ./form { Form }
import ./keys
import ./picture { Ink, Look, Pixel }
import ./pit { governing }
import ./plan { Stroke }
import ./project { Project }
import ./report
import ./section_view
import ./sidebar
import ./sketch { Shape }
import ./units { Meters, depth_text, plain }
import ./viewport { MapSize, Window }
import ./volumes { mud_above }

// This runs again after every key, so it changes the app only inside a handler.
pub fn show(edit app: App, look: Look) {
  match app.mode {
    :report => if show_page("Report", () => show_report(app.project)) { app.mode = :browsing }
    :help => if show_page("Help", () => show_help(look)) { app.mode = :browsing }
    :browsing | :sketching(_) | :filling(_) =>
      ui.with_size((columns, rows) => show_desk(edit app, columns, rows, look))
  }
}

// Returns true when the user closes it.
fn show_page(title: Str, contents: fn()) -> Bool {
  ui.panel(title, height: :fill, padding: (1, 0), () => ui.scroll(title, contents))
  ui.label(keys.hints(:report))
  ui.is_pressed(:escape) or ui.is_pressed(:char('q'))
}

fn show_report(project: Project) {
  ui.text(report.full(project.survey.value, project.design, project.estimate))
}

fn show_help(look: Look) {
  ui.text("{keys.help}\n")
  for inks in Ink.all.chunks(3) {
    ui.row(
      () => for ink in inks {
        (glyph, style) = picture.character(Pixel { ink }, Pixel { ink }, look)
        ui.label(glyph.repeat(2), style: style, width: :fixed(3))
        ui.label(ink.meaning, width: :fixed(22))
      }
    )
  }
}

fn show_desk(edit app: App, columns: Size, rows: Size, look: Look) {
  line = app.section_line().map(corners => design.points(corners))
  section_rows = if line is none { 0 } else { rows * 3 / 8 }
  map_rows = max(rows - section_rows - 2, 1)
  size = MapSize { width: max(columns - sidebar.width, 1), height: 2 * map_rows }
  window = app.viewport.window(size)
  ui.row(height: :fixed(map_rows), () => {
    ui.canvas((edit frame) => {
      plan.draw(edit frame, app.project, window, strokes(app), look)
      if line is some(points) { plan.mark_ends(edit frame, window, points) }
      plan.mark_cursor(edit frame, window, app.viewport.cursor.point())
    })

    app.selected = sidebar.show(app.project, app.selected)
  })

  if line is some(points) { section_view.show(app.project, points, section_rows, look) }
  if app.save_problem is some(problem) {
    ui.label(" Not saved: {problem}", style: Style { color: :red, reverse: true, bold: true })
  } else {
    ui.label(readout(app, window), style: Style { reverse: true })
  }

  if edit app.mode is :filling(form) {
    ui.label(keys.hints(:filling(form)))
    match show_form(edit form, app.notice) {
      :open => {}
      :accepted => app.submit()
      :canceled => app.cancel()
    }

    return
  }

  ui.label(
    if app.notice.is_empty() { keys.hints(app.mode) } else { app.notice },
    style: notice_style(app),
  )
  if app.mode is :browsing and ui.is_pressed(:char('q')) { ui.quit() }
  ui.intercept_keys(event => {
    app.run(keys.command_for(event) else return false, size)
    true
  })
}

const alert = Style { color: :yellow, bold: true }

fn notice_style(app: App) -> Style {
  if app.notice.is_empty() { Style {} } else { alert }
}

type Answer = open | accepted | canceled

fn show_form(edit form: Form, problem: Str) -> Answer {
  var answer = Answer.open
  title = match form.shape {
    :channel(_) => "Channel"
    :berth(_) => "Berth"
    :quay(_) => "Protected quay"
  }

  ui.dialog("form", title, () => {
    for edit entry in form.entries {
      ui.row(() => {
        ui.label(entry.field.label, width: :fixed(21))
        if ui.text_input(entry.field.name, edit entry.typed, placeholder: entry.usual) {
          answer = :accepted
        }
      })
    }

    if not problem.is_empty() { ui.text(problem, style: alert) }
    if ui.is_pressed(:escape) { answer = :canceled }
  })

  answer
}

fn strokes(app: App) -> List<Stroke> {
  line = app.section_line() else return shape_strokes(app)
  shape_strokes(app) + [Stroke { points: design.points(line), ink: :section }]
}

fn shape_strokes(app: App) -> List<Stroke> {
  match app.mode {
    :sketching(sketch) => [Stroke { points: design.points(sketch.path()), ink: :sketch }]
    :filling(form) => [Stroke { points: design.points(form.shape.path()), ink: :sketch }]
    :browsing | :report | :help => {
      item = app.project.design.item(app.selected) else return []
      [Stroke { points: design.points(Shape.of(item).path()), ink: :selected }]
    }
  }
}

// Says what's under the cursor.
fn readout(app: App, window: Window) -> Text {
  cursor = app.viewport.cursor
  bed = app.project.survey.bed_at(cursor.point())
  var text = " E {plain(cursor.east)} N {plain(cursor.north)}  step {plain(window.scale)} m  "
  text += if bed is some(depth) { "bed {depth_text(depth)}" } else { "unsurveyed" }
  ruling = governing(app.project.estimate.pits, cursor.point()) else return text
  mud = if bed is some(depth) { mud_above(ruling.level, depth) } else { 0 }
  if mud > 0 { text += "  dig {depth_text(Meters.units(mud))}" }
  if mud == 0 and bed is not none and ruling.level.distance > 0 { return text }
  "{text}  design {depth_text(ruling.level.depth)} ({app.project.design.cuts[ruling.pit].name})"
}
