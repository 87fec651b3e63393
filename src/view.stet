// Lays out the screen, and passes keys to the app.
import extra/term_ui as ui
import extra/tui { Style }
import ./app { App }
import ./design { Cut }
import ./keys
import ./picture { Ink, Look, Pixel }
import ./pit { governing }
import ./plan { Stroke }
import ./project { Project }
import ./report
import ./sidebar
import ./units { Meters, depth_text, plain }
import ./viewport { MapSize, Window }
import ./volumes { mud_above }

// This runs again after every key, so it changes the app only inside a handler.
pub fn show(edit app: App, look: Look) {
  match app.mode {
    :report => if show_page("Report", () => show_report(app.project)) { app.mode = :browsing }
    :help => if show_page("Help", () => show_help(look)) { app.mode = :browsing }
    :browsing => ui.with_size((columns, rows) => show_desk(edit app, columns, rows, look))
  }
}

// Returns true when the user closes it.
fn show_page(title: Str, contents: fn()) -> Bool {
  ui.panel(title, height: :fill, padding: (1, 0), () => ui.scroll(title, contents))
  ui.label("↑ ↓ scroll  Esc back")
  ui.is_pressed(:escape) or ui.is_pressed(:char('q'))
}

fn show_report(project: Project) {
  ui.text(report.full(project.survey.value, project.design, project.estimate))
}

fn show_help(look: Look) {
  ui.text("{keys.help}\n")
  for inks in Ink.all.chunks(3) {
    ui.row(
      () => for ink in inks {
        (glyph, style) = picture.character(Pixel { ink }, Pixel { ink }, look)
        ui.label(glyph.repeat(2), style: style, width: :fixed(3))
        ui.label(ink.meaning, width: :fixed(22))
      }
    )
  }
}

fn show_desk(edit app: App, columns: Size, rows: Size, look: Look) {
  map_rows = max(rows - 2, 1)
  size = MapSize { width: max(columns - sidebar.width, 1), height: 2 * map_rows }
  window = app.viewport.window(size)
  ui.row(height: :fixed(map_rows), () => {
    ui.canvas((edit frame) => {
      plan.draw(edit frame, app.project, window, strokes(app), look)
      plan.mark_cursor(edit frame, window, app.viewport.cursor.point())
    })

    app.selected = sidebar.show(app.project, app.selected)
  })

  ui.label(readout(app, window), style: Style { reverse: true })
  ui.label("Tab select  r report  ? help  q quit")

  if ui.is_pressed(:char('q')) { ui.quit() }
  ui.intercept_keys(event => {
    app.run(keys.command_for(event) else return false, size)
    true
  })
}

fn strokes(app: App) -> List<Stroke> {
  item = app.project.design.item(app.selected) else return []
  var corners = item.corners()
  if item is :cut(Cut { floor: :berth(_), .. }) { corners.push(corners[0]) }
  [Stroke { points: design.points(corners), ink: :selected }]
}

// Says what's under the cursor.
fn readout(app: App, window: Window) -> Text {
  cursor = app.viewport.cursor
  bed = app.project.survey.bed_at(cursor.point())
  var text = " E {plain(cursor.east)} N {plain(cursor.north)}  step {plain(window.scale)} m  "
  text += if bed is some(depth) { "bed {depth_text(depth)}" } else { "unsurveyed" }
  ruling = governing(app.project.estimate.pits, cursor.point()) else return text
  mud = if bed is some(depth) { mud_above(ruling.level, depth) } else { 0 }
  if mud > 0 { text += "  dig {depth_text(Meters.units(mud))}" }
  if mud == 0 and bed is not none and ruling.level.distance > 0 { return text }
  "{text}  design {depth_text(ruling.level.depth)} ({app.project.design.cuts[ruling.pit].name})"
}
