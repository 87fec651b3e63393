// Lays out the screen, and passes keys to the app.
import extra/term_ui as ui
import extra/tui { Style }
import ./app { App }
import ./keys
import ./picture { Look }
import ./pit { governing }
import ./plan
import ./units { Meters, depth_text, plain }
import ./viewport { MapSize, Window }
import ./volumes { mud_above }

// This runs again after every key, so it changes the app only inside a handler.
pub fn show(edit app: App, look: Look) {
  ui.with_size((columns, rows) => {
    size = MapSize { width: max(columns, 1), height: 2 * max(rows - 2, 1) }
    window = app.viewport.window(size)
    ui.canvas((edit frame) => {
      plan.draw(edit frame, app.project, window, [], look)
      plan.mark_cursor(edit frame, window, app.viewport.cursor.point())
    })

    ui.label(readout(app, window), style: Style { reverse: true })
    ui.label("arrows move  + - zoom  f fit  q quit")

    if ui.is_pressed(:char('q')) { ui.quit() }
    ui.on_event(event => {
      app.run(keys.command_for(event) else return false, size)
      true
    })
  })
}

// Says what's under the cursor.
fn readout(app: App, window: Window) -> Text {
  cursor = app.viewport.cursor
  bed = app.project.survey.bed_at(cursor.point())
  var text = " E {plain(cursor.east)} N {plain(cursor.north)}  step {plain(window.scale)} m  "
  text += if bed is some(depth) { "bed {depth_text(depth)}" } else { "unsurveyed" }
  ruling = governing(app.project.estimate.pits, cursor.point()) else return text
  mud = if bed is some(depth) { mud_above(ruling.level, depth) } else { 0 }
  if mud > 0 { text += "  dig {depth_text(Meters.units(mud))}" }
  if mud == 0 and bed is not none and ruling.level.distance > 0 { return text }
  "{text}  design {depth_text(ruling.level.depth)} ({app.project.design.cuts[ruling.pit].name})"
}
