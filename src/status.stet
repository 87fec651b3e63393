// The two lines at the foot of the screen: what's under the cursor, and which keys to press.
import unicode
import extra/term_ui as ui
import extra/tui { Style }
import ./app { App }
import ./design { Design }
import ./keys
import ./sketch { Sketch }
import ./spot { Spot }
import ./units { Meters, depth_text, plain }

pub const alert = Style { color: :yellow, bold: true }

// `step` is how far the cursor moves at a key.
pub fn show(app: App, step: Meters, columns: Size) {
  if app.save_problem is some(problem) {
    ui.label(" Not saved: {problem}", style: Style { color: :red, reverse: true, bold: true })
  } else {
    ui.label(readout(app, step, columns), style: Style { reverse: true })
  }

  // A dialog shows the notice itself.
  if app.notice.is_empty() or app.has_dialog() {
    ui.label(keys.hints(app))
  } else {
    ui.label(app.notice, style: alert)
  }
}

fn readout(app: App, step: Meters, columns: Size) -> Text {
  cursor = app.viewport.cursor
  spot = Spot.at(app.project, cursor.point())
  ground = if spot.bed is some(depth) { "bed {depth_text(depth)}" } else { "unsurveyed" }
  place = " E {plain(cursor.east)} N {plain(cursor.north)}  step {plain(step)} m  {ground}  "
  if app.mode is :sketching(sketch) { return place + leg(sketch) }

  (start, end) = (place + thickness("dig", spot.mud), governing_cut(app.project.design, spot))
  line = start + thickness("overdredge", spot.overdredge) + end
  if unicode.display_width(line) <= columns { return line }
  start + thickness("over", spot.overdredge) + end
}

fn leg(sketch: Sketch) -> Text {
  (east, north) = sketch.leg()
  "leg {F64(east).hypot(F64(north)).to_fixed(1)} m ({plain(east)} E, {plain(north)} N)"
}

// Returns the thickness of these millimeters of mud after its label, or nothing if there's none.
fn thickness(label: Str, mud: Int) -> Text {
  if mud > 0 { "{label} {depth_text(Meters.units(mud))}  " } else { "" }
}

fn governing_cut(design: Design, spot: Spot) -> Text {
  ruling = spot.ruling else return ""

  // A side with nothing to dig is only open water.
  if spot.bed is not none and spot.mud == 0 and not spot.is_floor() { return "" }
  "design {depth_text(ruling.level.depth)} ({design.cuts[ruling.pit].name})"
}
