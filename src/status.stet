// The two lines at the foot of the screen: what's under the cursor, and which keys to press.
import unicode
import extra/term_ui as ui
import extra/tui { Style }
import ./app { App }
import ./geometry { Point }
import ./keys
import ./overdredge { overdredge_between }
import ./pit { Level, governing }
import ./project { Project }
import ./sketch { Sketch }
import ./units { Meters, depth_text, plain }
import ./volumes { mud_to_dig }

pub const alert = Style { color: :yellow, bold: true }

// `step` is how far the cursor moves at a key.
pub fn show(app: App, step: Meters, columns: Size) {
  if app.save_problem is some(problem) {
    ui.label(" Not saved: {problem}", style: Style { color: :red, reverse: true, bold: true })
  } else {
    ui.label(readout(app, step, columns), style: Style { reverse: true })
  }

  // A dialog shows the notice itself.
  if app.notice.is_empty()
      or app.mode is :filling(_) | :typing_land_height(_) | :typing_least_thickness(_)
      or app.destination is not none {
    ui.label(keys.hints(app))
  } else {
    ui.label(app.notice, style: alert)
  }
}

fn readout(app: App, step: Meters, columns: Size) -> Text {
  (cursor, project) = (app.viewport.cursor, app.project)
  bed = project.survey.bed_at(cursor.point())
  ground = if bed is some(depth) { "bed {depth_text(depth)}" } else { "unsurveyed" }
  place = " E {plain(cursor.east)} N {plain(cursor.north)}  step {plain(step)} m  {ground}  "
  if app.mode is :sketching(sketch) { return place + leg(sketch) }
  line = place + digging(project, cursor.point(), "overdredge")
  if unicode.display_width(line) <= columns { return line }
  place + digging(project, cursor.point(), "over")
}

fn leg(sketch: Sketch) -> Text {
  (east, north) = sketch.leg()
  "leg {F64(east).hypot(F64(north)).to_fixed(1)} m ({plain(east)} E, {plain(north)} N)"
}

// Returns the overdredge's thickness after this word, or nothing if there's none.
fn overdredge_at(project: Project, point: Point, level: Level?, word: Str) -> Text {
  bed = project.survey.bed_at(point) else return ""
  limit = project.layout.limit_at(point)
  mud = overdredge_between(level, limit, bed, project.design.least_thickness)
  if mud > 0 { "{word} {depth_text(Meters.units(mud))}  " } else { "" }
}

// `word` is what the overdredge is called.
fn digging(project: Project, point: Point, word: Str) -> Text {
  found = governing(project.layout.pits, point)
  further = overdredge_at(project, point, found?.level, word)
  ruling = found else return further
  wanted = "design {depth_text(ruling.level.depth)} ({project.design.cuts[ruling.pit].name})"
  bed = project.survey.bed_at(point) else return wanted
  mud = mud_to_dig(ruling.level, bed, project.design.least_thickness)
  if mud > 0 {
    return "dig {depth_text(Meters.units(mud))}  {further}{wanted}"
  }

  // A side with nothing to dig is only open water.
  if ruling.level.distance == 0 { further + wanted } else { further }
}
