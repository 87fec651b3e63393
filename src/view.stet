// What the screen shows, and what each key does.
import extra/term_ui as ui
import ./survey { Survey }

pub fn show(survey: Survey) {
  grid = survey.grid
  ui.label("{grid.columns} by {grid.rows} cells of {grid.cell_size} m")
  if ui.is_pressed(:char('q'), help: "quit") { ui.quit() }
  ui.key_help()
}
