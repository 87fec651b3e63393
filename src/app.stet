// The state of the interface, and what the user can do to it.
import ./project { Project }
import ./viewport { MapSize, Viewport }

pub type Command =
  | step(right: Int, up: Int)
  | zoom_in
  | zoom_out
  | fit
  | cycle(Int)
  | open_report
  | open_help
  | cancel

pub type Mode = browsing | report | help

pub data App {
  project: Project,
  viewport: Viewport,
  mode: Mode = :browsing,
  // A position among the design's items, if it has any.
  selected: Size = 0,
}

pub fn App.new(take project: Project) -> App {
  viewport = Viewport.new(project.survey.grid.bounds())
  App { project, viewport }
}

pub fn App.run(edit self, command: Command, size: MapSize) {
  match command {
    :step(right, up) => @viewport.step(right, up, size)
    :zoom_in => @viewport.zoom_in(size)
    :zoom_out => @viewport.zoom_out(size)
    :fit => @viewport.fit()
    :cycle(by) => @select_next(by)
    :open_report => @mode = :report
    :open_help => @mode = :help
    :cancel => @mode = :browsing
  }
}

fn App.select_next(edit self, by: Int) {
  count = @project.design.item_count()
  if count > 0 { @selected = (@selected + by).floor_mod(count) }
}
