// The state of the interface, and what the user can do to it.
import ./project { Project }
import ./viewport { MapSize, Viewport }

pub type Command = step(right: Int, up: Int) | zoom_in | zoom_out | fit

pub data App { project: Project, viewport: Viewport }

pub fn App.new(take project: Project) -> App {
  viewport = Viewport.new(project.survey.grid.bounds())
  App { project, viewport }
}

pub fn App.run(edit self, command: Command, size: MapSize) {
  match command {
    :step(right, up) => @viewport.step(right, up, size)
    :zoom_in => @viewport.zoom_in(size)
    :zoom_out => @viewport.zoom_out(size)
    :fit => @viewport.fit()
  }
}
