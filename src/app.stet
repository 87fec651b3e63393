// The state of the interface, and what the user can do to it.
import ./design { Item }
import ./form { Form }
import ./project { Project }
import ./sketch { Refusal, Sketch, Tool }
import ./viewport { MapSize, Viewport }

pub type Command =
  | step(right: Int, up: Int)
  | zoom_in
  | zoom_out
  | fit
  | cycle(Int)
  | draw(Tool)
  | add_point
  | remove_point
  | confirm
  | open_report
  | open_help
  | cancel

pub type Mode = browsing | sketching(Sketch) | filling(Form) | report | help

pub data App {
  project: Project,
  viewport: Viewport,
  mode: Mode = :browsing,
  // A position among the design's items, if it has any.
  selected: Size = 0,
  // A message about the last key.
  notice: Text = "",
  // Why the last save failed, until one succeeds.
  save_problem: Text? = none,
}

pub fn App.new(take project: Project) -> App {
  viewport = Viewport.new(project.survey.grid.bounds())
  App { project, viewport }
}

pub fn App.run(edit self, command: Command, size: MapSize) {
  @notice.clear()
  match command {
    :step(right, up) => @viewport.step(right, up, size)
    :zoom_in => @viewport.zoom_in(size)
    :zoom_out => @viewport.zoom_out(size)
    :fit => @viewport.fit()
    :cancel => @cancel()
    else => if @mode is :sketching(sketch) { @sketch(sketch, command) } else { @browse(command) }
  }

  if edit @mode is :sketching(sketch) { sketch.move_held(@viewport.cursor) }
}

pub fn App.cancel(edit self) {
  @notice.clear()
  @mode = :browsing
}

fn App.browse(edit self, command: Command) {
  match command {
    :cycle(by) => @select_next(by)
    :draw(tool) => @mode = :sketching(Sketch.start(tool, @viewport.cursor))
    :open_report => @mode = :report
    :open_help => @mode = :help
    else => {}
  }
}

fn App.sketch(edit self, take sketch: Sketch, command: Command) {
  match command {
    :add_point => sketch.add_point()
    :remove_point => sketch.remove_point()
    :cycle(by) => sketch.hold_next(by)
    :confirm => return @finish_sketch(sketch) catch refusal { @notice = refusal.message }
    else => @notice = "Finish this line with Enter, or drop it with Esc."
  }

  @viewport.cursor = sketch.held_corner()
  @mode = :sketching(sketch)
}

fn App.finish_sketch(edit self, sketch: Sketch) {
  @mode = :filling(Form.for_new(sketch.finish(), @project.design))
}

// A form that's refused stays open, to be corrected.
pub fn App.submit(edit self) {
  :filling(form) = @mode else return
  @store(form.item()) catch refusal { @notice = refusal.message }
}

fn App.store(edit self, item: Item) {
  if @project.design.find(item.name()) is not none {
    fail Refusal { message: "Another cut or quay has that name." }
  }

  @project.change_to(@project.design.adding(item))
  @selected = @project.design.find(item.name()) else panic("it was just stored")
  @cancel()
}

fn App.select_next(edit self, by: Int) {
  count = @project.design.item_count()
  if count > 0 { @selected = (@selected + by).floor_mod(count) }
}
