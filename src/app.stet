// The state of the interface, and what the user can do to it.
import unicode
import ./design { Corner, Cut, Design, Item, Line, has_room_below }
import ./form { Form }
import ./project { Project }
import ./report
import ./setting { Setting }
import ./sketch { Refusal, Shape, Sketch, Tool }
import ./units { Coordinate, Depth, Meters, Ratio, Slope }
import ./viewport { MapSize, Viewport }

pub type Command =
  | step(right: Int, up: Int)
  | zoom_in
  | zoom_out
  | fit
  | ask_destination
  | cycle(Int)
  | draw(Tool)
  | add_point
  | remove_point
  | confirm
  | hide_section
  | change_numbers
  | reshape
  | deepen(Meters)
  | flatten(Ratio)
  | ask_setting(Setting)
  | delete
  | undo
  | redo
  | open_report
  | open_help
  | cancel

pub type Mode = browsing | sketching(Sketch) | filling(Form) | typing(Setting, Text) | report | help

pub data App {
  project: Project,
  viewport: Viewport,
  mode: Mode = :browsing,
  // A position among the design's items, if it has any.
  selected: Size = 0,
  // The coordinates that are being typed, over the map or a sketch.
  destination: Text? = none,
  section: Line? = none,
  // The item that the sketch or the form will replace, or none if it's for a new one.
  replacing: Size? = none,
  // A message about the last key.
  notice: Text = "",
  // Why the last save failed, until one succeeds.
  save_problem: Text? = none,
}

pub fn App.new(take project: Project) -> App {
  viewport = Viewport.new(project.survey.grid.bounds())
  notice = report.doubt(project.survey.value) else ""
  App { project, viewport, notice }
}

// A section follows the cursor while it's being drawn.
pub fn App.section_line(self) -> List<Corner>? {
  if @mode is :sketching(sketch) and sketch.tool is :section { return sketch.path() }
  try @section
}

pub fn App.run(edit self, command: Command, size: MapSize) {
  @notice.clear()
  match command {
    :step(right, up) => @viewport.step(right, up, size)
    :zoom_in => @viewport.zoom_in(size)
    :zoom_out => @viewport.zoom_out(size)
    :fit => @viewport.fit(keeps_cursor: @mode is :sketching(_))
    :ask_destination => @destination = ""
    :cancel => @cancel()
    else => @act(command) catch refusal { @notice = refusal.message }
  }

  @follow_cursor()
}

fn App.follow_cursor(edit self) {
  if edit @mode is :sketching(sketch) { sketch.move_held(@viewport.cursor) }
}

pub fn App.has_dialog(self) -> Bool {
  @destination is not none or @mode is :filling(_) | :typing(_, _)
}

// Acts on what's typed in the open dialog. If that's refused, it stays open to be corrected.
pub fn App.submit(edit self) {
  @notice.clear()
  @use_typed() catch refusal { @notice = refusal.message }
}

fn App.use_typed(edit self) {
  if @destination is some(typed) { return @go_to(typed) }
  match @mode {
    :filling(form) => @store(form.item())
    :typing(setting, typed) => @set(setting, typed)
    :browsing | :sketching(_) | :report | :help => {}
  }
}

fn App.go_to(edit self, typed: Str) {
  @viewport.cursor = read_corner(typed) else fail Refusal {
    message: "Type an easting and a northing in meters, as in 402250 5712235.5.",
  }

  @destination = none
  @follow_cursor()
}

fn read_corner(text: Str) -> Corner? {
  [east, north] = text.words().list() else return none
  Corner {
    east: try Coordinate.of(try Meters.read(east.trim_suffix(","))),
    north: try Coordinate.of(try Meters.read(north)),
  }
}

// Closing a new shape's form goes back to its sketch, so that the drawing isn't lost.
pub fn App.cancel(edit self) {
  @notice.clear()
  if @destination.take() is not none { return }
  if @mode is :filling(form) and @replacing is none { return @resume_sketch(form.shape) }
  @back_to_map()
}

fn App.back_to_map(edit self) {
  @mode = :browsing
  @replacing = none
}

fn App.act(edit self, command: Command) {
  if @mode is :sketching(sketch) { return @sketch(sketch, command) }
  match command {
    :cycle(by) => @select_next(by)
    :draw(tool) => @mode = :sketching(Sketch.start(tool, @viewport.cursor))
    :hide_section => @section = none
    :change_numbers | :confirm => {
      @mode = :filling(Form.for_item(@selected_item()))
      @replacing = @selected
    }
    :reshape => {
      @resume_sketch(Shape.of(@selected_item()))
      @replacing = @selected
    }
    :deepen(by) => @adjust(by, 0)
    :flatten(by) => @adjust(0, by)
    :ask_setting(setting) => @mode = :typing(setting, "")
    :delete => {
      @notice = "Deleted {@selected_item().name()}. Press u to undo."
      @project.change_to(@project.design.removing(@selected))
    }
    :undo => if not @project.undo() { @notice = "There's nothing to undo." }
    :redo => if not @project.redo() { @notice = "There's nothing to redo." }
    :open_report => @mode = :report
    :open_help => @mode = :help
    else => {}
  }

  @selected = min(@selected, max(@project.design.item_count() - 1, 0))
}

fn App.selected_item(self) -> Item {
  @project.design.item(@selected) else fail Refusal { message: "Nothing is drawn yet." }
}

fn App.adjust(edit self, deeper: Meters, flatter: Ratio) {
  :cut(cut) = @selected_item() else fail Refusal { message: "A quay has no depth or slope." }
  too_far = Refusal { message: "The depth can go no further." }
  depth = Depth.of(cut.depth + deeper) else fail too_far
  if not has_room_below(depth, cut.overdredge) { fail too_far }
  slope = Slope.of(cut.slope + flatter)
    else fail Refusal { message: "The slope can go no further." }
  @project.change_to(@project.design.replacing(@selected, :cut(Cut { ..cut, depth, slope })))
}

fn App.resume_sketch(edit self, shape: Shape) {
  sketch = Sketch.resume(shape)
  @viewport.cursor = sketch.held_corner()
  @mode = :sketching(sketch)
}

fn App.sketch(edit self, take sketch: Sketch, command: Command) {
  match command {
    :add_point => sketch.add_point()
    :remove_point => sketch.remove_point()
    :cycle(by) => sketch.hold_next(by)
    :confirm => return match sketch.finish() {
      :shape(shape) => @finish_shape(shape)
      :section(line) => {
        @section = line
        @back_to_map()
      }
    }
    else => @notice = "Finish this line with Enter, or drop it with Esc."
  }

  @viewport.cursor = sketch.held_corner()
  @mode = :sketching(sketch)
}

// A new shape needs its numbers, and one that was reshaped keeps those that it had.
fn App.finish_shape(edit self, shape: Shape) {
  position = @replacing else {
    @mode = :filling(Form.for_new(shape, @project.design))
    return
  }

  item = @project.design.item(position) else panic("the design can't change during a sketch")
  @store(Form { ..Form.for_item(item), shape }.item())
}

fn App.store(edit self, item: Item) {
  if @project.design.find(item.name()) is some(other) and @replacing != other {
    fail Refusal { message: "Another cut or quay has that name." }
  }

  @project.change_to(match @replacing {
    some(position) => @project.design.replacing(position, item)
    none => @project.design.adding(item)
  })

  @selected = @project.design.find(item.name()) else panic("it was just stored")
  @back_to_map()
}

// As in a form, typing nothing keeps the value.
fn App.set(edit self, setting: Setting, typed: Str) {
  text = unicode.trim(typed)
  if not text.is_empty() { @project.change_to(setting.apply(@project.design, text)) }
  @back_to_map()
}

fn App.select_next(edit self, by: Int) {
  count = @project.design.item_count()
  if count > 0 { @selected = (@selected + by).floor_mod(count) }
}
