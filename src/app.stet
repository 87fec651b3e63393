// The state of the interface, and what the user can do to it.
import unicode
import ./design { Corner, Cut, Design, Item, Line, has_room_below }
import ./form { Form }
import ./project { Project }
import ./report
import ./sketch { Refusal, Shape, Sketch, Tool }
import ./units { Coordinate, Depth, Height, LeastThickness, Meters, Ratio, Slope }
import ./viewport { MapSize, Viewport }

pub type Command =
  | step(right: Int, up: Int)
  | zoom_in
  | zoom_out
  | fit
  | ask_destination
  | cycle(Int)
  | draw(Tool)
  | add_point
  | remove_point
  | confirm
  | hide_section
  | change_numbers
  | reshape
  | deepen(Meters)
  | flatten(Ratio)
  | ask_land_height
  | ask_least_thickness
  | delete
  | undo
  | redo
  | open_report
  | open_help
  | cancel

pub type Mode =
  | browsing
  | sketching(Sketch)
  | filling(Form)
  | typing_land_height(Text)
  | typing_least_thickness(Text)
  | report
  | help

pub data App {
  project: Project,
  viewport: Viewport,
  mode: Mode = :browsing,
  // A position among the design's items, if it has any.
  selected: Size = 0,
  // The coordinates that are being typed, over the map or a sketch.
  destination: Text? = none,
  section: Line? = none,
  // The item that the sketch or the form will replace, or none if it's for a new one.
  replacing: Size? = none,
  // A message about the last key.
  notice: Text = "",
  // Why the last save failed, until one succeeds.
  save_problem: Text? = none,
}

pub fn App.new(take project: Project) -> App {
  viewport = Viewport.new(project.survey.grid.bounds())
  notice = report.doubt(project.survey.value) else ""
  App { project, viewport, notice }
}

// A section follows the cursor while it's being drawn.
pub fn App.section_line(self) -> List<Corner>? {
  if @mode is :sketching(sketch) and sketch.tool is :section { return sketch.path() }
  try @section
}

pub fn App.run(edit self, command: Command, size: MapSize) {
  @notice.clear()
  match command {
    :step(right, up) => @viewport.step(right, up, size)
    :zoom_in => @viewport.zoom_in(size)
    :zoom_out => @viewport.zoom_out(size)
    :fit => @viewport.fit(keeps_cursor: @mode is :sketching(_))
    :ask_destination => @destination = ""
    :cancel => @cancel()
    else => @act(command) catch refusal { @notice = refusal.message }
  }

  @follow_cursor()
}

fn App.follow_cursor(edit self) {
  if edit @mode is :sketching(sketch) { sketch.move_held(@viewport.cursor) }
}

pub fn App.go_to_destination(edit self) {
  corner = read_corner(@destination else return) else {
    @notice = "Type an easting and a northing in meters, as in 402250 5712235.5."
    return
  }

  @notice.clear()
  @destination = none
  @viewport.cursor = corner
  @follow_cursor()
}

fn read_corner(text: Str) -> Corner? {
  [east, north] = text.words().list() else return none
  Corner {
    east: try Coordinate.of(try Meters.read(east.trim_suffix(","))),
    north: try Coordinate.of(try Meters.read(north)),
  }
}

// Closing a new shape's form goes back to its sketch, so that the drawing isn't lost.
pub fn App.cancel(edit self) {
  @notice.clear()
  if @destination.take() is not none { return }
  if @mode is :filling(form) and @replacing is none { return @resume_sketch(form.shape) }
  @back_to_map()
}

fn App.back_to_map(edit self) {
  @mode = :browsing
  @replacing = none
}

fn App.act(edit self, command: Command) {
  if @mode is :sketching(sketch) { return @sketch(sketch, command) }
  match command {
    :cycle(by) => @select_next(by)
    :draw(tool) => @mode = :sketching(Sketch.start(tool, @viewport.cursor))
    :hide_section => @section = none
    :change_numbers | :confirm => {
      @mode = :filling(Form.for_item(@selected_item()))
      @replacing = @selected
    }
    :reshape => {
      @resume_sketch(Shape.of(@selected_item()))
      @replacing = @selected
    }
    :deepen(by) => @adjust(by, 0)
    :flatten(by) => @adjust(0, by)
    :ask_land_height => @mode = :typing_land_height("")
    :ask_least_thickness => @mode = :typing_least_thickness("")
    :delete => {
      @notice = "Deleted {@selected_item().name()}. Press u to undo."
      @project.change_to(@project.design.removing(@selected))
    }
    :undo => if not @project.undo() { @notice = "There's nothing to undo." }
    :redo => if not @project.redo() { @notice = "There's nothing to redo." }
    :open_report => @mode = :report
    :open_help => @mode = :help
    else => {}
  }

  @selected = min(@selected, max(@project.design.item_count() - 1, 0))
}

fn App.selected_item(self) -> Item {
  @project.design.item(@selected) else fail Refusal { message: "Nothing is drawn yet." }
}

fn App.adjust(edit self, deeper: Meters, flatter: Ratio) {
  :cut(cut) = @selected_item() else fail Refusal { message: "A quay has no depth or slope." }
  too_far = Refusal { message: "The depth can go no further." }
  depth = Depth.of(cut.depth + deeper) else fail too_far
  if not has_room_below(depth, cut.overdredge) { fail too_far }
  slope = Slope.of(cut.slope + flatter)
    else fail Refusal { message: "The slope can go no further." }
  @project.change_to(@project.design.replacing(@selected, :cut(Cut { ..cut, depth, slope })))
}

fn App.resume_sketch(edit self, shape: Shape) {
  sketch = Sketch.resume(shape)
  @viewport.cursor = sketch.held_corner()
  @mode = :sketching(sketch)
}

fn App.sketch(edit self, take sketch: Sketch, command: Command) {
  match command {
    :add_point => sketch.add_point()
    :remove_point => sketch.remove_point()
    :cycle(by) => sketch.hold_next(by)
    :confirm => return match sketch.finish() {
      :shape(shape) => @finish_shape(shape)
      :section(line) => {
        @section = line
        @back_to_map()
      }
    }
    else => @notice = "Finish this line with Enter, or drop it with Esc."
  }

  @viewport.cursor = sketch.held_corner()
  @mode = :sketching(sketch)
}

// A new shape needs its numbers, and one that was reshaped keeps those that it had.
fn App.finish_shape(edit self, shape: Shape) {
  position = @replacing else {
    @mode = :filling(Form.for_new(shape, @project.design))
    return
  }

  item = @project.design.item(position) else panic("the design can't change during a sketch")
  @store(Form { ..Form.for_item(item), shape }.item())
}

// A form that's refused stays open, to be corrected.
pub fn App.submit(edit self) {
  :filling(form) = @mode else return
  @store(form.item()) catch refusal { @notice = refusal.message }
}

fn App.store(edit self, item: Item) {
  if @project.design.find(item.name()) is some(other) and @replacing != other {
    fail Refusal { message: "Another cut or quay has that name." }
  }

  @project.change_to(match @replacing {
    some(position) => @project.design.replacing(position, item)
    none => @project.design.adding(item)
  })

  @selected = @project.design.find(item.name()) else panic("it was just stored")
  @notice.clear()
  @back_to_map()
}

pub fn App.submit_land_height(edit self) {
  :typing_land_height(typed) = @mode else return
  @submit_setting(typed, (design, text) => Design { ..design, land_height: read_land_height(text) })
}

pub fn App.submit_least_thickness(edit self) {
  :typing_least_thickness(typed) = @mode else return
  @submit_setting(typed, (design, text) => {
    Design { ..design, least_thickness: read_least_thickness(text) }
  })
}

// As in a form, typing nothing keeps the value, and one that's refused stays to be corrected.
fn App.submit_setting(edit self, typed: Str, apply: fn(Design, Str) -> Design fails Refusal) {
  text = unicode.trim(typed)
  if not text.is_empty() {
    design = apply(@project.design, text) catch refusal {
      @notice = refusal.message
      return
    }

    @project.change_to(design)
  }

  @notice.clear()
  @back_to_map()
}

fn read_land_height(text: Str) -> Height? {
  if text.equals_no_case_ascii("none") { return none }
  if Meters.read(text) is some(meters) and Height.of(meters) is some(height) { return height }
  fail Refusal {
    message: "The height must be a number from 0 to 12000, with up to 3 decimals, or none.",
  }
}

fn read_least_thickness(text: Str) -> LeastThickness {
  if Meters.read(text) is some(meters) and LeastThickness.of(meters) is some(least) { return least }
  fail Refusal { message: "The thickness must be a number from 0 to 1, with up to 3 decimals." }
}

fn App.select_next(edit self, by: Int) {
  count = @project.design.item_count()
  if count > 0 { @selected = (@selected + by).floor_mod(count) }
}
