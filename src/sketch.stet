// A line or an outline that's being drawn. One of its points is held, and follows the cursor.
import ./design { Corner, Cut, Item, Line, Outline }
import ./units { Meters }

pub type Tool = channel | berth | quay | section

// A finished sketch.
pub type Drawing = shape(Shape) | section(Line)

pub type Shape = channel(Line) | berth(Outline) | quay(Line)

pub fn Shape.of(item: Item) -> Shape {
  match item {
    :cut(Cut { floor: :channel(channel), .. }) => :channel(channel.center_line)
    :cut(Cut { floor: :berth(berth), .. }) => :berth(berth.outline)
    :quay(quay) => :quay(quay.face)
  }
}

// Returns the points to join on the map.
pub fn Shape.path(self) -> List<Corner> {
  match self {
    :channel(line) | :quay(line) => line
    :berth(outline) => outline + [outline[0]]
  }
}

// Why something that the user drew or typed can't be used.
pub data Refusal { message: Text }

pub type Sketch { pub readonly tool: Tool, corners: List<Corner>, held: Size }
  where corners.size >= 2 and held < corners.size

// Puts the first point at the cursor, and holds the second.
pub fn Sketch.start(tool: Tool, cursor: Corner) -> Sketch {
  Sketch { tool, corners: [cursor, cursor], held: 1 }
}

// Picks up a finished shape by its last point.
pub fn Sketch.resume(shape: Shape) -> Sketch {
  (tool, corners): (Tool, List<Corner>) = match shape {
    :channel(line) => (:channel, line)
    :berth(outline) => (:berth, outline)
    :quay(line) => (:quay, line)
  }

  Sketch { tool, corners, held: corners.size - 1 }
}

pub fn Sketch.held_corner(self) -> Corner { @corners[@held] }

// Returns how far east and north the held point is from the one before it.
pub fn Sketch.leg(self) -> (Meters, Meters) {
  (from, to) = (@corners[if @held == 0 { 1 } else { @held - 1 }], @held_corner())
  (to.east - from.east, to.north - from.north)
}

pub fn Sketch.move_held(edit self, to: Corner) { @corners[@held] = to }

// Leaves the held point where it is, and holds a new one that comes after it.
pub fn Sketch.add_point(edit self) {
  @corners.insert(@held, @held_corner())
  @held += 1
}

// Removes the held point, and holds the one before it. The last two can't be removed.
pub fn Sketch.remove_point(edit self) {
  if @corners.size == 2 { return }
  held = @held
  @held = max(held - 1, 0)
  _ = @corners.remove(held)
}

pub fn Sketch.hold_next(edit self, by: Int) { @held = (@held + by).floor_mod(@corners.size) }

// Returns the points without repeats. A berth that has only two is the rectangle between them.
fn Sketch.tidied(self) -> List<Corner> {
  var corners = copy @corners
  corners.dedup()
  if @tool is not :berth { return corners }
  if corners.size > 1 and corners.first() == corners.last() { _ = corners.pop() }
  [from, to] = corners else return corners
  [from, Corner { ..from, east: to.east }, to, Corner { ..from, north: to.north }]
}

// Returns the points to join on the map.
pub fn Sketch.path(self) -> List<Corner> {
  corners = @tidied()
  if @tool is :berth or corners.size == 1 { corners + [corners[0]] } else { corners }
}

pub fn Sketch.finish(self) -> Drawing {
  match @tool {
    :channel => :shape(:channel(@line()))
    :quay => :shape(:quay(@line()))
    :berth => :shape(:berth(@outline()))
    :section => :section(@line())
  }
}

fn Sketch.line(self) -> Line {
  Line.of(@tidied()) else fail Refusal { message: "Move the cursor to give the line some length." }
}

fn Sketch.outline(self) -> Outline {
  Outline.of(@tidied())
    else fail Refusal { message: "The outline has to enclose some ground, and not cross itself." }
}
