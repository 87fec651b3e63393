// The name and the numbers that turn a shape into a cut or a quay.
import unicode
import ./design { Berth, Channel, Cut, Design, Floor, Item, Name, Quay, has_room_below }
import ./sketch { Refusal, Shape }
import ./units { Allowance, Depth, Meters, Ratio, Slope, Width, depth_text, plain, slope_text }

pub table Field | label: Str            | rule: Str {
  title         | "Name"                | "The name must be visible text."
  depth         | "Depth (m)"           | "The depth must be a number from -12000 to 12000, with up to 3 decimals."
  slope         | "Slope (1:n)"         | "The slope must be 1:n or just n, where n is meters across for 1 m up, from 0.01 to 1000."
  width         | "Floor width (m)"     | "The width must be a number from 0.001 to 100000000."
  overdredge    | "Overdredge (m)"      | "The overdredge must be a number from 0 to 10, with up to 3 decimals."
  strip         | "Strip each side (m)" | "The strip must be a number from 0.001 to 100000000."
}

// `usual` is what the field means while nothing is typed in it.
pub data Entry { field: Field, usual: Text, typed: Text = "" }

pub data Form { shape: Shape, entries: List<Entry> }

pub fn Form.for_new(shape: Shape, design: Design) -> Form {
  Form.for_item(first_draft(shape, design))
}

// What a new shape becomes if nothing is typed.
fn first_draft(shape: Shape, design: Design) -> Item {
  match shape {
    :channel(center_line) =>
      next_cut("Channel", :channel(Channel { center_line, width: 40 }), design)
    :berth(outline) => next_cut("Berth", :berth(Berth { outline }), design)
    :quay(face) => :quay(Quay { name: free_name("Quay", design), face, strip_width: 10 })
  }
}

// A new cut starts with the depth, slope and allowance of the one before it.
fn next_cut(kind: Str, take floor: Floor, design: Design) -> Item {
  name = free_name(kind, design)
  last = design.cuts.last() else return :cut(Cut { name, floor, depth: 10, slope: 3 })
  :cut(Cut { ..last, name, floor })
}

fn free_name(kind: Str, design: Design) -> Name {
  var number = 1
  while design.find("{kind} {number}") is not none { number += 1 }
  "{kind} {number}"
}

pub fn Form.for_item(item: Item) -> Form {
  var entries: List<Entry> = [Entry { field: :title, usual: item.name() }]
  match item {
    :cut(cut) => {
      entries.push(Entry { field: :depth, usual: depth_text(cut.depth) })
      entries.push(Entry { field: :slope, usual: slope_text(cut.slope) })
      if cut.floor is :channel(channel) {
        entries.push(Entry { field: :width, usual: plain(channel.width) })
      }

      entries.push(Entry { field: :overdredge, usual: plain(cut.overdredge) })
    }
    :quay(quay) => entries.push(Entry { field: :strip, usual: plain(quay.strip_width) })
  }

  Form { shape: Shape.of(item), entries }
}

pub fn Form.item(self) -> Item {
  match @shape {
    :channel(center_line) => @cut(:channel(Channel { center_line, width: @width(:width) }))
    :berth(outline) => @cut(:berth(Berth { outline }))
    :quay(face) => :quay(Quay { name: @name(), face, strip_width: @width(:strip) })
  }
}

fn Form.cut(self, take floor: Floor) -> Item {
  (name, depth, slope, overdredge) = (@name(), @depth(), @slope(), @overdredge())
  if not has_room_below(depth, overdredge) {
    fail Refusal { message: "Depth plus overdredge may not pass 12000." }
  }

  :cut(Cut { name, floor, depth, slope, overdredge })
}

fn Form.text(self, field: Field) -> Str {
  entry = @entries.first_where(each => each.field == field) else panic("the shape has that field")
  typed = unicode.trim(entry.typed)
  if typed.is_empty() { entry.usual } else { typed }
}

fn refusal(field: Field) -> Refusal { Refusal { message: field.rule } }

fn Form.name(self) -> Name { Name.of(@text(:title)) else fail refusal(:title) }

fn Form.meters(self, field: Field) -> Meters { Meters.read(@text(field)) else fail refusal(field) }

fn Form.depth(self) -> Depth { Depth.of(@meters(:depth)) else fail refusal(:depth) }

fn Form.overdredge(self) -> Allowance {
  Allowance.of(@meters(:overdredge)) else fail refusal(:overdredge)
}

fn Form.width(self, field: Field) -> Width { Width.of(@meters(field)) else fail refusal(field) }

fn Form.slope(self) -> Slope {
  ratio = Ratio.read(@text(:slope).trim_prefix("1:")) else fail refusal(:slope)
  Slope.of(ratio) else fail refusal(:slope)
}
