// What the estimator draws: the floors of cuts, and the quays to keep clear of.
import json { Json }
import unicode
import ./geometry { Point, Region }
import ./units { Allowance, Coordinate, Depth, Height, LeastThickness, Slope, Width }

pub data Corner { east: Coordinate, north: Coordinate }

pub fn Corner.point(self) -> Point { Point { x: F64(@east), y: F64(@north) } }

pub fn points(corners: [Corner]) -> List<Point> { corners.map(corner => corner.point()) }

pub type Line = List<Corner> where is_line(it), "needs two points or more, each apart from the last"

pub type Outline = List<Corner>
  where geometry.is_simple_outline(points(it)), "needs three corners or more, and no crossed sides"

pub type Name = Text where is_name(it), "must be visible text on one line"

fn is_line(corners: [Corner]) -> Bool {
  corners.size >= 2 and every at in 1..corners.size { corners[at - 1] != corners[at] }
}

// Unicode counts these as symbols or letters, but they have no ink: a Braille pattern with no dots,
// two blank hieroglyphs and a note with no head.
const blanks = ['\u{2800}', '\u{13441}', '\u{13442}', '\u{1d159}']

fn is_visible(char: Char) -> Bool {
  unicode.char_width(char) > 0
    and not (char.is_space() or unicode.is_default_ignorable(char) or blanks.has(char))
}

fn is_name(text: Str) -> Bool {
  text.chars.any(is_visible) and not text.chars.any(char => char.is_unsafe_to_print())
}

pub data Channel { center_line: Line, width: Width }

pub data Berth { outline: Outline }

pub type Floor = channel(Channel) | berth(Berth)

pub fn Floor.region(self) -> Region {
  match self {
    :channel(channel) => Region.band(points(channel.center_line), F64(channel.width))
    :berth(berth) => Region.polygon(points(berth.outline))
  }
}

fn length_of(line: Line) -> F64 {
  var length = 0.0
  for end in 1..line.size {
    (from, to) = (line[end - 1], line[end])
    length += F64(to.east - from.east).hypot(F64(to.north - from.north))
  }

  length
}

// A channel that's shorter than it is wide is only as wide as its line is long.
pub fn Floor.width(self) -> F64 {
  match self {
    :channel(channel) => min(F64(channel.width), length_of(channel.center_line))
    :berth(berth) => {
      // Measuring from a corner keeps large coordinates from costing any precision.
      first = berth.outline[0]
      geometry.mean_width(berth.outline.map(corner => {
        Point { x: F64(corner.east - first.east), y: F64(corner.north - first.north) }
      }))
    }
  }
}

pub data Cut { name: Name, floor: Floor, depth: Depth, slope: Slope, overdredge: Allowance = 0 }
  where has_room_below(depth, overdredge), "depth plus overdredge may not pass 12000"

pub fn has_room_below(depth: Depth, overdredge: Allowance) -> Bool { depth + overdredge <= 12_000 }

// The same cut, made deeper by its allowance.
pub fn Cut.limit(self) -> Cut {
  claim result.floor == @floor and result.slope == @slope
  claim result.depth.units == @depth.units + @overdredge.units

  Cut { ..self, depth: @depth + @overdredge, overdredge: 0 }
}

// The protected strip is all the ground within `strip_width` of the quay's face.
pub data Quay { name: Name, face: Line, strip_width: Width }

pub fn Quay.strip(self) -> Region { Region.near_line(points(@face), F64(@strip_width)) }

pub data Design {
  cuts: List<Cut> = [],
  quays: List<Quay> = [],
  // How high the ground may be where nobody has sounded.
  land_height: Height? = none,
  // Ground with less mud than this is treated as deep enough.
  least_thickness: LeastThickness = 0,
} where has_distinct_names(cuts, quays), "two cuts or quays have the same name"

pub Design is Json { is_saved = true }
pub Floor is Json { tag = :member("kind") }

// Warnings go by name, so names that look alike count as the same.
fn has_distinct_names(cuts: [Cut], quays: [Quay]) -> Bool {
  keys =
    cuts.map(cut => unicode.name_key(cut.name)) + quays.map(quay => unicode.name_key(quay.name))
  Set.of(keys).size == keys.size
}

test "a line needs some length, and a name needs some letters" {
  (here, there) = (Corner { east: 0, north: 0 }, Corner { east: 0, north: 0.001 })
  expect is_line([here, there, here])
  expect not is_line([here]) and not is_line([here, there, there])
  expect is_name("Kai Süd") and not is_name(" ") and not is_name("a\nb")
}

pub type Item = cut(Cut) | quay(Quay)

pub fn Item.name(self) -> Str {
  match self {
    :cut(cut) => cut.name
    :quay(quay) => quay.name
  }
}

pub fn Design.has_allowance(self) -> Bool { @cuts.any(cut => cut.overdredge > 0) }

pub fn Design.item_count(self) -> Size { @cuts.size + @quays.size }

// The cuts come first, and then the quays.
pub fn Design.item(self, position: Size) -> Item? {
  claim result == @items().get(position)

  if @cuts.get(position) is some(cut) { return :cut(cut) }
  :quay(try @quays.get(position - @cuts.size))
}

// The items in the order of their positions.
spec fn Design.items(self) -> [Item] {
  @cuts.map(cut => Item.cut(cut)) + @quays.map(quay => Item.quay(quay))
}

// Returns the position of the item that has this name, or one that looks like it.
pub fn Design.find(self, name: Str) -> Size? {
  names = @cuts.map(cut => cut.name) + @quays.map(quay => quay.name)
  names.find_where(other => unicode.name_key(other) == unicode.name_key(name))
}

// Its name has to be free.
pub fn Design.adding(self, take item: Item) -> Design {
  spec position = if (old item) is :cut(_) { @cuts.size } else { @item_count() }
  claim result.items() == @items()[..position] + [old item] + @items()[position..]
  claim result.land_height == @land_height and result.least_thickness == @least_thickness

  match item {
    :cut(cut) => Design { ..self, cuts: @cuts + [cut] }
    :quay(quay) => Design { ..self, quays: @quays + [quay] }
  }
}

// The item has to be of the same kind as the one that it replaces.
pub fn Design.replacing(self, position: Size, take item: Item) -> Design {
  claim result.items() == @items().with_item_at(position, old item)
  claim result.land_height == @land_height and result.least_thickness == @least_thickness

  var changed = copy self
  match item {
    :cut(cut) => changed.cuts[position] = cut
    :quay(quay) => changed.quays[position - @cuts.size] = quay
  }

  changed
}

pub fn Design.removing(self, position: Size) -> Design {
  claim result.items() == @items().without(position)
  claim result.land_height == @land_height and result.least_thickness == @least_thickness

  var changed = copy self
  if position < @cuts.size {
    _ = changed.cuts.remove(position)
  } else {
    _ = changed.quays.remove(position - @cuts.size)
  }

  changed
}
