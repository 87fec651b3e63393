// The cursor, and the part of the harbor that the map shows.
import ./design { Corner }
import ./geometry { Bounds, Point }
import ./units { Coordinate, Meters }

// In pixels.
pub data MapSize { width: Int, height: Int } where width >= 1 and height >= 1

// `scale` is the side of a pixel.
pub data Window { center: Point, scale: Meters, size: MapSize }

// Returns the middle of a pixel.
pub fn Window.point(self, column: Int, row: Int) -> Point {
  Point {
    x: @center.x + F64(column - @size.width / 2) * F64(@scale),
    y: @center.y - F64(row - @size.height / 2) * F64(@scale),
  }
}

pub fn Window.pixel(self, point: Point) -> (Int, Int) {
  (
    @pixels_in(point.x - @center.x) + @size.width / 2,
    @pixels_in(@center.y - point.y) + @size.height / 2,
  )
}

// It works in whole millimeters and always rounds a half up, so that scrolling by some pixels moves
// every point by just that many.
fn Window.pixels_in(self, meters: F64) -> Int {
  ((meters * 1000.0).round() / F64(@scale.units) + 0.5).floor().to_int_clamped()
}

// Scrolls just far enough to show the point.
fn Window.showing(self, point: Point) -> Window {
  (column, row) = @pixel(point)
  right = column - column.clamp(0, @size.width - 1)
  down = row - row.clamp(0, @size.height - 1)
  Window { ..self, center: @point(@size.width / 2 + right, @size.height / 2 + down) }
}

// Returns these tenths of each power of ten, from a centimeter up to more than any map needs.
fn round_scales(tenths: [Int]) -> List<Meters> {
  var scales = List<Meters>()
  for power in 0..=10 {
    for step in tenths { scales.push(Meters.units(step * 10.pow(power))) }
  }

  scales
}

const zoom_scales = round_scales([10, 20, 50])
const fitting_scales = round_scales([10, 12, 15, 20, 25, 30, 40, 50, 60, 80])

pub type Viewport {
  pub cursor: Corner,
  harbor: Bounds,
  center: Point,
  // This is none while the map fits the whole survey, whatever the terminal's size.
  scale: Meters? = none,
}

pub fn Viewport.new(harbor: Bounds) -> Viewport {
  cursor = home(harbor)
  Viewport { cursor, harbor, center: cursor.point() }
}

// The cursor starts on round coordinates near the middle, so that its steps land on round ones too.
fn home(harbor: Bounds) -> Corner {
  shorter_side = min(harbor.east - harbor.west, harbor.north - harbor.south)
  unit = 10.0.pow((shorter_side / 20.0).log10().floor())
  middle = harbor.center()
  Corner { east: rounded(middle.x, unit), north: rounded(middle.y, unit) }
}

fn rounded(coordinate: F64, unit: F64) -> Coordinate {
  Meters.from_float((coordinate / unit).round() * unit, :half_even) else panic("a grid is on Earth")
}

pub fn Viewport.window(self, size: MapSize) -> Window {
  scale = @scale else @fitting_scale(size)
  Window { center: @center, scale, size }.showing(@cursor.point())
}

fn Viewport.fitting_scale(self, size: MapSize) -> Meters {
  center = home(@harbor).point()
  needed = max(
    2.0 * max(@harbor.east - center.x, center.x - @harbor.west) / F64(size.width),
    2.0 * max(@harbor.north - center.y, center.y - @harbor.south) / F64(size.height),
  )
  fitting_scales.first_where(scale => F64(scale) >= needed)
    else fitting_scales[fitting_scales.size - 1]
}

// Moves the cursor by whole pixels, unless that would take it out of the coordinates' range.
pub fn Viewport.step(edit self, right: Int, up: Int, size: MapSize) {
  window = @window(size)
  east = Coordinate.of(@cursor.east + window.scale * right) else return
  north = Coordinate.of(@cursor.north + window.scale * up) else return
  @cursor = Corner { east, north }
  @center = window.showing(@cursor.point()).center
}

pub fn Viewport.zoom_in(edit self, size: MapSize) {
  current = @window(size).scale
  @scale = zoom_scales.last_where(scale => scale < current) else return
  @center = @cursor.point()
}

pub fn Viewport.zoom_out(edit self, size: MapSize) {
  current = @window(size).scale
  @scale = zoom_scales.first_where(scale => scale > current) else return
  @center = @cursor.point()
}

// Shows the whole survey, and brings the cursor back if it has left. If the cursor has to stay
// where it is, the map scrolls to keep it in sight.
pub fn Viewport.fit(edit self, keeps_cursor: Bool = false) {
  @center = home(@harbor).point()
  @scale = none
  if not keeps_cursor and not @harbor.has(@cursor.point()) { @cursor = home(@harbor) }
}
