// Reads a survey from an Esri ASCII grid, which most survey and mapping programs can export.
import ./survey { Grid, Survey, Values }
import ./units { Depth, Meters, max_coordinate }

pub data BadGrid { message: Text }

table Field {
  ncols
  nrows
  xllcorner
  xllcenter
  yllcorner
  yllcenter
  cellsize
  nodata_value
}

// The format's marker for an unsurveyed cell, if the header doesn't give another.
const usual_no_data = -9999.0

// A cell may differ from the marker by this fraction of the marker's size, as exporters give the
// two with different digits. The second term keeps a float's rounding from leaving out the limit
// itself.
const marker_tolerance = 1e-5 + 1e-15

// A smaller cell almost certainly means that the grid is in degrees.
const min_cell_size = 0.01

pub fn parse(text: Str, values: Values) -> Survey {
  lines = text.trim_prefix("\u{feff}").lines()
  header_size = lines.find_where(starts_with_sounding) else lines.size
  header = read_header(lines[..header_size])
  grid = grid_of(header)
  no_data = header.get(:nodata_value) else usual_no_data

  // Nothing is reserved from the header's sizes, which may be wrong.
  var soundings = List<Depth?>()
  for index in header_size..lines.size {
    for word in lines[index].words() {
      soundings.push(read_sounding(word, no_data, values, line_number: index + 1))
    }
  }

  if grid.columns.checked_mul(grid.rows) != soundings.size {
    found = soundings.size.with_noun("value", "values")
    fail BadGrid { message: "the header says {grid.columns} by {grid.rows}, but it has {found}" }
  }

  Survey.new(grid, soundings, values)
}

// Some exporters mark an unsurveyed cell with "nan".
fn read_number(word: Str) -> F64? {
  if word.to_float() is some(number) { return number }
  if word.trim_prefix("-").equals_no_case_ascii("nan") { F64.nan() } else { none }
}

fn starts_with_sounding(line: Str) -> Bool {
  line.words().first() is some(word) and read_number(word) is not none
}

fn bad_line(line_number: Int, problem: Str) -> BadGrid {
  BadGrid { message: "line {line_number}: {problem}" }
}

fn read_header(lines: [Str]) -> Map<Field, F64> {
  var header = Map<Field, F64>()
  for index, line in lines {
    if line.is_blank() { continue }
    [name, value] = line.words().list()
      else fail bad_line(index + 1, "expected a name and a number, as in ncols 100")
    field = Field.from_name(name.lower_ascii())
      else fail bad_line(index + 1, "{name.first_bytes(30)} isn't part of a grid's header")
    if header.has(field) { fail bad_line(index + 1, "{field.name} is given twice") }
    header[field] = read_number(value) else fail bad_line(index + 1, "{field.name} isn't a number")
  }

  header
}

fn grid_of(header: Map<Field, F64>) -> Grid {
  columns = count(header, :ncols)
  rows = count(header, :nrows)
  cell_size = required(header, :cellsize)
  if not (cell_size >= min_cell_size) {
    fail BadGrid { message: "cellsize must be at least {min_cell_size}, in meters and not degrees" }
  }

  west = low_edge(header, :xllcorner, :xllcenter, cell_size)
  south = low_edge(header, :yllcorner, :yllcenter, cell_size)
  east = west + F64(columns) * cell_size
  north = south + F64(rows) * cell_size
  if not [west, south, east, north].all(edge => edge.abs() <= F64(max_coordinate)) {
    fail BadGrid { message: "the grid reaches more than 100,000 km from its origin" }
  }

  Grid { columns, rows, west, north, cell_size }
}

fn required(header: Map<Field, F64>, field: Field) -> F64 {
  header.get(field) else fail BadGrid { message: "the header has no {field.name}" }
}

fn count(header: Map<Field, F64>, field: Field) -> Size {
  number = required(header, field)
  if number == number.floor() and number.to_int(1, Size.largest()) is some(whole) { return whole }
  fail BadGrid { message: "{field.name} must be a whole number above 0" }
}

// The header places the grid by the outer corner of its south-west cell, or by that cell's center.
fn low_edge(header: Map<Field, F64>, corner: Field, center: Field, cell_size: F64) -> F64 {
  middle = header.get(center) else return required(header, corner)
  if header.has(corner) {
    fail BadGrid { message: "the header has both {corner.name} and {center.name}" }
  }

  middle - cell_size / 2.0
}

fn is_unsurveyed(number: F64, no_data: F64) -> Bool {
  number.is_nan() or (number - no_data).abs() <= no_data.abs() * marker_tolerance
}

fn read_sounding(word: Str, no_data: F64, values: Values, line_number: Int) -> Depth? {
  number =
    read_number(word) else fail bad_line(line_number, "{word.first_bytes(30)} isn't a number")
  if is_unsurveyed(number, no_data) { return none }
  downward = match values {
    :depths => number
    :elevations => -number
  }

  // The usual marker is within the range of depths. It's left behind when grids are merged or have
  // their signs flipped.
  is_marker = number.abs() == usual_no_data.abs()
  if not is_marker
      and Meters.from_float(downward, :half_even) is some(rounded)
      and Depth.of(rounded) is some(depth) {
    return depth
  }

  fail bad_line(line_number, "{word.first_bytes(30)} isn't a depth in meters, or NODATA_value")
}
