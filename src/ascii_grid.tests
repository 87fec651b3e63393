import ./geometry { Bounds, Point }
import ./layout { highest_ground }

const header = "ncols 3\nnrows 2\nxllcorner 100\nyllcorner 200\ncellsize 10\n"

fn problem(text: Str) -> Text {
  _ = parse(text, :depths) catch e { return e.message }
  "none"
}

test "the first row is the northern one, and -9999 is unsurveyed" {
  read = parse("{header}1 2 3\n4 -9999 6.25\n", :depths)
  expect read.grid.bounds() == Bounds { west: 100.0, south: 200.0, east: 130.0, north: 220.0 }
  expect read.bed_at(Point { x: 101.0, y: 219.0 }) == 1
  expect read.bed_at(Point { x: 129.0, y: 201.0 }) == 6.25
  expect read.bed_at(Point { x: 115.0, y: 205.0 }) is none
  expect read.bed_at(Point { x: 99.0, y: 205.0 }) is none
  expect highest_ground(read) == 0 and read.depth_range?.greatest == 6.25
}

test "elevations count upward" {
  read = parse("{header}-1 -2 -3\n-4 -9999 1.5\n", :elevations)
  expect read.soundings == [1, 2, 3, 4, none, -1.5] and highest_ground(read) == -1.5
}

test "other exporters' habits are accepted" {
  text = "\u{feff}NCOLS 2\r\nNROWS 2\r\nXLLCENTER 1\r\nYLLCENTER 1\r\n\r\nCELLSIZE 2\r\n"
    + "NODATA_value -3.4e+38\r\n nan -3.4e+38 7.30000019\r\n1e1"
  read = parse(text, :depths)
  expect read.soundings == [none, none, 7.3, 10]
  expect read.grid.bounds() == Bounds { west: 0.0, south: 0.0, east: 4.0, north: 4.0 }
}

test "a damaged grid is refused, with the reason" {
  expect problem("") == "the header has no ncols"
  expect problem("{header}1 2 3 4 5") == "the header says 3 by 2, but it has 5 values"
  expect problem("{header}1 2 3 4 5 6 7") == "the header says 3 by 2, but it has 7 values"
  expect problem("{header}1 2 3\n4 5,5 6") == "line 7: 5,5 isn't a number"
  expect problem("{header}1 2 -99999") == "line 6: -99999 isn't a depth in meters, or NODATA_value"
  expect problem("{header}dx 5") == "line 6: dx isn't part of a grid's header"
  expect problem("{header}ncols 3") == "line 6: ncols is given twice"
  expect problem("{header}xllcenter 3") == "the header has both xllcorner and xllcenter"
  expect problem(header.replace("ncols 3", "ncols 2.5")) == "ncols must be a whole number above 0"
  expect problem(header.replace("size 10", "size 0.0001")).contains("not degrees")
  expect problem(header.replace("100", "nan")).contains("from its origin")
}

test "the usual marker isn't taken for a mountain when the header names another" {
  expect problem("{header}NODATA_value -32768\n1 2 -9999 4 5 6")
    == "line 7: -9999 isn't a depth in meters, or NODATA_value"
}

test "a common marker is unsurveyed if it's declared, and otherwise refused" {
  markers: List<Text> = ["-9999", "9999", "-9999.0", "-99999", "-32768", "32767", "-3.4e38"]
  (declared, marker) = (each(markers), each(markers))
  text = "{header}NODATA_value {declared}\n{marker} 2 3 4 5 6"
  if marker.to_float() == declared.to_float() {
    expect parse(text, each(Values.all)).soundings[0] is none
  } else {
    expect parse(text, each(Values.all)) fails BadGrid { .. }
  }
}

type Reading = unsurveyed | sounding | refused

// Returns what a cell is read as, in a grid that has this marker.
fn reading(marker: Str, cell: Str, values: Values) -> Reading {
  read = parse("{header}NODATA_value {marker}\n{cell} nan nan nan nan nan", values) catch _ {
    return :refused
  }

  if read.soundings[0] is none { :unsurveyed } else { :sounding }
}

type Digits = Int where -99_999_999 <= it <= 99_999_999
type Power = Int where -20 <= it <= 30

// The numbers are whole multiples of a power of ten, so that the right answer needs no floats.
test "just the values within a hundred-thousandth of any marker are unsurveyed" (
  digits: Digits,
  power: Power,
  offset: Digits,
  values: Values,
) {
  (marker, limit) = (digits * 100_000, digits.abs())
  for away in [0, offset, limit, -limit, limit + 1, -limit - 1, -2 * marker] {
    found = reading("{marker}e{power}", "{marker + away}e{power}", values)
    expect (found is :unsurveyed) == (away.abs() <= limit)
  }
}

test "a marker that has been through a 32-bit float is never a sounding" (
  digits: Digits,
  power: Power,
  values: Values,
) {
  marker = "{digits}e{power}"
  narrowed = "{F64(marker.to_f32() else panic("it's in range"))}"
  expect reading(marker, narrowed, values) is :unsurveyed
  expect reading(narrowed, marker, values) is :unsurveyed
}

test "no damage to a grid makes reading it panic" (position: u8, inserted: Text, removed: u8) {
  whole = "{header}1 2 3\n4 5 6\n"
  at = Int(position) % whole.size
  _ = problem("{whole[..at]}{inserted}{whole[min(at + removed % 4, whole.size)..]}")
}
