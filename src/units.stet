// The numbers that come in from files and forms, with their ranges.

pub type Meters = Decimal(3)

// Below chart datum, so ground that dries has a negative depth. No sea is deeper than this range,
// which catches a marker such as -99999 that a grid didn't declare.
pub type Depth = Meters where -12_000 <= it <= 12_000

// Above chart datum.
pub type Height = Meters where 0 <= it <= 12_000

// How far below its design depth a cut may be dug.
pub type Allowance = Meters where 0 <= it <= 10

// Mud that's thinner than this isn't worth digging.
pub type LeastThickness = Meters where 0 <= it <= 1

// No map grid on Earth has coordinates beyond this many meters.
pub const max_coordinate = 100_000_000

pub type Coordinate = Meters where -100_000_000 <= it <= 100_000_000

pub type Width = Meters where 0 < it <= 100_000_000

pub type Ratio = Decimal(2)

// Meters across for each meter of rise, so 3 is a slope of 1:3. It can't be 0, as mud won't stand
// as a wall.
pub type Slope = Ratio where 0 < it <= 1000

// Shows a length without the zeros at its end, as in 12.5.
pub fn plain(length: Meters) -> Text { length.text().without_trailing_zeros() }

// Depths are shown to a decimeter at least, as on a chart.
pub fn depth_text(depth: Meters) -> Text {
  if depth.units % 1000 == 0 { "{plain(depth)}.0" } else { plain(depth) }
}

pub fn slope_text(slope: Slope) -> Text { "1:{slope.text().without_trailing_zeros()}" }

expect depth_text(9) == "9.0" and depth_text(-0.25) == "-0.25" and slope_text(2.5) == "1:2.5"
expect plain(12.5) == "12.5" and plain(100) == "100" and plain(0) == "0"
