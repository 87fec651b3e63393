// The settings of a whole design, each of which is typed into a box of its own.
import ./design { Design }
import ./sketch { Refusal }
import ./units { Height, LeastThickness, Meters, plain }

pub table Setting | title: Str        | question: Str {
  land_height     | "Land height"     | "How high may unsurveyed ground be? Type meters above datum, or none."
  least_thickness | "Least thickness" | "How thick must mud be to be worth digging? Type meters, from 0 to 1."
}

// Returns its value in this design, as it would be typed.
pub fn Setting.value_in(self, design: Design) -> Text {
  match self {
    :land_height => plain(design.land_height else return "none")
    :least_thickness => plain(design.least_thickness)
  }
}

// Returns the design with the value that was typed.
pub fn Setting.apply(self, design: Design, text: Str) -> Design {
  match self {
    :land_height => Design { ..design, land_height: read_land_height(text) }
    :least_thickness => Design { ..design, least_thickness: read_least_thickness(text) }
  }
}

fn read_land_height(text: Str) -> Height? {
  if text.equals_no_case_ascii("none") { return none }
  if Meters.read(text) is some(meters) and Height.of(meters) is some(height) { return height }
  fail Refusal {
    message: "The height must be a number from 0 to 12000, with up to 3 decimals, or none.",
  }
}

fn read_least_thickness(text: Str) -> LeastThickness {
  if Meters.read(text) is some(meters) and LeastThickness.of(meters) is some(least) { return least }
  fail Refusal { message: "The thickness must be a number from 0 to 1, with up to 3 decimals." }
}
