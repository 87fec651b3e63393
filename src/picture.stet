// Pictures in a terminal. Each character holds two pixels, one above the other, so they're square.
import extra/tui { Color, Frame, Style }

// Without enough colors, a character shows the glyph of one of its pixels.
pub type Look = colors | glyphs

// Of two inks in one character, the later one gives the glyph. The shades go from light to dark,
// and are numbers in the terminal's palette of 256.
pub table Ink | glyph: Str | meaning: Str            | shades: [u8] {
  blank       | " "        | "off the survey"        | [233]
  water       | "."        | "bed, darker if deeper" | [153, 117, 75, 39, 33, 27, 26, 20, 19, 18]
  land        | "^"        | "above datum"           | [107]
  ground      | "%"        | "ground that stays"     | [95]
  unsurveyed  | "'"        | "unsurveyed"            | [240]
  strip       | "/"        | "protected strip"       | [183]
  deep_enough | "_"        | "floor, deep enough"    | [36]
  overdredge  | "+"        | "overdredge"            | [211]
  side        | ":"        | "side slope to dig"     | [229, 228, 227, 226, 220]
  floor       | "#"        | "floor to dig"          | [215, 208, 172, 166, 130]
  unknown_dig | "?"        | "unsurveyed, in a cut"  | [201]
  quay        | "="        | "quay face"             | [54]
  selected    | "*"        | "selected"              | [231]
  section     | "x"        | "section line"          | [51]
  undercut    | "!"        | "dug in a strip"        | [196]
  sketch      | "o"        | "being drawn"           | [46]
}

// `shade` runs from 0 for the ink's lightest color to 1 for its darkest.
pub data Pixel { ink: Ink, shade: F64 = 0.0 }

fn Pixel.color(self) -> Color {
  shades = @ink.shades
  :numbered(shades[(@shade * F64(shades.size)).to_int_clamped(0, shades.size - 1)])
}

// Returns the character for these two pixels.
pub fn character(upper: Pixel, lower: Pixel, look: Look) -> (Str, Style) {
  match look {
    :colors => ("▀", Style { color: upper.color(), background: lower.color() })
    :glyphs => {
      ink = if Int(upper.ink) > Int(lower.ink) { upper.ink } else { lower.ink }
      (ink.glyph, Style { dim: ink is :water | :unsurveyed, bold: ink is :undercut })
    }
  }
}

// Fills the frame. `pixel` is given a column, and a row of pixels.
pub fn paint(edit frame: Frame, look: Look, pixel: fn(Int, Int) -> Pixel) {
  for row in 0..frame.rows {
    for column in 0..frame.columns {
      (text, style) = character(pixel(column, 2 * row), pixel(column, 2 * row + 1), look)
      frame.put(column, row, text, style)
    }
  }
}
