// Pictures in a terminal. Each character holds two pixels, one above the other, so they're square.
import extra/tui { Color, Frame, Style }

// Without enough colors, a character shows the glyph of one of its pixels.
pub type Look = colors | glyphs

// Of two inks in one character, the later one gives the glyph.
pub table Ink | glyph: Str | meaning: Str            | light: (u8, u8, u8) | dark: (u8, u8, u8) {
  blank       | " "        | "off the survey"        | (12, 12, 16)        | (12, 12, 16)
  water       | "."        | "bed, darker if deeper" | (150, 205, 235)     | (10, 40, 120)
  land        | "^"        | "above datum"           | (140, 155, 115)     | (140, 155, 115)
  ground      | "%"        | "ground that stays"     | (95, 80, 65)        | (95, 80, 65)
  unsurveyed  | "'"        | "unsurveyed"            | (85, 85, 85)        | (85, 85, 85)
  strip       | "/"        | "protected strip"       | (175, 150, 215)     | (175, 150, 215)
  deep_enough | "_"        | "floor, deep enough"    | (60, 170, 150)      | (60, 170, 150)
  side        | ":"        | "side slope to dig"     | (250, 240, 160)     | (230, 185, 60)
  floor       | "#"        | "floor to dig"          | (235, 150, 60)      | (165, 80, 20)
  unknown_dig | "?"        | "unsurveyed, in a cut"  | (235, 70, 220)      | (235, 70, 220)
  quay        | "="        | "quay face"             | (45, 25, 75)        | (45, 25, 75)
  selected    | "*"        | "selected"              | (255, 255, 255)     | (255, 255, 255)
  section     | "x"        | "section line"          | (0, 255, 255)       | (0, 255, 255)
  undercut    | "!"        | "dug in a strip"        | (235, 25, 25)       | (235, 25, 25)
  sketch      | "o"        | "being drawn"           | (90, 255, 90)       | (90, 255, 90)
}

// `shade` runs from 0 for the ink's light color to 1 for its dark one.
pub data Pixel { ink: Ink, shade: F64 = 0.0 }

pub fn Pixel.color(self) -> Color {
  (light, dark) = (@ink.light, @ink.dark)
  :rgb(@mix(light.0, dark.0), @mix(light.1, dark.1), @mix(light.2, dark.2))
}

fn Pixel.mix(self, light: u8, dark: u8) -> u8 {
  u8((F64(light) + (F64(dark) - F64(light)) * @shade).to_int_clamped(0, 255))
}

// Returns the character for these two pixels.
pub fn character(upper: Pixel, lower: Pixel, look: Look) -> (Str, Style) {
  match look {
    :colors => ("▀", Style { color: upper.color(), background: lower.color() })
    :glyphs => {
      ink = if Int(upper.ink) > Int(lower.ink) { upper.ink } else { lower.ink }
      (ink.glyph, Style { dim: ink is :water | :unsurveyed, bold: ink is :undercut })
    }
  }
}

// Fills the frame. `pixel` is given a column, and a row of pixels.
pub fn paint(edit frame: Frame, look: Look, pixel: fn(Int, Int) -> Pixel) {
  for row in 0..frame.rows {
    for column in 0..frame.columns {
      (text, style) = character(pixel(column, 2 * row), pixel(column, 2 * row + 1), look)
      frame.put(column, row, text, style)
    }
  }
}
