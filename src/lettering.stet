// Measures text without a font, and picks the size at which it fits.

// All text that moves is monospaced. This is a letter's width, as a percentage of the font's size.
const monospaced_percent = 60

pub fn text_width(text: Str, font_size: Int) -> Int {
  (text.char_count() * font_size * monospaced_percent).ceil_div(100)
}

// Returns the largest font size, up to `preferred`, at which the text fits.
pub fn fitting_size(text: Str, width: Int, preferred: Int) -> Int {
  largest_size(text.char_count() * monospaced_percent, width, preferred)
}

// Returns how many characters fit in `width`.
pub fn fitting_chars(width: Int, font_size: Int) -> Int {
  width * 100 / (font_size * monospaced_percent)
}

// `percent` is the width of a whole text, as a percentage of the font's size.
fn largest_size(percent: Int, width: Int, preferred: Int) -> Int {
  (width * 100 / max(percent, 1)).clamp(1, preferred)
}

// The title and the sentences are in the viewer's own font. These are the most that each kind of
// character takes in DejaVu Sans, the widest of the usual ones, as percentages of the font's size.
table Glyph | regular: Int | bold: Int {
  narrow    | 42           | 50
  small     | 64           | 72
  large     | 84           | 88
  wide      | 100          | 125
}

fn glyph_of(char: Char) -> Glyph {
  match char {
    ' ' | 'f' | 'i' | 'j' | 'l' | 'r' | 't' | 'I' | ',' | '.' | ':' | '(' | ')' | '-' => :narrow
    'm' | 'w' | 'M' | 'W' | '%' | '@' => :wide
    'a'..='z' | '0'..='9' => :small
    '!'..='~' => :large
    else => :wide
  }
}

// Like `fitting_size`, but smaller if the text needs more room in the viewer's own font. It's never
// larger, even if its letters are narrow in DejaVu Sans, so it also fits where that font turns out
// to be monospaced.
pub fn prose_size(text: Str, width: Int, preferred: Int, is_bold: Bool = false) -> Int {
  glyphs = text.chars.map(char => glyph_of(char))
  percent = glyphs.sum(glyph => if is_bold { glyph.bold } else { glyph.regular })
  min(largest_size(percent, width, preferred), fitting_size(text, width, preferred))
}

expect text_width("f(−1)", 20) == 60
expect fitting_size("f(−1)", 59, 20) == 19
expect fitting_chars(57, 19) == 5
expect ["iiiii", "WWWWW"].map(text => prose_size(text, 60, 28)) == [20, 12]
