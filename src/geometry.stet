// Rectangles on the picture, and stretches of time in the animation.

pub data Rect { x: Int, y: Int, width: Int, height: Int }

pub fn Rect.right(self) -> Int { @x + @width }
pub fn Rect.bottom(self) -> Int { @y + @height }
pub fn Rect.center_x(self) -> Int { @x + @width / 2 }
pub fn Rect.center_y(self) -> Int { @y + @height / 2 }

pub fn Rect.contains(self, other: Rect) -> Bool {
  @x <= other.x and other.right() <= @right() and @y <= other.y and other.bottom() <= @bottom()
}

// Returns a rectangle of another size with the same center.
pub fn Rect.resized(self, width: Int, height: Int) -> Rect {
  Rect { x: @center_x() - width / 2, y: @center_y() - height / 2, width, height }
}

// Places things from left to right in rows like `first_row`, and starts a new row when one is full.
pub fn flow(widths: [Int], first_row: Rect, gap: Int) -> List<Rect> {
  var places = List<Rect>(), x = first_row.x, y = first_row.y
  for width in widths {
    if x > first_row.x and x + width > first_row.right() {
      x = first_row.x
      y += first_row.height + gap
    }

    places.push(Rect { x, y, width, height: first_row.height })
    x += width + gap
  }

  places
}

// Times are in milliseconds from the start of the animation.
pub data Span { start: Int, end: Int } where start <= end

pub fn Span.part(self, from_percent: Int, to_percent: Int) -> Span {
  length = @end - @start
  Span { start: @start + length * from_percent / 100, end: @start + length * to_percent / 100 }
}

// All text that moves is monospaced, so that it can be measured without a font.
pub fn text_width(text: Str, font_size: Int) -> Int {
  (text.char_count() * font_size * 3).ceil_div(5)
}

// Returns the largest font size, up to `preferred`, at which the text fits.
pub fn fitting_size(text: Str, width: Int, preferred: Int) -> Int {
  (width * 5 / max(text.char_count() * 3, 1)).clamp(1, preferred)
}

// The title and the sentences are in the viewer's own font. These are the most that each kind of
// character takes in DejaVu Sans, the widest of the usual ones, as percentages of the font's size.
table Glyph | regular: Int | bold: Int {
  narrow    | 42           | 50
  small     | 64           | 72
  large     | 84           | 88
  wide      | 100          | 125
}

fn glyph_of(char: Char) -> Glyph {
  match char {
    ' ' | 'f' | 'i' | 'j' | 'l' | 'r' | 't' | 'I' | ',' | '.' | ':' | '(' | ')' | '-' => :narrow
    'm' | 'w' | 'M' | 'W' | '%' | '@' => :wide
    'a'..='z' | '0'..='9' => :small
    '!'..='~' => :large
    else => :wide
  }
}

// Like `fitting_size`, but smaller if the text needs more room in the viewer's own font.
pub fn prose_size(text: Str, width: Int, preferred: Int, is_bold: Bool = false) -> Int {
  glyphs = text.chars.map(char => glyph_of(char))
  percent = glyphs.sum(glyph => if is_bold { glyph.bold } else { glyph.regular })
  (width * 100 / max(percent, 1)).clamp(1, fitting_size(text, width, preferred))
}

// Returns how many characters fit in `width`.
pub fn fitting_chars(width: Int, font_size: Int) -> Int { width * 5 / (font_size * 3) }

expect text_width("f(−1)", 20) == 60
expect fitting_size("f(−1)", 59, 20) == 19
expect fitting_chars(57, 19) == 5

expect flow([60, 35, 1], Rect { x: 10, y: 0, width: 100, height: 20 }, 5).map(at => (at.x, at.y))
  == [(10, 0), (75, 0), (10, 25)]
