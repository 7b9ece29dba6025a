// Rectangles on the picture, and stretches of time in the animation.

pub data Rect { x: Int, y: Int, width: Int, height: Int }

pub fn Rect.right(self) -> Int { @x + @width }
pub fn Rect.bottom(self) -> Int { @y + @height }
pub fn Rect.center_x(self) -> Int { @x + @width / 2 }
pub fn Rect.center_y(self) -> Int { @y + @height / 2 }

pub fn Rect.contains(self, other: Rect) -> Bool {
  @x <= other.x and other.right() <= @right() and @y <= other.y and other.bottom() <= @bottom()
}

// Returns a rectangle of another size with the same center.
pub fn Rect.resized(self, width: Int, height: Int) -> Rect {
  Rect { x: @center_x() - width / 2, y: @center_y() - height / 2, width, height }
}

// Places things from left to right in rows like `first_row`, and starts a new row when one is full.
pub fn flow(widths: [Int], first_row: Rect, gap: Int) -> List<Rect> {
  var places = List<Rect>(), x = first_row.x, y = first_row.y
  for width in widths {
    if x > first_row.x and x + width > first_row.right() {
      x = first_row.x
      y += first_row.height + gap
    }

    places.push(Rect { x, y, width, height: first_row.height })
    x += width + gap
  }

  places
}

// Times are in milliseconds from the start of the animation.
pub data Span { start: Int, end: Int } where start <= end

pub fn Span.part(self, from_percent: Int, to_percent: Int) -> Span {
  length = @end - @start
  Span { start: @start + length * from_percent / 100, end: @start + length * to_percent / 100 }
}

expect flow([60, 35, 1], Rect { x: 10, y: 0, width: 100, height: 20 }, 5).map(at => (at.x, at.y))
  == [(10, 0), (75, 0), (10, 25)]
