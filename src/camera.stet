// Chooses what part of a scene to show in a window. Zooms are percentages.
import ./geometry { Rect }

const closest_zoom = 170
const widest_zoom = 68  // Any wider, and the text is hard to read.
const margin = 18

// Shows as many of the nested `areas` as stay readable. They're listed from the innermost. If even
// that one is too wide, the view pans along it to `focus`.
pub fn follow(window: Rect, areas: [Rect], focus: Rect) -> Rect {
  widest = window.width * 100 / widest_zoom
  var view = around(window, areas[0])
  if view.width > widest {
    x = (focus.center_x() - widest / 2).clamp(view.x, view.right() - widest)
    return Rect { ..sized(window, view, widest), x }
  }

  for area in areas[1..] {
    wider = around(window, area)
    if wider.width > widest { break }
    view = wider
  }

  view
}

// Shows all of `area`, however small that makes it.
pub fn around(window: Rect, area: Rect) -> Rect {
  width = max(area.width + 2 * margin, (area.height + 2 * margin) * window.width / window.height)
  sized(window, area, max(width, window.width * 100 / closest_zoom))
}

fn sized(window: Rect, area: Rect, width: Int) -> Rect {
  area.resized(width, width * window.height / window.width)
}

// Says where on the picture a part of the scene is seen.
pub fn on_screen(window: Rect, view: Rect, area: Rect) -> Rect {
  Rect {
    x: window.x + (area.x - view.x) * window.width / view.width,
    y: window.y + (area.y - view.y) * window.height / view.height,
    width: area.width * window.width / view.width,
    height: area.height * window.height / view.height,
  }
}

test "the camera shows the outermost area that stays readable" {
  window = Rect { x: 20, y: 50, width: 600, height: 300 }
  areas = [200, 564, 2000].map(width => Rect { x: 0, y: 0, width, height: 40 })
  view = follow(window, areas, areas[0])
  expect on_screen(window, view, areas[1]) == Rect { x: 38, y: 180, width: 564, height: 40 }
}

test "the camera pans along a row that's too long" {
  window = Rect { x: 0, y: 0, width: 600, height: 300 }
  focus = Rect { x: each(0, 2400, 4900), y: 0, width: 100, height: 40 }
  seen =
    on_screen(window, follow(window, [Rect { x: 0, y: 0, width: 5000, height: 40 }], focus), focus)
  expect 0 <= seen.x and seen.right() <= 600 and seen.width >= 68
}
