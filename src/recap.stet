// A map of all the calls of a finished run, with each one under the call that made it.
//
// A call is as wide as the work that it takes from scratch. So both runs' maps have the same shape,
// and the space under a reused answer is the work that was saved.
import ./formula { Call }
import ./geometry { Rect }
import ./history { Event }
import ./labels
import ./lettering

const tallest_row = 44
const shortest_row = 9
const narrowest_tile = 5
const smallest_font = 10
const largest_font = 15

pub data Tile { call: Call, is_reused: Bool, area: Rect }

// How many stopping cases a call reaches from scratch, and how many rows its calls fill then.
// `depth` is how far this run went, which is less where an answer was reused.
data Extent { leaves: Int, rows_from_scratch: Int, depth: Depth }

// How many rows a call fills in this run, and the event at which an answer was reused in the last,
// if any was.
data Depth { rows_reached: Int = 0, reused_at: Size? = none }

// The run must also have finished from scratch, or there may be too many leaves to count. Returns
// no tiles if it went too deep to draw.
pub fn tiles_of(events: [Event], area: Rect) -> List<Tile> {
  extents = extents_of(events)
  whole = extents[extents.size - 1]
  row_height = min(area.height / whole.rows_from_scratch, tallest_row)
  if row_height < shortest_row { return [] }

  top = area.center_y() - whole.rows_from_scratch * row_height / 2
  var tiles = List<Tile>()
  add_tiles(edit tiles, events, extents, events.size - 1, Rect {
    ..area,
    y: top,
    height: row_height,
  })

  tiles
}

// Returns what to write on a tile, and in what size. A narrow one has room for just the call's
// numbers.
pub fn label_of(call: Call, area: Rect) -> (Text, Int)? {
  if area.height < smallest_font + 2 { return none }
  for text in [labels.of_call(call), labels.of_arguments(call)] {
    size = lettering.fitting_size(text, area.width - 4, min(area.height - 2, largest_font))
    if size >= smallest_font { return (text, size) }
  }

  none
}

fn extents_of(events: [Event]) -> List<Extent> {
  var extents = List<Extent>()
  for position, event in events {
    extents.push(match event {
      :opened(_) => Extent { leaves: 0, rows_from_scratch: 0, depth: Depth {} }
      :reused(_, _, closed_at) => Extent {
        ..extents[closed_at],
        depth: Depth { rows_reached: 1, reused_at: position },
      }
      :closed(box, _) => {
        depths = box.answered_at.map(at => extents[at].depth)
        deepest = depths.max_by(depth => (depth.rows_reached, depth.reused_at is not none))
          else Depth {}
        Extent {
          leaves: max(box.answered_at.sum(at => extents[at].leaves), 1),
          rows_from_scratch: 1
            + (box.answered_at.map(at => extents[at].rows_from_scratch).max() else 0),
          depth: Depth { ..deepest, rows_reached: 1 + deepest.rows_reached },
        }
      }
    })
  }

  extents
}

fn add_tiles(edit tiles: List<Tile>, events: [Event], extents: [Extent], at: Size, area: Rect) {
  if area.width == 0 { return }
  match events[at] {
    :opened(_) => panic("an answer never comes from the opening of a box")
    :reused(call, _, _) => tiles.push(Tile { call, is_reused: true, area })
    // A call that's too narrow to divide is one sliver, which reaches as deep as its calls did. If
    // one of the deepest was reused, that one has the last row.
    :closed(box, _) if area.width < narrowest_tile => {
      Depth { rows_reached, reused_at } = extents[at].depth
      sliver = Rect { ..area, height: area.height * (rows_reached - Int(reused_at is not none)) }
      tiles.push(Tile { call: box.call, is_reused: false, area: sliver })
      if reused_at is some(inner) {
        add_tiles(edit tiles, events, extents, inner, Rect { ..area, y: sliver.bottom() })
      }
    }
    :closed(box, _) => {
      tiles.push(Tile { call: box.call, is_reused: false, area })
      var leaves = 0, x = area.x
      for inner in box.answered_at {
        leaves += extents[inner].leaves
        right = area.x + area.width * leaves / extents[at].leaves
        add_tiles(edit tiles, events, extents, inner, Rect {
          ..area,
          x,
          y: area.bottom(),
          width: right - x,
        })

        x = right
      }
    }
  }
}
