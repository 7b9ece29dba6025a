import ./runs { Mode }
import ./samples { Knot, Tangle, question_of, run_text, sketch_of, stairs }
import ./sketch { Sketch }
import ./storyboard { Branch, Storyboard }
import ./weaver

fn tiles_for(text: Str, mode: Mode) -> List<Tile> {
  tiles_of(run_text(text, mode).events, Rect { x: 0, y: 0, width: 600, height: 90 })
}

test "each call sits under its caller" {
  tiles = tiles_for("{stairs}; ways(3)", :remembering)
  expect tiles.map(
    tile => (tile.call.text(), tile.is_reused, tile.area.x, tile.area.y, tile.area.width)
  )
    == [
      ("ways(3)", false, 0, 0, 600),
      ("ways(2)", false, 0, 30, 400),
      ("ways(1)", false, 0, 60, 200),
      ("ways(0)", false, 200, 60, 200),
      ("ways(1)", true, 400, 30, 200),
    ]
}

test "the second map is the first with parts left out" (tangle: Tangle) {
  if run_text(tangle.text(), :from_scratch).ending is not :answered(_) { return }
  first = tiles_for(tangle.text(), :from_scratch)
  for tile in tiles_for(tangle.text(), :remembering) {
    expect first.has(Tile { ..tile, is_reused: false })
  }
}

// Lists a call and all that were made inside it.
fn family_of(branches: [Branch], at: Size) -> [Branch] {
  inside = branches[at + 1..]
  branches[at..=at + (inside.find_where(next => next.depth <= branches[at].depth) else inside.size)]
}

// Compares a map with the calls that plain recursion makes.
fn check_map(sketch: Sketch, mode: Mode, width: Int) {
  if Storyboard(sketch, :from_scratch, 1).answer is none { return }
  made = Storyboard(sketch, mode, 1).branches
  tiles = tiles_of(run_text(sketch.text(), mode).events, Rect { x: 0, y: 0, width, height: 2000 })
  top = tiles[0].area.y
  for tile in tiles {
    (depth, rows) = ((tile.area.y - top) / tallest_row, tile.area.height / tallest_row)
    at = made.find_where(
      branch => branch.call.text() == tile.call.text()
        and (branch.depth, branch.is_reused) == (depth, tile.is_reused)
    ) else panic("{tile.call.text()} wasn't made at depth {depth}")

    // Each row that the tile covers has a call of its kind, and there's nothing under a reused one.
    family = family_of(made, at)
    for row in depth..depth + rows {
      expect family.any(branch => (branch.depth, branch.is_reused) == (row, tile.is_reused))
    }

    column = tiles.filter(other => tile.area.x <= other.area.x < tile.area.right())
    lowest = column.max_by(other => other.area.bottom()) else panic("a tile is in its own column")
    if tile.is_reused { expect lowest.area.bottom() == tile.area.bottom() }

    // A sliver reaches its deepest calls, and ends in gold if one of those was reused.
    if tile.area.width < narrowest_tile {
      deepest = family.map(branch => branch.depth).max() else depth
      expect lowest.area.bottom() == top + (deepest + 1) * tallest_row
      expect lowest.is_reused == family.any(branch => branch.depth == deepest and branch.is_reused)
    }
  }
}

type MapWidth = Int where 1 <= it <= 100

test "a map shows only calls that its run made, however crowded it is" (
  tangle: Tangle,
  mode: Mode,
  width: MapWidth,
) {
  check_map(sketch_of(tangle.knots), mode, width)
}

// A quick run draws few cases that finish and reuse an answer, so these are always tried.
test "a map shows only its run's calls for a set of runs with ranges, or with much to reuse" {
  (mode, width) = (each(Mode.all), each(1, 4, 5, 13, 40))
  check_map(sketch_of(List.filled(12, Knot.later(0, 1))), mode, width)
  for seed in u64(0)..100 { check_map(weaver.weave(seed, has_ranges: true), mode, width) }
}

test "a run that's too deep has no map" {
  expect tiles_for("f(0) = 1; f(n) = f(n - 1); f(9)", :from_scratch).size == 10
  expect tiles_for("f(0) = 1; f(n) = f(n - 1); f(10)", :from_scratch).is_empty()
}

test "a crowded map still reaches its last row" {
  tiles = tiles_of(run_text("{stairs}; ways(16)", :from_scratch).events, Rect {
    x: 0,
    y: 0,
    width: 600,
    height: 160,
  })

  expect tiles.map(tile => tile.area.bottom()).max() == 160
}

test "a label shrinks, and then loses its name, to fit its tile" {
  call = question_of("{stairs}; ways(12)")
  labeled = [99, 58, 40, 20].map(width => label_of(call, Rect { x: 0, y: 0, width, height: 30 }))
  expect labeled[0] == ("ways(12)", 15) and labeled[1] == ("ways(12)", 11)
  expect labeled[2] == ("(12)", 15) and labeled[3] is none
}
