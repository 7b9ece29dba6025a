import ./parser
import ./runs { Mode }
import ./samples { Tangle, run_text, stairs }

fn tiles_for(text: Str, mode: Mode) -> List<Tile> {
  tiles_of(run_text(text, mode).events, Rect { x: 0, y: 0, width: 600, height: 90 })
}

test "each call sits under its caller" {
  tiles = tiles_for("{stairs}; ways(3)", :remembering)
  expect tiles.map(
    tile => (tile.call.text(), tile.is_reused, tile.area.x, tile.area.y, tile.area.width)
  )
    == [
      ("ways(3)", false, 0, 0, 600),
      ("ways(2)", false, 0, 30, 400),
      ("ways(1)", false, 0, 60, 200),
      ("ways(0)", false, 200, 60, 200),
      ("ways(1)", true, 400, 30, 200),
    ]
}

test "the second map is the first with parts left out" (tangle: Tangle) {
  if run_text(tangle.text(), :from_scratch).ending is not :answered(_) { return }
  first = tiles_for(tangle.text(), :from_scratch)
  for tile in tiles_for(tangle.text(), :remembering) {
    expect first.has(Tile { ..tile, is_reused: false })
  }
}

test "a run that's too deep has no map" {
  expect tiles_for("f(0) = 1; f(n) = f(n - 1); f(9)", :from_scratch).size == 10
  expect tiles_for("f(0) = 1; f(n) = f(n - 1); f(10)", :from_scratch).is_empty()
}

test "a crowded map still reaches its last row" {
  tiles = tiles_of(run_text("{stairs}; ways(16)", :from_scratch).events, Rect {
    x: 0,
    y: 0,
    width: 600,
    height: 160,
  })

  expect tiles.map(tile => tile.area.bottom()).max() == 160
}

test "a label shrinks, and then loses its name, to fit its tile" {
  call = parser.parse("{stairs}; ways(12)").question
  labeled = [99, 58, 40, 20].map(width => label_of(call, Rect { x: 0, y: 0, width, height: 30 }))
  expect labeled[0] == ("ways(12)", 15) and labeled[1] == ("ways(12)", 11)
  expect labeled[2] == ("(12)", 15) and labeled[3] is none
}
