import ./pictures { Picture }

test "a view doesn't depend on a door that's behind a wall or out of range" {
  picture = Picture(".#@...")
  view = View(picture.grid(), picture.find('@'), 2)
  expect picture.tiles().map(tile => view.depends_on(tile))
    == [false, true, true, true, true, false]
}

type Near = Int where 0 <= it < 6

fn tiles_at(points: [(Near, Near)], corner: Int) -> List<Tile> {
  points.map(((x, y)) => Tile { x: corner + x, y: corner + y })
}

test "a view has just the tiles that it was given" (
  a: List<(Near, Near)>,
  b: List<(Near, Near)>,
  other: Tile,
) {
  corner = each(0, max_side - 6)
  (seen, grazed) = (tiles_at(a, corner), tiles_at(b, corner))
  view = View.of(Light { seen, grazed })
  for tile in seen + grazed + [other] {
    expect view.has(tile) == seen.has(tile)
    expect view.depends_on(tile) == (seen.has(tile) or grazed.has(tile))
  }
}

test "a difference lists each tile once, row by row" (
  a: List<(Near, Near)>,
  b: List<(Near, Near)>,
) {
  (ours, theirs) = (tiles_at(a, 2), tiles_at(b, each(0, 2, 50)))
  var expected = ours.filter(tile => not theirs.has(tile)).sorted_by(tile => (tile.y, tile.x))
  expected.dedup()
  view = View.of(Light { seen: ours, grazed: [] })
  expect view.without(View.of(Light { seen: theirs, grazed: ours })) == expected
}

test "a search finds each tile that's in sight, on every side of the rectangle" (
  a: List<(Near, Near)>,
  b: List<(Near, Near)>,
) {
  seen = tiles_at(a, 2)
  tiles = (tiles_at(b, 0) + tiles_at(b, 4) + seen).sorted_by(tile => (tile.y, tile.x))
  expect View.of(Light { seen, grazed: tiles_at(b, 2).first_items(1) }).find_in(tiles)
    == List.filled_by(tiles.size, at => at).filter(at => seen.has(tiles[at]))
}

test "a search tells whether any tile has light on it, even if it's only grazed" (
  a: List<(Near, Near)>,
  b: List<(Near, Near)>,
) {
  lit = tiles_at(a.first_items(2), 2)
  tiles = (tiles_at(b, 0) + tiles_at(b, 4)).sorted_by(tile => (tile.y, tile.x))
  expect View.of(Light { seen: lit.first_items(1), grazed: lit }).depends_on_any(tiles)
    == tiles.any(tile => lit.has(tile))
}
