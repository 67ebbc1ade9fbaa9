type Near = Int where 0 <= it < 6

fn tiles_at(points: [(Near, Near)], corner: Int) -> List<Tile> {
  points.map(((x, y)) => Tile { x: corner + x, y: corner + y })
}

test "a set has just the tiles that it was given" (points: List<(Near, Near)>, other: Tile) {
  tiles = tiles_at(points, each(0, max_side - 6))
  set = TileSet.of(tiles)
  expect tiles.all(tile => set.has(tile))
  expect set.has(other) == tiles.has(other)
}

test "a difference lists each tile once, row by row" (
  a: List<(Near, Near)>,
  b: List<(Near, Near)>,
) {
  (ours, theirs) = (tiles_at(a, 2), tiles_at(b, each(0, 2, 50)))
  var expected = ours.filter(tile => not theirs.has(tile)).sorted_by(tile => (tile.y, tile.x))
  expected.dedup()
  expect TileSet.of(ours).without(TileSet.of(theirs)) == expected
}
