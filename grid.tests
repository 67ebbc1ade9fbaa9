test "tiles are given row by row, and any byte but 0 blocks" {
  grid = Grid.of(3, 2, [0, 1, 0, 0, 0, 255]) else panic("the sizes match")
  expect grid.is_open(Tile { x: 2, y: 0 }) and grid.is_open(Tile { x: 1, y: 1 })
  expect not grid.is_open(Tile { x: 1, y: 0 }) and not grid.is_open(Tile { x: 2, y: 1 })
}

test "nothing beyond the edge is open" (tile: Tile) {
  grid = Grid.of(2, 1, [0, 0]) else panic("the sizes match")
  expect grid.is_open(tile) == (tile.y == 0 and tile.x is 0 | 1)
}

test "sizes that don't describe the tiles are refused" {
  expect Grid.of(2, 2, [0, 0, 0]) is none
  expect Grid.of(0, 0, []) is none
  expect Grid.of(-1, -1, [0]) is none
  expect Grid.of(1 << 32, 1 << 32, []) is none
}

test "a door changes only its own tile" {
  var grid = Grid.of(2, 2, [1, 1, 1, 1]) else panic("the sizes match")
  grid.set_open(Tile { x: 1, y: 0 }, true)
  tile = Tile { x: each(0..2), y: each(0..2) }
  expect grid.is_open(tile) == (tile == Tile { x: 1, y: 0 })
}
