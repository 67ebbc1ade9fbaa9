// The map, in which each tile is open or blocks sight.

// x grows to the east and y to the south, from (0, 0) at the map's top left.
pub data Tile { x: Int, y: Int }

// Slopes are compared by multiplying coordinates, and this keeps those products within 64 bits.
export const max_side = 1 << 29

pub type Side = Int where 1 <= it <= max_side

pub type Grid { pub readonly width: Side, pub readonly height: Side, blocking: List<Bool> }
  where blocking.size == width * height

// `blocking` has a byte for each tile, row by row, which is 0 if the tile is open. Returns none if
// the sizes are out of range or don't match it.
pub fn Grid.of(width: Int, height: Int, blocking: [u8]) -> Grid? {
  claim (result is not none)
    == (1 <= width <= max_side and 1 <= height <= max_side and blocking.size == width * height)
  claim if result is some(grid) {
    grid.width == width and grid.height == height and every y in 0..height {
      every x in 0..width { grid.is_open_at(x, y) == (blocking[y * width + x] == 0) }
    }
  }

  (columns, rows) = (try Side.of(width), try Side.of(height))
  if blocking.size != columns * rows { return none }
  Grid { width: columns, height: rows, blocking: blocking.map(byte => byte != 0) }
}

pub fn Grid.contains(self, tile: Tile) -> Bool { 0 <= tile.x < @width and 0 <= tile.y < @height }

// Nothing beyond the map's edge is open.
pub spec fn Grid.is_open_at(self, x: Int, y: Int) -> Bool {
  opaque

  claim if result { 0 <= x < @width and 0 <= y < @height }

  0 <= x < @width and 0 <= y < @height and not @blocking[y * @width + x]
}

pub fn Grid.is_open(self, tile: Tile) -> Bool {
  claim result == @is_open_at(tile.x, tile.y)

  @contains(tile) and not @blocking[tile.y * @width + tile.x]
}

// Whether two maps are the same, except perhaps for one tile.
pub spec fn Grid.matches_except(self, other: Grid, door: Tile) -> Bool {
  @width == other.width and @height == other.height and every y in 0..@height {
    every x in 0..@width {
      (x == door.x and y == door.y) or @is_open_at(x, y) == other.is_open_at(x, y)
    }
  }
}

pub fn Grid.set_open(edit self, tile: Tile, is_open: Bool) {
  require @contains(tile)
  claim @is_open_at(tile.x, tile.y) == is_open and @matches_except(old self, tile)

  @blocking[tile.y * @width + tile.x] = not is_open
}
