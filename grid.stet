// The map, in which each tile is open or blocks sight.

// x grows to the east and y to the south, from (0, 0) at the map's top left.
pub data Tile { x: Int, y: Int }

// Slopes are compared by multiplying coordinates, and this keeps those products within 64 bits.
export const max_side = 1 << 29

pub type Side = Int where 1 <= it <= max_side

pub type Grid { pub readonly width: Side, pub readonly height: Side, blocking: List<Bool> }
  where blocking.size == width * height

// `blocking` has a byte for each tile, row by row, which is 0 if the tile is open. Returns none if
// the sizes are out of range or don't match it.
pub fn Grid.of(width: Int, height: Int, blocking: [u8]) -> Grid? {
  (columns, rows) = (try Side.of(width), try Side.of(height))
  if blocking.size != columns * rows { return none }
  Grid { width: columns, height: rows, blocking: blocking.map(byte => byte != 0) }
}

pub fn Grid.contains(self, tile: Tile) -> Bool { 0 <= tile.x < @width and 0 <= tile.y < @height }

// Nothing beyond the map's edge is open.
pub fn Grid.is_open(self, tile: Tile) -> Bool {
  @contains(tile) and not @blocking[tile.y * @width + tile.x]
}

pub fn Grid.set_open(edit self, tile: Tile, is_open: Bool) {
  require @contains(tile)

  @blocking[tile.y * @width + tile.x] = not is_open
}
