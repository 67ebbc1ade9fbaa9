// A set of tiles, kept as a flag for each tile of the smallest rectangle that holds them. So its
// cost follows what a character can see, and not the map's size or the sight range.

import ./grid { Tile, max_side }

type Coordinate = Int where 0 <= it <= max_side

pub type TileSet {
  left: Coordinate,
  top: Coordinate,
  width: Coordinate,
  height: Coordinate,
  flags: List<Bool>,
} where flags.size == width * height

pub fn TileSet.empty() -> TileSet { TileSet { left: 0, top: 0, width: 0, height: 0, flags: [] } }

pub fn TileSet.of(tiles: [Tile]) -> TileSet {
  require tiles.all(tile => 0 <= tile.x < max_side and 0 <= tile.y < max_side)

  first = tiles.first() else return TileSet.empty()
  var left = first.x, right = first.x, top = first.y, bottom = first.y
  for tile in tiles {
    (left, right) = (min(left, tile.x), max(right, tile.x))
    (top, bottom) = (min(top, tile.y), max(bottom, tile.y))
  }

  (width, height) = (right - left + 1, bottom - top + 1)
  var flags = List.filled(width * height, false)
  for tile in tiles { flags[(tile.y - top) * width + (tile.x - left)] = true }
  TileSet { left, top, width, height, flags }
}

pub fn TileSet.has(self, tile: Tile) -> Bool {
  @left <= tile.x < @left + @width
    and @top <= tile.y < @top + @height
    and @flags[(tile.y - @top) * @width + (tile.x - @left)]
}

// The tiles that are in this set and not in `other`, row by row.
pub fn TileSet.without(self, other: TileSet) -> List<Tile> {
  var tiles = List<Tile>()
  for y in @top..@top + @height {
    for x in @left..@left + @width {
      tile = Tile { x, y }
      if @has(tile) and not other.has(tile) { tiles.push(tile) }
    }
  }

  tiles
}

// All the tiles, row by row.
pub fn TileSet.list(self) -> List<Tile> { @without(TileSet.empty()) }
