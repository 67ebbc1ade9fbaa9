// A set of tiles, kept as a flag for each tile of the smallest rectangle that holds them. So its
// time and memory grow with that rectangle's area, even if few of its tiles are in the set, as
// where two long corridors cross.

import ./grid { Tile, max_side }

type Coordinate = Int where 0 <= it <= max_side

pub type TileSet {
  left: Coordinate,
  top: Coordinate,
  width: Coordinate,
  height: Coordinate,
  flags: List<Bool>,
} where flags.size == width * height

pub fn TileSet.empty() -> TileSet {
  claim every tile: Tile { not result.has(tile) }

  TileSet { left: 0, top: 0, width: 0, height: 0, flags: [] }
}

pub fn TileSet.of(tiles: [Tile]) -> TileSet {
  proved require every tile in tiles { 0 <= tile.x < max_side and 0 <= tile.y < max_side }
  claim every tile: Tile { result.has(tile) == tiles.has(tile) }

  // The rectangle is no larger than it has to be.
  claim if tiles.is_empty() {
    result.flags.is_empty()
  } else {
    (any tile in tiles { tile.x == result.left })
      and (any tile in tiles { tile.x == result.left + result.width - 1 })
      and (any tile in tiles { tile.y == result.top })
      and (any tile in tiles { tile.y == result.top + result.height - 1 })
  }

  first = tiles.first() else return TileSet.empty()
  var left = first.x, right = first.x, top = first.y, bottom = first.y
  for at, tile in tiles {
    invariant 0 <= left <= right < max_side and 0 <= top <= bottom < max_side
    invariant every done in tiles[..at] { left <= done.x <= right and top <= done.y <= bottom }

    (left, right) = (min(left, tile.x), max(right, tile.x))
    (top, bottom) = (min(top, tile.y), max(bottom, tile.y))
  }

  (width, height) = (right - left + 1, bottom - top + 1)
  var flags = List.filled(width * height, false)
  for at, tile in tiles {
    invariant flags.size == width * height
    invariant every y in top..top + height {
      every x in left..left + width {
        flags[(y - top) * width + (x - left)] == tiles[..at].has(Tile { x, y })
      }
    }

    flags[(tile.y - top) * width + (tile.x - left)] = true
  }

  TileSet { left, top, width, height, flags }
}

pub fn TileSet.has(self, tile: Tile) -> Bool {
  @left <= tile.x < @left + @width
    and @top <= tile.y < @top + @height
    and @flags[(tile.y - @top) * @width + (tile.x - @left)]
}

// Whether a list goes row by row, and from west to east in each row, with no tile twice.
pub spec fn is_row_by_row(tiles: [Tile]) -> Bool {
  opaque

  every j in 0..tiles.size {
    every i in 0..j { (tiles[i].y, tiles[i].x) < (tiles[j].y, tiles[j].x) }
  }
}

// The tiles that are in this set and not in `other`, row by row.
pub fn TileSet.without(self, other: TileSet) -> List<Tile> {
  claim every tile: Tile { result.has(tile) == (@has(tile) and not other.has(tile)) }
  claim is_row_by_row(result)

  var tiles = List<Tile>()
  for y in @top..@top + @height {
    for x in @left..@left + @width {
      invariant every tile: Tile {
        tiles.has(tile) == ((tile.y, tile.x) < (y, x) and @has(tile) and not other.has(tile))
      }

      tile = Tile { x, y }
      if @has(tile) and not other.has(tile) { tiles.push(tile) }
    }
  }

  tiles
}

// All the tiles, row by row.
pub fn TileSet.list(self) -> List<Tile> {
  claim every tile: Tile { result.has(tile) == @has(tile) }
  claim is_row_by_row(result)

  @without(TileSet.empty())
}
