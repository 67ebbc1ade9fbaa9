// What can be seen from one tile, kept until something changes it.

import ./grid { Grid, Tile }
import ./shadowcast { Range, cast }
import ./tile_set { TileSet }

pub type View { pub readonly seen: TileSet, grazed: List<Tile> }

pub fn View.new(grid: Grid, eye: Tile, range: Range) -> View {
  light = cast(grid, eye, range)
  View { seen: TileSet.of(light.seen), grazed: light.grazed }
}

// Whether opening or closing a tile could change this view. Only one that light falls on can.
pub fn View.depends_on(self, tile: Tile) -> Bool { @seen.has(tile) or @grazed.has(tile) }
