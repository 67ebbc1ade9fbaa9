// What can be seen from one tile, kept until something changes it.

import cost
import ./grid { Grid, Tile }
import ./shadowcast { Range, cast }
import ./sight
import ./tile_set { TileSet }

pub type View { pub readonly seen: TileSet, grazed: List<Tile> }

// Whether a view holds just what's visible from `eye`, and knows each tile that it depends on.
pub spec fn View.is_fresh(self, grid: Grid, eye: Tile, range: Range) -> Bool {
  opaque

  every tile: Tile {
    @seen.has(tile) == sight.is_visible(grid, eye, range, tile)
      and @depends_on(tile) == sight.is_exposed(grid, eye, range, tile)
  }
}

pub fn View.new(grid: Grid, eye: Tile, range: Range) -> View {
  require grid.contains(eye)
  claim result.is_fresh(grid, eye, range)

  light = cast(grid, eye, range)
  View { seen: TileSet.of(light.seen), grazed: light.grazed }
}

// Whether opening or closing a tile could change this view. Only one that light falls on can.
pub fn View.depends_on(self, tile: Tile) -> Bool {
  claim cost.steps() <= 0

  @seen.has(tile) or @grazed.has(tile)
}

pub proof fn View.stays_fresh(self, was: Grid, now: Grid, door: Tile, eye: Tile, range: Range) {
  require now.matches_except(was, door), @is_fresh(was, eye, range), not @depends_on(door)
  claim @is_fresh(now, eye, range)

  sight.unlit_door_changes_nothing(was, now, door, eye, range)
}
