// What it means for a tile to be visible, in terms of straight rays. Claims use this, and none of
// it runs.

part proofs/sight, proofs/fairness, proofs/doors, proofs/rooms, proofs/walls

import ./grid { Grid, Tile }

// A quarter of the plane around an eye. In each, `depth` counts rows away from the eye, and
// `column` runs along a row. A diagonal belongs to both of the quadrants beside it.
pub type Quadrant = north | east | south | west

pub spec fn Quadrant.depth_of(self, eye: Tile, tile: Tile) -> Int {
  match self {
    :north => eye.y - tile.y
    :east => tile.x - eye.x
    :south => tile.y - eye.y
    :west => eye.x - tile.x
  }
}

pub spec fn Quadrant.column_of(self, eye: Tile, tile: Tile) -> Int {
  if self is :north | :south { tile.x - eye.x } else { tile.y - eye.y }
}

pub spec fn Quadrant.is_open(self, grid: Grid, eye: Tile, depth: Int, column: Int) -> Bool {
  match self {
    :north => grid.is_open_at(eye.x + column, eye.y - depth)
    :east => grid.is_open_at(eye.x + depth, eye.y + column)
    :south => grid.is_open_at(eye.x + column, eye.y + depth)
    :west => grid.is_open_at(eye.x - depth, eye.y + column)
  }
}

// A line from the center of the eye's tile, whose slope is columns / rows. It leans a hair toward
// higher or lower columns, so that it never passes exactly between two tiles.
pub spec data Ray { columns: Int, rows: Int, leans_high: Bool } where rows > 0

// Whether a ray passes on the low side of the slope columns / rows.
pub spec fn Ray.is_below(self, columns: Int, rows: Int) -> Bool {
  opaque

  if @leans_high { @columns * rows < columns * @rows } else { @columns * rows <= columns * @rows }
}

// The column of the tile that a ray is in, halfway through a row.
pub spec fn Ray.column(self, depth: Int) -> Int {
  opaque

  (2 * depth * @columns + @rows - if @leans_high { 0 } else { 1 }).floor_div(2 * @rows)
}

// Whether a ray is within the quadrant, and meets only open tiles in the rows before `depth`.
pub spec fn Ray.reaches(self, grid: Grid, eye: Tile, quadrant: Quadrant, depth: Int) -> Bool {
  not @is_below(-1, 1)
    and @is_below(1, 1)
    and every row in 1..depth { quadrant.is_open(grid, eye, row, @column(row)) }
}

// Whether a ray is in a tile halfway through its row, which is to say that it meets the diamond
// inside that tile. One that only cuts a corner doesn't light it.
pub spec fn is_lit(grid: Grid, eye: Tile, quadrant: Quadrant, depth: Int, column: Int) -> Bool {
  opaque

  depth >= 1 and any ray: Ray {
    ray.reaches(grid, eye, quadrant, depth) and ray.column(depth) == column
  }
}

// Whether a ray reaches the very center of a tile.
pub spec fn is_center_lit(
  grid: Grid,
  eye: Tile,
  quadrant: Quadrant,
  depth: Int,
  column: Int,
) -> Bool {
  opaque

  depth >= 1
    and (Ray { columns: column, rows: depth, leans_high: true }.reaches(grid, eye, quadrant, depth)
      or Ray { columns: column, rows: depth, leans_high: false }.reaches(
        grid, eye, quadrant, depth,
      ))
}

pub spec fn is_within(grid: Grid, eye: Tile, range: Int, tile: Tile) -> Bool {
  (dx, dy) = (tile.x - eye.x, tile.y - eye.y)
  0 <= tile.x < grid.width and 0 <= tile.y < grid.height and dx * dx + dy * dy <= range * range
}

pub spec fn is_lit_in(grid: Grid, eye: Tile, quadrant: Quadrant, tile: Tile) -> Bool {
  is_lit(grid, eye, quadrant, quadrant.depth_of(eye, tile), quadrant.column_of(eye, tile))
}

// An open tile is seen if a ray reaches its center, and a blocking one if a ray lights it at all.
pub spec fn is_seen_in(grid: Grid, eye: Tile, quadrant: Quadrant, tile: Tile) -> Bool {
  if grid.is_open_at(tile.x, tile.y) {
    is_center_lit(grid, eye, quadrant, quadrant.depth_of(eye, tile), quadrant.column_of(eye, tile))
  } else {
    is_lit_in(grid, eye, quadrant, tile)
  }
}

// **No seeing through walls.** This is the rule that every view follows.
pub spec fn is_visible(grid: Grid, eye: Tile, range: Int, tile: Tile) -> Bool {
  is_within(grid, eye, range, tile)
    and (tile == eye or any quadrant: Quadrant { is_seen_in(grid, eye, quadrant, tile) })
}

// Whether a tile is within range and has any light on it, which it may have without being visible.
pub spec fn is_exposed(grid: Grid, eye: Tile, range: Int, tile: Tile) -> Bool {
  is_within(grid, eye, range, tile)
    and (tile == eye or any quadrant: Quadrant { is_lit_in(grid, eye, quadrant, tile) })
}
