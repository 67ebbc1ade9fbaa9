// **No gaps in a rectangular room's walls.** From anywhere in an empty rectangular room, she sees
// all of its walls and corners, and all of its floor, as far as her range goes.

part of sight

// A rectangle, whose walls are in these columns and rows.
pub spec data Room { left: Int, top: Int, right: Int, bottom: Int }

pub spec fn Room.has_floor_at(self, x: Int, y: Int) -> Bool {
  @left < x < @right and @top < y < @bottom
}

pub spec fn Room.is_empty(self, grid: Grid) -> Bool {
  every y in @top + 1..@bottom {
    every x in @left + 1..@right { grid.is_open_at(x, y) }
  }
}

// Whether a tile is the room's floor, or a blocking tile in its walls, as a closed door is.
pub spec fn Room.has(self, grid: Grid, tile: Tile) -> Bool {
  @left <= tile.x <= @right
    and @top <= tile.y <= @bottom
    and (@has_floor_at(tile.x, tile.y) or not grid.is_open_at(tile.x, tile.y))
}

pub proof fn empty_room_is_seen_whole(grid: Grid, range: Int, room: Room, eye: Tile, tile: Tile) {
  require room.is_empty(grid), room.has_floor_at(eye.x, eye.y)
  require room.has(grid, tile), is_within(grid, eye, range, tile)
  claim is_visible(grid, eye, range, tile)

  (dx, dy) = (tile.x - eye.x, tile.y - eye.y)
  if tile != eye {
    quadrant: Quadrant = if dx.abs() >= dy.abs() {
      if dx > 0 { :east } else { :west }
    } else {
      if dy > 0 { :south } else { :north }
    }

    (depth, column) = (quadrant.depth_of(eye, tile), quadrant.column_of(eye, tile))
    if room.has_floor_at(tile.x, tile.y) {
      open_floor_lights_center(grid, eye, quadrant, depth, column)
    } else {
      open_floor_lights_wall(grid, eye, quadrant, depth, column)
    }
  }
}

proof fn open_floor_lights_center(
  grid: Grid,
  eye: Tile,
  quadrant: Quadrant,
  depth: Int,
  column: Int,
) {
  require depth >= 1, -depth <= column <= depth
  require every row in 1..depth {
    every between in min(column, 0)..max(column, 0) + 1 {
      quadrant.is_open(grid, eye, row, between)
    }
  }

  claim is_center_lit(grid, eye, quadrant, depth, column)

  ray = Ray { columns: column, rows: depth, leans_high: column < 0 }
  prove every row in 1..depth { quadrant.is_open(grid, eye, row, ray.column(row)) }
}

// A ray that's aimed just inside a wall tile's nearer edge stays out of that wall's column until it
// arrives.
proof fn open_floor_lights_wall(
  grid: Grid,
  eye: Tile,
  quadrant: Quadrant,
  depth: Int,
  column: Int,
) {
  require depth >= 1, -depth <= column <= depth
  require every row in 1..depth {
    every between in min(column + 1, 0)..max(column - 1, 0) + 1 {
      quadrant.is_open(grid, eye, row, between)
    }
  }

  claim is_lit(grid, eye, quadrant, depth, column)

  ray = Ray { columns: 2 * column - column.sign(), rows: 2 * depth, leans_high: column > 0 }
  prove every row in 1..depth { min(column + 1, 0) <= ray.column(row) <= max(column - 1, 0) }
}
