// **No seeing through walls,** said without rays, so that a slip in their definition can't hide.
// Whatever is in a sealed room or around it, nobody inside sees a tile beyond its walls.

part of sight

spec fn Room.covers(self, x: Int, y: Int) -> Bool { @left <= x <= @right and @top <= y <= @bottom }

// Whether all of a room's walls block. That includes its corners, since sight passes through
// cracks.
pub spec fn Room.is_sealed(self, grid: Grid) -> Bool {
  (every x in @left..@right + 1 {
    not grid.is_open_at(x, @top) and not grid.is_open_at(x, @bottom)
  })
    and every y in @top..@bottom + 1 {
      not grid.is_open_at(@left, y) and not grid.is_open_at(@right, y)
    }
}

pub proof fn sealed_room_hides_the_outside(
  grid: Grid,
  range: Int,
  room: Room,
  eye: Tile,
  tile: Tile,
) {
  require room.is_sealed(grid), room.has_floor_at(eye.x, eye.y), is_visible(grid, eye, range, tile)
  claim room.left <= tile.x <= room.right and room.top <= tile.y <= room.bottom

  prove every quadrant: Quadrant {
    if is_seen_in(grid, eye, quadrant, tile) { room.covers(tile.x, tile.y) }
  } by {
    (depth, column) = (quadrant.depth_of(eye, tile), quadrant.column_of(eye, tile))
    if depth >= 1 {
      prove every ray: Ray {
        if ray.reaches(grid, eye, quadrant, depth) and ray.column(depth) == column {
          room.covers(tile.x, tile.y)
        }
      } by {
        if ray.reaches(grid, eye, quadrant, depth) {
          stays_in_the_room(grid, room, eye, quadrant, ray, depth)
        }
      }

      // A ray to the tile's center is one of those, whichever way it leans.
      hits_its_aim(depth, column, true)
      hits_its_aim(depth, column, false)
    }
  }
}

spec fn Quadrant.coordinates(self, eye: Tile, depth: Int, column: Int) -> (Int, Int) {
  match self {
    :north => (eye.x + column, eye.y - depth)
    :east => (eye.x + depth, eye.y + column)
    :south => (eye.x + column, eye.y + depth)
    :west => (eye.x - depth, eye.y + column)
  }
}

// A ray goes from a tile to one that touches it, so it can't step over a wall.
proof fn stays_in_the_room(
  grid: Grid,
  room: Room,
  eye: Tile,
  quadrant: Quadrant,
  ray: Ray,
  depth: Int,
) {
  require room.is_sealed(grid), room.has_floor_at(eye.x, eye.y)
  require depth >= 1, ray.reaches(grid, eye, quadrant, depth)
  decreases depth

  spec point = quadrant.coordinates(eye, depth, ray.column(depth))
  claim room.covers(point.0, point.1)

  row = depth - 1
  moves_by_one(ray, row)
  if row >= 1 { stays_in_the_room(grid, room, eye, quadrant, ray, row) }
}

proof fn moves_by_one(ray: Ray, row: Int) {
  require not ray.is_below(-1, 1), ray.is_below(1, 1)
  claim -1 <= ray.column(row + 1) - ray.column(row) <= 1
}
