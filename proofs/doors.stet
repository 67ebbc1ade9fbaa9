// **No stale view.** A door that no light falls on makes no difference to a view, so that view
// needn't be worked out again.

part of sight

// Whether a map has changed only where no light fell.
pub spec fn differs_in_the_dark(was: Grid, now: Grid, eye: Tile, range: Int) -> Bool {
  now.width == was.width and now.height == was.height and every tile: Tile {
    if is_exposed(was, eye, range, tile) {
      now.is_open_at(tile.x, tile.y) == was.is_open_at(tile.x, tile.y)
    }
  }
}

pub proof fn unlit_doors_change_nothing(was: Grid, now: Grid, eye: Tile, range: Int) {
  require differs_in_the_dark(was, now, eye, range)
  claim every tile: Tile {
    is_visible(now, eye, range, tile) == is_visible(was, eye, range, tile)
      and is_exposed(now, eye, range, tile) == is_exposed(was, eye, range, tile)
  } by {
    if is_within(was, eye, range, tile) {
      prove every quadrant: Quadrant {
        is_seen_in(now, eye, quadrant, tile) == is_seen_in(was, eye, quadrant, tile)
          and is_lit_in(now, eye, quadrant, tile) == is_lit_in(was, eye, quadrant, tile)
      } by {
        keeps_its_light(was, now, eye, range, quadrant, tile)
      }
    }
  }
}

proof fn keeps_its_light(
  was: Grid,
  now: Grid,
  eye: Tile,
  range: Int,
  quadrant: Quadrant,
  tile: Tile,
) {
  require differs_in_the_dark(was, now, eye, range)
  require is_within(was, eye, range, tile)
  claim is_lit_in(now, eye, quadrant, tile) == is_lit_in(was, eye, quadrant, tile)
  claim is_seen_in(now, eye, quadrant, tile) == is_seen_in(was, eye, quadrant, tile)

  (depth, column) = (quadrant.depth_of(eye, tile), quadrant.column_of(eye, tile))
  if depth >= 1 {
    prove every ray: Ray {
      if ray.column(depth) == column {
        ray.reaches(now, eye, quadrant, depth) == ray.reaches(was, eye, quadrant, depth)
      }
    } by {
      keeps_its_path(was, now, eye, range, quadrant, ray, depth)
    }

    hits_its_aim(depth, column, true)

    // A ray to the tile's center may lean either way.
    hits_its_aim(depth, column, false)
  }
}

// If a ray met a door on its way to a tile within range, it would have lit the door.
proof fn keeps_its_path(
  was: Grid,
  now: Grid,
  eye: Tile,
  range: Int,
  quadrant: Quadrant,
  ray: Ray,
  depth: Int,
) {
  require differs_in_the_dark(was, now, eye, range)
  require depth >= 1, depth * depth + ray.column(depth) * ray.column(depth) <= range * range
  decreases depth
  claim ray.reaches(now, eye, quadrant, depth) == ray.reaches(was, eye, quadrant, depth)

  if depth > 1 {
    row = depth - 1
    column = ray.column(row)
    moves_outward(ray, row, depth)
    keeps_its_path(was, now, eye, range, quadrant, ray, row)
    if ray.reaches(was, eye, quadrant, row) {
      // The ray lights this tile, which is within range. So it isn't a door that has moved.
      prove is_lit(was, eye, quadrant, row, column)
      (x, y) = match quadrant {
        :north => (eye.x + column, eye.y - row)
        :east => (eye.x + row, eye.y + column)
        :south => (eye.x + column, eye.y + row)
        :west => (eye.x - row, eye.y + column)
      }

      if 0 <= x < was.width and 0 <= y < was.height {
        prove is_exposed(was, eye, range, Tile { x, y })
      }
    }
  }
}
