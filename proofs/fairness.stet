// **No unfair ambush.** Between two open tiles, a line of sight works in both directions.

part of sight

pub proof fn sight_is_mutual(grid: Grid, range: Int, a: Tile, b: Tile) {
  require grid.is_open_at(a.x, a.y), grid.is_open_at(b.x, b.y)
  claim is_visible(grid, a, range, b) == is_visible(grid, b, range, a)

  prove every quadrant: Quadrant {
    is_seen_in(grid, a, quadrant, b) == is_seen_in(grid, b, opposite(quadrant), a)
  } by {
    looks_back(grid, a, quadrant, b)
    looks_back(grid, b, opposite(quadrant), a)
  }
}

spec fn opposite(quadrant: Quadrant) -> Quadrant {
  match quadrant {
    :north => :south
    :east => :west
    :south => :north
    :west => :east
  }
}

proof fn looks_back(grid: Grid, a: Tile, quadrant: Quadrant, b: Tile) {
  spec depth = quadrant.depth_of(a, b)
  spec column = quadrant.column_of(a, b)
  claim if is_center_lit(grid, a, quadrant, depth, column) {
    is_center_lit(grid, b, opposite(quadrant), depth, -column)
  }

  if depth >= 1 {
    ray_turns_around(grid, a, quadrant, b, true)
    ray_turns_around(grid, a, quadrant, b, false)
  }
}

// The ray back leans the same way, and so crosses the same tiles. On a diagonal it has to lean the
// other way to be within its quadrant, but there the lean makes no difference.
proof fn ray_turns_around(grid: Grid, a: Tile, quadrant: Quadrant, b: Tile, leans_high: Bool) {
  require quadrant.depth_of(a, b) >= 1

  spec depth = quadrant.depth_of(a, b)
  spec column = quadrant.column_of(a, b)
  spec out = Ray { columns: column, rows: depth, leans_high }
  spec back = Ray {
    columns: -column,
    rows: depth,
    leans_high: leans_high != (column.abs() == depth),
  }

  claim if out.reaches(grid, a, quadrant, depth) {
    back.reaches(grid, b, opposite(quadrant), depth)
  }

  prove every row in 1..depth { column + back.column(row) == out.column(depth - row) } by {
    retraces(depth, column, leans_high, row)
  }
}

proof fn retraces(depth: Int, column: Int, leans_high: Bool, row: Int) {
  require depth >= 1

  spec out = Ray { columns: column, rows: depth, leans_high }
  spec back = Ray {
    columns: -column,
    rows: depth,
    leans_high: leans_high != (column.abs() == depth),
  }

  claim column + back.column(row) == out.column(depth - row)
}
