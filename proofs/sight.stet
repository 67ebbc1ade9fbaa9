// Lemmas about rays.

part of sight

// A ray is in an earlier column just when it passes below the edge that this one begins at.
pub proof fn column_by_edge(ray: Ray, depth: Int, column: Int) {
  require depth >= 1
  claim (ray.column(depth) < column) == ray.is_below(2 * column - 1, 2 * depth)
}

// A ray that's aimed at a tile's center is in that tile.
pub proof fn hits_its_aim(depth: Int, column: Int, leans_high: Bool) {
  require depth >= 1
  claim Ray { columns: column, rows: depth, leans_high }.column(depth) == column
}

// Which side of a tile's edge a ray is on, given its side of some other slope.
pub proof fn slope_and_edge(ray: Ray, columns: Int, rows: Int, depth: Int, column: Int) {
  require rows > 0, depth >= 1
  claim if columns * (2 * depth) <= (2 * column - 1) * rows and ray.is_below(columns, rows) {
    ray.column(depth) < column
  }

  claim if (2 * column - 1) * rows <= columns * (2 * depth) and ray.column(depth) < column {
    ray.is_below(columns, rows)
  }
}

// A ray never turns back toward the middle of its quadrant.
proof fn moves_outward(ray: Ray, row: Int, depth: Int) {
  require 0 <= row <= depth
  claim 0 <= ray.column(row) <= ray.column(depth) or ray.column(depth) <= ray.column(row) <= 0
}
