// Lemmas that connect a beam's arithmetic to the rays that it holds.

part of beam

proof fn rounds_to_its_tiles(beam: Beam, depth: Int, first: Int, last: Int) {
  require depth >= 1
  require first == (2 * depth * beam.start.columns + beam.start.rows).floor_div(2 * beam.start.rows)
  require last == (2 * depth * beam.end.columns + beam.end.rows - 1).floor_div(2 * beam.end.rows)
  claim -depth <= first <= last <= depth
  claim every ray: Ray {
    if beam.holds(ray) { first <= ray.column(depth) <= last }
  }

  claim every column: Int { beam.falls_on(depth, column) == (first <= column <= last) }

  prove -depth <= first and last <= depth
  prove every ray: Ray {
    if beam.holds(ray) { first <= ray.column(depth) <= last }
  } by {
    sight.slope_and_edge(ray, beam.start.columns, beam.start.rows, depth, first)
    sight.slope_and_edge(ray, beam.end.columns, beam.end.rows, depth, last + 1)
  }

  prove beam.holds(Ray { columns: beam.start.columns, rows: beam.start.rows, leans_high: true })
  prove every column in first..last + 1 { beam.falls_on(depth, column) } by {
    falls_between_edges(beam, depth, column)
  }
}

proof fn falls_between_edges(beam: Beam, depth: Int, column: Int) {
  require depth >= 1

  spec starts_in_time = beam.start.columns * (2 * depth) < (2 * column + 1) * beam.start.rows
  spec ends_in_time = (2 * column - 1) * beam.end.rows < beam.end.columns * (2 * depth)
  claim beam.falls_on(depth, column) == (starts_in_time and ends_in_time)

  if starts_in_time and ends_in_time {
    // This ray runs along whichever comes later: the beam's start, or the tile's.
    ray = if beam.start.columns * (2 * depth) < (2 * column - 1) * beam.start.rows {
      Ray { columns: 2 * column - 1, rows: 2 * depth, leans_high: true }
    } else {
      Ray { columns: beam.start.columns, rows: beam.start.rows, leans_high: true }
    }

    prove beam.holds(ray) and ray.column(depth) == column
  } else {
    // The beam starts after the tile or ends before it, and so does each of its rays.
    prove every ray: Ray { not (beam.holds(ray) and ray.column(depth) == column) } by {
      // No ray of a beam that starts after the tile is in it.
      sight.slope_and_edge(ray, beam.start.columns, beam.start.rows, depth, column + 1)

      // The same goes for a beam that ends before the tile.
      sight.slope_and_edge(ray, beam.end.columns, beam.end.rows, depth, column)
    }
  }
}

pub proof fn Beam.center_is_part_of_tile(self, depth: Int, column: Int) {
  claim if @holds_center(depth, column) { @falls_on(depth, column) }

  // A ray to the center is in the tile, whichever way it leans.
  if depth >= 1 {
    sight.hits_its_aim(depth, column, true)
    sight.hits_its_aim(depth, column, false)
  }
}
