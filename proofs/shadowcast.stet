// The terms that a sweep's claims use, and why its beams light just what rays would.

part of shadowcast

spec fn Sweep.depth_of(self, tile: Tile) -> Int { @quadrant.depth_of(@eye, tile) }
spec fn Sweep.column_of(self, tile: Tile) -> Int { @quadrant.column_of(@eye, tile) }

spec fn Sweep.is_open(self, depth: Int, column: Int) -> Bool {
  @quadrant.is_open(@grid, @eye, depth, column)
}

spec fn Sweep.shows(self, tile: Tile) -> Bool {
  sight.is_within(@grid, @eye, @range, tile) and sight.is_seen_in(@grid, @eye, @quadrant, tile)
}

spec fn Sweep.exposes(self, tile: Tile) -> Bool {
  sight.is_within(@grid, @eye, @range, tile) and sight.is_lit_in(@grid, @eye, @quadrant, tile)
}

spec fn carry(beams: [Beam], ray: Ray) -> Bool {
  any beam in beams { beam.holds(ray) }
}

// Whether these beams hold exactly the rays that get as far as a row.
spec fn Sweep.arrives(self, beams: [Beam], depth: Int) -> Bool {
  every ray: Ray {
    carry(beams, ray) == ray.reaches(@grid, @eye, @quadrant, depth)
  }
}

spec fn Sweep.exposes_by(self, beam: Beam, depth: Int, tile: Tile) -> Bool {
  @depth_of(tile) == depth
    and sight.is_within(@grid, @eye, @range, tile)
    and beam.falls_on(depth, @column_of(tile))
}

spec fn Sweep.shows_by(self, beam: Beam, depth: Int, tile: Tile) -> Bool {
  @exposes_by(beam, depth, tile)
    and (not @grid.is_open_at(tile.x, tile.y) or beam.holds_center(depth, @column_of(tile)))
}

proof fn beams_light_as_rays_do(sweep: Sweep, beams: [Beam], depth: Int, column: Int) {
  require depth >= 1, sweep.arrives(beams, depth)
  claim sight.is_lit(sweep.grid, sweep.eye, sweep.quadrant, depth, column)
    == any beam in beams { beam.falls_on(depth, column) }
  claim sight.is_center_lit(sweep.grid, sweep.eye, sweep.quadrant, depth, column)
    == any beam in beams { beam.holds_center(depth, column) }
}

proof fn beams_light_the_row(sweep: Sweep, beams: [Beam], depth: Int) {
  require depth >= 1, sweep.arrives(beams, depth)
  claim every tile: Tile {
    (any beam in beams { sweep.shows_by(beam, depth, tile) })
        == (sweep.depth_of(tile) == depth and sweep.shows(tile))
      and (any beam in beams { sweep.exposes_by(beam, depth, tile) })
        == (sweep.depth_of(tile) == depth and sweep.exposes(tile))
  } by {
    beams_light_as_rays_do(sweep, beams, depth, sweep.column_of(tile))
    prove every beam in beams {
      if beam.holds_center(depth, sweep.column_of(tile)) {
        beam.falls_on(depth, sweep.column_of(tile))
      }
    } by {
      beam.center_is_part_of_tile(depth, sweep.column_of(tile))
    }
  }
}
