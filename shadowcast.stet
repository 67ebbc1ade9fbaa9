// Symmetric shadowcasting. Light leaves the center of the eye's tile, and moves outward a row at a
// time in each of four quadrants. A blocking tile casts the shadow of the diamond inside it.

part proofs/shadowcast

import ./beam { Beam, Depth }
import ./grid { Grid, Tile }
import ./sight { Quadrant, Ray }

// The upper limit is C++'s int, and reaches across the largest map.
pub type Range = Int where 0 <= it < 1 << 31

// The tiles within range that light falls on. One on a diagonal may be listed twice.
pub data Light {
  seen: List<Tile>,
  // Open tiles that are lit, but not at their centers. They're out of sight, and yet a door that
  // closes on one would be seen, and would cast a shadow.
  grazed: List<Tile>,
}

pub spec fn Light.falls_on(self, tile: Tile) -> Bool { @seen.has(tile) or @grazed.has(tile) }

pub fn cast(grid: Grid, eye: Tile, range: Range) -> Light {
  require grid.contains(eye)
  claim every tile: Tile {
    result.seen.has(tile) == sight.is_visible(grid, eye, range, tile)
  }

  claim every tile: Tile {
    result.falls_on(tile) == sight.is_exposed(grid, eye, range, tile)
  }

  var light = Light { seen: [eye], grazed: [] }
  Sweep { grid, eye, range, quadrant: :north }.run(edit light)
  Sweep { grid, eye, range, quadrant: :east }.run(edit light)
  Sweep { grid, eye, range, quadrant: :south }.run(edit light)
  Sweep { grid, eye, range, quadrant: :west }.run(edit light)
  light
}

// One quadrant of a cast.
type Sweep { grid: read Grid, eye: Tile, range: Range, quadrant: Quadrant } where grid.contains(eye)

fn Sweep.tile(self, depth: Depth, column: Int) -> Tile {
  require -depth <= column <= depth
  claim @depth_of(result) == depth and @column_of(result) == column
  claim @grid.is_open_at(result.x, result.y) == @is_open(depth, column)

  match @quadrant {
    :north => Tile { x: @eye.x + column, y: @eye.y - depth }
    :east => Tile { x: @eye.x + depth, y: @eye.y + column }
    :south => Tile { x: @eye.x + column, y: @eye.y + depth }
    :west => Tile { x: @eye.x - depth, y: @eye.y + column }
  }
}

fn Sweep.is_within(self, tile: Tile) -> Bool {
  claim result == sight.is_within(@grid, @eye, @range, tile)

  if not @grid.contains(tile) { return false }
  (dx, dy) = (tile.x - @eye.x, tile.y - @eye.y)
  dx * dx + dy * dy <= @range * @range
}

// Adds what's lit in this quadrant, a row at a time, until no light is left.
fn Sweep.run(self, edit light: Light) {
  claim every tile: Tile {
    light.seen.has(tile) == ((old light).seen.has(tile) or @shows(tile))
  }

  claim every tile: Tile {
    light.falls_on(tile) == ((old light).falls_on(tile) or @exposes(tile))
  }

  // It stops at the range, or as soon as walls have blocked all the light, however large the map
  // is.
  claim before Sweep.light_row(_, depth, beams, _) { depth <= @range and beams.size > 0 }

  var beams: List<Beam> = [Beam.whole_quadrant()], next = List<Beam>()
  last_depth = min(@range, max(@grid.width, @grid.height) - 1)
  for depth in 1..last_depth + 1 {
    // Every pass so far has lit a row, so by the claim above, none has gone on in the dark.
    invariant Sweep.light_row.calls.size == depth - 1

    invariant @arrives(beams, depth)
    invariant every tile: Tile {
      light.seen.has(tile)
        == ((old light).seen.has(tile) or (@depth_of(tile) < depth and @shows(tile)))
    }

    invariant every tile: Tile {
      light.falls_on(tile)
        == ((old light).falls_on(tile) or (@depth_of(tile) < depth and @exposes(tile)))
    }

    if beams.is_empty() { break }

    @light_row(depth, beams, edit light)
    @pass_row(depth, beams, edit next)
    swap(edit beams, edit next)
  }
}

// Records what the beams show of one row.
fn Sweep.light_row(self, depth: Depth, beams: [Beam], edit light: Light) {
  proved require @arrives(beams, depth)
  claim every tile: Tile {
    light.seen.has(tile)
      == ((old light).seen.has(tile) or (@depth_of(tile) == depth and @shows(tile)))
  }

  claim every tile: Tile {
    light.falls_on(tile)
      == ((old light).falls_on(tile) or (@depth_of(tile) == depth and @exposes(tile)))
  }

  for at, beam in beams {
    invariant every tile: Tile {
      light.seen.has(tile)
        == ((old light).seen.has(tile) or any done in beams[..at] { @shows_by(done, depth, tile) })
    }

    invariant every tile: Tile {
      light.falls_on(tile)
        == ((old light).falls_on(tile)
          or any done in beams[..at] { @exposes_by(done, depth, tile) })
    }

    @light_tiles(depth, beam, edit light)
  }

  proof beams_light_the_row(self, beams, depth)
}

// Any light shows a blocking tile, which keeps a rectangular room's walls whole. An open tile has
// to be lit at its center, where an eye would be, which keeps sight mutual.
fn Sweep.light_tiles(self, depth: Depth, beam: Beam, edit light: Light) {
  claim every tile: Tile {
    light.seen.has(tile) == ((old light).seen.has(tile) or @shows_by(beam, depth, tile))
  }

  claim every tile: Tile {
    light.falls_on(tile) == ((old light).falls_on(tile) or @exposes_by(beam, depth, tile))
  }

  (first, last) = beam.columns(depth)
  for column in first..last + 1 {
    invariant every tile: Tile {
      light.seen.has(tile)
        == ((old light).seen.has(tile)
          or (@column_of(tile) < column and @shows_by(beam, depth, tile)))
    }

    invariant every tile: Tile {
      light.falls_on(tile)
        == ((old light).falls_on(tile)
          or (@column_of(tile) < column and @exposes_by(beam, depth, tile)))
    }

    tile = @tile(depth, column)
    if not @is_within(tile) { continue }
    if not @grid.is_open(tile) or beam.lights_center(depth, column) {
      light.seen.push(tile)
    } else {
      light.grazed.push(tile)
    }
  }
}

// Replaces `next` with the parts of the beams that get through one row.
fn Sweep.pass_row(self, depth: Depth, beams: [Beam], edit next: List<Beam>) {
  proved require @arrives(beams, depth)
  claim @arrives(next, depth + 1)

  next.clear()
  for at, beam in beams {
    invariant every ray: Ray {
      carry(next, ray) == (carry(beams[..at], ray) and @is_open(depth, ray.column(depth)))
    }

    @split(depth, beam, edit next)
  }
}

// Adds a narrower beam to `next` for each run of open tiles that this one falls on.
fn Sweep.split(self, depth: Depth, beam: Beam, edit next: List<Beam>) {
  claim every ray: Ray {
    carry(next, ray)
      == (carry(old next, ray) or (beam.holds(ray) and @is_open(depth, ray.column(depth))))
  }

  (first, last) = beam.columns(depth)
  var run_start = first
  for column in first..last + 1 {
    invariant first <= run_start <= column
      and every passed in run_start..column { @is_open(depth, passed) }
    invariant every ray: Ray {
      carry(next, ray)
        == (carry(old next, ray)
          or (beam.holds(ray)
            and ray.column(depth) < run_start
            and @is_open(depth, ray.column(depth))))
    }

    if @grid.is_open(@tile(depth, column)) { continue }
    if run_start < column { next.push(beam.through(depth, run_start, column - 1)) }
    run_start = column + 1
  }

  if run_start <= last { next.push(beam.through(depth, run_start, last)) }
}
