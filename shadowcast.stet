// Symmetric shadowcasting. Light leaves the center of the eye's tile, and moves outward a row at a
// time in each of four quadrants. A blocking tile casts the shadow of the diamond inside it.

import ./grid { Grid, Tile }

// The upper limit is C++'s int, and reaches across the largest map.
pub type Range = Int where 0 <= it < 1 << 31

pub fn is_in_range(range: Range, eye: Tile, tile: Tile) -> Bool {
  (dx, dy) = (tile.x - eye.x, tile.y - eye.y)
  dx * dx + dy * dy <= range * range
}

type Quadrant = north | east | south | west

// Within a quadrant, `depth` counts rows away from the eye, and `column` runs along a row.
fn Quadrant.tile(self, eye: Tile, depth: Int, column: Int) -> Tile {
  match self {
    :north => Tile { x: eye.x + column, y: eye.y - depth }
    :east => Tile { x: eye.x + depth, y: eye.y + column }
    :south => Tile { x: eye.x + column, y: eye.y + depth }
    :west => Tile { x: eye.x - depth, y: eye.y + column }
  }
}

// The exact fraction columns / rows.
data Slope { columns: Int, rows: Int }

// The slope that passes between a tile and the one in the column before it.
fn edge_before(depth: Int, column: Int) -> Slope {
  Slope { columns: 2 * column - 1, rows: 2 * depth }
}

// The light between two slopes.
data Beam { start: Slope, end: Slope }

const whole_quadrant = Beam {
  start: Slope { columns: -1, rows: 1 },
  end: Slope { columns: 1, rows: 1 },
}

// The first and last tiles that a beam falls on in a row. One that it only touches doesn't count.
fn Beam.first_column(self, depth: Int) -> Int {
  (2 * depth * @start.columns + @start.rows).floor_div(2 * @start.rows)
}

fn Beam.last_column(self, depth: Int) -> Int {
  (2 * depth * @end.columns + @end.rows - 1).floor_div(2 * @end.rows)
}

fn Beam.lights_center(self, depth: Int, column: Int) -> Bool {
  depth * @start.columns <= column * @start.rows and column * @end.rows <= depth * @end.columns
}

// The tiles within range that light falls on. One on a diagonal may be listed twice.
pub data Light {
  seen: List<Tile>,
  // Open tiles that are lit, but not at their centers. They're out of sight, and yet a door that
  // closes on one would be seen, and would cast a shadow.
  grazed: List<Tile>,
}

pub fn cast(grid: Grid, eye: Tile, range: Range) -> Light {
  require grid.contains(eye)

  var light = Light { seen: [eye], grazed: [] }
  for quadrant in Quadrant.all { cast_quadrant(grid, eye, range, quadrant, edit light) }
  light
}

fn cast_quadrant(grid: Grid, eye: Tile, range: Range, quadrant: Quadrant, edit light: Light) {
  var beams: List<Beam> = [whole_quadrant], next = List<Beam>(), depth = 1
  while depth <= range and not beams.is_empty() {
    for beam in beams {
      light_row(grid, eye, range, quadrant, depth, beam, edit light)
      pass_row(grid, eye, quadrant, depth, beam, edit next)
    }

    swap(edit beams, edit next)
    next.clear()
    depth += 1
  }
}

// Records what a beam shows of one row. Any light shows a blocking tile, which keeps a room's walls
// whole. An open tile has to be lit at its center, where an eye would be, which keeps sight mutual.
fn light_row(
  grid: Grid,
  eye: Tile,
  range: Range,
  quadrant: Quadrant,
  depth: Int,
  beam: Beam,
  edit light: Light,
) {
  for column in beam.first_column(depth)..beam.last_column(depth) + 1 {
    tile = quadrant.tile(eye, depth, column)
    if not grid.contains(tile) or not is_in_range(range, eye, tile) { continue }
    if not grid.is_open(tile) or beam.lights_center(depth, column) {
      light.seen.push(tile)
    } else {
      light.grazed.push(tile)
    }
  }
}

// Adds to `next` the parts of a beam that get through one row: a beam for each run of open tiles.
fn pass_row(
  grid: Grid,
  eye: Tile,
  quadrant: Quadrant,
  depth: Int,
  beam: Beam,
  edit next: List<Beam>,
) {
  var start = beam.start, is_in_run = false
  for column in beam.first_column(depth)..beam.last_column(depth) + 1 {
    is_open = grid.is_open(quadrant.tile(eye, depth, column))
    if not is_open {
      if is_in_run { next.push(Beam { start, end: edge_before(depth, column) }) }
      start = edge_before(depth, column + 1)
    }

    is_in_run = is_open
  }

  if is_in_run { next.push(Beam { start, end: beam.end }) }
}
