// The light between two slopes, which are exact fractions.

part proofs/beam

import ./grid { max_side }
import ./sight { Ray }

// How many rows a tile is from the eye.
pub type Depth = Int where 1 <= it < max_side

// The fraction columns / rows.
data Slope { columns: Int, rows: Int }
  where 0 < rows < 2 * max_side, -2 * max_side < columns < 2 * max_side

fn Slope.is_below(self, other: Slope) -> Bool { @columns * other.rows < other.columns * @rows }

// The slope that passes between a tile and the one in the column before it.
fn edge_before(depth: Depth, column: Int) -> Slope {
  require -depth <= column <= depth + 1

  Slope { columns: 2 * column - 1, rows: 2 * depth }
}

pub type Beam { start: Slope, end: Slope }
  // A beam has some width, and is within its quadrant.
  claim @start.is_below(@end) and -@start.rows <= @start.columns and @end.columns <= @end.rows

pub spec fn Beam.holds(self, ray: Ray) -> Bool {
  not ray.is_below(@start.columns, @start.rows) and ray.is_below(@end.columns, @end.rows)
}

// Whether any of a beam falls on the diamond inside a tile. Just touching it doesn't count.
pub spec fn Beam.falls_on(self, depth: Int, column: Int) -> Bool {
  opaque

  any ray: Ray { @holds(ray) and ray.column(depth) == column }
}

pub spec fn Beam.holds_center(self, depth: Int, column: Int) -> Bool {
  opaque

  depth >= 1
    and (@holds(Ray { columns: column, rows: depth, leans_high: true })
      or @holds(Ray { columns: column, rows: depth, leans_high: false }))
}

pub fn Beam.whole_quadrant() -> Beam {
  claim every ray: Ray {
    result.holds(ray) == (not ray.is_below(-1, 1) and ray.is_below(1, 1))
  }

  Beam { start: Slope { columns: -1, rows: 1 }, end: Slope { columns: 1, rows: 1 } }
}

// The first and last tiles that a beam falls on in a row.
pub fn Beam.columns(self, depth: Depth) -> (Int, Int) {
  claim -depth <= result.0 <= result.1 <= depth
  claim every ray: Ray {
    if @holds(ray) { result.0 <= ray.column(depth) <= result.1 }
  }

  claim every column: Int { @falls_on(depth, column) == (result.0 <= column <= result.1) }

  first = (2 * depth * @start.columns + @start.rows).floor_div(2 * @start.rows)
  last = (2 * depth * @end.columns + @end.rows - 1).floor_div(2 * @end.rows)
  proof rounds_to_its_tiles(self, depth, first, last)
  (first, last)
}

pub fn Beam.lights_center(self, depth: Depth, column: Int) -> Bool {
  require -depth <= column <= depth
  claim result == @holds_center(depth, column)

  center = Slope { columns: column, rows: depth }
  not center.is_below(@start) and not @end.is_below(center)
}

// The part of a beam that passes through the tiles from `first` to `last` in a row.
pub fn Beam.through(self, depth: Depth, first: Int, last: Int) -> Beam {
  require -depth <= first <= last <= depth
  proved require @falls_on(depth, first) and @falls_on(depth, last)
  claim every ray: Ray {
    result.holds(ray) == (@holds(ray) and first <= ray.column(depth) <= last)
  }

  (low, high) = (edge_before(depth, first), edge_before(depth, last + 1))

  // The beam starts before the first tile ends, so the result has some width.
  proof falls_between_edges(self, depth, first)

  // It ends after the last tile starts, too.
  proof falls_between_edges(self, depth, last)

  // A ray is in these tiles just when it's between their outer edges.
  prove every ray: Ray {
    (ray.column(depth) < first) == ray.is_below(low.columns, low.rows)
      and (ray.column(depth) <= last) == ray.is_below(high.columns, high.rows)
  } by {
    // The run's near edge is where its first tile begins.
    sight.column_by_edge(ray, depth, first)

    // Its far edge is where the tile after its last begins.
    sight.column_by_edge(ray, depth, last + 1)
  }

  Beam {
    start: if @start.is_below(low) { low } else { @start },
    end: if high.is_below(@end) { high } else { @end },
  }
}
