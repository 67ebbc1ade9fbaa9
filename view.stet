// What can be seen from one tile, kept until something changes it. A view holds a byte for each
// tile of the smallest rectangle around its light, so a question about one tile takes a fixed time.
// But its memory, and the time to make or list it, grow with that rectangle's area, even if few of
// those tiles are lit, as where two long corridors cross.

import ./grid { Grid, Tile, max_side }
import ./shadowcast { Light, Range, cast }
import ./sight

type Coordinate = Int where 0 <= it <= max_side

// These go from darkest to brightest. A grazed tile is out of sight, but has light on it, so a door
// there would change the view.
type Shade = dark | grazed | seen

pub type View {
  left: Coordinate,
  top: Coordinate,
  width: Coordinate,
  height: Coordinate,
  shades: List<Shade>,
} where shades.size == width * height

// Whether a view holds just what's visible from `eye`, and knows each tile that it depends on.
pub spec fn View.is_fresh(self, grid: Grid, eye: Tile, range: Range) -> Bool {
  opaque

  every tile: Tile {
    @has(tile) == sight.is_visible(grid, eye, range, tile)
      and @depends_on(tile) == sight.is_exposed(grid, eye, range, tile)
  }
}

pub fn View.new(grid: Grid, eye: Tile, range: Range) -> View {
  require grid.contains(eye)
  claim result.is_fresh(grid, eye, range)

  View.of(cast(grid, eye, range))
}

pub fn View.empty() -> View {
  claim every tile: Tile { not result.has(tile) and not result.depends_on(tile) }

  View { left: 0, top: 0, width: 0, height: 0, shades: [] }
}

fn View.of(light: Light) -> View {
  proved require every tile: Tile {
    if light.falls_on(tile) { 0 <= tile.x < max_side and 0 <= tile.y < max_side }
  }

  claim every tile: Tile {
    result.has(tile) == light.seen.has(tile) and result.depends_on(tile) == light.falls_on(tile)
  }

  // The rectangle is no larger than it has to be.
  claim result.shades.is_empty()
    or ((any tile: Tile { light.falls_on(tile) and tile.x == result.left })
      and (any tile: Tile {
        light.falls_on(tile) and tile.x == result.left + result.width - 1
      })
      and (any tile: Tile { light.falls_on(tile) and tile.y == result.top })
      and (any tile: Tile {
        light.falls_on(tile) and tile.y == result.top + result.height - 1
      }))

  first = light.seen.first() else light.grazed.first() else return View.empty()
  Bounds { left, top, right, bottom } = Bounds.at(first).around(light.seen).around(light.grazed)
  (width, height) = (right - left + 1, bottom - top + 1)
  var view = View { left, top, width, height, shades: List.filled(width * height, Shade.dark) }

  // If a tile is in both lists, it's seen.
  view.paint(light.grazed, :grazed)
  view.paint(light.seen, :seen)
  view
}

fn View.covers(self, tile: Tile) -> Bool {
  claim result == (@left <= tile.x < @left + @width and @top <= tile.y < @top + @height)

  // Nearly all of a large dungeon's characters are outside the rectangle, but on no predictable
  // side of it, so this has no branches. An offset that's negative wraps to one that's too large.
  (u64.wrap(tile.x -% @left) < u64(@width)) & (u64.wrap(tile.y -% @top) < u64(@height))
}

// Where a tile of the rectangle is in `shades`, which goes row by row. It's inline so that the
// compiler sees at each use that the index is in range, and leaves out the test.
inline fn View.index_of(self, tile: Tile) -> Int { (tile.y - @top) * @width + (tile.x - @left) }

fn View.shade(self, tile: Tile) -> Shade {
  if @covers(tile) { @shades[@index_of(tile)] } else { :dark }
}

fn View.paint(edit self, tiles: [Tile], shade: Shade) {
  proved require every tile in tiles { @covers(tile) }
  claim every tile: Tile {
    @shade(tile) == if tiles.has(tile) { shade } else { (old self).shade(tile) }
  }

  for tile in tiles { @shades[@index_of(tile)] = shade }
}

// Whether a tile is in sight.
pub fn View.has(self, tile: Tile) -> Bool { @shade(tile) == :seen }

// Whether opening or closing a tile could change this view. Only one that light falls on can.
pub fn View.depends_on(self, tile: Tile) -> Bool { @shade(tile) != :dark }

pub proof fn View.stays_fresh(self, was: Grid, now: Grid, eye: Tile, range: Range) {
  require now.width == was.width, now.height == was.height, @is_fresh(was, eye, range)
  require every tile: Tile {
    if @depends_on(tile) {
      now.is_open_at(tile.x, tile.y) == was.is_open_at(tile.x, tile.y)
    }
  }

  claim @is_fresh(now, eye, range)

  sight.unlit_doors_change_nothing(was, now, eye, range)
}

// Whether a list goes row by row, and from west to east in each row, with no tile twice.
pub spec fn is_row_by_row(tiles: [Tile]) -> Bool {
  opaque

  every j in 0..tiles.size {
    every i in 0..j { (tiles[i].y, tiles[i].x) < (tiles[j].y, tiles[j].x) }
  }
}

// Whether a list goes row by row, though it may have repeats.
pub spec fn is_row_by_row_allowing_repeats(tiles: [Tile]) -> Bool {
  every j in 0..tiles.size {
    every i in 0..j { (tiles[i].y, tiles[i].x) <= (tiles[j].y, tiles[j].x) }
  }
}

// The tiles that are in sight in this view and not in `other`, row by row.
pub fn View.without(self, other: View) -> List<Tile> {
  claim every tile: Tile { result.has(tile) == (@has(tile) and not other.has(tile)) }
  claim is_row_by_row(result)

  var tiles = List<Tile>()
  for y in @top..@top + @height {
    for x in @left..@left + @width {
      invariant every tile: Tile {
        tiles.has(tile) == ((tile.y, tile.x) < (y, x) and @has(tile) and not other.has(tile))
      }

      tile = Tile { x, y }
      if @shades[@index_of(tile)] == :seen and not other.has(tile) { tiles.push(tile) }
    }
  }

  tiles
}

// All the tiles that are in sight, row by row.
pub fn View.list(self) -> List<Tile> {
  claim every tile: Tile { result.has(tile) == @has(tile) }
  claim is_row_by_row(result)

  @without(View.empty())
}

// The indexes of the tiles that are in sight.
pub inline fn View.find_in(self, tiles: [Tile]) -> List<Size> {
  proved require is_row_by_row_allowing_repeats(tiles)
  claim every at: Size { result.has(at) == (at < tiles.size and @has(tiles[at])) }
  claim result.all_distinct(at => at)

  var at = @find_first(tiles, :seen) else return []
  var found = List<Size>()
  loop {
    // No tile in sight has been jumped over.
    invariant at < tiles.size
      and @has(tiles[at])
      and every passed: Size { found.has(passed) == (passed < at and @has(tiles[passed])) }

    found.push(at)
    at = @find_next(tiles, :seen, at + 1) else return found
  }
}

// Whether opening or closing any of these tiles could change this view.
pub inline fn View.depends_on_any(self, tiles: [Tile]) -> Bool {
  proved require is_row_by_row_allowing_repeats(tiles)
  claim result == any tile in tiles { @depends_on(tile) }

  @find_first(tiles, :grazed) is not none
}

// Up to this many tiles are quicker to try than to search. Trying them measured a tenth faster at
// 8, and slower at 64. This is the low end, since its cost grows with the list.
const few_tiles = 8

// The index of the first tile whose shade is `least` or brighter. A turn searches for each of its
// characters, and most searches end at once, so this and its callers are inline to save the calls.
inline fn View.find_first(self, tiles: [Tile], least: Shade) -> Size? {
  proved require least != :dark and is_row_by_row_allowing_repeats(tiles)
  claim @is_next(tiles, least, 0, result)

  // In a small turn, nearly every view misses all of the list's rows. One test of that is easy for
  // the processor to predict, where a search isn't.
  (first, last) = (try tiles.first(), try tiles.last())
  if max(first.y, @top) > min(last.y, @top + @height - 1) { return none }

  if tiles.size <= few_tiles { return tiles.find_where(tile => @is_as_bright(tile, least)) }
  @find_next(tiles, least, count_before(tiles, @left, @top))
}

// The same, from `start` on. It jumps over the tiles outside the view's rectangle, so a long list
// costs little more than a short one.
inline fn View.find_next(self, tiles: [Tile], least: Shade, start: Size) -> Size? {
  proved require least != :dark and is_row_by_row_allowing_repeats(tiles) and start <= tiles.size
  claim @is_next(tiles, least, start, result)

  var at = start
  while at < tiles.size and tiles[at].y < @top + @height {
    if @is_as_bright(tiles[at], least) { return at }
    at = @skip_ahead(tiles, at)
  }

  none
}

fn View.is_as_bright(self, tile: Tile, least: Shade) -> Bool { Int(@shade(tile)) >= Int(least) }

// Whether a search from `start` found the first tile that's bright enough, if there is one.
spec fn View.is_next(self, tiles: [Tile], least: Shade, start: Int, found: Int?) -> Bool {
  end = found else tiles.size
  0 <= start <= end <= tiles.size
    and (found is none or (end < tiles.size and @is_as_bright(tiles[end], least)))
    and every passed in start..end { not @is_as_bright(tiles[passed], least) }
}

// The next index that's worth trying. Any tiles that it jumps over are outside the rectangle.
fn View.skip_ahead(self, tiles: [Tile], at: Size) -> Size {
  proved require is_row_by_row_allowing_repeats(tiles)
    and at < tiles.size
    and tiles[at].y < @top + @height
  claim at < result <= tiles.size
  claim every skipped in at + 1..result { not @covers(tiles[skipped]) }

  (tile, next) = (tiles[at], at + 1)
  if @left <= tile.x < @left + @width { return next }
  next + count_before(tiles[next..], @left, if tile.x < @left { tile.y } else { tile.y + 1 })
}

// How many tiles come before (x, y), in a list that goes row by row.
fn count_before(tiles: [Tile], x: Int, y: Int) -> Size {
  proved require is_row_by_row_allowing_repeats(tiles)
  claim result <= tiles.size and every tile in tiles[..result] { (tile.y, tile.x) < (y, x) }

  tiles.partition_point(tile => (tile.y, tile.x) < (y, x))
}

// A rectangle, given by its first and last columns and rows.
data Bounds { left: Int, top: Int, right: Int, bottom: Int }

fn Bounds.at(tile: Tile) -> Bounds {
  Bounds { left: tile.x, top: tile.y, right: tile.x, bottom: tile.y }
}

// The smallest rectangle that holds this one and these tiles.
fn Bounds.around(self, tiles: [Tile]) -> Bounds {
  claim result.left <= @left
    and result.top <= @top
    and result.right >= @right
    and result.bottom >= @bottom
  claim every tile in tiles {
    result.left <= tile.x <= result.right and result.top <= tile.y <= result.bottom
  }

  claim (result.left == @left or any tile in tiles { tile.x == result.left })
    and (result.right == @right or any tile in tiles { tile.x == result.right })
    and (result.top == @top or any tile in tiles { tile.y == result.top })
    and (result.bottom == @bottom or any tile in tiles { tile.y == result.bottom })

  var left = @left, right = @right, top = @top, bottom = @bottom
  for tile in tiles {
    (left, right) = (min(left, tile.x), max(right, tile.x))
    (top, bottom) = (min(top, tile.y), max(bottom, tile.y))
  }

  Bounds { left, top, right, bottom }
}
