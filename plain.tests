// A slow, plain field of view for the tests to compare with. It traces rays one at a time, and
// shares no code with the library.

import ./grid { Tile }
import ./pictures { Picture }

// The tiles that can be seen from `eye`, row by row.
pub fn view(picture: Picture, eye: Tile, range: Int) -> List<Tile> {
  picture.tiles().filter(tile => {
    (dx, dy) = (tile.x - eye.x, tile.y - eye.y)
    dx * dx + dy * dy <= range * range and (tile == eye or is_reached(picture, eye, tile))
  })
}

fn blocks(picture: Picture, x: Int, y: Int) -> Bool {
  not (0 <= x < picture.width and 0 <= y < picture.height)
    or picture.marks[y * picture.width + x] == '#'
}

fn is_reached(picture: Picture, eye: Tile, tile: Tile) -> Bool {
  (dx, dy) = (tile.x - eye.x, tile.y - eye.y)
  is_wall = blocks(picture, tile.x, tile.y)
  is_hit(dx.abs(), dy, is_wall, (ahead, aside) => {
    blocks(picture, eye.x + dx.sign() * ahead, eye.y + aside)
  })
    or is_hit(dy.abs(), dx, is_wall, (ahead, aside) => {
      blocks(picture, eye.x + aside, eye.y + dy.sign() * ahead)
    })
}

// Rays are aimed at points this close together, across a tile. On a map whose sides are at most
// 12, every gap between two shadows is wider than that.
const parts = 101

// Whether a ray gets to the middle of an open tile, or to any of a wall's width.
fn is_hit(ahead: Int, aside: Int, is_wall: Bool, blocks_at: fn(Int, Int) -> Bool) -> Bool {
  if ahead == 0 or aside.abs() > ahead { return false }

  reach = if is_wall { parts / 2 } else { 1 }
  for offset in -reach..=reach {
    aim = aside * parts + offset
    if offset == 0 or aim.abs() > ahead * parts { continue }

    var is_clear = true
    for step in 1..ahead {
      nearest = (2 * aim * step + ahead * parts).floor_div(2 * ahead * parts)
      if blocks_at(step, nearest) { is_clear = false }
    }

    if is_clear { return true }
  }

  false
}
