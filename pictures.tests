// Helpers that let tests write maps and views as text.

import random
import ./grid { Grid, Tile }

// A map in which `#` blocks, and anything else is open.
pub type Picture { pub width: Int, pub height: Int, pub marks: List<u8> }

pub fn Picture.new(text: Str) -> Picture {
  rows = text.lines()
  Picture { width: rows[0].size, height: rows.size, marks: copy rows.join("").bytes }
}

// A map of up to 12 by 12 tiles, with scattered walls.
pub fn Picture.random(seed: u32) -> Picture {
  var rng = random.new(seed)
  (width, height, density) = (1 + rng.below(12), 1 + rng.below(12), rng.below(50))
  marks = List.filled_by(width * height, _ => if rng.below(100) < density { u8('#') } else { '.' })
  Picture { width, height, marks }
}

pub fn Picture.blocking(self) -> List<u8> {
  @marks.map(mark => if mark == '#' { u8(1) } else { 0 })
}

pub fn Picture.grid(self) -> Grid {
  Grid.of(@width, @height, @blocking()) else panic("a picture is a rectangle")
}

// Every tile, row by row.
pub fn Picture.tiles(self) -> List<Tile> {
  List.filled_by(@marks.size, at => Tile { x: at % @width, y: at / @width })
}

pub fn Picture.find(self, mark: u8) -> Tile {
  @tiles()[@marks.find(mark) else panic("the picture has that mark")]
}

// The picture again, with `?` for each tile that isn't in `seen`.
pub fn Picture.showing(self, seen: [Tile]) -> Text {
  var text = ""
  for at, tile in @tiles() {
    if at > 0 and tile.x == 0 { text.add("\n") }
    text.push_char(if seen.has(tile) { Char(@marks[at]) } else { '?' })
  }

  text
}
