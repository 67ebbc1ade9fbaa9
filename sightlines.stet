// Works out what each character in a dungeon can see.

pub module

import ./grid

pub type Tile = grid.Tile
