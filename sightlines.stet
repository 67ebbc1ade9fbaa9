// Works out what each character in a dungeon can see, and reports how that changes.

pub module

import ./grid { Grid }
import ./shadowcast { Range }
import ./view { View }

pub type Tile = grid.Tile

// The engine's own number for a character.
pub type Id = Int

// Why a call was refused. A refused call changes nothing.
pub type Problem =
  | bad_size
  | bad_range
  | off_map
  | blocked
  | occupied
  | unknown_character
  | id_in_use

// How one character's view changed. Each list goes row by row.
pub data ViewChange { character: Id, entered: List<Tile>, left: List<Tile> }

type Character { position: Tile, view: View }

// A map, and the characters on it.
pub type Dungeon { grid: Grid, range: Range, characters: Map<Id, Character> }

// `blocking` has a byte for each tile, row by row, which is 0 if the tile is open. A character sees
// as far as `range`, measured in a straight line between the centers of tiles.
export fn Dungeon.new(width: Int, height: Int, blocking: [u8], range: Int) -> Dungeon
    fails Problem {
  Dungeon {
    grid: Grid.of(width, height, blocking) else fail :bad_size,
    range: Range.of(range) else fail :bad_range,
    characters: Map(),
  }
}

// Puts a new character on an open tile. Her whole view is reported as having entered.
export fn Dungeon.add(edit self, id: Id, position: Tile) -> ViewChange fails Problem {
  if @characters.has(id) { fail :id_in_use }
  check_standing_room(@grid, position)

  character = Character { position, view: View(@grid, position, @range) }
  entered = character.view.seen.list()
  @characters[id] = character
  ViewChange { character: id, entered, left: [] }
}

// Moves a character to any open tile, near or far. Characters don't block sight, so no other view
// changes.
export fn Dungeon.move(edit self, id: Id, position: Tile) -> ViewChange fails Problem {
  edit character = @characters.get(id) else fail :unknown_character
  check_standing_room(@grid, position)

  character.position = position
  character.look(id, @grid, @range)
}

// Takes a character off the map. Her whole view is reported as having left.
export fn Dungeon.remove(edit self, id: Id) -> ViewChange fails Problem {
  character = @characters.swap_remove(id) else fail :unknown_character
  ViewChange { character: id, entered: [], left: character.view.seen.list() }
}

// Opens or closes a door, which may be any tile. Returns a change for each character whose view is
// now different. A door can't close on a character.
export fn Dungeon.set_door(edit self, door: Tile, is_open: Bool) -> List<ViewChange> fails Problem {
  if not @grid.contains(door) { fail :off_map }
  if @grid.is_open(door) == is_open { return [] }
  if @characters.any((_, character) => character.position == door) { fail :occupied }

  @grid.set_open(door, is_open)
  var changes = List<ViewChange>()
  for id, edit character in @characters {
    if not character.view.depends_on(door) { continue }

    change = character.look(id, @grid, @range)
    if not change.entered.is_empty() or not change.left.is_empty() { changes.push(change) }
  }

  changes
}

// The tiles that a character sees, row by row.
export fn Dungeon.view(self, id: Id) -> List<Tile> fails Problem { @character(id).view.seen.list() }

// Whether a character sees a tile. Nobody sees one that's off the map.
export fn Dungeon.sees_tile(self, id: Id, tile: Tile) -> Bool fails Problem {
  @character(id).view.seen.has(tile)
}

// Whether one character sees another. The answer is the same with the two swapped.
export fn Dungeon.sees(self, viewer: Id, target: Id) -> Bool fails Problem {
  @sees_tile(viewer, @character(target).position)
}

// The other characters that this one sees, who are also just those that see her.
export fn Dungeon.in_sight_of(self, id: Id) -> List<Id> fails Problem {
  viewer = @character(id)
  var ids = List<Id>()
  for other, character in @characters {
    if other != id and viewer.view.seen.has(character.position) { ids.push(other) }
  }

  ids
}

fn Dungeon.character(self, id: Id) -> read Character fails Problem {
  @characters.get(id) else fail :unknown_character
}

// Sight is only mutual between open tiles, so nobody may stand on any other.
fn check_standing_room(map: Grid, tile: Tile) fails Problem {
  if not map.contains(tile) { fail :off_map }
  if not map.is_open(tile) { fail :blocked }
}

// Works out the view afresh, and returns how it changed.
fn Character.look(edit self, id: Id, map: Grid, range: Range) -> ViewChange {
  before = replace(edit @view, View(map, @position, range)).seen
  ViewChange {
    character: id,
    entered: @view.seen.without(before),
    left: before.without(@view.seen),
  }
}
