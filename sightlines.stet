// Works out what each character in a dungeon can see, and reports how that changes. This file has
// the single calls, and turns.stet has `play`. The terms in their claims are in terms.stet.

pub module

// A panic would end the game, so every index and sum in the library has to be proved.
must not panic

part terms, character, changes, proofs/sightlines, proofs/changes

// A turn, in the order of its steps.
part turns, draft, doorways, recompute, patch, pairs, witnesses
part replay, proofs/singly, proofs/turns
part proofs/draft, proofs/doorways, proofs/recompute, proofs/pairs, proofs/witnesses

import ./grid { Grid }
import ./shadowcast { Range }
import ./sight
import ./view { View, is_row_by_row, is_row_by_row_allowing_repeats }

pub type Tile = grid.Tile

// The engine's own number for a character.
pub type Id = Int

// Why a call was refused. A refused call changes nothing.
pub type Problem =
  | bad_size
  | bad_range
  | off_map
  | blocked
  | occupied
  | unknown_character
  | id_in_use

// How one character's view changed. Each list goes row by row.
pub data ViewChange { character: Id, entered: List<Tile>, left: List<Tile> }

// A map, and the characters on it. Its range is the one that each of them starts with.
pub type Dungeon { grid: Grid, range: Range, characters: Map<Id, Character> }
  // **No stale view.** Also, everyone stands on an open tile.
  claim every _, character in @characters {
    @grid.is_open_at(character.position.x, character.position.y)
      and character.view.is_fresh(@grid, character.position, character.range)
  }

  claim every method { @range == old @range }
  claim every method except [set_door, play] { identical(@grid, old @grid) }
  claim every method except [add, remove, play] { @roster() == (old self).roster() }
  claim every method except [add, remove, set_range, play] {
    every id: Id { @range_of(id) == (old self).range_of(id) }
  }

  // A step or a change of range works out one view, and a removal only reads a stored one.
  // `every method` covers just those that edit a dungeon, so each question has a claim of its own.
  claim every method except [set_door, play] { shadowcast.cast.calls.size <= 1 }
  claim every method except [add, move, set_range, set_door, play] { shadowcast.cast never called }

// `blocking` has a byte for each tile, row by row, which is 0 if the tile is open. Until her own
// is set, a character sees as far as `range`, in a straight line between the centers of tiles.
export fn Dungeon.new(width: Int, height: Int, blocking: [u8], range: Int) -> Dungeon
    fails Problem {
  spec fits = 1 <= width <= 1 << 29 and 1 <= height <= 1 << 29 and blocking.size == width * height
  claim if not fits {
    fails :bad_size
  } else if not (0 <= range < 1 << 31) {
    fails :bad_range
  } else {
    succeeds
  }

  claim if succeeds {
    Grid.of(width, height, blocking) == result.grid
      and result.range == range
      and result.characters.is_empty()
  }

  Dungeon {
    grid: Grid.of(width, height, blocking) else fail :bad_size,
    range: Range.of(range) else fail :bad_range,
    characters: Map(),
  }
}

// Puts a new character on an open tile. Her whole view is reported as having entered.
export fn Dungeon.add(edit self, id: Id, position: Tile) -> ViewChange fails Problem {
  claim if (old @characters).has(id) {
    fails :id_in_use
  } else if not @is_on_map(position) {
    fails :off_map
  } else if not @grid.is_open(position) {
    fails :blocked
  } else {
    succeeds
  }

  claim if fails { identical(self, old self) }
  claim if succeeds {
    @has_given_position(old self, id, position)
      and result.character == id
      and result.is_exact(old self, self)
  }

  claim if succeeds { result.is_in_order() }

  claim if succeeds { @has_given_range(old self, id, @range) }

  // She comes last.
  claim if succeeds { @roster() == (old self).roster() + [id] }

  if @characters.has(id) { fail :id_in_use }
  check_standing_room(@grid, position)

  character = Character { position, range: @range, view: View(@grid, position, @range) }
  change = ViewChange.between(id, no_view, character.view)
  @characters[id] = character
  change
}

// Moves a character to any open tile, near or far. Characters don't block sight, so no other view
// changes.
export fn Dungeon.move(edit self, id: Id, position: Tile) -> ViewChange fails Problem {
  claim if not (old @characters).has(id) {
    fails :unknown_character
  } else if not @is_on_map(position) {
    fails :off_map
  } else if not @grid.is_open(position) {
    fails :blocked
  } else {
    succeeds
  }

  claim if fails { identical(self, old self) }
  claim if succeeds {
    @has_given_position(old self, id, position)
      and result.character == id
      and result.is_exact(old self, self)
  }

  claim if succeeds { result.is_in_order() }

  edit character = @characters.get(id) else fail :unknown_character
  check_standing_room(@grid, position)

  character.position = position
  character.refresh_view(id, @grid)
}

// Sets how far a character sees, until it's set again or she's removed. No other view changes.
export fn Dungeon.set_range(edit self, id: Id, range: Int) -> ViewChange fails Problem {
  claim if not (old @characters).has(id) {
    fails :unknown_character
  } else if not (0 <= range < 1 << 31) {
    fails :bad_range
  } else {
    succeeds
  }

  claim if fails { identical(self, old self) }
  claim if succeeds {
    @has_given_range(old self, id, range)
      and result.character == id
      and result.is_exact(old self, self)
  }

  claim if succeeds { result.is_in_order() }
  claim every other: Id { @position_of(other) == (old self).position_of(other) }

  edit character = @characters.get(id) else fail :unknown_character
  character.range = Range.of(range) else fail :bad_range
  character.refresh_view(id, @grid)
}

// Takes a character off the map. Her whole view is reported as having left.
export fn Dungeon.remove(edit self, id: Id) -> ViewChange fails Problem {
  claim if (old @characters).has(id) { succeeds } else { fails :unknown_character }
  claim if fails { identical(self, old self) }
  claim if succeeds {
    @has_given_position(old self, id, none)
      and result.character == id
      and result.is_exact(old self, self)
  }

  claim if succeeds { result.is_in_order() }

  claim if succeeds { @has_given_range(old self, id, none) }

  // The last one moves into the gap, and the rest keep their indexes.
  spec was = (old self).roster()
  claim if succeeds {
    @roster().size == was.size - 1 and every at, other in @roster() {
      other == if was[at] == id { was[was.size - 1] } else { was[at] }
    }
  }

  character = @characters.swap_remove(id) else fail :unknown_character
  ViewChange.between(id, character.view, no_view)
}

// Opens or closes a door, which may be any tile. Returns a change for each character whose view is
// now different. A door can't close on a character.
export fn Dungeon.set_door(edit self, door: Tile, is_open: Bool) -> List<ViewChange> fails Problem {
  spec is_occupied = any _, character in old @characters { character.position == door }
  claim if not @is_on_map(door) {
    fails :off_map
  } else if is_occupied and not is_open {
    fails :occupied
  } else {
    succeeds
  }

  claim if fails { identical(self, old self) }
  claim if succeeds {
    @grid.is_open(door) == is_open and @grid.matches_except(old @grid, door)
  }

  claim every id: Id { @position_of(id) == (old self).position_of(id) }
  claim if succeeds { reports_all(result, old self, self) }
  claim if succeeds {
    every change in result { change.is_in_order() }
  }

  claim if succeeds { follow_roster(result, @roster()) }

  // Only the views whose light falls on the door are worked out again.
  claim before shadowcast.cast(_, eye, range) {
    (old @grid).is_open(door) != is_open and any _, character in old @characters {
      character.position == eye
        and character.range == range
        and sight.is_exposed(old @grid, eye, range, door)
    }
  }

  claim shadowcast.cast.calls.size
    <= (old @characters).values().count(character => character.view.depends_on(door))

  if not @grid.contains(door) { fail :off_map }
  if @grid.is_open(door) == is_open { return [] }
  if @characters.any((_, character) => character.position == door) { fail :occupied }

  @grid.set_open(door, is_open)
  prove every _, character in @characters {
    character.view.depends_on(door)
      or character.view.is_fresh(@grid, character.position, character.range)
  } by {
    if not character.view.depends_on(door) {
      character.view.stays_fresh(old @grid, @grid, character.position, character.range)
    }
  }

  changes = refresh_views(edit @characters, @grid, door)
  proof changes_are_right(old self, self, changes, @roster())
  changes
}

// The tiles that a character sees, row by row.
export fn Dungeon.view(self, id: Id) -> List<Tile> fails Problem {
  claim if @characters.has(id) { succeeds } else { fails :unknown_character }
  claim if succeeds {
    every tile: Tile { result.has(tile) == @is_visible(id, tile) }
  }

  claim if succeeds { is_row_by_row(result) }
  claim shadowcast.cast never called

  @character(id).view.list()
}

// Whether a character sees a tile. Nobody sees one that's off the map.
export fn Dungeon.sees_tile(self, id: Id, tile: Tile) -> Bool fails Problem {
  claim if @characters.has(id) { succeeds } else { fails :unknown_character }
  claim if succeeds { result == @is_visible(id, tile) }
  claim shadowcast.cast never called

  @character(id).view.has(tile)
}

// Whether one character sees another, which she does if each has the other's tile in view. So the
// answer is the same with the two swapped, whatever their ranges.
export fn Dungeon.sees(self, viewer: Id, target: Id) -> Bool fails Problem {
  claim if @characters.has(viewer) and @characters.has(target) {
    succeeds
  } else {
    fails :unknown_character
  }

  claim if succeeds { result == @see_each_other(viewer, target) }
  claim shadowcast.cast never called

  // **No unfair ambush.**
  claim if succeeds { result == @see_each_other(target, viewer) }
  claim if succeeds {
    result == (@sees_tile_of(viewer, target) and @sees_tile_of(target, viewer))
  }

  proof @views_tell_who_sees_whom()
  @character(viewer).sees(@character(target))
}

// The other characters that this one sees, who are also just those that see her.
export fn Dungeon.in_sight_of(self, id: Id) -> List<Id> fails Problem {
  claim if @characters.has(id) { succeeds } else { fails :unknown_character }

  // Each is listed once, in the roster's order.
  claim if succeeds {
    result == @roster().filter(other => other != id and @see_each_other(id, other))
  }

  // **No unfair ambush.**
  claim if succeeds {
    every other: Id {
      result.has(other) == (other != id and @see_each_other(other, id))
    }
  }

  claim shadowcast.cast never called

  proof @sight_is_mutual()
  proof @views_tell_who_sees_whom()
  viewer = @character(id)
  var ids = List<Id>()
  for other, character in @characters {
    // Their stored views give the same answer as the map does.
    prove viewer.sees(character) == @see_each_other(id, other)
    if viewer.sees(character) and other != id { ids.push(other) }
  }

  ids
}

fn Dungeon.character(self, id: Id) -> read Character fails Problem {
  @characters.get(id) else fail :unknown_character
}
