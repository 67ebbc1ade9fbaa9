// Works out what each character in a dungeon can see, and reports how that changes.

pub module

// A panic would end the game, so every index and sum in the library has to be proved.
must not panic

part turns, draft, patch, reports, replay, proofs/sightlines, proofs/singly, proofs/turns

import ./grid { Grid }
import ./shadowcast { Range }
import ./sight
import ./view { View, is_row_by_row, is_row_by_row_allowing_repeats }

pub type Tile = grid.Tile

// The engine's own number for a character.
pub type Id = Int

// Why a call was refused. A refused call changes nothing.
pub type Problem =
  | bad_size
  | bad_range
  | off_map
  | blocked
  | occupied
  | unknown_character
  | id_in_use

// How one character's view changed. Each list goes row by row.
pub data ViewChange { character: Id, entered: List<Tile>, left: List<Tile> }

fn ViewChange.is_empty(self) -> Bool { @entered.is_empty() and @left.is_empty() }

type Character { position: Tile, range: Range, view: View }

// A map, and the characters on it. Its range is the one that each of them starts with.
pub type Dungeon { grid: Grid, range: Range, characters: Map<Id, Character> }
  // **No stale view.** Also, everyone stands on an open tile.
  claim every _, character in @characters {
    @grid.is_open_at(character.position.x, character.position.y)
      and character.view.is_fresh(@grid, character.position, character.range)
  }

  claim every method { @range == old @range }
  claim every method except [set_door, play] { identical(@grid, old @grid) }
  claim every method except [add, remove, play] { @roster() == (old self).roster() }
  claim every method except [add, remove, set_range, play] {
    every id: Id { @range_of(id) == (old self).range_of(id) }
  }

  // A step or a change of range works out one view, and a removal only reads a stored one.
  // `every method` covers just those that edit a dungeon, so each question has a claim of its own.
  claim every method except [set_door, play] { shadowcast.cast.calls.size <= 1 }
  claim every method except [add, move, set_range, set_door, play] { shadowcast.cast never called }

spec fn Dungeon.position_of(self, id: Id) -> Tile? { @characters.get(id)?.position }

spec fn Dungeon.range_of(self, id: Id) -> Int? { @characters.get(id)?.range }

// Everyone's ids, in the order that they're reported in.
spec fn Dungeon.roster(self) -> [Id] { @characters.keys() }

// What a character should see. This goes by the map as it is now, and not by her stored view.
spec fn Dungeon.is_visible(self, id: Id, tile: Tile) -> Bool {
  @characters.get(id) is some(viewer)
    and sight.is_visible(@grid, viewer.position, viewer.range, tile)
}

spec fn Dungeon.sees_tile_of(self, viewer: Id, target: Id) -> Bool {
  @position_of(target) is some(tile) and @is_visible(viewer, tile)
}

// Whether two characters should see each other. The shorter of their ranges decides. This only
// looks from the viewer's side, so that it takes a proof to swap the two.
spec fn Dungeon.see_each_other(self, viewer: Id, target: Id) -> Bool {
  @characters.get(viewer) is some(a)
    and @characters.get(target) is some(b)
    and sight.is_visible(@grid, a.position, min(a.range, b.range), b.position)
}

spec fn Dungeon.is_on_map(self, tile: Tile) -> Bool {
  0 <= tile.x < @grid.width and 0 <= tile.y < @grid.height
}

// Whether a character is now at `position`, and everyone else is where they were.
spec fn Dungeon.has_given_position(self, was: Dungeon, id: Id, position: Tile?) -> Bool {
  every other: Id {
    @position_of(other) == if other == id { position } else { was.position_of(other) }
  }
}

// Whether a character now has `range`, and everyone else has the range that they had.
spec fn Dungeon.has_given_range(self, was: Dungeon, id: Id, range: Int?) -> Bool {
  every other: Id {
    @range_of(other) == if other == id { range } else { was.range_of(other) }
  }
}

// **The engine's picture never drifts.**
spec fn ViewChange.is_exact(self, was: Dungeon, now: Dungeon) -> Bool {
  every tile: Tile {
    @entered.has(tile)
        == (now.is_visible(@character, tile) and not was.is_visible(@character, tile))
      and @left.has(tile)
        == (was.is_visible(@character, tile) and not now.is_visible(@character, tile))
  }
}

spec fn ViewChange.is_in_order(self) -> Bool { is_row_by_row(@entered) and is_row_by_row(@left) }

// Whether reports are in the same order as their characters are in a roster.
spec fn follow_roster(changes: [ViewChange], roster: [Id]) -> Bool {
  opaque

  every j in 0..changes.size {
    every i in 0..j {
      index_in(roster, changes[i].character) < index_in(roster, changes[j].character)
    }
  }
}

spec fn index_in(roster: [Id], id: Id) -> Int { roster.find(id) else roster.size }

// Whether there's one exact report for each view that changed, and none for any other.
spec fn reports_all(changes: [ViewChange], was: Dungeon, now: Dungeon) -> Bool {
  (every change in changes {
    change.is_exact(was, now) and change.entered.size + change.left.size > 0
  })
    and (every j in 0..changes.size {
      every i in 0..j { changes[i].character != changes[j].character }
    })
    and every id: Id {
      (any change in changes { change.character == id })
        or every tile: Tile { now.is_visible(id, tile) == was.is_visible(id, tile) }
    }
}

// `blocking` has a byte for each tile, row by row, which is 0 if the tile is open. Until her own
// is set, a character sees as far as `range`, in a straight line between the centers of tiles.
export fn Dungeon.new(width: Int, height: Int, blocking: [u8], range: Int) -> Dungeon
    fails Problem {
  spec fits = 1 <= width <= 1 << 29 and 1 <= height <= 1 << 29 and blocking.size == width * height
  claim if not fits {
    fails :bad_size
  } else if not (0 <= range < 1 << 31) {
    fails :bad_range
  } else {
    succeeds
  }

  claim if succeeds {
    Grid.of(width, height, blocking) == result.grid
      and result.range == range
      and result.characters.is_empty()
  }

  Dungeon {
    grid: Grid.of(width, height, blocking) else fail :bad_size,
    range: Range.of(range) else fail :bad_range,
    characters: Map(),
  }
}

// Puts a new character on an open tile. Her whole view is reported as having entered.
export fn Dungeon.add(edit self, id: Id, position: Tile) -> ViewChange fails Problem {
  claim if (old @characters).has(id) {
    fails :id_in_use
  } else if not @is_on_map(position) {
    fails :off_map
  } else if not @grid.is_open(position) {
    fails :blocked
  } else {
    succeeds
  }

  claim if fails { identical(self, old self) }
  claim if succeeds {
    @has_given_position(old self, id, position)
      and result.character == id
      and result.is_exact(old self, self)
  }

  claim if succeeds { result.is_in_order() }

  claim if succeeds { @has_given_range(old self, id, @range) }

  // She comes last.
  claim if succeeds { @roster() == (old self).roster() + [id] }

  if @characters.has(id) { fail :id_in_use }
  check_standing_room(@grid, position)

  character = Character { position, range: @range, view: View(@grid, position, @range) }
  entered = character.view.list()
  @characters[id] = character
  ViewChange { character: id, entered, left: [] }
}

// Moves a character to any open tile, near or far. Characters don't block sight, so no other view
// changes.
export fn Dungeon.move(edit self, id: Id, position: Tile) -> ViewChange fails Problem {
  claim if not (old @characters).has(id) {
    fails :unknown_character
  } else if not @is_on_map(position) {
    fails :off_map
  } else if not @grid.is_open(position) {
    fails :blocked
  } else {
    succeeds
  }

  claim if fails { identical(self, old self) }
  claim if succeeds {
    @has_given_position(old self, id, position)
      and result.character == id
      and result.is_exact(old self, self)
  }

  claim if succeeds { result.is_in_order() }

  edit character = @characters.get(id) else fail :unknown_character
  check_standing_room(@grid, position)

  character.position = position
  character.refresh_view(id, @grid)
}

// Sets how far a character sees, until it's set again or she's removed. No other view changes.
export fn Dungeon.set_range(edit self, id: Id, range: Int) -> ViewChange fails Problem {
  claim if not (old @characters).has(id) {
    fails :unknown_character
  } else if not (0 <= range < 1 << 31) {
    fails :bad_range
  } else {
    succeeds
  }

  claim if fails { identical(self, old self) }
  claim if succeeds {
    @has_given_range(old self, id, range)
      and result.character == id
      and result.is_exact(old self, self)
  }

  claim if succeeds { result.is_in_order() }
  claim every other: Id { @position_of(other) == (old self).position_of(other) }

  edit character = @characters.get(id) else fail :unknown_character
  character.range = Range.of(range) else fail :bad_range
  character.refresh_view(id, @grid)
}

// Takes a character off the map. Her whole view is reported as having left.
export fn Dungeon.remove(edit self, id: Id) -> ViewChange fails Problem {
  claim if (old @characters).has(id) { succeeds } else { fails :unknown_character }
  claim if fails { identical(self, old self) }
  claim if succeeds {
    @has_given_position(old self, id, none)
      and result.character == id
      and result.is_exact(old self, self)
  }

  claim if succeeds { result.is_in_order() }

  claim if succeeds { @has_given_range(old self, id, none) }

  // The last one moves into the gap, and the rest keep their indexes.
  spec was = (old self).roster()
  claim if succeeds {
    @roster().size == was.size - 1 and every at, other in @roster() {
      other == if was[at] == id { was[was.size - 1] } else { was[at] }
    }
  }

  character = @characters.swap_remove(id) else fail :unknown_character
  ViewChange { character: id, entered: [], left: character.view.list() }
}

// Opens or closes a door, which may be any tile. Returns a change for each character whose view is
// now different. A door can't close on a character.
export fn Dungeon.set_door(edit self, door: Tile, is_open: Bool) -> List<ViewChange> fails Problem {
  spec is_occupied = any _, character in old @characters { character.position == door }
  claim if not @is_on_map(door) {
    fails :off_map
  } else if is_occupied and not is_open {
    fails :occupied
  } else {
    succeeds
  }

  claim if fails { identical(self, old self) }
  claim if succeeds {
    @grid.is_open(door) == is_open and @grid.matches_except(old @grid, door)
  }

  claim every id: Id { @position_of(id) == (old self).position_of(id) }
  claim if succeeds { reports_all(result, old self, self) }
  claim if succeeds {
    every change in result { change.is_in_order() }
  }

  claim if succeeds { follow_roster(result, @roster()) }

  // Only the views whose light falls on the door are worked out again.
  claim before shadowcast.cast(_, eye, range) {
    (old @grid).is_open(door) != is_open and any _, character in old @characters {
      character.position == eye
        and character.range == range
        and sight.is_exposed(old @grid, eye, range, door)
    }
  }

  claim shadowcast.cast.calls.size
    <= (old @characters).values().count(character => character.view.depends_on(door))

  if not @grid.contains(door) { fail :off_map }
  if @grid.is_open(door) == is_open { return [] }
  if @characters.any((_, character) => character.position == door) { fail :occupied }

  @grid.set_open(door, is_open)
  prove every _, character in @characters {
    character.view.depends_on(door)
      or character.view.is_fresh(@grid, character.position, character.range)
  } by {
    if not character.view.depends_on(door) {
      character.view.stays_fresh(old @grid, @grid, character.position, character.range)
    }
  }

  changes = refresh_views(edit @characters, @grid, door)
  proof changes_are_right(old self, self, changes)
  changes
}

// The tiles that a character sees, row by row.
export fn Dungeon.view(self, id: Id) -> List<Tile> fails Problem {
  claim if @characters.has(id) { succeeds } else { fails :unknown_character }
  claim if succeeds {
    every tile: Tile { result.has(tile) == @is_visible(id, tile) }
  }

  claim if succeeds { is_row_by_row(result) }
  claim shadowcast.cast never called

  @character(id).view.list()
}

// Whether a character sees a tile. Nobody sees one that's off the map.
export fn Dungeon.sees_tile(self, id: Id, tile: Tile) -> Bool fails Problem {
  claim if @characters.has(id) { succeeds } else { fails :unknown_character }
  claim if succeeds { result == @is_visible(id, tile) }
  claim shadowcast.cast never called

  @character(id).view.has(tile)
}

// Whether one character sees another, which she does if each has the other's tile in view. So the
// answer is the same with the two swapped, whatever their ranges.
export fn Dungeon.sees(self, viewer: Id, target: Id) -> Bool fails Problem {
  claim if @characters.has(viewer) and @characters.has(target) {
    succeeds
  } else {
    fails :unknown_character
  }

  claim if succeeds { result == @see_each_other(viewer, target) }
  claim shadowcast.cast never called

  // **No unfair ambush.**
  claim if succeeds { result == @see_each_other(target, viewer) }
  claim if succeeds {
    result == (@sees_tile_of(viewer, target) and @sees_tile_of(target, viewer))
  }

  proof @views_tell_who_sees_whom()
  @character(viewer).sees(@character(target))
}

// The other characters that this one sees, who are also just those that see her.
export fn Dungeon.in_sight_of(self, id: Id) -> List<Id> fails Problem {
  claim if @characters.has(id) { succeeds } else { fails :unknown_character }
  claim if succeeds {
    every other: Id {
      result.has(other) == (other != id and @see_each_other(id, other))
    }
  }

  // **No unfair ambush.**
  claim if succeeds {
    every other: Id {
      result.has(other) == (other != id and @see_each_other(other, id))
    }
  }

  // Each is listed once, in the roster's order.
  claim if succeeds { result.all_distinct(other => other) }
  claim if succeeds {
    result == @roster().filter(other => other != id and @see_each_other(id, other))
  }

  claim shadowcast.cast never called

  proof @sight_is_mutual()
  proof @views_tell_who_sees_whom()
  viewer = @character(id)
  var ids = List<Id>()
  for other, character in @characters {
    // Their stored views give the same answer as the map does.
    prove viewer.sees(character) == @see_each_other(id, other)
    if viewer.sees(character) and other != id { ids.push(other) }
  }

  ids
}

fn Dungeon.character(self, id: Id) -> read Character fails Problem {
  @characters.get(id) else fail :unknown_character
}

// Sight is only mutual between open tiles, so nobody may stand on any other.
fn check_standing_room(map: Grid, tile: Tile) fails Problem {
  if not map.contains(tile) { fail :off_map }
  if not map.is_open(tile) { fail :blocked }
}

// Works out again just the views that depend on a door, and reports those that changed.
fn refresh_views(edit characters: Map<Id, Character>, map: Grid, door: Tile) -> List<ViewChange> {
  proved require every _, character in characters {
    map.contains(character.position)
      and (character.view.depends_on(door)
        or character.view.is_fresh(map, character.position, character.range))
  }

  claim every id: Id {
    characters.get(id)?.position == (old characters).get(id)?.position
      and characters.get(id)?.range == (old characters).get(id)?.range
  }

  claim every _, character in characters {
    character.view.is_fresh(map, character.position, character.range)
  }

  claim lists_changes(result, old characters, characters)
  claim every change in result { change.is_in_order() }

  claim characters.keys() == (old characters).keys() and follow_roster(result, characters.keys())
  claim shadowcast.cast.calls.size
    <= (old characters).values().count(character => character.view.depends_on(door))

  var changes = List<ViewChange>()
  for id, edit character in characters {
    invariant every other: Id {
      characters.get(other)?.position == (old characters).get(other)?.position
        and characters.get(other)?.range == (old characters).get(other)?.range
    }

    invariant every other, standing in characters {
      if _rest.has(other) {
        identical(standing, (old characters)[other])
      } else {
        standing.view.is_fresh(map, standing.position, standing.range)
      }
    }

    invariant every change in changes { not _rest.has(change.character) }
    invariant lists_changes(changes, old characters, characters)
    invariant shadowcast.cast.calls.size
      <= (old characters).values()[..characters.size - _rest.size()]
        .count(done => done.view.depends_on(door))

    if not character.view.depends_on(door) { continue }

    change = character.refresh_view(id, map)
    prove change.leads((old characters)[id].view, character.view)
    if not change.is_empty() { changes.push(change) }
  }

  changes
}

// **No unfair ambush.** Seeing someone's tile isn't enough: she has to be able to see back. That
// only needs checking if her range is the shorter.
fn Character.sees(self, other: Character) -> Bool {
  @view.has(other.position) and (other.range >= @range or other.view.has(@position))
}

// Works out the view afresh, and returns how it changed.
fn Character.refresh_view(edit self, id: Id, map: Grid) -> ViewChange {
  require map.contains(@position)
  claim @position == old @position
    and @range == old @range
    and @view.is_fresh(map, @position, @range)
    and result.character == id
  claim result.leads(old @view, @view) and result.is_in_order()
  claim if result.is_empty() { looks_the_same(old @view, @view) }

  before = replace(edit @view, View(map, @position, @range))
  ViewChange { character: id, entered: @view.without(before), left: before.without(@view) }
}
