// Why the characters in a turn's patch include every witness of its doors.

part of sightlines

spec fn is_witness(characters: Map<Id, Character>, undo: Patch, id: Id, door: Tile) -> Bool {
  undo.get(id) is some(earlier)
    and (view_of(earlier).has(door) or view_of(characters.get(id)).has(door))
}

// `reports_doors` for some of the characters, in terms of the stored views.
spec fn lists_witnesses(
  changes: [DoorChange],
  characters: Map<Id, Character>,
  undo: Patch,
  map: Grid,
  doors: [Tile],
  ids: [Id],
) -> Bool {
  changes.size == doors.size and every at, change in changes {
    change.tile == doors[at]
      and change.is_open == map.is_open(change.tile)
      and change.witnesses == ids.filter(id => is_witness(characters, undo, id, change.tile))
  }
}

proof fn doors_are_right(
  was: Dungeon,
  now: Dungeon,
  undo: Patch,
  doors: [Tile],
  changes: [DoorChange],
) {
  require is_patch_between(undo, now.characters, was.characters), is_row_by_row(doors)
  require every tile: Tile {
    now.grid.is_open(tile) == (was.grid.is_open(tile) != doors.has(tile))
  }

  require every id, character in was.characters {
    undo.has(id) or not lights_any(character.view, doors)
  }

  require lists_witnesses(changes, now.characters, undo, now.grid, doors, now.roster())
  claim reports_doors(changes, was, now)

  was.views_are_fresh()
  now.views_are_fresh()
  prove every door in doors {
    every id: Id {
      is_witness(now.characters, undo, id, door)
        == (was.is_visible(id, door) or now.is_visible(id, door))
    }
  }
}
