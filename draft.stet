// Tries a turn's actions without touching the dungeon.

part of sightlines

// What some actions would change. All else is as the dungeon has it.
type Draft {
  // Where each character that they name ends up, or none if she's off the map.
  places: Map<Id, Tile?> = Map(),
  // Whether each door that they name ends up open.
  doors: Map<Tile, Bool> = Map(),
}

fn Dungeon.draft(self, actions: [Action]) -> Draft fails Refusal {
  claim if succeeds {
    @allows(actions) and result.follows(self, actions) and result.is_sound(self)
  }

  claim if fails refusal { @refuses(actions, refusal) }

  var draft = Draft {}
  for place, action in actions {
    invariant @allows(actions[..place])
      and draft.follows(self, actions[..place])
      and draft.is_sound(self)

    proof draft.objects_rightly(self, actions[..place], action)
    if draft.objection(self, action) is some(problem) { fail Refusal { problem, place } }
    draft.record(action)
  }

  draft
}

fn Draft.record(edit self, action: Action) {
  match action {
    :add(id, position) | :move(id, position) => @places[id] = position
    :remove(id) => @places[id] = none
    :set_door(door, is_open) => @doors[door] = is_open
  }
}

// Why an action can't come next, if it can't.
fn Draft.objection(self, dungeon: Dungeon, action: Action) -> Problem? {
  match action {
    :add(id, _) if @has(dungeon, id) => :id_in_use
    :move(id, _) | :remove(id) if not @has(dungeon, id) => :unknown_character
    :add(_, tile) | :move(_, tile) | :set_door(tile, _) if not dungeon.grid.contains(tile) =>
      :off_map
    :add(_, tile) | :move(_, tile) if not @is_open(dungeon, tile) => :blocked
    :set_door(door, false) if @is_open(dungeon, door) and @is_occupied(dungeon, door) => :occupied
    else => none
  }
}

fn Draft.has(self, dungeon: Dungeon, id: Id) -> Bool {
  if @places.get(id) is some(place) { place is not none } else { dungeon.characters.has(id) }
}

fn Draft.removes(self, id: Id) -> Bool { @places.get(id) is some(place) and place is none }

fn Draft.is_open(self, dungeon: Dungeon, tile: Tile) -> Bool {
  @doors.get(tile) else dungeon.grid.is_open(tile)
}

fn Draft.is_occupied(self, dungeon: Dungeon, tile: Tile) -> Bool {
  @places.any((_, place) => place == tile)
    or dungeon.characters.any((id, character) => character.position == tile and not @places.has(id))
}

// The doors that don't end up as they are on this map, row by row.
fn Draft.changed_doors(self, map: Grid) -> List<Tile> {
  claim every tile: Tile {
    result.has(tile) == (@doors.get(tile) is some(is_open) and is_open != map.is_open(tile))
  }

  claim is_row_by_row(result)

  @doors.keys()
    .filter(door => @doors.get(door) != map.is_open(door))
    .sorted_by(door => (door.y, door.x))
}
