// Why a turn's patch has every view that may have changed, and no other.

part of sightlines

spec fn lights_any(view: View, doors: [Tile]) -> Bool {
  any door in doors { view.depends_on(door) }
}

spec fn lists_viewpoints(
  viewpoints: Map<Id, Viewpoint?>,
  characters: Map<Id, Character>,
  draft: Draft,
  doors: [Tile],
) -> Bool {
  every id: Id {
    viewpoints.get(id) == viewpoint_to_recompute(characters, draft, doors, id)
  }
}

// It's none for someone whose view can stay as it is.
spec fn viewpoint_to_recompute(
  characters: Map<Id, Character>,
  draft: Draft,
  doors: [Tile],
  id: Id,
) -> Viewpoint?? {
  if draft.viewpoints.has(id) { return draft.viewpoints.get(id) }
  character = try characters.get(id)
  if lights_any(character.view, doors) { some(some(character.viewpoint())) } else { none }
}

// The rule that a Dungeon keeps for each of its characters.
spec fn is_sound(character: Character, map: Grid) -> Bool {
  map.is_open_at(character.position.x, character.position.y)
    and character.view.is_fresh(map, character.position, character.range)
}

spec fn is_built_from(patch: Patch, viewpoints: Map<Id, Viewpoint?>, map: Grid) -> Bool {
  every id: Id { has_entry_for(patch, viewpoints, map, id) }
}

spec fn has_entry_for(patch: Patch, viewpoints: Map<Id, Viewpoint?>, map: Grid, id: Id) -> Bool {
  patch.has(id) == viewpoints.has(id)
    and if patch.get(id) is some(entry) and viewpoints.get(id) is some(wanted) {
      entry?.viewpoint() == wanted and if entry is some(character) { is_sound(character, map) }
    }
}

// Each view that's worked out again may have changed, and all of the others are still fresh.
proof fn viewpoints_are_right(
  was: Dungeon,
  actions: [Action],
  draft: Draft,
  doors: [Tile],
  map: Grid,
  viewpoints: Map<Id, Viewpoint?>,
) {
  require draft.follows(was, actions), lists_viewpoints(viewpoints, was.characters, draft, doors)
  require every door in doors { draft.is_open(was, door) != was.grid.is_open(door) }
  require map.width == was.grid.width, map.height == was.grid.height
  require every tile: Tile {
    map.is_open(tile) == (was.grid.is_open(tile) != doors.has(tile))
  }

  claim every id, entry in viewpoints { entry is none or was.may_need_view(actions, id) } by {
    stays_only_if_added_or_changed(was.position_of(id), actions, id)
  }

  claim every id, character in was.characters {
    viewpoints.has(id) or is_sound(character, map)
  } by {
    if not viewpoints.has(id) {
      character.view.stays_fresh(was.grid, map, character.position, character.range)
    }
  }
}

proof fn stays_only_if_added_or_changed(start: Tile?, actions: [Action], id: Id) {
  claim if is_named(id, actions) and position_after(start, actions, id) is not none {
    any action in actions {
      action is :add(who, _) | :move(who, _) | :set_range(who, _) and who == id
    }
  }
}
