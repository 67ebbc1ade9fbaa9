// The terms and lemmas that the proofs of a turn use.

part of sightlines

spec fn Action.names(self, id: Id) -> Bool {
  match self {
    :add(who, _) | :move(who, _) | :remove(who) | :set_range(who, _) => who == id
    :set_door(_, _) => false
  }
}

spec fn is_named(id: Id, actions: [Action]) -> Bool {
  any action in actions { action.names(id) }
}

spec fn Draft.position_of(self, dungeon: Dungeon, id: Id) -> Tile? {
  @viewpoint_of(dungeon, id)?.position
}

spec fn Draft.range_of(self, dungeon: Dungeon, id: Id) -> Int? { @viewpoint_of(dungeon, id)?.range }

// Whether a draft's doors are on the map, and everyone stands on an open tile of it.
spec fn Draft.is_sound(self, dungeon: Dungeon) -> Bool {
  (every tile: Tile {
    if @doors.has(tile) { dungeon.grid.contains(tile) }
  })
    and every id: Id {
      if @position_of(dungeon, id) is some(tile) { @is_open(dungeon, tile) }
    }
}

// Whether a draft holds what some actions would do to a dungeon.
spec fn Draft.follows(self, dungeon: Dungeon, actions: [Action]) -> Bool {
  (every id: Id {
    @position_of(dungeon, id) == dungeon.position_after(actions, id)
  })
    and (every id: Id { @range_of(dungeon, id) == dungeon.range_after(actions, id) })
    and (every tile: Tile {
      @is_open(dungeon, tile) == is_open_after(dungeon.grid, actions, tile)
    })
    and every id: Id { @viewpoints.has(id) == is_named(id, actions) }
}

spec fn Doorways.are_watching_all(self, actions: [Action]) -> Bool {
  every action in actions {
    if action is :set_door(door, false) { @are_watching(door) }
  }
}

spec fn Doorways.know_of(self, id: Id, tile: Tile) -> Bool {
  if @are_watching(tile) { @visitors.get(tile) is some(ids) and ids.has(id) }
}

// Whether each list of visitors has everyone who's standing on its door.
spec fn Draft.knows_visitors(self, dungeon: Dungeon) -> Bool {
  every id: Id {
    if @position_of(dungeon, id) is some(tile) { @doorways.know_of(id, tile) }
  }
}

proof fn Draft.objects_rightly(self, dungeon: Dungeon, done: [Action], action: Action) {
  require @follows(dungeon, done), @is_sound(dungeon), @knows_visitors(dungeon)
  require if action is :set_door(door, false) { @doorways.are_watching(door) }
  claim @objection(dungeon, action) == dungeon.objection(done, action)
}

spec fn lights_any(view: View, doors: [Tile]) -> Bool {
  any door in doors { view.depends_on(door) }
}

spec fn lists_viewpoints(
  viewpoints: Map<Id, Viewpoint?>,
  characters: Map<Id, Character>,
  draft: Draft,
  doors: [Tile],
) -> Bool {
  every id: Id {
    viewpoints.get(id) == viewpoint_to_recompute(characters, draft, doors, id)
  }
}

// It's none for someone whose view can stay as it is.
spec fn viewpoint_to_recompute(
  characters: Map<Id, Character>,
  draft: Draft,
  doors: [Tile],
  id: Id,
) -> Viewpoint?? {
  if draft.viewpoints.has(id) { return draft.viewpoints.get(id) }
  character = try characters.get(id)
  if lights_any(character.view, doors) { some(some(character.viewpoint())) } else { none }
}

// The rule that a Dungeon keeps for each of its characters.
spec fn is_sound(character: Character, map: Grid) -> Bool {
  map.is_open_at(character.position.x, character.position.y)
    and character.view.is_fresh(map, character.position, character.range)
}

spec fn is_built_from(patch: Patch, viewpoints: Map<Id, Viewpoint?>, map: Grid) -> Bool {
  every id: Id { has_entry_for(patch, viewpoints, map, id) }
}

spec fn has_entry_for(patch: Patch, viewpoints: Map<Id, Viewpoint?>, map: Grid, id: Id) -> Bool {
  patch.has(id) == viewpoints.has(id)
    and if patch.get(id) is some(entry) and viewpoints.get(id) is some(wanted) {
      entry?.viewpoint() == wanted and if entry is some(character) { is_sound(character, map) }
    }
}

// With the patch, everyone is as the draft says, and has a fresh view of the new map.
proof fn patch_is_right(
  was: Dungeon,
  draft: Draft,
  doors: [Tile],
  map: Grid,
  viewpoints: Map<Id, Viewpoint?>,
  patch: Patch,
) {
  require map.width == was.grid.width, map.height == was.grid.height
  require every tile: Tile {
    map.is_open(tile) == (was.grid.is_open(tile) != doors.has(tile))
  }

  require lists_viewpoints(viewpoints, was.characters, draft, doors),
    is_built_from(patch, viewpoints, map)
  claim every id: Id {
    patched(patch, was.characters, id)?.viewpoint() == draft.viewpoint_of(was, id)
  }

  claim every id: Id {
    if patched(patch, was.characters, id) is some(character) { is_sound(character, map) }
  } by {
    if not patch.has(id) and was.characters.get(id) is some(character) {
      character.view.stays_fresh(was.grid, map, character.position, character.range)
    }
  }
}

// Whether a patch turns one set of characters into another.
spec fn is_patch_between(patch: Patch, from: Map<Id, Character>, to: Map<Id, Character>) -> Bool {
  every id: Id { identical(patched(patch, from, id), to.get(id)) }
}

spec fn would_see(patch: Patch, characters: Map<Id, Character>, id: Id, other: Id) -> Bool {
  can_see(patched(patch, characters, id), patched(patch, characters, other))
}

// Whether someone sees one of a patch's characters, and wouldn't after it.
spec fn sees_only_without(patch: Patch, characters: Map<Id, Character>, id: Id, other: Id) -> Bool {
  patch.has(other)
    and can_see(characters.get(id), characters.get(other))
    and not would_see(patch, characters, id, other)
}

spec fn is_in_sight_only_without(patch: Patch, characters: Map<Id, Character>, pair: Pair) -> Bool {
  pair.first < pair.second
    and (sees_only_without(patch, characters, pair.first, pair.second)
      or sees_only_without(patch, characters, pair.second, pair.first))
}

proof fn pairs_are_right(from: Dungeon, to: Dungeon, patch: Patch, pairs: [Pair]) {
  require is_patch_between(patch, from.characters, to.characters), is_ascending(pairs)
  require every pair: Pair {
    pairs.has(pair) == is_in_sight_only_without(patch, from.characters, pair)
  }

  claim lists_meetings(pairs, to, from)

  from.views_tell_who_sees_whom()
  to.views_tell_who_sees_whom()
}

proof fn tally_is_kept(was: Dungeon, now: Dungeon, met: [Pair], parted: [Pair]) {
  require lists_meetings(met, was, now), lists_meetings(parted, now, was)
  claim keeps_tally(met, parted, was, now)

  // A pair is only listed one way round, which is enough since sight is mutual before and after.
  was.sight_is_mutual()
  now.sight_is_mutual()
  has_no_repeats(met)
  has_no_repeats(parted)
}

proof fn has_no_repeats(pairs: [Pair]) {
  require is_ascending(pairs)
  claim every pair: Pair { pairs.count_of(pair) == Int(pairs.has(pair)) }
}

spec fn is_witness(characters: Map<Id, Character>, undo: Patch, id: Id, door: Tile) -> Bool {
  undo.get(id) is some(earlier)
    and (view_of(earlier).has(door) or view_of(characters.get(id)).has(door))
}

// `reports_doors` for some of the characters, in terms of the stored views.
spec fn lists_witnesses(
  changes: [DoorChange],
  characters: Map<Id, Character>,
  undo: Patch,
  map: Grid,
  doors: [Tile],
  ids: [Id],
) -> Bool {
  changes.size == doors.size and every at, change in changes {
    change.tile == doors[at]
      and change.is_open == map.is_open(change.tile)
      and change.witnesses == ids.filter(id => is_witness(characters, undo, id, change.tile))
  }
}

proof fn doors_are_right(
  was: Dungeon,
  now: Dungeon,
  undo: Patch,
  doors: [Tile],
  changes: [DoorChange],
) {
  require is_patch_between(undo, now.characters, was.characters), is_row_by_row(doors)
  require every tile: Tile {
    now.grid.is_open(tile) == (was.grid.is_open(tile) != doors.has(tile))
  }

  require every id, character in was.characters {
    undo.has(id) or not lights_any(character.view, doors)
  }

  require lists_witnesses(changes, now.characters, undo, now.grid, doors, now.roster())
  claim reports_doors(changes, was, now)

  was.views_are_fresh()
  now.views_are_fresh()
  prove every door in doors {
    every id: Id {
      is_witness(now.characters, undo, id, door)
        == (was.is_visible(id, door) or now.is_visible(id, door))
    }
  }
}

proof fn recomputes_only_where_needed(
  was: Dungeon,
  actions: [Action],
  draft: Draft,
  doors: [Tile],
  viewpoints: Map<Id, Viewpoint?>,
) {
  require draft.follows(was, actions), lists_viewpoints(viewpoints, was.characters, draft, doors)
  require every door in doors { draft.is_open(was, door) != was.grid.is_open(door) }
  claim every id, entry in viewpoints { entry is none or was.may_need_view(actions, id) } by {
    stays_only_if_added_or_changed(was.position_of(id), actions, id)
  }
}

proof fn stays_only_if_added_or_changed(start: Tile?, actions: [Action], id: Id) {
  claim if is_named(id, actions) and position_after(start, actions, id) is not none {
    any action in actions {
      action is :add(who, _) | :move(who, _) | :set_range(who, _) and who == id
    }
  }
}
