// What a list of actions would do, one call at a time. Claims use this, and none of it runs.

part of sightlines

// Where a character would be, if she started at `start`. It's none while she's off the map.
spec fn position_after(start: Tile?, actions: [Action], id: Id) -> Tile? {
  last = actions.last() else return start
  earlier = position_after(start, actions[..actions.size - 1], id)
  match last {
    :add(who, tile) if who == id => tile
    :move(who, tile) if who == id and earlier is not none => tile
    :remove(who) if who == id => none
    else => earlier
  }
}

// The range that a character would have, if she started with `start`. It's none while she's off the
// map, and `usual` each time that she's added.
spec fn range_after(start: Int?, usual: Int, actions: [Action], id: Id) -> Int? {
  last = actions.last() else return start
  earlier = range_after(start, usual, actions[..actions.size - 1], id)
  match last {
    :add(who, _) if who == id => usual
    :set_range(who, range) if who == id and earlier is not none => range
    :remove(who) if who == id => none
    else => earlier
  }
}

spec fn is_open_after(map: Grid, actions: [Action], tile: Tile) -> Bool {
  last = actions.last() else return map.is_open_at(tile.x, tile.y)
  match last {
    :set_door(door, is_open) if door == tile => is_open
    else => is_open_after(map, actions[..actions.size - 1], tile)
  }
}

// A newcomer comes last, and a removal moves the last one into the gap.
spec fn roster_after(roster: [Id], actions: [Action]) -> [Id] {
  last = actions.last() else return roster
  earlier = roster_after(roster, actions[..actions.size - 1])
  match last {
    :add(id, _) if not earlier.has(id) => earlier + [id]
    :remove(id) => roster_without(earlier, id)
    else => earlier
  }
}

spec fn roster_without(roster: [Id], id: Id) -> [Id] {
  gap = roster.find(id) else return roster
  roster.with_item_at(gap, roster[roster.size - 1])[..roster.size - 1]
}

spec fn Dungeon.position_after(self, actions: [Action], id: Id) -> Tile? {
  position_after(@position_of(id), actions, id)
}

spec fn Dungeon.range_after(self, actions: [Action], id: Id) -> Int? {
  range_after(@range_of(id), @range, actions, id)
}

// Why an action would be refused after those that are `done`, if it would.
spec fn Dungeon.objection(self, done: [Action], action: Action) -> Problem? {
  opaque

  match action {
    :add(id, _) if @position_after(done, id) is not none => :id_in_use
    :move(id, _) | :remove(id) | :set_range(id, _) if @position_after(done, id) is none =>
      :unknown_character
    :add(_, tile) | :move(_, tile) | :set_door(tile, _) if not @is_on_map(tile) => :off_map
    :add(_, tile) | :move(_, tile) if not is_open_after(@grid, done, tile) => :blocked
    :set_door(door, false) if any id: Id { @position_after(done, id) == door } => :occupied
    :set_range(_, range) if not (0 <= range < 1 << 31) => :bad_range
    else => none
  }
}

// Whether none of the actions would be refused.
spec fn Dungeon.allows(self, actions: [Action]) -> Bool {
  last = actions.last() else return true
  done = actions[..actions.size - 1]
  @allows(done) and @objection(done, last) is none
}

// Whether a refusal names the first action that would be refused, and its reason.
spec fn Dungeon.refuses(self, actions: [Action], refusal: Refusal) -> Bool {
  0 <= refusal.place < actions.size
    and @allows(actions[..refusal.place])
    and @objection(actions[..refusal.place], actions[refusal.place]) == refusal.problem
}

// Whether this is the dungeon that the actions lead to. Its views follow, since none is ever stale.
spec fn Dungeon.results_from(self, was: Dungeon, actions: [Action]) -> Bool {
  @grid.width == was.grid.width
    and @grid.height == was.grid.height
    and @range == was.range
    and (every tile: Tile {
      @grid.is_open_at(tile.x, tile.y) == is_open_after(was.grid, actions, tile)
    })
    and (every id: Id { @position_of(id) == was.position_after(actions, id) })
    and (every id: Id { @range_of(id) == was.range_after(actions, id) })
    and @roster() == roster_after(was.roster(), actions)
}
