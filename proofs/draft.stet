// Why a draft refuses just the actions that single calls would.

part of sightlines

spec fn Action.names(self, id: Id) -> Bool {
  match self {
    :add(who, _) | :move(who, _) | :remove(who) | :set_range(who, _) => who == id
    :set_door(_, _) => false
  }
}

spec fn is_named(id: Id, actions: [Action]) -> Bool {
  any action in actions { action.names(id) }
}

spec fn Draft.position_of(self, dungeon: Dungeon, id: Id) -> Tile? {
  @viewpoint_of(dungeon, id)?.position
}

spec fn Draft.range_of(self, dungeon: Dungeon, id: Id) -> Int? { @viewpoint_of(dungeon, id)?.range }

// Whether a draft's doors are on the map, and everyone stands on an open tile of it.
spec fn Draft.is_sound(self, dungeon: Dungeon) -> Bool {
  (every tile: Tile {
    if @doors.has(tile) { dungeon.grid.contains(tile) }
  })
    and every id: Id {
      if @position_of(dungeon, id) is some(tile) { @is_open(dungeon, tile) }
    }
}

// Whether a draft holds what some actions would do to a dungeon.
spec fn Draft.follows(self, dungeon: Dungeon, actions: [Action]) -> Bool {
  (every id: Id {
    @position_of(dungeon, id) == dungeon.position_after(actions, id)
  })
    and (every id: Id { @range_of(dungeon, id) == dungeon.range_after(actions, id) })
    and (every tile: Tile {
      @is_open(dungeon, tile) == is_open_after(dungeon.grid, actions, tile)
    })
    and every id: Id { @viewpoints.has(id) == is_named(id, actions) }
}

proof fn Draft.objects_rightly(self, dungeon: Dungeon, done: [Action], action: Action) {
  require @follows(dungeon, done), @is_sound(dungeon), @knows_visitors(dungeon)
  require if action is :set_door(door, false) { @doorways.are_watching(door) }
  claim @objection(dungeon, action) == dungeon.objection(done, action)
}
