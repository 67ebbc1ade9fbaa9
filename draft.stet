// Tries a turn's actions without touching the dungeon.

part of sightlines

// What some actions would change. All else is as the dungeon has it.
type Draft {
  // How each character that they name ends up, or none if she's off the map.
  viewpoints: Map<Id, Viewpoint?> = Map(),
  // Whether each door that they name ends up open.
  doors: Map<Tile, Bool> = Map(),
  doorways: Doorways,
}

fn Dungeon.draft(self, actions: [Action]) -> Draft fails Refusal {
  claim if succeeds {
    @allows(actions) and result.follows(self, actions) and result.is_sound(self)
  }

  claim if fails refusal { @refuses(actions, refusal) }

  var draft = Draft { doorways: @doorways(actions) }
  for place, action in actions {
    invariant @allows(actions[..place])
      and draft.follows(self, actions[..place])
      and draft.is_sound(self)
    invariant draft.knows_visitors(self) and draft.doorways.are_watching_all(actions)

    proof draft.objects_rightly(self, actions[..place], action)
    if draft.objection(self, action) is some(problem) { fail Refusal { problem, place } }
    draft.record(self, action)
  }

  draft
}

fn Draft.record(edit self, dungeon: Dungeon, action: Action) {
  proved require if action is :set_range(_, range) { Range.of(range) is not none }

  match action {
    :add(id, position) => {
      @viewpoints[id] = Viewpoint { position, range: dungeon.range }
      @doorways.note(id, position)
    }
    :move(id, position) => {
      @viewpoints[id] = @viewpoint_of(dungeon, id).map(was => Viewpoint { ..was, position })
      @doorways.note(id, position)
    }
    :remove(id) => @viewpoints[id] = none
    :set_door(door, is_open) => {
      @doors[door] = is_open
      if not is_open { @doorways.forget(door) }
    }
    :set_range(id, range) =>
      @viewpoints[id] = @viewpoint_of(dungeon, id).map(was => Viewpoint { ..was, range })
  }
}

// Why an action can't come next, if it can't.
fn Draft.objection(self, dungeon: Dungeon, action: Action) -> Problem? {
  proved require @knows_visitors(dungeon)
  proved require if action is :set_door(door, false) { @doorways.are_watching(door) }

  match action {
    :add(id, _) if @has(dungeon, id) => :id_in_use
    :move(id, _) | :remove(id) | :set_range(id, _) if not @has(dungeon, id) => :unknown_character
    :add(_, tile) | :move(_, tile) | :set_door(tile, _) if not dungeon.grid.contains(tile) =>
      :off_map
    :add(_, tile) | :move(_, tile) if not @is_open(dungeon, tile) => :blocked
    :set_door(door, false) if @is_open(dungeon, door) and @is_occupied(dungeon, door) => :occupied
    :set_range(_, range) if Range.of(range) is none => :bad_range
    else => none
  }
}

fn Draft.viewpoint_of(self, dungeon: Dungeon, id: Id) -> Viewpoint? {
  if @viewpoints.get(id) is some(entry) { entry } else { dungeon.characters.get(id)?.viewpoint() }
}

fn Draft.has(self, dungeon: Dungeon, id: Id) -> Bool { @viewpoint_of(dungeon, id) is not none }

fn Draft.removes(self, id: Id) -> Bool { @viewpoints.get(id) is some(entry) and entry is none }

// Those who were on the map and end up off it, in the order that they had.
fn Draft.departures(self, dungeon: Dungeon) -> List<Id> {
  claim result == dungeon.roster().filter(id => @removes(id))

  if @viewpoints.all((_, entry) => entry is not none) { return [] }
  dungeon.characters.keys().filter(id => @removes(id))
}

fn Draft.is_open(self, dungeon: Dungeon, tile: Tile) -> Bool {
  @doors.get(tile) else dungeon.grid.is_open(tile)
}

fn Draft.is_occupied(self, dungeon: Dungeon, tile: Tile) -> Bool {
  proved require @knows_visitors(dungeon) and @doorways.are_watching(tile)
  claim result == any id: Id { @position_of(dungeon, id) == tile }

  visitors = @doorways.visitors.get(tile) else return false
  visitors.any(id => @viewpoint_of(dungeon, id)?.position == tile)
}

// The doors that don't end up as they are on this map, row by row.
fn Draft.changed_doors(self, map: Grid) -> List<Tile> {
  claim every tile: Tile {
    result.has(tile) == (@doors.get(tile) is some(is_open) and is_open != map.is_open(tile))
  }

  claim is_row_by_row(result)

  @doors
    .filter_map((door, is_open) => if is_open != map.is_open(door) { some(door) } else { none })
    .sorted_by(door => (door.y, door.x))
}
