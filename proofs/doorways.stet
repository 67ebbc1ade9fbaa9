// The terms that say that the doorways know of everyone who's in a door's way.

part of sightlines

spec fn Doorways.are_watching_all(self, actions: [Action]) -> Bool {
  every action in actions {
    if action is :set_door(door, false) { @are_watching(door) }
  }
}

spec fn Doorways.know_of(self, id: Id, tile: Tile) -> Bool {
  if @are_watching(tile) { @visitors.get(tile) is some(ids) and ids.has(id) }
}

// Whether each list of visitors has everyone who's standing on its door.
spec fn Draft.knows_visitors(self, dungeon: Dungeon) -> Bool {
  every id: Id {
    if @position_of(dungeon, id) is some(tile) { @doorways.know_of(id, tile) }
  }
}
