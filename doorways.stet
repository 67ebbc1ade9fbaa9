// Tells who may be in a door's way, without a pass over all of the characters for each door.

part of sightlines

type Watched = every_tile | only(Set<Tile>)

type Doorways {
  watched: Watched,
  // Those who have stood on a watched tile since the turn began, or since it last closed.
  visitors: Map<Tile, List<Id>> = Map(),
}

// With more closings than this for each character, it's quicker to note where everyone stands than
// to list the doors. The two measured level at about 4 when nobody moved. This is twice that, since
// watching every tile also means noting every step.
const closings_per_character = 8

// Who's standing on each door that some actions try to close.
fn Dungeon.doorways(self, actions: [Action]) -> Doorways {
  claim result.are_watching_all(actions)
  claim every id, character in @characters { result.know_of(id, character.position) }

  closings = actions.count(action => action is :set_door(_, false))
  if closings == 0 { return Doorways { watched: :only(Set()) } }

  has_many_doors = closings / closings_per_character > @characters.size
  var doorways = Doorways {
    watched: if has_many_doors { :every_tile } else { :only(doors_closed_by(actions)) },
  }

  for id, character in @characters { doorways.note(id, character.position) }
  doorways
}

fn doors_closed_by(actions: [Action]) -> Set<Tile> {
  claim every action in actions {
    if action is :set_door(door, false) { result.has(door) }
  }

  var doors = Set<Tile>()
  for action in actions {
    if action is :set_door(door, false) { doors.add(door) }
  }

  doors
}

fn Doorways.are_watching(self, tile: Tile) -> Bool {
  match @watched {
    :every_tile => true
    :only(tiles) => tiles.has(tile)
  }
}

fn Doorways.note(edit self, id: Id, tile: Tile) {
  if @are_watching(tile) { @visitors.get_or_insert(tile, []).push(id) }
}

// A door that has closed has nobody on it, so its visitors needn't be checked again.
fn Doorways.forget(edit self, door: Tile) { @visitors.swap_remove(door) }
