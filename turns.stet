// Plays a whole turn. Its actions are tried on a draft first, so that a refusal changes nothing and
// no view is worked out partway through.

part of sightlines

// Each action follows the rules of the call that has its name.
pub type Action = add(Id, Tile) | move(Id, Tile) | remove(Id) | set_door(Tile, Bool)

// Why a turn was refused, and the place of the action that was at fault, counting from 0.
pub data Refusal { problem: Problem, place: Int }

// Two different characters, with the lower id first.
pub data Pair { first: Id, second: Id }

// A tile that has gone from closed to open, or the reverse. Its witnesses are those on the map who
// saw it before the turn or see it now, in the order of the characters.
pub data DoorChange { tile: Tile, is_open: Bool, witnesses: List<Id> }

// How the dungeon after a turn differs from the one before it.
pub data TurnReport {
  // In the order of the characters after the turn, and then of those who have gone.
  views: List<ViewChange>,
  // Those who see each other now and didn't before, by their first id and then their second.
  met: List<Pair>,
  // Those who saw each other before and don't now, in the same order.
  parted: List<Pair>,
  // Row by row.
  doors: List<DoorChange>,
}

// Carries out all of the actions in order, or none of them.
export fn Dungeon.play(edit self, actions: [Action]) -> TurnReport fails Refusal {
  // **A turn happens whole or not at all.**
  claim if fails refusal {
    (old self).refuses(actions, refusal) and identical(self, old self)
  }

  claim if succeeds {
    (old self).allows(actions) and @results_from(old self, actions)
  }

  // **The engine's picture never drifts.**
  claim if succeeds {
    reports_all(result.views, old self, self)
      and every change in result.views { change.is_in_order() }
  }

  claim if succeeds {
    follow_roster(
      result.views,
      @roster() + (old self).roster().filter(id => not @characters.has(id)),
    )
  }

  draft = @draft(actions)
  doors = draft.changed_doors(@grid)
  gone = @characters.keys().filter(id => draft.removes(id))

  swing(edit @grid, doors)
  places = places_to_look_from(@characters, draft, doors)
  patch = look_again(places, @grid, @range)
  proof patch_is_right(old self, draft, doors, @grid, places, patch)
  parted = pairs_parted_by(patch, @characters)
  undo = apply(edit @characters, patch, actions)

  prove gone == (old self).roster().filter(id => not @characters.has(id))
  order = @characters.keys() + gone
  views = view_changes(@characters, undo, order)
  proof views_are_right(old self, self, undo, order, views)

  TurnReport {
    views,
    // Those who have met are those who would part if the turn were undone.
    met: pairs_parted_by(undo, @characters),
    parted,
    doors: door_changes(@characters, undo, @grid, doors),
  }
}

// Opens each of these doors that's closed, and closes each that's open.
fn swing(edit map: Grid, doors: [Tile]) {
  proved require is_row_by_row(doors) and every door in doors { map.contains(door) }
  claim map.width == old map.width and map.height == old map.height
  claim every tile: Tile {
    map.is_open(tile) == ((old map).is_open(tile) != doors.has(tile))
  }

  for at, door in doors {
    invariant map.width == old map.width and map.height == old map.height
    invariant every tile: Tile {
      map.is_open(tile) == ((old map).is_open(tile) != doors[..at].has(tile))
    }

    map.set_open(door, not map.is_open(door))
  }
}

// Where the turn leaves each character whose view may have changed, or none if she's off the map.
fn places_to_look_from(
  characters: Map<Id, Character>,
  draft: Draft,
  doors: [Tile],
) -> Map<Id, Tile?> {
  claim lists_places(result, characters, draft, doors)

  var places = copy draft.places
  for id, character in characters {
    invariant every other: Id {
      places.get(other)
        == if _rest.has(other) {
          draft.places.get(other)
        } else {
          place_to_look_from(characters, draft, doors, other)
        }
    }

    if doors.any(door => character.view.depends_on(door)) and not draft.places.has(id) {
      places[id] = character.position
    }
  }

  places
}

// Works out one view for each of these characters who's on the map.
fn look_again(places: Map<Id, Tile?>, map: Grid, range: Range) -> Patch {
  proved require every _, place in places {
    if place is some(position) { map.is_open(position) }
  }

  claim looks_from(result, places, map, range)

  var patch = Patch()
  for id, place in places {
    patch[id] = place.map(position => Character { position, view: View(map, position, range) })
  }

  patch
}

// Reports each view that differs from what it was, in the order given.
fn view_changes(characters: Map<Id, Character>, undo: Patch, order: [Id]) -> List<ViewChange> {
  proved require order.all_distinct(id => id)
  claim lists_differences(result, characters, undo, order)
  claim follow_roster(result, order)
  claim every change in result { change.is_in_order() }

  var changes = List<ViewChange>()
  for at, id in order {
    invariant lists_differences(changes, characters, undo, order[..at])
    invariant follow_roster(changes, order)
      and every change in changes { place_in(order, change.character) < at }

    prove place_in(order, id) == at
    earlier = undo.get(id) else continue
    change = ViewChange {
      character: id,
      entered: seen_only_by(characters.get(id), earlier),
      left: seen_only_by(earlier, characters.get(id)),
    }

    if not change.is_empty() { changes.push(change) }
  }

  changes
}

// The tiles that one sees and the other doesn't. Someone who isn't on the map sees nothing.
fn seen_only_by(one: read Character?, other: read Character?) -> List<Tile> {
  claim every tile: Tile {
    result.has(tile) == (has_sight_of(one, tile) and not has_sight_of(other, tile))
  }

  claim is_row_by_row(result)

  viewer = one else return []
  if other is some(rival) { viewer.view.without(rival.view) } else { viewer.view.list() }
}

// The pairs who see each other now, and wouldn't after a patch. One of each has to be in the patch,
// and sight is mutual, so it's enough for everyone to look for those who are.
fn pairs_parted_by(patch: Patch, characters: Map<Id, Character>) -> List<Pair> {
  targets = patch.keys()
    .filter_map(id => (try characters.get(id)?.position, id))
    .sorted_by(((tile, _)) => (tile.y, tile.x))
  tiles = targets.map(((tile, _)) => tile)

  var pairs = List<Pair>()
  for id, character in characters {
    for at in character.view.find_in(tiles) {
      (_, other) = targets[at]
      if other != id and not would_see(patch, characters, id, other) {
        pairs.push(Pair { first: min(id, other), second: max(id, other) })
      }
    }
  }

  // If both are in the patch, each has found the other.
  pairs.sort_by(pair => (pair.first, pair.second))
  pairs.dedup()
  pairs
}

fn would_see(patch: Patch, characters: Map<Id, Character>, id: Id, other: Id) -> Bool {
  patched(patch, characters, id) is some(viewer)
    and patched(patch, characters, other) is some(target)
    and viewer.view.has(target.position)
}

// Reports each door with its witnesses. Anyone who saw one had light on it, so she's in the patch.
fn door_changes(
  characters: Map<Id, Character>,
  undo: Patch,
  map: Grid,
  doors: [Tile],
) -> List<DoorChange> {
  var changes = doors.map(tile => DoorChange { tile, is_open: map.is_open(tile), witnesses: [] })
  for id, character in characters {
    earlier = undo.get(id) else continue
    for edit change in changes {
      if has_sight_of(earlier, change.tile) or character.view.has(change.tile) {
        change.witnesses.push(id)
      }
    }
  }

  changes
}

fn has_sight_of(character: read Character?, tile: Tile) -> Bool {
  character is some(viewer) and viewer.view.has(tile)
}
