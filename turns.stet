// Plays a whole turn. Its actions are tried on a draft first, so that a refusal changes nothing and
// no view is worked out partway through.

part of sightlines

// Each action follows the rules of the call that has its name.
pub type Action = add(Id, Tile) | move(Id, Tile) | remove(Id) | set_door(Tile, Bool)

// Why a turn was refused, and the place of the action that was at fault, counting from 0.
pub data Refusal { problem: Problem, place: Int }

// How the dungeon after a turn differs from the one before it.
pub data TurnReport {
  // In the order of the characters after the turn, and then of those who have gone.
  views: List<ViewChange>,
}

// Carries out all of the actions in order, or none of them.
export fn Dungeon.play(edit self, actions: [Action]) -> TurnReport fails Refusal {
  draft = @draft(actions)
  doors = draft.changed_doors(@grid)
  gone = @characters.keys().filter(id => draft.removes(id))

  for door in doors { @grid.set_open(door, not @grid.is_open(door)) }
  patch = look_again(places_to_look_from(@characters, draft, doors), @grid, @range)
  undo = apply(edit @characters, patch, actions)

  TurnReport { views: view_changes(@characters, undo, @characters.keys() + gone) }
}

// Where the turn leaves each character whose view may have changed, or none if she's off the map.
fn places_to_look_from(
  characters: Map<Id, Character>,
  draft: Draft,
  doors: [Tile],
) -> Map<Id, Tile?> {
  var places = copy draft.places
  for id, character in characters {
    if doors.any(door => character.view.depends_on(door)) and not draft.places.has(id) {
      places[id] = character.position
    }
  }

  places
}

// Works out one view for each of these characters who's on the map.
fn look_again(places: Map<Id, Tile?>, map: Grid, range: Range) -> Patch {
  var patch = Patch()
  for id, place in places {
    patch[id] = place.map(position => Character { position, view: View(map, position, range) })
  }

  patch
}

// Reports each view that differs from what it was, in the order given.
fn view_changes(characters: Map<Id, Character>, undo: Patch, order: [Id]) -> List<ViewChange> {
  var changes = List<ViewChange>()
  for id in order {
    earlier = undo.get(id) else continue
    change = ViewChange {
      character: id,
      entered: seen_only_by(characters.get(id), earlier),
      left: seen_only_by(earlier, characters.get(id)),
    }

    if not change.is_empty() { changes.push(change) }
  }

  changes
}

// The tiles that one sees and the other doesn't. Someone who isn't on the map sees nothing.
fn seen_only_by(one: read Character?, other: read Character?) -> List<Tile> {
  viewer = one else return []
  if other is some(rival) { viewer.view.without(rival.view) } else { viewer.view.list() }
}
