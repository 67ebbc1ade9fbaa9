// Holds the characters on both sides of a turn, without copying those that it leaves alone.

part of sightlines

// What takes the place of some of the characters. An entry of none takes one off the map.
type Patch = Map<Id, Character?>

// A character as she would be after a patch.
fn patched(patch: Patch, characters: Map<Id, Character>, id: Id) -> read Character? {
  if patch.get(id) is some(entry) { entry } else { characters.get(id) }
}

// Applies the patch that some actions led to, and returns the one that leads back.
fn apply(edit characters: Map<Id, Character>, take patch: Patch, actions: [Action]) -> Patch {
  var undo = Patch()
  for id, _ in patch { undo[id] = take_out(edit characters, id) }

  // The order depends on each arrival and removal, even of someone who didn't stay.
  for action in actions {
    if action is :add(id, position) { characters[id] = Character.stand_in(position) }
    if action is :remove(id) { characters.swap_remove(id) }
  }

  for id, entry in take patch {
    if take entry is some(character) { characters[id] = character }
  }

  undo
}

// Returns a character, and leaves a stand-in to keep her place in the order.
fn take_out(edit characters: Map<Id, Character>, id: Id) -> Character? {
  position = try characters.get(id)?.position
  characters.put(id, Character.stand_in(position))
}

fn Character.stand_in(position: Tile) -> Character { Character { position, view: View.empty() } }
