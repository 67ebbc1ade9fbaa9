// Holds the characters on both sides of a turn, without copying those that it leaves alone.

part of sightlines

// What replaces some of the characters. An entry of none takes one off the map.
type Patch = Map<Id, Character?>

// A character as she would be after a patch.
fn patched(patch: Patch, characters: Map<Id, Character>, id: Id) -> read Character? {
  if patch.get(id) is some(entry) { entry } else { characters.get(id) }
}

// Whether a patch turns one set of characters into another.
spec fn is_patch_between(patch: Patch, from: Map<Id, Character>, to: Map<Id, Character>) -> Bool {
  every id: Id { identical(patched(patch, from, id), to.get(id)) }
}

// Applies the patch that some actions led to, and returns the one that undoes it.
fn apply(edit characters: Map<Id, Character>, take patch: Patch, actions: [Action]) -> Patch {
  proved require every id: Id {
    if is_named(id, actions) { patch.has(id) }
  }

  proved require every id: Id {
    if patch.get(id) is some(entry) {
      (entry is none) == (position_after(characters.get(id)?.position, actions, id) is none)
    }
  }

  claim characters.keys() == roster_after((old characters).keys(), actions)
  claim every id: Id {
    identical(characters.get(id), patched(old patch, old characters, id))
  }

  claim every id: Id { result.has(id) == (old patch).has(id) }
  claim every id: Id {
    identical(patched(result, characters, id), (old characters).get(id))
  }

  undo = take_out(edit characters, patch)
  reorder(edit characters, actions)
  put_in(edit characters, patch)
  undo
}

// Returns the characters that a patch replaces, and leaves stand-ins to keep the order.
fn take_out(edit characters: Map<Id, Character>, patch: Patch) -> Patch {
  claim characters.keys() == (old characters).keys()
  claim every id: Id {
    characters.get(id)?.position == (old characters).get(id)?.position
  }

  claim every id: Id { result.has(id) == patch.has(id) }
  claim every id: Id {
    identical(patched(result, characters, id), (old characters).get(id))
  }

  var undo = Patch()
  for id, _ in patch {
    invariant characters.keys() == (old characters).keys()
    invariant every other: Id {
      characters.get(other)?.position == (old characters).get(other)?.position
    }

    invariant every other: Id {
      undo.has(other) == (patch.has(other) and not _rest.has(other))
    }

    invariant every other: Id {
      identical(patched(undo, characters, other), (old characters).get(other))
    }

    undo[id] = if characters.get(id)?.position is some(position) {
      characters.put(id, Character.stand_in(position))
    } else {
      none
    }
  }

  undo
}

// Makes each arrival and removal, since even someone who doesn't stay can change the order.
fn reorder(edit characters: Map<Id, Character>, actions: [Action]) {
  claim characters.keys() == roster_after((old characters).keys(), actions)
  claim every id: Id {
    characters.has(id)
      == (position_after((old characters).get(id)?.position, actions, id) is not none)
  }

  claim every id: Id {
    is_named(id, actions) or identical(characters.get(id), (old characters).get(id))
  }

  for at, action in actions {
    invariant characters.keys() == roster_after((old characters).keys(), actions[..at])
    invariant every id: Id {
      characters.has(id)
        == (position_after((old characters).get(id)?.position, actions[..at], id) is not none)
    }

    invariant every id: Id {
      is_named(id, actions) or identical(characters.get(id), (old characters).get(id))
    }

    if action is :add(id, position) { characters[id] = Character.stand_in(position) }
    if action is :remove(id) { characters.swap_remove(id) }
  }
}

// Replaces the stand-ins with a patch's characters.
fn put_in(edit characters: Map<Id, Character>, take patch: Patch) {
  proved require every id, entry in patch { characters.has(id) == (entry is not none) }
  claim characters.keys() == (old characters).keys()
  claim every id: Id {
    identical(characters.get(id), patched(old patch, old characters, id))
  }

  for at, (id, entry) in take patch.into_list() {
    invariant characters.keys() == (old characters).keys()
    invariant every other: Id {
      identical(
        characters.get(other),
        if (old patch).position(other) is some(done) and done < at {
          patched(old patch, old characters, other)
        } else {
          (old characters).get(other)
        },
      )
    }

    if take entry is some(character) { characters[id] = character }
  }
}

fn Character.stand_in(position: Tile) -> Character {
  Character { position, range: 0, view: View.empty() }
}
