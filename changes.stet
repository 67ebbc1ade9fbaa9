// Works out how views have changed, for single calls and for turns.

part of sightlines

// Every report of a view is made here.
fn ViewChange.between(character: Id, was: View, now: View) -> ViewChange {
  claim result.character == character and result.is_between(was, now) and result.is_in_order()
  claim if result.is_empty() { show_the_same(was, now) }

  ViewChange { character, entered: now.without(was), left: was.without(now) }
}

fn ViewChange.is_empty(self) -> Bool { @entered.is_empty() and @left.is_empty() }

// Works out again just the views that depend on a door, and reports those that changed.
fn refresh_views(edit characters: Map<Id, Character>, map: Grid, door: Tile) -> List<ViewChange> {
  proved require every _, character in characters {
    map.contains(character.position)
      and (character.view.depends_on(door)
        or character.view.is_fresh(map, character.position, character.range))
  }

  claim every id: Id {
    characters.get(id)?.position == (old characters).get(id)?.position
      and characters.get(id)?.range == (old characters).get(id)?.range
  }

  claim every _, character in characters {
    character.view.is_fresh(map, character.position, character.range)
  }

  claim lists_changes(result, old characters, characters, characters.keys())
  claim every change in result { change.is_in_order() }

  claim characters.keys() == (old characters).keys() and follow_roster(result, characters.keys())
  claim shadowcast.cast.calls.size
    <= (old characters).values().count(character => character.view.depends_on(door))

  var changes = List<ViewChange>()
  for id, edit character in characters {
    invariant every other: Id {
      characters.get(other)?.position == (old characters).get(other)?.position
        and characters.get(other)?.range == (old characters).get(other)?.range
    }

    invariant every other, standing in characters {
      if _rest.has(other) {
        identical(standing, (old characters)[other])
      } else {
        standing.view.is_fresh(map, standing.position, standing.range)
      }
    }

    invariant every change in changes { not _rest.has(change.character) }
    invariant follow_roster(changes, (old characters).keys()) and every change in changes {
      index_in((old characters).keys(), change.character) < characters.size - _rest.size()
    }

    invariant lists_changes(changes, old characters, characters, (old characters).keys())
    invariant shadowcast.cast.calls.size
      <= (old characters).values()[..characters.size - _rest.size()]
        .count(done => done.view.depends_on(door))

    if not character.view.depends_on(door) { continue }

    change = character.refresh_view(id, map)
    prove change.is_between((old characters)[id].view, character.view)
    if not change.is_empty() { changes.push(change) }
  }

  changes
}

// Reports each view that a turn has changed, in the order given.
fn view_changes(
  characters: Map<Id, Character>,
  undo: Patch,
  order: [Id],
  was: ProofOnly<Map<Id, Character>>,
) -> List<ViewChange> {
  proved require order.all_distinct(id => id) and is_patch_between(undo, characters, was)
  claim lists_changes(result, was, characters, order)
  claim follow_roster(result, order)
  claim every change in result { change.is_in_order() }

  var changes = List<ViewChange>()
  for at, id in order {
    invariant lists_changes(changes, was, characters, order[..at])
    invariant follow_roster(changes, order)
      and every change in changes { index_in(order, change.character) < at }

    prove index_in(order, id) == at
    earlier = undo.get(id) else continue
    change = ViewChange.between(id, view_of(earlier), view_of(characters.get(id)))
    if not change.is_empty() { changes.push(change) }
  }

  changes
}
