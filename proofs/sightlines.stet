// The terms and the lemmas that the proofs of a Dungeon's methods use.

part of sightlines

// Whether a change is the difference between two stored views.
spec fn ViewChange.leads(self, was: View, now: View) -> Bool {
  opaque
  every tile: Tile {
    @entered.has(tile) == (now.has(tile) and not was.has(tile))
      and @left.has(tile) == (was.has(tile) and not now.has(tile))
  }
}

spec fn looks_the_same(was: View, now: View) -> Bool {
  opaque
  every tile: Tile { was.has(tile) == now.has(tile) }
}

// `reports_all`, in terms of the stored views.
spec fn lists_changes(
  changes: [ViewChange],
  was: Map<Id, Character>,
  now: Map<Id, Character>,
) -> Bool {
  (every change in changes {
    was.get(change.character) is some(a)
      and now.get(change.character) is some(b)
      and change.leads(a.view, b.view)
      and not change.is_empty()
  })
    and (every j in 0..changes.size {
      every i in 0..j { changes[i].character != changes[j].character }
    })
    and every id, b in now {
      (any change in changes { change.character == id })
        or (was.get(id) is some(a) and looks_the_same(a.view, b.view))
    }
}

proof fn changes_are_right(was: Dungeon, now: Dungeon, changes: [ViewChange]) {
  require lists_changes(changes, was.characters, now.characters)
  require every id: Id { now.characters.has(id) == was.characters.has(id) }
  claim reports_all(changes, was, now)

  was.views_are_fresh()
  now.views_are_fresh()
}

proof fn Dungeon.sight_is_mutual(self) {
  claim every a: Id {
    every b: Id { @see_each_other(a, b) == @see_each_other(b, a) }
  } by {
    if @characters.get(a) is some(one) and @characters.get(b) is some(other) {
      sight.sight_is_mutual(@grid, min(one.range, other.range), one.position, other.position)
    }
  }
}

proof fn Dungeon.views_tell_who_sees_whom(self) {
  claim every a: Id {
    every b: Id {
      if @characters.get(a) is some(one) and @characters.get(b) is some(other) {
        one.sees(other) == @see_each_other(a, b)
          and one.sees(other) == (@sees_tile_of(a, b) and @sees_tile_of(b, a))
      }
    }
  } by {
    if @characters.get(a) is some(one) and @characters.get(b) is some(other) {
      sight.sight_is_mutual(@grid, one.range, one.position, other.position)
    }
  }
}
