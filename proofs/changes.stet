// Why the changes between stored views are the reports that the engine should get.

part of sightlines

// Whether a change is the difference between two stored views.
spec fn ViewChange.is_between(self, was: View, now: View) -> Bool {
  opaque

  every tile: Tile {
    @entered.has(tile) == (now.has(tile) and not was.has(tile))
      and @left.has(tile) == (was.has(tile) and not now.has(tile))
  }
}

spec fn show_the_same(was: View, now: View) -> Bool {
  opaque

  every tile: Tile { was.has(tile) == now.has(tile) }
}

// `reports_all` for some of the characters, in terms of the stored views.
spec fn lists_changes(
  changes: [ViewChange],
  was: Map<Id, Character>,
  now: Map<Id, Character>,
  ids: [Id],
) -> Bool {
  (every change in changes {
    change.is_between(view_of(was.get(change.character)), view_of(now.get(change.character)))
      and not change.is_empty()
  })
    and every id in ids {
      (any change in changes { change.character == id })
        or show_the_same(view_of(was.get(id)), view_of(now.get(id)))
    }
}

// Since the changes follow an order, nobody has two of them.
proof fn changes_are_right(was: Dungeon, now: Dungeon, changes: [ViewChange], order: [Id]) {
  require lists_changes(changes, was.characters, now.characters, order),
    follow_roster(changes, order)
  require every id: Id {
    if was.characters.has(id) or now.characters.has(id) { order.has(id) }
  }

  claim reports_all(changes, was, now)

  was.views_are_fresh()
  now.views_are_fresh()
}
