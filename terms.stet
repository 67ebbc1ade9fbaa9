// The terms that the public calls' claims are written in. None of this runs. replay.stet has those
// for what a list of actions would do.

part of sightlines

// ---- Where everyone is, and what they should see ----

spec fn Dungeon.position_of(self, id: Id) -> Tile? { @characters.get(id)?.position }

spec fn Dungeon.range_of(self, id: Id) -> Int? { @characters.get(id)?.range }

// Everyone's ids, in the order that they're reported in.
spec fn Dungeon.roster(self) -> [Id] { @characters.keys() }

// What a character should see. This goes by the map as it is now, and not by her stored view.
spec fn Dungeon.is_visible(self, id: Id, tile: Tile) -> Bool {
  @characters.get(id) is some(viewer)
    and sight.is_visible(@grid, viewer.position, viewer.range, tile)
}

spec fn Dungeon.sees_tile_of(self, viewer: Id, target: Id) -> Bool {
  @position_of(target) is some(tile) and @is_visible(viewer, tile)
}

// Whether two characters should see each other. The shorter of their ranges decides. This only
// looks from the viewer's side, so that it takes a proof to swap the two.
spec fn Dungeon.see_each_other(self, viewer: Id, target: Id) -> Bool {
  @characters.get(viewer) is some(a)
    and @characters.get(target) is some(b)
    and sight.is_visible(@grid, a.position, min(a.range, b.range), b.position)
}

spec fn Dungeon.is_on_map(self, tile: Tile) -> Bool {
  0 <= tile.x < @grid.width and 0 <= tile.y < @grid.height
}

// Whether a character is now at `position`, and everyone else is where they were.
spec fn Dungeon.has_given_position(self, was: Dungeon, id: Id, position: Tile?) -> Bool {
  every other: Id {
    @position_of(other) == if other == id { position } else { was.position_of(other) }
  }
}

// Whether a character now has `range`, and everyone else has the range that they had.
spec fn Dungeon.has_given_range(self, was: Dungeon, id: Id, range: Int?) -> Bool {
  every other: Id {
    @range_of(other) == if other == id { range } else { was.range_of(other) }
  }
}

// ---- Reports of views ----

// **The engine's picture never drifts.**
spec fn ViewChange.is_exact(self, was: Dungeon, now: Dungeon) -> Bool {
  every tile: Tile {
    @entered.has(tile)
        == (now.is_visible(@character, tile) and not was.is_visible(@character, tile))
      and @left.has(tile)
        == (was.is_visible(@character, tile) and not now.is_visible(@character, tile))
  }
}

spec fn ViewChange.is_in_order(self) -> Bool { is_row_by_row(@entered) and is_row_by_row(@left) }

// Whether reports are in the same order as their characters are in a roster.
spec fn follow_roster(changes: [ViewChange], roster: [Id]) -> Bool {
  opaque

  every j in 0..changes.size {
    every i in 0..j {
      index_in(roster, changes[i].character) < index_in(roster, changes[j].character)
    }
  }
}

spec fn index_in(roster: [Id], id: Id) -> Int { roster.find(id) else roster.size }

// Whether there's one exact report for each view that changed, and none for any other.
spec fn reports_all(changes: [ViewChange], was: Dungeon, now: Dungeon) -> Bool {
  (every change in changes {
    change.is_exact(was, now) and change.entered.size + change.left.size > 0
  })
    and (every j in 0..changes.size {
      every i in 0..j { changes[i].character != changes[j].character }
    })
    and every id: Id {
      (any change in changes { change.character == id })
        or every tile: Tile { now.is_visible(id, tile) == was.is_visible(id, tile) }
    }
}

// ---- The rest of a turn ----

spec fn is_ascending(pairs: [Pair]) -> Bool {
  opaque

  every j in 0..pairs.size {
    every i in 0..j {
      (pairs[i].first, pairs[i].second) < (pairs[j].first, pairs[j].second)
    }
  }
}

// Whether a list has just the pairs who see each other `now` and didn't before, in order and once
// each.
spec fn lists_meetings(pairs: [Pair], was: Dungeon, now: Dungeon) -> Bool {
  is_ascending(pairs) and every pair: Pair {
    pairs.has(pair)
      == (pair.first < pair.second
        and now.see_each_other(pair.first, pair.second)
        and not was.see_each_other(pair.first, pair.second))
  }
}

// An engine adds 1 each time it's told that two have met, and takes 1 away when they part. Its
// tally stays 1 while one sees the other and 0 while she doesn't, whichever of them it asks about.
spec fn keeps_tally(met: [Pair], parted: [Pair], was: Dungeon, now: Dungeon) -> Bool {
  opaque

  every a: Id {
    every b: Id {
      tally = Int(was.see_each_other(a, b)) + times_told(met, a, b)
      a == b or (tally <= 1 and tally - times_told(parted, a, b) == Int(now.see_each_other(a, b)))
    }
  }
}

spec fn times_told(pairs: [Pair], a: Id, b: Id) -> Int {
  pairs.count_of(Pair { first: a, second: b }) + pairs.count_of(Pair { first: b, second: a })
}

// Whether each tile that has opened or closed is listed, row by row, with all of its witnesses.
spec fn reports_doors(changes: [DoorChange], was: Dungeon, now: Dungeon) -> Bool {
  tiles = changes.map(change => change.tile)
  is_row_by_row(tiles)
    and (every tile: Tile {
      tiles.has(tile) == (now.grid.is_open(tile) != was.grid.is_open(tile))
    })
    and every change in changes {
      change.is_open == now.grid.is_open(change.tile)
        and change.witnesses == now.roster()
          .filter(id => was.is_visible(id, change.tile) or now.is_visible(id, change.tile))
    }
}

// Whether someone is added or moved, has her range set, or has light on a door that ends up
// changed.
spec fn Dungeon.may_need_view(self, actions: [Action], id: Id) -> Bool {
  opaque

  (any action in actions {
    action is :add(who, _) | :move(who, _) | :set_range(who, _) and who == id
  })
    or (@characters.get(id) is some(viewer) and any door: Tile {
      is_open_after(@grid, actions, door) != @grid.is_open(door)
        and sight.is_exposed(@grid, viewer.position, viewer.range, door)
    })
}
