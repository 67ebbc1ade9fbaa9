// Plays a whole turn. Its actions are tried on a draft first, so that a refusal changes nothing and
// no view is worked out partway through.

part of sightlines

// Each action follows the rules of the call that has its name.
pub type Action =
  | add(Id, Tile)
  | move(Id, Tile)
  | remove(Id)
  | set_door(Tile, Bool)
  | set_range(Id, Int)

// Why a turn was refused, and the place of the action that was at fault, counting from 0.
pub data Refusal { problem: Problem, place: Int }

// Two different characters, with the lower id first.
pub data Pair { first: Id, second: Id }

// A tile that has gone from closed to open, or the reverse. Its witnesses are those on the map who
// saw it before the turn or see it now, in the order of the characters.
pub data DoorChange { tile: Tile, is_open: Bool, witnesses: List<Id> }

// How the dungeon after a turn differs from the one before it.
pub data TurnReport {
  // In the order of the characters after the turn, and then of those who have gone.
  views: List<ViewChange>,
  // Those who see each other now and didn't before, by their first id and then their second.
  met: List<Pair>,
  // Those who saw each other before and don't now, in the same order.
  parted: List<Pair>,
  // Row by row.
  doors: List<DoorChange>,
}

// Carries out all of the actions in order, or none of them.
export fn Dungeon.play(edit self, actions: [Action]) -> TurnReport fails Refusal {
  // **A turn happens whole or not at all.**
  claim if fails refusal {
    (old self).refuses(actions, refusal) and identical(self, old self)
  }

  claim if succeeds {
    (old self).allows(actions) and @results_from(old self, actions)
  }

  // **The engine's picture never drifts.**
  claim if succeeds {
    reports_all(result.views, old self, self)
      and every change in result.views { change.is_in_order() }
  }

  claim if succeeds {
    follow_roster(
      result.views,
      @roster() + (old self).roster().filter(id => not @characters.has(id)),
    )
  }

  claim if succeeds {
    lists_meetings(result.met, old self, self) and lists_meetings(result.parted, self, old self)
  }

  // **No meeting or parting is missed, invented or told twice.**
  claim if succeeds { keeps_tally(result.met, result.parted, old self, self) }

  claim if succeeds { reports_doors(result.doors, old self, self) }

  // Each view is worked out at most once, and only if it may have changed.
  claim never uses shadowcast.cast except [recompute_into]
  claim before recompute_into(_, who, _, _) { not recompute_into(id: who) called }
  claim before recompute_into(_, who, _, _) { (old self).may_need_view(actions, who) }

  // Try the actions on a draft. Only this step can fail.
  draft = @draft(actions)
  doors = draft.changed_doors(@grid)
  gone = draft.departures(self)

  // Move the doors, and work out each view that may have changed.
  swing(edit @grid, doors)
  viewpoints = viewpoints_to_recompute(@characters, draft, doors)
  proof viewpoints_are_right(old self, actions, draft, doors, @grid, viewpoints)
  patch = build_patch(viewpoints, @grid)

  // Find who will part, and then put those views in, keeping the old ones to compare with.
  parted = pairs_in_sight_only_without(patch, @characters)
  spec applied = patch
  undo = apply(edit @characters, patch, actions)

  report = TurnReport {
    views: view_changes(@characters, undo, @characters.keys() + gone, proof_only(old @characters)),
    met: pairs_in_sight_only_without(undo, @characters),
    parted,
    doors: door_changes(@characters, undo, @grid, doors),
  }

  proof report_is_right(old self, self, draft, doors, applied, undo, report)
  report
}

// Opens each of these doors that's closed, and closes each that's open.
fn swing(edit map: Grid, doors: [Tile]) {
  proved require is_row_by_row(doors) and every door in doors { map.contains(door) }
  claim map.width == old map.width and map.height == old map.height
  claim every tile: Tile {
    map.is_open(tile) == ((old map).is_open(tile) != doors.has(tile))
  }

  for door in doors { map.set_open(door, not map.is_open(door)) }
}
