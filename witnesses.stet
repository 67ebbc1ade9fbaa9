// Reports a turn's doors, with those who saw them.

part of sightlines

// Reports each door with its witnesses. Anyone who saw one had light on it, so she's in the patch.
fn door_changes(
  characters: Map<Id, Character>,
  undo: Patch,
  map: Grid,
  doors: [Tile],
) -> List<DoorChange> {
  proved require is_row_by_row_allowing_repeats(doors)
  claim lists_witnesses(result, characters, undo, map, doors, characters.keys())

  var changes = doors.map(tile => DoorChange { tile, is_open: map.is_open(tile), witnesses: [] })
  for id, character in characters {
    invariant lists_witnesses(
      changes,
      characters,
      undo,
      map,
      doors,
      characters.keys()[..characters.size - _rest.size()],
    )

    earlier = undo.get(id) else continue
    add_witness(edit changes, doors_witnessed(earlier, character, doors), id)
  }

  changes
}

// The indexes of the doors that she saw before or sees now, once each.
fn doors_witnessed(earlier: read Character?, now: Character, doors: [Tile]) -> List<Size> {
  proved require is_row_by_row_allowing_repeats(doors)
  claim every at: Size {
    result.has(at)
      == (at < doors.size and (view_of(earlier).has(doors[at]) or now.view.has(doors[at])))
  }

  claim result.all_distinct(at => at)

  seen = now.view.find_in(doors)
  was = earlier else return seen
  seen + was.view.find_in(doors).filter(at => not now.view.has(doors[at]))
}

fn add_witness(edit changes: [DoorChange], indexes: [Size], id: Id) {
  proved require indexes.all_distinct(at => at) and every at in indexes { at < changes.size }
  claim every at, change in changes {
    was = (old changes)[at]
    change.tile == was.tile
      and change.is_open == was.is_open
      and change.witnesses == if indexes.has(at) { was.witnesses + [id] } else { was.witnesses }
  }

  for at in indexes { changes[at].witnesses.push(id) }
}
