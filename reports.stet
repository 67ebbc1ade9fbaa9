// Works out a turn's report, by comparing the characters with and without a patch.

part of sightlines

// The pairs who see each other as things stand, and wouldn't with a patch. For a turn's patch those
// are the ones who part, and for the patch that undoes it, the ones who have met.
//
// One of each pair has to be in the patch, and sight is mutual, so it's enough for everyone to look
// for those who are.
fn pairs_in_sight_only_without(patch: Patch, characters: Map<Id, Character>) -> List<Pair> {
  claim every pair: Pair {
    result.has(pair) == is_in_sight_only_without(patch, characters, pair)
  }

  claim is_ascending(result)

  (tiles, others) = locate(patch, characters)
  var pairs = List<Pair>()
  for id, character in characters {
    invariant every pair: Pair {
      pairs.has(pair)
        == (pair.first < pair.second
          and ((not _rest.has(pair.first)
              and sees_only_without(patch, characters, pair.first, pair.second))
            or (not _rest.has(pair.second)
              and sees_only_without(patch, characters, pair.second, pair.first))))
    }

    spec earlier = pairs
    found = character.view.find_in(tiles)
    prove every other: Id {
      if sees_only_without(patch, characters, id, other) {
        any at in found { others[at] == other }
      }
    }

    if found.is_empty() { continue }

    later = patched(patch, characters, id)
    for done, at in found {
      invariant every pair: Pair {
        pairs.has(pair)
          == (earlier.has(pair) or any passed in found[..done] {
            others[passed] != id
              and not would_see(patch, characters, id, others[passed])
              and can_see(character, characters.get(others[passed]))
              and pair == Pair.of(id, others[passed])
          })
      }

      other = others[at]
      if other != id
          and (later is none or not can_see(later, patched(patch, characters, other)))
          and can_see(character, characters.get(other)) {
        pairs.push(Pair.of(id, other))
      }
    }
  }

  // If both are in the patch, each has found the other.
  pairs.sort_by(pair => (pair.first, pair.second))
  pairs.dedup()
  pairs
}

fn Pair.of(one: Id, other: Id) -> Pair { Pair { first: min(one, other), second: max(one, other) } }

// Where the characters that a patch replaces are standing, row by row, and who each of them is.
fn locate(patch: Patch, characters: Map<Id, Character>) -> (List<Tile>, List<Id>) {
  claim result.0.size == result.1.size and is_row_by_row_allowing_repeats(result.0)
  claim every at, id in result.1 { characters.get(id)?.position == result.0[at] }
  claim every id: Id { result.1.has(id) == (patch.has(id) and characters.has(id)) }

  targets = patch.keys()
    .filter_map(id => (try characters.get(id)?.position, id))
    .sorted_by(((tile, _)) => (tile.y, tile.x))
  (targets.map(((tile, _)) => tile), targets.map(((_, id)) => id))
}

// Reports each door with its witnesses. Anyone who saw one had light on it, so she's in the patch.
fn door_changes(
  characters: Map<Id, Character>,
  undo: Patch,
  map: Grid,
  doors: [Tile],
) -> List<DoorChange> {
  proved require is_row_by_row_allowing_repeats(doors)
  claim lists_witnesses(result, characters, undo, map, doors, characters.keys())

  var changes = doors.map(tile => DoorChange { tile, is_open: map.is_open(tile), witnesses: [] })
  for id, character in characters {
    invariant lists_witnesses(
      changes,
      characters,
      undo,
      map,
      doors,
      characters.keys()[..characters.size - _rest.size()],
    )

    earlier = undo.get(id) else continue
    add_witness(edit changes, doors_witnessed(earlier, character, doors), id)
  }

  changes
}

// The indexes of the doors that she saw before or sees now, once each.
fn doors_witnessed(earlier: read Character?, now: Character, doors: [Tile]) -> List<Size> {
  proved require is_row_by_row_allowing_repeats(doors)
  claim every at: Size {
    result.has(at)
      == (at < doors.size and (view_of(earlier).has(doors[at]) or now.view.has(doors[at])))
  }

  claim result.all_distinct(at => at)

  seen = now.view.find_in(doors)
  was = earlier else return seen
  seen + was.view.find_in(doors).filter(at => not now.view.has(doors[at]))
}

fn add_witness(edit changes: [DoorChange], indexes: [Size], id: Id) {
  proved require indexes.all_distinct(at => at) and every at in indexes { at < changes.size }
  claim every at, change in changes {
    was = (old changes)[at]
    change.tile == was.tile
      and change.is_open == was.is_open
      and change.witnesses == if indexes.has(at) { was.witnesses + [id] } else { was.witnesses }
  }

  for at in indexes { changes[at].witnesses.push(id) }
}
