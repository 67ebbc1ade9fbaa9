// Finds who has met and who has parted, by comparing the characters with and without a patch.

part of sightlines

// The pairs who see each other as things stand, and wouldn't with a patch. For a turn's patch those
// are the ones who part, and for the patch that undoes it, the ones who have met.
//
// One of each pair has to be in the patch, and sight is mutual, so it's enough for everyone to look
// for those who are.
fn pairs_in_sight_only_without(patch: Patch, characters: Map<Id, Character>) -> List<Pair> {
  claim lists_pairs(result, patch, characters)

  (tiles, others) = locate(patch, characters)
  var pairs = List<Pair>()
  for id, character in characters {
    invariant every pair: Pair {
      pairs.has(pair)
        == (pair.first < pair.second
          and ((not _rest.has(pair.first)
              and sees_only_without(patch, characters, pair.first, pair.second))
            or (not _rest.has(pair.second)
              and sees_only_without(patch, characters, pair.second, pair.first))))
    }

    spec earlier = pairs
    found = character.view.find_in(tiles)
    prove every other: Id {
      if sees_only_without(patch, characters, id, other) {
        any at in found { others[at] == other }
      }
    }

    if found.is_empty() { continue }

    later = patched(patch, characters, id)
    for done, at in found {
      invariant every pair: Pair {
        pairs.has(pair)
          == (earlier.has(pair) or any passed in found[..done] {
            others[passed] != id
              and not would_see(patch, characters, id, others[passed])
              and can_see(character, characters.get(others[passed]))
              and pair == Pair.of(id, others[passed])
          })
      }

      other = others[at]
      if other != id
          and (later is none or not can_see(later, patched(patch, characters, other)))
          and can_see(character, characters.get(other)) {
        pairs.push(Pair.of(id, other))
      }
    }
  }

  // If both are in the patch, each has found the other.
  pairs.sort_by(pair => (pair.first, pair.second))
  pairs.dedup()
  pairs
}

fn Pair.of(one: Id, other: Id) -> Pair { Pair { first: min(one, other), second: max(one, other) } }

// Where the characters that a patch replaces are standing, row by row, and who each of them is.
fn locate(patch: Patch, characters: Map<Id, Character>) -> (List<Tile>, List<Id>) {
  claim result.0.size == result.1.size and is_row_by_row_allowing_repeats(result.0)
  claim every at, id in result.1 { characters.get(id)?.position == result.0[at] }
  claim every id: Id { result.1.has(id) == (patch.has(id) and characters.has(id)) }

  targets = patch.keys()
    .filter_map(id => (try characters.get(id)?.position, id))
    .sorted_by(((tile, _)) => (tile.y, tile.x))
  (targets.map(((tile, _)) => tile), targets.map(((_, id)) => id))
}
