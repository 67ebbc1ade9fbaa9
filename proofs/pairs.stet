// Why comparing stored views finds just the pairs who have met or parted.

part of sightlines

spec fn would_see(patch: Patch, characters: Map<Id, Character>, id: Id, other: Id) -> Bool {
  can_see(patched(patch, characters, id), patched(patch, characters, other))
}

// Whether someone sees one of a patch's characters, and wouldn't after it.
spec fn sees_only_without(patch: Patch, characters: Map<Id, Character>, id: Id, other: Id) -> Bool {
  patch.has(other)
    and can_see(characters.get(id), characters.get(other))
    and not would_see(patch, characters, id, other)
}

// `lists_meetings`, in terms of the stored views.
spec fn lists_pairs(pairs: [Pair], patch: Patch, characters: Map<Id, Character>) -> Bool {
  is_ascending(pairs) and every pair: Pair {
    pairs.has(pair)
      == (pair.first < pair.second
        and (sees_only_without(patch, characters, pair.first, pair.second)
          or sees_only_without(patch, characters, pair.second, pair.first)))
  }
}

proof fn pairs_are_right(from: Dungeon, to: Dungeon, patch: Patch, pairs: [Pair]) {
  require is_patch_between(patch, from.characters, to.characters)
  require lists_pairs(pairs, patch, from.characters)
  claim lists_meetings(pairs, to, from)

  from.views_tell_who_sees_whom()
  to.views_tell_who_sees_whom()
}

proof fn tally_is_kept(was: Dungeon, now: Dungeon, met: [Pair], parted: [Pair]) {
  require lists_meetings(met, was, now), lists_meetings(parted, now, was)
  claim keeps_tally(met, parted, was, now)

  // A pair is only listed one way round, which is enough since sight is mutual before and after.
  was.sight_is_mutual()
  now.sight_is_mutual()
  has_no_repeats(met)
  has_no_repeats(parted)
}

proof fn has_no_repeats(pairs: [Pair]) {
  require is_ascending(pairs)
  claim every pair: Pair { pairs.count_of(pair) == Int(pairs.has(pair)) }
}
