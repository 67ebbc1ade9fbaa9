// A door between character 1 and a crowd of 2 to `last`. The namespace has no name, so that each
// module runs its own copy of these.
#pragma once

#include "../expect.hpp"

namespace {

inline Ids ids_from(Id first, Id last) {
  Ids ids;
  for (Id id = first; id <= last; id++) ids.push_back(id);
  return ids;
}

inline Pairs pairs_across_the_door(Id last) {
  Pairs pairs;
  for (Id id : ids_from(2, last)) pairs.push_back({1, id});
  return pairs;
}

inline Tiles beyond_the_door(Id id) { return id == 1 ? Tiles{{3, 0}, {4, 0}} : Tiles{{0, 0}, {1, 0}}; }

inline Dungeon crowd_behind_a_door(Id last) {
  Dungeon dungeon(5, 1, {0, 0, 1, 0, 0}, 8);
  for (Id id : ids_from(1, last)) dungeon.add(id, {id == 1 ? 0 : 4, 0});
  return dungeon;
}

inline void swing_the_door(Dungeon &dungeon, Id last, bool is_open) {
  const TurnReport report = dungeon.play({Action::set_door({2, 0}, is_open)});
  EXPECT(characters_in(report.views) == ids_from(1, last));
  for (const ViewChange &change : report.views) {
    EXPECT((is_open ? change.entered : change.left) == beyond_the_door(change.character));
    EXPECT((is_open ? change.left : change.entered).empty());
  }
  EXPECT((is_open ? report.met : report.parted) == pairs_across_the_door(last));
  EXPECT((is_open ? report.parted : report.met).empty());
  EXPECT(report.doors.size() == 1 && report.doors[0].witnesses == ids_from(1, last));
}

inline void look_through_the_door(Dungeon &dungeon, Id last) {
  Ids others = ids_from(3, last);
  others.insert(others.begin(), 1);
  EXPECT(dungeon.sees(1, 2) && dungeon.in_sight_of(2) == others);
  EXPECT(is_refused(Problem::id_in_use, [&] { dungeon.add(1, {0, 0}); }));
}

}  // namespace
