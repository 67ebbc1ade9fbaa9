// Tests the built library through its C++ interface.
#include <algorithm>
#include <cstdio>
#include <map>
#include <set>
#include <string>
#include <thread>
#include <utility>

#include "expect.hpp"
#include "level.hpp"

constexpr Id hero = 1, goblin = 2;

static void a_door_shows_each_side_to_the_other() {
  Dungeon dungeon(5, 1, {0, 0, 1, 0, 0}, 3);
  EXPECT(dungeon.add(hero, {0, 0}).entered == Tiles{{0, 0}, {1, 0}, {2, 0}});
  dungeon.add(goblin, {3, 0});
  EXPECT(!dungeon.sees(hero, goblin) && dungeon.in_sight_of(hero).empty());

  const auto changes = dungeon.open_door({2, 0});
  EXPECT(changes.size() == 2);
  EXPECT(changes[0].character == hero && changes[0].entered == Tiles{{3, 0}} && changes[0].left.empty());
  EXPECT(changes[1].character == goblin && changes[1].entered == Tiles{{0, 0}, {1, 0}});
  EXPECT(dungeon.sees(goblin, hero) && dungeon.in_sight_of(hero) == std::vector<Id>{goblin});

  EXPECT(dungeon.move(goblin, {4, 0}).left == Tiles{{0, 0}});
  EXPECT(dungeon.sees_tile(hero, {3, 0}) && !dungeon.sees_tile(hero, {4, 0}));
  EXPECT(dungeon.close_door({2, 0}).size() == 2);
  EXPECT(dungeon.remove(goblin).left == Tiles{{2, 0}, {3, 0}, {4, 0}});
}

// The ids use all 64 bits, and are in no order of their own.
static void a_crowd_is_listed_whole_and_in_order() {
  constexpr Id a = INT64_MAX, b = -1, c = Id{1} << 32, d = INT64_MIN;
  Dungeon dungeon(7, 1, {0, 0, 0, 0, 0, 1, 0}, 9);
  std::int64_t x = 0;
  for (Id id : {a, b, hero, c, d}) EXPECT(dungeon.add(id, {x++, 0}).character == id);
  EXPECT(dungeon.in_sight_of(hero) == Ids{a, b, c, d});
  EXPECT(characters_in(dungeon.open_door({5, 0})) == Ids{a, b, hero, c, d});
  EXPECT(dungeon.open_door({5, 0}).empty());

  EXPECT(dungeon.remove(b).character == b && dungeon.move(a, {4, 0}).character == a);
  EXPECT(dungeon.in_sight_of(c) == Ids{a, d, hero});
  EXPECT(characters_in(dungeon.close_door({5, 0})) == Ids{a, d, hero, c});
  EXPECT(dungeon.sees(c, d) && dungeon.sees_tile(c, {5, 0}) && dungeon.view(d).size() == 6);
}

static void each_refusal_is_thrown() {
  EXPECT(is_refused(Problem::bad_size, [] { Dungeon(0, 0, {}, 1); }));
  EXPECT(is_refused(Problem::bad_size, [] { Dungeon(INT64_MAX, INT64_MAX, {0}, 1); }));
  EXPECT(is_refused(Problem::bad_range, [] { Dungeon(1, 1, {0}, -1); }));

  Dungeon dungeon(2, 1, {0, 1}, INT32_MAX);
  dungeon.add(hero, {0, 0});
  EXPECT(is_refused(Problem::id_in_use, [&] { dungeon.add(hero, {0, 0}); }));
  EXPECT(is_refused(Problem::blocked, [&] { dungeon.move(hero, {1, 0}); }));
  EXPECT(is_refused(Problem::off_map, [&] { dungeon.move(hero, {INT64_MIN, INT64_MAX}); }));
  EXPECT(is_refused(Problem::occupied, [&] { dungeon.close_door({0, 0}); }));
  EXPECT(is_refused(Problem::unknown_character, [&] { dungeon.view(goblin); }));
  EXPECT(is_refused(Problem::unknown_character, [&] { dungeon.remove(goblin); }));
  EXPECT(is_refused(Problem::unknown_character, [&] { dungeon.sees(hero, goblin); }));
  EXPECT(is_refused(Problem::unknown_character, [&] { dungeon.sees_tile(goblin, {0, 0}); }));
  EXPECT(is_refused(Problem::unknown_character, [&] { dungeon.in_sight_of(goblin); }));

  // Cut down to 32 bits, these would be her own tile.
  for (Tile far : Tiles{{std::int64_t{1} << 32, 0}, {0, std::int64_t{1} << 32}}) {
    EXPECT(is_refused(Problem::off_map, [&] { dungeon.add(goblin, far); }));
    EXPECT(is_refused(Problem::off_map, [&] { dungeon.move(hero, far); }));
    EXPECT(is_refused(Problem::off_map, [&] { dungeon.open_door(far); }));
    EXPECT(!dungeon.sees_tile(hero, far));
  }
  EXPECT(dungeon.view(hero) == Tiles{{0, 0}, {1, 0}});
}

static void a_refusal_says_why() {
  const auto says = [](Problem problem, const char *words) {
    return std::string(Refused(problem).what()).find(words) != std::string::npos;
  };
  EXPECT(says(Problem::bad_size, "side of the map") && says(Problem::bad_range, "sight range"));
  EXPECT(says(Problem::off_map, "off the map") && says(Problem::blocked, "blocking tile"));
  EXPECT(says(Problem::occupied, "can't close") && says(Problem::unknown_character, "no character"));
  EXPECT(says(Problem::id_in_use, "another character"));
}

// The ids use all 64 bits, and the door isn't on the diagonal.
static void a_turn_reports_all_four_lists() {
  constexpr Id a = INT64_MAX, b = INT64_MIN, c = Id{1} << 32;
  Dungeon dungeon(5, 1, {0, 0, 1, 0, 0}, 8);
  TurnReport report = dungeon.play({Action::add(a, {0, 0}), Action::add(b, {4, 0}), Action::add(c, {1, 0})});
  EXPECT(characters_in(report.views) == Ids{a, b, c} && report.views[0].entered == Tiles{{0, 0}, {1, 0}, {2, 0}});
  EXPECT(report.met == Pairs{{c, a}} && report.parted.empty() && report.doors.empty());

  report = dungeon.play({Action::open_door({2, 0}), Action::move(c, {3, 0}), Action::remove(a)});
  EXPECT(characters_in(report.views) == Ids{c, b, a} && report.views[2].left == Tiles{{0, 0}, {1, 0}, {2, 0}});
  EXPECT(report.met == Pairs{{b, c}} && report.parted == Pairs{{c, a}} && report.doors.size() == 1);
  EXPECT(report.doors[0].tile == Tile{2, 0} && report.doors[0].is_open && report.doors[0].witnesses == Ids{c, b});

  report = dungeon.play({Action::close_door({2, 0}), Action::set_door({0, 0}, false)});
  EXPECT(report.doors.size() == 2 && !report.doors[0].is_open && !report.doors[1].is_open);

  report = dungeon.play({});
  EXPECT(report.views.empty() && report.met.empty() && report.parted.empty() && report.doors.empty());
}

static void a_refused_turn_says_why_and_where() {
  Dungeon dungeon(3, 1, {0, 1, 1}, 8);
  dungeon.add(hero, {0, 0});
  const auto is_refused_last = [&](Problem problem, Action action) {
    try {
      dungeon.play({Action::open_door({1, 0}), Action::add(goblin, {1, 0}), action});
    } catch (const TurnRefused &refused) {
      return refused.problem == problem && refused.place == 2;
    }
    return false;
  };
  EXPECT(is_refused_last(Problem::id_in_use, Action::add(goblin, {0, 0})));
  EXPECT(is_refused_last(Problem::blocked, Action::move(hero, {2, 0})));
  EXPECT(is_refused_last(Problem::off_map, Action::move(hero, {std::int64_t{1} << 32, 0})));
  EXPECT(is_refused_last(Problem::occupied, Action::close_door({1, 0})));
  EXPECT(is_refused(Problem::unknown_character, [&] { dungeon.play({Action::remove(goblin)}); }));
  EXPECT(dungeon.view(hero) == Tiles{{0, 0}, {1, 0}} && dungeon.in_sight_of(hero).empty());
}

static void a_range_can_be_set_alone_or_in_a_turn() {
  constexpr Id archer = INT64_MAX;
  Dungeon dungeon(5, 1, {0, 0, 0, 0, 0}, 2);
  dungeon.add(archer, {0, 0});
  dungeon.add(goblin, {4, 0});
  const ViewChange change = dungeon.set_range(archer, INT32_MAX);
  EXPECT(change.character == archer && change.entered == Tiles{{3, 0}, {4, 0}} && change.left.empty());
  EXPECT(!dungeon.sees(archer, goblin) && !dungeon.sees(goblin, archer));

  EXPECT(dungeon.play({Action::set_range(goblin, 4)}).met == Pairs{{goblin, archer}});
  const TurnReport report = dungeon.play({Action::set_range(archer, 3)});
  EXPECT(characters_in(report.views) == Ids{archer} && report.views[0].left == Tiles{{4, 0}});
  EXPECT(report.parted == Pairs{{goblin, archer}});

  // Cut down to 32 bits, the last of these would be a good range.
  for (std::int64_t bad : {std::int64_t{-1}, std::int64_t{1} << 31, std::int64_t{1} << 32}) {
    EXPECT(is_refused(Problem::unknown_character, [&] { dungeon.set_range(hero, bad); }));
    EXPECT(is_refused(Problem::bad_range, [&] { dungeon.set_range(archer, bad); }));
    EXPECT(is_refused(Problem::bad_range, [&] { dungeon.play({Action::set_range(archer, bad)}); }));
  }
  EXPECT(dungeon.view(archer).size() == 4);
}

// The other tests lean on these operators.
static void tiles_compare_row_by_row() {
  EXPECT(Tile{1, 2} == Tile{1, 2} && !(Tile{1, 2} != Tile{1, 2}) && !(Tile{1, 2} < Tile{1, 2}));
  EXPECT(Tile{1, 2} != Tile{0, 2} && Tile{1, 2} != Tile{1, 0});
  EXPECT(Tile{9, 0} < Tile{0, 1} && Tile{0, 1} < Tile{1, 1});
}

static void pairs_compare_by_first_id_then_second() {
  EXPECT(Pair{1, 2} == Pair{1, 2} && !(Pair{1, 2} != Pair{1, 2}) && !(Pair{1, 2} < Pair{1, 2}));
  EXPECT(Pair{1, 2} != Pair{0, 2} && Pair{1, 2} != Pair{1, 3});
  EXPECT(Pair{0, 9} < Pair{1, 2} && Pair{1, 2} < Pair{1, 3});
}

static void a_dungeon_can_be_moved() {
  Dungeon first(1, 1, {0}, 1), second(2, 1, {0, 0}, 1);
  first.add(hero, {0, 0});
  second = std::move(first);
  EXPECT(second.view(hero) == Tiles{{0, 0}});
}

// Characters wander and doors swing. After each door, the views that the reports add up to have to
// equal those of a dungeon that's built afresh, and all sight has to be mutual. Each question has to
// get the answer that those views give.
static void a_long_game_stays_fresh_and_fair(unsigned seed, int range) {
  constexpr Id count = 16;
  Level level(45, 25, seed);
  Dungeon dungeon = level.dungeon(range);
  Tiles positions;
  std::vector<std::set<Tile>> views(count);
  const auto apply = [&](const ViewChange &change) {
    for (Tile tile : change.entered) EXPECT(views[change.character].insert(tile).second);
    for (Tile tile : change.left) EXPECT(views[change.character].erase(tile) == 1);
  };

  for (Id id = 0; id < count; id++) {
    positions.push_back(level.random_floor());
    apply(dungeon.add(id, positions[id]));
  }

  for (int turn = 0; turn < 150; turn++) {
    // Only one moves, since a step would refresh a view that a door had left stale.
    const Id walker = level.below(count);
    positions[walker] = level.random_step(positions[walker]);
    apply(dungeon.move(walker, positions[walker]));

    // Any tile can be a door, so half of the time this is one in the middle of a room.
    const Tile door = turn % 2 ? level.doors[level.below(level.doors.size())] : level.random_floor();
    if (std::set<Tile>(positions.begin(), positions.end()).count(door)) {
      EXPECT(is_refused(Problem::occupied, [&] { dungeon.close_door(door); }));
    } else {
      level[door] = level.is_open(door) ? Level::closed_door : Level::open_door;
      const auto before = views;
      const auto changes = dungeon.set_door(door, level.is_open(door));
      for (const ViewChange &change : changes) apply(change);
      Ids changed;
      for (Id id = 0; id < count; id++) {
        if (views[id] != before[id]) changed.push_back(id);
      }
      EXPECT(characters_in(changes) == changed);
    }

    Dungeon fresh = level.dungeon(range);
    for (Id id = 0; id < count; id++) {
      const Tiles expected = fresh.add(id, positions[id]).entered;
      EXPECT(dungeon.view(id) == expected && Tiles(views[id].begin(), views[id].end()) == expected);
      for (Id other = 0; other < id; other++) EXPECT(dungeon.sees(id, other) == dungeon.sees(other, id));

      Ids in_sight;
      for (Id other = 0; other < count; other++) {
        const bool is_seen = views[id].count(positions[other]);
        EXPECT(dungeon.sees(id, other) == is_seen && dungeon.sees_tile(id, positions[other]) == is_seen);
        if (is_seen && other != id) in_sight.push_back(other);
      }
      EXPECT(dungeon.in_sight_of(id) == in_sight);
    }
  }
}

// An engine plays only turns, and knows only what their reports say. It has to agree with a second
// dungeon, which gets the same actions as single calls.
static void an_engine_can_follow_turns_by_their_reports(unsigned seed, int range) {
  constexpr Id count = 40;
  Level level(45, 25, seed);
  Dungeon dungeon = level.dungeon(range), singly = level.dungeon(range);
  std::map<Id, Tile> positions;
  std::vector<std::set<Tile>> views(count);
  std::set<Pair> in_sight;

  for (int turn = 0; turn < 60; turn++) {
    std::vector<Action> actions;
    for (int left = level.below(turn % 2 ? 4 : 80); left > 0; left--) {
      const Id id = level.below(count);
      const Tile door = level.doors[level.below(level.doors.size())];
      if (!positions.count(id)) {
        singly.add(id, positions[id] = level.random_floor());
        actions.push_back(Action::add(id, positions[id]));
      } else if (level.below(10) == 0) {
        singly.remove(id);
        positions.erase(id);
        actions.push_back(Action::remove(id));
      } else if (level.below(8) == 0) {
        const int own = level.below(4) == 0 ? INT32_MAX : level.below(16);
        singly.set_range(id, own);
        actions.push_back(Action::set_range(id, own));
      } else if (level.below(4) > 0) {
        singly.move(id, positions[id] = level.random_step(positions[id]));
        actions.push_back(Action::move(id, positions[id]));
      } else if (!is_refused(Problem::occupied, [&] { singly.set_door(door, !level.is_open(door)); })) {
        level[door] = level.is_open(door) ? Level::closed_door : Level::open_door;
        actions.push_back(Action::set_door(door, level.is_open(door)));
      }
    }

    const TurnReport report = dungeon.play(actions);
    for (Pair pair : report.met) EXPECT(in_sight.insert(pair).second);
    for (Pair pair : report.parted) EXPECT(in_sight.erase(pair) == 1);
    for (const ViewChange &change : report.views) {
      for (Tile tile : change.entered) EXPECT(views[change.character].insert(tile).second);
      for (Tile tile : change.left) EXPECT(views[change.character].erase(tile) == 1);
    }

    std::set<Pair> expected;
    for (Id id = 0; id < count; id++) {
      EXPECT(Tiles(views[id].begin(), views[id].end()) == (positions.count(id) ? singly.view(id) : Tiles{}));
      if (!positions.count(id)) continue;
      EXPECT(dungeon.in_sight_of(id) == singly.in_sight_of(id));
      for (Id other : singly.in_sight_of(id)) {
        EXPECT(views[id].count(positions[other]) && views[other].count(positions[id]));
        expected.insert({std::min(id, other), std::max(id, other)});
      }
    }
    EXPECT(in_sight == expected);
  }
}

static void threads_can_read_one_dungeon_at_once() {
  Level level(45, 25, 1);
  Dungeon dungeon = level.dungeon(12);
  const Tiles view = dungeon.add(hero, level.random_floor()).entered;
  std::vector<std::thread> threads;
  for (int i = 0; i < 4; i++) {
    threads.emplace_back([&] {
      for (int n = 0; n < 2000; n++) EXPECT(dungeon.view(hero) == view && dungeon.sees(hero, hero));
    });
  }
  for (std::thread &thread : threads) thread.join();
}

static void threads_can_each_play_their_own_game() {
  std::vector<std::thread> threads;
  for (unsigned seed = 4; seed < 8; seed++) threads.emplace_back(a_long_game_stays_fresh_and_fair, seed, 12);
  for (std::thread &thread : threads) thread.join();
}

int main() {
  a_door_shows_each_side_to_the_other();
  a_crowd_is_listed_whole_and_in_order();
  each_refusal_is_thrown();
  a_refusal_says_why();
  a_turn_reports_all_four_lists();
  a_refused_turn_says_why_and_where();
  a_range_can_be_set_alone_or_in_a_turn();
  tiles_compare_row_by_row();
  pairs_compare_by_first_id_then_second();
  a_dungeon_can_be_moved();
  for (unsigned seed = 0; seed < 4; seed++) {
    for (int range : {3, 12, INT32_MAX}) a_long_game_stays_fresh_and_fair(seed, range);
    for (int range : {3, 12, INT32_MAX}) an_engine_can_follow_turns_by_their_reports(seed, range);
  }
  threads_can_read_one_dungeon_at_once();
  threads_can_each_play_their_own_game();
  std::puts("The C++ tests passed.");
}
