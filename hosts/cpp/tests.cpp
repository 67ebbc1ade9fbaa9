// Tests the built library through its C++ interface.
#include <cstdio>
#include <cstdlib>
#include <utility>

#include "sightlines.hpp"

using namespace sightlines;
using Tiles = std::vector<Tile>;

#define EXPECT(...) expect((__VA_ARGS__), #__VA_ARGS__, __LINE__)

static void expect(bool is_true, const char *text, int line) {
  if (is_true) return;
  std::fprintf(stderr, "tests.cpp:%d: failed: %s\n", line, text);
  std::exit(1);
}

template <typename Call>
static bool is_refused(Problem problem, Call call) {
  try {
    call();
  } catch (const Refused &refused) {
    return refused.problem == problem;
  }
  return false;
}

constexpr Id hero = 1, goblin = 2;

static void a_door_shows_each_side_to_the_other() {
  Dungeon dungeon(5, 1, {0, 0, 1, 0, 0}, 3);
  EXPECT(dungeon.add(hero, {0, 0}).entered == Tiles{{0, 0}, {1, 0}, {2, 0}});
  dungeon.add(goblin, {3, 0});
  EXPECT(!dungeon.sees(hero, goblin) && dungeon.in_sight_of(hero).empty());

  const auto changes = dungeon.open_door({2, 0});
  EXPECT(changes.size() == 2);
  EXPECT(changes[0].character == hero && changes[0].entered == Tiles{{3, 0}} && changes[0].left.empty());
  EXPECT(changes[1].character == goblin && changes[1].entered == Tiles{{0, 0}, {1, 0}});
  EXPECT(dungeon.sees(goblin, hero) && dungeon.in_sight_of(hero) == std::vector<Id>{goblin});

  EXPECT(dungeon.move(goblin, {4, 0}).left == Tiles{{0, 0}});
  EXPECT(dungeon.sees_tile(hero, {3, 0}) && !dungeon.sees_tile(hero, {4, 0}));
  EXPECT(dungeon.close_door({2, 0}).size() == 2);
  EXPECT(dungeon.remove(goblin).left == Tiles{{2, 0}, {3, 0}, {4, 0}});
}

static void each_refusal_is_thrown() {
  EXPECT(is_refused(Problem::bad_size, [] { Dungeon(0, 0, {}, 1); }));
  EXPECT(is_refused(Problem::bad_size, [] { Dungeon(INT64_MAX, INT64_MAX, {0}, 1); }));
  EXPECT(is_refused(Problem::bad_range, [] { Dungeon(1, 1, {0}, -1); }));

  Dungeon dungeon(2, 1, {0, 1}, INT32_MAX);
  dungeon.add(hero, {0, 0});
  EXPECT(is_refused(Problem::id_in_use, [&] { dungeon.add(hero, {0, 0}); }));
  EXPECT(is_refused(Problem::blocked, [&] { dungeon.move(hero, {1, 0}); }));
  EXPECT(is_refused(Problem::off_map, [&] { dungeon.move(hero, {INT64_MIN, INT64_MAX}); }));
  EXPECT(is_refused(Problem::occupied, [&] { dungeon.close_door({0, 0}); }));
  EXPECT(is_refused(Problem::unknown_character, [&] { dungeon.view(goblin); }));
  EXPECT(dungeon.view(hero) == Tiles{{0, 0}, {1, 0}});
}

static void a_dungeon_can_be_moved() {
  Dungeon first(1, 1, {0}, 1), second(2, 1, {0, 0}, 1);
  first.add(hero, {0, 0});
  second = std::move(first);
  EXPECT(second.view(hero) == Tiles{{0, 0}});
}

int main() {
  a_door_shows_each_side_to_the_other();
  each_refusal_is_thrown();
  a_dungeon_can_be_moved();
  std::puts("The C++ tests passed.");
}
