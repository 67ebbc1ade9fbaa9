// Times steps, doors, ranges and turns through the C++ interface, from a game's size up to far beyond
// it. It only prints the times. The limits on them are in speed_tests.cpp.
#include <cstdio>

#include "timing.hpp"

using namespace sightlines;

constexpr double ms_per_second = 1e3, us_per_second = 1e6;

static void measure(const char *name, Level level, int count, int range, int turns) {
  Dungeon dungeon = level.dungeon(range);
  std::vector<Tile> positions;
  for (Id id = 0; id < count; id++) {
    positions.push_back(level.random_floor());
    dungeon.add(id, positions[id]);
  }

  // Doors go first, since nobody starts in a doorway.
  const double door = us_per_second * seconds_each(turns / 10, [&] {
    const Tile tile = level.doors[level.below(level.doors.size())];
    level[tile] = level.is_open(tile) ? Level::closed_door : Level::open_door;
    dungeon.set_door(tile, level.is_open(tile));
  });
  int turn = 0;
  const double step = us_per_second * seconds_each(turns, [&] {
    const Id id = turn++ % count;
    positions[id] = level.random_step(positions[id]);
    dungeon.move(id, positions[id]);
  });
  std::printf("%-6s %4d x %-4d %5d characters, range %4d: %9.1f us a step, %9.1f us a door\n", name, level.width,
              level.height, count, range, step, door);
}

static void measure_turns(const char *name, const Level &level) {
  const TurnTimes times = time_turns(level);
  std::printf("%-6s %4d x %-4d turns: %.1f ms if all step (%.1f ms as single calls), %.0f us a step, %.0f us a door\n",
              name, level.width, level.height, ms_per_second * times.all_step.seconds,
              ms_per_second * times.all_step_singly.seconds, us_per_second * times.one_steps.seconds,
              us_per_second * times.one_door.seconds);
}

// Takes away everything but the doors and the outer wall, so that views are as large as they get.
static Level opened_up(Level level) {
  for (int y = 1; y < level.height - 1; y++) {
    for (int x = 1; x < level.width - 1; x++) level[{x, y}] = Level::floor;
  }
  return level;
}

// Scatters pillars over a field. Their shadows graze many tiles, which a door has to check for too.
static Level wooded(Level level) {
  for (int y = 2; y < level.height - 1; y += 2) {
    for (int x = 2; x < level.width - 1; x += 2) {
      if (level.below(5) == 0) level[{x, y}] = Level::wall;
    }
  }
  return level;
}

// She stands in the middle of a corridor that runs right across the map. If another crosses it there,
// she sees only twice as many tiles, but the rectangle around them is the whole map.
static void measure_corridor(const char *name, bool is_crossed) {
  constexpr int side = 4001, middle = side / 2;
  std::vector<std::uint8_t> blocking(side * side, 1);
  for (int i = 0; i < side; i++) {
    blocking[middle * side + i] = 0;
    if (is_crossed) blocking[i * side + middle] = 0;
  }

  Dungeon dungeon(side, side, blocking, side);
  const std::size_t seen = dungeon.add(0, {middle, middle}).entered.size();
  // A move works out the view afresh, even if it's to the same tile.
  const double step = us_per_second * seconds_each(20, [&] { dungeon.move(0, {middle, middle}); });
  std::printf("%-6s %4d x %-4d %5zu tiles in view:          %9.1f us a step\n", name, side, side, seen, step);
}

// In the middle of an open field, her range swings between the longest and none.
static void measure_range(const char *name, const Level &level) {
  Dungeon dungeon = level.dungeon(12);
  dungeon.add(0, {level.width / 2, level.height / 2});
  const double both = us_per_second * seconds_each(10, [&] {
    dungeon.set_range(0, INT32_MAX);
    dungeon.play({Action::set_range(0, 0)});
  });
  std::printf("%-6s %4d x %-4d %9.1f us a change of range\n", name, level.width, level.height, both / 2);
}

int main() {
  measure("rooms", Level(81, 41, 1), 50, 12, 200'000);
  measure("rooms", Level(1001, 1001, 1), 10'000, 2000, 50'000);
  measure("wood", wooded(opened_up(Level(1001, 1001, 1))), 10'000, 30, 2'000);
  measure("field", opened_up(Level(201, 201, 1)), 200, 30, 10'000);
  measure("field", opened_up(Level(1001, 1001, 1)), 4, 2000, 50);
  measure_range("field", opened_up(Level(1001, 1001, 1)));
  measure_corridor("hall", false);
  measure_corridor("cross", true);

  measure_turns("rooms", Level(1001, 1001, 1));
  measure_turns("rooms", Level(100'001, 11, 1));
  measure_turns("rooms", Level(201, 201, 1));
}
