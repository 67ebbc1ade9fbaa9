// What bench.cpp, which only measures, shares with speed_tests.cpp, which holds every limit on time.
#pragma once

#include <algorithm>
#include <chrono>
#include <limits>
#include <vector>

#include "level.hpp"

// Makes a call `count` times, and returns the mean time in seconds.
template <typename Call>
double seconds_each(int count, Call call) {
  const auto start = std::chrono::steady_clock::now();
  for (int i = 0; i < count; i++) call();
  return std::chrono::duration<double>(std::chrono::steady_clock::now() - start).count() / count;
}

// Keeps the best of several times, so that a busy machine doesn't count.
struct Best {
  double seconds = std::numeric_limits<double>::infinity();

  template <typename Call>
  void time(Call call) {
    time_each(1, call);
  }

  template <typename Call>
  void time_each(int count, Call call) {
    seconds = std::min(seconds, seconds_each(count, call));
  }
};

struct TurnTimes {
  Best all_step, all_step_singly, one_steps, one_door;
};

// Times turns among 10,000 characters with a range of 12.
inline TurnTimes time_turns(Level level) {
  using namespace sightlines;

  constexpr Id count = 10'000;
  Dungeon dungeon = level.dungeon(12), singly = level.dungeon(12);
  std::vector<Tile> positions;
  for (Id id = 0; id < count; id++) {
    positions.push_back(level.random_floor());
    dungeon.add(id, positions[id]);
    singly.add(id, positions[id]);
  }

  const auto step = [&](Id id) { return Action::move(id, positions[id] = level.random_step(positions[id])); };
  TurnTimes times;

  // Doors go first, since nobody starts in a doorway.
  for (int round = 0; round < 10; round++) {
    times.one_door.time_each(20, [&] {
      const Tile tile = level.doors[level.below(level.doors.size())];
      level[tile] = level.is_open(tile) ? Level::closed_door : Level::open_door;
      dungeon.play({Action::set_door(tile, level.is_open(tile))});
    });
  }
  for (Tile door : level.doors) singly.set_door(door, level.is_open(door));

  for (int round = 0; round < 10; round++) {
    std::vector<Action> steps;
    for (Id id = 0; id < count; id++) steps.push_back(step(id));
    times.all_step_singly.time([&] {
      for (const Action &action : steps) singly.move(action.character, action.tile);
    });
    times.all_step.time([&] { dungeon.play(steps); });
    times.one_steps.time_each(20, [&] { dungeon.play({step(level.below(count))}); });
  }
  return times;
}
