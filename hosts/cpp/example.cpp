#include <iostream>

#include "sightlines.hpp"

int main() {
  // A corridor of 5 by 1 tiles with a closed door in the middle, and a sight range of 8.
  sightlines::Dungeon dungeon(5, 1, {0, 0, 1, 0, 0}, 8);
  const sightlines::Id hero = 1, goblin = 2;
  dungeon.add(hero, {0, 0});
  dungeon.add(goblin, {4, 0});

  for (const auto &change : dungeon.open_door({2, 0})) {
    std::cout << change.character << " sees " << change.entered.size() << " more tiles\n";
  }
  for (auto id : dungeon.in_sight_of(hero)) std::cout << "She sees " << id << ", and it sees her\n";

  // In one turn, she steps forward and shuts the door.
  using sightlines::Action;
  const auto report = dungeon.play({Action::move(hero, {1, 0}), Action::close_door({2, 0})});
  for (auto pair : report.parted) std::cout << pair.first << " and " << pair.second << " have parted\n";
}
