// Generates a dungeon, and prints what the hero sees as she opens a door and steps into it.
#include <algorithm>
#include <charconv>
#include <cstring>
#include <iostream>
#include <map>
#include <set>
#include <string>

#include "level.hpp"

using namespace sightlines;

constexpr Id hero = 0;

struct Game {
  Level level;
  Dungeon dungeon;
  std::map<Id, Tile> positions;
  std::map<Id, std::set<Tile>> views;  // These are kept up to date from the reports alone.

  Game(unsigned seed, int range) : level(49, 17, seed), dungeon(level.dungeon(range)) {}

  void apply(const ViewChange &change) {
    views[change.character].insert(change.entered.begin(), change.entered.end());
    for (Tile tile : change.left) views[change.character].erase(tile);
  }

  void add(Id id, Tile tile) {
    apply(dungeon.add(id, tile));
    positions[id] = tile;
  }

  void report(const ViewChange &change) {
    apply(change);
    std::cout << "  " << letter(change.character) << ": " << change.entered.size() << " tiles entered the view, and "
              << change.left.size() << " left it.\n";
  }

  static char letter(Id id) { return id == hero ? '@' : char('a' + id - 1); }

  // Draws the part of the map that holds a character's view.
  void draw_view(Id viewer) const {
    const std::set<Tile> &view = views.at(viewer);
    const auto left = std::min_element(view.begin(), view.end(), [](Tile a, Tile b) { return a.x < b.x; })->x;
    std::vector<std::string> rows(view.rbegin()->y - view.begin()->y + 1);
    for (Tile tile : view) {
      std::string &row = rows[tile.y - view.begin()->y];
      row.resize(tile.x - left, ' ');
      row += mark_at(tile);
    }

    std::cout << '\n';
    for (const std::string &row : rows) std::cout << "    " << row << '\n';
    const std::vector<Id> others = dungeon.in_sight_of(viewer);
    std::cout << "\n  " << letter(viewer) << " sees, and is seen by:" << (others.empty() ? " nobody" : "");
    for (Id id : others) std::cout << ' ' << letter(id);
    std::cout << "\n\n";
  }

  void draw_map() const {
    for (int y = 0; y < level.height; y++) {
      std::cout << "    ";
      for (int x = 0; x < level.width; x++) std::cout << mark_at({x, y});
      std::cout << '\n';
    }
  }

  char mark_at(Tile tile) const {
    for (const auto &[id, position] : positions) {
      if (position == tile) return letter(id);
    }
    return level[tile];
  }
};

static void play(unsigned seed, int range) {
  Game game(seed, range);
  const Tile door = game.level.doors[game.level.below(game.level.doors.size())];
  const Tile west{door.x - 1, door.y}, north{door.x, door.y - 1};
  game.add(hero, game.level.is_open(west) ? west : north);
  for (Id goblin = 1; goblin <= 20; goblin++) {
    Tile tile = game.level.random_floor();
    while (game.mark_at(tile) != Level::floor) tile = game.level.random_floor();
    game.add(goblin, tile);
  }

  std::cout << "Dungeon " << seed << ". The hero is @, goblins are letters, and + is a closed door.\n\n";
  game.draw_map();
  std::cout << "\nShe stands at a door, and can see " << range << " tiles.\n";
  game.draw_view(hero);

  std::cout << "She nudges it open.\n";
  game.level[door] = Level::open_door;
  for (const ViewChange &change : game.dungeon.open_door(door)) game.report(change);
  game.draw_view(hero);

  std::cout << "She steps into the doorway.\n";
  game.positions[hero] = door;
  game.report(game.dungeon.move(hero, door));
  game.draw_view(hero);

  if (const std::vector<Id> goblins = game.dungeon.in_sight_of(hero); !goblins.empty()) {
    std::cout << "This is what goblin " << Game::letter(goblins[0]) << " sees.\n";
    game.draw_view(goblins[0]);
  }
}

static bool read_number(const char *text, int &number) {
  const char *end = text + std::strlen(text);
  const auto result = std::from_chars(text, end, number);
  return result.ec == std::errc() && result.ptr == end && number >= 0;
}

int main(int argc, char **argv) {
  int seed = 1, range = 12;
  if (argc > 3 || (argc > 1 && !read_number(argv[1], seed)) || (argc > 2 && !read_number(argv[2], range))) {
    std::cerr << "usage: demo [SEED [RANGE]], where each is a whole number from 0 to 2147483647\n";
    return 2;
  }

  play(seed, range);
}
