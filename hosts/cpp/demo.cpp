// Generates a dungeon, and plays a few turns in which the hero opens a door, looks in and shuts it.
#include <algorithm>
#include <charconv>
#include <cstring>
#include <iostream>
#include <map>
#include <set>
#include <string>
#include <utility>

#include "level.hpp"

using namespace sightlines;

constexpr Id hero = 0, last_goblin = 20;

struct Game {
  Level level;
  Dungeon dungeon;
  std::map<Id, Tile> positions;
  std::map<Id, std::set<Tile>> views;  // These are kept up to date from the reports alone.
  std::vector<Action> actions;

  Game(unsigned seed, int range) : level(49, 17, seed), dungeon(level.dungeon(range)) {}

  void apply(const ViewChange &change) {
    views[change.character].insert(change.entered.begin(), change.entered.end());
    for (Tile tile : change.left) views[change.character].erase(tile);
  }

  // These three note an action on the engine's own map, and add it to the next turn.
  void add(Id id, Tile tile) { actions.push_back(Action::add(id, positions[id] = tile)); }
  void move(Id id, Tile tile) { actions.push_back(Action::move(id, positions[id] = tile)); }

  void set_door(Tile door, bool is_open) {
    level[door] = is_open ? Level::open_door : Level::closed_door;
    actions.push_back(Action::set_door(door, is_open));
  }

  TurnReport play_turn() {
    const TurnReport report = dungeon.play(std::exchange(actions, {}));
    for (const ViewChange &change : report.views) apply(change);
    return report;
  }

  static void print(const TurnReport &report) {
    for (const ViewChange &change : report.views) {
      std::cout << "  " << letter(change.character) << ": " << change.entered.size() << " tiles entered the view, and "
                << change.left.size() << " left it.\n";
    }
    print("Met", report.met);
    print("Parted", report.parted);
    for (const DoorChange &door : report.doors) {
      std::cout << "  Saw the door at (" << door.tile.x << ", " << door.tile.y << ") "
                << (door.is_open ? "open:" : "close:");
      print(door.witnesses);
    }
  }

  static void print(const char *title, const std::vector<Pair> &pairs) {
    std::cout << "  " << title << ':' << (pairs.empty() ? " nobody" : "");
    for (Pair pair : pairs) std::cout << ' ' << letter(pair.first) << '-' << letter(pair.second);
    std::cout << '\n';
  }

  static void print(const std::vector<Id> &ids) {
    for (Id id : ids) std::cout << ' ' << letter(id);
    std::cout << (ids.empty() ? " nobody\n" : "\n");
  }

  static char letter(Id id) { return id == hero ? '@' : char('a' + id - 1); }

  // Draws the part of the map that holds a character's view.
  void draw_view(Id viewer) const {
    const std::set<Tile> &view = views.at(viewer);
    const auto left = std::min_element(view.begin(), view.end(), [](Tile a, Tile b) { return a.x < b.x; })->x;
    std::vector<std::string> rows(view.rbegin()->y - view.begin()->y + 1);
    for (Tile tile : view) {
      std::string &row = rows[tile.y - view.begin()->y];
      row.resize(tile.x - left, ' ');
      row += mark_at(tile);
    }

    std::cout << '\n';
    for (const std::string &row : rows) std::cout << "    " << row << '\n';
    std::cout << "\n  " << letter(viewer) << " sees, and is seen by:";
    print(dungeon.in_sight_of(viewer));
    std::cout << '\n';
  }

  void draw_map() const {
    for (int y = 0; y < level.height; y++) {
      std::cout << "    ";
      for (int x = 0; x < level.width; x++) std::cout << mark_at({x, y});
      std::cout << '\n';
    }
  }

  char mark_at(Tile tile) const {
    for (const auto &[id, position] : positions) {
      if (position == tile) return letter(id);
    }
    return level[tile];
  }
};

static void play(unsigned seed, int range) {
  Game game(seed, range);
  const Tile door = game.level.doors[game.level.below(game.level.doors.size())];
  const Tile west{door.x - 1, door.y}, north{door.x, door.y - 1};
  const Tile start = game.level.is_open(west) ? west : north;
  game.add(hero, start);
  for (Id goblin = 1; goblin <= last_goblin; goblin++) {
    Tile tile = game.level.random_floor();
    while (game.mark_at(tile) != Level::floor) tile = game.level.random_floor();
    game.add(goblin, tile);
  }

  std::cout << "Dungeon " << seed << ". The hero is @, goblins are letters, and + is a closed door.\n\n";
  game.draw_map();
  std::cout << "\nEveryone arrives.\n";
  Game::print("Met", game.play_turn().met);
  std::cout << "\nShe stands at a door, and can see " << range << " tiles.\n";
  game.draw_view(hero);

  std::cout << "She nudges it open.\n";
  game.set_door(door, true);
  Game::print(game.play_turn());
  game.draw_view(hero);

  std::cout << "She steps into the doorway.\n";
  game.move(hero, door);
  Game::print(game.play_turn());
  game.draw_view(hero);

  if (const std::vector<Id> goblins = game.dungeon.in_sight_of(hero); !goblins.empty()) {
    std::cout << "This is what goblin " << Game::letter(goblins[0]) << " sees.\n";
    game.draw_view(goblins[0]);
  }

  std::cout << "She steps back and shuts the door, and then each goblin takes a step.\n";
  game.move(hero, start);
  game.set_door(door, false);
  for (Id goblin = 1; goblin <= last_goblin; goblin++) {
    game.move(goblin, game.level.random_step(game.positions[goblin]));
  }
  Game::print(game.play_turn());
  game.draw_view(hero);
}

static bool read_number(const char *text, int &number) {
  const char *end = text + std::strlen(text);
  const auto result = std::from_chars(text, end, number);
  return result.ec == std::errc() && result.ptr == end && number >= 0;
}

int main(int argc, char **argv) {
  int seed = 1, range = 12;
  if (argc > 3 || (argc > 1 && !read_number(argv[1], seed)) || (argc > 2 && !read_number(argv[2], range))) {
    std::cerr << "usage: demo [SEED [RANGE]], where each is a whole number from 0 to 2147483647\n";
    return 2;
  }

  play(seed, range);
}
