// Makes any of the library's calls, and gives its whole answer as text. The functions are in a
// namespace with no name, so that each module runs its own copy of them.
#pragma once

#include <string>

#include "../expect.hpp"
#include "../level.hpp"

// Each kind of call uses just the arguments that it needs.
struct Call {
  enum Kind { add, move, set_range, remove, set_door, play, view, sees_tile, sees, in_sight_of, kinds };

  Kind kind;
  Id id, other;
  Tile tile;
  int range;
  bool is_open;
  std::vector<Action> actions;
};

// What one module can be asked to do.
struct Module {
  Dungeon *(*make)(const Level &level);
  std::string (*answer)(Dungeon &dungeon, const Call &call);
  void (*destroy)(Dungeon *dungeon);
};

namespace {

template <typename Item>
std::string text(const std::vector<Item> &items);

// GCC's std::to_string has a unique symbol, which would keep the plugin from being unloaded.
std::string text(long long number) {
  char digits[24];
  return std::string(digits, std::snprintf(digits, sizeof digits, "%lld ", number));
}

std::string text(Tile tile) { return text(tile.x) + text(tile.y); }
std::string text(Pair pair) { return text(pair.first) + text(pair.second); }
std::string text(const ViewChange &view) { return text(view.character) + text(view.entered) + text(view.left); }
std::string text(const DoorChange &door) { return text(door.tile) + text(door.is_open) + text(door.witnesses); }

std::string text(const TurnReport &report) {
  return text(report.views) + text(report.met) + text(report.parted) + text(report.doors);
}

template <typename Item>
std::string text(const std::vector<Item> &items) {
  std::string all = "[";
  for (const Item &item : items) all += text(item);
  return all + ']';
}

std::string answer(Dungeon &dungeon, const Call &call) try {
  switch (call.kind) {
    case Call::add: return text(dungeon.add(call.id, call.tile));
    case Call::move: return text(dungeon.move(call.id, call.tile));
    case Call::set_range: return text(dungeon.set_range(call.id, call.range));
    case Call::remove: return text(dungeon.remove(call.id));
    case Call::set_door: return text(dungeon.set_door(call.tile, call.is_open));
    case Call::play: return text(dungeon.play(call.actions));
    case Call::view: return text(dungeon.view(call.id));
    case Call::sees_tile: return text(dungeon.sees_tile(call.id, call.tile));
    case Call::sees: return text(dungeon.sees(call.id, call.other));
    case Call::in_sight_of: return text(dungeon.in_sight_of(call.id));
    case Call::kinds: break;
  }
  throw std::invalid_argument("not one of the kinds of call");
} catch (const TurnRefused &refused) {
  return text(refused.place) + refused.what();
} catch (const Refused &refused) {
  return refused.what();
}

const Module this_module{[](const Level &level) { return new Dungeon(level.dungeon(8)); }, answer,
                         [](Dungeon *dungeon) { delete dungeon; }};

}  // namespace
