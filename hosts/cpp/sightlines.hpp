// The library's C++17 interface. It wraps the generated C header, sightlines.h, which documents each
// call, so that memory is freed by itself and a refused call throws.
#pragma once

#include <cstdint>
#include <cstdio>
#include <cstdlib>
#include <memory>
#include <stdexcept>
#include <vector>

#include "sightlines.h"

// The random words that a copy of the library hashes ids with. Each copy draws its own, each time that
// it's loaded. This is part of Stet's runtime, and sightlines.h names it but doesn't declare it.
extern "C" [[gnu::visibility("default")]] const std::uint64_t *sightlines_stet_seed();

namespace sightlines {

using Id = std::int64_t;

struct Tile {
  std::int64_t x, y;

  friend bool operator==(Tile a, Tile b) { return a.x == b.x && a.y == b.y; }
  friend bool operator!=(Tile a, Tile b) { return !(a == b); }
  // Row by row, which is the order of every list of tiles that the library returns.
  friend bool operator<(Tile a, Tile b) { return a.y != b.y ? a.y < b.y : a.x < b.x; }
};

struct ViewChange {
  Id character;
  std::vector<Tile> entered, left;
};

// One thing that happens in a turn. Each follows the rules of the Dungeon call that has its name.
struct Action {
  enum class Kind { add, move, remove, open_door, close_door, set_range };

  static Action add(Id id, Tile position) { return {Kind::add, id, position}; }
  static Action move(Id id, Tile position) { return {Kind::move, id, position}; }
  static Action remove(Id id) { return {Kind::remove, id, {}}; }
  static Action open_door(Tile door) { return {Kind::open_door, 0, door}; }
  static Action close_door(Tile door) { return {Kind::close_door, 0, door}; }
  static Action set_door(Tile door, bool is_open) { return is_open ? open_door(door) : close_door(door); }
  static Action set_range(Id id, std::int64_t range) { return {Kind::set_range, id, {}, range}; }

  Kind kind;
  Id character;            // A door has none.
  Tile tile;               // A removal or a change of range has none.
  std::int64_t range = 0;  // Only a change of range has one.
};

// Two different characters, with the lower id first.
struct Pair {
  Id first, second;

  friend bool operator==(Pair a, Pair b) { return a.first == b.first && a.second == b.second; }
  friend bool operator!=(Pair a, Pair b) { return !(a == b); }
  // This is the order of every list of pairs that the library returns.
  friend bool operator<(Pair a, Pair b) { return a.first != b.first ? a.first < b.first : a.second < b.second; }
};

struct DoorChange {
  Tile tile;
  bool is_open;
  std::vector<Id> witnesses;
};

struct TurnReport {
  std::vector<ViewChange> views;
  std::vector<Pair> met, parted;
  std::vector<DoorChange> doors;
};

enum class Problem {
  bad_size = sightlines_Problem_bad_size,
  bad_range = sightlines_Problem_bad_range,
  off_map = sightlines_Problem_off_map,
  blocked = sightlines_Problem_blocked,
  occupied = sightlines_Problem_occupied,
  unknown_character = sightlines_Problem_unknown_character,
  id_in_use = sightlines_Problem_id_in_use,
};

inline const char *describe(Problem problem) {
  switch (problem) {
    case Problem::bad_size: return "each side of the map must be 1 to 2^29 tiles, with a byte for each tile";
    case Problem::bad_range: return "the sight range must be 0 to 2^31 - 1";
    case Problem::off_map: return "that tile is off the map";
    case Problem::blocked: return "nobody can stand on a blocking tile";
    case Problem::occupied: return "a door can't close on a character";
    case Problem::unknown_character: return "no character has that id";
    case Problem::id_in_use: return "another character has that id";
  }
  return "not one of the library's problems";
}

// Thrown by a call that was refused, and so changed nothing.
struct Refused : std::runtime_error {
  explicit Refused(Problem why) : std::runtime_error(describe(why)), problem(why) {}
  Problem problem;
};

// Thrown by a turn that was refused. `place` is that of its first bad action, counting from 0.
struct TurnRefused : Refused {
  TurnRefused(Problem why, std::size_t where) : Refused(why), place(where) {}
  std::size_t place;
};

// It's static, as the C header's functions are, so that it reaches the same copy of the library as they do.
static inline std::uint64_t this_copys_seed() {
  static const std::uint64_t seed = *sightlines_stet_seed();
  return seed;
}

// Several threads may call the const methods at once, but nothing else may use a Dungeon during any
// other call. One that has been moved from can only be assigned to or destroyed.
//
// Modules that share a Dungeon have to link libsightlines.so. A call ends the process if it would go to
// another copy of the library than the one that made the Dungeon.
class Dungeon {
 public:
  // `blocking` has a byte for each tile, row by row, which is 0 if the tile is open.
  Dungeon(std::int64_t width, std::int64_t height, const std::vector<std::uint8_t> &blocking, std::int64_t range)
      : handle_(new sightlines_Dungeon(
            ok(sightlines_Dungeon_new(width, height, {blocking.data(), blocking.size()}, range)))),
        seed_(this_copys_seed()) {}

  ViewChange add(Id id, Tile position) {
    const sightlines_Tile tile{position.x, position.y};
    return take(ok(sightlines_Dungeon_add(handle(), id, &tile)));
  }

  ViewChange move(Id id, Tile position) {
    const sightlines_Tile tile{position.x, position.y};
    return take(ok(sightlines_Dungeon_move(handle(), id, &tile)));
  }

  ViewChange set_range(Id id, std::int64_t range) { return take(ok(sightlines_Dungeon_set_range(handle(), id, range))); }

  ViewChange remove(Id id) { return take(ok(sightlines_Dungeon_remove(handle(), id))); }

  std::vector<ViewChange> open_door(Tile door) { return set_door(door, true); }
  std::vector<ViewChange> close_door(Tile door) { return set_door(door, false); }

  std::vector<ViewChange> set_door(Tile door, bool is_open) {
    const sightlines_Tile tile{door.x, door.y};
    return take(ok(sightlines_Dungeon_set_door(handle(), &tile, is_open)));
  }

  TurnReport play(const std::vector<Action> &actions) {
    std::vector<sightlines_Action> list;
    list.reserve(actions.size());
    for (const Action &action : actions) list.push_back(to_c(action));

    const auto result = sightlines_Dungeon_play(handle(), {list.data(), list.size()});
    if (result.kind == sightlines_TurnReportOrRefusal_failed) {
      throw TurnRefused(static_cast<Problem>(result.failed.problem), result.failed.place);
    }
    return take(result.ok);
  }

  std::vector<Tile> view(Id id) const {
    auto list = ok(sightlines_Dungeon_view(handle(), id));
    const auto owner = own(list, sightlines_drop_TileList);
    return copy(list);
  }

  bool sees_tile(Id id, Tile target) const {
    const sightlines_Tile tile{target.x, target.y};
    return ok(sightlines_Dungeon_sees_tile(handle(), id, &tile));
  }

  bool sees(Id viewer, Id target) const { return ok(sightlines_Dungeon_sees(handle(), viewer, target)); }

  std::vector<Id> in_sight_of(Id id) const {
    auto list = ok(sightlines_Dungeon_in_sight_of(handle(), id));
    const auto owner = own(list, sightlines_drop_IntList);
    return std::vector<Id>(list.data, list.data + list.size);
  }

 private:
  struct Drop {
    void operator()(void *pointer) const {
      auto *dungeon = static_cast<sightlines_Dungeon *>(pointer);
      sightlines_drop_Dungeon(dungeon);
      delete dungeon;
    }
  };

  // Every result's `kind` numbers its two cases in the same way.
  template <typename Result>
  static auto ok(const Result &result) -> decltype(result.ok) {
    if (result.kind == sightlines_BoolOrProblem_failed) throw Refused(static_cast<Problem>(result.failed));
    return result.ok;
  }

  static sightlines_Action to_c(const Action &action) {
    const sightlines_Tile tile{action.tile.x, action.tile.y};
    sightlines_Action result{};
    switch (action.kind) {
      case Action::Kind::add:
        result.kind = sightlines_Action_add;
        result.add = {action.character, tile};
        return result;
      case Action::Kind::move:
        result.kind = sightlines_Action_move;
        result.move = {action.character, tile};
        return result;
      case Action::Kind::remove:
        result.kind = sightlines_Action_remove;
        result.remove = action.character;
        return result;
      case Action::Kind::open_door:
      case Action::Kind::close_door:
        result.kind = sightlines_Action_set_door;
        result.set_door = {tile, action.kind == Action::Kind::open_door};
        return result;
      case Action::Kind::set_range:
        result.kind = sightlines_Action_set_range;
        result.set_range = {action.character, action.range};
        return result;
    }
    throw std::invalid_argument("not one of the kinds of action");
  }

  // Frees a result at the end of the scope, even if copying it throws.
  template <typename Value>
  static std::unique_ptr<Value, void (*)(Value *)> own(Value &value, void (*drop)(Value *)) {
    return {&value, drop};
  }

  static std::vector<Tile> copy(const sightlines_TileList &list) {
    std::vector<Tile> tiles(list.size);
    for (std::size_t i = 0; i < list.size; i++) tiles[i] = {list.data[i].x, list.data[i].y};
    return tiles;
  }

  static ViewChange copy(const sightlines_ViewChange &change) {
    return {change.character, copy(change.entered), copy(change.left)};
  }

  static Pair copy(const sightlines_Pair &pair) { return {pair.first, pair.second}; }

  static DoorChange copy(const sightlines_DoorChange &door) {
    const Id *witnesses = door.witnesses.data;
    return {{door.tile.x, door.tile.y}, door.is_open, std::vector<Id>(witnesses, witnesses + door.witnesses.size)};
  }

  template <typename Item, typename List>
  static std::vector<Item> copy_each(const List &list) {
    std::vector<Item> items;
    items.reserve(list.size);
    for (std::size_t i = 0; i < list.size; i++) items.push_back(copy(list.data[i]));
    return items;
  }

  // The dungeon has already changed, and an engine that carried on without the report would have a
  // wrong picture from then on. So these three end the process if there's no memory to copy it to.
  static ViewChange take(sightlines_ViewChange change) noexcept {
    const auto owner = own(change, sightlines_drop_ViewChange);
    return copy(change);
  }

  static std::vector<ViewChange> take(sightlines_ViewChangeList list) noexcept {
    const auto owner = own(list, sightlines_drop_ViewChangeList);
    return copy_each<ViewChange>(list);
  }

  static TurnReport take(sightlines_TurnReport report) noexcept {
    const auto owner = own(report, sightlines_drop_TurnReport);
    return {copy_each<ViewChange>(report.views), copy_each<Pair>(report.met), copy_each<Pair>(report.parted),
            copy_each<DoorChange>(report.doors)};
  }

  // A copy with another seed wouldn't find the characters. The linker may take each method from a different
  // module, so this is always inlined, to test the very copy that its caller goes on to use.
  [[gnu::always_inline]] sightlines_Dungeon *handle() const {
    if (this_copys_seed() != seed_) stop_at_another_copy();
    return static_cast<sightlines_Dungeon *>(handle_.get());
  }

  [[noreturn, gnu::cold]] static void stop_at_another_copy() {
    std::fputs(
        "sightlines: this Dungeon was made by another copy of the library. To use it in several modules, or "
        "after a reload, link each of them to the same libsightlines.so and not to libsightlines.a.\n",
        stderr);
    std::fflush(stderr);
    std::abort();
  }

  // The C types have hidden visibility, and GCC would warn of any class that held one.
  std::unique_ptr<void, Drop> handle_;
  std::uint64_t seed_;
};

}  // namespace sightlines
