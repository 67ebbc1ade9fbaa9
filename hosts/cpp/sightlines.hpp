// The library's C++17 interface. It wraps the generated C header, sightlines.h, which documents each
// call, so that memory is freed by itself and a refused call throws.
#pragma once

#include <cstdint>
#include <memory>
#include <stdexcept>
#include <vector>

#include "sightlines.h"

namespace sightlines {

using Id = std::int64_t;

struct Tile {
  std::int64_t x, y;

  friend bool operator==(Tile a, Tile b) { return a.x == b.x && a.y == b.y; }
  friend bool operator!=(Tile a, Tile b) { return !(a == b); }
  // Row by row, which is the order of every list of tiles that the library returns.
  friend bool operator<(Tile a, Tile b) { return a.y != b.y ? a.y < b.y : a.x < b.x; }
};

struct ViewChange {
  Id character;
  std::vector<Tile> entered, left;
};

enum class Problem {
  bad_size = sightlines_Problem_bad_size,
  bad_range = sightlines_Problem_bad_range,
  off_map = sightlines_Problem_off_map,
  blocked = sightlines_Problem_blocked,
  occupied = sightlines_Problem_occupied,
  unknown_character = sightlines_Problem_unknown_character,
  id_in_use = sightlines_Problem_id_in_use,
};

inline const char *describe(Problem problem) {
  switch (problem) {
    case Problem::bad_size: return "each side of the map must be 1 to 2^29 tiles, with a byte for each tile";
    case Problem::bad_range: return "the sight range must be 0 to 2^31 - 1";
    case Problem::off_map: return "that tile is off the map";
    case Problem::blocked: return "nobody can stand on a blocking tile";
    case Problem::occupied: return "a door can't close on a character";
    case Problem::unknown_character: return "no character has that id";
    case Problem::id_in_use: return "another character has that id";
  }
  return "not one of the library's problems";
}

// Thrown by a call that was refused, and so changed nothing.
struct Refused : std::runtime_error {
  explicit Refused(Problem why) : std::runtime_error(describe(why)), problem(why) {}
  Problem problem;
};

// Several threads may call the const methods at once, but nothing else may use a Dungeon during any
// other call. One that has been moved from can only be assigned to or destroyed.
class Dungeon {
 public:
  // `blocking` has a byte for each tile, row by row, which is 0 if the tile is open.
  Dungeon(std::int64_t width, std::int64_t height, const std::vector<std::uint8_t> &blocking, std::int64_t range)
      : handle_(new sightlines_Dungeon(
            ok(sightlines_Dungeon_new(width, height, {blocking.data(), blocking.size()}, range)))) {}

  ViewChange add(Id id, Tile position) {
    const sightlines_Tile tile{position.x, position.y};
    return take(ok(sightlines_Dungeon_add(handle(), id, &tile)));
  }

  ViewChange move(Id id, Tile position) {
    const sightlines_Tile tile{position.x, position.y};
    return take(ok(sightlines_Dungeon_move(handle(), id, &tile)));
  }

  ViewChange remove(Id id) { return take(ok(sightlines_Dungeon_remove(handle(), id))); }

  std::vector<ViewChange> open_door(Tile door) { return set_door(door, true); }
  std::vector<ViewChange> close_door(Tile door) { return set_door(door, false); }

  std::vector<ViewChange> set_door(Tile door, bool is_open) {
    const sightlines_Tile tile{door.x, door.y};
    return take(ok(sightlines_Dungeon_set_door(handle(), &tile, is_open)));
  }

  std::vector<Tile> view(Id id) const {
    auto list = ok(sightlines_Dungeon_view(handle(), id));
    const auto owner = own(list, sightlines_drop_TileList);
    return copy(list);
  }

  bool sees_tile(Id id, Tile target) const {
    const sightlines_Tile tile{target.x, target.y};
    return ok(sightlines_Dungeon_sees_tile(handle(), id, &tile));
  }

  bool sees(Id viewer, Id target) const { return ok(sightlines_Dungeon_sees(handle(), viewer, target)); }

  std::vector<Id> in_sight_of(Id id) const {
    auto list = ok(sightlines_Dungeon_in_sight_of(handle(), id));
    const auto owner = own(list, sightlines_drop_IntList);
    return std::vector<Id>(list.data, list.data + list.size);
  }

 private:
  struct Drop {
    void operator()(void *pointer) const {
      auto *dungeon = static_cast<sightlines_Dungeon *>(pointer);
      sightlines_drop_Dungeon(dungeon);
      delete dungeon;
    }
  };

  // Every result's `kind` numbers its two cases in the same way.
  template <typename Result>
  static auto ok(const Result &result) -> decltype(result.ok) {
    if (result.kind == sightlines_BoolOrProblem_failed) throw Refused(static_cast<Problem>(result.failed));
    return result.ok;
  }

  // Frees a result at the end of the scope, even if copying it throws.
  template <typename Value>
  static std::unique_ptr<Value, void (*)(Value *)> own(Value &value, void (*drop)(Value *)) {
    return {&value, drop};
  }

  static std::vector<Tile> copy(const sightlines_TileList &list) {
    std::vector<Tile> tiles(list.size);
    for (std::size_t i = 0; i < list.size; i++) tiles[i] = {list.data[i].x, list.data[i].y};
    return tiles;
  }

  static ViewChange copy(const sightlines_ViewChange &change) {
    return {change.character, copy(change.entered), copy(change.left)};
  }

  // The dungeon has already changed, and an engine that carried on without the report would have a
  // wrong picture from then on. So these two end the process if there's no memory to copy it to.
  static ViewChange take(sightlines_ViewChange change) noexcept {
    const auto owner = own(change, sightlines_drop_ViewChange);
    return copy(change);
  }

  static std::vector<ViewChange> take(sightlines_ViewChangeList list) noexcept {
    const auto owner = own(list, sightlines_drop_ViewChangeList);
    std::vector<ViewChange> changes;
    changes.reserve(list.size);
    for (std::size_t i = 0; i < list.size; i++) changes.push_back(copy(list.data[i]));
    return changes;
  }

  sightlines_Dungeon *handle() const { return static_cast<sightlines_Dungeon *>(handle_.get()); }

  // The C types have hidden visibility, and GCC would warn of any class that held one.
  std::unique_ptr<void, Drop> handle_;
};

}  // namespace sightlines
