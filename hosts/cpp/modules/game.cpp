// Game code, which is built as a shared library and as a plugin.
#include "calls.hpp"
#include "crowd.hpp"

#pragma GCC visibility push(default)
extern "C" {

const Module *game_module() { return &this_module; }

Dungeon *game_fill(Id last) { return new Dungeon(crowd_behind_a_door(last)); }

void game_open_the_door(Dungeon *dungeon, Id last) {
  swing_the_door(*dungeon, last, true);
  look_through_the_door(*dungeon, last);
}

void game_destroy(Dungeon *dungeon) { delete dungeon; }
}
#pragma GCC visibility pop
