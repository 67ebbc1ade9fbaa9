// An engine that shares its dungeons with game code in other modules.
#include "crowd.hpp"

extern "C" void game_open_the_door(Dungeon *dungeon, Id last);

static void game_code_opens_the_engines_door(Id last) {
  Dungeon dungeon = crowd_behind_a_door(last);
  game_open_the_door(&dungeon, last);
  look_through_the_door(dungeon, last);
  swing_the_door(dungeon, last, false);
}

int main() {
  for (Id last : {9, 1000}) game_code_opens_the_engines_door(last);
}
