// An engine that keeps a plugin's dungeon while it reloads the plugin. It doesn't link the library,
// so it does nothing to keep that loaded.
#include <cstdint>

#include "plugin.hpp"

namespace sightlines {
class Dungeon;
}
using sightlines::Dungeon;

int main() {
  Plugin plugin;
  for (std::int64_t last : {9, 1000}) {
    Dungeon *dungeon = plugin.find<Dungeon *(std::int64_t)>("game_fill")(last);
    plugin.reload();
    plugin.find<void(Dungeon *, std::int64_t)>("game_open_the_door")(dungeon, last);
    plugin.find<void(Dungeon *)>("game_destroy")(dungeon);
  }
}
