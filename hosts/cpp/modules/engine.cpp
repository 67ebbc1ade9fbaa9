// An engine that shares its dungeons with game code in a shared library and in a plugin. Its argument
// is "one-copy" if all three are linked to use one copy of the library. If it's "own-copies", a call
// may stop, though the linker may also have bound it to another module's copy.
#include <csetjmp>
#include <csignal>
#include <optional>

#include "calls.hpp"
#include "crowd.hpp"
#include "plugin.hpp"

extern "C" const Module *game_module();
extern "C" void game_open_the_door(Dungeon *dungeon, Id last);

static void game_code_opens_the_engines_door(Id last) {
  Dungeon dungeon = crowd_behind_a_door(last);
  game_open_the_door(&dungeon, last);
  look_through_the_door(dungeon, last);
  swing_the_door(dungeon, last, false);
}

static Call random_call(Level &level, Call::Kind kind, int ids) {
  const auto tile = [&] { return Tile{level.below(level.width + 1), level.below(level.height)}; };
  Call call{kind, level.below(ids), level.below(ids), tile(), level.below(14) - 1, level.below(2) == 0, {}};
  for (int left = level.below(4); left > 0; left--) {
    call.actions.push_back({Action::Kind(level.below(6)), level.below(ids), tile(), level.below(14) - 1});
  }
  return call;
}

// Gives nothing if the call aborts. The test goes on, so that it can tell if the dungeon had changed.
static std::optional<std::string> answer_unless_stopped(const Module &module, Dungeon &dungeon, const Call &call) {
  static sigjmp_buf stopped;
  if (sigsetjmp(stopped, true)) {
    std::signal(SIGABRT, SIG_DFL);
    return std::nullopt;
  }
  std::signal(SIGABRT, [](int) { siglongjmp(stopped, 1); });
  std::string given = module.answer(dungeon, call);
  std::signal(SIGABRT, SIG_DFL);
  return given;
}

// Any module makes the dungeon, any makes each call, and the plugin is reloaded now and then. Each
// answer has to be that of a dungeon that never leaves the engine.
static void no_module_gets_a_wrong_answer(Plugin &plugin, unsigned seed, int ids, bool may_stop) {
  Level level(25, 13, seed);
  const auto any_module = [&] {
    const Module *modules[] = {&this_module, game_module(), plugin.find<const Module *()>("game_module")()};
    return *modules[level.below(3)];
  };

  Dungeon *alone = this_module.make(level), *shared = any_module().make(level);
  for (int turn = 0; turn < ids + 300; turn++) {
    if (level.below(150) == 0) plugin.reload();
    const Call call = random_call(level, turn < ids ? Call::add : Call::Kind(level.below(Call::kinds)), ids);
    const auto given = answer_unless_stopped(any_module(), *shared, call);
    EXPECT(given ? *given == answer(*alone, call) : may_stop);
  }

  this_module.destroy(alone);
  any_module().destroy(shared);
}

int main(int count, char **arguments) {
  EXPECT(count == 2);
  const bool has_one_copy = std::string(arguments[1]) == "one-copy";

  Plugin plugin;
  for (unsigned seed = 0; seed < 12; seed++) {
    for (int ids : {4, 20, 200}) no_module_gets_a_wrong_answer(plugin, seed, ids, !has_one_copy);
  }

  if (has_one_copy) {
    for (Id last : {9, 1000}) game_code_opens_the_engines_door(last);
  }
}
