// Tests what the wrapper does when the engine's `new` runs out of memory. It's a program of its own,
// since it replaces that operator.
#include <sys/wait.h>
#include <unistd.h>

#include <cstdio>
#include <cstdlib>
#include <exception>

#include "sightlines.hpp"

using namespace sightlines;

static int allocations_left = -1;  // There's no limit while this is negative.

// GCC takes these for a mismatched pair if it inlines one of them.
[[gnu::noinline]] void *operator new(std::size_t size) {
  if (allocations_left == 0) throw std::bad_alloc();
  if (allocations_left > 0) allocations_left--;
  return std::malloc(size);
}

[[gnu::noinline]] void operator delete(void *block) noexcept { std::free(block); }
[[gnu::noinline]] void operator delete(void *block, std::size_t) noexcept { std::free(block); }

constexpr Id hero = 1, goblin = 2, newcomer = 3;

// Everyone's view, which is empty for someone who isn't there.
static std::vector<std::vector<Tile>> views_in(const Dungeon &dungeon) {
  std::vector<std::vector<Tile>> views;
  for (Id id : {hero, goblin, newcomer}) {
    try {
      views.push_back(dungeon.view(id));
    } catch (const Refused &) {
      views.emplace_back();
    }
  }
  return views;
}

enum Outcome { returned = 10, ended_the_process, changed_nothing, lost_its_report };

// Runs a call in a child process, with only so many allocations left.
static int outcome_of(void (*call)(Dungeon &), int allocations) {
  if (const pid_t child = fork(); child != 0) {
    int status = 0;
    return child > 0 && waitpid(child, &status, 0) == child && WIFEXITED(status) ? WEXITSTATUS(status) : -1;
  }

  std::set_terminate([] { _exit(ended_the_process); });
  Dungeon dungeon(5, 1, {0, 0, 1, 0, 0}, 8);
  dungeon.add(hero, {0, 0});
  dungeon.add(goblin, {4, 0});
  const auto before = views_in(dungeon);
  try {
    allocations_left = allocations;
    call(dungeon);
  } catch (const std::exception &) {
    allocations_left = -1;
    _exit(views_in(dungeon) == before ? changed_nothing : lost_its_report);
  }
  _exit(returned);
}

// A call may return, end the process, or throw and change nothing, whichever allocation fails.
static bool is_safe(const char *name, void (*call)(Dungeon &)) {
  for (int allocations = 0;; allocations++) {
    const int outcome = outcome_of(call, allocations);
    if (outcome == returned) return true;
    if (outcome != ended_the_process && outcome != changed_nothing) {
      std::fprintf(stderr, "%s %s when allocation %d failed.\n", name,
                   outcome == lost_its_report ? "lost its report" : "crashed", allocations + 1);
      return false;
    }
  }
}

int main() {
  bool passed = true;
  passed &= is_safe("add", [](Dungeon &dungeon) { dungeon.add(newcomer, {1, 0}); });
  passed &= is_safe("move", [](Dungeon &dungeon) { dungeon.move(hero, {3, 0}); });
  passed &= is_safe("set_range", [](Dungeon &dungeon) { dungeon.set_range(hero, 0); });
  passed &= is_safe("remove", [](Dungeon &dungeon) { dungeon.remove(goblin); });
  passed &= is_safe("open_door", [](Dungeon &dungeon) { dungeon.open_door({2, 0}); });
  passed &= is_safe("close_door", [](Dungeon &dungeon) { dungeon.close_door({1, 0}); });
  passed &= is_safe("play", [](Dungeon &dungeon) {
    dungeon.play({Action::open_door({2, 0}), Action::add(newcomer, {1, 0}), Action::remove(goblin)});
  });
  passed &= is_safe("view", [](Dungeon &dungeon) { dungeon.view(hero); });
  if (!passed) return 1;
  std::puts("The memory tests passed.");
}
