// Tests what the wrapper does when the engine's `new` runs out of memory. It's a program of its own,
// since it replaces that operator.
#include <sys/wait.h>
#include <unistd.h>

#include <cstdio>
#include <cstdlib>
#include <exception>

#include "sightlines.hpp"

using namespace sightlines;

static int allocations_left = -1;  // There's no limit while this is negative.

// GCC takes these for a mismatched pair if it inlines one of them.
[[gnu::noinline]] void *operator new(std::size_t size) {
  if (allocations_left == 0) throw std::bad_alloc();
  if (allocations_left > 0) allocations_left--;
  return std::malloc(size);
}

[[gnu::noinline]] void operator delete(void *block) noexcept { std::free(block); }
[[gnu::noinline]] void operator delete(void *block, std::size_t) noexcept { std::free(block); }

constexpr Id hero = 1, goblin = 2;

enum Outcome { returned = 10, ended_the_process, changed_nothing, lost_its_report };

// Runs a call in a child process, with only so many allocations left.
static int outcome_of(void (*call)(Dungeon &), int allocations) {
  if (const pid_t child = fork(); child != 0) {
    int status = 0;
    return child > 0 && waitpid(child, &status, 0) == child && WIFEXITED(status) ? WEXITSTATUS(status) : -1;
  }

  std::set_terminate([] { _exit(ended_the_process); });
  Dungeon dungeon(5, 1, {0, 0, 1, 0, 0}, 8);
  dungeon.add(hero, {0, 0});
  dungeon.add(goblin, {4, 0});
  const auto before = dungeon.view(hero);
  try {
    allocations_left = allocations;
    call(dungeon);
  } catch (const std::exception &) {
    allocations_left = -1;
    _exit(dungeon.view(hero) == before ? changed_nothing : lost_its_report);
  }
  _exit(returned);
}

int main() {
  if (outcome_of([](Dungeon &dungeon) { dungeon.open_door({2, 0}); }, 0) != ended_the_process) {
    std::fputs("A door that ran out of memory didn't end the process.\n", stderr);
    return 1;
  }
  std::puts("The memory tests passed.");
}
