# sightlines
This library works out what each character can see in a C++ dungeon game. Your engine gives it a grid
of open and blocking tiles, and tells it whenever someone steps or a door moves. It answers with the
tiles that entered or left each view, and can tell you who sees whom. Sight between characters is always
mutual, so if a goblin can see the hero, she can see it. Drawing, monsters' behavior and the memory of
explored rooms stay in your engine.

The library is written in Stet, whose compiler proves its main rules. You call it through one C++17
header, hosts/cpp/sightlines.hpp.

## A first example
This program, hosts/cpp/example.cpp, opens a door between the hero and a goblin, and then shuts it.

```cpp
#include <iostream>

#include "sightlines.hpp"

int main() {
  // A corridor of 5 by 1 tiles with a closed door in the middle, and a sight range of 8.
  sightlines::Dungeon dungeon(5, 1, {0, 0, 1, 0, 0}, 8);
  const sightlines::Id hero = 1, goblin = 2;
  dungeon.add(hero, {0, 0});
  dungeon.add(goblin, {4, 0});

  for (const auto &change : dungeon.open_door({2, 0})) {
    std::cout << change.character << " sees " << change.entered.size() << " more tiles\n";
  }
  for (auto id : dungeon.in_sight_of(hero)) std::cout << "She sees " << id << ", and it sees her\n";

  // In one turn, she steps forward and shuts the door.
  using sightlines::Action;
  const auto report = dungeon.play({Action::move(hero, {1, 0}), Action::close_door({2, 0})});
  for (auto pair : report.parted) std::cout << pair.first << " and " << pair.second << " have parted\n";
}
```

You need `stet` and a C++ compiler. Run these commands from the project's top folder. The first one
proves, tests and builds the library, which takes a minute or so.

```sh
stet release sightlines.stet --lib c -o out
c++ -std=c++17 -O2 -Iout -Ihosts/cpp hosts/cpp/example.cpp out/libsightlines.a -pthread -o out/example
out/example
```

The example prints these lines:

```text
1 sees 2 more tiles
2 sees 2 more tiles
She sees 2, and it sees her
1 and 2 have parted
```

Build your own game in the same way if it's a single program. **If any of it is in a shared library or
a plugin, follow [Several modules](#several-modules) instead.**

There's also a demo, which generates a dungeon and plays a few turns. It prints views as text, and says
who met, who parted and who saw a door move. Its arguments are a seed and a sight range.

```sh
c++ -std=c++17 -O2 -Iout hosts/cpp/demo.cpp out/libsightlines.a -pthread -o out/demo
out/demo 1 12
```

## How sight works
A tile is written (x, y), where x grows to the east and y to the south from (0, 0). Each tile is either
open or blocks, and any tile can be a door. A character's *view* is the set of tiles that she sees. The
library finds it by symmetric shadowcasting with exact fractions, which comes to these rules:

- She sees only within her range, which is a circle: dx² + dy² ≤ range².
- A blocking tile acts as the diamond inside it, whose points are the middles of its sides. Only that
  diamond stops a line. Characters don't block sight.
- An open tile is seen if a straight line from the center of her tile reaches its center, and a
  blocking tile if such a line gets into its diamond. Reaching just a corner of its square isn't enough.
- **Sight passes through a diagonal crack,** in both directions. To seal one, fill either of the open
  tiles beside it.
- A line may graze walls on one side, but not on both.
- An open doorway is floor and not a wall, so she may miss it at a glancing angle.

Her *light* falls on each tile within range whose diamond a line gets into. That includes some open
tiles that she doesn't see, because no line reaches their centers. A door recomputes only the views whose
light falls on it, and a step or a change of range recomputes only that character's view.

### For level designers
**Only an empty rectangular room is sure to show all of its walls** that are within her range. In any
other room, even an empty one, one wall may hide another, and so leave a gap beside floor that she
sees. This is the top of a round room, which is open where (x - 7)² + (y - 7)² ≤ 42:

```text
###############
###?#@....#?###
##?.........###
##...........##
```

From `@` at (5, 1), she sees the floor at (3, 2) and (11, 2), but not the walls beside it that are
marked `?`, at (3, 1), (11, 1) and (2, 2). The walls at (4, 1) and (10, 1) are in the way. She misses
such a wall from 28 of the room's 137 floor tiles.

## Calls
`Dungeon(width, height, blocking, range)` makes a dungeon. `blocking` has a byte for each tile, row by
row, which is 0 if the tile is open. Each side is 1 to 2^29 tiles, and the range is 0 to 2^31 - 1. You
choose each character's id, which can be any 64-bit integer.

| Call | What it returns |
|-|-|
| `add(id, tile)`, `move(id, tile)`, `set_range(id, range)`, `remove(id)` | The tiles that `entered` and `left` that character's view |
| `open_door(tile)`, `close_door(tile)`, `set_door(tile, is_open)` | The same for each character whose view changed |
| `play(actions)` | A turn's `views`, `met`, `parted` and `doors` |
| `view(id)`, `sees_tile(id, tile)` | The tiles that she sees, or whether she sees one |
| `in_sight_of(id)`, `sees(id, other)` | The others that she sees, who also see her, or whether she sees one |

A call throws `sightlines::Refused`, and changes nothing, if it has a bad size, range, id or tile, or
would leave someone inside a wall or a closed door. So to close a door on someone's tile, move or remove
her first. Running out of memory either ends the process, or throws `std::bad_alloc` and changes nothing.
Threads can share a Dungeon only while all of them just read it.

## Ranges
Everyone who's added starts with the dungeon's range, even if that id had another before.
`set_range(id, range)` gives her one of her own, from 0 to 2^31 - 1, which may be shorter or longer.
She keeps it through steps, doors and turns, and it doesn't change the order of characters. An unknown
id is refused before a bad range.

Her tiles go by her own range, and so does whether she's a door's witness. But **two characters see
each other only if each has the other's tile in view,** so that nobody is ambushed unfairly. The
shorter of their ranges decides `sees`, `in_sight_of`, `met` and `parted`. An archer may see a far
goblin's tile and not the goblin, and someone with a range of 0 is seen only from her own tile.

So to learn whether a goblin sees her, ask `sees` or `in_sight_of`. `view` and `sees_tile` tell only
of tiles, and with different ranges they aren't mutual.

## Turns
`play` carries out many actions at once, and also reports who has met or parted and who saw a door move.
A turn is a list of actions, which may be empty. `Action::add`, `move`, `set_range`, `remove`,
`open_door`, `close_door` and `set_door` each follow the rules of the call with that name, on the
dungeon as the earlier actions left it. If one would be refused, the turn changes nothing and throws
`TurnRefused`. That's a `Refused` that also has the `place` of the first such action, counting from 0.

The report compares only the dungeon before the turn with the dungeon after it. An id that's removed
and added again is the same character, and someone who's off the map neither sees nor is seen.

| List | Holds | Order |
|-|-|-|
| `views` | The tiles that `entered` and `left`, for each character whose view differs | The characters' order after the turn, then those who have gone, in the order that they had |
| `met` | Each pair who see each other now, and didn't before | The lower id is `first`. By `first`, then `second` |
| `parted` | Each pair who saw each other before, and don't now | The same |
| `doors` | Each `tile` that has opened or closed, whether it `is_open`, and its `witnesses`: those on the map who saw it before or see it now | Row by row. Witnesses go in the characters' order after the turn |

Single calls can be used between turns, but no report tells of the meetings and partings that they
cause. An engine that keeps its list of who sees whom from reports should play only turns.

## Several modules
**A Dungeon only works with the copy of the library that made it.** Each module that links
libsightlines.a has its own copy, and a plugin gets a new one whenever it's reloaded. So build the
shared library, and link it to every module that includes sightlines.hpp, in place of the archive:

```sh
stet release sightlines.stet --lib c --shared -o out/shared
c++ -std=c++17 -O2 -Iout/shared -Ihosts/cpp -fPIC -shared game.cpp \
  -Lout/shared -lsightlines -Wl,-rpath,"$PWD/out/shared" -pthread -o libgame.so
c++ -std=c++17 -O2 -Iout/shared -Ihosts/cpp engine.cpp ./libgame.so \
  -Lout/shared -lsightlines -Wl,-rpath,"$PWD/out/shared" -pthread -ldl -o engine
```

A plugin is built as libgame.so is, and left out of the engine's command. Ship libsightlines.so with the
game, and set the rpath to where it will be. It stays loaded even when a plugin is unloaded, so any
module can use any Dungeon, before or after a reload, and gets the answers that one program would.

If a call would reach another copy, it prints "this Dungeon was made by another copy of the library"
and aborts, before it reads or changes the dungeon. That can happen if any of several modules links
the archive, or if `dlmopen` loads a second libsightlines.so. The check is in sightlines.hpp, so it
doesn't cover code that calls the generated C header directly.

## Time and memory
These times were measured on one machine, and hosts/cpp/bench.cpp prints many of them for yours. The
*large level* is a map of 1001 by 1001 with 10,000 characters in its rooms, and a range of 12.

| What happens | Measured | The limit that a test checks |
|-|-|-|
| A step, among 50 characters in rooms with a range of 12 | 5 µs | |
| A door, among those 50 | 10 µs | |
| A step that sees a million tiles of open field | 15 ms | |
| A step in a corridor that spans a map of 4001 by 4001 | 0.2 ms | |
| A step onto the crossing of two such corridors | 17 ms | |
| A step in a sealed cell, with the longest range | | At most 10 times as long as with a range of 12 |
| A door with no light on it, among 10,000 characters | Under 0.1 ms, however much they see | Among up to 200 characters, under 20 times as long as with a range of 1 |
| A turn of one step on the large level | 0.08 ms | Under 0.5 ms |
| A turn of one door there | 0.08 ms | |
| A turn in which everyone there steps | 70 ms, against 48 ms as single calls | At most 3 times as long as single calls |
| A turn in which all of its 12,595 doors move | 90 ms | |
| A turn that opens all of its 758,520 floor tiles, and then adds everyone | 0.3 s, which is twice as long as two turns take | At most 3 times as long as two turns |
| A turn that closes 100,000 tiles far from 10,000 characters | 15 ms | Under 0.3 s |
| A turn of 30,000 doors and 10,000 characters, mixed in 80 ways | | At most 4 times as long as the doors alone, plus adding the characters |
| A turn in which 5,000 characters step together on one tile | 1 s | |

A view's time and memory grow with **the smallest rectangle around its light,** however few of that
rectangle's tiles she sees. At the crossing above she sees only 24,000 tiles, which is twice as many as
in one corridor, but her view takes 16 MB. Long diagonal corridors and rows of pillars are as costly as a
crossing. A short range keeps the rectangle small.

A door costs about one step for each view that it recomputes. Every turn passes over all of the
characters, and searches its doors for those near each of them. So a turn's doors and characters add up
in time, apart from the doors that are near someone. **Crowds cost more,** since a turn checks each pair
in sight that it may have changed.

**Nothing limits memory, and running out can end the game.** A call briefly needs about 32 bytes for
each tile that it reports, so long ranges on open ground can take gigabytes. While a turn runs, it holds
both the old and the new version of each view that it works out.

## What's proved
Stet proves the rules below for every map, range and series of calls to one copy of the library. None
of them is left to a check at run time.

**Sight**
- If one character sees another, that one sees her, whatever their ranges. They see each other just
  when each has the other's tile in view.
- No view is ever stale. After every call, it holds exactly the tiles that are visible within her
  range, on the map as it is now.
- She has the dungeon's range when she's added, and then the last one that was set for her. Nothing
  else changes it.
- In an empty rectangular room, she sees all of its walls, corners and floor that are within range.
  An open doorway doesn't count as one of its walls.
- From inside a rectangular room whose walls and corners all block, she sees nothing beyond them.

**Reports**
- A report holds exactly the tiles that entered and left. A door or a turn gives one for each view
  that changed, and for no other.
- Every list of tiles goes row by row, with no tile twice.
- A door's reports and `in_sight_of` name each character at most once. They go in the order that the
  characters were added, except that a removal moves the last one into the gap.
- A turn's four lists hold just what "Turns" says, in that order. So an engine that plays only turns
  is told of every meeting and parting once, and of none that didn't happen.

**Refusals**
- A valid call is never refused. A refused one gives the right reason and changes nothing.
- A turn happens whole or not at all. If one of its actions would be refused as a single call, the
  turn gives the first such action's reason and place, and changes nothing. Otherwise it leaves the
  dungeon just as those single calls would.
- No call can overflow or index out of range.

**Work**
- A step or a change of range recomputes at most one view, and a door only those whose light falls on
  it. Asking what someone sees recomputes none.
- A turn recomputes each view at most once, and only for someone who was added or moved, whose range
  was set, or whose light fell on a door that ends up changed.
- Working out a view goes outward a row at a time, in each of four directions. It passes over no more
  rows once it reaches her range, or walls have blocked all its light in that direction.
- A view is stored in the smallest rectangle that holds its light.

## What's only tested
- **The meaning of "visible" is only tested.** The proofs use the rule of straight lines in sight.stet.
  Tests show that it matches what "How sight works" says of diamonds, cracks and grazing, on examples and
  against a separate ray tracer.
- **Time is only tested.** The proofs count views and rows, and no other work. Tests check just the
  limits under "Time and memory", and that a view doesn't visit the same tile over and over.
- **The memory that a call needs is neither proved nor tested.** Those figures were measured by hand.
- **All of the C++ is only tested,** including the wrapper sightlines.hpp and its use from threads. The
  tests play long games on the built library, check the wrapper for leaks, and make its allocations fail.
- **The check for another copy of the library is only tested,** and only on Linux. The wrapper makes it
  on every call. The tests share dungeons among an engine, a shared library and a plugin that's reloaded,
  with one copy of the library and with several. The check relies on `sightlines_stet_seed`, a symbol
  that Stet doesn't document, so a later version of Stet could break it.

## Working on the library
Run `stet prove --thorough` to prove the claims, and `stet test --thorough --scripts` to run all of the
tests, including those in C++. NOTES.md has the rules that every change has to keep.

Start reading at sightlines.stet, which has the single calls and their claims, and at turns.stet, which
has `play`. The claims' terms are in terms.stet and replay.stet, and their proofs are in proofs/. A view
is worked out in shadowcast.stet, and stored in view.stet. The Stet tests compare the library with a slow
model in world.tests. In hosts/cpp, speed_tests.cpp checks every limit on time, and bench.cpp only measures.
