# sightlines
A library for a C++ dungeon game. It works out what each character can see, by symmetric
shadowcasting with exact fractions, and reports the tiles that enter or leave each view when someone
steps or a door moves.

## Try it
This builds the library into out/, and runs a demo that generates a dungeon and prints views as text.
The demo's arguments are a seed and a sight range.

```sh
stet release sightlines.stet --lib c -o out
c++ -std=c++17 -O2 -Iout hosts/cpp/demo.cpp out/libsightlines.a -pthread -o out/demo
out/demo 1 12
```

## Use it
Compile with `-Iout -Ihosts/cpp`, and link out/libsightlines.a.

```cpp
#include <iostream>
#include "sightlines.hpp"

int main() {
  // A corridor of 5 by 1 tiles with a closed door in the middle, and a sight range of 8.
  sightlines::Dungeon dungeon(5, 1, {0, 0, 1, 0, 0}, 8);
  const sightlines::Id hero = 1, goblin = 2;
  dungeon.add(hero, {0, 0});
  dungeon.add(goblin, {4, 0});

  for (const auto &change : dungeon.open_door({2, 0})) {
    std::cout << change.character << " sees " << change.entered.size() << " more tiles\n";
  }
  for (auto id : dungeon.in_sight_of(hero)) std::cout << "She sees " << id << ", and it sees her\n";
}
```

| Call | Returns |
|-|-|
| `add(id, tile)`, `move(id, tile)`, `remove(id)` | The tiles that `entered` and `left` that character's view |
| `open_door(tile)`, `close_door(tile)`, `set_door(tile, is_open)` | The same for each character whose view changed |
| `view(id)`, `sees_tile(id, tile)` | The tiles that she sees, or whether she sees one |
| `in_sight_of(id)`, `sees(id, other)` | The others that she sees, who also see her, or whether she sees one |

A call throws `sightlines::Refused`, and changes nothing, if it has a bad size, range, id or tile, or
would leave someone inside a wall or a closed door. Running out of memory either ends the process, or
throws `std::bad_alloc` and changes nothing. Threads can share a Dungeon only while all of them just
read it.

## How sight works
- The range is a circle: dx² + dy² ≤ range².
- A blocking tile acts as the diamond inside it, whose points are the middles of its sides. Only that
  diamond stops a line. Characters don't block sight.
- An open tile is seen if a straight line from the center of her tile reaches its center, and a
  blocking tile if such a line gets into its diamond. Reaching just a corner of its square isn't enough.
- **Sight passes through a diagonal crack,** in both directions. To seal one, fill either of the open
  tiles beside it.
- A line may graze walls on one side, but not on both.
- Her *light* falls on each tile within range whose diamond a line gets into. That includes some open
  tiles that she doesn't see, because no line reaches their centers.
- A step recomputes only that character's view. A door recomputes only the views whose light falls on
  it.

With 50 characters in rooms and a range of 12, a step takes about 5 µs and a door about 10 µs.

A view's time and memory grow with **the smallest rectangle around its light,** however few of that
rectangle's tiles she sees. A step that sees a million tiles of open field takes about 11 ms. One onto
the crossing of two corridors that span a map of 4001 by 4001 takes 14 ms. There she sees only 24,000
tiles, but her view takes 16 MB. In one such corridor she sees 12,000, and a step takes 0.2 ms. Long
diagonal corridors and rows of pillars are as costly as a crossing. A short range keeps the rectangle
small.

A door costs about one step for each view that it recomputes. Finding those takes under 0.1 ms among
10,000 characters, however much they see. hosts/cpp/bench.cpp times steps and doors.

## What's proved
For every map, range and series of calls:
- If one character sees another, that one sees her.
- After every step and door, each view holds exactly the tiles that are visible on the map as it is
  now, by the rule of straight lines in sight.stet. So it's what a fresh calculation would give.
- In an empty rectangular room, she sees all of its walls, corners and floor that are within range.
  An open doorway isn't a wall, and she may miss it at a glancing angle.
- From inside a rectangular room whose walls and corners all block, she sees nothing beyond them.
- A report holds exactly the tiles that entered and left. A door gives one for each view that
  changed, and for no other.
- Every list of tiles goes row by row, with no tile twice.
- A door's reports and `in_sight_of` name each character at most once. They go in the order that the
  characters were added, except that a removal moves the last one into the gap.
- A valid call is never refused, and a refused one gives the right reason and changes nothing.
- No call can overflow or index out of range.
- A door recomputes only the views whose light falls on it, and a step at most one. Asking what
  someone sees recomputes none.
- Working out a view stops at the range, or as soon as walls have blocked all its light. Its rectangle
  is the smallest that holds its light.

Where the proofs stop:
- They take the rule in sight.stet as given. That it means what "How sight works" says of diamonds,
  cracks and grazing is only tested, on examples and against a separate ray tracer.
- They don't limit time or memory. The figures above were measured, and no test holds the library to
  them. It's only tested that a view doesn't visit the same tile over and over, and that a door with
  no light on it is quick however far the characters see.
- All of the C++ is only tested, including the wrapper sightlines.hpp and its use from threads. Those
  tests play long games on the built library, with sanitizers that catch a leak in the wrapper, and
  make the wrapper's allocations fail.

None of these rules is left to a check at run time.
