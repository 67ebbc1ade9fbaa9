# Reviews

## 2027-01-06: independent review
No wrong view or report was found. What was tried, through the C++ wrapper:
- 47,000 views in random games on maps of up to 60 by 60, half before the fixes and half after. Each
  matched a ray tracer that was written from the README's words about diamonds.
- Sides of 2^29, a corridor of 8 million tiles, extreme tiles, and 500,000 characters on one tile.
- Threads under helgrind, linking into a shared library, and the demo on 400 seeds with sanitizers.
- Times and memory on maps of scattered pillars, rows of pillars, streets and a diagonal corridor.
- Slips planted in the code, to see which ones the claims permit.

### Bugs, all fixed
1. **A door could stall the game.** On a map of 1001 by 1001 with 2% pillars, 10,000 characters and a
   range of 100, a walled-in door took 70 ms, and 290 ms with no limit on range. The README said
   0.2 ms.
2. **A report could be lost.** If the engine's `new` failed during a step, a door, an `add` or a
   `remove`, the call took effect and then threw. The README said that the process would end.
3. **The README called a rule proved that wasn't:** that a question recomputes no view. The code kept
   the rule, but no claim covered it.

### Gaps for the owner to decide
The owner has since chosen to keep all three as they are.
- **Open doorways.** With one door open in an empty room of 9 by 5, she misses the doorway in 12% of
  all pairs of her place and the door's. In one of 21 by 5 it's 40%. She saw every wall each time.
- **Memory with a long range.** In a diagonal corridor across a map of 4001 by 4001, each character
  takes 16 MB to see 20,000 tiles. Enough such characters would end the game.
- **A door can't close on a character.** It's refused, and nothing changes.

### A note from the prover
`stet prove --list-claims -v` calls the claims of `move` and `set_door` weak, as if a body that did
nothing would meet them. Such bodies were tried, and `stet prove` finds the claims false for each.

## 2027-01-06: review after turns and ranges
No bug was found. What was tried, through the C++ wrapper:
- 10,000 random games, with 187,000 turns, 80,000 single calls and 33,000 refusals, under sanitizers.
  They mixed ranges from 0 to 2^31 - 1, extreme ids and tiles, shared tiles and actions that cancel
  out. Every view, report, order and refusal matched a model written from the README's words.
- Turns of 500,000 adds or removals with patterned ids, a turn that opens 239,000 walls, a side of
  2^29, and the longest range on a field of 8001 by 8001.
- 300 turns of 6,000 actions, and 30,000 short-lived threads. Memory stayed level.
- Failing each of the library's own allocations in a change of range and a turn. Each ended the
  process, as the README allows.
- The README's commands and example, and times against the build from before ranges.
- Seven slips planted in the code. The prover refused six, including a `set_range` that does nothing,
  though it calls that function's claims weak too. The seventh is under "What's called proved".

### Gaps for the owner to decide
1. **Blindness hides her, and keen eyes spot nobody sooner.** This is the open question in NOTES.md.
   - On `.......` with a range of 8, put 1 at (0, 0) and 2 at (1, 0). A turn that sets 1's range to 0
     reports that they've parted, and `sees(2, 1)` is false. So a blinding spell, or a torch that goes
     out, hides her from the goblin beside her.
   - With a range of 2, put 1 at (0, 0) and 2 at (4, 0). Set 1's range to 6: she sees (4, 0), but
     `sees(1, 2)` is false and they haven't met. The ticket says that her sight goes by her own range,
     and SPEC.md says that sight is mutual.
2. **`in_sight_of` is about 12% slower than before ranges,** in a game that never sets one. The ticket
   asks for "today's speed". Among 10,000 characters the median went from 47 to 52 µs, and the new
   build was the slower in all of 12 pairs of runs. Steps, doors and turns were within noise.
3. **A long range needs far more memory for a moment than its view keeps.** It's about 32 bytes for
   each tile that enters, where the view keeps 1, and a turn needs that for everyone at once. On an open
   field of 1001 by 1001, one turn that gave 200 archers the longest range took 8 s and peaked at
   6.3 GB, though their views then held 0.2 GB. Running out ends the game.
4. **A single call's meetings and partings are never reported.** Blind her by `set_range` beside a
   goblin, and the next turn's `parted` is empty. An engine that mixes the two kinds of call gets a
   wrong list of who sees whom, with no error. The README warns of it.
5. **Crowds and mass changes to the map can stall a turn,** as the README warns. 10,000 who step
   together on one tile take 4 s, against 0.1 s as single calls. Setting their ranges to what they
   already are takes as long. Closing 100,000 tiles that none of 10,000 characters sees takes 1.8 s.

### What's called proved
The README said that working out a view is proved to stop as soon as walls have blocked all its light.
The code does stop, but the claim only says that no further row is lit. With `continue` for the `break`
in `Sweep.run`, every proof and every test in Stet still passed. A step in a sealed cell, with the
longest range on a map a million tiles wide, then took 2 ms and not 0.7 µs.

## 2027-01-06: review of how an engine hosts the library
One bug was found. What was tried, through the C++ wrapper and the README's release build:
- One Dungeon used from a program and a shared library, from a plugin, and after reloading the plugin.
- A Dungeon made before `main`, one used after a fork, a large turn on a fiber with 16 KB of stack, and
  5,000 fresh processes in which three threads raced to make the first call.
- The demo as C++20 and C++23, and with static linking, link-time optimization and other flags.
- 35,000 views on maps of up to 150 by 150. Each matched the usual recursive algorithm for symmetric
  shadowcasting, written separately, and none got out of a sealed region, whatever its shape.
- Every place in empty round, octagonal and diamond-shaped rooms of up to 25 tiles across.
- Turns of 262,000 doors in regular patterns, of one door moved 200,000 times, and of a whole level,
  and turns after 3 million characters had come and gone.

### Bug, not yet fixed
1. **With nine or more characters, a Dungeon gives wrong answers in any module but the one that filled
   it.** That's so for an engine whose game code is in a shared library. Each of the two links
   out/libsightlines.a, as the README says, and neither will link without it.

   ```cpp
   // game.cpp
   #include "sightlines.hpp"
   using namespace sightlines;
   TurnReport open(Dungeon &d) { return d.play({Action::open_door({2, 0})}); }
   ```
   ```cpp
   // engine.cpp
   #include <iostream>
   #include "sightlines.hpp"
   using namespace sightlines;
   TurnReport open(Dungeon &d);
   int main() {
     Dungeon d(5, 1, {0, 0, 1, 0, 0}, 8);
     for (Id id = 1; id <= 9; id++) d.add(id, {id == 1 ? 0 : 4, 0});
     const TurnReport r = open(d);
     std::cout << r.views.size() << ' ' << r.met.size() << ' ' << d.sees(1, 2) << '\n';
   }
   ```
   ```sh
   flags="-std=c++17 -O2 -Iout -Ihosts/cpp -pthread"
   c++ $flags -fPIC -shared game.cpp out/libsightlines.a -o libgame.so
   c++ $flags engine.cpp out/libsightlines.a ./libgame.so -o engine && ./engine
   ```

   **The right answer** is `9 8 1`: the door opens, nine views change, and 1 meets the eight beyond it.
   The same two files print that when they're linked into one program. Only one thread is used, and
   neither the README nor the wrapper says that a Dungeon has to stay in one module.

   **It printed** `18 36 0`, in all of 300 runs, with no error. Each view is reported twice, with tiles
   entering that were already in it, and 28 meetings are invented. The Dungeon is then wrong for the
   engine too: 1 doesn't see 2 through the open door, and `in_sight_of(2)` lists 3 to 9 twice each. That
   breaks rules 2, 5, 7 and 8 of NOTES.md. Also seen:
   - With eight characters the turn is right, so a small trial won't show it.
   - In the shared library, `sees(1, 2)` is refused as an unknown character. In a build with
     `-O0 -fvisibility-inlines-hidden`, `add(1, …)` is accepted though 1 is there. Which calls go wrong
     depends on the compiler's flags, but the turn did with each set that was tried.
   - A plugin that fills its own Dungeon, and is then unloaded and loaded again, knows none of its
     characters. That's so with 9 or 1,000 of them, and not with 8.
   - The example prints `9 8 1` if both modules link one library that was built with `--shared`, which
     the README doesn't mention. Reloading wasn't tried that way.

### Gaps for the owner to decide
1. **A room that isn't a rectangle can have gaps in its walls.** SPEC.md and rule 3 of NOTES.md promise
   none in any empty room, and the README proves it only for rectangles. On a map of 15 by 15, open the
   tiles where (x - 7)² + (y - 7)² ≤ 42. From (5, 1) she misses the walls at (3, 1), (11, 1) and (2, 2),
   though she sees the floor beside each. She misses such a wall from 28 of the room's 137 places.
   Octagons and diamonds lose only walls that touch the floor at a corner. Other walls are in the way
   each time, so rule 4 hides what rule 3 would show.
2. **Laying out a level and filling it in the same turn can take over a minute.** The README warns that
   each door passes over all of the characters, and the last review saw 1.8 s from that. On a solid map
   of 1001 by 1001 with a range of 12, one turn that opened the 758,520 floor tiles of `Level(1001, 1001, 1)`
   and added 10,000 characters took 31 to 82 s. The same actions took 0.4 s as two turns, tiles first,
   and 0.1 s as single calls. With 50 characters, the one turn took 0.6 s.
