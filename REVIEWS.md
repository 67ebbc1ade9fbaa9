# Reviews

## 2027-01-06: independent review
No wrong view or report was found. What was tried, through the C++ wrapper:
- 47,000 views in random games on maps of up to 60 by 60, half before the fixes and half after. Each
  matched a ray tracer that was written from the README's words about diamonds.
- Sides of 2^29, a corridor of 8 million tiles, extreme tiles, and 500,000 characters on one tile.
- Threads under helgrind, linking into a shared library, and the demo on 400 seeds with sanitizers.
- Times and memory on maps of scattered pillars, rows of pillars, streets and a diagonal corridor.
- Slips planted in the code, to see which ones the claims permit.

### Bugs, all fixed
1. **A door could stall the game.** On a map of 1001 by 1001 with 2% pillars, 10,000 characters and a
   range of 100, a walled-in door took 70 ms, and 290 ms with no limit on range. The README said
   0.2 ms.
2. **A report could be lost.** If the engine's `new` failed during a step, a door, an `add` or a
   `remove`, the call took effect and then threw. The README said that the process would end.
3. **The README called a rule proved that wasn't:** that a question recomputes no view. The code kept
   the rule, but no claim covered it.

### Gaps for the owner to decide
The owner has since chosen to keep all three as they are.
- **Open doorways.** With one door open in an empty room of 9 by 5, she misses the doorway in 12% of
  all pairs of her place and the door's. In one of 21 by 5 it's 40%. She saw every wall each time.
- **Memory with a long range.** In a diagonal corridor across a map of 4001 by 4001, each character
  takes 16 MB to see 20,000 tiles. Enough such characters would end the game.
- **A door can't close on a character.** It's refused, and nothing changes.

### A note from the prover
`stet prove --list-claims -v` calls the claims of `move` and `set_door` weak, as if a body that did
nothing would meet them. Such bodies were tried, and `stet prove` finds the claims false for each.

## 2027-01-06: review after turns and ranges
No bug was found. What was tried, through the C++ wrapper:
- 10,000 random games, with 187,000 turns, 80,000 single calls and 33,000 refusals, under sanitizers.
  They mixed ranges from 0 to 2^31 - 1, extreme ids and tiles, shared tiles and actions that cancel
  out. Every view, report, order and refusal matched a model written from the README's words.
- Turns of 500,000 adds or removals with patterned ids, a turn that opens 239,000 walls, a side of
  2^29, and the longest range on a field of 8001 by 8001.
- 300 turns of 6,000 actions, and 30,000 short-lived threads. Memory stayed level.
- Failing each of the library's own allocations in a change of range and a turn. Each ended the
  process, as the README allows.
- The README's commands and example, and times against the build from before ranges.
- Seven slips planted in the code. The prover refused six, including a `set_range` that does nothing,
  though it calls that function's claims weak too. The seventh is under "What's called proved".

### Gaps for the owner to decide
1. **Blindness hides her, and keen eyes spot nobody sooner.** This is the open question in NOTES.md.
   - On `.......` with a range of 8, put 1 at (0, 0) and 2 at (1, 0). A turn that sets 1's range to 0
     reports that they've parted, and `sees(2, 1)` is false. So a blinding spell, or a torch that goes
     out, hides her from the goblin beside her.
   - With a range of 2, put 1 at (0, 0) and 2 at (4, 0). Set 1's range to 6: she sees (4, 0), but
     `sees(1, 2)` is false and they haven't met. The ticket says that her sight goes by her own range,
     and SPEC.md says that sight is mutual.
2. **`in_sight_of` is about 12% slower than before ranges,** in a game that never sets one. The ticket
   asks for "today's speed". Among 10,000 characters the median went from 47 to 52 µs, and the new
   build was the slower in all of 12 pairs of runs. Steps, doors and turns were within noise.
3. **A long range needs far more memory for a moment than its view keeps.** It's about 32 bytes for
   each tile that enters, where the view keeps 1, and a turn needs that for everyone at once. On an open
   field of 1001 by 1001, one turn that gave 200 archers the longest range took 8 s and peaked at
   6.3 GB, though their views then held 0.2 GB. Running out ends the game.
4. **A single call's meetings and partings are never reported.** Blind her by `set_range` beside a
   goblin, and the next turn's `parted` is empty. An engine that mixes the two kinds of call gets a
   wrong list of who sees whom, with no error. The README warns of it.
5. **Crowds and mass changes to the map can stall a turn,** as the README warns. 10,000 who step
   together on one tile take 4 s, against 0.1 s as single calls. Setting their ranges to what they
   already are takes as long. Closing 100,000 tiles that none of 10,000 characters sees takes 1.8 s.

### What's called proved
The README said that working out a view is proved to stop as soon as walls have blocked all its light.
The code does stop, but the claim only says that no further row is lit. With `continue` for the `break`
in `Sweep.run`, every proof and every test in Stet still passed. A step in a sealed cell, with the
longest range on a map a million tiles wide, then took 2 ms and not 0.7 µs.
