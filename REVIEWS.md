# Reviews

## 2027-01-06: independent review
No wrong view or report was found. What was tried, through the C++ wrapper:
- 47,000 views in random games on maps of up to 60 by 60, half before the fixes and half after. Each
  matched a ray tracer that was written from the README's words about diamonds.
- Sides of 2^29, a corridor of 8 million tiles, extreme tiles, and 500,000 characters on one tile.
- Threads under helgrind, linking into a shared library, and the demo on 400 seeds with sanitizers.
- Times and memory on maps of scattered pillars, rows of pillars, streets and a diagonal corridor.
- Slips planted in the code, to see which ones the claims permit.

### Bugs, all fixed
1. **A door could stall the game.** On a map of 1001 by 1001 with 2% pillars, 10,000 characters and a
   range of 100, a walled-in door took 70 ms, and 290 ms with no limit on range. The README said
   0.2 ms.
2. **A report could be lost.** If the engine's `new` failed during a step, a door, an `add` or a
   `remove`, the call took effect and then threw. The README said that the process would end.
3. **The README called a rule proved that wasn't:** that a question recomputes no view. The code kept
   the rule, but no claim covered it.

### Gaps for the owner to decide
The owner has since chosen to keep all three as they are.
- **Open doorways.** With one door open in an empty room of 9 by 5, she misses the doorway in 12% of
  all pairs of her place and the door's. In one of 21 by 5 it's 40%. She saw every wall each time.
- **Memory with a long range.** In a diagonal corridor across a map of 4001 by 4001, each character
  takes 16 MB to see 20,000 tiles. Enough such characters would end the game.
- **A door can't close on a character.** It's refused, and nothing changes.

### A note from the prover
`stet prove --list-claims -v` calls the claims of `move` and `set_door` weak, as if a body that did
nothing would meet them. Such bodies were tried, and `stet prove` finds the claims false for each.
