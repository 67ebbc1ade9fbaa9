# Notes

## Open questions
- SPEC.md doesn't say what happens when a door closes on a character. Someone inside a blocking tile
  could be seen from places that she can't see, so the library refuses to close it, and the engine
  has to move or remove her first. Should it push her aside instead?
- Does an open doorway count as a gap in the walls? Today it's floor, so at a glancing angle she may
  see a closed door but not the open doorway, which is then reported as having left her view. Showing
  it would let her see the tile of a goblin who couldn't see her. Should it be shown, with the goblin
  hidden?
- Will a game have a range in the hundreds, and thousands of characters? A view takes a byte for each
  tile of the rectangle around its light. With no limit on range, 1,000 characters among rows of
  pillars on a map of 1001 by 1001 take 900 MB. Keeping runs of tiles would take less there.

## Rules that must always hold
1. **No unfair ambush.** If a goblin can see her, she can see it.
2. **No stale view.** After any step or door, every view is what a fresh calculation would give.
3. **No gaps in the walls.** In an empty room, she sees every wall of it that's within range.
4. **No seeing through walls.** She sees a tile exactly when it's within range and a straight line
   reaches its center, or if it blocks, the diamond inside it. She sees nothing outside a sealed room.
5. **The engine's picture never drifts.** Each report holds just the tiles that entered or left each
   view, and no call changes a view and then throws.
6. **A refused call changes nothing,** and no argument can crash the game, unless memory runs out.
7. **Lists keep their order, with no repeats.** Tiles go row by row. Characters are reported in the
   order that they were added, except that a removal moves the last one into the gap.

## Other rules
- Any tile can be a door. Opening one that's open, or closing one that's closed, reports nothing.
- A move can go to any open tile, however far, and several characters can share a tile.
- She always sees her own tile. Beyond the map's edge everything blocks, and nothing is reported.
- A door that stays in view isn't reported, though it has opened or closed.
- Each side of the map is 1 to 2^29 tiles, and the range is 0 to 2^31 - 1.
- A call with two faults is refused for the earlier argument: the id before the tile, and the map's
  size before the range.
