# Notes

## Rules that must always hold
1. **No unfair ambush.** If a goblin can see her, she can see it, whatever their ranges.
2. **No stale view.** After any step, door, change of range or turn, every view is what a fresh
   calculation would give.
3. **No gaps in a rectangular room's walls.** She sees every wall of an empty rectangular room that's
   within her range. In any other room, one wall may hide another.
4. **No seeing through walls.** She sees a tile exactly when it's within her range and a straight
   line reaches its center, or if it blocks, the diamond inside it. She sees nothing outside a sealed
   room.
5. **The engine's picture never drifts.** Each report, from a single call or a turn, holds just the
   tiles that entered or left each view, and no call changes a view and then throws. **No meeting or
   parting is missed, invented or told twice,** so an engine that plays only turns, and keeps its list
   of who sees whom from their reports alone, always has the right list.
6. **A refused call changes nothing,** and no argument can crash the game, unless memory runs out. So
   **a turn happens whole or not at all:** one that isn't refused leaves the dungeon just as its actions
   would, one call at a time.
7. **Lists keep their order, with no repeats.** Tiles go row by row. Characters are reported in the
   order that they were added, except that a removal moves the last one into the gap. A turn goes by
   that order as it stands afterward, and the views of those who have gone come last, in the order
   that they had. A pair has the lower id first, and pairs are sorted by first id, then second.
8. **No module gets a wrong answer.** A dungeon never gives one because of which module calls it, or
   because that module was reloaded. Where the linking can't give the right one, the call stops the
   game with a plain message, before it reads or changes the dungeon.

## Other rules
- Opening a door that's open, or closing one that's closed, reports nothing.
- A single call doesn't report a door that stays in view, though it has opened or closed.
- Being a door's witness doesn't put its tile in her view.
- A move can go to any open tile, however far, and several characters can share a tile.
- She always sees her own tile. Beyond the map's edge everything blocks, and nothing is reported.
- A call with two faults is refused for the earlier argument: the id before the tile, and the map's
  size before the range.
