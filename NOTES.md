# Notes

## Open questions
None.

## Rules that must always hold
1. **No unfair ambush.** If a goblin can see her, she can see it, whatever their ranges.
2. **No stale view.** After any step, door, change of range or turn, every view is what a fresh
   calculation would give.
3. **No gaps in a rectangular room's walls.** She sees every wall of an empty rectangular room that's
   within her range. In any other room, one wall may hide another.
4. **No seeing through walls.** She sees a tile exactly when it's within her range and a straight
   line reaches its center, or if it blocks, the diamond inside it. She sees nothing outside a sealed
   room.
5. **The engine's picture never drifts.** Each report holds just the tiles that entered or left each
   view, and no call changes a view and then throws. That goes for a turn's report too.
6. **A refused call changes nothing,** and no argument can crash the game, unless memory runs out.
7. **Lists keep their order, with no repeats.** Tiles go row by row. Characters are reported in the
   order that they were added, except that a removal moves the last one into the gap. A turn goes by
   that order as it stands afterward, and the views of those who have gone come last, in the order
   that they had. A pair has the lower id first, and pairs are sorted by first id, then second.
8. **No meeting or parting is missed, invented or told twice.** An engine that plays only turns, and
   keeps its list of who sees whom from their reports alone, always has the right list.
9. **A turn happens whole or not at all.** A refused one changes nothing, and any other leaves the
   dungeon just as its actions would, one call at a time.
10. **No module gets a wrong answer.** A dungeon never gives one because of which module calls it, or
    because that module was reloaded. Where the linking can't give the right one, the call stops the
    game with a plain message, before it reads or changes the dungeon.

## Other rules
- Any tile can be a door. Opening one that's open, or closing one that's closed, reports nothing.
- A move can go to any open tile, however far, and several characters can share a tile.
- She always sees her own tile. Beyond the map's edge everything blocks, and nothing is reported.
- A door can't close on a character. The engine has to move or remove her first.
- An open doorway is floor, so she may miss it at a glancing angle. Being its witness doesn't put it in
  her view.
- A single call doesn't report a door that stays in view, though it has opened or closed. A turn does.
- Each side of the map is 1 to 2^29 tiles, and a range is 0 to 2^31 - 1.
- Everyone who's added starts with the dungeon's range, even if that id had another before. She keeps
  a range that's set for her until it's set again or she's removed.
- Two characters see each other just when each has the other's tile in view, so the shorter of their
  ranges decides. A door's witnesses go by their own ranges, as their tiles do.
- A call with two faults is refused for the earlier argument: the id before the tile or the range, and
  the map's size before the range.
- A turn is refused at the first action that a single call would refuse, on the dungeon as the earlier
  actions left it. It gives that action's reason and its place, counting from 0.
- A turn's report compares only before with after. An id that's removed and added again is the same
  character, and someone who's off the map neither sees nor is seen.
- A door's witnesses are those on the map after the turn who saw its tile before, or see it after.
- A turn works out each view at most once, and only for someone who was added or moved, whose range was
  set, or whose light fell on a door that ends up changed.
- With 10,000 characters in the rooms of a map of 1001 by 1001 and a range of 12, a turn in which all
  step takes at most three times as long as single calls, and a turn of one step under 0.5 ms.
- A turn's doors and characters add up in time, apart from the doors that are near someone. Laying out
  that map and adding those characters takes at most three times as long in one turn as in two, and
  closing 100,000 tiles far from 10,000 characters takes under 0.3 s.
