// A slow model of a dungeon for the tests to compare with. Its views come from the ray tracer, and
// it shares only types with the library.

import ./pictures { Picture }
import ./plain
import ./sightlines { Action, DoorChange, Dungeon, Id, Pair, Problem, Tile, TurnReport, ViewChange }

// The map, who came in what order, where everyone is, and how far they see.
pub data World {
  picture: Picture,
  range: Int,
  order: List<Id> = [],
  positions: Map<Id, Tile> = Map(),
  ranges: Map<Id, Int> = Map(),
}

// A real dungeon with this map and range, and nobody in it.
pub fn World.empty_dungeon(self) -> Dungeon {
  Dungeon.new(@picture.width, @picture.height, @picture.blocking(), @range)
}

// Why an action should be refused, if it should.
pub fn World.objection(self, action: Action) -> Problem? {
  match action {
    :add(id, _) if @order.has(id) => :id_in_use
    :move(id, _) | :remove(id) | :set_range(id, _) if not @order.has(id) => :unknown_character
    :add(_, tile) | :move(_, tile) | :set_door(tile, _) if not @picture.tiles().has(tile) =>
      :off_map
    :add(_, tile) | :move(_, tile) if not @is_open(tile) => :blocked
    :set_door(door, false) if @positions.values().has(door) => :occupied
    :set_range(_, range) if not (0 <= range < 1 << 31) => :bad_range
    else => none
  }
}

// Carries out an action that has no objection.
pub fn World.follow(edit self, action: Action) {
  match action {
    :add(id, tile) => {
      @positions[id] = tile
      @ranges[id] = @range
      @order.push(id)
    }
    :move(id, tile) => @positions[id] = tile
    :remove(id) => {
      @positions.swap_remove(id)
      @order.swap_remove(@order.find(id) else panic("she was there"))
    }
    :set_door(door, is_open) => {
      @picture.marks[door.y * @picture.width + door.x] = if is_open { '.' } else { '#' }
    }
    :set_range(id, range) => @ranges[id] = range
  }
}

fn World.is_open(self, tile: Tile) -> Bool {
  @picture.marks[tile.y * @picture.width + tile.x] != '#'
}

// The tiles that she sees, row by row. There are none if she's off the map.
pub fn World.view(self, id: Id) -> List<Tile> {
  eye = @positions.get(id) else return []
  plain.view(@picture, eye, @ranges[id])
}

fn World.views(self, ids: [Id]) -> Map<Id, List<Tile>> { Map.of(ids, id => (id, @view(id))) }

// Each two who see each other, in order.
fn World.pairs(self, views: Map<Id, List<Tile>>) -> List<Pair> {
  ids = @order.sorted()
  ids.flat_map(first => ids.map(second => Pair { first, second })).filter(pair => {
    pair.first < pair.second
      and views[pair.first].has(@positions[pair.second])
      and views[pair.second].has(@positions[pair.first])
  })
}

// What a turn should report, by the rules under "Turns" in README.md.
pub fn expected_report(was: World, now: World) -> TurnReport {
  order = now.order + was.order.filter(id => not now.order.has(id))
  (saw, sees) = (was.views(order), now.views(order))
  (earlier, later) = (was.pairs(saw), now.pairs(sees))
  TurnReport {
    views: order.filter(id => sees[id] != saw[id]).map(id => ViewChange {
      character: id,
      entered: sees[id].filter(tile => not saw[id].has(tile)),
      left: saw[id].filter(tile => not sees[id].has(tile)),
    }),
    met: later.filter(pair => not earlier.has(pair)),
    parted: earlier.filter(pair => not later.has(pair)),
    doors: now.picture.tiles()
      .filter(tile => now.is_open(tile) != was.is_open(tile))
      .map(tile => DoorChange {
        tile,
        is_open: now.is_open(tile),
        witnesses: now.order.filter(id => saw[id].has(tile) or sees[id].has(tile)),
      }),
  }
}
