// Short ways for tests to write dungeons, actions and reports.

import ./pictures { Picture }
import ./sightlines { Action, DoorChange, Dungeon, Id, Pair, Tile, TurnReport, ViewChange }

pub const hero = 1
pub const goblin = 2

pub fn at(x: Int, y: Int = 0) -> Tile { Tile { x, y } }

// If the map has an `@`, the hero stands there, and if it has a `g`, a goblin does. They're added
// in that order, and then any other characters are.
pub fn dungeon_of(map: Str, characters: [(Id, Tile)] = [], range: Int = 8) -> Dungeon {
  picture = Picture(map)
  var dungeon = Dungeon.new(picture.width, picture.height, picture.blocking(), range)
  if map.has('@') { _ = dungeon.add(hero, picture.find('@')) }
  if map.has('g') { _ = dungeon.add(goblin, picture.find('g')) }
  for (id, position) in characters { _ = dungeon.add(id, position) }
  dungeon
}

pub fn hall() -> Dungeon { dungeon_of("@......", range: 2) }

pub fn opening(x: Int, y: Int = 0) -> Action { :set_door(at(x, y), true) }

pub fn closing(x: Int, y: Int = 0) -> Action { :set_door(at(x, y), false) }

// A change to a view, given as the columns of row 0 that it gains and loses.
pub fn change(character: Id, gains: [Int] = [], loses: [Int] = []) -> ViewChange {
  ViewChange { character, entered: gains.map(x => at(x)), left: loses.map(x => at(x)) }
}

pub fn opened(x: Int, witnesses: [Id]) -> DoorChange {
  DoorChange { tile: at(x), is_open: true, witnesses }
}

pub fn closed(x: Int, witnesses: [Id]) -> DoorChange {
  DoorChange { tile: at(x), is_open: false, witnesses }
}

pub fn report(
  views: [ViewChange] = [],
  met: [(Id, Id)] = [],
  parted: [(Id, Id)] = [],
  doors: [DoorChange] = [],
) -> TurnReport {
  TurnReport { views, met: pairs_of(met), parted: pairs_of(parted), doors }
}

fn pairs_of(both: [(Id, Id)]) -> List<Pair> {
  both.map(((first, second)) => Pair { first, second })
}
