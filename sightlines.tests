import ./pictures { Picture }
import ./shorthand { at, change, dungeon_of, goblin, hall, hero }
import ./world { World }

test "a step reports the tiles that entered and left" {
  var dungeon = dungeon_of("..@...g", range: 2)
  expect dungeon.move(hero, at(3, 0))
    == ViewChange { character: hero, entered: [at(5, 0)], left: [at(0, 0)] }
  expect dungeon.move(hero, at(3, 0)) == ViewChange { character: hero, entered: [], left: [] }
}

test "a whole view enters when a character is added, and leaves when she's removed" {
  var dungeon = dungeon_of("@#.#g")
  view: List<Tile> = [at(1, 0), at(2, 0), at(3, 0)]
  expect dungeon.add(-7, at(2, 0)) == ViewChange { character: -7, entered: view, left: [] }
  expect dungeon.view(-7) == view
  expect dungeon.remove(-7) == ViewChange { character: -7, entered: [], left: view }
  expect dungeon.view(-7) fails :unknown_character
}

test "a goblin who steps out from behind a pillar sees and is seen" {
  var dungeon = dungeon_of("@.#.g\n.....\n.....")
  expect not dungeon.sees(hero, goblin) and not dungeon.sees(goblin, hero)
  expect dungeon.in_sight_of(hero) == []

  _ = dungeon.move(goblin, at(4, 2))
  expect dungeon.sees(hero, goblin) and dungeon.sees(goblin, hero)
  expect dungeon.in_sight_of(hero) == [goblin] and dungeon.in_sight_of(goblin) == [hero]
}

test "characters on one tile see each other, even with a range of 0" {
  var dungeon = dungeon_of("@g", range: 0)
  _ = dungeon.move(goblin, at(0, 0))
  expect dungeon.sees(hero, goblin) and dungeon.sees(goblin, hero)
}

test "a map or a range that makes no sense is refused" {
  expect Dungeon.new(2, 2, [0], 5) fails :bad_size
  expect Dungeon.new(1, 1, [0], each(-1, 1 << 31)) fails :bad_range
}

test "a bad size is refused before a bad range" { expect Dungeon.new(0, 1, [], -1) fails :bad_size }

// **A refused call changes nothing.**
test "a bad id or tile is refused" {
  var dungeon = dungeon_of("@#g")
  before = copy dungeon
  far = each(at(-1, 0), at(3, 0), at(0, 1), at(Int.min_value(), Int.max_value()))
  expect dungeon.add(hero, at(2, 0)) fails :id_in_use
  expect dungeon.add(3, at(1, 0)) fails :blocked
  expect dungeon.add(3, far) fails :off_map
  expect dungeon.move(hero, at(1, 0)) fails :blocked
  expect dungeon.move(hero, far) fails :off_map
  expect dungeon.move(3, at(0, 0)) fails :unknown_character
  expect dungeon.remove(3) fails :unknown_character
  expect dungeon.sees(hero, 3) fails :unknown_character
  expect dungeon.sees(3, hero) fails :unknown_character
  expect dungeon.in_sight_of(3) fails :unknown_character
  expect not dungeon.sees_tile(hero, far)
  expect dungeon == before
}

test "opening a door shows each side to the other, and closing it hides them" {
  var dungeon = dungeon_of("@.#g#.")
  _ = dungeon.add(3, at(5, 0))
  (east, west): (List<Tile>, List<Tile>) = ([at(3, 0), at(4, 0)], [at(0, 0), at(1, 0)])
  expect dungeon.set_door(at(2, 0), true) == [
    ViewChange { character: hero, entered: east, left: [] },
    ViewChange { character: goblin, entered: west, left: [] },
  ]

  expect dungeon.in_sight_of(hero) == [goblin]
  expect dungeon.set_door(at(2, 0), true) == []
  expect dungeon.set_door(at(2, 0), false) == [
    ViewChange { character: hero, entered: [], left: east },
    ViewChange { character: goblin, entered: [], left: west },
  ]
}

// **No stale view.** It isn't enough to recompute the views that hold the door.
test "a door that she can't see hides a goblin when it closes" {
  map = """
    @.#.....
    .....D..
    .......g
    """

  var dungeon = dungeon_of(map)
  door = Picture(map).find('D')
  expect dungeon.sees(hero, goblin) and not dungeon.sees_tile(hero, door)
  _ = dungeon.set_door(door, false)
  expect not dungeon.sees(hero, goblin) and dungeon.sees_tile(hero, door)
}

test "a closed door that she sees at a glancing angle leaves her view when it opens" {
  var dungeon = dungeon_of("@.#...\n.....#\n######\ng.....")
  door = at(5, 1)
  expect dungeon.sees_tile(hero, door)
  expect dungeon.set_door(door, true) == [ViewChange { character: hero, entered: [], left: [door] }]
}

test "a door can't close on a character, or be off the map" {
  var dungeon = dungeon_of("@.g")
  before = copy dungeon
  expect dungeon.set_door(at(2, 0), false) fails :occupied
  expect dungeon.set_door(at(3, 0), each(true, false)) fails :off_map
  expect dungeon.set_door(at(2, 0), true) == []
  expect dungeon == before
}

// Adds characters to the west of a door, with ids that are in no order of their own.
fn crowd_at_a_door() -> Dungeon {
  var dungeon = Dungeon.new(7, 1, [0, 0, 0, 0, 0, 1, 0], 99)
  for x, id in [30, 10, 50, 20, 40] { _ = dungeon.add(id, at(4 - x, 0)) }
  dungeon
}

fn open_and_list(edit dungeon: Dungeon) -> List<Id> {
  dungeon.set_door(at(5, 0), true).map(change => change.character)
}

test "characters are reported in the order that they were added, wherever they move" {
  var dungeon = crowd_at_a_door()
  _ = dungeon.move(30, at(0, 0))
  expect dungeon.in_sight_of(50) == [30, 10, 20, 40]
  expect open_and_list(edit dungeon) == [30, 10, 50, 20, 40]
}

test "a removal moves the last character into the gap, and one who returns comes last" {
  var dungeon = crowd_at_a_door()
  _ = dungeon.remove(10)
  expect dungeon.in_sight_of(50) == [30, 40, 20]

  _ = dungeon.add(10, at(3, 0))
  expect dungeon.in_sight_of(50) == [30, 40, 20, 10]
  expect open_and_list(edit dungeon) == [30, 40, 50, 20, 10]
}

test "a change of range reports the tiles that entered and left" {
  var dungeon = hall()
  expect dungeon.set_range(hero, 4) == change(hero, gains: [3, 4])
  expect dungeon.set_range(hero, 4) == change(hero)
  expect dungeon.set_range(hero, 0) == change(hero, loses: [1, 2, 3, 4])
  expect dungeon.view(hero) == [at(0, 0)]
}

test "she keeps her range when she steps, but not when she's added again" {
  var dungeon = hall()
  expect dungeon.set_range(hero, 1) == change(hero, loses: [2])
  expect dungeon.move(hero, at(3, 0)) == change(hero, gains: [2, 3, 4], loses: [0, 1])
  _ = dungeon.remove(hero)
  expect dungeon.add(hero, at(3, 0)) == change(hero, gains: [1, 2, 3, 4, 5])
}

test "a bad range is refused, but a bad id comes first" {
  var dungeon = hall()
  bad = each(-1, 1 << 31, Int.min_value(), Int.max_value())
  expect dungeon.set_range(9, bad) fails :unknown_character
  expect dungeon.set_range(hero, bad) fails :bad_range
  expect dungeon == hall()
  expect dungeon.move(hero, at(1, 0)) == change(hero, gains: [3])
  expect dungeon.set_range(hero, (1 << 31) - 1) == change(hero, gains: [4, 5, 6])
}

test "her own range is a circle" {
  var dungeon = Dungeon.new(5, 5, [0; 25], 1)
  _ = dungeon.add(hero, at(2, 2))
  expect dungeon.set_range(hero, 2).entered
    == [at(2, 0), at(1, 1), at(3, 1), at(0, 2), at(4, 2), at(1, 3), at(3, 3), at(2, 4)]
}

// **No unfair ambush.**
test "a keen-eyed goblin sees her tile, but doesn't see her until she can see it" {
  var dungeon = dungeon_of("@...g", range: 2)
  _ = dungeon.set_range(goblin, 9)
  expect dungeon.sees_tile(goblin, at(0, 0))
  expect not dungeon.sees(goblin, hero) and not dungeon.sees(hero, goblin)
  expect dungeon.in_sight_of(goblin) == [] and dungeon.in_sight_of(hero) == []

  _ = dungeon.set_range(hero, 4)
  expect dungeon.sees(goblin, hero) and dungeon.sees(hero, goblin)
  expect dungeon.in_sight_of(goblin) == [hero] and dungeon.in_sight_of(hero) == [goblin]
}

test "someone who's blinded sees and is seen only on her own tile" {
  var dungeon = dungeon_of("@g")
  _ = dungeon.set_range(hero, 0)
  expect not dungeon.sees(goblin, hero) and not dungeon.sees(hero, goblin)
  _ = dungeon.move(goblin, at(0, 0))
  expect dungeon.sees(goblin, hero) and dungeon.sees(hero, goblin)
}

type Few = Int where 0 <= it < 4

// An action in a form that suits any map. Its u8 chooses a tile or a range.
type Step = add(Few, u8) | move(Few, u8) | remove(Few) | door(u8, Bool) | set_range(Few, u8)

fn Step.action(self, tiles: [Tile]) -> Action {
  match self {
    :add(id, choice) => :add(id, tiles[Int(choice) % tiles.size])
    :move(id, choice) => :move(id, tiles[Int(choice) % tiles.size])
    :remove(id) => :remove(id)
    :door(choice, is_open) => :set_door(tiles[Int(choice) % tiles.size], is_open)
    :set_range(id, choice) => :set_range(id, choice % 16)
  }
}

// Makes the single call for an action, and returns what it reports.
fn changes_from(edit dungeon: Dungeon, action: Action) -> List<ViewChange> {
  match action {
    :add(id, tile) => [dungeon.add(id, tile)]
    :move(id, tile) => [dungeon.move(id, tile)]
    :remove(id) => [dungeon.remove(id)]
    :set_door(door, is_open) => dungeon.set_door(door, is_open)
    :set_range(id, range) => [dungeon.set_range(id, range)]
  }
}

// Keeps the views that the reports add up to, as an engine would.
fn add_up(edit views: Map<Id, Set<Tile>>, change: ViewChange) {
  edit tiles = views.get_or_insert(change.character, Set())
  expect change.entered.all(tile => not tiles.has(tile))
    and change.left.all(tile => tiles.has(tile))
  tiles.extend(change.entered)
  tiles.retain(tile => not change.left.has(tile))
}

// **No stale view,** and **the engine's picture never drifts.**
test "the reports add up to fresh views" (seed: u32, range: u8, steps: List<Step>) {
  var world = World { picture: Picture.random(seed), range: range % 12 }
  var dungeon = world.empty_dungeon(), views = Map<Id, Set<Tile>>()
  for step in steps {
    action = step.action(world.picture.tiles())
    if world.objection(action) is some(expected) {
      before = copy dungeon
      expect changes_from(edit dungeon, action) fails actual and actual == expected
      expect dungeon == before
    } else {
      earlier = copy views
      changes = changes_from(edit dungeon, action)
      for change in changes { add_up(edit views, change) }
      world.follow(action)
      if action is :remove(id) { expect views[id].is_empty() }
      if action is :set_door(_, _) {
        expect changes.map(change => change.character)
          == world.order.filter(id => views[id] != earlier[id])
      }
    }

    for id, position in world.positions {
      fresh = world.view(id)
      expect dungeon.view(id) == fresh and views[id] == Set.of(fresh)
      expect dungeon.in_sight_of(id) == world.order.filter(
        other => other != id and fresh.has(world.positions[other]) and views[other].has(position)
      )
      for other in world.order {
        expect dungeon.sees(id, other) == dungeon.sees(other, id)
        expect dungeon.sees(id, other) == (other == id or dungeon.in_sight_of(id).has(other))
      }
    }
  }
}
