import ./pictures { Picture }

const hero = 1
const goblin = 2

fn at(x: Int, y: Int) -> Tile { Tile { x, y } }

// The hero stands at `@`, and a goblin at `g`.
fn dungeon_of(map: Str, range: Int = 99) -> Dungeon {
  picture = Picture(map)
  var dungeon = Dungeon.new(picture.width, picture.height, picture.blocking(), range)
  _ = dungeon.add(hero, picture.find('@'))
  _ = dungeon.add(goblin, picture.find('g'))
  dungeon
}

test "a step reports the tiles that entered and left" {
  var dungeon = dungeon_of("..@...g", range: 2)
  expect dungeon.move(hero, at(3, 0))
    == ViewChange { character: hero, entered: [at(5, 0)], left: [at(0, 0)] }
  expect dungeon.move(hero, at(3, 0)) == ViewChange { character: hero, entered: [], left: [] }
}

test "a whole view enters when a character is added, and leaves when she's removed" {
  var dungeon = dungeon_of("@#.#g")
  view: List<Tile> = [at(1, 0), at(2, 0), at(3, 0)]
  expect dungeon.add(-7, at(2, 0)) == ViewChange { character: -7, entered: view, left: [] }
  expect dungeon.view(-7) == view
  expect dungeon.remove(-7) == ViewChange { character: -7, entered: [], left: view }
  expect dungeon.view(-7) fails :unknown_character
}

test "a goblin who steps out from behind a pillar sees and is seen" {
  var dungeon = dungeon_of("@.#.g\n.....\n.....")
  expect not dungeon.sees(hero, goblin) and not dungeon.sees(goblin, hero)
  expect dungeon.in_sight_of(hero) == []

  _ = dungeon.move(goblin, at(4, 2))
  expect dungeon.sees(hero, goblin) and dungeon.sees(goblin, hero)
  expect dungeon.in_sight_of(hero) == [goblin] and dungeon.in_sight_of(goblin) == [hero]
}

test "characters on one tile see each other, even with a range of 0" {
  var dungeon = dungeon_of("@g", range: 0)
  _ = dungeon.move(goblin, at(0, 0))
  expect dungeon.sees(hero, goblin) and dungeon.sees(goblin, hero)
}

test "a map or a range that makes no sense is refused" {
  expect Dungeon.new(2, 2, [0], 5) fails :bad_size
  expect Dungeon.new(1, 1, [0], each(-1, 1 << 31)) fails :bad_range
}

// **A refused call changes nothing.**
test "a bad id or tile is refused" {
  var dungeon = dungeon_of("@#g")
  before = copy dungeon
  far = each(at(-1, 0), at(3, 0), at(0, 1), at(Int.min_value(), Int.max_value()))
  expect dungeon.add(hero, at(2, 0)) fails :id_in_use
  expect dungeon.add(3, at(1, 0)) fails :blocked
  expect dungeon.add(3, far) fails :off_map
  expect dungeon.move(hero, at(1, 0)) fails :blocked
  expect dungeon.move(hero, far) fails :off_map
  expect dungeon.move(3, at(0, 0)) fails :unknown_character
  expect dungeon.remove(3) fails :unknown_character
  expect dungeon.sees(hero, 3) fails :unknown_character
  expect dungeon.sees(3, hero) fails :unknown_character
  expect dungeon.in_sight_of(3) fails :unknown_character
  expect not dungeon.sees_tile(hero, far)
  expect dungeon == before
}
