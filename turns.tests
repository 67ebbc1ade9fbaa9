import ./pictures { Picture }

fn at(x: Int, y: Int = 0) -> Tile { Tile { x, y } }

fn opening(x: Int) -> Action { :set_door(at(x), true) }

fn closing(x: Int) -> Action { :set_door(at(x), false) }

// A change to a view, given as the columns of row 0 that it gains and loses.
fn change(character: Id, gains: [Int] = [], loses: [Int] = []) -> ViewChange {
  ViewChange { character, entered: gains.map(x => at(x)), left: loses.map(x => at(x)) }
}

fn report(views: [ViewChange] = []) -> TurnReport { TurnReport { views } }

fn dungeon_of(map: Str, characters: [(Id, Tile)], range: Int = 8) -> Dungeon {
  picture = Picture(map)
  var dungeon = Dungeon.new(picture.width, picture.height, picture.blocking(), range)
  for (id, position) in characters { _ = dungeon.add(id, position) }
  dungeon
}

fn corridor() -> Dungeon { dungeon_of("..#..", [(7, at(0)), (3, at(4))]) }

test "a turn opens a door, and the next closes it" {
  var dungeon = corridor()
  expect dungeon.play([opening(2)])
    == report(views: [change(7, gains: [3, 4]), change(3, gains: [0, 1])])

  expect dungeon.play([closing(2)])
    == report(views: [change(7, loses: [3, 4]), change(3, loses: [0, 1])])
}

test "nothing that happens partway through a turn is seen" {
  var dungeon = corridor()
  expect dungeon.play([]) == report()
  expect dungeon.play([opening(2), :move(7, at(2)), :move(7, at(0)), closing(2)]) == report()
  expect dungeon.play([:add(9, at(1)), :remove(9)]) == report()
  expect dungeon.play([opening(2), :move(7, at(3)), closing(2)])
    == report(views: [change(7, gains: [3, 4], loses: [0, 1])])
}

// **A turn happens whole or not at all.**
test "a turn is refused at its first bad action, and changes nothing" {
  var dungeon = corridor()
  expect dungeon.play([opening(2), :move(7, at(2)), closing(2), :remove(99)]) fails Refusal {
    problem: :occupied,
    place: 2,
  }

  expect dungeon == corridor() and dungeon.view(7) == [at(0), at(1), at(2)]
  expect dungeon.play([:move(7, at(2)), opening(2)]) fails Refusal { problem: :blocked, place: 0 }
}

test "a tile off the map is refused, but a bad id comes first" {
  var dungeon = corridor()
  far = each(at(-1), at(5), at(0, 1), at(Int.min_value(), Int.max_value()))
  action: Action = each(:add(9, far), :move(3, far), :set_door(far, true), :set_door(far, false))
  expect dungeon.play([:remove(7), action]) fails Refusal { problem: :off_map, place: 1 }
  expect dungeon.play([:add(9, at(0)), :add(9, far)]) fails Refusal {
    problem: :id_in_use,
    place: 1,
  }

  expect dungeon.play([:remove(7), :move(7, far)]) fails Refusal {
    problem: :unknown_character,
    place: 1,
  }

  expect dungeon == corridor()
}

test "one who follows another keeps her in sight" {
  var dungeon = dungeon_of(".......", [(1, at(0)), (2, at(2))], range: 2)
  expect dungeon.play([:move(2, at(3)), :move(1, at(1))])
    == report(views: [change(1, gains: [3]), change(2, gains: [5], loses: [0])])
}

test "the views of those who have gone come last" {
  var dungeon = corridor()
  _ = dungeon.add(5, at(1))
  expect dungeon.play([:remove(7), :add(2, at(4)), :move(5, at(3))]) == report(views: [
    change(5, gains: [3, 4], loses: [0, 1]),
    change(2, gains: [2, 3, 4]),
    change(7, loses: [0, 1, 2]),
  ])
}

test "one who's removed and added again is the same character, but comes last" {
  var dungeon = corridor()
  _ = dungeon.add(5, at(1))
  expect dungeon.play([:remove(7), :add(7, at(0))]) == report()
  expect dungeon.play([opening(2)])
    == report(views: [change(5, gains: [3, 4]), change(3, gains: [0, 1]), change(7, gains: [3, 4])])
}

test "a door that opens at a glancing angle leaves her view" {
  var dungeon = dungeon_of("#######\n.......", [(1, at(0, 1))])
  expect dungeon.play([opening(4)]) == report(views: [change(1, loses: [4])])

  expect dungeon.play([closing(4)]) == report(views: [change(1, gains: [4])])
}

test "several doors move in one turn" {
  var dungeon = dungeon_of(".#.#.#.", [(1, at(0)), (2, at(4))])
  expect dungeon.play([opening(3), opening(1), closing(6)])
    == report(views: [change(1, gains: [2, 3, 4, 5]), change(2, gains: [0, 1, 2])])
}
