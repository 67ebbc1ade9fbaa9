import random
import ./pictures { Picture }
import ./shorthand { at, change, closed, closing, dungeon_of, hall, opened, opening, report }
import ./world { World, expected_report }

fn corridor() -> Dungeon { dungeon_of("..#..", [(7, at(0)), (3, at(4))]) }

test "a turn opens a door, and the next closes it" {
  var dungeon = corridor()
  expect dungeon.play([opening(2)])
    == report(views: [change(7, gains: [3, 4]), change(3, gains: [0, 1])], met: [(3, 7)], doors: [
      opened(2, [7, 3]),
    ])

  expect dungeon.play([closing(2)])
    == report(
      views: [change(7, loses: [3, 4]), change(3, loses: [0, 1])],
      parted: [(3, 7)],
      doors: [closed(2, [7, 3])],
    )
}

test "nothing that happens partway through a turn is seen" {
  var dungeon = corridor()
  expect dungeon.play([]) == report()
  expect dungeon.play([opening(2), :move(7, at(2)), :move(7, at(0)), closing(2)]) == report()
  expect dungeon.play([:add(9, at(1)), :remove(9)]) == report()
  expect dungeon.play([opening(2), :move(7, at(3)), closing(2)])
    == report(views: [change(7, gains: [3, 4], loses: [0, 1])], met: [(3, 7)])
}

test "two who swap sides don't meet, though they share a tile partway through" {
  var dungeon = dungeon_of("..#..", [(1, at(0)), (2, at(4))])
  expect dungeon.play([:move(1, at(4)), :move(2, at(0))]) == report(views: [
    change(1, gains: [3, 4], loses: [0, 1]),
    change(2, gains: [0, 1], loses: [3, 4]),
  ])
}

test "a turn doesn't report what a single call did before it" {
  var dungeon = dungeon_of("..#..", [(1, at(0)), (2, at(4))])
  _ = dungeon.set_door(at(2), true)
  expect dungeon.play([]) == report()
  expect dungeon.play([closing(2)])
    == report(
      views: [change(1, loses: [3, 4]), change(2, loses: [0, 1])],
      parted: [(1, 2)],
      doors: [closed(2, [1, 2])],
    )
}

test "only a turn reports a door that stays in view, and only if it moves" {
  var dungeon = dungeon_of(".#", [(1, at(0))])
  expect dungeon.set_door(at(1), true) == []
  expect dungeon.play([closing(1)]) == report(doors: [closed(1, [1])])
  expect dungeon.play([closing(1)]) == report()
}

// **A turn happens whole or not at all.**
test "a turn is refused at its first bad action, and changes nothing" {
  var dungeon = corridor()
  expect dungeon.play([opening(2), :move(7, at(2)), closing(2), :remove(99)]) fails Refusal {
    problem: :occupied,
    place: 2,
  }

  expect dungeon == corridor() and dungeon.view(7) == [at(0), at(1), at(2)]
  expect dungeon.play([:move(7, at(2)), opening(2)]) fails Refusal { problem: :blocked, place: 0 }
}

test "a door can close once everyone has left it, until someone comes back" {
  var dungeon = dungeon_of("...", [(1, at(0)), (2, at(0))])
  leaving: Action = each(:move(1, at(1)), :remove(1))

  // A turn with far more doors than characters keeps track of them in another way.
  more = List.filled(each(0, 100), closing(0))
  expect dungeon.play([leaving, closing(0)] + more) fails Refusal { problem: :occupied, place: 1 }

  cleared: List<Action> = [leaving, :move(2, at(2)), closing(0), opening(0)]
  coming: Action = each(:move(2, at(0)), :add(3, at(0)))
  expect dungeon.play(cleared + [coming, closing(0)] + more) fails Refusal {
    problem: :occupied,
    place: 5,
  }

  expect dungeon.play(cleared + [closing(0)] + more).doors.size == 1
}

test "a tile off the map is refused, but a bad id comes first" {
  var dungeon = corridor()
  far = each(at(-1), at(5), at(0, 1), at(Int.min_value(), Int.max_value()))
  action: Action = each(:add(9, far), :move(3, far), :set_door(far, true), :set_door(far, false))
  expect dungeon.play([:remove(7), action]) fails Refusal { problem: :off_map, place: 1 }
  expect dungeon.play([:add(9, at(0)), :add(9, far)]) fails Refusal {
    problem: :id_in_use,
    place: 1,
  }

  expect dungeon.play([:remove(7), :move(7, far)]) fails Refusal {
    problem: :unknown_character,
    place: 1,
  }

  expect dungeon == corridor()
}

test "one who follows another keeps her in sight" {
  var dungeon = dungeon_of(".......", [(1, at(0)), (2, at(2))], range: 2)
  expect dungeon.play([:move(2, at(3)), :move(1, at(1))])
    == report(views: [change(1, gains: [3]), change(2, gains: [5], loses: [0])])
}

test "the views of those who have gone come last" {
  var dungeon = corridor()
  _ = dungeon.add(5, at(1))
  expect dungeon.play([:remove(7), :add(2, at(4)), :move(5, at(3))])
    == report(
      views: [
        change(5, gains: [3, 4], loses: [0, 1]),
        change(2, gains: [2, 3, 4]),
        change(7, loses: [0, 1, 2]),
      ],
      met: [(2, 3), (2, 5), (3, 5)],
      parted: [(5, 7)],
    )
}

test "one who's removed and added again is the same character, but comes last" {
  var dungeon = corridor()
  _ = dungeon.add(5, at(1))
  expect dungeon.play([:remove(7), :add(7, at(0))]) == report()
  expect dungeon.play([opening(2)])
    == report(
      views: [change(5, gains: [3, 4]), change(3, gains: [0, 1]), change(7, gains: [3, 4])],
      met: [(3, 5), (3, 7)],
      doors: [opened(2, [5, 3, 7])],
    )
}

test "one who comes and goes within a turn is in no list, but can change the order" {
  crowd = dungeon_of(".#", [(1, at(0)), (2, at(0)), (3, at(0)), (4, at(0))])
  departures = report(views: [change(1, loses: [0, 1]), change(2, loses: [0, 1])], parted: [
    (1, 2),
    (1, 3),
    (1, 4),
    (2, 3),
    (2, 4),
  ])

  var visited = copy crowd, unvisited = copy crowd
  expect visited.play([:add(9, at(0)), :remove(1), :remove(2), :remove(9)]) == departures
  expect visited.play([opening(1)]) == report(doors: [opened(1, [3, 4])])
  expect unvisited.play([:remove(1), :remove(2)]) == departures
  expect unvisited.play([opening(1)]) == report(doors: [opened(1, [4, 3])])
}

test "doors are reported row by row, whatever order they moved in" {
  var dungeon = dungeon_of("###\n#.#\n###", [(1, at(1, 1))], range: 1)
  expect dungeon.play([opening(2, 2), opening(0, 1), opening(2, 0), opening(1, 0)])
    == report(doors: [
      DoorChange { tile: at(1, 0), is_open: true, witnesses: [1] },
      DoorChange { tile: at(2, 0), is_open: true, witnesses: [] },
      DoorChange { tile: at(0, 1), is_open: true, witnesses: [1] },
      DoorChange { tile: at(2, 2), is_open: true, witnesses: [] },
    ])
}

// **No stale view.**
test "a door that she can't see parts her from a goblin, and she's its witness" {
  map = """
    @.#.....
    ........
    .......g
    """

  var dungeon = dungeon_of(map, range: 99)
  expect dungeon.sees(1, 2) and dungeon.sees(2, 1) and not dungeon.sees_tile(1, at(5, 1))
  expect dungeon.play([closing(5, 1)])
    == report(
      views: [
        ViewChange { character: 1, entered: [at(5, 1)], left: [at(7, 2)] },
        ViewChange { character: 2, entered: [], left: [at(0), at(2), at(3), at(4), at(4, 1)] },
      ],
      parted: [(1, 2)],
      doors: [DoorChange { tile: at(5, 1), is_open: false, witnesses: [1, 2] }],
    )
}

test "a door that opens at a glancing angle leaves her view, and yet she's its witness" {
  var dungeon = dungeon_of("#######\n.......", [(1, at(0, 1))])
  expect dungeon.play([opening(4)])
    == report(views: [change(1, loses: [4])], doors: [opened(4, [1])])
  expect dungeon.play([closing(4)])
    == report(views: [change(1, gains: [4])], doors: [closed(4, [1])])
}

test "several doors move in one turn" {
  var dungeon = dungeon_of(".#.#.#.", [(1, at(0)), (2, at(4))])
  expect dungeon.play([opening(3), opening(1), closing(6)])
    == report(
      views: [change(1, gains: [2, 3, 4, 5]), change(2, gains: [0, 1, 2])],
      met: [(1, 2)],
      doors: [opened(1, [1, 2]), opened(3, [1, 2]), closed(6, [])],
    )
}

test "a witness may have left the door behind or just arrived, but can't have gone" {
  var dungeon = dungeon_of("..#..#.", [(1, at(0)), (2, at(1)), (3, at(6))])
  played = dungeon.play([:move(1, at(6)), :remove(2), :add(4, at(3)), opening(2)])
  expect played.doors == [opened(2, [1, 4])]
}

test "one turn lays out a level and fills it" {
  var dungeon = dungeon_of("#######", [], range: 2)
  expect dungeon.play(List.filled_by(7, x => opening(x)) + [:add(2, at(3)), :add(1, at(1))])
    == report(
      views: [change(2, gains: [1, 2, 3, 4, 5]), change(1, gains: [0, 1, 2, 3])],
      met: [(1, 2)],
      doors: [
        opened(0, [1]),
        opened(1, [2, 1]),
        opened(2, [2, 1]),
        opened(3, [2, 1]),
        opened(4, [2]),
        opened(5, [2]),
        opened(6, []),
      ],
    )
}

test "a turn with a bad range is refused, but a bad id comes first" {
  var dungeon = hall()
  bad = each(-1, 1 << 31, Int.min_value(), Int.max_value())
  expect dungeon.play([:set_range(1, 5), :set_range(1, bad)]) fails Refusal {
    problem: :bad_range,
    place: 1,
  }

  expect dungeon.play([:remove(1), :set_range(1, bad)]) fails Refusal {
    problem: :unknown_character,
    place: 1,
  }

  expect dungeon == hall() and dungeon.move(1, at(1)) == change(1, gains: [3])
  expect dungeon.play([:set_range(1, (1 << 31) - 1)])
    == report(views: [change(1, gains: [4, 5, 6])])
}

test "she witnesses a door by her own range" {
  var dungeon = dungeon_of("....#..", [(1, at(0))], range: 2)
  expect dungeon.set_range(1, 6) == change(1, gains: [3, 4])
  expect dungeon.play([opening(4)])
    == report(views: [change(1, gains: [5, 6])], doors: [opened(4, [1])])
  expect dungeon.play([:set_range(1, 3), closing(4)])
    == report(views: [change(1, loses: [4, 5, 6])], doors: [closed(4, [1])])
  expect dungeon.play([opening(4)]) == report(doors: [opened(4, [])])
}

test "two meet when their ranges grow, and part when they shrink" {
  var dungeon = hall()
  _ = dungeon.add(2, at(4))
  expect dungeon.play([:set_range(2, 4), :set_range(1, 4)])
    == report(views: [change(1, gains: [3, 4]), change(2, gains: [0, 1])], met: [(1, 2)])
  expect dungeon.play([:set_range(1, 1), :set_range(2, 1)])
    == report(views: [change(1, loses: [2, 3, 4]), change(2, loses: [0, 1, 2, 6])], parted: [
      (1, 2),
    ])
}

test "only the range that she ends a turn with counts" {
  var dungeon = hall()
  expect dungeon.play([:set_range(1, 5), :set_range(1, 2)]) == report()
  expect dungeon.play([:set_range(1, 5), :remove(1), :add(1, at(0))]) == report()
  expect dungeon.play([:add(2, at(6)), :set_range(2, 1)])
    == report(views: [change(2, gains: [5, 6])])
}

// **No unfair ambush.**
test "one long range makes no meeting, and one short range makes a parting" {
  var dungeon = hall()
  _ = dungeon.add(2, at(4))
  expect dungeon.play([:set_range(1, 4)]) == report(views: [change(1, gains: [3, 4])])
  expect dungeon.play([:set_range(2, 4)])
    == report(views: [change(2, gains: [0, 1])], met: [(1, 2)])
  expect dungeon.play([:set_range(1, 3)])
    == report(views: [change(1, loses: [4])], parted: [(1, 2)])
  expect dungeon.play([:remove(1)]) == report(views: [change(1, loses: [0, 1, 2, 3])])
}

test "two meet and part at the shorter of their ranges" {
  var dungeon = dungeon_of(".......", [(1, at(0)), (2, at(6))], range: 2)
  _ = dungeon.set_range(each(1, 2), 4)
  for (x, met, parted) in [(4, 0, 0), (2, 1, 0), (3, 0, 1), (6, 0, 0)] {
    played = dungeon.play([:move(2, at(x))])
    expect played.met.size == met and played.parted.size == parted
  }
}

const ids: List<Id> = [Int.min_value(), -1, 0, 2, 5, Int.max_value()]

fn random_action(edit rng: random.Rng, spots: [Tile]) -> Action {
  (id, tile) = (ids[rng.below(ids.size)], spots[rng.below(spots.size)])
  match rng.below(9) {
    0 | 1 => :add(id, tile)
    2 | 3 => :move(id, tile)
    4 => :remove(id)
    5 | 6 => :set_range(id, rng.below(14) - 1)
    else => :set_door(tile, rng.below(2) == 0)
  }
}

// **A turn happens whole or not at all,** and its report is exact.
test "a turn does what single calls would, and reports what the model says" (seed: u32, range: u8) {
  var rng = random.new(seed), world = World { picture: Picture.random(seed), range: range % 12 }
  var dungeon = world.empty_dungeon()

  // With only a few tiles in play, the actions of a turn get in each other's way.
  tiles = world.picture.tiles()
  spots = List.filled_by(2 + rng.below(14), _ => tiles[rng.below(tiles.size)]) + [at(-1)]
  for _ in 0..8 {
    var next = copy world, singly = copy dungeon, actions = List<Action>(), refusal: Refusal? = none
    for _ in 0..rng.below(20) {
      action = random_action(edit rng, spots)
      if next.objection(action) is some(problem) {
        expect play_singly(edit singly, [action]) fails actual and actual.problem == problem

        // Most bad actions are left out, or hardly any long turn would be played.
        if rng.below(16) > 0 { continue }
        if refusal is none { refusal = Refusal { problem, place: actions.size } }
      } else {
        play_singly(edit singly, [action])
        next.follow(action)
      }

      actions.push(action)
    }

    if refusal is some(expected) {
      before = copy dungeon
      expect dungeon.play(actions) fails actual and actual == expected
      expect dungeon == before and dungeon.characters.keys() == world.order
    } else {
      expect dungeon.play(actions) == expected_report(world, next)
      expect dungeon == singly and dungeon.characters.keys() == next.order
      world = next
    }
  }
}
