import ./pictures { Picture }
import ./plain

fn view_of(map: Str, range: Range = 99) -> Text {
  picture = Picture(map)
  picture.showing(cast(picture.grid(), picture.find('@'), range).seen)
}

test "a pillar casts a widening shadow" {
  map = """
    .........
    .........
    @.#......
    .........
    .........
    """

  expect view_of(map) == """
    .........
    .....????
    @.#??????
    .....????
    .........
    """
}

test "the range is a circle, and includes its edge" {
  map = """
    @......
    .......
    .......
    .......
    .......
    .......
    """

  expect view_of(map, 5) == """
    @.....?
    .....??
    .....??
    .....??
    ....???
    .??????
    """
}

test "with a range of 0 she sees only her own tile" { expect view_of("#@.", 0) == "?@?" }

test "sight passes through a diagonal crack" {
  map = """
    @#..
    #...
    ....
    ....
    """

  expect view_of(map) == """
    @#??
    #..?
    ?...
    ??..
    """
}

test "filling either tile beside a crack seals it" {
  expect view_of("@...\n..#.\n.#..\n....").ends_with(".")
  expect view_of("@...\n.##.\n.#..\n....").ends_with("?")
  expect view_of("@...\n..#.\n.##.\n....").ends_with("?")
}

// A line that clears the first wall reaches the second one's corner, but not the diamond inside it.
test "a wall isn't seen by its corner alone" {
  expect view_of("@#..\n...#") == "@#??\n...?"
  expect view_of("@#..\n..#.") == "@#??\n..#?"
}

// The line from @ to g passes exactly between two tiles in the second and fourth columns.
test "a line may graze walls on one side, but not on both" {
  expect view_of("@#...\n...#.\n....g").ends_with("g")
  expect view_of("@....\n.#...\n...#g").ends_with("g")
  expect view_of("@#...\n.....\n...#g").ends_with("?")
}

// **No unfair ambush.**
test "sight between open tiles is mutual" (seed: u32, range: u8) {
  picture = Picture.random(seed)
  grid = picture.grid()
  floor = picture.tiles().filter(tile => grid.is_open(tile))
  views = floor.map(eye => Set.of(cast(grid, eye, range % 16).seen))
  for a in 0..floor.size {
    for b in 0..a { expect views[a].has(floor[b]) == views[b].has(floor[a]) }
  }
}

// **No gaps in a rectangular room's walls.**
test "all of an empty rectangular room is seen from anywhere in it" {
  (width, height) = (each(3, 4, 9, 16), each(3, 4, 7))
  wall = "#".repeat(width)
  picture = Picture(wall + "\n#{".".repeat(width - 2)}#".repeat(height - 2) + "\n" + wall)
  grid = picture.grid()
  for eye in picture.tiles().filter(tile => grid.is_open(tile)) {
    expect Set.of(cast(grid, eye, 99).seen) == Set.of(picture.tiles())
  }
}

test "in a round room, one wall may hide another" {
  marks = List.filled_by(15 * 15, at => {
    if (at % 15 - 7).pow(2) + (at / 15 - 7).pow(2) <= 42 { u8('.') } else { '#' }
  })

  picture = Picture { width: 15, height: 15, marks }
  eye = Tile { x: 5, y: 1 }
  seen = cast(picture.grid(), eye, 30).seen
  for (x, y) in [(4, 1), (10, 1), (3, 2)] { expect seen.has(Tile { x, y }) }
  for (x, y) in [(3, 1), (11, 1), (2, 2)] { expect not seen.has(Tile { x, y }) }
  expect picture.showing(seen) == picture.showing(plain.view(picture, eye, 30))
}

// **No seeing through walls.**
test "nothing is seen beyond a sealed room's walls, but a missing corner is a crack" {
  map = """
    .......
    .#####.
    .#.@.#.
    .#####.
    .......
    """

  expect view_of(map) == """
    ???????
    ?#####?
    ?#.@.#?
    ?#####?
    ???????
    """

  expect view_of("###.\n#@#.\n##..\n....").ends_with(".")
}

test "a cast shows what tracing rays does" (seed: u32, range: u8) {
  picture = Picture.random(seed)
  grid = picture.grid()
  eye = picture.tiles()[Int(seed) % picture.marks.size]
  expect picture.showing(cast(grid, eye, range % 16).seen)
    == picture.showing(plain.view(picture, eye, range % 16))
}

test "a cast shows what tracing rays does, on every map of 4 by 3 tiles" {
  for walls in 0..1 << 11 {
    marks = List.filled_by(12, at => if ((walls << 1 >> at) & 1) == 1 { u8('#') } else { '.' })
    picture = Picture { width: 4, height: 3, marks }
    eye = Tile { x: 0, y: 0 }
    expect Set.of(cast(picture.grid(), eye, 9).seen) == Set.of(plain.view(picture, eye, 9))
  }
}

// Beams that overlapped would show the same tiles, but light them over and over.
test "a cast lights each tile once, or twice on a diagonal" (seed: u32) {
  picture = Picture.random(seed)
  eye = picture.tiles()[Int(seed) % picture.marks.size]
  light = cast(picture.grid(), eye, 99)
  lit = light.seen + light.grazed
  for tile in lit {
    is_diagonal = (tile.x - eye.x).abs() == (tile.y - eye.y).abs()
    expect lit.count(other => other == tile) <= if is_diagonal { 2 } else { 1 }
  }
}
