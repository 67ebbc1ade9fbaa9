import ./pictures { Picture }

test "a view doesn't depend on a door that's behind a wall or out of range" {
  picture = Picture(".#@...")
  view = View(picture.grid(), picture.find('@'), 2)
  expect picture.tiles().map(tile => view.depends_on(tile))
    == [false, true, true, true, true, false]
}
