// Why a dungeon's stored views tell what everyone sees.

part of sightlines

proof fn Dungeon.views_are_fresh(self) {
  claim every id: Id {
    every tile: Tile {
      view_of(@characters.get(id)).has(tile) == @is_visible(id, tile)
    }
  }
}

proof fn Dungeon.sight_is_mutual(self) {
  claim every a: Id {
    every b: Id { @see_each_other(a, b) == @see_each_other(b, a) }
  } by {
    if @characters.get(a) is some(one) and @characters.get(b) is some(other) {
      sight.sight_is_mutual(@grid, min(one.range, other.range), one.position, other.position)
    }
  }
}

proof fn Dungeon.views_tell_who_sees_whom(self) {
  claim every a: Id {
    every b: Id {
      if @characters.get(a) is some(one) and @characters.get(b) is some(other) {
        one.sees(other) == @see_each_other(a, b)
          and one.sees(other) == (@sees_tile_of(a, b) and @sees_tile_of(b, a))
      }
    }
  } by {
    if @characters.get(a) is some(one) and @characters.get(b) is some(other) {
      sight.sight_is_mutual(@grid, one.range, one.position, other.position)
    }
  }
}
