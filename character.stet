// One character, with the view that's stored for her.

part of sightlines

type Character { position: Tile, range: Range, view: View }

// Where a character stands, and how far she sees. On a given map, that settles her view.
data Viewpoint { position: Tile, range: Range }

fn Character.viewpoint(self) -> Viewpoint { Viewpoint { position: @position, range: @range } }

// Sight is only mutual between open tiles, so nobody may stand on any other.
fn check_standing_room(map: Grid, tile: Tile) fails Problem {
  if not map.contains(tile) { fail :off_map }
  if not map.is_open(tile) { fail :blocked }
}

// **No unfair ambush.** Seeing someone's tile isn't enough: she has to be able to see back. That
// only needs checking if her range is the shorter.
fn Character.sees(self, other: Character) -> Bool {
  @view.has(other.position) and (other.range >= @range or other.view.has(@position))
}

// Works out the view afresh, and returns how it changed.
fn Character.refresh_view(edit self, id: Id, map: Grid) -> ViewChange {
  require map.contains(@position)
  claim @position == old @position
    and @range == old @range
    and @view.is_fresh(map, @position, @range)
    and result.character == id
  claim result.is_between(old @view, @view) and result.is_in_order()
  claim if result.is_empty() { show_the_same(old @view, @view) }

  before = replace(edit @view, View(map, @position, @range))
  ViewChange.between(id, before, @view)
}

fn can_see(one: read Character?, other: read Character?) -> Bool {
  one is some(viewer) and other is some(target) and viewer.sees(target)
}

const no_view = View.empty()

// Someone who isn't on the map sees nothing.
fn view_of(character: read Character?) -> read View {
  if character is some(viewer) { viewer.view } else { no_view }
}
