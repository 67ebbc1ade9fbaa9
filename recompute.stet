// Chooses the views that a turn has to work out again, and makes a patch of them.

part of sightlines

// How the turn leaves each character whose view may have changed, or none if she's off the map.
fn viewpoints_to_recompute(
  characters: Map<Id, Character>,
  draft: Draft,
  doors: [Tile],
) -> Map<Id, Viewpoint?> {
  proved require is_row_by_row_allowing_repeats(doors)
  claim lists_viewpoints(result, characters, draft, doors)

  var viewpoints = copy draft.viewpoints
  for id, character in characters {
    invariant every other: Id {
      viewpoints.get(other)
        == if _rest.has(other) {
          draft.viewpoints.get(other)
        } else {
          viewpoint_to_recompute(characters, draft, doors, other)
        }
    }

    if character.view.depends_on_any(doors) and not draft.viewpoints.has(id) {
      viewpoints[id] = character.viewpoint()
    }
  }

  viewpoints
}

// Works out one view for each of these characters who's on the map.
fn build_patch(viewpoints: Map<Id, Viewpoint?>, map: Grid) -> Patch {
  proved require every _, entry in viewpoints {
    if entry is some(viewpoint) { map.is_open(viewpoint.position) }
  }

  claim is_built_from(result, viewpoints, map)
  claim before recompute_into(_, who, _, _) { not recompute_into(id: who) called }
  claim before recompute_into(_, who, _, _) {
    viewpoints.get(who) is some(entry) and entry is not none
  }

  var patch = Patch()
  for id, entry in viewpoints {
    invariant every other: Id {
      if _rest.has(other) {
        not patch.has(other)
      } else {
        has_entry_for(patch, viewpoints, map, other)
      }
    }

    if entry is some(viewpoint) {
      recompute_into(edit patch, id, viewpoint, map)
    } else {
      patch[id] = none
    }
  }

  patch
}

// All of a turn's views are worked out here, so that its claims can count them for each character.
fn recompute_into(edit patch: Patch, id: Id, viewpoint: Viewpoint, map: Grid) {
  require map.contains(viewpoint.position)
  claim shadowcast.cast.calls.size <= 1

  Viewpoint { position, range } = viewpoint
  patch[id] = Character { position, range, view: View(map, position, range) }
}
