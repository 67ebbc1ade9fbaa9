// Why a turn's report is right, given what each of its steps claims. The files beside this one have
// the reasons for each list.

part of sightlines

proof fn report_is_right(
  was: Dungeon,
  now: Dungeon,
  draft: Draft,
  doors: [Tile],
  patch: Patch,
  undo: Patch,
  report: TurnReport,
) {
  // What the turn did.
  require is_patch_between(patch, was.characters, now.characters)
  require is_patch_between(undo, now.characters, was.characters)
  require every id in was.roster() { draft.removes(id) == not now.characters.has(id) }
  require is_row_by_row(doors),
    every tile: Tile {
      now.grid.is_open(tile) == (was.grid.is_open(tile) != doors.has(tile))
    }

  require every id, character in was.characters {
    undo.has(id) or not lights_any(character.view, doors)
  }

  // What it found from the stored views.
  spec gone = was.roster().filter(id => draft.removes(id))
  spec order = now.roster() + gone

  require lists_changes(report.views, was.characters, now.characters, order)
  require follow_roster(report.views, order)
  require lists_pairs(report.met, undo, now.characters)
  require lists_pairs(report.parted, patch, was.characters)
  require lists_witnesses(report.doors, now.characters, undo, now.grid, doors, now.roster())

  claim gone == was.roster().filter(id => not now.characters.has(id))
  claim reports_all(report.views, was, now)
  claim lists_meetings(report.met, was, now) and lists_meetings(report.parted, now, was)
  claim keeps_tally(report.met, report.parted, was, now)
  claim reports_doors(report.doors, was, now)

  changes_are_right(was, now, report.views, order)
  pairs_are_right(now, was, undo, report.met)

  // Partings are meetings with the turn run backward.
  pairs_are_right(was, now, patch, report.parted)

  tally_is_kept(was, now, report.met, report.parted)
  doors_are_right(was, now, undo, doors, report.doors)
}
