// **A turn happens whole or not at all.** The terms in replay.stet say what the single calls really
// do, so a turn that meets the same claims leaves the dungeon just as they would.

part of sightlines

// Makes one call for each action, and stops at the first that's refused. Only tests run this.
fn play_singly(edit dungeon: Dungeon, actions: [Action]) fails Refusal {
  claim if fails refusal { (old dungeon).refuses(actions, refusal) }
  claim if succeeds {
    (old dungeon).allows(actions) and dungeon.results_from(old dungeon, actions)
  }

  for place, action in actions {
    // Each call carries the replay on by one action.
    invariant (old dungeon).allows(actions[..place])
      and dungeon.results_from(old dungeon, actions[..place])

    call(edit dungeon, action, proof_only(old dungeon), actions[..place]) catch problem {
      fail Refusal { problem, place }
    }
  }
}

fn call(edit dungeon: Dungeon, action: Action, start: ProofOnly<Dungeon>, done: [Action])
    fails Problem {
  proved require dungeon.results_from(start, done)
  claim if fails problem { start.objection(done, action) == problem }
  claim if succeeds {
    start.objection(done, action) is none and dungeon.results_from(start, done + [action])
  }

  match action {
    :add(id, position) => _ = dungeon.add(id, position)
    :move(id, position) => _ = dungeon.move(id, position)
    :remove(id) => _ = dungeon.remove(id)
    :set_door(door, is_open) => _ = dungeon.set_door(door, is_open)
    :set_range(id, range) => _ = dungeon.set_range(id, range)
  }
}
