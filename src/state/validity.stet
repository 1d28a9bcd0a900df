// What makes a state valid: each hole agrees with its own record, and with its project's plan.
// `State.rules` proves that every change keeps that so, and `State.invariants` checks it at a
// start.
part of state

// What the proofs may take for granted about the rows that a change doesn't touch.
pub spec fn State.is_valid(self) -> Bool {
  every key: HoleKey {
    @hole(key).is_consistent() and @hole(key).turn <= @last_turn and @has_place_for(key)
  }
}

// A hole whose result has been struck out may be left behind by a new plan, and so may the spot of
// a report that neither counts nor waits.
spec fn State.has_place_for(self, key: HoleKey) -> Bool {
  @hole(key).counted is none
    or (@project(key.0) is some(project) and @hole(key).fits(project.plan, point_of(key)))
}

pub proof fn new_state_is_valid() { claim State {}.is_valid() }

// The functions from here on run, and each is proved to agree with the definitions above.
fn State.is_on_plan(self, key: HoleKey) -> Bool {
  claim result == @has_place_for(key)

  (saved, point) = (@hole(key), point_of(key))
  counted = saved.counted else return true
  project = @project(key.0) else return false
  project.plan.has_hole(point) and (saved.waiting + [counted]).all(report => {
    project.plan.reaches(point, saved.offset_of(report) else return true)
  })
}

fn State.has_valid_holes(self) -> Bool {
  claim result == @is_valid()

  @holes.keys_in(:all).all(key => {
    saved = @hole(key)
    saved.is_consistent() and saved.turn <= @last_turn and @is_on_plan(key)
  })
}

fn State.plan_has_every_result(self, id: Str) -> Bool {
  claim result
    == (@project(id) is not none and every key: HoleKey { key.0 != id or @has_place_for(key) })

  @project(id) is not none and @holes.keys_in(:under(id)).all(key => @is_on_plan(key))
}
