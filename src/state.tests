// These tests break each rule in `State.rules` on purpose. The mutations never do, so nothing else
// would notice if a rule were weakened or removed.
import ./fieldwork { small_plan }

// Dee is a director, and everyone else is a digger.
fn is_allowed(user_id: Str, make_edit: fn(edit State)) -> Bool {
  before = State {}
  role: Role = if user_id == "dee" { :director } else { :digger }
  var after = copy before, tx = saved_state.fake_tx(user_id, Moment.epoch(), role.rank())
  make_edit(edit after)
  saved_state.run_rules(before, after, edit tx)
  tx.broken_rule is none
}

test "only a director can set someone else's name" {
  expect is_allowed(each("ann", "dee"), db => db.names.put("ann", "Ann"))
  expect not is_allowed("bo", db => db.names.put("ann", "Ann"))
}

test "only a director sets up a project and its crew" {
  project = Private("mill", Project { details: Details { name: "Mill Creek" }, plan: small_plan() })
  expect is_allowed("dee", db => db.projects.put("mill", project))
  expect not is_allowed("ann", db => db.projects.put("mill", project))
  expect is_allowed("dee", db => db.crews.put(("mill", "bo"), ()))
  expect not is_allowed("bo", db => db.crews.put(("mill", "bo"), ()))
}
