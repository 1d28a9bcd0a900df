// These tests break each rule in `State.rules` on purpose. The mutations never do, so nothing else
// would notice if a rule were weakened or removed.
import ./fieldwork { at, small_plan }
import ./hole { decision_by, hole_with, report_by }

const contested = hole_key("mill", at(500, 500))

fn mill(plan: Plan, name: Str = "Mill Creek", is_finished: Bool = false) -> Private<Project> {
  Private("mill", Project { details: Details { name }, plan, is_finished })
}

// Ann is Mill Creek's crew. She has reported one hole as empty, and then as having finds.
fn sample() -> State {
  var db = State {}
  db.projects.put("mill", mill(small_plan()))
  db.crews.put(("mill", "ann"), ())
  db.holes.put(contested, Private("mill", hole_with([:empty, :finds])))
  db
}

// Dee is a director, and everyone else is a digger.
fn is_allowed(user_id: Str, before: State = sample(), make_edit: fn(edit State)) -> Bool {
  role: Role = if user_id == "dee" { :director } else { :digger }
  var after = copy before, tx = saved_state.fake_tx(user_id, Moment.epoch(), role.rank())
  make_edit(edit after)
  saved_state.run_rules(before, after, edit tx)
  tx.broken_rule is none
}

fn may_edit_hole(user_id: Str, make_edit: fn(edit Hole)) -> Bool {
  var changed = hole_with([:empty, :finds])
  make_edit(edit changed)
  is_allowed(user_id, db => db.holes.put(contested, Private("mill", changed)))
}

fn may_report(user_id: Str, point: Point) -> Bool {
  var fresh = Hole {}
  fresh.add_report(report_by(user_id, :empty))
  is_allowed(user_id, db => db.holes.put(hole_key("mill", point), Private("mill", fresh)))
}

test "only a director can set someone else's name" {
  expect is_allowed(each("ann", "dee"), db => db.names.put("ann", "Ann"))
  expect not is_allowed("bo", db => db.names.put("ann", "Ann"))
}

test "nobody says that someone else is digging" {
  dig = Private("mill", Dig { point: at(510, 500), since: Moment.epoch(), reports_before: 0 })
  expect is_allowed("ann", db => db.digs.put(("mill", "ann"), dig))
  expect not is_allowed(each("bo", "dee"), db => db.digs.put(("mill", "ann"), dig))
}

test "only a director sets up a project and its crew" {
  renamed = mill(small_plan(), name: "Mill Race")
  expect is_allowed("dee", db => db.projects.put("mill", renamed))
  expect not is_allowed("ann", db => db.projects.put("mill", renamed))
  expect is_allowed("dee", db => db.crews.put(("mill", "bo"), ()))
  expect not is_allowed("bo", db => db.crews.put(("mill", "bo"), ()))
}

test "only the crew or a director reports a hole" {
  expect may_report(each("ann", "dee"), at(510, 500))
  expect not may_report("bo", at(510, 500))
}

test "a hole is on the grid and inside the limits" {
  expect not may_report("dee", each(at(505, 500), at(550, 500)))
}

test "a new grid or new limits leave no result out" {
  var moved = small_plan()
  moved.grid.spacing = 5
  expect is_allowed("dee", db => db.projects.put("mill", mill(moved)))
  moved.grid.spacing = 15
  expect not is_allowed("dee", db => db.projects.put("mill", mill(moved)))
  expect not is_allowed("dee", db => db.projects.remove("mill"))
}

test "a finished project's holes don't change" {
  var finished = sample()
  finished.projects.put("mill", mill(small_plan(), is_finished: true))
  row = Private("mill", hole_with([:empty, :finds, :finds]))
  expect is_allowed("ann", db => db.holes.put(contested, row))
  expect not is_allowed("ann", finished, db => db.holes.put(contested, row))
}

test "no report or decision is edited or lost" {
  expect not is_allowed("dee", db => db.holes.remove(contested))
  expect not may_edit_hole("dee", changed => { changed.reports[0].finding.outcome = :finds })
  expect not may_edit_hole("dee", changed => changed.reports.truncate(1))

  var decided = hole_with([:empty, :finds])
  decided.decide(decision_by("dee", 1, :rejected))
  expect not rules.keeps_the_record(decided, Hole { ..decided, decisions: [] })
}

test "nobody reports or decides in someone else's name" {
  expect may_edit_hole("ann", changed => changed.add_report(report_by("ann", :empty)))
  expect not may_edit_hole("dee", changed => changed.add_report(report_by("ann", :empty)))
  expect not may_edit_hole("dee", changed => changed.decide(decision_by("eve", 1, :accepted)))
}

test "a second result waits for a decision" {
  user_id = each("ann", "dee")
  expect not may_edit_hole(user_id, changed => { changed.counted = each(some(1), none) })
  expect not may_edit_hole(user_id, changed => changed.waiting.clear())
  expect not may_edit_hole(user_id, changed => changed.reports.push(report_by(user_id, :empty)))
}

test "only a director decides" {
  expect may_edit_hole("dee", changed => changed.decide(decision_by("dee", 1, :accepted)))
  expect not may_edit_hole("ann", changed => changed.decide(decision_by("ann", 1, :accepted)))
}
