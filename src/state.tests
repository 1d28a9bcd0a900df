// These tests break each rule in `State.rules` on purpose. The mutations never do, so nothing else
// would notice if a rule were weakened or removed.
import server/backend
import ../share/finding { Finding, Offset }
import ../share/points { Direction }
import ./access
import ./fieldwork { at, small_plan }
import ./hole { Verdict, decision_by, hole_with, report_by }
import ./holes as reporting

const contested = hole_key("mill", at(500, 500))

fn mill(plan: Plan, name: Str = "Mill Creek", is_finished: Bool = false) -> Private<Project> {
  Private("mill", Project { details: Details { name }, plan, is_finished })
}

// Ann is Mill Creek's crew. She has reported one hole as empty, and then as having finds.
fn sample() -> State {
  var db = State {}
  db.projects.put("mill", mill(small_plan()))
  db.crews.put(("mill", "ann"), ())
  db.holes.put(contested, Private("mill", hole_with([:empty, :finds])))
  db
}

// Dee is a director, and everyone else is a digger.
fn broken_by(user_id: Str, before: State = sample(), make_edit: fn(edit State)) -> Text? {
  role: Role = if user_id == "dee" { :director } else { :digger }
  var after = copy before, tx = saved_state.fake_tx(user_id, Moment.epoch(), role.rank())
  make_edit(edit after)
  saved_state.run_rules(before, after, edit tx)
  tx.broken_rule.map(rule => "{rule}")
}

fn is_allowed(user_id: Str, before: State = sample(), make_edit: fn(edit State)) -> Bool {
  broken_by(user_id, before, make_edit) is none
}

// This gives the hole a turn if it needs one.
fn save_contested(edit db: State, changed: Hole) {
  pass = access.find_pass(db, backend.fake_user("ann"), "mill") else panic("Ann is on the crew")
  reporting.save(edit db, pass, point_of(contested), changed)
}

// The first rule that Dee would break by this edit. Naming it shows that no other rule is covering
// for the one that's being tested.
fn broken_by_editing(was: Hole, make_edit: fn(edit Hole)) -> Text? {
  var before = sample(), changed = copy was
  before.holes.put(contested, Private("mill", was))
  make_edit(edit changed)
  broken_by("dee", before, db => save_contested(edit db, changed))
}

fn may_edit_hole(user_id: Str, make_edit: fn(edit Hole)) -> Bool {
  var changed = hole_with([:empty, :finds])
  make_edit(edit changed)
  is_allowed(user_id, db => save_contested(edit db, changed))
}

fn may_report(user_id: Str, point: Point) -> Bool {
  var fresh = Hole {}
  fresh.add_report(report_by(user_id, :empty))
  is_allowed(user_id, db => db.holes.put(hole_key("mill", point), Private("mill", fresh)))
}

test "only a director can set someone else's name" {
  expect is_allowed(each("ann", "dee"), db => db.names.put("ann", "Ann"))
  expect not is_allowed("bo", db => db.names.put("ann", "Ann"))
}

test "nobody says that someone else is digging" {
  dig = Private("mill", Dig { point: at(510, 500), since: Moment.epoch(), reports_before: 0 })
  expect is_allowed("ann", db => db.digs.put(("mill", "ann"), dig))
  expect not is_allowed(each("bo", "dee"), db => db.digs.put(("mill", "ann"), dig))
}

// An earlier release left such digs behind, so even a digger's report may have to drop one.
test "a change drops someone else's dig just when its offset wasn't asked for throughout" {
  was_asked_for = each(false, true)
  var before = sample()
  before.projects.put("mill", mill(small_plan(largest_offset: 3)))
  before.holes.put(hole_key("mill", at(530, 500)), Private("mill", hole_with([:undiggable])))
  if was_asked_for {
    before.holes.put(hole_key("mill", at(530, 490)), Private("mill", hole_with([:finds])))
  }

  dig = Dig { point: at(530, 500), since: Moment.epoch(), reports_before: 1 }
  before.digs.put(("mill", "bo"), Private("mill", dig))
  expect is_allowed("ann", before, db => db.digs.remove(("mill", "bo"))) != was_asked_for

  var after = copy before
  after.holes.put(hole_key("mill", at(530, 510)), Private("mill", hole_with([:finds])))
  expect digging.freed_offsets(before, after).has(("mill", "bo")) != was_asked_for
}

test "a private row belongs to its project" {
  rule = "a private row belongs to its project"
  project = Project { details: Details { name: "Route 9" }, plan: small_plan() }
  (key, first) = (hole_key("mill", at(510, 500)), hole_with([:finds]))
  dig = Dig { point: at(510, 500), since: Moment.epoch(), reports_before: 0 }
  expect broken_by("dee", db => db.projects.put("route", Private("mill", project))) == rule
  expect broken_by("ann", db => db.holes.put(key, Private("ann", first))) == rule
  expect broken_by("ann", db => db.digs.put(("mill", "ann"), Private("ann", dig))) == rule
}

test "only a director sets up a project and its crew" {
  renamed = mill(small_plan(), name: "Mill Race")
  expect is_allowed("dee", db => db.projects.put("mill", renamed))
  expect not is_allowed("ann", db => db.projects.put("mill", renamed))
  expect is_allowed("dee", db => db.crews.put(("mill", "bo"), ()))
  expect not is_allowed("bo", db => db.crews.put(("mill", "bo"), ()))
}

test "only the crew or a director reports a hole" {
  expect may_report(each("ann", "dee"), at(510, 500))
  expect not may_report("bo", at(510, 500))
}

test "a hole is on the grid and inside the limits" {
  expect not may_report("dee", each(at(505, 500), at(550, 500)))
}

test "a new grid or new limits leave no result out" {
  var moved = small_plan()
  moved.grid.spacing = 5
  expect is_allowed("dee", db => db.projects.put("mill", mill(moved)))
  moved.grid.spacing = 15
  expect not is_allowed("dee", db => db.projects.put("mill", mill(moved)))
  expect not is_allowed("dee", db => db.projects.remove("mill"))

  drawn_in = Plan { ..small_plan(), limits: [at(510, 460), at(540, 460), at(540, 540)] }
  expect not is_allowed("dee", db => db.projects.put("mill", mill(drawn_in)))

  var (struck, dug_in_error) = (sample(), hole_with([:finds]))
  dug_in_error.decide(decision_by("dee", 0, :struck_out))
  struck.holes.put(contested, Private("mill", dug_in_error))
  expect is_allowed("dee", struck, db => db.projects.put("mill", mill(drawn_in)))
}

// Ann's report of an empty hole that's this far away.
fn offset_report(distance: Metres, direction: Direction) -> hole.Report {
  finding = Finding { outcome: :empty, offset: Offset { direction, distance } }
  hole.Report { ..report_by("ann", :empty), finding }
}

// The limits are 2 m east of the contested hole.
fn tight_plan(largest_offset: Metres = 3, east: Metres = 502) -> Plan {
  small_plan(east: east, largest_offset: largest_offset)
}

fn tight_sample(saved: Hole) -> State {
  var db = sample()
  db.projects.put("mill", mill(tight_plan()))
  db.holes.put(contested, Private("mill", saved))
  db
}

test "an offset is inside the limits, and no more than the largest" {
  was = each(Hole {}, hole_with([:undiggable]))
  rule = "an offset is inside the limits, and no more than the largest"
  for (report, is_in_reach) in [
    (offset_report(3, :north), true),
    (offset_report(3.1, :north), false),
    (offset_report(2, :east), true),
    (offset_report(2.1, :east), false),
  ] {
    var now = copy was
    now.add_report(report)
    broken = broken_by("ann", tight_sample(was), db => save_contested(edit db, now))
    expect if is_in_reach { broken is none } else { broken == rule }
    expect tight_sample(now).has_valid_holes() == is_in_reach
  }
}

test "a new plan leaves out no offset that counts or waits" {
  var saved = each(Hole {}, hole_with([:undiggable]))
  saved.add_report(offset_report(2, :east))
  tighter = mill(each(tight_plan(largest_offset: 1.9), tight_plan(east: 501.9)))
  expect broken_by("dee", tight_sample(saved), db => db.projects.put("mill", tighter))
    == "a new grid or new limits leave no result out"

  last = saved.reports.size - 1
  saved.decide(decision_by("dee", last, if last == 0 { :struck_out } else { :rejected }))
  expect is_allowed("dee", tight_sample(saved), db => db.projects.put("mill", tighter))
}

test "a start refuses a result that has no place, or that disagrees with its record" {
  expect sample().has_valid_holes()

  (key, saved) = each(
    (hole_key("mill", at(505, 500)), hole_with([:finds])),
    (hole_key("mill", at(550, 500)), hole_with([:finds])),
    (hole_key("route", at(500, 500)), hole_with([:finds])),
    (hole_key("mill", at(510, 500)), Hole { ..hole_with([:finds]), counted: none }),
    (hole_key("mill", at(510, 500)), Hole { ..hole_with([:finds]), turn: 1 }),
  )

  var db = sample()
  db.holes.put(key, Private(key.0, saved))
  expect not db.has_valid_holes()
}

test "a finished project's holes don't change" {
  var finished = sample()
  finished.projects.put("mill", mill(small_plan(), is_finished: true))
  row = Private("mill", hole_with([:empty, :finds, :finds]))
  expect is_allowed("ann", db => db.holes.put(contested, row))
  expect not is_allowed("ann", finished, db => db.holes.put(contested, row))
}

test "a finished project's grid and limits don't change, even as it's reopened" {
  var finished = State {}, halved = small_plan()
  finished.projects.put("mill", mill(small_plan(), is_finished: true))
  halved.grid.spacing = 5
  replanned = mill(halved, is_finished: each(false, true))
  expect is_allowed("dee", finished, db => db.projects.put("mill", mill(small_plan())))
  expect broken_by("dee", finished, db => db.projects.put("mill", replanned))
    == "a finished project's grid and limits don't change"
}

test "a project isn't finished while a result waits" {
  finished = mill(small_plan(), is_finished: true)
  expect broken_by("dee", db => db.projects.put("mill", finished))
    == "a project isn't finished while a result waits"

  var reviewed = sample()
  reviewed.holes.put(contested, Private("mill", hole_with([:empty])))
  expect is_allowed("dee", reviewed, db => db.projects.put("mill", finished))
}

test "no report or decision is edited or lost" {
  expect not is_allowed("dee", db => db.holes.remove(contested))
  expect not may_edit_hole("dee", changed => { changed.reports[0].finding.outcome = :finds })
  expect not may_edit_hole("dee", changed => changed.reports.truncate(1))

  var decided = hole_with([:empty, :finds])
  decided.decide(decision_by("dee", 1, :rejected))
  expect not rules.keeps_the_record(decided, Hole { ..decided, decisions: [] })
}

test "nobody reports or decides in someone else's name" {
  expect may_edit_hole("ann", changed => changed.add_report(report_by("ann", :empty)))
  expect not may_edit_hole("dee", changed => changed.add_report(report_by("ann", :empty)))
  expect not may_edit_hole("dee", changed => changed.decide(decision_by("eve", 1, :accepted)))
}

test "a second result waits for a decision" {
  user_id = each("ann", "dee")
  expect not may_edit_hole(user_id, changed => { changed.counted = each(some(1), none) })
  expect not may_edit_hole(user_id, changed => changed.waiting.clear())
  expect not may_edit_hole(user_id, changed => changed.reports.push(report_by(user_id, :empty)))
}

test "a hole gets one report or decision at a time" {
  rule = "a hole gets one report or decision at a time"
  two_reports = broken_by_editing(Hole {}, changed => {
    changed.add_report(report_by("dee", :empty))
    changed.reports.push(report_by("dee", :finds))
  })

  report_and_decision = broken_by_editing(hole_with([:empty, :finds]), changed => {
    changed.decide(decision_by("dee", 1, :rejected))
    changed.reports.push(report_by("dee", :finds))
  })

  expect two_reports == rule and report_and_decision == rule
}

// Every result and queue that these tests try to leave a hole with.
const results: List<Size?> = [none, some(0), some(1), some(2), some(3)]
const queues: List<List<Size>> = [[], [0], [1], [2], [3], [1, 2], [2, 1], [1, 2, 3], [3, 1, 2]]

// Those that the rules allow, after an edit that adds to the record.
fn allowed_after(was: Hole, rule: Str, add_entry: fn(edit Hole)) -> List<(Size?, List<Size>)> {
  var allowed = List<(Size?, List<Size>)>()
  for counted in results {
    for waiting in queues {
      broken = broken_by_editing(was, changed => {
        add_entry(edit changed)
        (changed.counted, changed.waiting) = (counted, copy waiting)
      })

      if broken is none { allowed.push((counted, copy waiting)) } else { expect broken == rule }
    }
  }

  allowed
}

test "a first result has to count, and a later one has to go to the end of the queue" {
  (rule, report) = ("a second result waits for a decision", report_by("dee", :finds))
  thrice = hole_with([:empty, :finds, :finds])
  expect allowed_after(Hole {}, rule, it => it.reports.push(report)) == [(some(0), [])]
  expect allowed_after(thrice, rule, it => it.reports.push(report)) == [(some(0), [1, 2, 3])]
  expect allowed_after(thrice, rule, _ => {}) == [(some(0), [1, 2])]
}

fn allowed_by(was: Hole, report: Size, verdict: Verdict) -> List<(Size?, List<Size>)> {
  decision = decision_by("dee", report, verdict)
  allowed_after(was, "a decision does just what it says", it => it.decisions.push(decision))
}

test "a decision does just what its verdict says, to the report that it names" {
  (once, thrice) = (hole_with([:empty]), hole_with([:empty, :finds, :finds]))
  expect allowed_by(thrice, 2, :accepted) == [(some(2), [1])]
  expect allowed_by(thrice, 1, :rejected) == [(some(0), [2])]
  expect allowed_by(once, 0, :struck_out) == [(none, [])]

  expect allowed_by(thrice, each(0, 3), each(Verdict.all)).is_empty()
  expect allowed_by(once, 1, :struck_out).is_empty()
}

test "a result isn't struck out without a reason" {
  unexplained = hole.Decision { ..decision_by("dee", 0, :struck_out), reason: " " }
  expect broken_by_editing(hole_with([:empty]), changed => changed.decide(unexplained))
    == "a decision does just what it says"
}

test "only a director decides" {
  expect may_edit_hole("dee", changed => changed.decide(decision_by("dee", 1, :accepted)))
  expect not may_edit_hole("ann", changed => changed.decide(decision_by("ann", 1, :accepted)))
}

// The first rule that Dee would break by reporting `finding` at N520 E500 as moved from the
// contested hole, whose record goes from `was` to `now`.
fn broken_by_moving(was: Hole, now: Hole, finding: Finding, first_digger_id: Str = "ann") -> Text? {
  origin = hole.Origin { point: point_of(contested), first_digger_id }
  var before = tight_sample(was), there = Hole {}
  there.add_report(hole.Report { ..report_by("dee", :empty), finding, origin })
  broken_by("dee", before, db => {
    save_contested(edit db, now)
    db.holes.put(hole_key("mill", at(520, 500)), Private("mill", there))
  })
}

fn struck_out(take saved: Hole) -> Hole {
  saved.decide(decision_by("dee", 0, :struck_out))
  saved
}

test "a moved result leaves its hole, and arrives unchanged" {
  rule = "a moved result leaves its hole, and arrives unchanged"
  (was, empty) = (hole_with([:empty]), Finding { outcome: :empty })
  now = struck_out(was)
  expect broken_by_moving(was, now, empty) is none
  expect broken_by_moving(was, was, empty) == rule
  expect broken_by_moving(now, now, empty) == rule
  expect broken_by_moving(was, now, empty, first_digger_id: "bo") == rule
  for altered in [
    Finding { outcome: :undiggable },
    Finding { ..empty, depth_cm: 45 },
    Finding { ..empty, note: "Clay" },
    offset_report(2, :east).finding,
  ] {
    expect broken_by_moving(was, now, altered) == rule
  }

  var moved_before = copy was
  moved_before.reports[0].origin = hole.Origin { point: at(470, 470), first_digger_id: "bo" }
  moved_again = struck_out(moved_before)
  expect broken_by_moving(moved_before, moved_again, empty, first_digger_id: "bo") is none
  expect broken_by_moving(moved_before, moved_again, empty) == rule
}

test "a hole is found when it comes to hold finds, and not at some other time" {
  (rule, later) = ("a hole is found when it comes to hold finds", Moment.epoch() + 1h)
  report = hole.Report { ..report_by("dee", :finds), at: later }
  accepting = hole.Decision { ..decision_by("dee", 1, :accepted), at: later }
  expect broken_by_editing(Hole {}, it => it.add_report(report)) == rule
  expect broken_by_editing(hole_with([:empty, :finds]), it => it.decide(accepting)) == rule

  // Finds in place of finds keep their moment, whenever they're accepted.
  expect broken_by_editing(hole_with([:finds, :finds]), it => it.decide(accepting)) is none
}

// The turns that the rules let a hole be given with one more report of finds, as `last_turn` goes
// from 5 to 6.
fn turns_allowed(was: Hole) -> List<Size> {
  var before = sample(), now = copy was
  before.last_turn = 5
  before.holes.put(contested, Private("mill", was))
  now.add_report(report_by("ann", :finds))
  turns: List<Size> = [0, 3, 5, 6, 7]
  turns.filter(turn => is_allowed("ann", before, db => {
    db.last_turn = 6
    db.holes.put(contested, Private("mill", Hole { ..now, turn }))
  }))
}

test "new finds take the next turn, and keep it" {
  expect turns_allowed(Hole {}) == [6]
  expect turns_allowed(Hole { ..hole_with([:finds]), turn: 3 }) == [3]
  expect turns_allowed(hole_with([:finds])) == [0]
  expect broken_by("dee", State { ..sample(), last_turn: 5 }, db => { db.last_turn = 4 })
    == "new finds take the next turn, and keep it"
}
