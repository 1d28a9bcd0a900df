// The rules for every change, in the groups that `State.rules` calls. Each is checked as a change
// is saved, and its form says how far it's proved too:
// - `keeps_rule` and a `proved require`: no change can break it, whatever rows it starts from.
// - `guard_rule` and a `proved require if before.is_valid()`: no change can break it if it starts
//   from valid rows, as they all do (validity.stet). `keeps_rule` can't state that condition. The
//   `skips_proof` does what `keeps_rule` would, and lets state.tests break the rule on purpose.
// - `guard_rule` alone: it's only checked.
part of state

// These are proved.
fn check_access(before: State, after: State, edit tx: Tx) {
  is_director = is_by_director(tx)

  is_own_name = after.names.all_changes(before.names, (id, _, _) => id == tx.user_id or is_director)
  kept_own_name = tx.keeps_rule("only a director can set someone else's name", is_own_name)
  proved require kept_own_name

  // A row that had another owner would read as missing, and so slip past the other rules.
  is_owned = after.projects.all_changes(before.projects, (id, _, row) => is_owned_by(row, id))
    and after.holes.all_changes(before.holes, (key, _, row) => is_owned_by(row, key.0))
    and after.digs.all_changes(before.digs, (key, _, row) => is_owned_by(row, key.0))
  kept_owned = tx.keeps_rule("a private row belongs to its project", is_owned)
  proved require kept_owned

  directors_set_up = after.projects.all_changes(before.projects, (_, _, _) => is_director)
    and after.crews.all_changes(before.crews, (_, _, _) => is_director)
  kept_set_up = tx.keeps_rule("only a director sets up a project and its crew", directors_set_up)
  proved require kept_set_up

  crew_only = after.holes.all_changes(before.holes, (key, _, _) => {
    is_director or before.crews.has((key.0, tx.user_id))
  })

  kept_crew_only = tx.keeps_rule("only the crew or a director reports a hole", crew_only)
  proved require kept_crew_only
}

// This is only checked. Any change may remove the digs at freed offsets, and no claim tells the
// prover that `digging.freed_offsets` lists no others.
fn check_digs(before: State, after: State, edit tx: Tx) {
  only_own_dig = after.digs.all_changes(before.digs, (key, _, dig) => {
    key.1 == tx.user_id
      or (dig is none and (is_by_director(tx) or digging.is_freed_offset(before, after, key)))
  })

  tx.guard_rule("nobody says that someone else is digging", only_own_dig)
}

// The first is proved outright, and the other two from valid rows.
fn check_places(before: State, after: State, edit tx: Tx) {
  in_place = after.holes.all_changes(before.holes, (key, _, _) => {
    after.project(key.0) is some(project) and project.plan.has_hole(point_of(key))
  })

  kept_in_place = tx.keeps_rule("a hole is on the grid and inside the limits", in_place)
  proved require kept_in_place

  in_reach = after.holes.all_changes(before.holes, (key, _, _) => after.is_on_plan(key))
  tx.guard_rule("an offset is inside the limits, and no more than the largest", in_reach)
  if not tx.skips_proof {
    proved require if before.is_valid() { in_reach }
  }

  leaves_none_out = after.projects.all_changes(before.projects, (id, _, _) => {
    before.project(id)?.plan == after.project(id)?.plan or after.plan_has_every_result(id)
  })

  tx.guard_rule("a new grid or new limits leave no result out", leaves_none_out)
  if not tx.skips_proof {
    proved require if before.is_valid() { leaves_none_out }
  }
}

// These are proved.
fn check_finished_projects(before: State, after: State, edit tx: Tx) {
  is_under_way = after.holes.all_changes(before.holes, (key, _, _) => {
    before.project(key.0)?.is_finished != true
  })

  kept_under_way = tx.keeps_rule("a finished project's holes don't change", is_under_way)
  proved require kept_under_way

  is_fixed = after.projects.all_changes(before.projects, (id, _, _) => {
    before.project(id)?.is_finished != true or after.project(id)?.plan == before.project(id)?.plan
  })

  kept_fixed = tx.keeps_rule("a finished project's grid and limits don't change", is_fixed)
  proved require kept_fixed

  is_reviewed = after.projects.all_changes(before.projects, (id, _, _) => {
    after.project(id)?.is_finished != true or not after.has_waiting_result(id)
  })

  kept_reviewed = tx.keeps_rule("a project isn't finished while a result waits", is_reviewed)
  proved require kept_reviewed
}

// These are proved. What they ask of each hole is in src/rules.stet.
fn check_records(before: State, after: State, edit tx: Tx) {
  is_whole = all_hole_changes(before, after, (was, now) => rules.keeps_the_record(was, now))
  kept_whole = tx.keeps_rule("no report or decision is edited or lost", is_whole)
  proved require kept_whole

  is_signed =
    all_hole_changes(before, after, (was, now) => rules.is_signed_by(tx.user_id, was, now))
  kept_signed = tx.keeps_rule("nobody reports or decides in someone else's name", is_signed)
  proved require kept_signed

  is_single = all_hole_changes(before, after, (was, now) => rules.adds_one_entry_at_most(was, now))
  kept_single = tx.keeps_rule("a hole gets one report or decision at a time", is_single)
  proved require kept_single

  waits = all_hole_changes(before, after, (was, now) => rules.makes_second_results_wait(was, now))
  kept_waiting = tx.keeps_rule("a second result waits for a decision", waits)
  proved require kept_waiting

  as_decided = all_hole_changes(before, after, (was, now) => rules.does_as_decided(was, now))
  kept_as_decided = tx.keeps_rule("a decision does just what it says", as_decided)
  proved require kept_as_decided

  directors_decide = all_hole_changes(before, after, (was, now) => {
    is_by_director(tx) or now.decisions == was.decisions
  })

  kept_decisions = tx.keeps_rule("only a director decides", directors_decide)
  proved require kept_decisions

  is_moved_whole = after.holes.all_changes(before.holes, (key, _, _) => {
    added = after.hole(key).reports.get(before.hole(key).reports.size) else return true
    origin = added.origin else return true
    from = hole_key(key.0, origin.point)
    rules.has_left(added, origin, before.hole(from), after.hole(from))
  })

  kept_moved =
    tx.keeps_rule("a moved result leaves its hole, and arrives unchanged", is_moved_whole)
  proved require kept_moved
}

// These are proved from valid rows. They keep the order that numbers the sites.
fn check_order_of_finds(before: State, after: State, edit tx: Tx) {
  // The holes that a project starts with, as a practice project's do, need no turns.
  in_turn = before.last_turn <= after.last_turn
    and after.holes.all_changes(before.holes, (key, _, _) => {
      (was, now) = (before.hole(key), after.hole(key))
      now.turn <= after.last_turn
        and (not before.projects.has(key.0) or rules.takes_its_turn(before.last_turn, was, now))
    })

  tx.guard_rule("new finds take the next turn, and keep it", in_turn)
  if not tx.skips_proof {
    proved require if before.is_valid() { in_turn }
  }

  is_dated = all_hole_changes(before, after, (was, now) => rules.dates_finds(tx.now, was, now))
  tx.guard_rule("a hole is found when it comes to hold finds", is_dated)
  if not tx.skips_proof {
    proved require if before.is_valid() { is_dated }
  }
}

fn is_by_director(tx: Tx) -> Bool { tx.role >= Role.director.rank() }

// Tests each hole that has changed, given its record before and after.
fn all_hole_changes(before: State, after: State, is_allowed: fn(Hole, Hole) -> Bool) -> Bool {
  after.holes.all_changes(before.holes, (key, old_row, new_row) => {
    reader = private_rows.read_as(key.0)
    is_allowed(opened(old_row, reader), opened(new_row, reader))
  })
}

fn is_owned_by<T>(row: Private<T>?, project_id: Str) -> Bool {
  row is none or row?.owner == project_id
}

fn State.has_waiting_result(self, id: Str) -> Bool {
  claim result == any key: HoleKey { key.0 == id and not @hole(key).waiting.is_empty() }

  @holes.keys_in(:under(id)).any(key => not @hole(key).waiting.is_empty())
}
