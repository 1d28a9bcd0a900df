// What the server saves, and the rules that it follows. Rows are held in memory, and each change is
// synced to a log on disk before the reply is sent.
import server/members
import server/private_rows { Private, Reader }
import server/saved_state
import server/store
import ../share/details { Details }
import ../share/plan { Plan }
import ../share/points { Metres, Point }
import ./digging
import ./hole { Hole }
import ./roles { Role }
import ./rules

// A form shows the message that follows each `where`.
pub type UserName = Text
  where not it.is_blank() and it.char_count() <= 100, "Enter a name of up to 100 characters."

pub data Project { details: Details, plan: Plan, is_finished: Bool = false }

// A hole that someone has said they're digging, and how many reports it had then. The row may
// outlast the dig, so ask digging.stet whether that's still under way.
pub data Dig { point: Point, since: Moment, reports_before: Int }

// The project's id, and then the northing and the easting in tenths of a metre.
pub type HoleKey = (Text, Int, Int)

pub fn hole_key(project_id: Str, point: Point) -> HoleKey {
  (project_id, point.north.units, point.east.units)
}

pub fn point_of(key: HoleKey) -> Point {
  Point { north: Metres.units(key.1), east: Metres.units(key.2) }
}

// A private row's owner is its project's id. Only access.stet and the rules can look inside one.
pub type State {
  // By user id. Show these to others, and not email addresses.
  pub names: store.Table<Text, UserName> = store.Table(),
  pub projects: store.Table<Text, Private<Project>> = store.Table(),  // by id
  pub crews: store.Table<(Text, Text), ()> = store.Table(),           // by project id and user id
  pub holes: store.Table<HoleKey, Private<Hole>> = store.Table(),
  pub digs: store.Table<(Text, Text), Private<Dig>> = store.Table(),  // by project id and user id
  // The latest `Hole.turn` that has been given, in any project.
  pub last_turn: Size = 0,
}

pub State is store.Tables

pub const database = saved_state.Database<State>.new()

// Users sign in with an email address that they've shown is theirs. Their session is in a cookie.
pub const store_options: saved_state.Options = saved_state.Options {
  members: members.Options {
    token_transport: :cookie,
    names: :confirmed_emails,
    // So that an admin who leaves can be removed by another. Any admin can then demote or disable
    // the rest, so say that in your README.
    top_role: Role.admin.rank(),
  },
}

pub State is saved_state.Stored {
  keeps_members = true
  keeps_jobs = true
  staff_role = Role.director.rank()  // The lowest rank for an export that takes `Staff`.

  // Any change to a project's holes or its setup may free an offset, as digging.stet explains. A
  // move is one change, so it isn't judged when half done.
  fn add_to_change(before: State, edit after: State, edit _tx: saved_state.Tx) {
    // This lets the proofs below carry over what a mutation has shown about the holes.
    claim identical(after, State { ..old after, digs: after.digs })
    claim after.is_valid() == (old after).is_valid()
    claim every key: HoleKey {
      identical(after.hole(key), (old after).hole(key))
        and after.has_place_for(key) == (old after).has_place_for(key)
    }

    for key in digging.freed_offsets(before, after) { after.digs.remove(key) }
  }

  // This runs after every change, whichever mutation, job or sign-up made it. If a rule is broken,
  // nothing is saved. `stet prove` shows that no mutation breaks one that has a `proved require`.
  fn rules(before: State, after: State, edit tx: saved_state.Tx) {
    State { names, projects, crews, holes, digs, last_turn } = after
    is_director = tx.role >= Role.director.rank()

    only_own_name = names.all_changes(before.names, (member_id, _, _) => member_id == tx.user_id)
    tx.guard_rule("only a director can set someone else's name", only_own_name or is_director)

    only_own_dig = digs.all_changes(before.digs, (key, _, dig) => {
      key.1 == tx.user_id
        or (dig is none and (is_director or digging.is_freed_offset(before, after, key)))
    })

    tx.guard_rule("nobody says that someone else is digging", only_own_dig)

    // A row that had another owner would read as missing, and so slip past the rules below.
    is_owned = projects.all_changes(before.projects, (id, _, row) => is_owned_by(row, id))
      and holes.all_changes(before.holes, (key, _, row) => is_owned_by(row, key.0))
      and digs.all_changes(before.digs, (key, _, row) => is_owned_by(row, key.0))
    kept_owned = tx.keeps_rule("a private row belongs to its project", is_owned)
    proved require kept_owned

    directors_set_up = projects.all_changes(before.projects, (_, _, _) => is_director)
      and crews.all_changes(before.crews, (_, _, _) => is_director)
    kept_set_up = tx.keeps_rule("only a director sets up a project and its crew", directors_set_up)
    proved require kept_set_up

    crew_only = holes.all_changes(before.holes, (key, _, _) => {
      is_director or before.crews.has((key.0, tx.user_id))
    })

    kept_crew_only = tx.keeps_rule("only the crew or a director reports a hole", crew_only)
    proved require kept_crew_only

    in_place = holes.all_changes(before.holes, (key, _, _) => {
      after.project(key.0) is some(project) and project.plan.has_hole(point_of(key))
    })

    kept_in_place = tx.keeps_rule("a hole is on the grid and inside the limits", in_place)
    proved require kept_in_place

    in_reach = holes.all_changes(before.holes, (key, _, _) => after.is_on_plan(key))
    tx.guard_rule("an offset is inside the limits, and no more than the largest", in_reach)
    if not tx.skips_proof {
      proved require if before.is_valid() { in_reach }
    }

    leaves_none_out = projects.all_changes(before.projects, (id, _, _) => {
      before.project(id)?.plan == after.project(id)?.plan or after.plan_has_every_result(id)
    })

    tx.guard_rule("a new grid or new limits leave no result out", leaves_none_out)
    if not tx.skips_proof {
      proved require if before.is_valid() { leaves_none_out }
    }

    is_under_way =
      holes.all_changes(before.holes, (key, _, _) => { before.project(key.0)?.is_finished != true })
    kept_under_way = tx.keeps_rule("a finished project's holes don't change", is_under_way)
    proved require kept_under_way

    is_fixed = projects.all_changes(before.projects, (id, _, _) => {
      before.project(id)?.is_finished != true or after.project(id)?.plan == before.project(id)?.plan
    })

    kept_fixed = tx.keeps_rule("a finished project's grid and limits don't change", is_fixed)
    proved require kept_fixed

    is_reviewed = projects.all_changes(before.projects, (id, _, _) => {
      after.project(id)?.is_finished != true or not after.has_waiting_result(id)
    })

    kept_reviewed = tx.keeps_rule("a project isn't finished while a result waits", is_reviewed)
    proved require kept_reviewed

    is_whole = all_hole_changes(before, after, (was, now) => rules.keeps_the_record(was, now))
    kept_whole = tx.keeps_rule("no report or decision is edited or lost", is_whole)
    proved require kept_whole

    is_signed =
      all_hole_changes(before, after, (was, now) => rules.is_signed_by(tx.user_id, was, now))
    kept_signed = tx.keeps_rule("nobody reports or decides in someone else's name", is_signed)
    proved require kept_signed

    is_single =
      all_hole_changes(before, after, (was, now) => rules.adds_one_entry_at_most(was, now))
    kept_single = tx.keeps_rule("a hole gets one report or decision at a time", is_single)
    proved require kept_single

    waits = all_hole_changes(before, after, (was, now) => rules.makes_second_results_wait(was, now))
    kept_waiting = tx.keeps_rule("a second result waits for a decision", waits)
    proved require kept_waiting

    as_decided = all_hole_changes(before, after, (was, now) => rules.does_as_decided(was, now))
    kept_as_decided = tx.keeps_rule("a decision does just what it says", as_decided)
    proved require kept_as_decided

    directors_decide = all_hole_changes(before, after, (was, now) => {
      is_director or now.decisions == was.decisions
    })

    kept_decisions = tx.keeps_rule("only a director decides", directors_decide)
    proved require kept_decisions

    is_moved_whole = holes.all_changes(before.holes, (key, _, _) => {
      added = after.hole(key).reports.get(before.hole(key).reports.size) else return true
      origin = added.origin else return true
      from = hole_key(key.0, origin.point)
      rules.has_left(added, origin, before.hole(from), after.hole(from))
    })

    kept_moved =
      tx.keeps_rule("a moved result leaves its hole, and arrives unchanged", is_moved_whole)
    proved require kept_moved

    // The holes that a project starts with, as a practice project's do, need no turns.
    in_turn = before.last_turn <= last_turn and holes.all_changes(before.holes, (key, _, _) => {
      (was, now) = (before.hole(key), after.hole(key))
      now.turn <= last_turn
        and (not before.projects.has(key.0) or rules.takes_its_turn(before.last_turn, was, now))
    })

    tx.guard_rule("new finds take the next turn, and keep it", in_turn)

    is_dated = all_hole_changes(before, after, (was, now) => rules.dates_finds(tx.now, was, now))
    tx.guard_rule("a hole is found when it comes to hold finds", is_dated)
    if not tx.skips_proof {
      proved require if before.is_valid() { in_turn }
      proved require if before.is_valid() { is_dated }
      proved require if before.is_valid() { after.is_valid() }
    }
  }

  // No change can make a valid state invalid, so this only has to test the rows that another
  // release may have saved. It's given those at a start, with an empty `before`.
  fn invariants(before: State, after: State, edit checks: saved_state.Checks) {
    is_sound = before.holes.size() > 0 or after.has_valid_holes()
    checks.guard_rule("every hole agrees with its record, and with its project's plan", is_sound)

    // The prover doesn't learn `is_sound` from `have_passed`, though a start stops if it's false.
    proved require if before.is_valid() and is_sound and checks.have_passed() { after.is_valid() }
  }
}

fn is_owned_by<T>(row: Private<T>?, project_id: Str) -> Bool {
  row is none or row?.owner == project_id
}

// What the proofs may take for granted about the rows that a change doesn't touch.
pub spec fn State.is_valid(self) -> Bool {
  every key: HoleKey {
    @hole(key).is_consistent() and @hole(key).turn <= @last_turn and @has_place_for(key)
  }
}

// A hole whose result has been struck out may be left behind by a new plan, and so may the spot of
// a report that neither counts nor waits.
spec fn State.has_place_for(self, key: HoleKey) -> Bool {
  @hole(key).counted is none
    or (@project(key.0) is some(project) and @hole(key).fits(project.plan, point_of(key)))
}

pub proof fn new_state_is_valid() { claim State {}.is_valid() }

// These read any project's rows with no `Pass`. A claim in main.stet lets only the functions of
// `Stored` lead to them, so a query or a mutation that calls one isn't proved.
pub fn State.project(self, id: Str) -> Project? {
  stored = try @projects.get(id)
  stored.read(private_rows.read_as(id))
}

pub fn State.hole(self, key: HoleKey) -> Hole {
  opened(@holes.get(key), private_rows.read_as(key.0))
}

pub fn State.dig(self, key: (Text, Text)) -> Dig? {
  stored = try @digs.get(key)
  stored.read(private_rows.read_as(key.0))
}

fn State.is_on_plan(self, key: HoleKey) -> Bool {
  claim result == @has_place_for(key)

  (saved, point) = (@hole(key), point_of(key))
  counted = saved.counted else return true
  project = @project(key.0) else return false
  project.plan.has_hole(point) and (saved.waiting + [counted]).all(report => {
    project.plan.reaches(point, saved.offset_of(report) else return true)
  })
}

fn State.has_valid_holes(self) -> Bool {
  claim result == @is_valid()

  @holes.keys_in(:all).all(key => {
    saved = @hole(key)
    saved.is_consistent() and saved.turn <= @last_turn and @is_on_plan(key)
  })
}

fn State.plan_has_every_result(self, id: Str) -> Bool {
  claim result
    == (@project(id) is not none and every key: HoleKey { key.0 != id or @has_place_for(key) })

  @project(id) is not none and @holes.keys_in(:under(id)).all(key => @is_on_plan(key))
}

fn State.has_waiting_result(self, id: Str) -> Bool {
  claim result == any key: HoleKey { key.0 == id and not @hole(key).waiting.is_empty() }

  @holes.keys_in(:under(id)).any(key => not @hole(key).waiting.is_empty())
}

// Tests each hole that has changed, given its record before and after.
fn all_hole_changes(before: State, after: State, is_allowed: fn(Hole, Hole) -> Bool) -> Bool {
  after.holes.all_changes(before.holes, (key, old_row, new_row) => {
    reader = private_rows.read_as(key.0)
    is_allowed(opened(old_row, reader), opened(new_row, reader))
  })
}

pub fn opened(row: Private<Hole>?, reader: Reader) -> Hole {
  stored = row else return Hole {}
  stored.read(reader) else Hole {}
}
