// Who is digging where, so that two people don't walk to the same hole. This is only a courtesy,
// and never stops anyone from reporting.
//
// A dig ends for good in one of these ways:
// - Its digger gives it up, or takes another hole. `give_up` and `take_hole` remove or replace it.
// - Its digger is taken off the crew. `crews.remove` removes it.
// - It's an offset, and that stops being asked for. `freed_offsets` finds it, and
//   `State.add_to_change` removes it in the same change, so it stays free if it's asked for again.
// - Its time runs out, or anyone reports the hole. The row stays, and `under_way` leaves it out.
//
// `under_way` also hides a dig while its project is finished, or the plan leaves its hole out. If
// the hole has no result, that doesn't end the dig, and its digger has it again afterward.
import calls
import server/backend { Now, Tx, User }
import server/private_rows { Private }
import ../share/points { Point }
import ./access { Pass }
import ./account
import ./boards
import ./hole { Hole }
import ./state { Dig, Project, State, hole_key }

// After this long, whoever took the hole has probably been called away.
const time_to_dig = 2h

// A row of `State.digs` is kept under its project's id and its digger's.
type DigKey = (Text, Text)

pub data Taken { key point: Point, digger: Text, is_mine: Bool }

export query list(user: User, db: State, now: Now, project_id: Text) -> List<Taken> {
  under_way(db, access.pass(db, user, project_id), now).map((id, dig) => {
    Taken { point: dig.point, digger: account.name_of(db, id), is_mine: id == user.id }
  })
}

// Each person has one hole at a time, so this gives up any other.
export mutation take_hole(user: User, edit db: State, edit tx: Tx, project_id: Text, point: Point) {
  pass = access.pass(db, user, project_id)
  if pass.unfinished_project(db).plan.why_no_hole(point) is some(reason) {
    fail calls.invalid(reason)
  }

  if not may_be_dug(db, pass, point) {
    fail calls.invalid("{point.label()} has already been reported.")
  }

  saved = pass.hole(db, point)
  if not saved.waiting.is_empty() {
    fail calls.invalid("{point.label()} has a result that's waiting for a director.")
  }

  for id, dig in under_way(db, pass, tx.now) {
    if dig.point == point and id != user.id {
      fail calls.invalid("{account.name_of(db, id)} is already digging {point.label()}.")
    }
  }

  dig = Dig { point, since: tx.now, reports_before: saved.reports.size }
  db.digs.put((project_id, user.id), Private(project_id, dig))
}

export mutation give_up(user: User, edit db: State, project_id: Text, point: Point) {
  pass = access.pass(db, user, project_id)
  if pass.digs(db).get(user.id)?.point == point { db.digs.remove((project_id, user.id)) }
}

// ## Digs that are left out as they're read

// The digs to show, by their diggers' ids. `may_be_dug` hides any offset that an earlier release
// freed but left behind, until `freed_offsets` finds it at the project's next change.
fn under_way(db: State, pass: Pass, now: Moment) -> Map<Text, Dig> {
  project = pass.project(db)
  var digs = pass.digs(db)
  digs.retain((_, dig) => {
    now < dig.since + time_to_dig
      and not project.is_finished
      and project.plan.has_hole(dig.point)
      and not is_reported(db, pass, dig)
      and may_be_dug(db, pass, dig.point)
  })

  digs
}

// A dig ends with anyone's report, even one that's later struck out.
fn is_reported(db: State, pass: Pass, dig: Dig) -> Bool {
  pass.hole(db, dig.point).reports.size > dig.reports_before
}

// Nobody is sent to a hole that has a result, unless it's asked for as an offset.
fn may_be_dug(db: State, pass: Pass, point: Point) -> Bool {
  pass.hole(db, point).counted is none
    or asks_for_offset(pass.project(db), point, near => pass.hole(db, near))
}

// Whether the crew is asked to dig beside a hole that has a result.
fn asks_for_offset(project: Project, point: Point, hole_at: fn(Point) -> Hole) -> Bool {
  not project.is_finished
    and hole_at(point).counted is not none
    and boards.asks_for(project.plan, point, hole_at)
}

// ## Digs that are removed as a change is saved

// The digs at the offsets that a change frees. Leaving these to `under_way` would hand each back to
// its digger as soon as it was asked for again.
pub fn freed_offsets(before: State, after: State) -> List<DigKey> {
  changed_projects(before, after)
    .flat_map(id => before.digs.keys_in(:under(id)))
    .filter(key => is_freed_offset(before, after, key))
}

// Whether this dig is at a hole that had a result, and an offset there isn't asked for throughout
// the change. One that wasn't asked for beforehand was left behind by an earlier release.
pub fn is_freed_offset(before: State, after: State, key: DigKey) -> Bool {
  (project_id, _) = key
  point = before.dig(key)?.point else return false
  before.hole(hole_key(project_id, point)).counted is not none
    and not (is_asked_for(before, project_id, point) and is_asked_for(after, project_id, point))
}

fn is_asked_for(db: State, project_id: Str, point: Point) -> Bool {
  project = db.project(project_id) else return false
  asks_for_offset(project, point, near => db.hole(hole_key(project_id, near)))
}

// The ids of the projects whose holes or setup have changed. `all_changes` serves here as a loop
// over the changed rows, so each closure returns true to go on, and the answer is thrown away.
fn changed_projects(before: State, after: State) -> List<Text> {
  var changed = Set<Text>()
  _ = after.projects.all_changes(before.projects, (id, _, _) => {
    changed.add(id)
    true
  })

  _ = after.holes.all_changes(before.holes, (key, _, _) => {
    changed.add(key.0)
    true
  })

  changed.keys()
}
