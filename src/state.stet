// What the server saves. Rows are held in memory, and each change is synced to a log on disk before
// the reply is sent. The rules for a change, and what makes a state valid, are in state/.
import server/members
import server/private_rows { Private, Reader }
import server/saved_state { Tx }
import server/store
import ../share/details { Details }
import ../share/plan { Plan }
import ../share/points { Metres, Point }
import ./digging
import ./hole { Hole }
import ./roles { Role }
import ./rules

part state/change_rules, state/validity

// A form shows the message that follows each `where`.
pub type UserName = Text
  where not it.is_blank() and it.char_count() <= 100, "Enter a name of up to 100 characters."

pub data Project { details: Details, plan: Plan, is_finished: Bool = false }

// A hole that someone has said they're digging, and how many reports it had then. The row may
// outlast the dig, so ask digging.stet whether that's still under way.
pub data Dig { point: Point, since: Moment, reports_before: Int }

// The project's id, and then the northing and the easting in tenths of a metre.
pub type HoleKey = (Text, Int, Int)

pub fn hole_key(project_id: Str, point: Point) -> HoleKey {
  (project_id, point.north.units, point.east.units)
}

pub fn point_of(key: HoleKey) -> Point {
  Point { north: Metres.units(key.1), east: Metres.units(key.2) }
}

// A private row's owner is its project's id. Only access.stet and `Stored` can look inside one.
pub type State {
  // By user id. Show these to others, and not email addresses.
  pub names: store.Table<Text, UserName> = store.Table(),
  pub projects: store.Table<Text, Private<Project>> = store.Table(),  // by id
  pub crews: store.Table<(Text, Text), ()> = store.Table(),           // by project id and user id
  pub holes: store.Table<HoleKey, Private<Hole>> = store.Table(),
  pub digs: store.Table<(Text, Text), Private<Dig>> = store.Table(),  // by project id and user id
  // The latest `Hole.turn` that has been given, in any project.
  pub last_turn: Size = 0,
}

pub State is store.Tables

pub const database = saved_state.Database<State>.new()

// Users sign in with an email address that they've shown is theirs. Their session is in a cookie.
pub const store_options: saved_state.Options = saved_state.Options {
  members: members.Options {
    token_transport: :cookie,
    names: :confirmed_emails,
    // Admins can demote or disable each other, so that one who leaves can be removed.
    top_role: Role.admin.rank(),
  },
}

pub State is saved_state.Stored {
  keeps_members = true
  keeps_jobs = true
  staff_role = Role.director.rank()  // The lowest rank for an export that takes `Staff`.

  // Any change to a project's holes or its setup may free an offset, as digging.stet explains. A
  // move is one change, so it isn't judged when half done.
  fn add_to_change(before: State, edit after: State, edit _tx: Tx) {
    // This lets the rules' proofs carry over what a mutation has shown about the holes.
    claim identical(after, State { ..old after, digs: after.digs })
    claim after.is_valid() == (old after).is_valid()
    claim every key: HoleKey {
      identical(after.hole(key), (old after).hole(key))
        and after.has_place_for(key) == (old after).has_place_for(key)
    }

    for key in digging.freed_offsets(before, after) { after.digs.remove(key) }
  }

  // This runs after every change, whichever mutation, job or sign-up made it. If a rule is broken,
  // nothing is saved. state/change_rules.stet has the rules, and says which are proved.
  fn rules(before: State, after: State, edit tx: Tx) {
    // A new table won't compile until it's listed here. Give it its rules then.
    State { names: _, projects: _, crews: _, holes: _, digs: _, last_turn: _ } = after

    check_access(before, after, edit tx)
    check_digs(before, after, edit tx)
    check_places(before, after, edit tx)
    check_finished_projects(before, after, edit tx)
    check_records(before, after, edit tx)
    check_order_of_finds(before, after, edit tx)
    if not tx.skips_proof {
      proved require if before.is_valid() { after.is_valid() }
    }
  }

  // No change can make a valid state invalid, so this only has to test the rows that another
  // release may have saved. It's given those at a start, with an empty `before`.
  fn invariants(before: State, after: State, edit checks: saved_state.Checks) {
    is_sound = before.holes.size() > 0 or after.has_valid_holes()
    checks.guard_rule("every hole agrees with its record, and with its project's plan", is_sound)

    // The prover doesn't learn `is_sound` from `have_passed`, though a start stops if it's false.
    proved require if before.is_valid() and is_sound and checks.have_passed() { after.is_valid() }
  }
}

// These read any project's rows with no `Pass`. A claim in main.stet lets only the functions of
// `Stored` lead to them, so a query or a mutation that calls one won't compile.
pub fn State.project(self, id: Str) -> Project? {
  stored = try @projects.get(id)
  stored.read(private_rows.read_as(id))
}

pub fn State.hole(self, key: HoleKey) -> Hole {
  opened(@holes.get(key), private_rows.read_as(key.0))
}

pub fn State.dig(self, key: (Text, Text)) -> Dig? {
  stored = try @digs.get(key)
  stored.read(private_rows.read_as(key.0))
}

pub fn opened(row: Private<Hole>?, reader: Reader) -> Hole {
  stored = row else return Hole {}
  stored.read(reader) else Hole {}
}
