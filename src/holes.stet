// Reporting a hole, and reading what has been reported.
import calls
import server/backend { Tx, User }
import server/private_rows { Private }
import ../share/finding { Finding }
import ../share/points { Point }
import ./access { Pass }
import ./account
import ./hole { Decision, Hole, Report, Standing, Verdict }
import ./rules
import ./state { HoleKey, State }

part proofs/holes

// Returns whether the report counts now, or has to wait for a director. The hole is given in
// metres, so a screen that's behind on the grid can't put a result in the wrong place.
export mutation report(
  user: User,
  edit db: State,
  edit tx: Tx,
  project_id: Text,
  point: Point,
  finding: Finding,
) -> Standing {
  pass = access.pass(db, user, project_id)
  add(edit db, pass, point, Report { finding, digger_id: tx.user_id, at: tx.now })
}

// Adds a report to a hole's record, unless the project refuses it, and returns how it stands.
pub fn add(edit db: State, pass: Pass, point: Point, added: Report) -> Standing {
  spec key = state.hole_key(pass.project_id(), point)
  claim db.holes.differs_only_at(old db.holes, key)
  claim if succeeds {
    has_gained(hole_at(old db, key), hole_at(db, key), added, result)
  }

  claim if succeeds { obeys_rules(old db, db, key, added.digger_id, added.at) }

  if pass.unfinished_project(db).plan.why_refused(point, added.finding) is some(reason) {
    fail calls.invalid(reason)
  }

  var saved = pass.hole(db, point)
  saved.add_report(added)
  standing = saved.standing_of(saved.reports.size - 1)
  save(edit db, pass, point, saved)
  standing
}

// Saves a hole's record, and gives it the next turn if it has just come to hold finds.
pub fn save(edit db: State, pass: Pass, point: Point, take changed: Hole) {
  if changed.holds_finds() and not pass.hole(db, point).holds_finds() {
    db.last_turn += 1
    changed.turn = db.last_turn
  }

  db.holes.put(state.hole_key(pass.project_id(), point), Private(pass.project_id(), changed))
}

// A hole as a director saw it when they decided. The revision goes up with each change.
pub data Version { point: Point, revision: Int }

pub data Ruling { verdict: Verdict, director: Text, reason: Text, at: Moment }

// A report, and what has become of it.
pub data Entry {
  key number: Size,
  finding: Finding,
  digger: Text,
  at: Moment,
  origin: Text?,  // Such as "Moved from N500 E500, first reported by Ann".
  standing: Standing,
  rulings: List<Ruling>,
}

// The entries are oldest first.
pub data History { version: Version, entries: List<Entry> }

export query history(user: User, db: State, project_id: Text, point: Point) -> History {
  history_of(db, point, access.pass(db, user, project_id).hole(db, point))
}

pub fn version_of(point: Point, saved: Hole) -> Version {
  Version { point, revision: saved.reports.size + saved.decisions.size }
}

pub fn history_of(db: State, point: Point, saved: Hole) -> History {
  History {
    version: version_of(point, saved),
    entries: List.filled_by(saved.reports.size, number => entry_of(db, saved, number)),
  }
}

fn entry_of(db: State, saved: Hole, number: Size) -> Entry {
  Report { finding, digger_id, at, origin } = saved.reports[number]
  Entry {
    number,
    finding,
    digger: account.name_of(db, digger_id),
    at,
    origin: origin.map(it => {
      "Moved from {it.point.label()}, first reported by {account.name_of(db, it.first_digger_id)}"
    }),
    standing: saved.standing_of(number),
    rulings: saved.decisions.filter(it => it.report == number).map(it => ruling_of(db, it)),
  }
}

fn ruling_of(db: State, decision: Decision) -> Ruling {
  Decision { verdict, reason, director_id, at, .. } = decision
  Ruling { verdict, director: account.name_of(db, director_id), reason, at }
}
