// The results that are waiting, and a director's decisions about them.
import calls { Seen }
import server/backend { Tx, User }
import ../share/details { Note }
import ../share/points { Point }
import ./access
import ./hole { Decision, Origin, Refusal, Report, Standing, Verdict }
import ./holes { History, Version, hole_at, obeys_rules }
import ./state { HoleKey, State, hole_key }

// The holes that have a result waiting, with the longest wait first. The crew may read this too.
export query queue(user: User, db: State, project_id: Text) -> List<History> {
  var waiting = List<(Moment, History)>()
  for point, saved in access.pass(db, user, project_id).holes(db) {
    oldest = saved.waiting.first() else continue
    waiting.push((saved.reports[oldest].at, holes.history_of(db, point, saved)))
  }

  waiting.sorted_by(it => it.0).map(it => it.1)
}

// This is refused if anyone has reported the hole, or decided on it, since the director saw it.
export mutation decide(
  user: User,
  edit db: State,
  edit tx: Tx,
  project_id: Text,
  seen: Seen<Version>,
  report: Size,
  verdict: Verdict,
  reason: Note = "",
) {
  spec key = hole_key(project_id, seen.value.point)
  claim db.holes.differs_only_at(old db.holes, key)
  claim hole_at(db, key).reports == hole_at(old db, key).reports
  claim if succeeds and verdict is :struck_out {
    hole_at(old db, key).counted == report and hole_at(db, key).counted is none
  }

  claim if succeeds { obeys_rules(old db, db, key, old tx.user_id, old tx.now) }

  point = seen.value.point
  pass = access.director_pass(db, user, project_id)
  if not pass.unfinished_project(db).plan.has_hole(point) {
    fail calls.not_found("There's no such hole.")
  }

  var saved = pass.hole(db, point)
  seen.check_unchanged(
    holes.version_of(point, saved),
    message: "{point.label()} has changed since you saw it. Look again before you decide.",
  )

  if verdict is :struck_out and reason.is_blank() {
    fail calls.invalid("Say why, for the record.", field: "reason")
  }

  decision = Decision { report, verdict, reason, director_id: tx.user_id, at: tx.now }
  saved.decide(decision) catch Refusal(refusal) { fail calls.invalid(refusal.message) }
  holes.save(edit db, pass, point, saved)
}

// Strikes out a result that was reported at the wrong flag, and reports it at the right one. If
// either is refused, neither is saved. Returns whether it counts there, or has to wait.
export mutation move(
  user: User,
  edit db: State,
  edit tx: Tx,
  project_id: Text,
  seen: Seen<Version>,
  report: Size,
  to: Point,
) -> Standing {
  spec wrong = hole_key(project_id, seen.value.point)
  spec right = hole_key(project_id, to)

  // The result leaves the wrong hole, and counts or waits at the right one just as it was recorded.
  claim if succeeds {
    hole_at(old db, wrong).result() is some(left)
      and hole_at(db, wrong).counted is none
      and hole_at(db, right).reports.last() is some(arrived)
      and arrived.finding == left.finding
      and holes.has_gained(hole_at(old db, right), hole_at(db, right), arrived, result)
  }

  // No other hole changes, in this project or any other.
  claim every key: HoleKey {
    key == wrong or key == right or identical(db.holes.row(key), old db.holes.row(key))
  }

  // The proof of `State.rules` needs this for a change to two holes.
  claim if succeeds {
    obeys_rules(old db, db, wrong, old tx.user_id, old tx.now)
      and obeys_rules(old db, db, right, old tx.user_id, old tx.now)
  }

  from = seen.value.point
  decide(user, edit db, edit tx, project_id, seen, report, :struck_out, "Moved to {to.label()}")
  if to == from {
    fail calls.invalid("This result is already at {to.label()}. Enter another hole.")
  }

  pass = access.director_pass(db, user, project_id)
  struck = pass.hole(db, from).reports[report]
  first_digger_id = struck.origin?.first_digger_id else struck.digger_id
  holes.add(edit db, pass, to, Report {
    finding: struck.finding,
    digger_id: tx.user_id,
    at: tx.now,
    origin: Origin { point: from, first_digger_id },
  })
}
