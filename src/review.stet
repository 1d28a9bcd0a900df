// The results that are waiting, and a director's decisions about them.
import calls { Seen }
import server/backend { Tx, User }
import ../share/details { Note }
import ../share/points { Point }
import ./access
import ./hole { Decision, Origin, Refusal, Report, Standing, Verdict }
import ./holes { History, Version }
import ./state { State }

// The holes that have a result waiting, with the longest wait first. The crew may read this too.
export query queue(user: User, db: State, project_id: Text) -> List<History> {
  var waiting = List<(Moment, History)>()
  for point, saved in access.pass(db, user, project_id).holes(db) {
    oldest = saved.waiting.first() else continue
    waiting.push((saved.reports[oldest].at, holes.history_of(db, point, saved)))
  }

  waiting.sorted_by(it => it.0).map(it => it.1)
}

// This is refused if anyone has reported the hole, or decided on it, since the director saw it.
export mutation decide(
  user: User,
  edit db: State,
  edit tx: Tx,
  project_id: Text,
  seen: Seen<Version>,
  report: Size,
  verdict: Verdict,
  reason: Note = "",
) {
  point = seen.value.point
  pass = access.director_pass(db, user, project_id)
  if not pass.unfinished_project(db).plan.has_hole(point) {
    fail calls.not_found("There's no such hole.")
  }

  var saved = pass.hole(db, point)
  seen.check_unchanged(
    holes.version_of(point, saved),
    message: "{point.label()} has changed since you saw it. Look again before you decide.",
  )

  if verdict is :struck_out and reason.is_blank() {
    fail calls.invalid("Say why, for the record.", field: "reason")
  }

  decision = Decision { report, verdict, reason, director_id: tx.user_id, at: tx.now }
  saved.decide(decision) catch Refusal(refusal) { fail calls.invalid(refusal.message) }
  holes.save(edit db, pass, point, saved)
}

// Strikes out a result that was reported at the wrong flag, and reports it at the right one. If
// either is refused, neither is saved. Returns whether it counts there, or has to wait.
export mutation move(
  user: User,
  edit db: State,
  edit tx: Tx,
  project_id: Text,
  seen: Seen<Version>,
  report: Size,
  to: Point,
) -> Standing {
  from = seen.value.point
  decide(user, edit db, edit tx, project_id, seen, report, :struck_out, "Moved to {to.label()}")
  if to == from {
    fail calls.invalid("This result is already at {to.label()}. Enter another hole.")
  }

  pass = access.director_pass(db, user, project_id)
  struck = pass.hole(db, from).reports[report]
  first_digger_id = struck.origin?.first_digger_id else struck.digger_id
  holes.add(edit db, pass, to, Report {
    finding: struck.finding,
    digger_id: tx.user_id,
    at: tx.now,
    origin: Origin { point: from, first_digger_id },
  })
}
