// Proves that someone who isn't on a project's crew learns nothing of it by asking. None of this
// runs.
import calls { CallError, Edit, Seen }
import server/backend { Now, Tx, User }
import ../share/details { Note }
import ../share/finding { Finding }
import ../share/points { Point }
import ./boards
import ./crews
import ./digging
import ./hole { Verdict }
import ./holes { Version }
import ./log
import ./projects { Setup }
import ./review
import ./roles { Role }
import ./state { State }

// Every export that takes a project's id, with its other arguments. Add a case for each new one.
pub type Call =
  | pooled
  | setup
  | is_finished
  | crew
  | digs
  | log
  | queue
  | history(Point)
  | report(Point, Finding)
  | take_hole(Point)
  | give_up(Point)
  | decide(Seen<Version>, Size, Verdict, Note)
  | move(Seen<Version>, Size, Point)
  | change_setup(Edit<Setup>)
  | set_finished(Bool)
  | add_to_crew(Text)
  | remove_from_crew(Text)

fn make(call: Call, user: User, edit db: State, edit tx: Tx, now: Now, id: Text) {
  match call {
    :pooled => _ = boards.pooled(user, db, id)
    :setup => _ = projects.setup(user, db, id)
    :is_finished => _ = projects.is_finished(user, db, id)
    :crew => _ = crews.list(user, db, id)
    :digs => _ = digging.list(user, db, now, id)
    :log => _ = log.lines(user, db, id)
    :queue => _ = review.queue(user, db, id)
    :history(point) => _ = holes.history(user, db, id, point)
    :report(point, finding) => _ = holes.report(user, edit db, edit tx, id, point, finding)
    :take_hole(point) => digging.take_hole(user, edit db, edit tx, id, point)
    :give_up(point) => digging.give_up(user, edit db, id, point)
    :decide(seen, report, verdict, reason) =>
      review.decide(user, edit db, edit tx, id, seen, report, verdict, reason)
    :move(seen, report, to) => _ = review.move(user, edit db, edit tx, id, seen, report, to)
    :change_setup(change) => _ = projects.change_setup(user, edit db, id, change)
    :set_finished(finished) => projects.set_finished(user, edit db, id, finished)
    :add_to_crew(person) => crews.add(user, edit db, id, person)
    :remove_from_crew(person) => crews.remove(user, edit db, id, person)
  }
}

// This is none if the call succeeds, or fails in some other way.
fn refusal(call: Call, user: User, edit db: State, edit tx: Tx, now: Now, id: Text) -> CallError? {
  make(call, user, edit db, edit tx, now, id) catch failure {
    return match failure {
      CallError(refused) => refused
      else => none
    }
  }

  none
}

// This doesn't call access.stet, or a slip there would change the claims along with the code.
fn is_outsider(db: State, user: User, project_id: Str) -> Bool {
  user.role < Role.director.rank() and not db.crews.has((project_id, user.id))
}

// An outsider is refused in just the same way whatever the server holds, even if that's nothing.
pub fn outsiders_learn_nothing(
  call: Call,
  user: User,
  edit db: State,
  edit other: State,
  edit tx: Tx,
  now: Now,
  id: Text,
) -> ProofOnly<Bool> fails nothing {
  claim result

  if not is_outsider(db, user, id) or not is_outsider(other, user, id) { return proof_only(true) }
  here = refusal(call, user, edit db, edit tx, now, id)
  there = refusal(call, user, edit other, edit tx, now, id)
  proof_only(here is not none and identical(here, there))
}
