// A made-up project that's partway through, for a director to learn on or to train a crew with.
import server/backend { Tx, User }
import server/private_rows { Private }
import ../share/details { Details }
import ../share/finding { Finding, Outcome }
import ../share/plan { Plan }
import ../share/points { Point }
import ../share/sketch
import ./access
import ./hole { Hole, Report }
import ./state { HoleKey, Project, State }

const terrace = """
  . . . . . . . . . . . . . . .
  . . . o . . . . . . . . . . .
  . . . o o . . . . . . . . . .
  . o o F F o . . . . . o . . .
  o o F F F F . . . . . o . . .
  o o F o F F F . . o o F o o .
  . o o F F x . . . . . o . . .
  . . o o o . . . o . . o . . .
  . . . o . . . . o . . . . . .
  . . . . . . o o F F o . . . .
  . . . . . . . . o F x . . . .
  """

// The limits follow a creek, which cuts off the north-east corner.
const corners = [(0, 0), (10, 0), (10, 10), (7, 14), (0, 14)]

const about = Details {
  name: "Practice: Alder Terrace",
  briefing: "These results are made up, so try whatever you like. Report a hole twice to see how a review works.",
}

// The results are saved in the name of the director who asked for them.
export mutation create(user: User, edit db: State, edit tx: Tx) -> Text {
  // The proof of `State.rules` needs this.
  claim if succeeds and (old db).is_valid() { db.is_valid() }

  access.check_is_director(user)
  survey = sketch.survey(terrace)
  limits = corners.map(((row, column)) => sketch.point_at(row, column))
  (id, cut_plan) = (tx.new_id(), Plan { ..survey.plan, limits })
  db.projects.insert(id, Private(id, Project { details: about, plan: cut_plan }))

  // The invariant shows the prover that each row added so far obeys `State.rules`.
  spec before = db.holes
  for point, outcome in survey.results {
    invariant every key: HoleKey {
      identical(db.holes.row(key), before.row(key))
        or (before.row(key) is none
          and key.0 == id
          and cut_plan.has_hole(state.point_of(key))
          and is_first_result(
            state.opened(db.holes.row(key), private_rows.read_as(id)),
            tx.user_id,
            tx.now,
          ))
    }

    if not cut_plan.has_hole(point) { panic("the sketch has a hole outside its limits") }
    var fresh = Hole {}
    fresh.add_report(Report { finding: made_up(point, outcome), digger_id: tx.user_id, at: tx.now })
    db.holes.insert(state.hole_key(id, point), Private(id, fresh))
  }

  id
}

spec fn is_first_result(saved: Hole, user_id: Str, now: Moment) -> Bool {
  saved.reports.size == 1
    and saved.reports[0].digger_id == user_id
    and saved.reports[0].at == now
    and saved.reports[0].finding.offset is none
    and saved.reports[0].origin is none
    and saved.counted == 0
    and saved.waiting.is_empty()
    and saved.decisions.is_empty()
    and saved.turn == 0
}

fn made_up(point: Point, outcome: Outcome) -> Finding {
  count = point.north.units * point.east.units % 23 + 1
  match outcome {
    :finds => Finding { outcome, count, depth_cm: 60, note: "Chert flakes" }
    :empty => Finding { outcome, depth_cm: 50 }
    :undiggable => Finding { outcome, note: "Standing water" }
  }
}
