// The pooled grid.
import server/backend { User }
import ../share/board { Board, Marker }
import ../share/points { Point }
import ./access { Pass }
import ./hole { Hole }
import ./state { State }

export query pooled(user: User, db: State, project_id: Text) -> Board {
  board_of(db, access.pass(db, user, project_id))
}

pub fn board_of(db: State, pass: Pass) -> Board {
  var dated = List<(Moment, Marker)>()
  for point, saved in pass.holes(db) {
    counted = saved.result() else continue
    dated.push((saved.found_at() else counted.at, marker_of(point, saved) else continue))
  }

  // The sort is stable, so of holes that tie, the southern comes first, and then the western.
  Board { plan: pass.project(db).plan, markers: dated.sorted_by(it => it.0).map(it => it.1) }
}

fn marker_of(point: Point, saved: Hole) -> Marker? {
  // A result that's waiting, or that has been set aside, never reaches the map.
  claim result?.outcome
    == if saved.counted is some(counted) {
      saved.reports.get(counted)?.finding.outcome
    } else {
      none
    }

  finding = (try saved.result()).finding
  Marker {
    point,
    outcome: finding.outcome,
    count: finding.count,
    has_waiting: not saved.waiting.is_empty(),
  }
}
