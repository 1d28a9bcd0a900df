// The pooled grid.
import server/backend { User }
import ../share/board { Board, Marker }
import ../share/points { Point }
import ./access { Pass }
import ./hole { Hole }
import ./state { State }

export query pooled(user: User, db: State, project_id: Text) -> Board {
  board_of(db, access.pass(db, user, project_id))
}

pub fn board_of(db: State, pass: Pass) -> Board {
  // The map has the result that counts for each hole, and nothing else.
  claim if succeeds {
    every point: Point {
      if marker_of(point, pass.hole(db, point)) is some(marker) { result.markers.has(marker) }
    }
  }

  claim if succeeds {
    every marker in result.markers {
      marker_of(marker.point, pass.hole(db, marker.point)) == marker
    }
  }

  Board { plan: pass.project(db).plan, markers: markers_of(pass.holes(db)) }
}

fn markers_of(holes: Map<Point, Hole>) -> List<Marker> {
  claim every point, saved in holes {
    if marker_of(point, saved) is some(marker) { result.has(marker) }
  }

  claim every marker in result {
    holes.get(marker.point) is some(saved) and marker_of(marker.point, saved) == marker
  }

  var dated = List<(Moment, Marker)>()
  for point, saved in holes {
    invariant every done, earlier in holes {
      if not _rest.has(done) and marker_of(done, earlier) is some(marker) {
        any it in dated { it.1 == marker }
      }
    }

    invariant every it in dated {
      holes.get(it.1.point) is some(earlier) and marker_of(it.1.point, earlier) == it.1
    }

    counted = saved.result() else continue
    dated.push((saved.found_at() else counted.at, marker_of(point, saved) else continue))
  }

  // The sort is stable, so of holes that tie, the southern comes first, and then the western.
  dated.sorted_by(it => it.0).map(it => it.1)
}

fn marker_of(point: Point, saved: Hole) -> Marker? {
  // A result that's waiting, or that has been set aside, never reaches the map.
  claim result?.outcome
    == if saved.counted is some(counted) {
      saved.reports.get(counted)?.finding.outcome
    } else {
      none
    }

  finding = (try saved.result()).finding
  Marker {
    point,
    outcome: finding.outcome,
    count: finding.count,
    has_waiting: not saved.waiting.is_empty(),
  }
}
