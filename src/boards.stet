// The pooled grid.
import server/backend { User }
import ../share/board { Board, Marker }
import ../share/plan { Plan }
import ../share/points { Bounds, Point }
import ./access { Pass }
import ./hole { Hole }
import ./state { State }

export query pooled(user: User, db: State, project_id: Text) -> Board {
  board_of(db, access.pass(db, user, project_id))
}

pub fn board_of(db: State, pass: Pass) -> Board {
  // The map has the result that counts for each hole, and nothing else.
  claim if succeeds {
    every point: Point {
      if marker_of(point, pass.hole(db, point)) is some(marker) { result.markers.has(marker) }
    }
  }

  claim if succeeds {
    every marker in result.markers {
      marker_of(marker.point, pass.hole(db, marker.point)) == marker
    }
  }

  claim if succeeds {
    result.plan == pass.project(db).plan and result.has_one_marker_a_hole()
  }

  claim if succeeds {
    every j in 0..result.markers.size {
      every i in 0..j {
        (a, b) = (result.markers[i].point, result.markers[j].point)
        is_in_order(a, pass.hole(db, a), b, pass.hole(db, b))
      }
    }
  }

  Board { plan: pass.project(db).plan, markers: markers_of(pass.holes(db)) }
}

// Whether the map has `point` among its holes to dig. A side reaches two spacings, so this needn't
// read the rest of the project's holes.
pub fn asks_for(plan: Plan, point: Point, hole_at: fn(Point) -> Hole) -> Bool {
  nearby = plan.holes_in(Bounds.near(point, plan.grid.spacing * 2))
  markers = nearby.filter_map(other => marker_of(other, hole_at(other)))
  Board { plan, markers }.survey().holes_to_dig().has(point)
}

// Of two holes with finds, the one with the earlier turn comes first. If neither has a turn, it's
// the one with the earlier moment, then the southern, and then the western.
pub spec fn is_in_order(a: Point, at_a: Hole, b: Point, at_b: Hole) -> Bool {
  if at_a.found_at() is some(first) and at_b.found_at() is some(second) {
    if at_a.turn != at_b.turn {
      at_a.turn < at_b.turn
    } else {
      first < second
        or (first == second and (a.north < b.north or (a.north == b.north and a.east < b.east)))
    }
  }
}

data Dated { turn: Size, at: Moment, marker: Marker }

fn markers_of(holes: Map<Point, Hole>) -> List<Marker> {
  claim every point, saved in holes {
    if marker_of(point, saved) is some(marker) { result.has(marker) }
  }

  claim every marker in result {
    holes.get(marker.point) is some(saved) and marker_of(marker.point, saved) == marker
  }

  claim result.all_distinct(marker => marker.point)
  claim every j in 0..result.size {
    every i in 0..j {
      (a, b) = (result[i].point, result[j].point)
      is_in_order(a, holes[a], b, holes[b])
    }
  }

  var dated = List<Dated>()
  for point, saved in holes {
    invariant every done, earlier in holes {
      if not _rest.has(done) and marker_of(done, earlier) is some(marker) {
        any it in dated { it.marker == marker }
      }
    }

    invariant every it in dated {
      holes.get(it.marker.point) is some(earlier)
        and marker_of(it.marker.point, earlier) == it.marker
        and earlier.turn == it.turn
        and (earlier.found_at() else it.at) == it.at
        and not _rest.has(it.marker.point)
    }

    invariant dated.all_distinct(it => it.marker.point)

    counted = saved.result() else continue
    marker = marker_of(point, saved) else continue
    dated.push(Dated { turn: saved.turn, at: saved.found_at() else counted.at, marker })
  }

  dated
    .sorted_by(it => (it.turn, it.at, it.marker.point.north, it.marker.point.east))
    .map(it => it.marker)
}

fn marker_of(point: Point, saved: Hole) -> Marker? {
  // A result that's waiting, or that has been set aside, never reaches the map.
  claim result?.outcome
    == if saved.counted is some(counted) {
      saved.reports.get(counted)?.finding.outcome
    } else {
      none
    }

  finding = (try saved.result()).finding
  Marker {
    point,
    outcome: finding.outcome,
    count: finding.count,
    offset: finding.offset,
    has_no_room: finding.has_no_room,
    has_waiting: not saved.waiting.is_empty(),
    waiting_offsets: saved.waiting.filter_map(number => saved.offset_of(number)),
  }
}
