// The whole crew's results, pooled, as the server sends them to the map.
import ./finding { Finding, Offset, Outcome }
import ./method { Survey }
import ./plan { Plan }
import ./points { Point }

// The result that counts for a hole. `has_waiting` says that another awaits a director.
pub data Marker {
  point: Point,
  outcome: Outcome,
  count: Int? = none,
  offset: Offset? = none,
  has_no_room: Bool = false,
  has_waiting: Bool = false,
  waiting_offsets: List<Offset> = [],  // A new plan has to allow for these too.
}

// The markers with finds are in the order that they were found, and the sites are numbered by that.
pub data Board { plan: Plan, markers: List<Marker> = [] }

pub spec fn Board.has_one_marker_a_hole(self) -> Bool {
  @markers.all_distinct(marker => marker.point)
}

pub fn Board.survey(self) -> Survey {
  claim result.plan == @plan
  claim if @has_one_marker_a_hole() {
    result.results.keys() == @markers.map(marker => marker.point)
      and every marker in @markers { result.results.get(marker.point) == marker.outcome }
  }

  claim every point: Point {
    result.no_room.has(point)
      == any marker in @markers { marker.point == point and marker.has_no_room }
  }

  Survey {
    plan: @plan,
    results: Map.of(@markers, marker => (marker.point, marker.outcome)),
    no_room: Set.of(@markers.filter(marker => marker.has_no_room).map(marker => marker.point)),
  }
}

pub fn Board.count(self, outcome: Outcome) -> Int { @markers.count(it => it.outcome == outcome) }

pub fn Board.markers_in(self, area: Set<Point>) -> List<Marker> {
  @markers.filter(marker => area.has(marker.point))
}

// Says why this plan can't be used with these results, or none if it can.
pub fn Board.problem(self) -> Text? {
  claim (result is none)
    == (@plan.problem() is none and every marker in @markers { marker.fits(@plan) })

  if @plan.problem() is some(problem) { return problem }
  left_out = try @markers.first_where(marker => marker.why_left_out(@plan) is not none)
  left_out.why_left_out(@plan)
}

pub spec fn Marker.fits(self, plan: Plan) -> Bool {
  plan.allows(@point)
    and (if @offset is some(offset) { plan.allows_offset(@point, offset) })
    and every offset in @waiting_offsets { plan.allows_offset(@point, offset) }
}

fn Marker.why_left_out(self, plan: Plan) -> Text? {
  claim (result is none) == @fits(plan)

  if not plan.has_hole(@point) {
    where_to = if plan.grid.has(@point) { "outside the limits" } else { "off the grid" }
    return "{@point.label()} has a result, and this would leave it {where_to}."
  }

  offsets = if @offset is some(counted) { [counted] + @waiting_offsets } else { @waiting_offsets }
  offset = try offsets.first_where(it => not plan.reaches(@point, it))
  is_too_far = offset.distance > plan.largest_offset
  where_to = if is_too_far { "beyond the largest offset" } else { "outside the limits" }
  "{@point.label()} has a result from {offset.label()}, and this would leave it {where_to}."
}

// The board as it would be if this were the result at a hole that has one. A different kind of
// result goes last, since new finds are found when they're accepted.
pub fn Board.supposing(self, point: Point, finding: Finding) -> Board {
  Finding { outcome, offset, has_no_room, .. } = finding
  supposed = Marker { point, outcome, offset, has_no_room }
  markers = if @markers.any(it => it.point == point and it.outcome == outcome) {
    @markers.map(it => if it.point == point { supposed } else { it })
  } else {
    @markers.filter(it => it.point != point) + [supposed]
  }

  Board { plan: @plan, markers }
}
