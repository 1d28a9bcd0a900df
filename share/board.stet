// The whole crew's results, pooled, as the server sends them to the map.
import ./finding { Outcome }
import ./method { Survey }
import ./plan { Plan }
import ./points { Point }

// The result that counts for a hole. `has_waiting` says that another awaits a director.
pub data Marker { point: Point, outcome: Outcome, count: Int?, has_waiting: Bool }

// The markers are in the order that they were reported.
pub data Board { plan: Plan, markers: List<Marker> = [] }

pub fn Board.survey(self) -> Survey {
  Survey { plan: @plan, results: Map.of(@markers, marker => (marker.point, marker.outcome)) }
}

pub fn Board.count(self, outcome: Outcome) -> Int { @markers.count(it => it.outcome == outcome) }

pub fn Board.markers_in(self, area: Set<Point>) -> List<Marker> {
  @markers.filter(marker => area.has(marker.point))
}
