// What the map shows at each point of the grid.
import /share/board { Board, Marker }
import /share/finding { Offset, Outcome }
import /share/points { Bounds, Point }

pub table Look | label: Str {
  finds        | "Finds"
  empty        | "Empty"
  undiggable   | "Can't dig"
  next         | "Dig next"
  offset       | "Dig an offset"
  later        | "Likely after that"
  undug        | "Not dug"
}

pub table look_of(outcome: Outcome) -> Look {
  :finds      => :finds
  :empty      => :empty
  :undiggable => :undiggable
}

pub data Spot {
  key point: Point,
  look: Look,
  count: Int? = none,
  offset: Offset? = none,
  has_waiting: Bool = false,
}

pub fn Spot.description(self) -> Text {
  dug = @offset.map(offset => ", {offset.label()}") else ""
  "{@point.label()}: {@look.label}{dug}{if @has_waiting { ", second result waiting" } else { "" }}"
}

// Every point of the grid that's inside both the limits and these bounds.
pub fn spots_on(board: Board, bounds: Bounds) -> List<Spot> {
  survey = board.survey()
  (next, later) = (survey.holes_to_dig(), survey.holes_to_follow())
  markers = Map.of(board.markers, marker => (marker.point, marker))
  board.plan.holes_in(bounds).map(point => {
    if markers.get(point) is some(marker) { return reported(marker, next.has(point)) }
    Spot {
      point,
      look: if next.has(point) { :next } else if later.has(point) { :later } else { :undug },
    }
  })
}

fn reported(marker: Marker, is_asked_for: Bool) -> Spot {
  Marker { point, outcome, count, offset, has_waiting, .. } = marker
  Spot {
    point,
    look: if is_asked_for { :offset } else { look_of(outcome) },
    count,
    offset,
    has_waiting,
  }
}
