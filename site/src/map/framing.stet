// Which part of the drawing is in the frame.
import extra/gestures { Motion }
import extra/zoomable { Zoom }
import extra/zoomable/zoom as zooming { Extent }
import /share/points { Bounds, Point }
import ./paper { Paper, cell }

// However large the grid is, it can be enlarged until this much of it fills the frame.
const closest_span = 5.0 * cell

// A view of some points has this much room on each side of them, and never spans less than this.
const room_round_points = 4.0 * cell
const least_span = 18.0 * cell

// A view that would enlarge the map by less than this shows all of it instead.
const least_useful_scale = 1.5

pub fn most_zoom(sheet: Paper) -> F64 {
  max(2.0, max(sheet.width(), sheet.height()) / closest_span)
}

// Shows these points with room round them, which on a small grid is the whole drawing.
pub fn showing(sheet: Paper, points: [Point]) -> Zoom {
  if points.is_empty() { return Zoom() }
  Bounds { south, north, west, east } = Bounds.around(points)
  span = max(sheet.length(max(north - south, east - west)) + 2.0 * room_round_points, least_span)
  scale = max(sheet.whole_width(), sheet.whole_height()) / span
  if scale < least_useful_scale { return Zoom() }
  centred_on(sheet, Point { north, east: west }.halfway_to(Point { north: south, east }), scale)
}

pub fn centred_on(sheet: Paper, point: Point, scale: F64) -> Zoom {
  Zoom(
    scale,
    (sheet.x(point.east) + sheet.margin()) / sheet.whole_width(),
    (sheet.y(point.north) + sheet.margin()) / sheet.whole_height(),
  )
}

// Where a frame of this many pixels draws the map: as near to `zoom` as its edges allow.
//
// This is worked out three times. A zoom is chosen before the frame's shape is known, and that
// shape can change, so viewer.css keeps the drawing within its edges, and lettering.css keeps the
// coordinates in step. This does it for a gesture, which has to start from what they've drawn.
pub fn as_drawn(sheet: Paper, take zoom: Zoom, width: F64, height: F64) -> Zoom {
  unit = min(width / sheet.whole_width(), height / sheet.whole_height())
  across = Extent.new(width, unit * sheet.whole_width())
  down = Extent.new(height, unit * sheet.whole_height())
  scale = zoom.scale
  zoom.follow(Motion { x: width / 2.0, y: height / 2.0 }, across, down, scale)
  zoom
}
