// Which part of the drawing is in the frame.
import extra/gestures { Motion }
import extra/zoomable { Zoom }
import extra/zoomable/zoom as zooming { Extent }
import /share/points { Bounds, Point }
import ./paper { Paper, cell }

// However large the grid is, it can be enlarged until about five holes fill the frame.
pub fn most_zoom(sheet: Paper) -> F64 {
  max(2.0, max(sheet.width(), sheet.height()) / (5.0 * cell))
}

// Shows these points with room round them, which on a small grid is the whole drawing.
pub fn showing(sheet: Paper, points: [Point]) -> Zoom {
  if points.is_empty() { return Zoom() }
  Bounds { south, north, west, east } = Bounds.around(points)
  span = max(sheet.length(max(north - south, east - west)) + 8.0 * cell, 18.0 * cell)
  scale = max(sheet.whole_width(), sheet.whole_height()) / span
  if scale < 1.5 { return Zoom() }
  centred_on(sheet, Point { north, east: west }.halfway_to(Point { north: south, east }), scale)
}

pub fn centred_on(sheet: Paper, point: Point, scale: F64) -> Zoom {
  Zoom(
    scale,
    (sheet.x(point.east) + sheet.margin()) / sheet.whole_width(),
    (sheet.y(point.north) + sheet.margin()) / sheet.whole_height(),
  )
}

// Where a frame of this many pixels draws the map: as near to `zoom` as its edges allow.
pub fn as_drawn(sheet: Paper, take zoom: Zoom, width: F64, height: F64) -> Zoom {
  unit = min(width / sheet.whole_width(), height / sheet.whole_height())
  across = Extent.new(width, unit * sheet.whole_width())
  down = Extent.new(height, unit * sheet.whole_height())
  scale = zoom.scale
  zoom.follow(Motion { x: width / 2.0, y: height / 2.0 }, across, down, scale)
  zoom
}
