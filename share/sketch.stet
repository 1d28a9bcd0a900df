// A survey drawn in characters, with north at the top: F has finds, o is empty, x couldn't be dug,
// and anything else hasn't been. Its holes are 10 metres apart, with N500 E500 at the bottom left.
import ./finding { Outcome }
import ./method { Survey }
import ./plan
import ./points { Bounds, Metres, Point }

const origin: Metres = 500
const spacing: Metres = 10

// The limits are the sketch's own edges.
pub fn survey(sketch: Str) -> Survey {
  rows = sketch.lines().reversed().map(line => line.words().list())
  var results = Map<Point, Outcome>()
  for row, symbols in rows {
    for column, symbol in symbols {
      results[point_at(row, column)] = outcome_of(symbol) else continue
    }
  }

  corner = point_at(rows.size - 1, rows[0].size - 1)
  bounds = Bounds { south: origin, north: corner.north, west: origin, east: corner.east }
  Survey { plan: plan.rectangle(bounds, spacing), results }
}

pub fn point_at(row: Int, column: Int) -> Point {
  Point { north: origin + spacing * row, east: origin + spacing * column }
}

table outcome_of(symbol: Str) -> Outcome? {
  "F"  => :finds
  "o"  => :empty
  "x"  => :undiggable
  else => none
}
