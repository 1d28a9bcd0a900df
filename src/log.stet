// Every report that a project has had, for the lab and for the written report.
import fields
import server/backend { User }
import ../share/points { Metres, Point }
import ./access
import ./holes { Entry }
import ./state { State }

// The outcome and the standing are the words that people see, so that a search finds them.
pub data Line {
  id: Text,
  hole: Text,
  north: Metres,
  east: Metres,
  outcome: Text,
  count: Int?,
  depth_cm: Int?,
  note: Text,
  digger: Text,
  at: Moment,
  standing: Text,
  decision: Text,
  offset: Text,
  dug_north: Metres?,
  dug_east: Metres?,
}

pub Line is fields.Fields

// The oldest is first.
export query lines(user: User, db: State, project_id: Text) -> List<Line> {
  var found = List<Line>()
  for point, saved in access.pass(db, user, project_id).holes(db) {
    for entry in holes.history_of(db, point, saved).entries { found.push(line_for(point, entry)) }
  }

  found.sorted_by(line => line.at)
}

fn line_for(point: Point, entry: Entry) -> Line {
  spot = entry.finding.spot(point)
  Line {
    id: "{point.label()} {entry.number}",
    hole: point.label(),
    north: point.north,
    east: point.east,
    outcome: entry.finding.outcome.label,
    count: entry.finding.count,
    depth_cm: entry.finding.depth_cm,
    note: entry.finding.note,
    digger: entry.digger,
    at: entry.at,
    standing: entry.standing.label,
    decision: decision_text(entry),
    offset: entry.finding.offset_label() else "",
    dug_north: spot?.north,
    dug_east: spot?.east,
  }
}

fn decision_text(entry: Entry) -> Text {
  var parts = List<Text>()
  if entry.origin is some(origin) { parts.push(origin) }
  for ruling in entry.rulings {
    because = if ruling.reason.is_blank() { "" } else { ": {ruling.reason}" }
    parts.push("{ruling.verdict.label} by {ruling.director}{because}")
  }

  parts.join("; ")
}
