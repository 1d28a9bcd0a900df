// What the scenes share: a project with a director and two diggers.
import calls { Edit, ExportCall, Seen }
import server/scenarios { TestClient }
import ../share/details { Details }
import ../share/finding { Finding, Offset, Outcome }
import ../share/plan { Grid, Plan, Spacing }
import ../share/points { Bounds, Direction, Metres, Point, short }
import ./crews
import ./digging
import ./hole { Standing, Verdict }
import ./holes { History }
import ./log
import ./people { id_of, invited }
import ./practice
import ./projects { Setup }
import ./review

// Nine holes each way, from N460 E460 to N540 E540. The datum stays there if a limit is moved.
pub fn small_plan(
  south: Metres = 460,
  north: Metres = 540,
  east: Metres = 540,
  spacing: Spacing = 10,
  largest_offset: Metres = 0,
) -> Plan {
  rectangle = plan.rectangle(Bounds { south, north, west: 460, east }, spacing)
  Plan { ..rectangle, grid: Grid { datum: at(460, 460), spacing }, largest_offset }
}

pub fn start_project(director: TestClient, name: Str) -> Text {
  director.send(Server.projects.create(Setup { details: Details { name }, plan: small_plan() }))
}

// Dee directs the project, and Ann and Bo dig.
pub data Team { project: Text, dee: TestClient, ann: TestClient, bo: TestClient }

pub fn mill_creek() -> Team {
  (dee, _) = invited("Dee", :director)
  project = start_project(dee, "Mill Creek")
  ((ann, ann_id), (bo, bo_id)) = (invited("Ann"), invited("Bo"))
  for id in [ann_id, bo_id] { dee.send(Server.crews.add(project, id)) }
  Team { project, dee, ann, bo }
}

// The same, with offsets of up to 3 m.
pub fn mill_creek_with_offsets() -> Team {
  team = mill_creek()
  team.set_largest_offset(3)
  team
}

// The same people on a practice project.
pub fn practice_team() -> Team {
  var team = mill_creek()
  team.project = team.dee.send(Server.practice.create())
  for name in ["Ann", "Bo"] {
    team.dee.send(Server.crews.add(team.project, id_of(team.dee, name)))
  }

  team
}

// The project's map, or another of its screens, such as "/review".
pub fn Team.address(self, screen: Str = "") -> Text { "/projects/{@project}{screen}" }

// The map, with this hole chosen.
pub fn Team.hole_address(self, north: Metres, east: Metres) -> Text {
  @address("?north={short(north)}&east={short(east)}")
}

pub fn Team.plan(self) -> Plan { @dee.send(Server.projects.setup(@project)).plan }

// A change from the setup as it is now, which any director may send.
pub fn Team.new_plan(self, plan: Plan) -> ExportCall<Setup> {
  saved = @dee.send(Server.projects.setup(@project))
  Server.projects.change_setup(@project, Edit.of(saved, Setup { ..saved, plan }))
}

pub fn Team.set_largest_offset(self, largest_offset: Metres) {
  _ = @dee.send(@new_plan(Plan { ..@plan(), largest_offset }))
}

pub fn at(north: Metres, east: Metres) -> Point { Point { north, east } }

pub fn Team.report(self, north: Metres, east: Metres, outcome: Outcome) -> ExportCall<Standing> {
  Server.holes.report(@project, at(north, east), Finding { outcome })
}

pub fn Team.report_offset(
  self,
  north: Metres,
  east: Metres,
  outcome: Outcome,
  distance: Metres,
  direction: Direction,
) -> ExportCall<Standing> {
  finding = Finding { outcome, offset: Offset { direction, distance } }
  Server.holes.report(@project, at(north, east), finding)
}

pub fn Team.report_no_room(self, north: Metres, east: Metres) -> ExportCall<Standing> {
  Server.holes.report(@project, at(north, east), Finding {
    outcome: :undiggable,
    has_no_room: true,
  })
}

pub fn Team.history(self, north: Metres, east: Metres) -> History {
  @dee.send(Server.holes.history(@project, at(north, east)))
}

// A line for each of a hole's reports, such as "Ann: Empty, On the map".
pub fn Team.record(self, north: Metres, east: Metres) -> List<Text> {
  @history(north, east).entries
    .map(it => "{it.digger}: {it.finding.outcome.label}, {it.standing.label}")
}

pub fn Team.findings(self, north: Metres, east: Metres) -> List<Finding> {
  @history(north, east).entries.map(entry => entry.finding)
}

pub fn Team.count_reports(self) -> Int { @dee.send(Server.log.lines(@project)).size }

// A decision on the hole as it is now.
pub fn Team.decision(
  self,
  north: Metres,
  east: Metres,
  report: Size,
  verdict: Verdict,
  reason: Str = "Wrong flag",
) -> ExportCall<()> {
  Server.review.decide(@project, Seen.of(@history(north, east).version), report, verdict, reason)
}

// A move of the result that counts for a hole, as that hole is now.
pub fn Team.move(self, from: Point, to: Point) -> ExportCall<Standing> {
  seen = @history(from.north, from.east)
  counted = seen.entries.first_where(it => it.standing is :counts) else panic("it has no result")
  Server.review.move(@project, Seen.of(seen.version), counted.number, to)
}

// Has Ann report each of these holes.
pub fn Team.dig(self, results: [(Metres, Metres, Outcome)]) {
  for (north, east, outcome) in results { _ = @ann.send(@report(north, east, outcome)) }
}

// Has Ann report finds at N500 E500, and the two holes each way from it as empty. That closes the
// site, unless some of those are left undug.
pub fn Team.dig_site(self, undug: [Point] = []) {
  @dig([(500, 500, :finds)])
  for direction in Direction.all {
    for distance in [Metres(10), Metres(20)] {
      hole = at(500, 500).moved(direction, distance)
      if not undug.has(hole) { @dig([(hole.north, hole.east, :empty)]) }
    }
  }
}

pub fn Team.take_hole(self, north: Metres, east: Metres) -> ExportCall<()> {
  Server.digging.take_hole(@project, at(north, east))
}
