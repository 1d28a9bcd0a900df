// What the scenes share: a project with a director and two diggers.
import calls { ExportCall, Seen }
import server/scenarios { TestClient }
import ../share/details { Details }
import ../share/finding { Finding, Outcome }
import ../share/plan { Plan }
import ../share/points { Bounds, Metres, Point }
import ./crews
import ./hole { Standing, Verdict }
import ./holes { History }
import ./people { invited }
import ./projects { Setup }
import ./review

// Nine holes each way, from N460 E460 to N540 E540.
pub fn small_plan() -> Plan {
  plan.rectangle(Bounds { south: 460, north: 540, west: 460, east: 540 }, 10)
}

pub fn start_project(director: TestClient, name: Str) -> Text {
  director.send(Server.projects.create(Setup { details: Details { name }, plan: small_plan() }))
}

// Dee directs the project, and Ann and Bo dig.
pub data Team { project: Text, dee: TestClient, ann: TestClient, bo: TestClient }

pub fn mill_creek() -> Team {
  (dee, _) = invited("Dee", :director)
  project = start_project(dee, "Mill Creek")
  ((ann, ann_id), (bo, bo_id)) = (invited("Ann"), invited("Bo"))
  for id in [ann_id, bo_id] { dee.send(Server.crews.add(project, id)) }
  Team { project, dee, ann, bo }
}

pub fn at(north: Metres, east: Metres) -> Point { Point { north, east } }

pub fn Team.report(self, north: Metres, east: Metres, outcome: Outcome) -> ExportCall<Standing> {
  Server.holes.report(@project, at(north, east), Finding { outcome })
}

pub fn Team.history(self, north: Metres, east: Metres) -> History {
  @dee.send(Server.holes.history(@project, at(north, east)))
}

// A line for each of a hole's reports, such as "Ann: Empty, On the map".
pub fn Team.record(self, north: Metres, east: Metres) -> List<Text> {
  @history(north, east).entries
    .map(it => "{it.digger}: {it.finding.outcome.label}, {it.standing.label}")
}

// A decision on the hole as it is now.
pub fn Team.decision(
  self,
  north: Metres,
  east: Metres,
  report: Size,
  verdict: Verdict,
  reason: Str = "Wrong flag",
) -> ExportCall<()> {
  Server.review.decide(@project, Seen.of(@history(north, east).version), report, verdict, reason)
}

// Has Ann report each of these holes.
pub fn Team.dig(self, results: [(Metres, Metres, Outcome)]) {
  for (north, east, outcome) in results { _ = @ann.send(@report(north, east, outcome)) }
}
