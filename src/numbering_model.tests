// Takes a project through any reports and decisions, and checks the sites' numbers after each.
import server/backend
import server/private_rows { Private }
import ../share/board { Board }
import ../share/details { Details }
import ../share/finding { Finding, Outcome }
import ../share/points { Point }
import ../share/sites { sites_in }
import ./access
import ./boards
import ./fieldwork { at, small_plan }
import ./hole { Decision, Hole, Report, Verdict, hole_with }
import ./holes
import ./state { Project, State }

// The first three are in a row, so their sites can merge and split. The last is apart.
const places = [at(480, 480), at(480, 490), at(480, 500), at(520, 470)]

type Place = Int where 0 <= it < 4
type Choice = Int where 0 <= it < 3  // One of the waiting results, which needn't be the oldest.
type Action = report(Outcome) | accept(Choice) | reject(Choice) | strike_out
type Minutes = Int where -1 <= it <= 3  // Steps can tie, and the server's clock can be set back.

data Step { place: Place, action: Action, minutes_later: Minutes }

// `found` is the model. It lists the holes as they come to hold finds, and their moments matter
// only to an upgrade.
type Season {
  db: State,
  now: Moment = Moment.epoch(),
  found: List<(Moment, Point)> = [],
  has_turns: Bool = true,
}

fn Season.new() -> Season {
  var db = State {}
  project = Project { details: Details { name: "Mill Creek" }, plan: small_plan() }
  db.projects.put("mill", Private("mill", project))
  db.crews.put(("mill", "ann"), ())
  Season { db }
}

fn Season.pass(self) -> access.Pass { access.pass(@db, backend.fake_user("ann"), "mill") }
fn Season.board(self) -> Board { boards.board_of(@db, @pass()) }

fn Season.outcome(self, point: Point) -> Outcome? {
  @pass().hole(@db, point).result()?.finding.outcome
}

// A step that the hole's record would refuse is skipped.
fn Season.advance(edit self, step: Step) {
  point = places[step.place]
  @now += 1m * step.minutes_later
  var saved = @pass().hole(@db, point)
  match step.action {
    :report(outcome) =>
      saved.add_report(Report { finding: Finding { outcome }, digger_id: "ann", at: @now })
    :accept(choice) => saved.decide(@decision(waiting(saved, choice) else return, :accepted))
    :reject(choice) => saved.decide(@decision(waiting(saved, choice) else return, :rejected))
    :strike_out if not saved.waiting.is_empty() => return
    :strike_out => saved.decide(@decision(saved.counted else return, :struck_out))
  }

  if @has_turns {
    pass = @pass()
    holes.save(edit @db, pass, point, saved)
  } else {
    @db.holes.put(state.hole_key("mill", point), Private("mill", saved))
  }

  if @outcome(point) != :finds {
    @found.retain(it => it.1 != point)
  } else if not @found.any(it => it.1 == point) {
    @found.push((@now, point))
  }
}

// A season that began with these steps, under a release that gave no turns.
fn upgraded_after(steps: [Step]) -> Season {
  var season = Season { ..Season(), has_turns: false }
  for step in steps { season.advance(step) }
  season.found.sort_by(it => (it.0, it.1.north, it.1.east))
  season.has_turns = true
  season
}

fn waiting(saved: Hole, choice: Choice) -> Size? {
  if saved.waiting.is_empty() { none } else { saved.waiting[choice % saved.waiting.size] }
}

fn Season.decision(self, report: Size, verdict: Verdict) -> Decision {
  Decision { report, verdict, reason: "", director_id: "dee", at: @now }
}

// Each site's number and its holes with finds, from the south-west.
fn numbers_on(board: Board) -> List<(Int, List<Point>)> {
  sites_in(board.survey())
    .map(site => (site.number, site.finds.sorted_by(point => (point.north, point.east))))
}

test "sites are numbered from 1 by their earliest found holes, and an upgrade changes none" (
  before_upgrade: List<Step>,
  steps: List<Step>,
) {
  var season = upgraded_after(before_upgrade)
  season.check_numbers()
  for step in steps {
    season.advance(step)
    season.check_numbers()
  }
}

fn Season.check_numbers(self) {
  numbers = numbers_on(@board())
  in_order =
    numbers.map(it => it.1).sorted_by(finds => @found.find_where(it => finds.has(it.1)) else never)
  expect numbers == List.filled_by(in_order.size, i => (i + 1, copy in_order[i]))
}

test "a tie that was saved before the upgrade stays as it was, and new finds come after it" {
  var season = Season()
  for point in [at(520, 520), at(480, 480)] {
    season.db.holes.put(state.hole_key("mill", point), Private("mill", hole_with([:finds])))
  }

  pass = season.pass()
  holes.save(edit season.db, pass, at(460, 520), hole_with([:finds]))
  expect numbers_on(season.board())
    == [(1, [at(480, 480)]), (2, [at(520, 520)]), (3, [at(460, 520)])]
}

test "no number changes unless a hole changes its kind of result" (steps: List<Step>) {
  var season = Season()
  for step in steps {
    point = places[step.place]
    (outcome, numbers) = (season.outcome(point), numbers_on(season.board()))
    season.advance(step)
    if season.outcome(point) == outcome { expect numbers_on(season.board()) == numbers }
  }
}

test "a new site that's apart takes the next number, and changes no other" (steps: List<Step>) {
  var season = Season()
  for step in steps {
    point = places[step.place]
    (outcome, numbers) = (season.outcome(point), numbers_on(season.board()))
    season.advance(step)
    after = numbers_on(season.board())
    if outcome != :finds and after.any(it => it.1 == [point]) {
      expect after == numbers + [(numbers.size + 1, [point])]
    }
  }
}

test "a director's preview numbers the sites as accepting the result does" (steps: List<Step>) {
  var season = Season()
  for step in steps {
    (point, before) = (places[step.place], season.board())
    season.advance(step)
    if step.action is :accept(_) and season.outcome(point) is some(outcome) {
      expect numbers_on(before.supposing(point, Finding { outcome })) == numbers_on(season.board())
    }
  }
}
