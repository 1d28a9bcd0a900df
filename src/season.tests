// Sends the real server any run of requests, and compares it with a plain model after each. The
// proofs say what's never saved, and this shows that whatever the rules allow is accepted.
import calls { Seen }
import random
import server/scenarios { kill, start }
import ../share/finding { Finding, Offset, Outcome }
import ../share/plan { Grid, Plan }
import ../share/points { Bounds, Metres, Point }
import ./boards
import ./crews
import ./fieldwork { Team, at, mill_creek }
import ./holes
import ./hole { Standing, Verdict }
import ./main { play }
import ./people { id_of }
import ./projects
import ./review

// Dee directs, and Bo may be taken off the crew.
table Person | label: Str {
  dee        | "Dee"
  ann        | "Ann"
  bo         | "Bo"
}

// Each place is left out by a different layout.
table Place | point: Point {
  middle    | at(500, 500)
  south     | at(460, 500)
  halfway   | at(505, 500)
}

table Layout | places: List<Place> {
  usual      | [:middle, :south]
  widened    | [:middle, :south]
  drawn_in   | [:middle]
  halved     | [:middle, :south, :halfway]
}

// The largest offset. 3 m is too much for the halved grid.
table Reach | metres: Metres {
  zero      | 0
  two       | 2
  three     | 3
}

// The usual limits run through the southern place, and `widened` has 2 m to spare there.
table Shift  | offset: Offset? {
  unmoved    | none
  no_room    | none
  two_south  | Offset { direction: :south, distance: 2 }
  three_east | Offset { direction: :east, distance: 3 }
}

fn plan_for(layout: Layout, reach: Reach) -> Plan {
  south: Metres = match layout {
    :drawn_in => 470
    :widened => 458
    else => 460
  }

  bounds = Bounds { south, north: 540, west: 460, east: 540 }
  Plan {
    grid: Grid { datum: at(460, 460), spacing: if layout is :halved { 5 } else { 10 } },
    limits: plan.rectangle(bounds, 10).limits,
    largest_offset: reach.metres,
  }
}

fn finding_of(outcome: Outcome, shift: Shift) -> Finding {
  Finding { outcome, offset: shift.offset, has_no_room: shift is :no_room }
}

type Request =
  | report(Place, Outcome, Shift)
  | decide(Place, Size, Verdict)
  | move(Place, Size, Place)
  | replan(Layout, Reach)
  | set_finished(Bool)
  | set_bo_on_crew(Bool)

// Nothing in the model calls the server's code.
data Entry {
  place: Place,
  outcome: Outcome,
  shift: Shift,
  standing: Standing,
  reporter: Person,
  first_reporter: Person,
  moved_from: Place? = none,
}

type Model {
  layout: Layout = :usual,
  reach: Reach = :zero,
  is_finished: Bool = false,
  is_bo_on_crew: Bool = true,
  entries: List<Entry> = [],
  found: List<Place> = [],  // In the order that they came to hold finds, which numbers the sites.
}

fn Model.has(self, place: Place, standing: Standing) -> Bool {
  @entries.any(it => it.place == place and it.standing == standing)
}

fn may_dig(layout: Layout, reach: Reach, place: Place, shift: Shift) -> Bool {
  layout.places.has(place) and match shift {
    :unmoved | :no_room => true
    :two_south => reach is not :zero and (place is not :south or layout is :widened)
    :three_east => reach is :three
  }
}

fn Model.may_report(self, place: Place, shift: Shift) -> Bool {
  not @is_finished
    and may_dig(@layout, @reach, place, shift)
    and not (shift is :no_room and @reach is :zero)
}

fn Model.next_standing(self, place: Place) -> Standing {
  if @has(place, :counts) { :waiting } else { :counts }
}

// A request brings finds to one place at most.
fn Model.note_finds(edit self) {
  with_finds =
    @entries.filter(it => it.standing is :counts and it.outcome is :finds).map(it => it.place)
  @found = @found.filter(it => with_finds.has(it)) + with_finds.filter(it => not @found.has(it))
}

fn Entry.origin(self) -> Text? {
  "Moved from {(try @moved_from).point.label()}, first reported by {@first_reporter.label}"
}

// Returns whether the request is allowed.
fn Model.apply(edit self, person: Person, request: Request) -> Bool {
  may_ask = person is :dee or (request is :report(_, _, _) and (person is :ann or @is_bo_on_crew))
  if not may_ask { return false }
  match request {
    :report(place, outcome, shift) => {
      if not @may_report(place, shift) { return false }
      standing = @next_standing(place)
      @entries.push(Entry {
        place,
        outcome,
        shift,
        standing,
        reporter: person,
        first_reporter: person,
      })
    }
    :move(from, number, to) => {
      moved = copy (@entries.filter(it => it.place == from).get(number) else return false)
      if to == from or not @may_report(to, moved.shift) { return false }
      if not @decide(from, number, :struck_out) { return false }
      standing = @next_standing(to)
      @entries.push(Entry { ..moved, place: to, standing, reporter: person, moved_from: from })
    }
    :decide(place, number, verdict) => return not @is_finished and @decide(place, number, verdict)
    :replan(layout, reach) => {
      if @is_finished or (layout is :halved and reach is :three) { return false }
      in_play = @entries.filter(it => it.standing is :counts | :waiting)
      if not in_play.all(it => may_dig(layout, reach, it.place, it.shift)) { return false }
      (@layout, @reach) = (layout, reach)
    }
    :set_finished(finished) => {
      if finished and Place.all.any(it => @has(it, :waiting)) { return false }
      @is_finished = finished
    }
    :set_bo_on_crew(is_on_crew) => @is_bo_on_crew = is_on_crew
  }

  true
}

fn Model.decide(edit self, place: Place, number: Size, verdict: Verdict) -> Bool {
  here = List.filled_by(@entries.size, i => i).filter(i => @entries[i].place == place)
  chosen = here.get(number) else return false
  match (verdict, @entries[chosen].standing) {
    (:accepted, :waiting) => {
      for i in here {
        if @entries[i].standing is :counts { @entries[i].standing = :replaced }
      }

      @entries[chosen].standing = :counts
    }
    (:rejected, :waiting) => @entries[chosen].standing = :rejected
    (:struck_out, :counts) if not @has(place, :waiting) => @entries[chosen].standing = :struck_out
    else => return false
  }

  true
}

// Returns the reply's status.
fn send(team: Team, person: Person, request: Request) -> Int {
  client = copy [copy team.dee, copy team.ann, copy team.bo][Int(person)]
  reply = match request {
    :report(place, outcome, shift) =>
      client.post_call(Server.holes.report(team.project, place.point, finding_of(outcome, shift)))
    :decide(place, number, verdict) =>
      client.post_call(team.decision(place.point.north, place.point.east, number, verdict))
    :move(from, number, to) => {
      seen = Seen.of(team.history(from.point.north, from.point.east).version)
      client.post_call(Server.review.move(team.project, seen, number, to.point))
    }
    :replan(layout, reach) => client.post_call(team.new_plan(plan_for(layout, reach)))
    :set_finished(finished) =>
      client.post_call(Server.projects.set_finished(team.project, finished))
    :set_bo_on_crew(true) => client.post_call(Server.crews.add(team.project, id_of(team.dee, "bo")))
    :set_bo_on_crew(false) =>
      client.post_call(Server.crews.remove(team.project, id_of(team.dee, "bo")))
  }

  reply.status()
}

fn expect_same(team: Team, model: Model) {
  board = team.ann.send(Server.boards.pooled(team.project))
  expect board.plan == plan_for(model.layout, model.reach)
  expect board.survey().finds() == model.found.map(it => it.point)
  for place in Place.all {
    here = model.entries.filter(it => it.place == place)
    expect team.history(place.point.north, place.point.east).entries
        .map(it => (it.finding, it.standing, it.digger, it.origin))
      == here.map(
        it => (finding_of(it.outcome, it.shift), it.standing, Text(it.reporter.label), it.origin())
      )
    expect board.markers
        .filter(it => it.point == place.point)
        .map(it => (it.outcome, it.offset, it.has_no_room, it.has_waiting))
      == here
        .filter(it => it.standing is :counts)
        .map(it => (it.outcome, it.shift.offset, it.shift is :no_room, model.has(place, :waiting)))
  }
}

// Few decisions that are drawn blindly would be allowed, so most are on a report that's in play.
fn any_request(model: Model, edit rng: random.Rng) -> Request {
  place = Place.all[rng.below(3)]
  here = model.entries.filter(it => it.place == place)
  in_play = List.filled_by(here.size, i => i).filter(i => here[i].standing is :counts | :waiting)
  match rng.below(24) {
    0..=5 if not in_play.is_empty() => {
      number = in_play[rng.below(in_play.size)]
      verdict: Verdict = if here[number].standing is :counts {
        :struck_out
      } else {
        Verdict.all[rng.below(2)]
      }

      :decide(place, number, verdict)
    }
    0..=8 => {
      outcome = Outcome.all[rng.below(3)]
      shifts: List<Shift> = if outcome is :undiggable {
        [:unmoved, :no_room]
      } else {
        [:unmoved, :two_south, :three_east]
      }

      :report(place, outcome, shifts[rng.below(shifts.size)])
    }
    9..=10 => :decide(place, rng.below(here.size + 1), Verdict.all[rng.below(3)])
    11..=13 => :replan(Layout.all[rng.below(4)], Reach.all[rng.below(3)])
    14 => :set_finished(rng.below(3) == 0)
    15 => :set_bo_on_crew(not model.is_bo_on_crew)
    16 => :move(place, rng.below(here.size + 1), Place.all[rng.below(3)])
    else => {
      // The newest result, so that one which has been moved is often moved again.
      from = model.entries.last_where(it => it.standing is :counts)?.place else place
      there = model.entries.filter(it => it.place == from)
      :move(from, there.find_where(it => it.standing is :counts) else 0, place)
    }
  }
}

test "the server accepts just what the model does, and keeps it through a restart" (seed: u32)
    with scenarios {
  set_time_limit(2m)
  play(() => {
    team = mill_creek()
    var model = Model {}, rng = random.new(seed)
    for _ in 0..150 {
      person: Person = if rng.below(3) == 0 { Person.all[rng.below(3)] } else { :dee }
      request = any_request(model, edit rng)
      status = send(team, person, request)
      expect if model.apply(person, request) { 200 <= status < 300 } else { 400 <= status < 500 }
      model.note_finds()
      expect_same(team, model)
    }

    kill()
    start([])
    expect_same(team, model)
  })
}
