// What a report or a decision does to the saved holes, so that a proof can follow a move, which is
// one of each.
part of holes

pub spec fn hole_at(db: State, key: HoleKey) -> Hole {
  state.opened(db.holes.row(key), private_rows.read_as(key.0))
}

// What `State.rules` asks of the change to one hole.
pub spec fn obeys_rules(
  before: State,
  after: State,
  key: HoleKey,
  user_id: Str,
  time: Moment,
) -> Bool {
  (was, now, point) = (hole_at(before, key), hole_at(after, key), state.point_of(key))
  rules.keeps_the_record(was, now)
    and rules.is_signed_by(user_id, was, now)
    and rules.adds_one_entry_at_most(was, now)
    and rules.makes_second_results_wait(was, now)
    and rules.does_as_decided(was, now)
    and before.last_turn <= after.last_turn
    and (if was.turn <= before.last_turn { now.turn <= after.last_turn })
    and rules.takes_its_turn(before.last_turn, was, now)
    and (if was.is_consistent() { now.is_consistent() and rules.dates_finds(time, was, now) })
    and identical(after.projects, before.projects)
    and before.projects.row(key.0) is some(stored)
    and stored.read(private_rows.read_as(key.0)) is some(project)
    and if was.is_consistent() and (was.counted is none or was.fits(project.plan, point)) {
      now.counted is none or now.fits(project.plan, point)
    }
}

// Whether `added` is the hole's one new report, and counts or waits as `standing` says.
pub spec fn has_gained(was: Hole, now: Hole, added: Report, standing: Standing) -> Bool {
  number = was.reports.size
  now.reports == was.reports + [added]
    and ((standing is :counts and now.counted == number)
      or (standing is :waiting and now.waiting.has(number)))
}
