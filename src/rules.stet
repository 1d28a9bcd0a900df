// What `State.rules` asks of each change to a hole. These are written apart from the methods that
// make the changes, so that a slip in one of those is caught.
import ./hole { Hole, Origin, Report }

pub fn keeps_the_record(was: Hole, now: Hole) -> Bool {
  was.reports.size <= now.reports.size
    and now.reports[..was.reports.size] == was.reports
    and was.decisions.size <= now.decisions.size
    and now.decisions[..was.decisions.size] == was.decisions
}

pub fn is_signed_by(user_id: Str, was: Hole, now: Hole) -> Bool {
  now.reports[min(was.reports.size, now.reports.size)..].all(it => it.digger_id == user_id)
    and now.decisions[min(was.decisions.size, now.decisions.size)..].all(
      it => it.director_id == user_id
    )
}

// With two at once, the record wouldn't say which came first.
pub fn adds_one_entry_at_most(was: Hole, now: Hole) -> Bool {
  now.reports.size + now.decisions.size <= was.reports.size + was.decisions.size + 1
}

// A new report counts at once if the hole has no result, and otherwise joins the end of the queue.
// Nothing else but a decision changes the result or the queue.
pub fn makes_second_results_wait(was: Hole, now: Hole) -> Bool {
  if now.reports.size > was.reports.size {
    added = was.reports.size
    if was.counted is none { return now.counted == added and now.waiting == was.waiting }
    return now.counted == was.counted and now.waiting == was.waiting + [added]
  }

  now.decisions.size > was.decisions.size
    or (now.counted == was.counted and now.waiting == was.waiting)
}

// A new decision does what its verdict says to the report that it names, and touches no other.
pub fn does_as_decided(was: Hole, now: Hole) -> Bool {
  decision = now.decisions.get(was.decisions.size) else return true
  report = decision.report
  ends_its_wait = was.waiting.has(report) and now.waiting == was.waiting.filter(it => it != report)
  match decision.verdict {
    :accepted => ends_its_wait and now.counted == report
    :rejected => ends_its_wait and now.counted == was.counted
    :struck_out => was.counted == report
      and was.waiting.is_empty()
      and not decision.reason.is_blank()
      and now.counted is none
      and now.waiting.is_empty()
  }
}

// Whether `moved` is the result that counted at the hole it came from, which now has none.
pub fn has_left(moved: Report, origin: Origin, was: Hole, now: Hole) -> Bool {
  left = was.result() else return false
  now.counted is none
    and moved.finding == left.finding
    and origin.first_digger_id
      == if left.origin is some(earlier) { earlier.first_digger_id } else { left.digger_id }
}

// The sites are numbered by their holes' turns. A hole that comes to hold finds goes after every
// turn so far, and keeps its own for as long as it holds them.
pub fn takes_its_turn(last_turn: Size, was: Hole, now: Hole) -> Bool {
  if not now.holds_finds() { return true }
  if was.holds_finds() { now.turn == was.turn } else { now.turn > last_turn }
}

// Holes that have no turn go by when they were found, so that mustn't move under a hole that goes
// on holding finds.
pub fn dates_finds(time: Moment, was: Hole, now: Hole) -> Bool {
  if not now.holds_finds() { return now.found_at() is none }
  now.found_at() == if was.holds_finds() { was.found_at() } else { some(time) }
}
