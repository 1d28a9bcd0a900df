// What `State.rules` asks of each change to a hole. These are written apart from the methods that
// make the changes, so that a slip in one of those is caught.
import ./hole { Hole }

pub fn keeps_the_record(was: Hole, now: Hole) -> Bool {
  was.reports.size <= now.reports.size
    and now.reports[..was.reports.size] == was.reports
    and was.decisions.size <= now.decisions.size
    and now.decisions[..was.decisions.size] == was.decisions
}

pub fn is_signed_by(user_id: Str, was: Hole, now: Hole) -> Bool {
  now.reports[min(was.reports.size, now.reports.size)..].all(it => it.digger_id == user_id)
    and now.decisions[min(was.decisions.size, now.decisions.size)..].all(
      it => it.director_id == user_id
    )
}

// A change that comes with no decision leaves the result and the queue alone, and any report that
// it adds to a hole with a result joins the queue.
pub fn makes_second_results_wait(was: Hole, now: Hole) -> Bool {
  if now.decisions.size > was.decisions.size { return true }
  if was.counted is none {
    return now.waiting == was.waiting and (now.counted is none or now.counted == was.reports.size)
  }

  now.counted == was.counted
    and was.waiting.all(report => now.waiting.has(report))
    and (now.reports.size == was.reports.size
      or (now.reports.size == was.reports.size + 1 and now.waiting.has(was.reports.size)))
}
