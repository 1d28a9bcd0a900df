import ../share/finding { Outcome }

pub fn report_by(digger_id: Str, outcome: Outcome) -> Report {
  Report { finding: Finding { outcome }, digger_id, at: Moment.epoch() }
}

pub fn decision_by(director_id: Str, report: Size, verdict: Verdict) -> Decision {
  Decision { report, verdict, reason: "Wrong flag", director_id, at: Moment.epoch() }
}

pub fn hole_with(outcomes: [Outcome]) -> Hole {
  var hole = Hole {}
  for outcome in outcomes { hole.add_report(report_by("ann", outcome)) }
  hole
}

fn standings(hole: Hole) -> List<Standing> {
  List.filled_by(hole.reports.size, report => hole.standing_of(report))
}

test "the first result counts, and a second waits whether or not it agrees" {
  hole = hole_with([:empty, each(Outcome.all)])
  expect hole.result()?.finding.outcome == :empty
  expect standings(hole) == [:counts, :waiting]
}

test "each waiting result gets a decision of its own" {
  var hole = hole_with([:empty, :finds, :undiggable])
  hole.decide(decision_by("dee", 1, :accepted))
  expect standings(hole) == [:replaced, :counts, :waiting]
  hole.decide(decision_by("dee", 2, :rejected))
  expect standings(hole) == [:replaced, :counts, :rejected]
  expect hole.decide(decision_by("dee", each(0..4), :accepted)) fails Refusal.not_waiting
}

test "a hole whose result is struck out can be dug afresh" {
  var hole = hole_with([:empty, :finds])
  expect hole.decide(decision_by("dee", 0, :struck_out)) fails Refusal.others_waiting
  hole.decide(decision_by("dee", 1, :accepted))
  expect hole.decide(decision_by("dee", 0, :struck_out)) fails Refusal.not_counted
  hole.decide(decision_by("dee", 1, :struck_out))
  expect hole.result() is none

  hole.add_report(report_by("bo", :undiggable))
  expect standings(hole) == [:replaced, :struck_out, :counts]
}

test "a record is inconsistent if it names a report that isn't there, or drops the newest" {
  twice = hole_with([:empty, :finds])
  expect twice.is_consistent()
  expect not Hole { ..twice, counted: each(some(2), none) }.is_consistent()
  expect not Hole { ..twice, waiting: [1, 2] }.is_consistent()
  expect not Hole { ..twice, waiting: [] }.is_consistent()
  expect not Hole { ..twice, decisions: [decision_by("dee", 2, :rejected)] }.is_consistent()
}

test "a record is inconsistent if a result was struck out and still counts" {
  struck = Hole { ..hole_with([:finds]), decisions: [decision_by("dee", 0, :struck_out)] }
  expect not struck.is_consistent() and Hole { ..struck, counted: none }.is_consistent()
}
