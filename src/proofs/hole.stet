// `Hole.found_at` as a recursion, so that a proof can follow it as the record grows.
part of hole

spec fn found_after(reports: [Report], decisions: [Decision]) -> Moment? {
  last = decisions.last() else return time_of_finds(reports, 0)
  earlier = found_after(reports, decisions[..decisions.size - 1])
  match last.verdict {
    :accepted => if time_of_finds(reports, last.report) is none {
      none
    } else {
      some(earlier else last.at)
    }
    :rejected => earlier
    :struck_out => time_of_finds(reports, undecided_from(decisions))
  }
}

spec fn time_of_finds(reports: [Report], number: Int) -> Moment? {
  if 0 <= number < reports.size and reports[number].finding.outcome is :finds {
    some(reports[number].at)
  } else {
    none
  }
}

// The report after the newest that has had a decision.
spec fn undecided_from(decisions: [Decision]) -> Int {
  claim every decision in decisions { decision.report < result }
  claim if decisions.is_empty() {
    result == 0
  } else {
    any decision in decisions { result == decision.report + 1 }
  }

  last = decisions.last() else return 0
  max(undecided_from(decisions[..decisions.size - 1]), last.report + 1)
}

// A new report dates the hole if it counts at once, and otherwise makes no difference.
proof fn one_more_report(hole: Hole, report: Report) {
  claim if hole.is_consistent() {
    found_after(hole.reports + [report], hole.decisions)
      == if hole.counted is none {
        time_of_finds([report], 0)
      } else {
        found_after(hole.reports, hole.decisions)
      }
  }

  if hole.is_consistent() and hole.counted is not none {
    waiting_report_is_unread(hole.reports, hole.decisions, report)
  }
}

proof fn waiting_report_is_unread(reports: [Report], decisions: [Decision], report: Report) {
  require not reports.is_empty() and every decision in decisions { decision.report < reports.size }
  require every i in 0..decisions.size {
    if decisions[i].verdict is :struck_out {
      every j in 0..=i { decisions[j].report < reports.size - 1 }
    }
  }

  claim found_after(reports + [report], decisions) == found_after(reports, decisions)

  if not decisions.is_empty() {
    waiting_report_is_unread(reports, decisions[..decisions.size - 1], report)
  }
}
