// The record of one hole. Reports and decisions are only ever added, so a report is known by its
// position in the list.
import ../share/details { Note }
import ../share/finding { Finding, Offset }
import ../share/plan { Plan }
import ../share/points { Point }

part proofs/hole

// The hole that a director moved a result from, and who reported it before it was ever moved.
pub data Origin { point: Point, first_digger_id: Text }

// A moved result is a report by the director who moved it, and has an origin.
pub data Report { finding: Finding, digger_id: Text, at: Moment, origin: Origin? = none }

// A waiting report is accepted or rejected. The one that counts can be struck out.
pub table Verdict | label: Str {
  accepted        | "Accepted"
  rejected        | "Rejected"
  struck_out      | "Struck out"
}

pub data Decision { report: Size, verdict: Verdict, reason: Note, director_id: Text, at: Moment }

pub data Hole {
  reports: List<Report> = [],
  decisions: List<Decision> = [],
  counted: Size? = none,  // The report that the map uses.
  waiting: List<Size> = [],
  // Its place in the order that holes came to hold finds, which numbers the sites. It's 0 for a
  // practice project's starting holes, and for finds that were saved before there were turns, and
  // those go by `found_at`.
  turn: Size = 0,
}

pub fn Hole.result(self) -> read Report? { @reports.get(try @counted) }

pub fn Hole.holds_finds(self) -> Bool { @result()?.finding.outcome == :finds }

pub fn Hole.offset_of(self, report: Size) -> Offset? { (try @reports.get(report)).finding.offset }

// Whether the plan has a hole at `point`, and allows the offset of each report that counts or
// waits.
pub spec fn Hole.fits(self, plan: Plan, point: Point) -> Bool {
  plan.allows(point) and every number in 0..@reports.size {
    if (@counted == number or @waiting.has(number))
        and @reports[number].finding.offset is some(offset) {
      plan.allows_offset(point, offset)
    }
  }
}

// Whether the result and the queue agree with the record. `found_at` relies on this, and
// `State.invariants` asks it of every saved hole.
pub fn Hole.is_consistent(self) -> Bool {
  newest = @reports.size - 1
  if @decisions.any(it => it.report > newest) or @waiting.any(it => it > newest) { return false }
  if (@found_at() is not none) != @holds_finds() { return false }
  is_newest_decided = @decisions.any(it => it.report == newest)
  counted = @counted
    else return @waiting.is_empty()
      and (@reports.is_empty() or (is_newest_decided and @decisions.last()?.verdict == :struck_out))

  struck_through = @decisions.find_last_where(it => it.verdict is :struck_out) else -1
  is_dug_afresh = @decisions[..struck_through + 1].all(it => it.report < newest)
  is_newest_placed = is_newest_decided
    or @waiting.any(it => it == newest)
    or (counted == newest and @waiting.is_empty())
  counted <= newest and is_dug_afresh and is_newest_placed
}

pub fn Hole.add_report(edit self, report: Report) {
  spec position = old @reports.size
  claim @reports == old @reports + [report] and @decisions == old @decisions
  claim if old @counted is none {
    @counted == position and @waiting == old @waiting
  } else {
    @counted == old @counted and @waiting == old @waiting + [position]
  }

  claim if old @is_consistent() { @is_consistent() and is_dated(old self, self, report.at) }

  proof one_more_report(self, report)
  if @counted is none { @counted = @reports.size } else { @waiting.push(@reports.size) }
  @reports.push(report)
}

pub table Refusal | message: Str {
  not_waiting     | "That result is no longer waiting for a decision."
  not_counted     | "That isn't the result that counts for this hole."
  others_waiting  | "Accept or reject the waiting results for this hole first."
}

pub fn Hole.decide(edit self, decision: Decision) {
  spec report = decision.report
  claim succeeds
    == if decision.verdict is :struck_out {
      old @counted == report and (old @waiting).is_empty()
    } else {
      (old @waiting).has(report)
    }

  claim if fails {
    identical(self, old self)
  } else {
    @reports == old @reports
      and @decisions == old @decisions + [decision]
      and @waiting == (old @waiting).filter(other => other != report)
      and @counted == match decision.verdict {
        :accepted => some(report)
        :rejected => old @counted
        :struck_out => none
      }
  }

  claim if old @is_consistent() { @is_consistent() and is_dated(old self, self, decision.at) }

  if decision.verdict is :struck_out {
    if @counted != decision.report { fail Refusal.not_counted }

    // Otherwise the next report to arrive would count, ahead of those that are waiting.
    if not @waiting.is_empty() { fail Refusal.others_waiting }
    @counted = none
  } else {
    if not @waiting.has(decision.report) { fail Refusal.not_waiting }
    @waiting.retain(other => other != decision.report)
    if decision.verdict is :accepted { @counted = decision.report }
  }

  @decisions.push(decision)
}

// A hole is found when it comes to hold finds, and keeps that moment for as long as it does.
spec fn is_dated(was: Hole, now: Hole, at: Moment) -> Bool {
  now.found_at()
    == if not now.holds_finds() {
      none
    } else if was.holds_finds() {
      was.found_at()
    } else {
      some(at)
    }
}

// When the hole came onto the map as holding finds, or none if it doesn't hold any now. This goes
// by the order of the record and not by its times, which can tie or go back.
//
// This orders only the holes that have no `turn`, as an older release did, so that their sites keep
// their numbers. Every other hole with finds goes by its turn (`boards.is_in_order`).
pub fn Hole.found_at(self) -> Moment? {
  claim result == found_after(@reports, @decisions)

  var found = @time_if_finds(0), first_undecided = 0
  for done, decision in @decisions {
    invariant found == found_after(@reports, @decisions[..done])
    invariant first_undecided == undecided_from(@decisions[..done])

    first_undecided = max(first_undecided, decision.report + 1)
    match decision.verdict {
      :accepted if @time_if_finds(decision.report) is not none => found = found else decision.at
      :accepted => found = none
      :rejected => continue

      // Nothing is waiting when a result is struck out, so the next report counted at once.
      :struck_out => found = @time_if_finds(first_undecided)
    }
  }

  found
}

fn Hole.time_if_finds(self, number: Int) -> Moment? {
  report = try @reports.get(number)
  if report.finding.outcome is :finds { report.at } else { none }
}

pub table Standing | label: Str {
  counts           | "On the map"
  waiting          | "Waiting"
  replaced         | "Replaced"
  rejected         | "Rejected"
  struck_out       | "Struck out"
}

// The latest decision about a report.
pub fn Hole.decision_on(self, report: Size) -> read Decision? {
  @decisions.last_where(decision => decision.report == report)
}

pub fn Hole.standing_of(self, report: Size) -> Standing {
  if @counted == report { return :counts }
  if @waiting.has(report) { return :waiting }
  match @decision_on(report)?.verdict {
    some(:rejected) => :rejected
    some(:struck_out) => :struck_out
    else => :replaced
  }
}
