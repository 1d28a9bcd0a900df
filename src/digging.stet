// Who is digging where, so that two people don't walk to the same hole. This is only a courtesy,
// and never stops anyone from reporting.
import calls
import server/backend { Now, Tx, User }
import server/private_rows { Private }
import ../share/points { Point }
import ./access { Pass }
import ./account
import ./boards
import ./state { Dig, State }

// After this long, whoever took the hole has probably been called away.
const time_to_dig = 2h

pub data Taken { key point: Point, digger: Text, is_mine: Bool }

export query list(user: User, db: State, now: Now, project_id: Text) -> List<Taken> {
  under_way(db, access.pass(db, user, project_id), now).map((id, dig) => {
    Taken { point: dig.point, digger: account.name_of(db, id), is_mine: id == user.id }
  })
}

fn under_way(db: State, pass: Pass, now: Moment) -> Map<Text, Dig> {
  project = pass.project(db)
  var digs = pass.digs(db)
  digs.retain((_, dig) => {
    now < dig.since + time_to_dig
      and not project.is_finished
      and project.plan.has_hole(dig.point)
      and not is_reported(db, pass, dig)
      and may_be_dug(db, pass, dig.point)
  })

  digs
}

// A dig ends with anyone's report, even one that's later struck out.
fn is_reported(db: State, pass: Pass, dig: Dig) -> Bool {
  pass.hole(db, dig.point).reports.size > dig.reports_before
}

// Nobody is sent to a hole that has a result, unless it's asked for as an offset.
fn may_be_dug(db: State, pass: Pass, point: Point) -> Bool {
  pass.hole(db, point).counted is none
    or boards.asks_for(pass.project(db).plan, point, near => pass.hole(db, near))
}

// Each person has one hole at a time, so this gives up any other.
export mutation take_hole(user: User, edit db: State, edit tx: Tx, project_id: Text, point: Point) {
  pass = access.pass(db, user, project_id)
  if pass.unfinished_project(db).plan.why_no_hole(point) is some(reason) {
    fail calls.invalid(reason)
  }

  if not may_be_dug(db, pass, point) {
    fail calls.invalid("{point.label()} has already been reported.")
  }

  saved = pass.hole(db, point)
  if not saved.waiting.is_empty() {
    fail calls.invalid("{point.label()} has a result that's waiting for a director.")
  }

  for id, dig in under_way(db, pass, tx.now) {
    if dig.point == point and id != user.id {
      fail calls.invalid("{account.name_of(db, id)} is already digging {point.label()}.")
    }
  }

  dig = Dig { point, since: tx.now, reports_before: saved.reports.size }
  db.digs.put((project_id, user.id), Private(project_id, dig))
}

export mutation give_up(user: User, edit db: State, project_id: Text, point: Point) {
  pass = access.pass(db, user, project_id)
  if pass.digs(db).get(user.id)?.point == point { db.digs.remove((project_id, user.id)) }
}
