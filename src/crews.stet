// Who works on each project. Directors work on them all, so they needn't be on a crew.
import calls
import fields
import server/backend { User }
import ./access
import ./account
import ./hole { Hole }
import ./state { State }

// `holes` and `with_finds` are of the reports that count.
pub data Member { key id: Text, name: Text, holes: Int, with_finds: Int, last_report: Moment? }
pub Member is fields.Fields

export query list(user: User, db: State, project_id: Text) -> List<Member> {
  pass = access.pass(db, user, project_id)
  holes = pass.holes(db).values()
  pass.crew(db).map(id => member(db, id, holes)).sorted_by(it => it.name[..])
}

fn member(db: State, id: Text, holes: [Hole]) -> Member {
  counted = holes.filter_map(saved => saved.result()).filter(report => report.digger_id == id)
  reported = holes.flat_map(saved => saved.reports).filter(report => report.digger_id == id)
  Member {
    id,
    name: account.name_of(db, id),
    holes: counted.size,
    with_finds: counted.count(report => report.finding.outcome is :finds),
    last_report: reported.map(report => report.at).max(),
  }
}

export mutation add(user: User, edit db: State, project_id: Text, person_id: Text) {
  _ = access.director_pass(db, user, project_id)
  if not db.names.has(person_id) {
    fail calls.not_found("That person no longer has an account.")
  }

  db.crews.put((project_id, person_id), ())
}

// Their reports stay in the record, and any hole that they had taken is free again.
export mutation remove(user: User, edit db: State, project_id: Text, person_id: Text) {
  _ = access.director_pass(db, user, project_id)
  db.crews.remove((project_id, person_id))
  db.digs.remove((project_id, person_id))
}
