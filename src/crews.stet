// Who works on each project. Directors work on them all, so they needn't be on a crew.
import calls
import server/backend { User }
import ./access
import ./account
import ./state { State }

pub data Member { key id: Text, name: Text }

export query list(user: User, db: State, project_id: Text) -> List<Member> {
  access.pass(db, user, project_id)
    .crew(db)
    .map(id => Member { id, name: account.name_of(db, id) })
    .sorted_by(member => member.name[..])
}

export mutation add(user: User, edit db: State, project_id: Text, person_id: Text) {
  _ = access.director_pass(db, user, project_id)
  if not db.names.has(person_id) {
    fail calls.not_found("That person no longer has an account.")
  }

  db.crews.put((project_id, person_id), ())
}

// Their reports stay in the record.
export mutation remove(user: User, edit db: State, project_id: Text, person_id: Text) {
  _ = access.director_pass(db, user, project_id)
  db.crews.remove((project_id, person_id))
}
