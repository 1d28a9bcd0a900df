// The firm's projects.
import server/backend { Staff, Tx, User }
import server/private_rows { Private }
import ../share/details { Details }
import ./access
import ./state { Project, State }

pub data Listed { key id: Text, details: Details }

// The projects that the user may work on, newest first.
export query list(user: User, db: State) -> List<Listed> {
  var listed = List<Listed>()
  for id in db.projects.all().reversed().keys() {
    pass = access.find_pass(db, user, id) else continue
    listed.push(Listed { id, details: pass.project(db).details })
  }

  listed
}

export mutation create(_: Staff, edit db: State, edit tx: Tx, details: Details) -> Text {
  id = tx.new_id()
  db.projects.insert(id, Private(id, Project { details }))
  id
}
