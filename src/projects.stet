// The firm's projects.
import calls { Edit }
import server/backend { Tx, User }
import server/private_rows { Private }
import ../share/board { Board }
import ../share/details { Details }
import ../share/plan { Plan }
import ./access
import ./boards
import ./state { Project, State }

pub data Listed { key id: Text, details: Details, board: Board }

// The projects that the user may work on, newest first.
export query list(user: User, db: State) -> List<Listed> {
  var listed = List<Listed>()
  for id in db.projects.all().reversed().keys() {
    pass = access.find_pass(db, user, id) else continue
    listed.push(Listed { id, details: pass.project(db).details, board: boards.board_of(db, pass) })
  }

  listed
}

pub data Setup { details: Details, plan: Plan }

export query setup(user: User, db: State, project_id: Text) -> Setup {
  Project { details, plan } = access.pass(db, user, project_id).project(db)
  Setup { details, plan }
}

export mutation create(user: User, edit db: State, edit tx: Tx, wanted: Setup) -> Text {
  access.check_is_director(user)
  if wanted.plan.problem() is some(problem) { fail calls.invalid(problem) }
  id = tx.new_id()
  db.projects.insert(id, Private(id, Project { details: wanted.details, plan: wanted.plan }))
  id
}

export mutation change_setup(
  user: User,
  edit db: State,
  project_id: Text,
  change: Edit<Setup>,
) -> Setup {
  pass = access.director_pass(db, user, project_id)
  saved = pass.project(db)
  Setup { details, plan } = change.over(Setup { details: saved.details, plan: saved.plan })
  replanned = Board { ..boards.board_of(db, pass), plan }
  if replanned.problem() is some(problem) { fail calls.invalid(problem) }
  db.projects.put(project_id, Private(project_id, Project { details, plan }))
  Setup { details, plan }
}
