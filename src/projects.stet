// The firm's projects.
import calls { Edit }
import server/backend { Tx, User }
import server/private_rows { Private }
import ../share/board { Board }
import ../share/details { Details }
import ../share/plan { Plan }
import ./access
import ./boards
import ./holes
import ./roles { Role }
import ./state { Project, State }

// A finished project has no board here, since those pile up over the years.
pub data Listed { key id: Text, name: Text, board: Board? }

// The projects that the user may work on, newest first.
export query list(user: User, db: State) -> List<Listed> {
  claim if succeeds and user.role < Role.director.rank() {
    every project in result { db.crews.has((project.id, user.id)) }
  }

  var listed = List<Listed>()
  for id in db.projects.all().reversed().keys() {
    pass = access.find_pass(db, user, id) else continue
    project = pass.project(db)
    listed.push(Listed {
      id,
      name: project.details.name,
      board: if project.is_finished { none } else { boards.board_of(db, pass) },
    })
  }

  listed
}

pub data Setup { details: Details, plan: Plan }

export query setup(user: User, db: State, project_id: Text) -> Setup {
  Project { details, plan, .. } = access.pass(db, user, project_id).project(db)
  Setup { details, plan }
}

export mutation create(user: User, edit db: State, edit tx: Tx, wanted: Setup) -> Text {
  access.check_is_director(user)
  if wanted.plan.problem() is some(problem) { fail calls.invalid(problem) }
  id = tx.new_id()
  db.projects.insert(id, Private(id, Project { details: wanted.details, plan: wanted.plan }))
  id
}

export mutation change_setup(
  user: User,
  edit db: State,
  project_id: Text,
  change: Edit<Setup>,
) -> Setup {
  // The proof of `State.rules` needs this.
  claim if succeeds and (old db).is_valid() { db.is_valid() }

  pass = access.director_pass(db, user, project_id)
  saved = pass.unfinished_project(db)
  Setup { details, plan } = change.over(Setup { details: saved.details, plan: saved.plan })
  replanned = Board { ..boards.board_of(db, pass), plan }
  if replanned.problem() is some(problem) { fail calls.invalid(problem) }

  // This shows the prover that the new plan leaves no result out, as `State.rules` asks.
  prove every key: state.HoleKey {
    if key.0 == project_id and pass.hole(db, state.point_of(key)).result() is not none {
      pass.hole(db, state.point_of(key)).fits(plan, state.point_of(key))
    }
  }

  db.projects.put(project_id, Private(project_id, Project { details, plan }))
  Setup { details, plan }
}

export query is_finished(user: User, db: State, project_id: Text) -> Bool {
  access.pass(db, user, project_id).project(db).is_finished
}

// A project may be finished with edges still open, and they stay marked as open.
export mutation set_finished(user: User, edit db: State, project_id: Text, finished: Bool) {
  // The proof of `State.rules` needs these.
  claim if succeeds and (old db).is_valid() { db.is_valid() }
  claim if succeeds and finished {
    every key: state.HoleKey {
      key.0 != project_id or holes.hole_at(db, key).waiting.is_empty()
    }
  }

  pass = access.director_pass(db, user, project_id)
  if finished and pass.holes(db).any((_, saved) => not saved.waiting.is_empty()) {
    fail calls.invalid("Some results are still waiting. Review them before you finish.")
  }

  // This shows the prover that nothing is waiting, as `State.rules` asks.
  prove every key: state.HoleKey {
    if finished and key.0 == project_id { pass.hole(db, state.point_of(key)).waiting.is_empty() }
  }

  project = Project { ..pass.project(db), is_finished: finished }
  db.projects.put(project_id, Private(project_id, project))
}
