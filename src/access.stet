// Who may see and do what. A project's rows are private, so queries and mutations get them from
// these functions, and don't test the user themselves.
import calls
import server/backend { User }
import server/private_rows { Reader }
import ../share/points { Point }
import ./hole { Hole }
import ./roles { Role }
import ./state { Dig, Project, State }

// The right to work on one project. Only this module can make one, and it can't be saved.
pub check Pass { reader: Reader }

pub fn is_director(user: User) -> Bool { user.role >= Role.director.rank() }

pub fn check_is_director(user: User) {
  if not is_director(user) { fail calls.forbidden("Only a director can do that.") }
}

pub fn find_pass(db: State, user: User, project_id: Str) -> Pass? {
  claim (result is not none)
    == (db.projects.has(project_id)
      and (user.role >= Role.director.rank() or db.crews.has((project_id, user.id))))
  claim if result is some(found) { found.reader.owner == project_id }

  if not db.projects.has(project_id) { return none }
  if not is_director(user) and not db.crews.has((project_id, user.id)) { return none }
  Pass { reader: private_rows.read_as(project_id) }
}

// An outsider gets the same answer whether or not the project exists.
pub fn pass(db: State, user: User, project_id: Str) -> Pass {
  find_pass(db, user, project_id)
    else fail calls.not_found("There's no such project, or you aren't on its crew.")
}

pub fn director_pass(db: State, user: User, project_id: Str) -> Pass {
  claim if succeeds { user.role >= Role.director.rank() }

  check_is_director(user)
  pass(db, user, project_id)
}

pub fn Pass.project_id(self) -> Str { @reader.owner }

pub fn Pass.project(self, db: State) -> Project {
  stored = db.projects.get(@project_id()) else fail calls.not_found()
  stored.read(@reader) else fail calls.not_found()
}

// The project, for a change that a finished one doesn't take.
pub fn Pass.unfinished_project(self, db: State) -> Project {
  project = @project(db)
  if project.is_finished {
    fail calls.invalid("This project is finished. A director has to reopen it first.")
  }

  project
}

// The user ids of the project's crew.
pub fn Pass.crew(self, db: State) -> List<Text> {
  db.crews.all().under(@project_id()).keys().map(key => key.1)
}

// A hole that nobody has reported has an empty record.
pub fn Pass.hole(self, db: State, point: Point) -> Hole {
  state.opened(db.holes.get(state.hole_key(@project_id(), point)), @reader)
}

// Every hole that has been reported, from the south-west to the north-east.
pub fn Pass.holes(self, db: State) -> Map<Point, Hole> {
  claim every point: Point { (result.get(point) else Hole {}) == @hole(db, point) }

  var found = Map<Point, Hole>()
  for row in db.holes.all().under(@project_id()) {
    invariant every point: Point {
      if _rest.rows_left().get(state.hole_key(@project_id(), point)) is none {
        (found.get(point) else Hole {}) == @hole(db, point)
      }
    }

    found[state.point_of(row.key())] = state.opened(row.value(), @reader)
  }

  found
}

// The hole that each person last took, by their id.
pub fn Pass.digs(self, db: State) -> Map<Text, Dig> {
  var found = Map<Text, Dig>()
  for row in db.digs.all().under(@project_id()) {
    stored = row.value()
    found[row.key().1] = stored.read(@reader) else continue
  }

  found
}
