import calls { Edit, Seen }
import server/access_test { Customer }
import server/request_search
import server/scenarios { TestClient, anonymous }
import server/two_worlds
import ../share/details { Details }
import ../share/finding { Finding, Offset }
import ../share/plan { Plan }
import ./account { joined, signed_in }
import ./digging
import ./fieldwork { at, mill_creek, small_plan, start_project }
import ./main { play }
import ./people { id_of, invited }
import ./projects { Setup }
import ./crews
import ./holes { Version }
import ./boards
import ./review

// This fails if a user can see or change what's another's, or use what's only for staff. It finds
// each export by itself. Only joining and resetting a password are open to all.
test "each route keeps users apart" with scenarios {
  set_time_limit(5m)
  access_test.run(play, set_up_users, [
    :shared("/_calls/account/join"),
    :shared("/_calls/reset/*"),
  ])
}

// The test above lets a `:shared` route send anything. This one plays a scene twice, changing only
// a secret, and fails if any route then sends an outsider something different.
test "only a director can tell what a digger's email address is" with scenarios {
  set_time_limit(5m)
  two_worlds.run(play, worlds => {
    (admin, (bo, _)) = (signed_in("admin"), invited("bo"))
    _ = worlds.secretly_either(
      owner: admin,
      outsiders: [bo, anonymous()],
      () => admin.post_call(Server.people.invite("Ann", "ann@example.com", :digger)),
      () => admin.post_call(Server.people.invite("Ann", "amy@example.com", :digger)),
    )

    for outsider in [bo, anonymous()] { try_to_set_up(outsider, "unknown") }
  })
}

test "someone who isn't on a project's crew can't tell what has been found there" with scenarios {
  set_time_limit(5m)
  two_worlds.run(play, worlds => {
    (team, (cy, cy_id)) = (mill_creek(), invited("Cy"))
    team.dee.send(Server.crews.add(start_project(team.dee, "Route 9"), cy_id))
    _ = worlds.secretly_either(
      owner: team.ann,
      outsiders: [cy, anonymous()],
      () => team.ann.post_call(team.report(500, 500, :finds)),
      () => team.ann.post_call(team.report(510, 500, :empty)),
    )

    for outsider in [cy, anonymous()] { try_to_set_up(outsider, team.project) }
  })
}

test "someone who's on no crew can't tell that any project exists" with scenarios {
  set_time_limit(5m)
  two_worlds.run(play, worlds => {
    (admin, (mal, _)) = (signed_in("admin"), invited("Mal"))
    setup = Setup { details: Details { name: "Mill Creek" }, plan: small_plan() }
    _ = worlds.secretly(
      owner: admin,
      outsiders: [mal, anonymous()],
      () => admin.post_call(Server.projects.create(setup)),
    )

    for outsider in [mal, anonymous()] { try_to_set_up(outsider, "unknown") }
  })
}

test "an outsider gets the same answer for a real project as for a made-up one" with scenarios {
  play(() => {
    (team, mal) = (mill_creek(), joined("mal"))
    for id in [copy team.project, "made-up"] {
      expect mal.send(Server.boards.pooled(id)) fails e
        and e.kind is :not_found
        and e.message == "There's no such project, or you aren't on its crew."
    }
  })
}

// `two_worlds` can't make up the arguments for these calls, so each outsider sends them in the
// scene.
fn try_to_set_up(outsider: TestClient, project_id: Str) {
  setup = Setup { details: Details { name: "Mine" }, plan: small_plan() }
  _ = outsider.post_call(Server.projects.create(setup))
  _ = outsider.post_call(Server.projects.change_setup(project_id, Edit.of(setup, setup)))
  _ = outsider.post_call(Server.holes.report(project_id, at(500, 500), Finding { outcome: :empty }))
  seen = Seen.of(Version { point: at(500, 500), revision: 1 })
  _ = outsider.post_call(Server.review.decide(project_id, seen, 0, :struck_out, "Mine"))
  _ = outsider.post_call(Server.review.move(project_id, seen, 0, at(500, 520)))
}

// List what a lower role may use after `except`, so that a route that's added later is refused too.
const only_for_admins = """
  /_calls/people/* except /_calls/people/list /_calls/people/invite /_calls/people/withdraw
  /_calls/people/set_disabled
  """

// This is called for each of two users, on one server. If the test can't make an export work, it
// prints a line to add here, and a release waits for that.
fn set_up_users(name: Str) -> Customer {
  (user, signed_out, admin) = (joined(name), joined("old-{name}"), signed_in("admin"))
  expect signed_out.post("/_calls/sign_out", "").status() == 204
  ((director, _), (leaver, leaver_id)) =
    (invited("director-{name}", :director), invited("left-{name}", :director))
  dig_a_project(name, admin, user)
  Customer {
    people: [user],
    staff: [copy admin, copy director],  // They may see every user's data.
    staff_only: [
      "/_calls/people/*",
      "/_calls/projects/create",
      "/_calls/projects/change_setup",
      "/_calls/projects/set_finished",
      "/_calls/practice/create",
      "/_calls/crews/add",
      "/_calls/crews/remove",
      "/_calls/review/decide",
      "/_calls/review/move",
    ],
    refused: [(signed_out, "/_calls/account/my_name"), (director, only_for_admins)],
    leavers: [(leaver, admin.new_call(Server.people.set_disabled(leaver_id, true)))],
  }
}

// Takes a project through each kind of change, and leaves a result waiting.
fn dig_a_project(name: Str, director: TestClient, digger: TestClient) {
  project = start_project(director, "{name} field")
  director.send(Server.crews.add(project, id_of(director, name)))
  saved = director.send(Server.projects.setup(project))
  briefed = Setup {
    details: Details { ..saved.details, briefing: "Ask for {name}" },
    plan: Plan { ..saved.plan, largest_offset: 3 },
  }

  _ = director.send(Server.projects.change_setup(project, Edit.of(saved, briefed)))

  offset = Offset { direction: :east, distance: 2 }
  finding = Finding { outcome: :finds, note: "{name} pottery", offset }
  for _ in 0..3 {
    _ = digger.send(Server.holes.report(project, at(500, 500), finding))
  }

  seen = Seen.of(director.send(Server.holes.history(project, at(500, 500))).version)
  director.send(Server.review.decide(project, seen, 1, :accepted, ""))
  digger.send(Server.digging.take_hole(project, at(510, 500)))

  _ = digger.send(Server.holes.report(project, at(470, 470), finding))
  misplaced = Seen.of(director.send(Server.holes.history(project, at(470, 470))).version)
  _ = director.send(Server.review.move(project, misplaced, 0, at(470, 480)))
}

test "no request breaks a rule" (seed: request_search.Seed) with scenarios {
  set_time_limit(5m)
  request_search.run(play, seed, set_up_users)
}
