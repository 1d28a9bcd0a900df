// Which reports the server takes, and how they stand.
import tasks
import server/scenarios { anonymous, kill, start }
import ../share/finding { Outcome }
import ../share/points { Metres }
import ./account { joined }
import ./fieldwork { at, mill_creek, mill_creek_with_offsets, small_plan }
import ./main { play }

with scenarios

test "a second result waits, even a director's, and the first survives a restart" {
  play(() => {
    team = mill_creek()
    expect team.ann.send(team.report(500, 510, :empty)) == :counts
    expect team.bo.send(team.report(500, 510, :finds)) == :waiting
    expect team.dee.send(team.report(500, 510, :empty)) == :waiting
    expect team.bo.send(team.report(510, 500, :finds)) == :counts

    kill()
    start([])
    expect team.record(500, 510)
      == ["Ann: Empty, On the map", "Bo: Finds, Waiting", "Dee: Empty, Waiting"]
  })
}

test "of three people who report one hole at once, exactly one counts, and none is lost" {
  play(() => {
    team = mill_creek()
    simulate(only: [], () => {
      people = [copy team.ann, copy team.bo, copy team.dee]
      answers = tasks.map_index(3, i => people[i].send(team.report(500, 500, Outcome.all[i])))
      expect answers.count(it => it == :counts) == 1 and answers.count(it => it == :waiting) == 2

      entries = team.history(500, 500).entries
      expect entries.map(entry => entry.standing) == [:counts, :waiting, :waiting]
      expect answers[Int(entries[0].finding.outcome)] == :counts
    })
  })
}

test "a report that's sent again after a crash isn't taken for a second result" {
  play(() => {
    team = mill_creek()
    same_call = team.ann.with_header("idempotency-key", "first-hole")
    _ = simulate(() => same_call.post_call(team.report(500, 500, :finds)))
    expect same_call.send(team.report(500, 500, :finds)) == :counts
    expect team.record(500, 500) == ["Ann: Finds, On the map"]
  })
}

test "a hole has to be on the grid and inside the limits" {
  play(() => {
    team = mill_creek()
    expect team.ann.send(team.report(505, 500, :empty)) fails e
      and e.message == "N505 E500 isn't on the project's grid."
    expect team.ann.send(team.report(550, 500, :empty)) fails e
      and e.message == "N550 E500 is outside the project limits."
    expect team.ann.send(team.report(540, 460, :empty)) == :counts
  })
}

test "someone who isn't on the crew can't report a hole or read one" {
  play(() => {
    (team, mal) = (mill_creek(), joined("mal"))
    expect mal.send(team.report(500, 500, :empty)) fails e and e.kind is :not_found
    expect mal.send(Server.holes.history(team.project, at(500, 500))) fails e
      and e.kind is :not_found
    expect anonymous().send(team.report(500, 500, :empty)) fails e and e.kind is :signed_out
  })
}

// ## Offsets

test "an offset may be as far as the largest, and on the limits, but no farther" {
  play(() => {
    team = mill_creek_with_offsets()
    expect team.ann.send(team.report_offset(510, 500, :empty, 3.1, :north)) fails e
      and e.message == "An offset of 3.1 m north is over this project's largest, which is 3 m."
    expect team.ann.send(team.report_offset(540, 500, :empty, 0.1, :north)) fails e
      and e.message == "0.1 m north of N540 E500 is outside the project limits."
    expect team.ann.send(
      team.report_offset(510, 500, :empty, Metres.units(Int.max_value()), :east)
    ) fails e and e.message.contains("is over this project's largest")
    expect team.count_reports() == 0

    expect team.ann.send(team.report_offset(510, 500, :empty, 3, :north)) == :counts
    expect team.ann.send(team.report_offset(540, 500, :empty, 2, :east)) == :counts
  })
}

test "the grid point has to be inside the limits too" {
  play(() => {
    team = mill_creek()
    _ = team.dee.send(team.new_plan(small_plan(north: 548, largest_offset: 3)))
    expect team.ann.send(team.report_offset(540, 500, :empty, 3, :north)) == :counts
    expect team.ann.send(team.report_offset(550, 500, :empty, 3, :south)) fails e
      and e.message == "N550 E500 is outside the project limits."
    expect team.count_reports() == 1
  })
}

// No Finding can hold these, so they're written as a caller would send them.
test "an offset or a tick that doesn't suit the result is refused, with the reason" {
  play(() => {
    team = mill_creek_with_offsets()
    for (finding, reason) in [
      (`"empty","offset":{"direction":"north","distance":0}`, "at least 0.1 m"),
      (`"empty","offset":{"direction":"north","distance":-2}`, "at least 0.1 m"),
      (`"undiggable","offset":{"direction":"north","distance":2}`, "takes no offset"),
      (`"empty","has_no_room":true`, "can have no room"),
      (`"finds","has_no_room":true`, "can have no room"),
    ] {
      hole = `{"project_id":"` + team.project + `","point":{"north":510,"east":500}`
      reply =
        team.ann.post("/_calls/holes/report", hole + `,"finding":{"outcome":` + finding + "}}")
      expect 400 <= reply.status() < 500 and reply.contains(reason)
    }

    expect team.count_reports() == 0
  })
}

test "with a largest offset of 0, neither an offset nor the tick is saved" {
  play(() => {
    team = mill_creek()
    for report in [
      team.report_offset(510, 500, :empty, 0.1, :east),
      team.report_no_room(510, 500),
    ] {
      expect team.ann.send(report) fails e and e.message.contains("allows no offsets")
    }

    expect team.count_reports() == 0
  })
}
