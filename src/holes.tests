import tasks
import server/scenarios { anonymous, kill, start }
import ../share/finding { Outcome }
import ./account { joined }
import ./fieldwork { at, mill_creek }
import ./main { play }

with scenarios

test "a second result waits, even a director's, and the first survives a restart" {
  play(() => {
    team = mill_creek()
    expect team.ann.send(team.report(500, 510, :empty)) == :counts
    expect team.bo.send(team.report(500, 510, :finds)) == :waiting
    expect team.dee.send(team.report(500, 510, :empty)) == :waiting
    expect team.bo.send(team.report(510, 500, :finds)) == :counts

    kill()
    start([])
    expect team.record(500, 510)
      == ["Ann: Empty, Counts", "Bo: Finds, Waiting", "Dee: Empty, Waiting"]
  })
}

test "of three people who report one hole at once, exactly one counts, and none is lost" {
  play(() => {
    simulate(only: [], () => {
      team = mill_creek()
      people = [copy team.ann, copy team.bo, copy team.dee]
      answers = tasks.map_index(3, i => people[i].send(team.report(500, 500, Outcome.all[i])))
      expect answers.count(it => it == :counts) == 1 and answers.count(it => it == :waiting) == 2

      entries = team.history(500, 500).entries
      expect entries.map(entry => entry.standing) == [:counts, :waiting, :waiting]
      expect answers[Int(entries[0].finding.outcome)] == :counts
    })
  })
}

test "a report that's sent again after a crash isn't taken for a second result" {
  play(() => {
    team = mill_creek()
    same_call = team.ann.with_header("idempotency-key", "first-hole")
    _ = simulate(() => same_call.post_call(team.report(500, 500, :finds)))
    expect same_call.send(team.report(500, 500, :finds)) == :counts
    expect team.record(500, 500) == ["Ann: Finds, Counts"]
  })
}

test "a hole has to be on the grid and inside the limits" {
  play(() => {
    team = mill_creek()
    expect team.ann.send(team.report(505, 500, :empty)) fails e
      and e.message == "N505 E500 isn't on the project's grid."
    expect team.ann.send(team.report(550, 500, :empty)) fails e
      and e.message == "N550 E500 is outside the project limits."
    expect team.ann.send(team.report(540, 460, :empty)) == :counts
  })
}

test "someone who isn't on the crew can't report a hole or read one" {
  play(() => {
    (team, mal) = (mill_creek(), joined("mal"))
    expect mal.send(team.report(500, 500, :empty)) fails e and e.kind is :not_found
    expect mal.send(Server.holes.history(team.project, at(500, 500))) fails e
      and e.kind is :not_found
    expect anonymous().send(team.report(500, 500, :empty)) fails e and e.kind is :signed_out
  })
}
