// Crews write the sites' numbers on bags, so these check which site has which.
import tasks
import test_tabs { BrowserTab, css }
import server/scenarios { kill, move_clock, start, wait }
import ../share/finding { FindCount, Finding, Outcome }
import ../share/points { Point }
import ../share/sites { sites_in }
import ./boards
import ./fieldwork { Team, at, mill_creek, practice_team, small_plan }
import ./hole { Verdict }
import ./holes
import ./log
import ./main { play }

with scenarios, test_tabs

const a = at(480, 480)
const b = at(520, 520)

// Each of these steps comes a minute after the one before.
fn report(team: Team, point: Point, outcome: Outcome = :finds, count: FindCount? = none) {
  wait(1m)
  _ = team.dee.send(Server.holes.report(team.project, point, Finding { outcome, count }))
}

fn decide_latest(team: Team, point: Point, verdict: Verdict) {
  wait(1m)
  latest = team.history(point.north, point.east).entries.size - 1
  team.dee.send(team.decision(point.north, point.east, latest, verdict))
}

fn correct(team: Team, point: Point, outcome: Outcome = :finds, count: FindCount? = none) {
  report(team, point, outcome: outcome, count: count)
  decide_latest(team, point, :accepted)
}

fn finds_at(points: [Point]) -> Team {
  team = mill_creek()
  for point in points { report(team, point) }
  team
}

// The holes with finds in Site 1, in Site 2 and so on, each from the south-west.
fn numbered(team: Team) -> List<List<Point>> {
  sites_in(team.dee.send(Server.boards.pooled(team.project)).survey())
    .map(site => site.finds.sorted_by(point => (point.north, point.east)))
}

// Where the map writes a site's name, in metres from the north-west corner.
fn place_of(tab: BrowserTab, name: Str) -> (Text?, Text?) {
  label = css(".site-name", text: name)
  (tab.attribute(label, "x"), tab.attribute(label, "y"))
}

test "a corrected count swaps no numbers on the cards or the map, even after a restart" {
  play(() => {
    team = finds_at([a, b, at(480, 490)])
    correct(team, a, count: 12)
    for is_restarted in [false, true] {
      if is_restarted {
        kill()
        start([])
      }

      tab = team.ann.open_tab(team.address())
      expect tab.texts(css(".site h2")) == ["Site 1", "Site 2"]
      expect tab.texts(css(".site p")) == [
        "2 holes with finds · 10 m N–S by 20 m E–W · over 12 finds",
        "1 hole with finds · 10 m N–S by 10 m E–W",
      ]

      expect place_of(tab, "Site 1") == (some("17.5"), some("54.5"))
      expect place_of(tab, "Site 2") == (some("57.5"), some("14.5"))
      tab.close()
    }
  })
}

test "a count can be corrected again and again, and the log keeps each report's own time" {
  play(() => {
    team = finds_at([a, b])
    for count in [5, 7] { correct(team, a, count: count) }
    expect numbered(team) == [[a], [b]]
    expect team.ann.open_tab(team.address()).texts(css(".site p"))[0].ends_with("· 7 finds")

    lines = team.ann.send(Server.log.lines(team.project))
    expect lines.map(line => (line.at - lines[0].at).ms() / 60_000) == [0, 1, 2, 4]
  })
}

test "finds that replace another kind of result are found when they're accepted" {
  play(() => {
    team = mill_creek()
    report(team, a, outcome: each(:empty, :undiggable))
    report(team, a)
    report(team, b)
    expect numbered(team) == [[b]]
    decide_latest(team, a, :accepted)
    expect numbered(team) == [[b], [a]]
  })
}

test "a hole that's struck out is found afresh" {
  play(() => {
    team = finds_at([a, b])
    decide_latest(team, a, :struck_out)
    expect numbered(team) == [[b]]
    report(team, a)
    expect numbered(team) == [[b], [a]]
  })
}

test "moved finds are found afresh" {
  play(() => {
    team = finds_at([a, b])
    expect numbered(team) == [[a], [b]]
    _ = team.dee.send(team.move(a, at(480, 490)))
    expect numbered(team) == [[b], [at(480, 490)]]
  })
}

test "a hole that was empty for a while is found afresh" {
  play(() => {
    team = finds_at([a, b])
    correct(team, a, outcome: :empty)
    correct(team, a)
    expect numbered(team) == [[b], [a]]
  })
}

test "sites that merge are numbered by the earliest found of their holes" {
  play(() => {
    c = at(480, 500)
    team = finds_at([a, b, c])
    expect numbered(team) == [[a], [b], [c]]
    correct(team, a)
    report(team, at(480, 490), outcome: :empty)
    expect numbered(team) == [[a, c], [b]]
  })
}

test "halving the spacing splits a site, and renumbers those that were found later" {
  play(() => {
    (west, east, apart) = (at(500, 500), at(500, 510), at(470, 470))
    team = finds_at([west, east, apart])
    expect numbered(team) == [[west, east], [apart]]

    _ = team.dee.send(team.new_plan(small_plan(spacing: 5)))
    expect numbered(team) == [[west], [east], [apart]]
    expect team.ann.open_tab(team.address()).texts(css(".site p"))
      == List.filled(3, "1 hole with finds · 5 m N–S by 5 m E–W")
  })
}

test "a practice project's sites, all found at once, keep their order from the south-west" {
  play(() => {
    team = practice_team()
    southern = [at(500, 590), at(510, 580), at(510, 590)]
    for point in southern { correct(team, point) }
    found = numbered(team)
    expect found.map(finds => finds.size) == [3, 12, 1]
    expect found[0] == southern and found[2] == [at(550, 610)]

    move_clock(-1h)
    report(team, at(500, 500))
    expect numbered(team) == found + [[at(500, 500)]]
  })
}

test "a rejected result isn't taken for the one that follows a striking out" {
  play(() => {
    team = finds_at([a, a])
    decide_latest(team, a, :rejected)
    team.dee.send(team.decision(a.north, a.east, 0, :struck_out))
    for point in [b, a] { report(team, point) }
    expect numbered(team) == [[b], [a]]
  })
}

// ## When the clock is no guide

test "a new site takes the next number after the clock is set back, and after a restart" {
  play(() => {
    team = mill_creek()
    team.dig([(520, 520, :finds)])
    move_clock(-30s)
    team.dig([(480, 480, :finds)])
    expect numbered(team) == [[b], [a]]

    move_clock(-1h)
    kill()
    start([])
    team.dig([(460, 520, :finds)])
    expect numbered(team) == [[b], [a], [at(460, 520)]]

    // The log still goes by each report's own time.
    lines = team.ann.send(Server.log.lines(team.project))
    expect lines[0].hole == "N460 E520" and (lines[2].at - lines[0].at).ms() / 60_000 == 60
  })
}

test "sites that are found within one millisecond are numbered as they were reported" {
  play(() => {
    team = mill_creek()
    move_clock(-30s)  // The store's time then stands still until the clock catches up.
    team.dig([(520, 520, :finds), (480, 480, :finds), (460, 520, :finds)])
    lines = team.ann.send(Server.log.lines(team.project))
    expect lines.all(line => line.at == lines[0].at)
    expect numbered(team) == [[b], [a], [at(460, 520)]]
  })
}

test "finds that are accepted after the clock is set back take the next number too" {
  play(() => {
    team = mill_creek()
    team.dig([(480, 480, :empty), (480, 480, :finds), (520, 520, :finds)])
    move_clock(-1h)
    decide_latest(team, a, :accepted)
    expect numbered(team) == [[b], [a]]
  })
}

test "of three sites that are reported at once, each keeps the number that its digger first saw" {
  play(() => {
    team = mill_creek()
    simulate(only: [], () => {
      (people, places) = ([copy team.ann, copy team.bo, copy team.dee], [b, a, at(460, 520)])
      first_seen = tasks.map_index(3, i => {
        _ = people[i].send(team.report(places[i].north, places[i].east, :finds))
        numbered(team)
      })

      in_the_end = numbered(team)
      expect in_the_end.size == 3 and first_seen.all(seen => seen == in_the_end[..seen.size])
    })
  })
}
