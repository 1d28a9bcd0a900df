// Moving a result that was reported at the wrong flag.
import calls { Seen }
import tasks
import test_tabs { BrowserTab, css }
import server/scenarios { becomes_true, wait }
import ../share/finding { Finding }
import ../share/points { Metres, Point }
import ./fieldwork { Team, at, mill_creek, mill_creek_with_offsets }
import ./holes
import ./log
import ./main { play }
import ./on_screen { offered, tally }
import ./people { invited }
import ./projects
import ./review

with scenarios

const wrong = at(500, 500)
const right = at(500, 520)
const flakes = Finding { outcome: :finds, count: 4, depth_cm: 45, note: "Two flakes" }

// Ann reported her flakes at the wrong hole, a minute ago.
fn mistaken_team() -> Team {
  team = mill_creek_with_offsets()
  _ = team.ann.send(Server.holes.report(team.project, wrong, flakes))
  wait(1m)
  team
}

// Every report, such as "N500 E500 Ann: On the map", in the order of the holes.
fn logged(team: Team) -> List<Text> {
  team.bo.send(Server.log.lines(team.project))
    .map(it => "{it.hole} {it.digger}: {it.standing}")
    .sorted()
}

const unmoved: List<Text> = ["N500 E500 Ann: On the map"]
const moved: List<Text> = ["N500 E500 Ann: Struck out", "N500 E520 Dee: On the map"]

test "a moved result is the director's report at the right hole, and the wrong one is undug" {
  play(() => {
    team = mistaken_team()
    expect team.dee.send(team.move(wrong, right)) == :counts
    expect logged(team) == moved

    (left, arrived) = (team.history(500, 500).entries[0], team.history(500, 520).entries[0])
    expect left.finding == flakes and arrived.finding == flakes
    expect left.rulings.map(it => (it.director, it.reason, it.at))
      == [("Dee", "Moved to N500 E520", arrived.at)]
    expect arrived.at >= left.at + 1m
    expect team.bo.send(team.report(500, 500, :empty)) == :counts
  })
}

test "a result that's moved to a hole with a result waits there" {
  play(() => {
    team = mistaken_team()
    _ = team.bo.send(team.report(500, 520, each(:finds, :empty, :undiggable)))
    expect team.dee.send(team.move(wrong, right)) == :waiting
    expect logged(team)
      == ["N500 E500 Ann: Struck out", "N500 E520 Bo: On the map", "N500 E520 Dee: Waiting"]
  })
}

// ## Refusals

test "a move is refused if the right hole is the same one, off the grid or outside the limits" {
  play(() => {
    team = mistaken_team()
    for (to, reason) in [
      (wrong, "This result is already at N500 E500. Enter another hole."),
      (at(505, 500), "N505 E500 isn't on the project's grid."),
      (at(550, 500), "N550 E500 is outside the project limits."),
      (at(500, -90_000_000_000_000_000), "N500 E-90000000000000000 isn't on the project's grid."),
    ] {
      expect team.dee.send(team.move(wrong, to)) fails e and e.message == reason
    }

    expect logged(team) == unmoved
  })
}

test "a digger can't move a result, and nor can a director while the project is finished" {
  play(() => {
    team = mistaken_team()
    expect team.ann.send(team.move(wrong, right)) fails e and e.kind is :forbidden
    team.dee.send(Server.projects.set_finished(team.project, true))
    expect team.dee.send(team.move(wrong, right)) fails e
      and e.message == "This project is finished. A director has to reopen it first."
    expect logged(team) == unmoved
  })
}

test "a move is refused if the wrong hole has changed, or for as long as a result waits there" {
  play(() => {
    team = mistaken_team()
    stale = team.move(wrong, right)
    _ = team.bo.send(team.report(500, 500, :empty))
    expect team.dee.send(stale) fails e and e.message.contains("has changed since you saw it")
    expect team.dee.send(team.move(wrong, right)) fails e
      and e.message == "Accept or reject the waiting results for this hole first."
    expect team.record(500, 520).is_empty()

    team.dee.send(team.decision(500, 500, 1, :rejected))
    seen = Seen.of(team.history(500, 500).version)
    expect team.dee.send(Server.review.move(team.project, seen, each(1, 2), right)) fails e
      and e.message == "That isn't the result that counts for this hole."
    expect team.dee.send(team.move(wrong, right)) == :counts
  })
}

test "a move is refused sooner than lose an offset or a tick that a report there couldn't have" {
  play(() => {
    team = mill_creek_with_offsets()
    _ = team.ann.send(team.report_offset(500, 500, :empty, 2, :east))
    expect team.dee.send(team.move(wrong, at(500, 540))) fails e
      and e.message == "2 m east of N500 E540 is outside the project limits."
    expect logged(team) == unmoved

    team.dee.send(team.decision(500, 500, 0, :struck_out))
    _ = team.ann.send(team.report_no_room(470, 470))
    team.set_largest_offset(0)
    expect team.dee.send(team.move(at(470, 470), right)) fails e
      and e.message.starts_with("This project allows no offsets")
    expect logged(team) == ["N470 E470 Ann: On the map", "N500 E500 Ann: Struck out"]
  })
}

// ## Several people at once, and crashes

test "of two directors who move one result at once, only one does" {
  play(() => {
    team = mistaken_team()
    directors = [copy team.dee, invited("Eve", :director).0]
    simulate(only: [], () => {
      moves = [team.move(wrong, right), team.move(wrong, at(520, 500))]
      is_saved = tasks.map_index(2, i => directors[i].post_call(moves[i]).status() < 300)
      expect is_saved[0] != is_saved[1]
      expect logged(team)
        == if is_saved[0] { moved } else { [moved[0], "N520 E500 Eve: On the map"] }
    })
  })
}

test "of a move and a report that reach the right hole at once, one counts and the other waits" {
  play(() => {
    team = mistaken_team()
    simulate(only: [], () => {
      (clients, sent) =
        ([copy team.dee, copy team.bo], [team.move(wrong, right), team.report(500, 520, :empty)])
      standings = tasks.map_index(2, i => clients[i].send(sent[i]).label)
      expect standings.sorted() == ["On the map", "Waiting"]
      expect logged(team)
        == [moved[0], "N500 E520 Bo: {standings[1]}", "N500 E520 Dee: {standings[0]}"]
    })
  })
}

test "whatever fails during a move, the result is at one hole, and sending it again moves it once" {
  play(() => {
    team = mistaken_team()
    (same_call, moving) = (team.dee.with_header("idempotency-key", "move"), team.move(wrong, right))
    _ = simulate(() => same_call.post_call(moving))
    reports = logged(team)
    expect reports == unmoved or reports == moved
    expect same_call.send(moving) == :counts
    expect logged(team) == moved
  })
}

// ## Through the page

fn begin_move(team: Team, from: Point) -> BrowserTab {
  tab = team.dee.open_tab(team.hole_address(from.north, from.east))
  tab.click("Move…")
  tab
}

fn move_to(tab: BrowserTab, north: Str, east: Str) {
  tab.type("North", north)
  tab.type("East", east)
  tab.click("Move it")
}

test "a director moves a result from the map, and the holes to dig go with it" with test_tabs {
  play(() => {
    team = mistaken_team()
    tab = begin_move(team, wrong)
    expect tab.count(css("dialog input")) == 2
    move_to(tab, "500", "520")
    expect tab.is_visible("The result for N500 E500 was moved to N500 E520, and is on the map.")
    expect tab.count(css("dialog")) == 0 and not tab.is_visible("Move…")
    expect tab.texts(css(".record .badge")) == ["Struck out"] and tab.is_visible("Report N500 E500")

    tab.click("Close")
    expect tally(tab) == "1 0 0 4"
    expect offered(tab) == ["N510 E520", "N500 E510", "N500 E530", "N490 E520"]
  })
}

test "a moved result closes a site, and releases whoever had taken its hole" with test_tabs {
  play(() => {
    team = mill_creek()
    team.dig_site(undug: [at(520, 500)])
    team.bo.send(team.take_hole(520, 500))
    team.dig([(520, 510, :empty)])
    field = team.ann.open_tab(team.address(), browser: "phone")
    expect tally(field) == "1 8 0 1"
    expect field.texts(css(".under-way li")) == ["Bo is digging N520 E500"]

    move_to(begin_move(team, at(520, 510)), "520", "500")
    expect becomes_true(5s, () => field.is_visible("Nothing is left to dig. Every site is closed."))
    expect tally(field) == "1 8 0 0"
    expect field.count(css(".under-way li")) == 0 and field.count(css(".digger")) == 0
  })
}

test "the message says so if a moved result has to wait" with test_tabs {
  play(() => {
    team = mistaken_team()
    team.dig([(500, 520, :empty)])
    tab = begin_move(team, wrong)
    move_to(tab, "500", "520")
    expect tab.is_visible(
      "The result for N500 E500 was moved to N500 E520. That hole already had a result, so this one is waiting under Review."
    )
  })
}

test "a refused move gives its reason, and what was typed stays to be corrected" with test_tabs {
  play(() => {
    team = mistaken_team()
    tab = begin_move(team, wrong)
    for (north, reason) in [
      ("500", "already at N500 E500"),
      ("505", "isn't on the project's grid"),
      ("550", "is outside the project limits"),
    ] {
      move_to(tab, north, "500")
      expect tab.has_text(css("dialog .form-error"), reason)
      expect tab.value("North") == north and tab.value("East") == "500"
    }

    expect logged(team) == unmoved
    tab.type("North", "540")
    tab.click("Move it")
    expect logged(team) == [moved[0], "N540 E500 Dee: On the map"]
  })
}

fn offers(tab: BrowserTab) -> (Bool, Bool) {
  (tab.is_visible("Move…"), tab.is_visible("Strike out…"))
}

test "a move is offered just where striking out is" with test_tabs {
  play(() => {
    team = mistaken_team()
    team.dig([(470, 470, :empty), (470, 470, :finds)])
    expect offers(team.ann.open_tab(team.hole_address(500, 500), browser: "phone"))
      == (false, false)

    tab = team.dee.open_tab(team.hole_address(470, 470))
    expect offers(tab) == (false, false)
    tab.click("Reject it")
    expect offers(tab) == (true, true)
    team.dee.send(Server.projects.set_finished(team.project, true))
    expect becomes_true(5s, () => offers(tab) == (false, false))
  })
}

test "a move that was begun before a second result came has to wait for its decision"
    with test_tabs {
  play(() => {
    team = mistaken_team()
    tab = begin_move(team, wrong)
    _ = team.bo.send(team.report(500, 500, :empty))
    wait(5s)
    move_to(tab, "500", "520")
    expect tab.has_text(css("dialog"), "has changed since")
    tab.click("Move it")
    expect tab.has_text(css("dialog"), "Accept or reject the waiting results for this hole first.")
    expect tab.value("East") == "520" and team.record(500, 520).is_empty()

    tab.click("Cancel")
    tab.click("Reject it")
    tab.click("Move…")
    move_to(tab, "500", "520")
    expect team.record(500, 520) == ["Dee: Finds, On the map"]
  })
}

test "what was typed for one hole's move isn't offered for another's" with test_tabs {
  play(() => {
    team = mistaken_team()
    team.dig([(470, 470, :empty)])
    tab = begin_move(team, wrong)
    tab.type("North", "510")
    if each(false, true) { tab.click("Cancel") }
    tab.visit(team.hole_address(470, 470))
    tab.click("Move…")
    expect tab.value("North") == ""
  })
}

test "a bad connection doesn't move a result twice, or hide that it was moved" with test_tabs {
  play(() => {
    team = mistaken_team()
    tab = begin_move(team, wrong)
    tab.set_network(:lost_reply(1))
    move_to(tab, "500", "520")
    expect becomes_true(30s, () => tab.has_text(css("body"), "was moved to N500 E520"))
    expect logged(team) == moved
  })
}
