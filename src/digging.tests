// Taking a hole or an offset, and each way that a dig ends.
import random
import tasks
import test_tabs { css }
import server/scenarios { becomes_true, kill, start, wait }
import ../share/finding { Outcome }
import ./crews
import ./fieldwork { Team, at, mill_creek, mill_creek_with_offsets, small_plan }
import ./hole { Verdict }
import ./log
import ./main { play }
import ./on_screen { drawn_as, fill_in_offset, offered, statuses, tally }
import ./people { id_of }
import ./projects

with scenarios

fn taken(team: Team) -> List<Text> {
  team.dee.send(Server.digging.list(team.project)).map(it => "{it.digger}: {it.point.label()}")
}

test "of two people who take one hole at once, one gets it, but either may report it" {
  play(() => {
    team = mill_creek()
    simulate(only: [], () => {
      diggers = [copy team.ann, copy team.bo]
      taking = team.take_hole(500, 500)
      replies = tasks.map_index(2, i => diggers[i].post_call(taking))
      loser =
        replies.find_where(it => it.contains("is already digging N500 E500")) else panic("both won")
      expect taken(team) == ["{["Bo", "Ann"][loser]}: N500 E500"]

      expect diggers[loser].send(team.report(500, 500, :empty)) == :counts
      expect taken(team).is_empty()
      expect team.ann.send(taking) fails e and e.message == "N500 E500 has already been reported."
    })
  })
}

test "a hole is free again when its digger takes another, leaves the crew, or takes two hours" {
  play(() => {
    team = mill_creek()
    team.ann.send(team.take_hole(500, 500))
    team.ann.send(team.take_hole(510, 500))
    team.ann.send(Server.digging.give_up(team.project, at(500, 500)))
    team.bo.send(team.take_hole(500, 500))
    expect taken(team).sorted() == ["Ann: N510 E500", "Bo: N500 E500"]

    team.dee.send(Server.crews.remove(team.project, id_of(team.dee, "Bo")))
    wait(119m)
    expect taken(team) == ["Ann: N510 E500"]
    wait(1m)
    expect taken(team).is_empty()
  })
}

test "nobody is shown digging on a finished project" {
  play(() => {
    team = mill_creek()
    team.ann.send(team.take_hole(500, 500))
    team.dee.send(Server.projects.set_finished(team.project, true))
    expect taken(team).is_empty()
  })
}

test "a hole that the limits leave out for a while is still its digger's afterward" {
  play(() => {
    team = mill_creek()
    team.bo.send(team.take_hole(540, 500))
    _ = team.dee.send(team.new_plan(small_plan(north: 530)))
    expect taken(team).is_empty()

    wait(1m)
    _ = team.dee.send(team.new_plan(small_plan()))
    expect taken(team) == ["Bo: N540 E500"]
    expect team.ann.send(team.take_hole(540, 500)) fails e
      and e.message == "Bo is already digging N540 E500."
  })
}

test "the rest of the crew sees who has taken a hole" with test_tabs {
  play(() => {
    team = mill_creek()
    team.dig([(460, 460, :finds)])
    address = team.address()
    (ann, bo) = (team.ann.open_tab(address), team.bo.open_tab(address, browser: "phone"))
    ann.click("N470 E460")
    ann.click("I'll dig this one")
    expect becomes_true(5s, () => offered(bo) == ["N460 E470"])
    expect bo.texts(css(".under-way li")) == ["Ann is digging N470 E460"]
    expect bo.texts(css(".digger text")) == ["A"]

    ann.click("Give it up")
    expect becomes_true(5s, () => offered(bo) == ["N470 E460", "N460 E470"])
  })
}

// ## Offsets

test "an offset is offered, taken and reported, and then waits for a director" with test_tabs {
  play(() => {
    team = mill_creek_with_offsets()
    team.dig_site(undug: [at(510, 500), at(520, 500)])
    team.dig([(510, 500, :undiggable), (460, 460, :undiggable)])
    (tab, other) =
      (team.bo.open_tab(team.address(), browser: "phone"), team.ann.open_tab(team.address()))
    expect statuses(tab) == ["Open: more to dig"] and tally(tab) == "1 6 2 1"
    expect offered(tab) == ["N510 E500 offset"]
    expect drawn_as(tab, "Likely after that") == ["N520 E500"]
    expect team.ann.send(team.take_hole(460, 460)) fails e
      and e.message == "N460 E460 has already been reported."

    tab.click("N510 E500 offset")
    expect tab.texts(css(".why")) == [
      "An offset here would test the north side of N500 E500. It may be up to 3 m north, east, south or west, inside the limits.",
    ]
    tab.click("I'll dig this one")
    expect becomes_true(5s, () => offered(other).is_empty())
    expect other.texts(css(".under-way li")) == ["Bo is digging N510 E500 at an offset"]

    fill_in_offset(tab, "Empty", "1.5", "west")
    tab.click("Report N510 E500")
    expect team.record(510, 500) == ["Ann: Can't dig, On the map", "Bo: Empty, Waiting"]
    expect tally(tab) == "1 6 2 1" and offered(tab).is_empty()
    expect tab.texts(css(".under-way li")) == ["N510 E500 is waiting for a director"]
    expect team.ann.send(team.take_hole(510, 500)) fails e
      and e.message == "N510 E500 has a result that's waiting for a director."
    wait(5s)
    other.click("N510 E500")
    expect other.has_text(css(".who"), "waiting for a director")
    expect not other.is_visible("I'll dig this one")

    if each(false, true) {
      team.dee.send(team.decision(510, 500, 1, :rejected))
      expect becomes_true(5s, () => offered(tab) == ["N510 E500 offset"])
      team.ann.send(team.take_hole(510, 500))
    } else {
      team.dee.send(team.decision(510, 500, 1, :accepted))
      expect becomes_true(5s, () => offered(tab) == ["N520 E500"]) and tally(tab) == "1 7 1 1"
      team.dig([(520, 500, :empty)])
      expect becomes_true(5s, () => statuses(tab) == ["Closed"])
    }

    expect team.dee.send(Server.log.lines(team.project))
        .filter(line => line.hole == "N510 E500")
        .map(line => (line.outcome, line.offset))
      == [("Can't dig", ""), ("Empty", "1.5 m west")]
  })
}

test "of two people who take one offset at once, one gets it" {
  play(() => {
    team = mill_creek_with_offsets()
    team.dig_site(undug: [at(510, 500), at(520, 500)])
    team.dig([(510, 500, :empty), (520, 500, :undiggable)])
    simulate(only: [], () => {
      diggers = [copy team.ann, copy team.bo]
      replies = tasks.map_index(2, i => diggers[i].post_call(team.take_hole(520, 500)))
      expect replies.count(it => it.status() < 300) == 1
      expect replies.count(it => it.contains("is already digging N520 E500")) == 1
    })
  })
}

test "nobody is left digging an offset that's no longer asked for" with test_tabs {
  play(() => {
    team = mill_creek_with_offsets()
    team.dig_site(undug: [at(510, 500), at(520, 500)])
    team.dig([(510, 500, :undiggable)])
    team.bo.send(team.take_hole(510, 500))
    expect team.dee.send(Server.digging.list(team.project)).size == 1
    if each(false, true) {
      team.set_largest_offset(0)
    } else {
      team.dee.send(team.decision(500, 500, 0, :struck_out))
    }

    expect team.dee.send(Server.digging.list(team.project)).is_empty()
    expect team.bo.send(team.take_hole(510, 500)) fails e
      and e.message.contains("already been reported")
    tab = team.bo.open_tab(team.hole_address(510, 500), browser: "phone")
    expect tab.count(css(".why")) == 0 and tab.is_visible("Report a second result")
  })
}

// The finds at N500 E500 meet an obstacle to the north, and Bo has taken the offset there.
fn with_offset_taken() -> Team {
  team = mill_creek_with_offsets()
  team.dig([(500, 500, :finds), (510, 500, :undiggable)])
  team.bo.send(team.take_hole(510, 500))
  expect taken(team) == ["Bo: N510 E500"]
  team
}

type Lapse = struck_out | moved | no_offsets | finished

test "a freed offset stays free when it's asked for again, even after a restart" with test_tabs {
  play(() => {
    (team, lapse) = (with_offset_taken(), each(Lapse.all))
    match lapse {
      :struck_out => team.dee.send(team.decision(500, 500, 0, :struck_out))
      :moved => _ = team.dee.send(team.move(at(500, 500), at(470, 470)))
      :no_offsets => team.set_largest_offset(0)
      :finished => team.dee.send(Server.projects.set_finished(team.project, true))
    }

    if each(false, true) {
      kill()
      start([])
    }

    wait(30m)
    match lapse {
      :struck_out => team.dig([(500, 500, :finds)])
      :moved => _ = team.dee.send(team.move(at(470, 470), at(500, 500)))
      :no_offsets => team.set_largest_offset(3)
      :finished => team.dee.send(Server.projects.set_finished(team.project, false))
    }

    expect taken(team).is_empty()
    tab = team.ann.open_tab(team.address())
    expect tab.count(css(".under-way li")) == 0
    tab.click("N510 E500 offset")
    tab.click("I'll dig this one")
    expect taken(team) == ["Ann: N510 E500"]
  })
}

test "striking out an offset's obstacle frees it, as a hole with no result" with test_tabs {
  play(() => {
    team = with_offset_taken()
    team.dee.send(team.decision(510, 500, 0, :struck_out))
    expect taken(team).is_empty()
    tab = team.ann.open_tab(team.address())
    expect offered(tab) == ["N510 E500", "N500 E490", "N500 E510", "N490 E500"]
    team.ann.send(team.take_hole(510, 500))
    expect taken(team) == ["Ann: N510 E500"]
  })
}

test "a move frees neither an offset that's still asked for, nor a hole with no result" {
  play(() => {
    team = with_offset_taken()
    team.ann.send(team.take_hole(500, 510))
    _ = team.dee.send(team.move(at(500, 500), at(520, 500)))
    expect taken(team).sorted() == ["Ann: N500 E510", "Bo: N510 E500"]
    expect team.ann.send(team.take_hole(510, 500)) fails e
      and e.message == "Bo is already digging N510 E500."
  })
}

// What a digger has taken, in a model that knows only what the map shows.
data Held { point: Point, is_offset: Bool }

// A column through that offset, so that a change at one hole often bears on another.
const column = [at(490, 500), at(500, 500), at(510, 500), at(520, 500), at(530, 500)]

// Makes any change to the holes or the project, and returns the hole that got a report, if one did.
fn change_anything(team: Team, edit rng: random.Rng) -> Point? {
  (point, other) = (column[rng.below(column.size)], column[rng.below(column.size)])
  entries = team.history(point.north, point.east).entries
  counted = entries.find_where(it => it.standing is :counts)
  if entries.find_where(it => it.standing is :waiting) is some(waiting) {
    verdict: Verdict = if rng.chance(0.5) { :accepted } else { :rejected }
    _ = team.dee.post_call(team.decision(point.north, point.east, waiting, verdict))
    return none
  }

  match (rng.below(10), counted) {
    (0..=1, some(number)) =>
      _ = team.dee.post_call(team.decision(point.north, point.east, number, :struck_out))
    (2..=3, some(_)) => if team.dee.post_call(team.move(point, other)).status() < 300 {
      return other
    }
    (4..=5, _) => {
      var plan = team.plan()
      plan.largest_offset = if rng.chance(0.3) { 0 } else { 2 }
      plan.grid.spacing = if rng.chance(0.3) { 5 } else { 10 }
      _ = team.dee.post_call(team.new_plan(plan))
    }
    (6, _) => _ = team.dee.post_call(Server.projects.set_finished(team.project, true))
    else => {
      report = team.report(point.north, point.east, Outcome.all[rng.below(3)])
      if team.ann.post_call(report).status() < 300 { return point }
    }
  }

  none
}

test "whatever changes, an offset is a digger's for just as long as it's been asked for" {
  set_time_limit(2m)
  play(() => {
    team = with_offset_taken()
    var rng = random.new(each(0..24)), held = Map<Text, Held>()
    held["Bo"] = Held { point: at(510, 500), is_offset: true }
    for _ in 0..100 {
      if team.dee.send(Server.projects.is_finished(team.project)) {
        team.dee.send(Server.projects.set_finished(team.project, false))
      } else if change_anything(team, edit rng) is some(reported) {
        held.retain((_, it) => it.point != reported)
      }

      is_finished = team.dee.send(Server.projects.is_finished(team.project))
      board = team.dee.send(Server.boards.pooled(team.project))
      survey = board.survey()
      offsets =
        survey.holes_to_dig().keys().filter(it => survey.results.has(it) and not is_finished)
      held.retain((_, it) => not it.is_offset or offsets.has(it.point))
      shown = if is_finished { [] } else { held.map((name, it) => "{name}: {it.point.label()}") }
      expect taken(team).sorted() == shown.sorted()

      // Someone who has no hole tries for one, and takes an offset if there is one.
      (name, digger) = if rng.chance(0.5) { ("Ann", copy team.ann) } else { ("Bo", copy team.bo) }
      if held.has(name) or rng.chance(0.5) { continue }
      point = rng.choice(offsets) else column[rng.below(column.size)]
      is_free = not is_finished
        and (offsets.has(point) or not survey.results.has(point))
        and not board.markers.any(it => it.point == point and it.has_waiting)
        and not held.any((_, it) => it.point == point)
      reply = digger.post_call(Server.digging.take_hole(team.project, point))
      expect (reply.status() < 300) == is_free
      if is_free { held[name] = Held { point, is_offset: offsets.has(point) } }
    }
  })
}
