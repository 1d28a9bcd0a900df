// Holes that are dug a little way from their grid points, beside an obstacle.
import tasks
import test_tabs { css }
import server/scenarios { becomes_true, wait }
import ../share/points { Direction, Metres }
import ./digging
import ./fieldwork { at, mill_creek, mill_creek_with_offsets, practice_team }
import ./log
import ./main { play }
import ./on_screen { drawn_as, fill_in_offset, offered, statuses, tally }

with scenarios, test_tabs

// ## The form

// ## What to dig

test "an offset at a hole with no result counts at once, and closes a site" {
  play(() => {
    team = mill_creek_with_offsets()
    team.dig_site(undug: [at(510, 500), at(520, 500)])
    expect team.ann.send(team.report_offset(510, 500, :empty, 2, :east)) == :counts
    expect team.ann.send(team.report(520, 500, :empty)) == :counts
    tab = team.bo.open_tab(team.address(), browser: "phone")
    expect statuses(tab) == ["Closed"] and tally(tab) == "1 8 0 0"
  })
}

test "once there's no room for an offset, a site can't be closed, even with a larger one" {
  play(() => {
    (team, is_ticked_at_first) = (mill_creek_with_offsets(), each(false, true))
    team.dig_site(undug: [at(510, 500), at(520, 500)])
    if not is_ticked_at_first { team.dig([(510, 500, :undiggable)]) }
    expect team.ann.send(team.report_no_room(510, 500))
      == if is_ticked_at_first { :counts } else { :waiting }
    tab = team.bo.open_tab(team.address(), browser: "phone")
    if not is_ticked_at_first {
      expect statuses(tab) == ["Open: more to dig"]
      office = team.dee.open_tab(team.address("/review"))
      expect office.texts(css("figcaption")) == [
        "With this result: 1 site, 1 open, 1 to dig",
        "With this result: 1 site, 1 open, 0 to dig",
      ]
      office.click("Use this result")
    }

    for largest in [4, 0] {
      wait(5s)
      expect statuses(tab) == ["Open: can't be closed"] and tally(tab) == "1 6 1 0"
      team.set_largest_offset(Metres.units(largest * 10))
    }

    wait(5s)
    expect tab.texts(css(".site li")) == ["N500 E500, north: meets an undiggable hole"]
  })
}

test "finds at an offset join two sites by their grid point, until they're struck out" {
  play(() => {
    team = mill_creek_with_offsets()
    team.dig([(500, 490, :finds), (500, 510, :finds), (500, 500, :undiggable)])
    tab = team.bo.open_tab(team.address(), browser: "phone")
    expect tab.texts(css(".site h2")) == ["Site 1", "Site 2"] and tally(tab) == "2 0 1 7"
    expect offered(tab).count(it => it.starts_with("N500 E500")) == 1

    expect team.ann.send(team.report_offset(500, 500, :finds, 2, :north)) == :waiting
    team.dee.send(team.decision(500, 500, 1, :accepted))
    expect becomes_true(5s, () => tally(tab) == "3 0 0 8")
    expect tab.texts(css(".site h2")) == ["Site 1"]
    expect tab.texts(css(".site p")) == ["3 holes with finds · 10 m N–S by 30 m E–W"]

    team.dee.send(team.decision(500, 500, 1, :struck_out))
    expect becomes_true(5s, () => tally(tab) == "2 0 0 7")
    expect tab.texts(css(".site h2")) == ["Site 1", "Site 2"]
    expect offered(tab).has("N500 E500") and tab.is_visible("N500 E500: Dig next")
  })
}

// ## Taking an offset

test "an offset is offered, taken and reported, and then waits for a director" {
  play(() => {
    team = mill_creek_with_offsets()
    team.dig_site(undug: [at(510, 500), at(520, 500)])
    team.dig([(510, 500, :undiggable), (460, 460, :undiggable)])
    (tab, other) =
      (team.bo.open_tab(team.address(), browser: "phone"), team.ann.open_tab(team.address()))
    expect statuses(tab) == ["Open: more to dig"] and tally(tab) == "1 6 2 1"
    expect offered(tab) == ["N510 E500 offset"]
    expect drawn_as(tab, "Likely after that") == ["N520 E500"]
    expect team.ann.send(team.take_hole(460, 460)) fails e
      and e.message == "N460 E460 has already been reported."

    tab.click("N510 E500 offset")
    expect tab.texts(css(".why")) == [
      "An offset here would test the north side of N500 E500. It may be up to 3 m north, east, south or west, inside the limits.",
    ]
    tab.click("I'll dig this one")
    expect becomes_true(5s, () => offered(other).is_empty())
    expect other.texts(css(".under-way li")) == ["Bo is digging N510 E500 at an offset"]

    fill_in_offset(tab, "Empty", "1.5", "west")
    tab.click("Report N510 E500")
    expect team.record(510, 500) == ["Ann: Can't dig, On the map", "Bo: Empty, Waiting"]
    expect tally(tab) == "1 6 2 1" and offered(tab).is_empty()
    expect tab.texts(css(".under-way li")) == ["N510 E500 is waiting for a director"]
    expect team.ann.send(team.take_hole(510, 500)) fails e
      and e.message == "N510 E500 has a result that's waiting for a director."
    wait(5s)
    other.click("N510 E500")
    expect other.has_text(css(".who"), "waiting for a director")
    expect not other.is_visible("I'll dig this one")

    if each(false, true) {
      team.dee.send(team.decision(510, 500, 1, :rejected))
      expect becomes_true(5s, () => offered(tab) == ["N510 E500 offset"])
      team.ann.send(team.take_hole(510, 500))
    } else {
      team.dee.send(team.decision(510, 500, 1, :accepted))
      expect becomes_true(5s, () => offered(tab) == ["N520 E500"]) and tally(tab) == "1 7 1 1"
      team.dig([(520, 500, :empty)])
      expect becomes_true(5s, () => statuses(tab) == ["Closed"])
    }

    expect team.dee.send(Server.log.lines(team.project))
        .filter(line => line.hole == "N510 E500")
        .map(line => (line.outcome, line.offset))
      == [("Can't dig", ""), ("Empty", "1.5 m west")]
  })
}

test "of two people who take one offset at once, one gets it" {
  play(() => {
    team = mill_creek_with_offsets()
    team.dig_site(undug: [at(510, 500), at(520, 500)])
    team.dig([(510, 500, :empty), (520, 500, :undiggable)])
    simulate(only: [], () => {
      diggers = [copy team.ann, copy team.bo]
      replies = tasks.map_index(2, i => diggers[i].post_call(team.take_hole(520, 500)))
      expect replies.count(it => it.status() < 300) == 1
      expect replies.count(it => it.contains("is already digging N520 E500")) == 1
    })
  })
}

test "nobody is left digging an offset that's no longer asked for" {
  play(() => {
    team = mill_creek_with_offsets()
    team.dig_site(undug: [at(510, 500), at(520, 500)])
    team.dig([(510, 500, :undiggable)])
    team.bo.send(team.take_hole(510, 500))
    expect team.dee.send(Server.digging.list(team.project)).size == 1
    if each(false, true) {
      team.set_largest_offset(0)
    } else {
      team.dee.send(team.decision(500, 500, 0, :struck_out))
    }

    expect team.dee.send(Server.digging.list(team.project)).is_empty()
    expect team.bo.send(team.take_hole(510, 500)) fails e
      and e.message.contains("already been reported")
    tab = team.bo.open_tab(team.hole_address(510, 500), browser: "phone")
    expect tab.count(css(".why")) == 0 and tab.is_visible("Report a second result")
  })
}

// ## The map

test "an offset result is drawn at its grid point, and points to where it was dug" {
  play(() => {
    (team, direction) = (mill_creek_with_offsets(), each(Direction.all))
    _ = team.ann.send(team.report_offset(510, 500, :empty, 2, direction))
    team.dig([(520, 500, :empty)])
    tab = team.bo.open_tab(team.address(), browser: "phone")
    expect tab.attribute("N510 E500: Empty, 2 m {direction.name}", "transform")
      == "translate(40 30)"
    expect tab.count(css(".hole .pointer")) == 1

    // The pointer is clear of the symbol, on the side that it names.
    (symbol, pointer) = (
      tab.bounding_box(css(".hole:has(.pointer) .hollow")),
      tab.bounding_box(css(".hole .pointer")),
    )
    sides = [
      pointer.y + pointer.height < symbol.y,
      pointer.x > symbol.x + symbol.width,
      pointer.y > symbol.y + symbol.height,
      pointer.x + pointer.width < symbol.x,
    ]
    expect sides.count(it => it) == 1 and sides[Int(direction)]
  })
}

test "a hole that's asked for as an offset has its own mark, on the map and in a preview" {
  play(() => {
    team = mill_creek_with_offsets()
    team.dig_site(undug: [at(510, 500), at(520, 500)])
    team.dig([(510, 500, :undiggable), (460, 460, :undiggable)])
    tab = team.bo.open_tab(team.address(), browser: "phone")
    expect drawn_as(tab, "Dig an offset") == ["N510 E500"] and tab.count(css(".hole .offset")) == 1
    expect drawn_as(tab, "Can't dig") == ["N460 E460"] and drawn_as(tab, "Dig next").is_empty()

    _ = team.bo.send(team.report_offset(510, 500, :empty, 1.5, :west))
    expect becomes_true(5s, () => tab.is_visible("N510 E500: Dig an offset, second result waiting"))
    expect tab.count(css(".hole .pointer")) == 0

    tab.visit(team.address("/review"))
    for (standing, marks) in [("counts", [1, 0]), ("waiting", [0, 1])] {
      expect ["offset", "pointer"].map(mark => tab.count(css(".{standing} figure .{mark}")))
        == marks
    }
  })
}

test "the legend explains both marks, where offsets are allowed" {
  play(() => {
    team = mill_creek()
    tab = team.bo.open_tab(team.address(), browser: "phone")
    before = tab.texts(css(".legend li"))
    team.set_largest_offset(3)
    wait(5s)
    expect tab.texts(css(".legend li")).filter(it => not before.has(it))
      == ["Dig an offset", "Offset, dug this way"]
    expect tab.count(css(".legend .offset")) == 1 and tab.count(css(".legend .pointer")) == 1
  })
}

// ## A practice project

test "a practice project gains two offsets once they're allowed" {
  play(() => {
    team = practice_team()
    tab = team.bo.open_tab(team.address(), browser: "phone")
    sizes = tab.texts(css(".site p"))
    expect tally(tab) == "16 31 2 11"

    team.set_largest_offset(3)
    expect becomes_true(5s, () => tally(tab) == "16 31 2 13")
    expect offered(tab).filter(it => it.ends_with("offset"))
      == ["N540 E550 offset", "N500 E600 offset"]
    expect tab.texts(css(".site p")) == sizes
    expect statuses(tab) == ["Open: more to dig", "Open: more to dig", "Closed"]
    expect tab.texts(css(`[aria-label="Site 1"] li`)).sorted()
      == ["N500 E590, south: meets the project limit", "N510 E580, south: meets the project limit"]
  })
}
