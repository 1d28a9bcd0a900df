// Holes that are dug a little way from their grid points, beside an obstacle.
import test_tabs { css }
import server/scenarios { becomes_true, wait }
import ../share/points { Direction, Metres }
import ./fieldwork { at, mill_creek, mill_creek_with_offsets, practice_team }
import ./main { play }
import ./on_screen { drawn_as, offered, statuses, tally }

with scenarios, test_tabs

// ## What to dig

test "an offset at a hole with no result counts at once, and closes a site" {
  play(() => {
    team = mill_creek_with_offsets()
    team.dig_site(undug: [at(510, 500), at(520, 500)])
    expect team.ann.send(team.report_offset(510, 500, :empty, 2, :east)) == :counts
    expect team.ann.send(team.report(520, 500, :empty)) == :counts
    tab = team.bo.open_tab(team.address(), browser: "phone")
    expect statuses(tab) == ["Closed"] and tally(tab) == "1 8 0 0"
  })
}

test "once there's no room for an offset, a site can't be closed, even with a larger one" {
  play(() => {
    (team, is_ticked_at_first) = (mill_creek_with_offsets(), each(false, true))
    team.dig_site(undug: [at(510, 500), at(520, 500)])
    if not is_ticked_at_first { team.dig([(510, 500, :undiggable)]) }
    expect team.ann.send(team.report_no_room(510, 500))
      == if is_ticked_at_first { :counts } else { :waiting }
    tab = team.bo.open_tab(team.address(), browser: "phone")
    if not is_ticked_at_first {
      expect statuses(tab) == ["Open: more to dig"]
      office = team.dee.open_tab(team.address("/review"))
      expect office.texts(css("figcaption")) == [
        "With this result: 1 site, 1 open, 1 to dig",
        "With this result: 1 site, 1 open, 0 to dig",
      ]
      office.click("Use this result")
    }

    for largest in [4, 0] {
      wait(5s)
      expect statuses(tab) == ["Open: can't be closed"] and tally(tab) == "1 6 1 0"
      team.set_largest_offset(Metres.units(largest * 10))
    }

    wait(5s)
    expect tab.texts(css(".site li")) == ["N500 E500, north: meets an undiggable hole"]
  })
}

test "finds at an offset join two sites by their grid point, until they're struck out" {
  play(() => {
    team = mill_creek_with_offsets()
    team.dig([(500, 490, :finds), (500, 510, :finds), (500, 500, :undiggable)])
    tab = team.bo.open_tab(team.address(), browser: "phone")
    expect tab.texts(css(".site h2")) == ["Site 1", "Site 2"] and tally(tab) == "2 0 1 7"
    expect offered(tab).count(it => it.starts_with("N500 E500")) == 1

    expect team.ann.send(team.report_offset(500, 500, :finds, 2, :north)) == :waiting
    team.dee.send(team.decision(500, 500, 1, :accepted))
    expect becomes_true(5s, () => tally(tab) == "3 0 0 8")
    expect tab.texts(css(".site h2")) == ["Site 1"]
    expect tab.texts(css(".site p")) == ["3 holes with finds · 10 m N–S by 30 m E–W"]

    team.dee.send(team.decision(500, 500, 1, :struck_out))
    expect becomes_true(5s, () => tally(tab) == "2 0 0 7")
    expect tab.texts(css(".site h2")) == ["Site 1", "Site 2"]
    expect offered(tab).has("N500 E500") and tab.is_visible("N500 E500: Dig next")
  })
}

// ## The map

test "an offset result is drawn at its grid point, and points to where it was dug" {
  play(() => {
    (team, direction) = (mill_creek_with_offsets(), each(Direction.all))
    _ = team.ann.send(team.report_offset(510, 500, :empty, 2, direction))
    team.dig([(520, 500, :empty)])
    tab = team.bo.open_tab(team.address(), browser: "phone")
    expect tab.attribute("N510 E500: Empty, 2 m {direction.name}", "transform")
      == "translate(40 30)"
    expect tab.count(css(".hole .pointer")) == 1

    // The pointer is clear of the symbol, on the side that it names.
    (symbol, pointer) = (
      tab.bounding_box(css(".hole:has(.pointer) .hollow")),
      tab.bounding_box(css(".hole .pointer")),
    )
    sides = [
      pointer.y + pointer.height < symbol.y,
      pointer.x > symbol.x + symbol.width,
      pointer.y > symbol.y + symbol.height,
      pointer.x + pointer.width < symbol.x,
    ]
    expect sides.count(it => it) == 1 and sides[Int(direction)]
  })
}

test "a hole that's asked for as an offset has its own mark, on the map and in a preview" {
  play(() => {
    team = mill_creek_with_offsets()
    team.dig_site(undug: [at(510, 500), at(520, 500)])
    team.dig([(510, 500, :undiggable), (460, 460, :undiggable)])
    tab = team.bo.open_tab(team.address(), browser: "phone")
    expect drawn_as(tab, "Dig an offset") == ["N510 E500"] and tab.count(css(".hole .offset")) == 1
    expect drawn_as(tab, "Can't dig") == ["N460 E460"] and drawn_as(tab, "Dig next").is_empty()

    _ = team.bo.send(team.report_offset(510, 500, :empty, 1.5, :west))
    expect becomes_true(5s, () => tab.is_visible("N510 E500: Dig an offset, second result waiting"))
    expect tab.count(css(".hole .pointer")) == 0

    tab.visit(team.address("/review"))
    for (standing, marks) in [("counts", [1, 0]), ("waiting", [0, 1])] {
      expect ["offset", "pointer"].map(mark => tab.count(css(".{standing} figure .{mark}")))
        == marks
    }
  })
}

test "the legend explains both marks, where offsets are allowed" {
  play(() => {
    team = mill_creek()
    tab = team.bo.open_tab(team.address(), browser: "phone")
    before = tab.texts(css(".legend li"))
    team.set_largest_offset(3)
    wait(5s)
    expect tab.texts(css(".legend li")).filter(it => not before.has(it))
      == ["Dig an offset", "Offset, dug this way"]
    expect tab.count(css(".legend .offset")) == 1 and tab.count(css(".legend .pointer")) == 1
  })
}

// ## A practice project

test "a practice project gains two offsets once they're allowed" {
  play(() => {
    team = practice_team()
    tab = team.bo.open_tab(team.address(), browser: "phone")
    sizes = tab.texts(css(".site p"))
    expect tally(tab) == "16 31 2 11"

    team.set_largest_offset(3)
    expect becomes_true(5s, () => tally(tab) == "16 31 2 13")
    expect offered(tab).filter(it => it.ends_with("offset"))
      == ["N540 E550 offset", "N500 E600 offset"]
    expect tab.texts(css(".site p")) == sizes
    expect statuses(tab) == ["Open: more to dig", "Open: more to dig", "Closed"]
    expect tab.texts(css(`[aria-label="Site 1"] li`)).sorted()
      == ["N500 E590, south: meets the project limit", "N510 E580, south: meets the project limit"]
  })
}
