// Setting a project's grid, limits and largest offset. corners.tests has changes that are left
// unsaved.
import tasks
import test_tabs { css }
import server/scenarios { becomes_true, wait }
import ./account { signed_in }
import ./fieldwork { mill_creek, mill_creek_with_offsets, small_plan }
import ./main { play }
import ./on_screen { offered }
import ./practice
import ./projects

with scenarios, test_tabs

// ## The grid and the limits

test "a director starts a project with a corner cut off, and sees it as they type" {
  play(() => {
    tab = signed_in("admin").open_tab("/")
    tab.click("New project")
    expect tab.texts(css("figcaption")) == ["121 points of the grid inside the limits"]

    tab.type("Project name", "Route 9")
    tab.type("Spacing", "50")
    tab.click("Add a corner after 2")
    expect tab.value("Corner 3 east") == "550.0"
    tab.type("Corner 4 north", "550")
    expect tab.texts(css("figcaption")) == ["8 points of the grid inside the limits"]

    tab.type("Corner 1 east", "700")
    tab.click("Start the project")
    expect tab.has_text(css(".form-error"), "The limits cross or touch themselves.")
    tab.type("Corner 1 east", "500")
    tab.click("Start the project")
    expect tab.texts(css("h1")) == ["Route 9"] and tab.count(css(".hole")) == 8
  })
}

test "a corner can be added between two huge ones, though they can't be saved" {
  play(() => {
    tab = signed_in("admin").open_tab("/new-project")
    tab.type("Project name", "Route 9")
    for corner in [1, 2] { tab.type("Corner {corner} north", "900000000000000000") }
    tab.click("Add a corner after 1")
    expect tab.count(css(".corners li")) == 5

    tab.click("Start the project")
    expect tab.has_text(css(".form-error"), "more than 10,000,000 metres from zero")
  })
}

// The ends of what a field can hold, on the server and in a browser, and of what a plan may have.
const extremes: List<Text> = [
  "922337203685477580.7", "-922337203685477580.8", "900719925474099.1", "-900719925474099.1",
  "90000000000000000", "10000000", "-10000000", "99999999999999999999", "",
]

test "whatever numbers are typed in a plan, a corner can be added to each side" {
  set_time_limit(2m)
  play(() => {
    (tab, first) = (signed_in("admin").open_tab("/new-project"), each(0..extremes.size))
    (one, other) = (extremes[first], extremes[(first + 1) % extremes.size])
    for (field, typed) in [
      ("Datum", one),
      ("Corner 1", one),
      ("Corner 2", one),
      ("Corner 3", other),
    ] {
      for axis in ["north", "east"] { tab.type("{field} {axis}", typed) }
    }

    for corner in reverse 1..=4 { tab.click("Add a corner after {corner}") }
    expect tab.count(css(".corners li")) == 8
    expect ["", "{one}", "{one}.0"].has(tab.value("Corner 2 north"))
  })
}

test "a double click removes one corner, and not the next as well" {
  play(() => {
    tab = signed_in("admin").open_tab("/new-project")
    for corner in [2, 1] { tab.click("Add a corner after {corner}") }
    tab.double_click("Remove corner 2")
    expect tab.count(css(".corners li")) == 5
    expect tab.texts(css("figcaption")) == ["121 points of the grid inside the limits"]

    // A later press removes the next corner, and the keyboard keeps its place.
    wait(1s)
    tab.press_in("Remove corner 2", "enter")
    expect tab.count(css(".corners li")) == 4 and tab.is_focused(css(".corners li:nth-child(2)"))
  })
}

test "a change of plan can't leave a result out, and only a director can make one" {
  play(() => {
    team = mill_creek()
    team.dig([(480, 500, :finds)])
    expect team.dee.send(team.new_plan(small_plan(south: 490))) fails e
      and e.message == "N480 E500 has a result, and this would leave it outside the limits."
    expect team.dee.send(team.new_plan(small_plan(spacing: 15))) fails e
      and e.message.contains("off the grid")
    expect team.ann.send(team.new_plan(small_plan(south: 480, spacing: 5))) fails e
      and e.kind is :forbidden

    _ = team.dee.send(team.new_plan(small_plan(south: 480, spacing: 5)))
    expect team.ann.send(team.report(485, 500, :empty)) == :counts
    expect team.ann.send(team.report(470, 500, :empty)) fails e and e.message.contains("outside")
  })
}

test "the limits may be drawn in past a hole once its result is struck out" {
  play(() => {
    team = mill_creek()
    team.dig([(480, 500, :finds)])
    team.dee.send(team.decision(480, 500, 0, :struck_out))
    expect team.dee.send(team.new_plan(small_plan(south: 490))).plan.bounds().south == 490
    expect team.record(480, 500) == ["Ann: Finds, Struck out"]
  })
}

test "a change of plan is refused if a crew couldn't work to it" {
  play(() => {
    team = mill_creek()
    expect team.dee.send(team.new_plan(small_plan(south: 540))) fails e
      and e.message.contains("cross or touch")
    expect team.dee.send(team.new_plan(small_plan(spacing: 0.5))) fails e
      and e.message.contains("10,000 grid points")
  })
}

test "widening the limits turns a blocked edge into holes to dig" {
  play(() => {
    team = mill_creek()
    team.dig([(460, 500, :finds)])
    field = team.ann.open_tab(team.address(), browser: "phone")
    expect field.texts(css(".site li")) == ["N460 E500, south: meets the project limit"]
    expect not field.is_visible("Setup")

    office = team.dee.open_tab(team.address())
    office.click("Setup")
    office.type("Corner 1 north", "440")
    office.type("Corner 4 north", "440")
    office.click("Save")
    expect becomes_true(5s, () => offered(field).has("N450 E500"))
    expect field.count(css(".site li")) == 0
  })
}

test "a director's save doesn't undo another's" {
  play(() => {
    team = mill_creek()
    behind = team.new_plan(small_plan(south: 470))
    _ = team.dee.send(team.new_plan(small_plan(south: 440)))
    expect team.dee.send(behind) fails e and e.code == "changed_elsewhere"
  })
}

// ## The largest offset

test "new and practice projects start with no offsets" {
  play(() => {
    director = signed_in("admin")
    tab = director.open_tab("/new-project")
    tab.type("Project name", "Route 9")
    tab.click("Start the project")
    _ = director.send(Server.practice.create())
    expect director.send(Server.projects.list()).map(it => it.board?.plan.largest_offset == 0)
      == [true, true]
  })
}

test "a director sets the largest offset, to less than half the spacing" {
  play(() => {
    team = mill_creek()
    tab = team.dee.open_tab(team.address("/setup"))
    tab.type("Largest offset", "-1")
    tab.click("Save")
    expect tab.is_visible("Enter a distance in metres, or 0 for no offsets.")
    tab.type("Largest offset", "5")
    tab.click("Save")
    expect tab.has_text(css(".form-error"), "less than half the spacing")
    expect team.plan().largest_offset == 0

    tab.type("Largest offset", "4.9")
    tab.click("Save")
    expect team.plan().largest_offset == 4.9
  })
}

test "a change of setup can't leave out an offset that waits or counts" {
  play(() => {
    (team, is_accepted) = (mill_creek_with_offsets(), each(false, true))
    team.dig([(510, 500, :undiggable)])
    expect team.bo.send(team.report_offset(510, 500, :empty, 3, :east)) == :waiting
    if is_accepted { team.dee.send(team.decision(510, 500, 1, :accepted)) }

    (wanted, where_to) = each(
      (small_plan(largest_offset: 2.9), "beyond the largest offset"),
      (small_plan(east: 502, largest_offset: 3), "outside the limits"),
      (small_plan(spacing: 5, largest_offset: 2.4), "beyond the largest offset"),
    )
    expect team.dee.send(team.new_plan(wanted)) fails e
      and e.message == "N510 E500 has a result from 3 m east, and this would leave it {where_to}."
    _ = team.dee.send(team.new_plan(small_plan(east: 503, largest_offset: 3)))

    if not is_accepted {
      team.dee.send(team.decision(510, 500, 1, :rejected))
    } else if each(false, true) {
      team.dee.send(team.decision(510, 500, 1, :struck_out))
    } else {
      team.dig([(510, 500, :finds)])
      team.dee.send(team.decision(510, 500, 2, :accepted))
    }

    expect team.dee.send(team.new_plan(wanted)).plan == wanted
  })
}

test "a director is warned of a waiting offset as they type" {
  play(() => {
    team = mill_creek_with_offsets()
    team.dig([(510, 500, :undiggable)])
    _ = team.bo.send(team.report_offset(510, 500, :empty, 3, :east))
    tab = team.dee.open_tab(team.address("/setup"))
    tab.type("Largest offset", "2.9")
    expect tab.has_text(css("figure .alert"), "N510 E500 has a result from 3 m east")
  })
}

test "of an offset and a setup that would leave it out, sent at once, just one is saved" {
  play(() => {
    team = mill_creek_with_offsets()
    simulate(only: [], () => {
      (report, change) = (
        team.report_offset(510, 500, :empty, 3, :east),
        team.new_plan(small_plan(largest_offset: 2)),
      )
      statuses = tasks.map_index(2, i => {
        (if i == 0 { team.ann.post_call(report) } else { team.dee.post_call(change) }).status()
      })

      expect statuses.count(it => it < 300) == 1 and statuses.all(it => it < 500)
      expect team.record(510, 500).size == if statuses[0] < 300 { 1 } else { 0 }
    })
  })
}
