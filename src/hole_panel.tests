// A hole's panel, and the form in it. unsent.tests has the reports that aren't sent at once.
import test_tabs { css, role }
import server/scenarios { becomes_true, wait }
import ../share/finding { Finding, Offset }
import ./fieldwork { mill_creek, mill_creek_with_offsets }
import ./main { play }
import ./on_screen { drawn_as, fill_in_offset, no_room_box, offset_box, send_form }

with scenarios, test_tabs

test "a hole's panel says why it's needed, or how each of its sides stands" {
  play(() => {
    team = mill_creek()
    team.dig([(530, 470, :finds), (540, 470, :empty), (530, 480, :undiggable), (520, 470, :empty)])
    tab = team.bo.open_tab(team.hole_address(510, 470))
    expect tab.texts(css(".why")) == ["Dig this next, to test the south side of N530 E470."]

    tab.click("N530 E470: Finds")
    expect tab.texts(css(".sides dd")) == [
      "Meets the project limit",
      "Meets an undiggable hole",
      "Needs a second empty hole",
      "Dig the next hole",
    ]
  })
}

test "a digger picks a hole on the map and reports it, and a mistake is explained" {
  play(() => {
    team = mill_creek()
    tab = team.ann.open_tab(team.address())
    tab.click("N510 E480: Not dug")
    tab.click(role(:radio, "Finds"))
    tab.type("Number of finds", "0")
    tab.type("Depth (cm)", "45")
    tab.type("Note", "Two flakes")
    tab.click("Report N510 E480")
    expect tab.is_visible("Enter a count from 1 to 9,999, or leave it blank.")

    tab.type("Number of finds", "2")
    tab.click("Report N510 E480")
    expect tab.is_visible("N510 E480 is on the map.") and tab.texts(css(".hole .count")) == ["2"]
    tab.click("N510 E480: Finds")
    expect tab.texts(css(".record strong")) == ["2 finds, dug to 45 cm"]
    expect tab.texts(css(".record .note")) == ["Two flakes"]
  })
}

test "if someone else reports the hole first, the form stays, and its result waits" {
  play(() => {
    team = mill_creek()
    tab = team.bo.open_tab(team.hole_address(500, 500))
    tab.type("Note", "One sherd")
    team.dig([(500, 500, :empty)])
    expect becomes_true(5s, () => tab.has_text(css(".alert"), "already has a result"))
    expect tab.value("Note") == "One sherd"

    wait(1s)
    send_form(tab, "N500 E500", "Finds")
    expect tab.is_visible("N500 E500 already had a result, so yours is waiting for a director.")
    expect drawn_as(tab, "Empty, second result waiting") == ["N500 E500"]
  })
}

test "the form stays too if the hole's result was struck out after it was chosen" {
  play(() => {
    team = mill_creek()
    team.dig([(500, 500, :finds)])
    tab = team.bo.open_tab(team.hole_address(500, 500))
    team.dee.send(team.decision(500, 500, 0, :struck_out))
    expect becomes_true(5s, () => tab.is_visible("Report N500 E500"))
    tab.type("Note", "One sherd")

    team.dig([(500, 500, :empty)])
    expect becomes_true(5s, () => drawn_as(tab, "Empty") == ["N500 E500"])
    expect tab.is_visible("Report N500 E500") and tab.value("Note") == "One sherd"
  })
}

test "a bad connection doesn't turn one report into two" {
  play(() => {
    team = mill_creek()
    tab = team.ann.open_tab(team.hole_address(500, 500))
    tab.set_network(each(:lost_request(1), :lost_reply(1), :repeat(5s)))
    send_form(tab, "N500 E500", "Empty")
    wait(45s)
    expect team.record(500, 500) == ["Ann: Empty, On the map"]
  })
}

// ## Offsets

test "a digger reports an offset, and each mistake is explained" {
  play(() => {
    team = mill_creek_with_offsets()
    tab = team.bo.open_tab(team.hole_address(510, 500), browser: "phone")
    fill_in_offset(tab, "Empty", "0", "north")
    tab.click("Report N510 E500")
    expect tab.is_visible("Enter a distance of at least 0.1 m.")
    tab.type("Distance (m)", "3.1")
    tab.click("Report N510 E500")
    expect tab.has_text(css(".form-error"), "over this project's largest, which is 3 m")

    tab.type("Distance (m)", each("", "2"))
    if tab.value("Distance (m)") == "2" { tab.type("Direction", "") }
    tab.click("Report N510 E500")
    expect tab.count(css(".field-error")) == 1 and team.count_reports() == 0

    tab.type("Direction", "east")
    tab.type("Distance (m)", "2")
    tab.click("Report N510 E500")
    expect team.findings(510, 500)
      == [Finding { outcome: :empty, offset: Offset { direction: :east, distance: 2 } }]
  })
}

test "a digger who changes their mind sends only what suits the result" {
  play(() => {
    team = mill_creek_with_offsets()
    tab = team.bo.open_tab(team.hole_address(510, 500), browser: "phone")
    fill_in_offset(tab, "Finds", each("2", "two"), "east")
    expect not tab.is_visible(no_room_box)
    tab.click(role(:radio, "Can't dig"))
    tab.click(no_room_box)
    expect not tab.is_visible(offset_box)

    is_dug = each(false, true)
    if is_dug { tab.click(role(:radio, "Empty")) }
    if each(false, true) { tab.reload() }
    tab.click("Report N510 E500")
    expect team.findings(510, 500)
      == [Finding { outcome: if is_dug { :empty } else { :undiggable }, has_no_room: not is_dug }]
  })
}

test "with a largest offset of 0, the form offers no offset and no tick" {
  play(() => {
    team = mill_creek()
    tab = team.bo.open_tab(team.hole_address(510, 500), browser: "phone")
    for outcome in ["Finds", "Empty", "Can't dig"] {
      tab.click(role(:radio, outcome))
      expect tab.count(css("input[type=checkbox]")) == 0 and not tab.screen().contains("offset")
    }
  })
}
