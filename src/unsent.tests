// A report is only on the digger's phone until it's sent, and the hole may be filled in by then.
import test_tabs { BrowserTab, css, open_tab, role }
import server/scenarios { becomes_true, day, move_clock, wait }
import ../share/finding { Finding, Offset, Outcome }
import ./account { sign_in_by_form, signed_in }
import ./boards
import ./fieldwork { Team, mill_creek, mill_creek_with_offsets, practice_team }
import ./log
import ./main { play }
import ./on_screen { fill_in_offset, no_room_box, offset_box, send_form }
import ./projects

with scenarios, test_tabs

// What may come between filling in a report and sending it.
type Interruption =
  | closes_the_panel
  | fills_in_another_hole
  | visits_another_screen
  | reloads
  | sends_with_no_signal
  | someone_else_reports
  | result_is_struck_out
  | project_is_finished_for_a_while

// A click on the map would need Chromium, which is slow. The Tab is because a page drops keys for
// a moment after a field that was being typed in has gone.
fn choose(tab: BrowserTab, hole: Str) {
  tab.press("tab")
  tab.press_in(css(`.hole[aria-label^="` + hole + `"]`), "enter")
  expect tab.texts(css(".hole-panel h2")) == [hole]
}

// Each of these begins and ends with the hole chosen.
fn interrupt(team: Team, tab: BrowserTab, interruption: Interruption) {
  match interruption {
    :closes_the_panel => tab.click("Close")
    :fills_in_another_hole => {
      choose(tab, "N510 E500")
      tab.click(role(:radio, "Can't dig"))
      tab.type("Note", "Another hole")
    }
    :visits_another_screen => {
      tab.click("Review")
      tab.click("Map")
    }
    :reloads => tab.reload()
    :sends_with_no_signal => {
      tab.set_network(:offline)
      tab.click("Report N500 E500")
      wait(40s)
      tab.set_network(:ok)
    }
    :someone_else_reports => if counted(team) is none { team.dig([(500, 500, :empty)]) }
    :result_is_struck_out => if counted(team) is some(number) {
      team.dee.send(team.decision(500, 500, number, :struck_out))
    }
    :project_is_finished_for_a_while => for is_finished in [true, false] {
      team.dee.send(Server.projects.set_finished(team.project, is_finished))
      wait(5s)
    }
  }

  wait(10s)
  choose(tab, "N500 E500")
}

fn counted(team: Team) -> Size? {
  team.history(500, 500).entries.first_where(entry => entry.standing is :counts)?.number
}

test "whatever comes in between, a report is sent once, just as it was filled in" (
  was_dug: Bool,
  outcome: Outcome,
  interruptions: [Interruption; 3],
) {
  set_time_limit(5m)
  play(() => {
    team = mill_creek()
    if was_dug { team.dig([(500, 500, :empty)]) }
    tab = team.bo.open_tab(team.hole_address(500, 500))
    if was_dug { tab.click("Report a second result") }

    // The count is typed even if the digger then thinks better of the finds.
    tab.click(role(:radio, "Finds"))
    tab.type("Number of finds", "7")
    tab.click(role(:radio, outcome.label))
    tab.type("Depth (cm)", "45")
    tab.type("Note", "Red clay")
    for interruption in interruptions {
      interrupt(team, tab, interruption)
      expect tab.is_visible("Report N500 E500") and tab.value("Note") == "Red clay"
    }

    tab.click("Report N500 E500")
    count = if outcome is :finds { some(7) } else { none }
    expect team.history(500, 500).entries.filter(it => it.digger == "Bo").map(it => it.finding)
      == [Finding { outcome, count, depth_cm: 45, note: "Red clay" }]

    wait(1s)
    choose(tab, "N500 E500")
    tab.click("Report a second result")
    expect tab.value("Note") == ""
  })
}

// ## From one session to the next

// Bo fills in a report on a phone, and doesn't send it.
fn leave_unsent(team: Team) -> BrowserTab {
  tab = team.bo.open_tab(team.hole_address(500, 500), browser: "phone")
  tab.click(role(:radio, "Finds"))
  tab.type("Number of finds", "7")
  tab.type("Depth (cm)", "45")
  tab.type("Note", "Red clay")
  tab.click("Close")
  tab
}

fn change_to(tab: BrowserTab, name: Str) {
  tab.click("Sign out")
  sign_in_by_form(tab, name, "a-password")
  tab.click("Mill Creek")
}

fn reopen_unsent(tab: BrowserTab) {
  expect tab.is_visible("Not sent yet") and tab.texts(css(".unsent button")) == ["N500 E500"]
  tab.click("Open your report for N500 E500")
  expect tab.is_checked(role(:radio, "Finds"))
  expect ["Number of finds", "Depth (cm)", "Note"].map(field => tab.value(field))
    == ["7", "45", "Red clay"]
}

test "an unsent report is there after signing out and in, and only its digger's press sends it" {
  play(() => {
    team = mill_creek()
    tab = leave_unsent(team)
    change_to(tab, "bo")
    reopen_unsent(tab)
    wait(1m)
    expect team.dee.send(Server.log.lines(team.project)).is_empty()

    tab.click("Report N500 E500")
    expect team.dee.send(Server.log.lines(team.project))
        .map(it => (it.digger, it.outcome, it.count, it.depth_cm, it.note))
      == [("Bo", "Finds", some(7), some(45), "Red clay")]
    expect not tab.is_visible("Not sent yet")
  })
}

test "another digger on the same phone doesn't see an unsent report, or erase it" {
  play(() => {
    team = mill_creek()
    tab = leave_unsent(team)
    change_to(tab, "ann")
    expect not tab.is_visible("Not sent yet")
    choose(tab, "N500 E500")
    expect is_form_blank(tab)
    tab.click(role(:radio, "Empty"))
    tab.click("Report N500 E500")

    change_to(tab, "bo")
    reopen_unsent(tab)
    tab.click("Report N500 E500")
    expect team.record(500, 500) == ["Ann: Empty, On the map", "Bo: Finds, Waiting"]
  })
}

fn is_form_blank(tab: BrowserTab) -> Bool {
  not Outcome.all.any(outcome => tab.is_checked(role(:radio, outcome.label)))
    and ["Depth (cm)", "Note"].all(field => tab.value(field) == "")
}

test "an unsent report outlasts its session, even from one season to the next" {
  play(() => {
    team = mill_creek()
    leave_unsent(team).close()
    wait(day * each(31, 400), jumps: 2)
    tab = open_tab(team.address(), browser: "phone")
    sign_in_by_form(tab, "bo", "a-password")
    reopen_unsent(tab)
  })
}

type Leaving = form_closed | form_open | sent_with_no_signal
type Ending = signs_out | page_is_closed | page_stays_open

// Bo signs in again, perhaps after Dee, who may see all that the server has, has used the phone.
fn come_back(team: Team, tab: BrowserTab, is_lent: Bool) {
  expect tab.is_visible("Sign in") and not gives_report_away(tab)
  if is_lent {
    sign_in_by_form(tab, "dee", "a-password")
    for hole in ["", "?north=500&east=500"] {
      expect not gives_report_away(tab)
      tab.visit(team.address(hole))
    }

    expect is_form_blank(tab) and not gives_report_away(tab)
    tab.click("Sign out")
  }

  sign_in_by_form(tab, "bo", "a-password")
}

fn gives_report_away(tab: BrowserTab) -> Bool {
  shown = tab.screen()
  ["Red clay", "Not sent yet", "Discard"].any(clue => shown.contains(clue))
}

test "however a session ends, a report waits all winter for its digger, and for nobody else" {
  set_time_limit(5m)
  (leaving, ending, is_lent) = (each(Leaving.all), each(Ending.all), each(false, true))
  play(() => {
    var team = mill_creek(), tab = leave_unsent(team)
    if leaving is not :form_closed { reopen_unsent(tab) }
    if leaving is :sent_with_no_signal { interrupt(team, tab, :sends_with_no_signal) }

    if ending is :page_stays_open {
      move_clock(day * 200)  // A wait would run each of the page's timers.
      wait(2m)
    } else {
      address = tab.address()
      if ending is :signs_out { tab.click("Sign out") }
      tab.close()
      wait(day * 200, jumps: 2)
      tab = open_tab(address, browser: "phone")
    }

    come_back(team, tab, is_lent)
    team.dee = signed_in("Dee")
    tab.visit(team.address())
    reopen_unsent(tab)
    wait(1m)
    expect team.record(500, 500).is_empty()
    tab.click("Report N500 E500")
    expect team.record(500, 500) == ["Bo: Finds, On the map"]
  })
}

// ## With no signal

test "with no signal, what was typed stays until it can be sent" {
  play(() => {
    team = mill_creek()
    tab = team.ann.open_tab(team.hole_address(500, 500))
    tab.type("Note", "Tree roots")
    tab.set_network(:offline)
    send_form(tab, "N500 E500", "Can't dig")
    wait(2m)
    expect team.record(500, 500).is_empty() and tab.value("Note") == "Tree roots"

    tab.set_network(:ok)
    tab.click("Report N500 E500")
    expect becomes_true(10s, () => team.record(500, 500) == ["Ann: Can't dig, On the map"])
  })
}

test "with no signal, a digger can go on to the next hole, and send both later" {
  play(() => {
    team = mill_creek()
    tab = team.ann.open_tab(team.hole_address(500, 500))
    tab.set_network(:offline)
    for (hole, outcome) in [("N500 E500", "Can't dig"), ("N510 E500", "Empty")] {
      tab.click("{hole}: Not dug")
      tab.type("Note", "Roots at {hole}")
      send_form(tab, hole, outcome)
      wait(2m)
    }

    tab.set_network(:ok)
    wait(1m)
    for hole in ["N500 E500", "N510 E500"] {
      tab.click("{hole}: Not dug")
      expect tab.value("Note") == "Roots at {hole}"
      tab.click("Report {hole}")
      wait(1s)
    }

    expect team.record(500, 500) == ["Ann: Can't dig, On the map"]
    expect team.record(510, 500) == ["Ann: Empty, On the map"]
  })
}

test "unsent reports are listed by hole until they're sent or discarded" {
  play(() => {
    team = mill_creek()
    tab = team.ann.open_tab(team.address())
    for hole in ["N480 E520", "N500 E500", "N510 E470"] {
      tab.click("{hole}: Not dug")
      tab.click(role(:radio, "Empty"))
      tab.click("Close")
    }

    tab.reload()
    expect tab.texts(css(".unsent button")) == ["N510 E470", "N500 E500", "N480 E520"]
    tab.click("Open your report for N500 E500")
    tab.click("Report N500 E500")
    expect tab.texts(css(".unsent button")) == ["N510 E470", "N480 E520"]

    wait(1s)
    tab.click("Open your report for N510 E470")
    tab.click(css(".hole-panel button", text: "Discard"))
    tab.click("Close")
    expect tab.texts(css(".unsent button")) == ["N480 E520"]
    expect team.dee.send(Server.boards.pooled(team.project)).markers.size == 1
  })
}

// ## When the setup or the release changes

test "an unsent report keeps its offset or tick while the setup doesn't allow it" {
  play(() => {
    (team, is_offset) = (mill_creek_with_offsets(), each(true, false))
    tab = team.bo.open_tab(team.hole_address(500, 500), browser: "phone")
    if is_offset {
      fill_in_offset(tab, "Finds", "3", "south")
    } else {
      tab.click(role(:radio, "Can't dig"))
      tab.click(no_room_box)
    }

    team.set_largest_offset(0)
    wait(5s)
    if each(false, true) { tab.reload() }
    expect tab.is_checked(if is_offset { offset_box } else { no_room_box })
    if is_offset {
      expect tab.value("Direction") == "south" and tab.value("Distance (m)") == "3"
    }

    tab.click("Report N500 E500")
    expect tab.has_text(css(".form-error"), "allows no offsets") and team.count_reports() == 0
    tab.click("Close")
    expect tab.texts(css(".unsent button")) == ["N500 E500"]

    team.set_largest_offset(3)
    wait(5s)
    tab.click("Open your report for N500 E500")
    tab.click("Report N500 E500")
    expect tab.is_visible("N500 E500 is on the map.")
    expect team.findings(500, 500)
      == if is_offset {
        [Finding { outcome: :finds, offset: Offset { direction: :south, distance: 3 } }]
      } else {
        [Finding { outcome: :undiggable, has_no_room: true }]
      }
  })
}

test "a digger can take off an offset that's no longer allowed" {
  play(() => {
    team = mill_creek_with_offsets()
    tab = team.bo.open_tab(team.hole_address(500, 500), browser: "phone")
    fill_in_offset(tab, "Finds", "3", "south")
    team.set_largest_offset(0)
    wait(5s)
    tab.click(offset_box)
    tab.click("Report N500 E500")
    expect team.findings(500, 500) == [Finding { outcome: :finds }]
  })
}

// What the release before offsets stored of a report of 7 finds, dug to 45 cm, with the note "Red
// clay".
fn earlier_draft(id: Str, project: Str) -> Text {
  changes = [
    earlier_change("outcome", "parsed", "finds"),
    earlier_change("count", "number", "7"),
    earlier_change("depth_cm", "number", "45"),
    earlier_change("note", "text", "Red clay"),
  ]
  [
    `{"id":"` + id + `"`,
    `"place":"/projects/` + project + `#report N500 E500"`,
    `"path":"/projects/` + project + `"`,
    `"key":"N500 E500[]","presets":[],"changes":[` + changes.join(",") + "]",
    `"fields":{"outcome":[{"label":"What did you find at N500 E500?","text":"Finds"}]`,
    `"count":[{"label":"Number of finds","text":"7"}]`,
    `"depth_cm":[{"label":"Depth (cm)","text":"45"}],"note":[{"label":"Note","text":"Red clay"}]}`,
    `"sent":null,"changedAt":1803891600000}`,
  ].join(",")
}

fn earlier_change(field: Str, kind: Str, text: Str) -> Text {
  (blank, filled) = if kind == "number" { (5, 1) } else { (0, 0) }
  [
    `[["` + field + `"]`,
    `"{\"kind\":\"` + kind + `\",\"isOptional\":` + "{kind == "number"}",
    `\"names\":[],\"parts\":[],\"rowKey\":null,\"hasPassword\":false}"`,
    "[{blank},\"\",\"\",null,false,[]]",
    "[{filled},\"{text}\",\"{text}\",null,false,[]]]",
  ].join(",")
}

test "an unsent report from the release before offsets can be sent, even once they're allowed" {
  play(() => {
    team = practice_team()
    tab = team.bo.open_tab(team.address(), browser: "phone")
    id = "dd37cb5e-25d4-4070-b42d-3186137ff793"
    tab.store(:unsent, "stet-draft/{id}", earlier_draft(id, team.project))
    tab.reload()
    team.set_largest_offset(3)
    wait(5s)

    tab.click("Open your report for N500 E500")
    expect tab.value("Note") == "Red clay" and not tab.is_checked(offset_box)
    tab.click("Report N500 E500")
    expect team.findings(500, 500)
      == [Finding { outcome: :finds, count: 7, depth_cm: 45, note: "Red clay" }]
  })
}
