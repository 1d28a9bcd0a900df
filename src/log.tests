import csv
import test_tabs { css }
import server/scenarios { wait }
import ../share/finding { Finding }
import ../share/plan { Plan }
import ../share/points { Bounds, Point }
import ./boards
import ./fieldwork { Team, at, mill_creek, mill_creek_with_offsets }
import ./main { play }

with scenarios, test_tabs

fn team_with_reports() -> Team {
  team = mill_creek()
  finding = Finding { outcome: :finds, count: 3, depth_cm: 40, note: "=2 flakes, 1 nail" }
  _ = team.ann.send(Server.holes.report(team.project, at(520, 470), finding))
  wait(1m)
  _ = team.ann.send(team.report(460, 500, :undiggable))
  wait(1m)
  _ = team.bo.send(team.report(520, 470, :empty))
  team.dee.send(team.decision(520, 470, 1, :rejected))
  team
}

test "the log has every report, newest first, and leads to its hole" {
  play(() => {
    team = team_with_reports()
    tab = team.ann.open_tab(team.address("/log"))
    expect tab.texts(css("tbody td:nth-child(2)")) == ["Empty", "Can't dig", "Finds"]
    expect tab.texts(css("tbody td:nth-child(6)")) == ["Bo", "Ann", "Ann"]
    expect tab.texts(css("tbody td:nth-child(8)")) == ["Rejected", "On the map", "On the map"]
    tab.click("N460 E500")
    expect tab.texts(css(".record strong")) == ["Can't dig"]
  })
}

data Row { north: Text, east: Text, finds: Text, depth: Text, note: Text, decision: Text }

Row is csv.Csv {
  north as "North",
  east as "East",
  finds as "Finds",
  depth as "Depth (cm)",
  note as "Note",
  decision as "Decision"
}

test "the download has every report, and a note can't run as a formula" {
  play(() => {
    team = team_with_reports()
    tab = team.dee.open_tab(team.address("/log"))
    tab.click("Download all")
    file = copy tab.downloads()[0]
    rows = csv.decode<Row>(file.text(), ',')
    expect file.name == "Mill Creek.csv"
    expect rows.map(row => "{row.north} {row.east} {row.finds}")
      == ["520 470 3", "460 500 ", "520 470 "]
    expect rows.map(row => row.depth) == ["40", "", ""]
    expect rows[0].note == "'=2 flakes, 1 nail"
      and rows[2].decision == "Rejected by Dee: Wrong flag"
  })
}

// ## Offsets

fn team_with_offsets() -> Team {
  team = mill_creek_with_offsets()
  for report in [
    team.report_offset(510, 500, :empty, 2, :east),
    team.report(520, 500, :empty),
    team.report(530, 470, :undiggable),
    team.report_no_room(530, 470),
    team.report_offset(530, 470, :finds, 1.5, :south),
  ] {
    _ = team.ann.send(report)
    wait(1m)
  }

  team
}

test "the log, the review and the hole's record show each report's offset" {
  play(() => {
    team = team_with_offsets()
    tab = team.bo.open_tab(team.address("/log"))
    expect tab.texts(css("thead th"))[2] == "Offset"
    expect tab.texts(css("tbody td:nth-child(3)")) == ["1.5 m south", "No room", "", "", "2 m east"]

    for screen in ["/review", "?north=530&east=470"] {
      tab.visit(team.address(screen))
      expect tab.texts(css(".record strong")) == ["Can't dig", "Can't dig", "Finds"]
      expect tab.texts(css(".record .offset")) == ["Offset: No room", "Offset: 1.5 m south"]
    }
  })
}

test "the download ends with each report's offset, and the spot that was dug" {
  play(() => {
    team = team_with_offsets()
    tab = team.dee.open_tab(team.address("/log"))
    tab.click("Download all")
    text = tab.downloads()[0].text()
    rows = text.lines().map(line => line.split(',').list())
    expect rows.map(cells => (cells[1..3] + cells[11..]).join("|")) == [
      "North|East|Offset|Dug north|Dug east",
      "510|500|2 m east|510|502",
      "520|500||520|500",
      "530|470|||",
      "530|470|No room||",
      "530|470|1.5 m south|528.5|470",
    ]
  })
}

test "negative coordinates are downloaded as plain numbers" {
  play(() => {
    team = mill_creek()
    round_zero = plan.rectangle(Bounds { south: -20, north: 20, west: -20, east: 20 }, 10)
    _ = team.dee.send(team.new_plan(Plan { ..round_zero, largest_offset: 3 }))
    _ = team.ann.send(team.report_offset(-10, -10, :empty, 2.5, :west))
    tab = team.dee.open_tab(team.address("/log"))
    tab.click("Download all")
    cells = copy csv.rows(tab.downloads()[0].text(), ',')[1]
    expect (cells[..3] + cells[11..]).join("|") == "N-10 E-10|-10|-10|2.5 m west|-10|-12.5"
  })
}

// ## Moves

// Each move comes a minute after the step before.
fn move(team: Team, from: Point, to: Point) {
  wait(1m)
  _ = team.dee.send(team.move(from, to))
}

// The download's rows, without the North, East and Reported columns.
fn downloaded(team: Team) -> List<Text> {
  tab = team.dee.open_tab(team.address("/log"))
  tab.click("Download all")
  rows = csv.rows(tab.downloads()[0].text(), ',')
  rows[1..].map(cells => (cells[..1] + cells[3..8] + cells[9..]).join("|"))
}

test "a moved result has a row at each hole, and each says where the other is" {
  play(() => {
    team = mill_creek()
    finding = Finding { outcome: :finds, count: 4, depth_cm: 45, note: "Two flakes" }
    _ = team.ann.send(Server.holes.report(team.project, at(500, 500), finding))
    move(team, at(500, 500), at(500, 520))
    (left, arrived) =
      ("Struck out by Dee: Moved to N500 E520", "Moved from N500 E500, first reported by Ann")
    expect downloaded(team) == [
      "N500 E500|Finds|4|45|Two flakes|Ann|Struck out|{left}||500|500",
      "N500 E520|Finds|4|45|Two flakes|Dee|On the map|{arrived}||500|520",
    ]

    tab = team.bo.open_tab(team.address("/log"), browser: "phone")
    expect tab.texts(css("tbody .muted")) == [arrived, left]
    tab.click("N500 E520")
    expect tab.texts(css(".record .origin")) == [arrived]
    tab.visit(team.hole_address(500, 500))
    expect tab.has_text(css(".ruling"), "Moved to N500 E520") and tab.count(css(".origin")) == 0
  })
}

test "a moved result takes its offset or its tick along" {
  play(() => {
    team = mill_creek_with_offsets()
    _ = team.ann.send(team.report_offset(510, 510, :empty, 2, :east))
    _ = team.ann.send(team.report_no_room(470, 470))
    move(team, at(510, 510), at(510, 500))
    move(team, at(470, 470), at(480, 470))
    expect downloaded(team)[2..] == [
      "N510 E500|Empty||||Dee|On the map|Moved from N510 E510, first reported by Ann|2 m east|510|502",
      "N480 E470|Can't dig||||Dee|On the map|Moved from N470 E470, first reported by Ann|No room||",
    ]
  })
}

test "a result that's moved back still names its first digger, ahead of any later decision" {
  play(() => {
    team = mill_creek()
    team.dig([(500, 500, :empty)])
    move(team, at(500, 500), at(500, 520))
    move(team, at(500, 520), at(500, 500))
    expect team.ann.send(Server.boards.pooled(team.project)).count(:empty) == 1
    expect downloaded(team) == [
      "N500 E500|Empty||||Ann|Struck out|Struck out by Dee: Moved to N500 E520||500|500",
      "N500 E520|Empty||||Dee|Struck out|Moved from N500 E500, first reported by Ann; Struck out by Dee: Moved to N500 E500||500|520",
      "N500 E500|Empty||||Dee|On the map|Moved from N500 E520, first reported by Ann||500|500",
    ]
  })
}

test "the review says where a waiting result was moved from, and so does the log once it's used" {
  play(() => {
    team = mill_creek()
    team.dig([(500, 500, :finds)])
    _ = team.bo.send(team.report(500, 520, :empty))
    move(team, at(500, 500), at(500, 520))
    tab = team.dee.open_tab(team.address("/review"))
    expect tab.texts(css(".waiting .origin")) == ["Moved from N500 E500, first reported by Ann"]
    tab.click("Use this result")
    expect downloaded(team)[2]
      == "N500 E520|Finds||||Dee|On the map|Moved from N500 E500, first reported by Ann; Accepted by Dee||500|520"
  })
}
