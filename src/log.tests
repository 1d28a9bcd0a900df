import csv
import test_tabs { css }
import server/scenarios { wait }
import ../share/finding { Finding }
import ./fieldwork { Team, at, mill_creek, mill_creek_with_offsets }
import ./main { play }

with scenarios, test_tabs

fn team_with_reports() -> Team {
  team = mill_creek()
  finding = Finding { outcome: :finds, count: 3, depth_cm: 40, note: "=2 flakes, 1 nail" }
  _ = team.ann.send(Server.holes.report(team.project, at(520, 470), finding))
  wait(1m)
  _ = team.ann.send(team.report(460, 500, :undiggable))
  wait(1m)
  _ = team.bo.send(team.report(520, 470, :empty))
  team.dee.send(team.decision(520, 470, 1, :rejected))
  team
}

test "the log has every report, newest first, and leads to its hole" {
  play(() => {
    team = team_with_reports()
    tab = team.ann.open_tab("/projects/{team.project}/log")
    expect tab.texts(css("tbody td:nth-child(2)")) == ["Empty", "Can't dig", "Finds"]
    expect tab.texts(css("tbody td:nth-child(6)")) == ["Bo", "Ann", "Ann"]
    expect tab.texts(css("tbody td:nth-child(8)")) == ["Rejected", "On the map", "On the map"]
    tab.click("N460 E500")
    expect tab.texts(css(".record strong")) == ["Can't dig"]
  })
}

data Row { north: Text, east: Text, finds: Text, depth: Text, note: Text, decision: Text }

Row is csv.Csv {
  north as "North",
  east as "East",
  finds as "Finds",
  depth as "Depth (cm)",
  note as "Note",
  decision as "Decision"
}

test "the download has every report, and a note can't run as a formula" {
  play(() => {
    team = team_with_reports()
    tab = team.dee.open_tab("/projects/{team.project}/log")
    tab.click("Download all")
    file = copy tab.downloads()[0]
    rows = csv.decode<Row>(file.text(), ',')
    expect file.name == "Mill Creek.csv"
    expect rows.map(row => "{row.north} {row.east} {row.finds}")
      == ["520 470 3", "460 500 ", "520 470 "]
    expect rows.map(row => row.depth) == ["40", "", ""]
    expect rows[0].note == "'=2 flakes, 1 nail"
      and rows[2].decision == "Rejected by Dee: Wrong flag"
  })
}

// ## Offsets

fn team_with_offsets() -> Team {
  team = mill_creek_with_offsets()
  for report in [
    team.report_offset(510, 500, :empty, 2, :east),
    team.report(520, 500, :empty),
    team.report(530, 470, :undiggable),
    team.report_no_room(530, 470),
    team.report_offset(530, 470, :finds, 1.5, :south),
  ] {
    _ = team.ann.send(report)
    wait(1m)
  }

  team
}

test "the log, the review and the hole's record show each report's offset" {
  play(() => {
    team = team_with_offsets()
    tab = team.bo.open_tab("/projects/{team.project}/log")
    expect tab.texts(css("thead th"))[2] == "Offset"
    expect tab.texts(css("tbody td:nth-child(3)")) == ["1.5 m south", "No room", "", "", "2 m east"]

    for screen in ["/review", "?north=530&east=470"] {
      tab.visit("/projects/{team.project}{screen}")
      expect tab.texts(css(".record strong")) == ["Can't dig", "Can't dig", "Finds"]
      expect tab.texts(css(".record .offset")) == ["Offset: No room", "Offset: 1.5 m south"]
    }
  })
}

test "the download ends with each report's offset, and the spot that was dug" {
  play(() => {
    team = team_with_offsets()
    tab = team.dee.open_tab("/projects/{team.project}/log")
    tab.click("Download all")
    text = tab.downloads()[0].text()
    rows = text.lines().map(line => line.split(',').list())
    expect rows.map(cells => (cells[1..3] + cells[11..]).join("|")) == [
      "North|East|Offset|Dug north|Dug east",
      "510|500|2 m east|510|502",
      "520|500||520|500",
      "530|470|||",
      "530|470|No room||",
      "530|470|1.5 m south|528.5|470",
    ]
  })
}
