// Every report, to search, sort or download.
import browser
import csv
import icons { Icon }
import locale
import extra/data_table { DataTable }
import /share/points { Point, short }
import /src/log { Line }
import /src/projects
import ./map_screen { hole_address }
import ./project_layout { ProjectLayout }

view LogScreen(project_id: Text) at "/projects/{project_id}/log" in ProjectLayout {
  live lines = await Server.log.lines(project_id)
  live setup = await Server.projects.setup(project_id)
  live has_offsets = @lines.any(line => not line.offset.is_empty())
  live columns = [
    data_table.column("hole", "Hole"),
    data_table.column("outcome", "Result", filter: true, cell_class: "card-top"),
    data_table.column("offset", "Offset"),
    data_table.column("count", "Finds"),
    data_table.column("depth_cm", "Depth (cm)"),
    data_table.column("note", "Note", cell_class: "wrap", also_shows: ["decision"]),
    data_table.column("digger", "Digger", filter: true),
    data_table.column("at", "Reported"),
    data_table.column("standing", "Standing", filter: true),
  ].filter(column => @has_offsets or column.field != "offset")
  live table = data_table.table(@lines, line => line.id, @columns, default_sort: "-at")

  <main class="flow">
    <DataTable table={@table} label="Reports" empty="No holes have been reported yet.">
      view cell(line, field) {
        match field {
          "hole" => <a
            href={hole_address(project_id, Point { north: line.north, east: line.east })}
          >
            {line.hole}
          </a>
          "at" => "{locale.date_time(line.at)}"
          "note" => if line.decision.is_empty() {
            {line.note}
          } else {
            <div>{line.note} <div class="muted">{line.decision}</div></div>
          }
          else => "{@table.cell_text(line, field)}"
        }
      }

      view buttons() {
        <button on.click={Files.download(File([spreadsheet(@lines)], "{@setup.details.name}.csv"))}>
          <Icon name={icons.download}/>
          "Download all"
        </button>
      }
    </DataTable>
  </main>
}

const headings: List<Text> = [
  "Hole", "North", "East", "Result", "Finds", "Depth (cm)", "Note", "Digger", "Reported",
  "Standing", "Decision", "Offset", "Dug north", "Dug east",
]

fn spreadsheet(lines: [Line]) -> Text {
  var sheet = csv.Writer.for_people(',')
  sheet.write_row(headings)
  for line in lines {
    sheet.write_row([
      line.hole,
      short(line.north),
      short(line.east),
      line.outcome,
      cell_for(line.count),
      cell_for(line.depth_cm),
      line.note,
      line.digger,
      "{line.at}",
      line.standing,
      line.decision,
      line.offset,
      line.dug_north.map(short) else "",
      line.dug_east.map(short) else "",
    ])
  }

  // Excel needs this mark to read the text as UTF-8.
  "\u{feff}{sheet.take_text()}"
}

fn cell_for(number: Int?) -> Text { number.map(it => "{it}") else "" }
