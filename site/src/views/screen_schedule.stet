// The report's table of the screens on the plan.
import fields
import extra/data_table
import ../rules/meters { meters }
import ../rules/parts { Side }
import ../rules/site_plan { Plan }
import ./report_table { ReportTable, Schedule }
import ./screen_marks { MarkedPanel, marked_panels }

// A balcony's side has no mark.
data Row { id: Text, name: Text, mark: Text = "", height: Int, length: Int }
Row is fields.Fields

fn id_of(row: Row) -> Text { row.id }

const title = "The screens on the plan"

// Together they fit across a printed page.
const columns = [
  data_table.column("name", "Screen", width: 360, cell_class: "wrap"),
  data_table.column("mark", "Mark", width: 80),
  data_table.column("height", "Height", width: 100),
  data_table.column("length", "Length", width: 100),
]

fn rows_for(plan: Plan) -> List<Row> {
  var rows = marked_panels(plan).map(panel => {
    MarkedPanel { id, mark, fence } = panel
    Row { id: mark, name: plan.name_of(id), mark, height: fence.height, length: fence.length() }
  })

  for id, part in plan.parts {
    :balcony(balcony) = part.shape else continue
    for side in Side.all {
      (name, height) = ("{plan.full_name(id)}, {side.name}", balcony.screens.on(side))
      if height > 0 {
        rows.push(Row { id: "{id} {side.name}", name, height, length: balcony.length_of(side) })
      }
    }
  }

  rows
}

pub view ScreenSchedule(plan: Plan) {
  live rows = rows_for(plan)

  if @rows.is_empty() { return }
  <Schedule
    class="screens"
    title={title}
    note="Each height is from the ground or the balcony's deck. A balcony's left and right are as they're seen from outside."
  >
    <ReportTable label={title} rows={@rows} id_of={id_of} columns={columns} cell={Cell}/>
  </Schedule>
}

view Cell(row: Row, field: Text) {
  match field {
    "name" => "{row.name}"
    "mark" => "{row.mark}"
    "height" => "{meters(row.height)}"
    else => "{meters(row.length)}"
  }
}
