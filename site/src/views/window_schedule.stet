// The report's table of the new homes' windows, for a builder.
import fields
import extra/data_table
import ../rules/meters { meters }
import ../rules/parts { Id }
import ../rules/site_plan { Plan }
import ../rules/window_proposals { new_window }
import ./report_table { ReportTable, Schedule }

// `obscured` is 0 for a window that's clear.
data Row { id: Id, name: Text, sill: Int, top: Int, obscured: Int, is_escape: Bool }
Row is fields.Fields

fn id_of(row: Row) -> Text { "{row.id}" }

const title = "The new homes' windows"

// Together they fit across a printed page.
const columns = [
  data_table.column("name", "Window", width: 200, cell_class: "wrap"),
  data_table.column("sill", "Sill", width: 80),
  data_table.column("top", "Top", width: 80),
  data_table.column("obscured", "Obscured up to", width: 144),
  data_table.column("is_escape", "Escape window", width: 136),
]

fn row_for(plan: Plan, id: Id) -> Row? {
  (window, _) = try new_window(plan, id)
  Row {
    id,
    name: plan.full_name(id),
    sill: window.sill,
    top: window.head,
    obscured: if window.is_obscured() { window.obscured } else { 0 },
    is_escape: window.is_escape,
  }
}

pub view WindowSchedule(plan: Plan) {
  live rows =
    plan.parts.keys().sorted_by(id => plan.home_of(id) else id).filter_map(id => row_for(plan, id))

  if @rows.is_empty() { return }
  <Schedule class="schedule" title={title} note="Each height is from the window's own floor.">
    <ReportTable label={title} rows={@rows} id_of={id_of} columns={columns} cell={Cell}/>
  </Schedule>
}

view Cell(row: Row, field: Text) {
  match field {
    "name" => "{row.name}"
    "sill" => "{meters(row.sill)}"
    "top" => "{meters(row.top)}"
    "obscured" => if row.obscured > 0 { "{meters(row.obscured)}" } else { "Clear" }
    else => if row.is_escape { "Yes" } else { "No" }
  }
}
