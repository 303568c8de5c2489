// The report's table of the new homes' windows, for a builder.
import fields
import extra/data_table
import ../rules/meters { meters }
import ../rules/parts { Id }
import ../rules/site_plan { Plan }
import ../rules/window_proposals { new_window }

// `obscured` is 0 for a window that's clear.
data Row { id: Id, name: Text, sill: Int, top: Int, obscured: Int, is_escape: Bool }
Row is fields.Fields

// Together they fit across a printed page.
const columns = [
  data_table.column("name", "Window", width: 200, cell_class: "wrap"),
  data_table.column("sill", "Sill", width: 80),
  data_table.column("top", "Top", width: 80),
  data_table.column("obscured", "Obscured up to", width: 144),
  data_table.column("is_escape", "Escape window", width: 136),
]

fn row_for(plan: Plan, id: Id) -> Row? {
  (window, _) = try new_window(plan, id)
  Row {
    id,
    name: plan.full_name(id),
    sill: window.sill,
    top: window.head,
    obscured: if window.is_obscured() { window.obscured } else { 0 },
    is_escape: window.is_escape,
  }
}

pub view WindowSchedule(plan: Plan) {
  live rows =
    plan.parts.keys().sorted_by(id => plan.home_of(id) else id).filter_map(id => row_for(plan, id))
  live table = data_table.table(@rows, row => "{row.id}", columns, is_paged: false)

  if @rows.is_empty() { return }
  <section class="schedule">
    <h3>"The new homes' windows"</h3>
    <p>"Each height is from the window's own floor."</p>
    <data_table.Table table={@table} label="The new homes' windows">
      // The table would draw only the rows that are in sight, and a search of the page would miss
      // the rest.
      view body() {
        for index, position in @table.positions key position {
          row = @table.row_at(position) else continue
          <data_table.TableRow table={@table} index={index} row={row} cell={Cell}/>
        }
      }
    </data_table.Table>
  </section>
}

view Cell(row: Row, field: Text) {
  match field {
    "name" => "{row.name}"
    "sill" => "{meters(row.sill)}"
    "top" => "{meters(row.top)}"
    "obscured" => if row.obscured > 0 { "{meters(row.obscured)}" } else { "Clear" }
    else => if row.is_escape { "Yes" } else { "No" }
  }
}
