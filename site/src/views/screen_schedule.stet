// The report's table of the screens on the plan, and the marks that show which panel is which.
import fields
import extra/data_table
import ../rules/camera { Camera }
import ../rules/geometry { Point, point }
import ../rules/meters { meters }
import ../rules/parts { Fence, Id, Side }
import ../rules/site_plan { Plan }
import ./stage { Pin }

data Panel { id: Id, mark: Text, fence: Fence }

fn panels_on(plan: Plan) -> List<Panel> {
  var panels = List<Panel>()
  for id, part in plan.parts {
    if part.shape is :fence(fence) and fence.is_screen {
      panels.push(Panel { id, mark: "S{panels.size + 1}", fence })
    }
  }

  panels
}

// A balcony's side has no mark.
data Row { id: Text, name: Text, mark: Text = "", height: Int, length: Int }
Row is fields.Fields

// Together they fit across a printed page.
const columns = [
  data_table.column("name", "Screen", width: 360, cell_class: "wrap"),
  data_table.column("mark", "Mark", width: 80),
  data_table.column("height", "Height", width: 100),
  data_table.column("length", "Length", width: 100),
]

fn rows_for(plan: Plan) -> List<Row> {
  var rows = panels_on(plan).map(panel => {
    Panel { id, mark, fence } = panel
    Row { id: mark, name: plan.name_of(id), mark, height: fence.height, length: fence.length() }
  })

  for id, part in plan.parts {
    :balcony(balcony) = part.shape else continue
    for side in Side.all {
      (name, height) = ("{plan.full_name(id)}, {side.name}", balcony.screens.on(side))
      if height > 0 {
        rows.push(Row { id: "{id} {side.name}", name, height, length: balcony.length_of(side) })
      }
    }
  }

  rows
}

pub view ScreenSchedule(plan: Plan) {
  live rows = rows_for(plan)
  live table = data_table.table(@rows, row => row.id, columns, is_paged: false)

  if @rows.is_empty() { return }
  <section class="screens">
    <h3>"The screens on the plan"</h3>
    <p>
      "Each height is from the ground or the balcony's deck. A balcony's left and right are as they're seen from outside."
    </p>
    <data_table.Table table={@table} label="The screens on the plan">
      // The table would draw only the rows that are in sight.
      view body() {
        for index, position in @table.positions key position {
          row = @table.row_at(position) else continue
          <data_table.TableRow table={@table} index={index} row={row} cell={Cell}/>
        }
      }
    </data_table.Table>
  </section>
}

view Cell(row: Row, field: Text) {
  match field {
    "name" => "{row.name}"
    "mark" => "{row.mark}"
    "height" => "{meters(row.height)}"
    else => "{meters(row.length)}"
  }
}

// In pixels, the room that a mark takes, and the narrowest plan on which marks are kept apart.
const narrowest_plan = 560.0
const mark_size = point(30.0, 20.0)

data Mark { text: Text, panel: Point, at: Point }

// Each is beside its panel, toward the middle of the plan. One screen may stand on another, so a
// mark moves on until it's clear of the other marks and the `badges`.
fn marks_for(plan: Plan, camera: Camera, badges: [Point]) -> List<Mark> {
  room = mark_size * (camera.width / narrowest_plan)
  var marks = List<Mark>(), taken: List<Point> = badges
  for Panel { mark, fence, .. } in panels_on(plan) {
    (middle, span) = (fence.run().at(0.5), fence.to.point() - fence.from.point())
    step = if span.x.abs() > span.y.abs() {
      point(0.0, if middle.y < camera.center.y { room.y } else { -room.y })
    } else {
      point(if middle.x < camera.center.x { room.x } else { -room.x }, 0.0)
    }

    // The panel's height is written just under it.
    var at = middle + step * if step.y > 0.0 { 1.7 } else { 0.7 }
    while taken.any(
      it => (it.x - at.x).abs() < room.x - 1.0 and (it.y - at.y).abs() < room.y - 1.0
    ) {
      at = at + step
    }

    taken.push(at)
    marks.push(Mark { text: mark, panel: middle, at })
  }

  marks
}

// The lines go first, so that none is drawn across a mark.
pub view ScreenMarks(plan: Plan, camera: Camera, badges: List<Point>) {
  live marks = marks_for(plan, camera, badges)

  for mark in @marks key mark.text {
    (from, to) = (camera.percent(mark.panel), camera.percent(mark.at))
    <line class="leader" x1="{from.x}%" y1="{from.y}%" x2="{to.x}%" y2="{to.y}%"/>
  }
  for mark in @marks key mark.text {
    <Pin camera={camera} at={mark.at}>
      <g class="screen-mark">
        <rect x="-13" y="-8" width="26" height="16" rx="3"/>
        <text y="4">{mark.text}</text>
      </g>
    </Pin>
  }
}
